// Who is on the line, what they know, and who is guiding whom. Nothing here waits or sends. A
// method that fails may have done part of its work, so the caller discards the relay that it was
// called on.
import ./atlas { Atlas }
import ./caller { Caller, Guides, Role }
import ./name { Name }
import ./planner
import ./refusal { Refusal }
import ./walk { Walk }

pub const max_lanes_per_guide = 500

pub type Relay {
  pub readonly atlas: Atlas = Atlas(),
  pub readonly names: Map<Caller, Name> = Map(),
  pub readonly guides: Guides = Map(),
  pub readonly walks: Map<Caller, Walk> = Map(),  // By carrier, with the earliest walk first.
  call_count: Int = 0,
}

pub fn Relay.new() -> Relay { Relay {} }

// ## Calls

pub fn Relay.dial_in(edit self, role: Role, name: Name) -> Caller {
  if @names.any((_, other) => other == name) { fail Refusal.name_taken }
  @call_count += 1
  caller = Caller(@call_count)
  @names[caller] = name
  if role is :guide { @guides[caller] = Set() }
  caller
}

pub fn Relay.hang_up(edit self, caller: Caller) {
  @names.swap_remove(caller)
  @walks.retain((carrier, _) => carrier != caller)
  for _, edit walk in @walks {
    if walk.guide == caller { walk.guide = none }
  }

  @guides.retain((guide, _) => guide != caller)
}

// ## Lanes

// Marks the lane between each landmark of `path` and the next.
pub fn Relay.mark_lanes(edit self, guide: Caller, path: [Name]) {
  edit lanes = @guides.get(guide) else fail Refusal.not_a_guide
  for i in 1..path.size { lanes.add(@atlas.draw_lane(path[i - 1], path[i])) }

  if lanes.size > max_lanes_per_guide { fail Refusal.too_many_lanes }
}

// ## Walks

pub fn Relay.begin_walk(edit self, carrier: Caller, from: Name, to: Name) {
  if @guides.has(carrier) { fail Refusal.not_a_carrier }
  if @walks.has(carrier) { fail Refusal.already_walking }
  if from == to { fail Refusal.same_landmark }
  landmark = @atlas.find_landmark(from) else fail Refusal.no_such_landmark
  destination = @atlas.find_landmark(to) else fail Refusal.no_such_landmark
  @plan(carrier, Walk { destination, landmark })
}

pub fn Relay.end_walk(edit self, carrier: Caller) {
  _ = @walk_of(carrier)
  @walks.retain((other, _) => other != carrier)
}

fn Relay.walk_of(self, carrier: Caller) -> read Walk {
  if @guides.has(carrier) { fail Refusal.not_a_carrier }
  @walks.get(carrier) else fail Refusal.not_walking
}

// ## Planning

// Gives a walk its route and its guide, and stores it. Nothing else connects a guide to a carrier.
fn Relay.plan(edit self, carrier: Caller, take walk: Walk) {
  request = planner.Request {
    from: walk.landmark,
    to: walk.destination,
    free_guides: @guides_free_for(carrier),
    guide: walk.guide,
  }

  walk.ahead = planner.best_route(@atlas, @guides, request)
  walk.guide = walk.current_step()?.guide
  @walks[carrier] = walk
}

// The guides who aren't talking to any other carrier.
fn Relay.guides_free_for(self, carrier: Caller) -> List<Caller> {
  @guides.keys()
    .filter(guide => not @walks.any((other, walk) => other != carrier and walk.guide == guide))
}
