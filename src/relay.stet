// Who is on the line, and what they know. Nothing here waits or sends. A method that fails may have
// done part of its work, so the caller discards the relay that it was called on.
import ./atlas { Atlas }
import ./caller { Caller, Guides, Role }
import ./name { Name }
import ./refusal { Refusal }

pub const max_lanes_per_guide = 500

pub type Relay {
  pub readonly atlas: Atlas = Atlas(),
  pub readonly names: Map<Caller, Name> = Map(),
  pub readonly guides: Guides = Map(),
  call_count: Int = 0,
}

pub fn Relay.new() -> Relay { Relay {} }

// ## Calls

pub fn Relay.dial_in(edit self, role: Role, name: Name) -> Caller {
  if @names.any((_, other) => other == name) { fail Refusal.name_taken }
  @call_count += 1
  caller = Caller(@call_count)
  @names[caller] = name
  if role is :guide { @guides[caller] = Set() }
  caller
}

pub fn Relay.hang_up(edit self, caller: Caller) {
  @names.swap_remove(caller)
  @guides.retain((guide, _) => guide != caller)
}

// ## Lanes

// Marks the lane between each landmark of `path` and the next.
pub fn Relay.mark_lanes(edit self, guide: Caller, path: [Name]) {
  edit lanes = @guides.get(guide) else fail Refusal.not_a_guide
  for i in 1..path.size { lanes.add(@atlas.draw_lane(path[i - 1], path[i])) }

  if lanes.size > max_lanes_per_guide { fail Refusal.too_many_lanes }
}
