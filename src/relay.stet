// Who is on the line, what they know, and who is guiding whom. Nothing here waits or sends. A
// method that fails may have done part of its work, so the caller discards the relay that it was
// called on.
//
// This file has the rules and the commands. relay/replanning.stet chooses who gets a new route, and
// relay/terms.stet defines the terms that the claims use.
part relay/replanning, relay/terms

import ./atlas { Atlas, LandmarkId, LaneId }
import ./caller { Caller, Guides, Role, knows }
import ./name { Name }
import ./planner { Step }
import ./refusal { Refusal }
import ./walk { Underfoot, Walk }

pub const max_lanes_per_guide = 500
const max_stops = 100

pub type Walks = Map<Caller, Walk>

pub type Relay {
  pub readonly atlas: Atlas,
  pub readonly names: Map<Caller, Name> = Map(),
  pub readonly guides: Guides = Map(),
  pub readonly walks: Walks = Map(),  // By carrier, with the earliest walk first.
  call_count: Int = 0,
}
  // A guide who is on a call has marked the lane that the carrier needs directions for.
  claim every _, walk in @walks { is_guided_rightly(walk, @guides) }

  // No guide is on a call with two carriers.
  claim every one, one_walk in @walks {
    every other, other_walk in @walks {
      if one_walk.guide is not none and one_walk.guide == other_walk.guide { one == other }
    }
  }

  // No lane that a carrier has yet to set off along is blocked.
  claim every _, walk in @walks {
    if walk.ahead is some(steps) {
      every step in steps { not @atlas.blocked.has(step.lane) }
    }
  }

  // A guide who is on a call knows the landmark where the carrier stands, or is heading.
  claim every _, walk in @walks {
    walk.guide is not some(guide) or @knows_landmark(guide, walk.landmark)
  }

  // The guide on the call is the one that the route has for the next lane.
  claim every _, walk in @walks { walk.is_with_next_guide() }

  // No route counts on a guide who has hung up, or who hasn't marked their lane of it.
  claim every _, walk in @walks {
    if walk.ahead is some(steps) {
      every step in steps {
        step.guide is not some(guide) or knows(@guides, guide, step.lane)
      }
    }
  }

  // Every route joins up, from the carrier to one of their stops.
  claim every _, walk in @walks { walk.joins_up(@atlas) }

  // A route is freed before it breaks.
  claim every _, walk in @walks { walk.is_open_if_held(@atlas) }

  claim every guide, _ in @guides { Int(guide) <= @call_count }

  // A lane stays blocked until it's reported clear.
  claim every method except [report_clear] { @atlas.blocked.has_all(old @atlas.blocked) }

  // A guide begins with no marks, and only marking lanes changes them. The lanes keep their ends.
  claim every method except [mark_lanes] { @has_marks_of(old self) }
  claim every method { @atlas.grew_from(old @atlas) }

  // A guide who's still on the line only leaves a carrier at a landmark that the guide knows. That
  // is half of rule 4, and the claim above on a guide's knowing the landmark is the other.
  claim every pub method { @guides_leave_rightly(old self) }

  // A walk keeps its stops. The methods that change them say how.
  claim every pub method except [reach, add_stops, skip_stop] {
    every carrier, walk in @walks {
      (old @walks).get(carrier) is not some(was) or walk.has_stops_of(was)
    }
  }

  // A round stays a round, and a plain walk keeps its destination.
  claim every pub method {
    every carrier, walk in @walks {
      (old @walks).get(carrier) is not some(was)
        or (was.is_round and walk.is_round)
        or walk.has_stops_of(was)
    }
  }

  // A walk doesn't end by itself. The methods that end one say whose.
  claim every pub method except [reach, end_walk, hang_up] {
    every carrier, _ in old @walks { @walks.has(carrier) }
  }

  // Nobody is put on a lane, except by setting off along it.
  claim every pub method except [set_off] { @lets_nobody_set_off(old self) }

  // What they're taken to have been warned of is the stretch that was ahead when they set off.
  claim every pub method { @keeps_warned_stretches(old self) }

  // Nobody is stranded. That doesn't hold partway through a change, so each change only keeps it
  // true, and Switchboard claims it of the relay that callers see.
  claim every pub method {
    if succeeds and (old self).strands_nobody() { @strands_nobody() }
  }

  // Nor is anybody misled, which is kept true in the same way.
  claim every pub method {
    if succeeds and (old self).misleads_nobody() { @misleads_nobody() }
  }

  // And nobody is left heading for a dead end.
  claim every pub method {
    if succeeds and (old self).cuts_nobody_off() { @cuts_nobody_off() }
  }

  // Nobody is turned round twice on one lane.
  claim every pub method {
    every carrier, walk in @walks {
      if (old @walks).get(carrier)?.underfoot is some(was) and was.is_turning_back {
        walk.underfoot is none or walk.underfoot == was
      }
    }
  }

  // Nobody on the line has another's name.
  claim every one, one_name in @names {
    every other, other_name in @names {
      if one_name == other_name { one == other }
    }
  }

pub fn Relay.new(take atlas: Atlas) -> Relay { Relay { atlas } }

// ## Calls

pub fn Relay.dial_in(edit self, role: Role, name: Name) -> Caller {
  if @names.any((_, other) => other == name) { fail Refusal.name_taken }
  @call_count += 1
  caller = Caller(@call_count)
  @names[caller] = name
  if role is :guide { @guides[caller] = Set() }
  caller
}

// Routes are planned just once, however many callers leave.
pub fn Relay.hang_up(edit self, callers: Set<Caller>) {
  claim every caller in callers { not @guides.has(caller) and not @walks.has(caller) }
  claim every guide, _ in old @guides { callers.has(guide) or @guides.has(guide) }
  claim every carrier, _ in old @walks { callers.has(carrier) or @walks.has(carrier) }
  claim if every caller in callers { not (old @guides).has(caller) } {
    every carrier, _ in old @walks { callers.has(carrier) or @only_replans(old self, carrier) }
  }

  claim search_count() <= 8 * (old @walks).size

  busy = @busy_guides().difference(callers)
  @forget(callers)
  spec left = self
  @replan_after_setback(busy)

  // Any other guide who has left a carrier did so in that replanning.
  prove every carrier, walk in @walks {
    (old @walks).get(carrier) is some(was)
      and left.walks.get(carrier) is some(kept)
      and (kept.guide == was.guide or (was.guide is some(guide) and callers.has(guide)))
      and @guide_stays_or_may_leave(kept, walk)
  }
}

// Removes these callers, and any route that counts on them.
fn Relay.forget(edit self, callers: Set<Caller>) {
  claim every caller in callers {
    not @guides.has(caller) and not @names.has(caller) and not @walks.has(caller)
  }

  claim every guide, _ in old @guides { callers.has(guide) or @guides.has(guide) }
  claim every carrier, _ in old @walks { callers.has(carrier) or @walks.has(carrier) }
  claim @walks.size <= (old @walks).size
  claim if (old self).cuts_nobody_off() { @cuts_nobody_off() }
  claim every carrier, walk in @walks {
    (old @walks).get(carrier) is some(was)
      and walk.has_stops_of(was)
      and walk.underfoot == was.underfoot
      and (walk.guide == was.guide or (was.guide is some(guide) and callers.has(guide)))
  }

  claim if every caller in callers { not (old @guides).has(caller) } {
    every carrier, walk in @walks { (old @walks).get(carrier) == walk }
  }

  @names.retain((caller, _) => not callers.has(caller))
  @walks.retain((carrier, _) => not callers.has(carrier))
  lanes = @lanes_known_to(callers)
  for _, edit walk in @walks { walk.lose_guides(callers, lanes) }

  @guides.retain((guide, _) => not callers.has(guide))
}

fn Relay.lanes_known_to(self, callers: Set<Caller>) -> Set<LaneId> {
  claim every lane: LaneId {
    result.has(lane) == any guide in callers { knows(@guides, guide, lane) }
  }

  var known = Set<LaneId>()
  for caller in callers {
    invariant every lane: LaneId {
      known.has(lane) == any done in callers { not _rest.has(done) and knows(@guides, done, lane) }
    }

    if @guides.get(caller) is some(lanes) { known.add_all(lanes) }
  }

  known
}

pub fn Relay.hang_up_count(self) -> Int { @call_count - @names.size }

// Who hears what this caller says.
pub fn Relay.partner_of(self, caller: Caller) -> Caller? {
  claim if result is some(partner) {
    @walks.get(caller)?.guide == partner or @walks.get(partner)?.guide == caller
  }

  if @walks.get(caller) is some(walk) { return walk.guide }
  for carrier, walk in @walks {
    if walk.guide == caller { return carrier }
  }

  none
}

// ## Lanes

// Marks the lane between each landmark of `path` and the next.
pub fn Relay.mark_lanes(edit self, guide: Caller, path: [Name]) {
  // This guide gets those lanes, and nobody gets or loses any other.
  claim if succeeds {
    every i in 1..path.size { @has_marked(guide, path[i - 1], path[i]) }
  }

  claim if succeeds {
    every someone: Caller {
      every lane: LaneId {
        if knows(old @guides, someone, lane) {
          knows(@guides, someone, lane)
        } else if knows(@guides, someone, lane) {
          someone == guide and is_along(path, @atlas, lane)
        }
      }
    }
  }

  claim search_count() <= 4 * (old @walks).size

  edit lanes = @guides.get(guide) else fail Refusal.not_a_guide
  for i in 1..path.size { lanes.add(@atlas.draw_lane(path[i - 1], path[i])) }

  if lanes.size > max_lanes_per_guide { fail Refusal.too_many_lanes }
  @turn_back_the_cut_off()
  spec turned = self
  @replan_after_opening()

  // Any guide who has left a carrier did so in that replanning.
  prove every carrier, walk in @walks {
    (old @walks).get(carrier) is some(was)
      and turned.walks.get(carrier) is some(kept)
      and kept.guide == was.guide
      and @guide_stays_or_may_leave(kept, walk)
  }
}

// Someone else's report doesn't by itself turn a carrier back, as they may be past the obstacle.
pub fn Relay.report_blocked(edit self, reporter: Caller, one_end: Name, other_end: Name) {
  claim every lane: LaneId {
    if (old @atlas).runs_between(lane, one_end, other_end) { succeeds and @atlas.blocked.has(lane) }
  }

  // A carrier on that lane goes back the way they came, if they or their guide reported it.
  claim every carrier, was in old @walks {
    if (carrier == reporter or was.guide == reporter)
        and was.underfoot is some(entered)
        and not entered.is_turning_back
        and (old @atlas).runs_between(entered.lane, one_end, other_end) {
      @walks.get(carrier) is some(walk)
        and walk.landmark == entered.from
        and walk.underfoot?.is_turning_back == true
    }
  }

  claim search_count() <= 8 * (old @walks).size

  lane = @atlas.find_lane(one_end, other_end) else fail Refusal.no_such_lane
  for carrier, edit walk in @walks {
    walk.avoid(lane, has_met_obstacle: carrier == reporter or walk.guide == reporter)
  }

  @atlas.block(lane)
  @turn_back_the_cut_off()
  @replan_after_setback(@busy_guides())
}

pub fn Relay.report_clear(edit self, one_end: Name, other_end: Name) {
  claim every lane: LaneId {
    @atlas.blocked.has(lane)
      == ((old @atlas).blocked.has(lane) and not @atlas.runs_between(lane, one_end, other_end))
  }

  claim search_count() <= 4 * (old @walks).size

  lane = @atlas.find_lane(one_end, other_end) else fail Refusal.no_such_lane
  @atlas.unblock(lane)
  @turn_back_the_cut_off()
  @replan_after_opening()
}

// Call this when the map has changed, and then replan.
fn Relay.turn_back_the_cut_off(edit self) {
  claim @cuts_nobody_off()
  claim @has_same_setting(old self) and @walks.size == (old @walks).size
  claim every carrier: Caller {
    match ((old @walks).get(carrier), @walks.get(carrier)) {
      (some(was), some(now)) => now == was or now.is_turn_of(was)
      (none, none) => true
      else => false
    }
  }

  for _, edit walk in @walks { walk.turn_back_if_cut_off(@atlas) }
}

// ## Walks

pub fn Relay.begin_walk(edit self, carrier: Caller, from: Name, names: [Name], is_round: Bool) {
  require names.size == 1 or (is_round and names.size > 1)

  // A carrier who has no walk can begin one from any landmark to up to 100 others.
  claim if succeeds or names.size <= 100 {
    succeeds
      == (not @guides.has(carrier)
        and not (old @walks).has(carrier)
        and not names.has(from)
        and @atlas.find_landmark(from) is not none
        and every name in names { @atlas.find_landmark(name) is not none })
  }

  // It's from that landmark, to just those stops.
  claim if succeeds {
    @walks.get(carrier) is some(walk)
      and @atlas.is_named(walk.landmark, from)
      and walk.is_round == is_round
      and adds_stops([], names, walk.stops, @atlas)
  }

  claim @only_replans_others(old self, carrier)
  claim search_count() <= 2 * (old @walks).size + 3

  if @guides.has(carrier) { fail Refusal.not_a_carrier }
  if @walks.has(carrier) { fail Refusal.already_walking }
  if names.has(from) { fail Refusal.same_landmark }
  landmark = @atlas.find_landmark(from) else fail Refusal.no_such_landmark
  stops = with_stops([], names, @atlas)
  @replan_after_own_change(carrier, Walk {
    stops,
    is_round,
    landmark,
    visits: Frozen.of([landmark]),
  })
}

// Puts these stops at the end of a list, other than any that it already has.
fn with_stops(listed: [LandmarkId], names: [Name], atlas: Atlas) -> List<LandmarkId> {
  claim if succeeds { adds_stops(listed, names, result, atlas) }
  claim if listed.size + names.size <= 100
      and every name in names { atlas.find_landmark(name) is not none } {
    succeeds
  }

  var stops = copy listed
  for name in names {
    stops.push_unique(atlas.find_landmark(name) else fail Refusal.no_such_landmark)
  }

  if stops.size > max_stops { fail Refusal.too_many_stops }
  stops
}

// The carrier names the landmark and says whether they'd go without a guide, because a notice that
// the route has changed may still be on its way to them.
pub fn Relay.set_off(edit self, carrier: Caller, toward: Name, accepts_no_guide: Bool) {
  // Nobody sets off into a blocked lane, or without a guide unless they've said that they will.
  claim if succeeds {
    @walks.get(carrier) is some(now)
      and now.underfoot is some(entered)
      and not @atlas.blocked.has(entered.lane)
      and (accepts_no_guide or (now.guide is some(guide) and knows(@guides, guide, entered.lane)))
  }

  // Whoever does as their prompt says is let through.
  claim if (old @walks).get(carrier) is some(was)
      and not (old @guides).has(carrier)
      and was.underfoot is none
      and was.current_step() is some(next)
      and (old @atlas).is_named(next.to, toward)
      and (accepts_no_guide or was.guide is not none) {
    succeeds
  }

  // It's the first lane of their route, with the guide that they had, and nobody else is affected.
  claim if succeeds { @only_sets_off(old self, carrier) } else { identical(self, old self) }

  walk = @walk_of(carrier)
  if walk.underfoot is not none { fail Refusal.on_a_lane }
  ahead = walk.ahead else fail Refusal.not_next
  step = ahead.first() else panic("nobody stands at a stop that's left")
  if @atlas.name_of(step.to) != toward { fail Refusal.not_next }
  if walk.guide is none and not accepts_no_guide { fail Refusal.no_guide }

  underfoot = Underfoot {
    lane: step.lane,
    from: step.from,
    warned_stretch: Frozen.of(walk.lanes_of_stretch_ahead()),
  }

  @walks[carrier] = Walk { ..walk, landmark: step.to, underfoot, ahead: copy ahead[1..] }
}

// The carrier has come to the end of their lane, or gone back to its start.
pub fn Relay.reach(edit self, carrier: Caller, name: Name) {
  // The landmark that they name is crossed off, and no other. The walk goes on from there, and ends
  // just when no stop is left.
  claim if succeeds {
    (old @walks).get(carrier) is some(was)
      and @atlas.find_landmark(name) is some(here)
      and if @walks.get(carrier) is some(now) {
        now.underfoot is none
          and now.landmark == here
          and now.is_round == was.is_round
          and now.stops == was.stops.filter(stop => stop != here)
          and not now.stops.is_empty()
      } else {
        every stop in was.stops { stop == here }
      }
  }

  // Each lane that's walked to its end brings the carrier to a stop, or nearer to one.
  claim if succeeds
      and (old @walks).get(carrier) is some(was)
      and @atlas.is_named(was.landmark, name)
      and not was.stops.has(was.landmark) {
    @walks.get(carrier) is some(now) and now.is_nearer_than(was)
  }

  claim @only_replans_others(old self, carrier)
  claim search_count() <= 4 * (old @walks).size + 1

  var walk = copy @walk_of(carrier)
  underfoot = walk.underfoot else fail Refusal.not_on_a_lane
  landmark = @atlas.find_landmark(name) else fail Refusal.not_this_lane
  if landmark != walk.landmark and landmark != underfoot.from { fail Refusal.not_this_lane }

  if walk.stops.has(landmark) { walk.free_route() }
  walk.remove_stop(landmark)
  if walk.stops.is_empty() { return @end_walk(carrier) }

  // A carrier who has gone back keeps a held route, and may keep one on a round. Otherwise it's
  // planned afresh.
  var ahead = walk.ahead
  if landmark != walk.landmark and ahead is not none {
    ahead = if walk.is_round or walk.is_held { walk.route() } else { none }
  }

  @replan_after_own_change(carrier, Walk { ..walk, landmark, underfoot: none, ahead })
  @walks[carrier].count_visit()
}

// Where a carrier who has just reached a landmark can go straight on to, if anywhere. Without a
// guide, they have to have been warned of the whole stretch already.
pub fn Relay.way_on(self, earlier: Relay, carrier: Caller) -> Name? {
  proved require not @walks.has(carrier) or earlier.walks.get(carrier)?.underfoot is not none
  claim if result is some(toward) {
    @may_go_on(earlier, carrier, toward)
  } else {
    @must_stop(earlier, carrier)
  }

  walk = try @walks.get(carrier)
  step = try walk.current_step()
  if walk.guide is none and not earlier.walks[carrier].is_warned_of(walk.lanes_of_stretch_ahead()) {
    return none
  }

  @atlas.name_of(step.to)
}

pub fn Relay.end_walk(edit self, carrier: Caller) {
  // This walk ends, none begins, and the others are only replanned.
  claim if succeeds { not @walks.has(carrier) } else { identical(self, old self) }
  claim every other, _ in @walks { (old @walks).has(other) }
  claim @only_replans_others(old self, carrier) and @has_same_setting(old self)
  claim search_count() <= 4 * (old @walks).size

  had_guide = @walk_of(carrier).guide is not none
  @walks.retain((other, _) => other != carrier)

  // A carrier with no guide frees nobody by leaving.
  prove had_guide or every guide, _ in @guides { not (old self).is_busy(guide) or @is_busy(guide) }
  prove every other, walk in @walks { (old @walks).get(other) == walk }
  if had_guide { @replan_after_opening() }
}

pub fn Relay.is_waiting(self, carrier: Caller) -> Bool {
  @walks.get(carrier) is some(walk) and walk.is_waiting()
}

fn Relay.walk_of(self, carrier: Caller) -> read Walk {
  if @guides.has(carrier) { fail Refusal.not_a_carrier }
  @walks.get(carrier) else fail Refusal.not_walking
}

// ## Rounds

pub fn Relay.add_stops(edit self, carrier: Caller, names: [Name]) {
  claim if succeeds {
    adds_stops((old self).stops_of(carrier), names, @stops_of(carrier), @atlas)
  }

  // While there's room, any landmark can be added but the one where the carrier stands.
  claim if not @guides.has(carrier)
      and (old @walks).get(carrier) is some(was)
      and was.is_round
      and was.stops.size + names.size <= 100
      and every name in names {
        @atlas.find_landmark(name) is some(stop)
          and (stop != was.landmark or was.underfoot is not none)
      } {
    succeeds
  }

  claim @only_replans_others(old self, carrier)
  claim search_count() <= 4 * (old @walks).size + 1

  walk = copy @round_of(carrier)
  stops = with_stops(walk.stops, names, @atlas)
  if walk.underfoot is none and names.has(@atlas.name_of(walk.landmark)) {
    fail Refusal.same_landmark
  }

  @change_round(carrier, Walk { ..walk, stops })
}

pub fn Relay.skip_stop(edit self, carrier: Caller, name: Name) {
  // Any stop but the last can be taken off, and no other goes with it.
  claim succeeds
    == (not @guides.has(carrier)
      and (old self).is_on_round(carrier, name)
      and any stop in (old self).stops_of(carrier) { @atlas.find_landmark(name) != stop })
  claim if succeeds {
    @atlas.find_landmark(name) is some(skipped)
      and @stops_of(carrier) == (old self).stops_of(carrier).filter(stop => stop != skipped)
  }

  claim @only_replans_others(old self, carrier)
  claim search_count() <= 4 * (old @walks).size + 1

  var walk = copy @round_of(carrier)
  stop = @atlas.find_landmark(name) else fail Refusal.not_a_stop
  if not walk.stops.has(stop) { fail Refusal.not_a_stop }
  walk.remove_stop(stop)
  if walk.stops.is_empty() { fail Refusal.last_stop }
  @change_round(carrier, walk)
}

// Stores a round whose stops have changed, and looks at its route again.
inline fn Relay.change_round(edit self, carrier: Caller, take walk: Walk) {
  proved require @walks.get(carrier)?.guide == walk.guide
  proved require is_guided_rightly(walk, @guides) and walk.joins_up(@atlas)

  walk.free_route()
  walk.turn_back_if_cut_off(@atlas)
  @replan_after_own_change(carrier, walk)
}

pub fn Relay.round_of(self, carrier: Caller) -> read Walk {
  walk = @walk_of(carrier)
  if not walk.is_round { fail Refusal.no_round }
  walk
}

// The stops that a carrier has left. One who isn't walking has none.
pub fn Relay.stops_of(self, carrier: Caller) -> [LandmarkId] {
  walk = @walks.get(carrier) else return []
  walk.stops
}

// Whether the carrier has a round, and this stop is left on it.
pub fn Relay.is_on_round(self, carrier: Caller, name: Name) -> Bool {
  @walks.get(carrier) is some(walk)
    and walk.is_round
    and @atlas.find_landmark(name) is some(stop)
    and walk.stops.has(stop)
}
