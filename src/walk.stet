// One carrier's walk, to a single destination or round several stops.
//
// A stretch is a run of lanes that have no guide, up to the next guide on the route or to its end.
// A ROUTE shows one as a GAP, and a NO-GUIDE warns the carrier of the one that's just ahead.
import ./atlas { Atlas, LandmarkId, LaneId }
import ./caller { Caller }
import ./planner { Step, can_reach, has_same_lanes, has_way_to_a_stop, leads_to_a_stop }

const visits_before_holding = 3

// The lane that a carrier has set off along, and the end that they left.
pub data Underfoot {
  lane: LaneId,
  from: LandmarkId,
  is_turning_back: Bool = false,
  // If they set off without a guide, the stretch that they were warned of, from this lane on.
  // It's frozen so that other callers' lines don't copy it.
  warned_stretch: Frozen<List<LaneId>>,
}

pub data Walk {
  stops: List<LandmarkId>,  // Those that are left, in the order that they were named.
  is_round: Bool,           // Otherwise it's a plain walk, whose only stop is its destination.
  landmark: LandmarkId,     // Where the carrier stands, or else where the lane underfoot leads.
  underfoot: Underfoot? = none,
  // The route from `landmark`, or none if there's no way. Its guides are only penciled in, and may
  // take other calls until the carrier reaches their lanes. A waiting carrier then gets a new one.
  ahead: List<Step>? = none,
  guide: Caller? = none,  // Who the carrier is talking to.
  // The best route may lead to and fro as other carriers take guides. So once the carrier has been
  // at one landmark too often, their route is held: it keeps its lanes, and only its guides change.
  is_held: Bool = false,
  visits: Frozen<List<LandmarkId>>,  // Where they've been since the route was last freed.
} where is_round or stops.size <= 1

// The lane underfoot and the route ahead take the carrier to one of their stops without a break.
pub spec fn Walk.joins_up(self, atlas: Atlas) -> Bool {
  (@underfoot is not some(underfoot) or atlas.joins(underfoot.lane, underfoot.from, @landmark))
    and (@ahead is not some(steps) or leads_to_a_stop(steps, atlas, @landmark, @stops))
}

// A carrier who's at a landmark is on a call with the guide of their next lane, if it has one.
pub spec fn Walk.is_with_next_guide(self) -> Bool {
  @current_step() is not some(step) or step.guide == @guide
}

// The carrier is going on along a blocked lane, though the only way is from the end that they left.
pub spec fn Walk.is_cut_off(self, atlas: Atlas) -> Bool {
  @underfoot is some(underfoot)
    and atlas.blocked.has(underfoot.lane)
    and not underfoot.is_turning_back
    and not has_way_to_a_stop(atlas, @landmark, @stops)
    and has_way_to_a_stop(atlas, underfoot.from, @stops)
}

pub spec fn Walk.has_stops_of(self, was: Walk) -> Bool {
  @stops == was.stops and @is_round == was.is_round
}

pub spec fn Walk.has_visits_and_hold_of(self, was: Walk) -> Bool {
  @is_held == was.is_held and @visits.value == was.visits.value
}

// Only a route that can still be walked is held.
pub spec fn Walk.is_open_if_held(self, atlas: Atlas) -> Bool {
  if not @is_held { return true }
  (@underfoot is not some(entered) or not atlas.blocked.has(entered.lane))
    and @ahead is some(steps)
    and every step in steps { not atlas.blocked.has(step.lane) }
}

pub spec fn Walk.has_lanes_ahead_of(self, was: Walk) -> Bool {
  @ahead is some(steps) and was.ahead is some(earlier) and has_same_lanes(steps, earlier)
}

// Planning moves nobody, leaves a held route its lanes, and leaves a guide with the carrier to the
// end of a lane.
pub spec fn Walk.is_replan_of(self, was: Walk) -> Bool {
  @has_stops_of(was)
    and @has_visits_and_hold_of(was)
    and (not was.is_held or @has_lanes_ahead_of(was))
    and @landmark == was.landmark
    and @underfoot == was.underfoot
    and (@underfoot is none or was.guide is none or @guide == was.guide)
}

// The carrier was on a lane, and has come to its far end with no stop crossed off. A held route is
// a lane shorter. Otherwise one more visit is counted, and a landmark's third holds the route. So
// this can only happen so many times running.
pub spec fn Walk.is_nearer_than(self, was: Walk) -> Bool {
  if was.is_held { return @is_held and @has_lanes_ahead_of(was) }
  @visits.value == was.visits.value + [@landmark]
    and @is_held == (@ahead is not none and @visits.value.count(visit => visit == @landmark) >= 3)
}

// The carrier has just been turned back, and has yet to be given a route.
pub spec fn Walk.is_turn_of(self, was: Walk) -> Bool {
  was.underfoot is some(entered)
    and not entered.is_turning_back
    and @underfoot == Underfoot { ..entered, from: was.landmark, is_turning_back: true }
    and @landmark == entered.from
    and @has_stops_of(was)
    and @has_visits_and_hold_of(was)
    and @guide == was.guide
    and @ahead is none
}

// These are the lanes of the stretch ahead.
pub spec fn Walk.has_stretch_ahead(self, lanes: [LaneId]) -> Bool {
  steps = @ahead else return lanes.size == 0
  lanes.size <= steps.size
    and (every i, lane in lanes { steps[i].lane == lane and steps[i].guide is none })
    and (lanes.size == steps.size or steps[lanes.size].guide is not none)
}

// The same, from the lane underfoot.
pub spec fn Walk.is_on_stretch(self, lanes: [LaneId]) -> Bool {
  @underfoot is some(entered) and lanes.first() == entered.lane and @has_stretch_ahead(lanes[1..])
}

// The carrier was warned of this lane, and it's on their route with no guide.
pub spec fn Walk.expects_no_guide(self, lane: LaneId) -> Bool {
  @underfoot is some(entered)
    and entered.warned_stretch.value.has(lane)
    and ((entered.lane == lane and @guide is none)
      or (@ahead is some(steps) and any step in steps { step.lane == lane and step.guide is none }))
}

// The step that the carrier needs directions for now.
pub fn Walk.current_step(self) -> Step? {
  underfoot = @underfoot else return (try @ahead).first()
  Step { lane: underfoot.lane, from: underfoot.from, to: @landmark, guide: @guide }
}

// All the steps that are left, including the one underfoot.
pub fn Walk.route(self) -> List<Step> {
  var steps: List<Step> = @ahead else []
  if @underfoot is not none and @current_step() is some(step) { steps.insert(0, step) }
  steps
}

// The stretch that begins at `landmark`. It's empty if the next lane has a guide.
pub fn Walk.stretch_ahead(self) -> [Step] {
  steps = @ahead else return []
  size = steps.find_where(step => step.guide is not none) else steps.size
  steps[..size]
}

pub fn Walk.lanes_of_stretch_ahead(self) -> List<LaneId> {
  claim @has_stretch_ahead(result)

  @stretch_ahead().map(step => step.lane)
}

// Whether a carrier on a lane knows that these lanes have no guide. It isn't enough that they were
// warned, as their route may have been given a guide since.
pub fn Walk.is_warned_of(self, lanes: [LaneId]) -> Bool {
  claim result == (@underfoot is not none and every lane in lanes { @expects_no_guide(lane) })

  underfoot = @underfoot else return false
  warned = Set.of(underfoot.warned_stretch.value)
  unguided = Set.of(@route().filter(step => step.guide is none).map(step => step.lane))
  lanes.all(lane => warned.has(lane) and unguided.has(lane))
}

// The stop where the route ends. With no way to any, it's the first that's left.
pub fn Walk.next_stop(self) -> LandmarkId {
  steps = @ahead else return @stops[0]
  steps.last()?.to else @landmark
}

// Takes a stop off the list, if it's there, and drops a route that ends at it.
pub fn Walk.remove_stop(edit self, stop: LandmarkId) {
  if @next_stop() == stop { @ahead = none }
  @stops.retain(other => other != stop)
}

// Call this when the carrier has reached a landmark, and their route has been looked at.
pub fn Walk.count_visit(edit self) {
  if @is_held { return }
  @visits.edit_value(visits => visits.push(@landmark))
  count = @visits.value.count(visit => visit == @landmark)
  @is_held = count >= visits_before_holding and @ahead is not none
}

// The route may take other lanes again, and visits are counted afresh from where the carrier is.
pub fn Walk.free_route(edit self) {
  @is_held = false
  @visits = Frozen.of(if @underfoot is none { [@landmark] } else { [] })
}

// If the carrier is on this lane, sends them back to where it began. A second report doesn't turn
// them round again.
fn Walk.turn_back_from(edit self, lane: LaneId) {
  underfoot = @underfoot else return
  if underfoot.lane != lane or underfoot.is_turning_back { return }
  @underfoot = Underfoot { ..underfoot, from: @landmark, is_turning_back: true }
  @landmark = underfoot.from
  @ahead = none
}

// Turns back a carrier on a blocked lane, if the only way to a stop is from the end that they left.
pub fn Walk.turn_back_if_cut_off(edit self, atlas: Atlas) {
  claim not @is_cut_off(atlas)
  claim if (old self).is_cut_off(atlas) { @is_turn_of(old self) } else { self == old self }

  underfoot = @underfoot else return
  if atlas.blocked.has(underfoot.lane)
      and not can_reach(atlas, @landmark, @stops)
      and can_reach(atlas, underfoot.from, @stops) {
    @turn_back_from(underfoot.lane)
  }
}

// Frees and drops the route if it has this lane, and turns back a carrier who can't get along it.
pub fn Walk.avoid(edit self, lane: LaneId, has_met_obstacle: Bool) {
  claim @ahead is not some(steps) or every step in steps { step.lane != lane }
  claim if has_met_obstacle
      and old @underfoot is some(entered)
      and entered.lane == lane
      and not entered.is_turning_back {
    @is_turn_of(Walk { ..old self, is_held: false, visits: @visits })
  } else {
    self == Walk { ..old self, ahead: @ahead, is_held: @is_held, visits: @visits }
      and (@ahead is none or @ahead == old @ahead)
  }

  claim not @is_held or (self == old self and @underfoot?.lane != lane)

  if @underfoot?.lane == lane or @has_ahead(lane) { @free_route() }
  if has_met_obstacle { @turn_back_from(lane) }
  if @has_ahead(lane) { @ahead = none }
}

fn Walk.has_ahead(self, lane: LaneId) -> Bool {
  @ahead is some(steps) and steps.any(step => step.lane == lane)
}

// The carrier stands at a landmark with no guide.
pub fn Walk.is_waiting(self) -> Bool { @guide is none and @underfoot is none }

pub fn Walk.counts_on(self, guides: Set<Caller>) -> Bool {
  @ahead is some(steps) and steps.any(step => step.guide is some(guide) and guides.has(guide))
}

// Each lane of the route that had one of these guides now has none.
pub fn Walk.strike_off(edit self, guides: Set<Caller>) {
  claim not @counts_on(guides)
  claim old @ahead is none or @has_lanes_ahead_of(old self)

  @ahead = @ahead.map(steps => steps.map(step => {
    if step.guide is some(guide) and guides.has(guide) {
      Step { ..step, guide: none }
    } else {
      step
    }
  }))
}

// Drops any guide who has hung up, and the route too if one of them was on it. It's freed if it has
// any of the lanes that they knew.
pub fn Walk.lose_guides(edit self, gone: Set<Caller>, their_lanes: Set<LaneId>) {
  claim @has_visits_and_hold_of(old self)
    or any step in (old self).route() { their_lanes.has(step.lane) }
  claim not @is_held
    or (old @is_held and every step in (old self).route() { not their_lanes.has(step.lane) })
  claim @ahead == old @ahead
    or any step in (old self).route() { step.guide is some(guide) and gone.has(guide) }
  claim @guide == if old @guide is some(guide) and gone.has(guide) { none } else { old @guide }
  claim @ahead is not some(steps)
    or (@ahead == old @ahead
      and every step in steps { step.guide is not some(guide) or not gone.has(guide) })
  claim if (old self).is_with_next_guide() { @is_with_next_guide() }
  claim @landmark == old @landmark and @underfoot == old @underfoot and @has_stops_of(old self)

  if @route().any(step => their_lanes.has(step.lane)) { @free_route() }
  if @route().any(step => step.guide is some(guide) and gone.has(guide)) { @ahead = none }
  if @guide is some(guide) and gone.has(guide) { @guide = none }
}
