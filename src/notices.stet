// Works out what callers are to be told. Notices come from comparing the relay before and after a
// change, so no command can alter a route or a call without it being announced.
import ./atlas { Atlas, LaneId }
import ./caller { Caller }
import ./message { Leg, Message, Prompt }
import ./name { Name }
import ./planner { Step }
import ./relay { Relay }
import ./walk { Walk }

pub data Notice { to: Caller, message: Message }

// What a notice says is so of the relay.
pub spec fn is_true(notice: Notice, relay: Relay) -> Bool {
  match notice.message {
    // A guide is only asked about two landmarks that are the ends of a lane they marked.
    :ask(from, to) => relay.has_marked(notice.to, from, to)
    // A handover is at a landmark that both guides know, where the second one's carrier stands.
    :handover(landmark, from, to) => {
      relay.is_known_to(from, landmark)
        and relay.is_known_to(to, landmark)
        and any _, walk in relay.walks {
          walk.guide is some(guide)
            and relay.names.get(guide) == to
            and walk.underfoot is none
            and relay.atlas.is_named(walk.landmark, landmark)
        }
    }
    :prompt(prompt) => relay.walks.get(notice.to) is some(walk) and fits(prompt, walk, relay.atlas)
    else => true
  }
}

// A prompt names the lane that the carrier needs, and says truly whether it has a guide.
spec fn fits(prompt: Prompt, walk: Walk, atlas: Atlas) -> Bool {
  step = walk.current_step() else return false
  (is_on_it, has_guide) = (walk.underfoot is not none, walk.guide is not none)
  match prompt {
    :next(from, to) => not is_on_it and has_guide and names(from, to, step, atlas)
    :no_guide(stretch) =>
      not is_on_it and not has_guide and names_stretch_ahead(stretch, walk, atlas)
    :walking(from, to) => is_on_it and has_guide and names(from, to, step, atlas)
    :walking_alone(from, to) => is_on_it and not has_guide and names(from, to, step, atlas)
    :turn_back(from, to) => is_on_it and names(from, to, step, atlas)
  }
}

spec fn names(from: Name, to: Name, step: Step, atlas: Atlas) -> Bool {
  atlas.is_named(step.from, from) and atlas.is_named(step.to, to)
}

// These are the landmarks along the stretch ahead, from where the carrier stands.
pub spec fn names_stretch_ahead(stretch: [Name], walk: Walk, atlas: Atlas) -> Bool {
  steps = walk.ahead else return false
  size = stretch.size - 1
  1 <= size <= steps.size
    and atlas.is_named(walk.landmark, stretch[0])
    and (every i in 0..size {
      steps[i].guide is none and atlas.is_named(steps[i].to, stretch[i + 1])
    })
    and (size == steps.size or steps[size].guide is not none)
}

pub spec fn has_prompt(notices: [Notice], carrier: Caller) -> Bool {
  any notice in notices { notice.to == carrier and notice.message is :prompt(_) }
}

pub spec fn has_warning(notices: [Notice], carrier: Caller) -> Bool {
  any notice in notices {
    notice.to == carrier and notice.message is :prompt(:no_guide(_))
  }
}

spec fn are_true(notices: [Notice], relay: Relay) -> Bool {
  every notice in notices { is_true(notice, relay) }
}

// What to tell whom, in order. Some may be for a caller who has just hung up.
pub fn between(before: Relay, after: Relay) -> List<Notice> {
  proved require after.guides_leave_rightly(before)
  claim are_true(result, after)

  // A carrier whose walk has changed in more than its stops and its visits is told what to do now,
  // if they have a lane to go along.
  claim every carrier, walk in after.walks {
    (before.walks.get(carrier) is some(was)
        and walk.landmark == was.landmark
        and walk.underfoot == was.underfoot
        and walk.ahead == was.ahead
        and walk.guide == was.guide)
      or walk.current_step() is none
      or has_prompt(result, carrier)
  }

  var notices = List<Notice>()

  // The calls that end come first, since a guide may go straight on to another carrier.
  for carrier, earlier in before.walks {
    notices.append(setbacks(before, after, carrier, earlier))
    notices.append(endings(before, after, carrier, earlier))
  }

  for carrier, walk in after.walks {
    earlier = before.walks.get(carrier)
    if has_news(earlier, walk) { notices.append(for_carrier(after, carrier, earlier, walk)) }
    notices.append(for_guide(before.atlas, after, carrier, earlier, walk))
  }

  notices
}

// Any change to a walk is news, except one to its stops or its visits that leaves the route as it
// was. With no route, the carrier was told of the first stop.
fn has_news(earlier: read Walk?, walk: Walk) -> Bool {
  was = earlier else return true
  was.landmark != walk.landmark
    or was.underfoot != walk.underfoot
    or was.guide != walk.guide
    or was.ahead != walk.ahead
    or (walk.ahead is none and was.stops.first() != walk.stops.first())
}

// What has gone wrong with a route.
fn setbacks(before: Relay, after: Relay, carrier: Caller, earlier: Walk) -> List<Notice> {
  claim are_true(result, after)

  atlas = after.atlas
  var notices = List<Notice>()
  route = earlier.route()
  for step in route {
    if step.guide is some(guide) and not after.guides.has(guide) {
      notices.push_unique(Notice { to: carrier, message: :hung_up(before.names[guide]) })
    }
  }

  // A change blocks at most one lane, but a route may have it both ways.
  shut = route.first_where(
    step => atlas.blocked.has(step.lane) and not before.atlas.blocked.has(step.lane)
  )
  if shut is some(step) {
    message = Message.blocked(atlas.name_of(step.from), atlas.name_of(step.to))
    notices.push(Notice { to: carrier, message })
  }

  notices
}

fn endings(before: Relay, after: Relay, carrier: Caller, earlier: Walk) -> List<Notice> {
  proved require after.walks.get(carrier) is not some(walk)
    or after.guide_stays_or_may_leave(earlier, walk)
  claim are_true(result, after)

  guide = earlier.guide else return []
  var notices = List<Notice>()
  if after.walks.get(carrier) is some(walk) {
    if walk.guide == guide { return [] }
    if handover(after, earlier, walk) is some(message) {
      notices.push(Notice { to: carrier, message })
      notices.push(Notice { to: guide, message })
    }
  }

  notices.push(Notice { to: carrier, message: :ended(before.names[guide]) })
  notices.push(Notice { to: guide, message: :ended(before.names[carrier]) })
  notices
}

// It's a handover if a walk goes straight from one guide who's still on the line to another.
fn handover(relay: Relay, earlier: read Walk?, walk: Walk) -> Message? {
  from = try earlier?.guide
  to = try walk.guide
  if from == to { return none }
  :handover(relay.atlas.name_of(walk.landmark), try relay.names.get(from), relay.names[to])
}

fn for_guide(
  earlier_atlas: Atlas,
  relay: Relay,
  carrier: Caller,
  earlier: read Walk?,
  walk: Walk,
) -> List<Notice> {
  proved require earlier is not some(was) or relay.guide_stays_or_may_leave(was, walk)
  proved require relay.walks.get(carrier) == walk
  claim are_true(result, relay)

  guide = walk.guide else return []
  var notices = List<Notice>()
  if handover(relay, earlier, walk) is some(message) { notices.push(Notice { to: guide, message }) }
  if earlier?.guide != guide {
    notices.push(Notice { to: guide, message: :talking(relay.names[carrier]) })
  }

  if walk.underfoot is some(entered)
      and relay.atlas.blocked.has(entered.lane)
      and (earlier?.guide != guide or not earlier_atlas.blocked.has(entered.lane)) {
    // The lane is named the way that the carrier set off along it.
    (from, to) = (relay.atlas.name_of(entered.from), relay.atlas.name_of(walk.landmark))
    message: Message = if entered.is_turning_back { :blocked(to, from) } else { :blocked(from, to) }
    notices.push(Notice { to: guide, message })
  }

  step = walk.current_step() else panic("a carrier with no route has no guide")
  if earlier?.current_step() != step {
    message = Message.ask(relay.atlas.name_of(step.from), relay.atlas.name_of(step.to))
    notices.push(Notice { to: guide, message })
  }

  notices
}

fn for_carrier(relay: Relay, carrier: Caller, earlier: read Walk?, walk: Walk) -> List<Notice> {
  proved require relay.walks.get(carrier) == walk
  claim are_true(result, relay)
  claim walk.current_step() is none or has_prompt(result, carrier)

  atlas = relay.atlas
  var notices = List<Notice>()
  route = walk.route()
  stop = atlas.name_of(walk.next_stop())
  if walk.ahead is none {
    notices.push(Notice { to: carrier, message: :no_way(atlas.name_of(walk.landmark), stop) })
  } else if earlier is not some(told) or what_is_left(told, walk) != route {
    if walk.is_round {
      notices.push(Notice { to: carrier, message: :next_stop(stop) })
    }

    notices.push(Notice { to: carrier, message: :route(legs_of(relay, route)) })
  }

  if walk.guide is some(guide) and earlier?.guide != guide {
    notices.push(Notice { to: carrier, message: :talking(relay.names[guide]) })
  }

  if prompt_for(atlas, walk) is some(prompt) {
    notices.push(Notice { to: carrier, message: :prompt(prompt) })
  }

  notices
}

// What a carrier takes their route to be, unless they hear otherwise.
fn what_is_left(earlier: Walk, walk: Walk) -> List<Step>? {
  if earlier.ahead is none { return none }
  has_finished_lane = walk.underfoot is none and walk.landmark == earlier.landmark
  if has_finished_lane { earlier.ahead } else { earlier.route() }
}

fn legs_of(relay: Relay, route: [Step]) -> List<Leg> {
  route.chunks_by(step => step.guide).map(steps => Leg {
    guide: steps[0].guide.map(guide => copy relay.names[guide]),
    landmarks: landmarks_along(relay.atlas, steps),
  })
}

// A stretch without a guide is given in full.
fn prompt_for(atlas: Atlas, walk: Walk) -> Prompt? {
  proved require walk.joins_up(atlas) and walk.is_with_next_guide()
  claim if result is some(prompt) { fits(prompt, walk, atlas) } else { walk.current_step() is none }

  step = try walk.current_step()
  (from, to) = (atlas.name_of(step.from), atlas.name_of(step.to))
  if walk.underfoot is some(underfoot) {
    if underfoot.is_turning_back { return :turn_back(from, to) }
    return if walk.guide is none { :walking_alone(from, to) } else { :walking(from, to) }
  }

  if walk.guide is not none { return :next(from, to) }
  :no_guide(landmarks_along(atlas, walk.stretch_ahead()))
}

fn landmarks_along(atlas: Atlas, steps: [Step]) -> List<Name> {
  claim result.size == steps.size + 1
    and steps.size > 0
    and atlas.is_named(steps[0].from, result[0])
  claim every i, step in steps { atlas.is_named(step.to, result[i + 1]) }

  var names: List<Name> = [atlas.name_of(steps[0].from)]
  for step in steps { names.push(atlas.name_of(step.to)) }

  names
}

pub fn stops_line(atlas: Atlas, walk: Walk) -> Text {
  "LEFT {walk.stops.map(stop => copy atlas.name_of(stop)).join(" ")}"
}

// Lists the map. A lane is known if a guide on the line marked it.
pub fn lane_lines(relay: Relay) -> List<Text> {
  var known = Set<LaneId>()
  for _, lanes in relay.guides { known.add_all(lanes) }

  var lines = List<Text>()
  for lane: LaneId, _ in relay.atlas.lanes {
    (one_end, other_end) = relay.atlas.ends_of(lane)
    status = lane_status(is_blocked: relay.atlas.blocked.has(lane), is_known: known.has(lane))
    lines.push("{one_end} {other_end} {status}")
  }

  lines
}

table lane_status(is_blocked: Bool, is_known: Bool) -> Str {
  true  | _     => "blocked"
  false | true  => "known"
  false | false => "unguided"
}
