// Puts the relay's state into the lines that callers are sent. Notices come from comparing the
// relay before and after a change, so no command can alter a route or a call without it being
// announced.
import ./atlas { Atlas, LaneId }
import ./caller { Caller }
import ./planner { Step }
import ./relay { Relay }
import ./walk { Walk }

pub data Notice { to: Caller, line: Text }

// What to tell whom, in order. Some may be for a caller who has just hung up.
pub fn between(before: Relay, after: Relay) -> List<Notice> {
  var notices = List<Notice>()

  // The calls that end come first, since a guide may go straight on to another carrier.
  for carrier, earlier in before.walks {
    for line in setback_lines(before, after, earlier) { notices.push(Notice { to: carrier, line }) }

    notices.append(ending_notices(before, after, carrier, earlier))
  }

  for carrier, walk in after.walks {
    earlier = before.walks.get(carrier)
    if earlier == walk { continue }
    for line in carrier_lines(after, earlier, walk) { notices.push(Notice { to: carrier, line }) }

    guide = walk.guide else continue
    for line in guide_lines(after, carrier, earlier, walk) {
      notices.push(Notice { to: guide, line })
    }
  }

  notices
}

// What has gone wrong with a route.
fn setback_lines(before: Relay, after: Relay, earlier: Walk) -> List<Text> {
  var lines = List<Text>()
  for step in earlier.route() {
    if step.guide is some(guide) and not after.guides.has(guide) {
      lines.push_unique("HUNG-UP {before.names[guide]}")
    }

    if after.atlas.blocked.has(step.lane) and not before.atlas.blocked.has(step.lane) {
      lines.push("BLOCKED {landmarks_along(after.atlas, [step])}")
    }
  }

  lines
}

fn ending_notices(before: Relay, after: Relay, carrier: Caller, earlier: Walk) -> List<Notice> {
  guide = earlier.guide else return []
  var notices = List<Notice>()
  if after.walks.get(carrier) is some(walk) {
    if walk.guide == guide { return [] }
    if handover_line(after, earlier, walk) is some(line) {
      notices.push(Notice { to: carrier, line })
      notices.push(Notice { to: guide, line })
    }
  }

  notices.push(Notice { to: carrier, line: "ENDED {before.names[guide]}" })
  notices.push(Notice { to: guide, line: "ENDED {before.names[carrier]}" })
  notices
}

// It's a handover if a walk goes straight from one guide who's still on the line to another.
fn handover_line(relay: Relay, earlier: read Walk?, walk: Walk) -> Text? {
  from = try earlier?.guide
  to = try walk.guide
  if from == to { return none }
  "HANDOVER {relay.atlas.name_of(walk.landmark)} {try relay.names.get(from)} {relay.names[to]}"
}

fn guide_lines(relay: Relay, carrier: Caller, earlier: read Walk?, walk: Walk) -> List<Text> {
  var lines = List<Text>()
  if handover_line(relay, earlier, walk) is some(line) { lines.push(line) }
  if earlier?.guide != walk.guide { lines.push("TALKING {relay.names[carrier]}") }

  step = walk.current_step() else panic("a carrier with no route has no guide")
  if earlier?.current_step() != step { lines.push("ASK {landmarks_along(relay.atlas, [step])}") }
  lines
}

fn carrier_lines(relay: Relay, earlier: read Walk?, walk: Walk) -> List<Text> {
  atlas = relay.atlas
  var lines = List<Text>()
  route = walk.route()
  if walk.ahead is none {
    lines.push("NO-WAY {atlas.name_of(walk.landmark)} {atlas.name_of(walk.destination)}")
  } else if earlier is not some(told) or what_is_left(told, walk) != route {
    lines.append(route_lines(relay, route))
  }

  if walk.guide is some(guide) and earlier?.guide != guide {
    lines.push("TALKING {relay.names[guide]}")
  }

  if not route.is_empty() { lines.push(prompt(atlas, walk, route)) }
  lines
}

// What a carrier takes their route to be, unless they hear otherwise.
fn what_is_left(earlier: Walk, walk: Walk) -> List<Step>? {
  has_finished_lane = walk.underfoot is none and walk.landmark == earlier.landmark
  if has_finished_lane { earlier.ahead } else { earlier.route() }
}

// A leg is a run of lanes with the same guide, or with none.
fn legs_of(route: [Step]) -> List<[Step]> { route.chunks_by(step => step.guide).list() }

fn route_lines(relay: Relay, route: [Step]) -> List<Text> {
  legs = legs_of(route)
  var lines: List<Text> = ["ROUTE {legs.size}"]
  for leg in legs {
    label = if leg[0].guide is some(guide) { "LEG {relay.names[guide]}" } else { "GAP" }
    lines.push("{label} {landmarks_along(relay.atlas, leg)}")
  }

  lines
}

// What the carrier should do now. A stretch without a guide is given in full.
fn prompt(atlas: Atlas, walk: Walk, route: [Step]) -> Text {
  lane = landmarks_along(atlas, route[..1])
  if walk.underfoot?.is_turning_back == true { return "TURN-BACK {lane}" }
  match (walk.underfoot, walk.guide) {
    (none, some(_)) => "NEXT {lane}"
    (none, none) => "NO-GUIDE {landmarks_along(atlas, legs_of(route)[0])}"
    (some(_), some(_)) => "WALKING {lane}"
    (some(_), none) => "WALKING-ALONE {lane}"
  }
}

fn landmarks_along(atlas: Atlas, steps: [Step]) -> Text {
  "{atlas.name_of(steps[0].from)} {steps.map(step => atlas.name_of(step.to)).join(" ")}"
}

// Lists the map. A lane is known if a guide on the line marked it.
pub fn lane_lines(relay: Relay) -> List<Text> {
  var known = Set<LaneId>()
  for _, lanes in relay.guides { known.add_all(lanes) }

  var lines = List<Text>()
  for lane: LaneId, _ in relay.atlas.lanes {
    (one_end, other_end) = relay.atlas.ends_of(lane)
    status = lane_status(is_blocked: relay.atlas.blocked.has(lane), is_known: known.has(lane))
    lines.push("{one_end} {other_end} {status}")
  }

  lines
}

table lane_status(is_blocked: Bool, is_known: Bool) -> Str {
  true  | _     => "blocked"
  false | true  => "known"
  false | false => "unguided"
}
