// Puts the relay's state into the lines that callers are sent. Notices come from comparing the
// relay before and after a change, so no command can alter a route or a call without it being
// announced.
import ./atlas { Atlas, LaneId }
import ./caller { Caller }
import ./planner { Step }
import ./relay { Relay }
import ./walk { Walk }

pub data Notice { to: Caller, line: Text }

// What to tell whom, in order. Some may be for a caller who has just hung up.
pub fn between(before: Relay, after: Relay) -> List<Notice> {
  var notices = List<Notice>()

  // The calls that end come first, since a guide may go straight on to another carrier.
  for carrier, earlier in before.walks {
    notices.append(ending_notices(before, after, carrier, earlier))
  }

  for carrier, walk in after.walks {
    earlier = before.walks.get(carrier)
    if earlier == walk { continue }
    for line in carrier_lines(after, earlier, walk) { notices.push(Notice { to: carrier, line }) }

    guide = walk.guide else continue
    for line in guide_lines(after, carrier, earlier, walk) {
      notices.push(Notice { to: guide, line })
    }
  }

  notices
}

fn ending_notices(before: Relay, after: Relay, carrier: Caller, earlier: Walk) -> List<Notice> {
  guide = earlier.guide else return []
  if after.walks.get(carrier)?.guide == guide { return [] }
  [
    Notice { to: carrier, line: "ENDED {before.names[guide]}" },
    Notice { to: guide, line: "ENDED {before.names[carrier]}" },
  ]
}

fn guide_lines(relay: Relay, carrier: Caller, earlier: read Walk?, walk: Walk) -> List<Text> {
  step = walk.current_step() else panic("a carrier with no route has no guide")
  question = "ASK {landmarks_along(relay.atlas, [step])}"
  if earlier?.guide != walk.guide { return ["TALKING {relay.names[carrier]}", question] }
  if earlier?.current_step() == step { [] } else { [question] }
}

fn carrier_lines(relay: Relay, earlier: read Walk?, walk: Walk) -> List<Text> {
  var lines = List<Text>()
  route = walk.route()
  if walk.ahead is not none and earlier?.route().last_items(route.size) != route {
    lines.append(route_lines(relay, route))
  }

  if walk.guide is some(guide) and earlier?.guide != guide {
    lines.push("TALKING {relay.names[guide]}")
  }

  lines.push(prompt(relay, walk))
  lines
}

// A leg is a run of lanes with the same guide, or with none.
fn legs_of(route: [Step]) -> List<[Step]> { route.chunks_by(step => step.guide).list() }

fn route_lines(relay: Relay, route: [Step]) -> List<Text> {
  legs = legs_of(route)
  var lines: List<Text> = ["ROUTE {legs.size}"]
  for leg in legs {
    label = if leg[0].guide is some(guide) { "LEG {relay.names[guide]}" } else { "GAP" }
    lines.push("{label} {landmarks_along(relay.atlas, leg)}")
  }

  lines
}

// What the carrier should do now.
fn prompt(relay: Relay, walk: Walk) -> Text {
  atlas = relay.atlas
  step = walk.current_step()
    else return "NO-WAY {atlas.name_of(walk.landmark)} {atlas.name_of(walk.destination)}"
  if walk.guide is not none { return "NEXT {landmarks_along(atlas, [step])}" }
  route = walk.route()
  "NO-GUIDE {landmarks_along(atlas, legs_of(route)[0])}"
}

fn landmarks_along(atlas: Atlas, steps: [Step]) -> Text {
  "{atlas.name_of(steps[0].from)} {steps.map(step => atlas.name_of(step.to)).join(" ")}"
}

// The reply to MAP: a count, and then each lane and whether any guide on the line knows it.
pub fn map_lines(relay: Relay) -> List<Text> {
  var known = Set<LaneId>()
  for _, lanes in relay.guides { known.add_all(lanes) }

  var lines: List<Text> = ["OK {relay.atlas.lanes.size}"]
  for id: LaneId, lane in relay.atlas.lanes {
    status = if known.has(id) { "known" } else { "unguided" }
    ends = "{relay.atlas.name_of(lane.one_end)} {relay.atlas.name_of(lane.other_end)}"
    lines.push("LANE {ends} {status}")
  }

  lines
}
