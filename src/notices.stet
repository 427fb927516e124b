// Puts the relay's state into the lines that callers are sent.
import ./atlas { LaneId }
import ./relay { Relay }

// The reply to MAP: a count, and then each lane and whether any guide on the line knows it.
pub fn map_lines(relay: Relay) -> List<Text> {
  var known = Set<LaneId>()
  for _, lanes in relay.guides { known.add_all(lanes) }

  var lines: List<Text> = ["OK {relay.atlas.lanes.size}"]
  for id: LaneId, lane in relay.atlas.lanes {
    status = if known.has(id) { "known" } else { "unguided" }
    ends = "{relay.atlas.name_of(lane.one_end)} {relay.atlas.name_of(lane.other_end)}"
    lines.push("LANE {ends} {status}")
  }

  lines
}
