// Runs the built relay on real sockets at its limits: a full map of the longest names, and a caller
// on every line. Tests of behavior, races and failures are the scenes in src/.
import ./calls { Phone }
import ./town { begin_longest_walk, dial_crowd, landmark, lane_count, lanes_per_guide }

fn landmarks_down_from(top: Size) -> Text {
  List.filled_by(top + 1, i => landmark(top - i)).join(" ")
}

fn walk_between(edit carrier: Phone, from: Int, to: Int) {
  for number in from + 1..=to {
    carrier.send("GO {landmark(number)}")
    carrier.send("AT {landmark(number)}")
  }
}

fn main() { calls.with_relay(a_full_day) }

fn a_full_day() {
  var crowd = dial_crowd()
  var guides = take crowd.guides, carriers = take crowd.carriers
  var one_too_many = calls.connect()
  _ = one_too_many.read_through("BYE all lines are busy")

  carriers[0].send("MAP")
  last_lane = "LANE {landmark(lane_count - 1)}"
  if carriers[0].read_through(last_lane).size != lane_count { panic("the map isn't whole") }

  // Everyone wants the whole road, and a quarter of the guides know its start.
  var talking = Set<Text>()
  for edit carrier in carriers {
    lines = begin_longest_walk(edit carrier)
    if lines[0] != "ROUTE 4" { panic("the route should have four legs") }
    if lines.first_where(line => line.starts_with("TALKING")) is some(line)
        and not talking.add(line) {
      panic("a guide has two carriers")
    }
  }

  if talking.size != guides.size / 4 { panic("a guide was left idle") }

  // The first carrier walks a leg, and their guide goes on to the first who is waiting.
  walk_between(edit carriers[0], 0, lanes_per_guide)
  _ = carriers[guides.size / 4].read_through("TALKING guide-0")

  // The other carriers' lines all drop at once.
  carriers.truncate(1)
  walk_between(edit carriers[0], lanes_per_guide, lane_count)
  _ = carriers[0].read_through("ARRIVED")

  // With the guides gone, the warning names every landmark on the map.
  for edit guide in guides { guide.send("BYE") }

  carriers[0].send("WALK {landmark(lane_count)} {landmark(0)}")
  warning = carriers[0].read_through("NO-GUIDE").last()
  if warning != "NO-GUIDE {landmarks_down_from(lane_count)}" { panic("the warning isn't whole") }
}
