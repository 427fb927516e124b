// Every carrier's route is held, and runs the whole length of the map. This checks that the
// built relay finishes the lines that change all of their guides, and that free them.
import ./calls { Phone }
import ./town {
  dial_carrier, dial_guide, landmark, lane_count, lanes_per_guide, path, road, survey,
}

const guide_count = 127
const carrier_count = 127

fn main() { calls.with_relay(every_route_is_held) }

// The map is one long road. Nobody on the line knows its first lane, so every guide stays free.
fn paths_of_guide(number: Int) -> List<Text> {
  first = 1 + number * (lanes_per_guide - 1) % (lane_count - 4)
  road(first, first + lanes_per_guide - 1)
}

// The carrier goes back to the start twice.
fn dial_held_carrier(name: Str) -> Phone {
  var carrier = dial_carrier(name, "WALK {landmark(0)} {landmark(lane_count - 1)}", "NO-GUIDE")
  for _ in 0..2 {
    carrier.send("ALONE {landmark(1)}")
    carrier.send("AT {landmark(0)}")
  }

  _ = carrier.read_through("NO-GUIDE")
  carrier
}

fn all_get_a_route(edit carriers: [Phone], legs: Int) {
  for edit carrier in carriers {
    if carrier.read_through("ROUTE").last() != "ROUTE {legs}" {
      panic("it should have {legs} legs")
    }
  }
}

fn every_route_is_held() {
  var guides = List<Phone>(), carriers = List<Phone>()
  for number in 0..guide_count {
    guides.push(dial_guide("guide-{number}", paths_of_guide(number)))
  }

  last_lanes = path(lane_count - 3, lane_count - 1)
  survey([path(0, 1), last_lanes])
  for number in 0..carrier_count { carriers.push(dial_held_carrier("carrier-{number}")) }

  // A short cut opens, and is passed up. A guide for the last lanes isn't.
  guides[0].send("KNOW {landmark(1)} {landmark(lane_count - 1)}")
  var ana = dial_guide("ana", [last_lanes])
  all_get_a_route(edit carriers, legs: 6)

  ana.send("BYE")
  all_get_a_route(edit carriers, legs: 2)
}
