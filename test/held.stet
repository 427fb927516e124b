// Every carrier's route is held, and runs the whole length of the map. This checks that the
// built relay finishes the lines that change all of their guides, and that free them.
import ./calls { Phone, dial, landmark, lane_count, lanes_per_guide }

const guide_count = 127
const carrier_count = 127

fn main() { calls.with_relay(every_route_is_held) }

// The map is one long path. Nobody on the line knows its first lane, so every guide stays free.
fn dial_guide(number: Int) -> Phone {
  var guide = dial("GUIDE guide-{number}")
  first = 1 + number * (lanes_per_guide - 1) % (lane_count - 4)
  guide.mark_path(first, first + lanes_per_guide - 1)
  guide
}

fn dial_carrier(number: Int) -> Phone {
  var carrier = dial("CARRIER carrier-{number}")
  carrier.send("WALK {landmark(0)} {landmark(lane_count - 1)}")
  for _ in 0..2 {
    carrier.send("ALONE {landmark(1)}")
    carrier.send("AT {landmark(0)}")
  }

  _ = carrier.read_through("NO-GUIDE")
  carrier
}

fn all_hear(edit carriers: [Phone], legs: Int) {
  for edit carrier in carriers {
    if carrier.read_through("ROUTE").last() != "ROUTE {legs}" {
      panic("it should have {legs} legs")
    }
  }
}

fn every_route_is_held() {
  var guides = List<Phone>(), carriers = List<Phone>()
  for number in 0..guide_count { guides.push(dial_guide(number)) }

  var surveyor = dial("GUIDE surveyor")
  surveyor.mark_path(0, 1)
  surveyor.mark_path(lane_count - 3, lane_count - 1)
  surveyor.send("BYE")
  for number in 0..carrier_count { carriers.push(dial_carrier(number)) }

  // A short cut opens, and is passed up. A guide for the last lanes isn't.
  guides[0].send("KNOW {landmark(1)} {landmark(lane_count - 1)}")
  var ana = dial("GUIDE ana")
  ana.mark_path(lane_count - 3, lane_count - 1)
  all_hear(edit carriers, 6)

  ana.send("BYE")
  all_hear(edit carriers, 2)
}
