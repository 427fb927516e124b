// One change can set many guides free, and each of them can better the route of every carrier who's
// waiting. This checks that the built relay finishes such a change.
import ./calls { Phone, dial, landmark, lanes_per_guide }

const road_length = 1_900
const crowd = 84  // There are this many guides, carriers who have one, and carriers who wait.

fn main() { calls.with_relay(a_crowd_loses_its_guides) }

// A long road begins with a lane that no guide on the line knows.
fn draw_map() {
  for first in 0..road_length by lanes_per_guide {
    var surveyor = dial("GUIDE surveyor-{first}")
    surveyor.mark_path(first, min(first + lanes_per_guide, road_length))
    surveyor.send("BYE")
  }

  var surveyor = dial("GUIDE surveyor")
  surveyor.send("KNOW foot {landmark(0)}")
  surveyor.send("KNOW square school")
  surveyor.send("BYE")
}

// Each knows the way from the square to the stairs, and further up the road than the one before.
fn dial_guide(number: Int) -> Phone {
  var guide = dial("GUIDE guide-{number}")
  guide.send("KNOW square stairs")
  last = (number + 1) * road_length / crowd
  guide.mark_path(max(last - lanes_per_guide + 1, 0), last)
  guide
}

fn dial_carriers(name: Str, walk: Str, prompt: Str) -> List<Phone> {
  var carriers = List<Phone>()
  for number in 0..crowd {
    var carrier = dial("CARRIER {name}-{number}")
    carrier.send(walk)
    _ = carrier.read_through(prompt)
    carriers.push(carrier)
  }

  carriers
}

fn a_crowd_loses_its_guides() {
  draw_map()
  var guides = List<Phone>()
  for number in 0..crowd { guides.push(dial_guide(number)) }

  var ana = dial("GUIDE ana")
  ana.send("KNOW stairs school")
  var guided = dial_carriers("guided", "WALK square school", "NEXT square stairs")
  var waiting = dial_carriers("waiting", "WALK foot {landmark(road_length)}", "NO-GUIDE")

  // Without Ana, the best way to the school is the short one with no guide.
  _ = take ana
  for edit carrier in guided { _ = carrier.read_through("NO-GUIDE square school") }

  for edit carrier in waiting { _ = carrier.read_through("LEG guide-{crowd - 1} ") }
}
