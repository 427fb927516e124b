// One WALK can take a guide whom a waiting carrier counts on, who then takes another's, and so on.
// Each of those guides may be on a whole crowd's routes too. This checks that the built relay
// finishes such a change.
import ./calls { Phone, dial, landmark }

const chain_length = 60
const crowd = 130
const road_length = 1_500
const stretch = 490  // Each guide knows this much of the road.

fn main() { calls.with_relay(one_walk_upsets_everyone) }

// A long road begins with a lane that no guide on the line knows. So does each well's way to its
// mill, and the way by its pump ends with two.
fn draw_map() {
  for first in 0..road_length by stretch {
    var surveyor = dial("GUIDE surveyor-{first}")
    surveyor.mark_path(first, min(first + stretch, road_length))
    surveyor.send("BYE")
  }

  var surveyor = dial("GUIDE surveyor")
  surveyor.send("KNOW foot {landmark(0)}")
  for n in 0..chain_length {
    surveyor.send("KNOW well{n} gate{n}")
    surveyor.send("KNOW pump{n} oak{n} mill{n}")
  }

  surveyor.send("BYE")
}

// Each knows less of the road than the one before, so the crowd counts on whoever is taken next.
fn dial_guide(n: Int) -> Phone {
  var guide = dial("GUIDE guide-{n}")
  guide.send("KNOW gate{n} arch{n} mill{n}")
  guide.send("KNOW well{n - 1} pump{n - 1}")
  guide.mark_path(0, stretch - n)
  guide
}

fn dial_waiting(name: Str, walk: Str) -> Phone {
  var carrier = dial("CARRIER {name}")
  carrier.send(walk)
  _ = carrier.read_through("NO-GUIDE")
  carrier
}

fn one_walk_upsets_everyone() {
  draw_map()
  var guides = List<Phone>(), watching = List<Phone>(), chained = List<Phone>()
  for n in 0..=chain_length { guides.push(dial_guide(n)) }

  for n in 0..crowd {
    watching.push(dial_waiting("watching-{n}", "WALK foot {landmark(road_length)}"))
  }

  for n in 0..chain_length {
    chained.push(dial_waiting("chained-{n}", "WALK well{n} mill{n}"))
  }

  var sam = dial("CARRIER sam")
  sam.send("WALK gate0 mill0")
  for n, edit carrier in chained { _ = carrier.read_through("TALKING guide-{n + 1}") }

  for edit carrier in watching {
    if carrier.read_through("NO-GUIDE")[0] != "ROUTE 1" { panic("every guide is busy") }
  }
}
