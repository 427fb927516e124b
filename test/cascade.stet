// One WALK can take a guide whom a waiting carrier counts on, who then takes another's, and so on.
// Each of those guides may be on a whole crowd's routes too. This checks that the built relay
// finishes such a change.
import ./calls { Phone, dial }
import ./town { dial_carrier, dial_carriers, dial_guide, landmark, road, survey, survey_road }

const chain_length = 60
const crowd = 130
const road_length = 1_500
const most_known = 490  // The first guide knows this much of the road.

fn main() { calls.with_relay(one_walk_upsets_everyone) }

// A long road begins with a lane that no guide on the line knows. So does each well's way to its
// mill, and the way by its pump ends with two.
fn draw_map() {
  survey_road(road_length)
  var paths: List<Text> = ["foot {landmark(0)}"]
  for n in 0..chain_length { paths.append(["well{n} gate{n}", "pump{n} oak{n} mill{n}"]) }

  survey(paths)
}

// Each knows less of the road than the one before, so the crowd counts on whoever is taken next.
fn paths_of_guide(n: Int) -> List<Text> {
  ["gate{n} arch{n} mill{n}", "well{n - 1} pump{n - 1}"] + road(0, most_known - n)
}

fn one_walk_upsets_everyone() {
  draw_map()
  var guides = List<Phone>(), chained = List<Phone>()
  for n in 0..=chain_length { guides.push(dial_guide("guide-{n}", paths_of_guide(n))) }

  var watching = dial_carriers(crowd, "watching", "WALK foot {landmark(road_length)}", "NO-GUIDE")
  for n in 0..chain_length {
    chained.push(dial_carrier("chained-{n}", "WALK well{n} mill{n}", "NO-GUIDE"))
  }

  var sam = dial("CARRIER sam")
  sam.send("WALK gate0 mill0")
  for n, edit carrier in chained { _ = carrier.read_through("TALKING guide-{n + 1}") }

  for edit carrier in watching {
    if carrier.read_through("NO-GUIDE")[0] != "ROUTE 1" { panic("every guide is busy") }
  }
}
