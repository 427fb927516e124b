// One change can set many guides free, and each of them can better the route of every carrier who's
// waiting. This checks that the built relay finishes such a change.
import ./calls { Phone }
import ./town { dial_carriers, dial_guide, landmark, lanes_per_guide, road, survey, survey_road }

const road_length = 1_900
const crowd = 84  // There are this many guides, carriers who have one, and carriers who wait.

fn main() { calls.with_relay(a_crowd_loses_its_guides) }

// Each knows the way from the square to the stairs, and further up the road than the one before.
fn paths_of_guide(number: Int) -> List<Text> {
  last = (number + 1) * road_length / crowd
  ["square stairs"] + road(max(last - lanes_per_guide + 1, 0), last)
}

fn a_crowd_loses_its_guides() {
  // A long road begins with a lane that no guide on the line knows.
  survey_road(road_length)
  survey(["foot {landmark(0)}", "square school"])
  var guides = List<Phone>()
  for number in 0..crowd {
    guides.push(dial_guide("guide-{number}", paths_of_guide(number)))
  }

  ana = dial_guide("ana", ["stairs school"])
  var guided = dial_carriers(crowd, "guided", "WALK square school", "NEXT square stairs")
  var waiting = dial_carriers(crowd, "waiting", "WALK foot {landmark(road_length)}", "NO-GUIDE")

  // Without Ana, the best way to the school is the short one with no guide.
  _ = take ana
  for edit carrier in guided { _ = carrier.read_through("NO-GUIDE square school") }

  for edit carrier in waiting { _ = carrier.read_through("LEG guide-{crowd - 1} ") }
}
