// The longest stretch that there can be has no guide. This checks that one warning lets a carrier
// go straight on to its end in the built relay, at a line for each lane.
import ./calls
import ./town { dial_carrier, landmark, lane_count, survey_road }

fn main() { calls.with_relay(alone_all_the_way) }

fn alone_all_the_way() {
  survey_road(lane_count)
  var carrier = dial_carrier("pat", "WALK {landmark(0)} {landmark(lane_count)}", "NO-GUIDE")
  carrier.send("ALONE {landmark(1)}")
  for number in 1..=lane_count {
    prompt = "WALKING-ALONE {landmark(number - 1)} {landmark(number)}"
    if carrier.read_line() != prompt { panic("each lane should get just its prompt") }
    carrier.send("ON {landmark(number)}")
  }

  _ = carrier.read_through("ARRIVED")
}
