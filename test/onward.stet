// The longest stretch that there can be has no guide. This checks that one warning lets a carrier
// go straight on to its end in the built relay, at a line for each lane.
import ./calls { dial, landmark, lane_count, lanes_per_guide }

fn main() { calls.with_relay(alone_all_the_way) }

fn alone_all_the_way() {
  for first in 0..lane_count by lanes_per_guide {
    var surveyor = dial("GUIDE surveyor-{first}")
    surveyor.mark_path(first, first + lanes_per_guide)
    surveyor.send("BYE")
  }

  var carrier = dial("CARRIER pat")
  carrier.send("WALK {landmark(0)} {landmark(lane_count)}")
  carrier.send("ALONE {landmark(1)}")
  for number in 1..=lane_count {
    prompt = "WALKING-ALONE {landmark(number - 1)} {landmark(number)}"
    if carrier.read_through("") != [prompt] { panic("each lane should get just its prompt") }
    carrier.send("ON {landmark(number)}")
  }

  _ = carrier.read_through("ARRIVED")
}
