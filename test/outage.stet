// Many calls can end at the same moment, when a network goes down or the relay is stopped. This
// checks that the built relay gets through that, and that nobody else loses their call.
import ./calls { Phone, dial, landmark, lane_count, lanes_per_guide }

const guide_count = 128
const carrier_count = 128

data Crowd { guides: List<Phone> = [], carriers: List<Phone> = [] }

fn main() {
  calls.with_relay(the_guides_all_drop)

  var crowd = Crowd {}
  calls.with_relay(() => { crowd = dial_crowd() })
  for edit phone in crowd.guides { _ = phone.read_through("BYE the relay is shutting down") }

  for edit phone in crowd.carriers { _ = phone.read_through("BYE the relay is shutting down") }
}

// The map is one long path. Each guide knows a quarter of it, and each carrier wants all of it.
fn dial_crowd() -> Crowd {
  var crowd = Crowd {}
  for number in 0..guide_count {
    first = number * lanes_per_guide % lane_count
    crowd.guides.push(dial("GUIDE guide-{number}"))
    crowd.guides[number].mark_path(first, first + lanes_per_guide)
  }

  for number in 0..carrier_count {
    crowd.carriers.push(dial("CARRIER carrier-{number}"))
    crowd.carriers[number].send("WALK {landmark(0)} {landmark(lane_count)}")
    _ = crowd.carriers[number].read_through("N")  // NEXT or NO-GUIDE
  }

  crowd
}

fn the_guides_all_drop() {
  var crowd = dial_crowd()
  for guide in take crowd.guides { _ = take guide }

  whole_path = List.filled_by(lane_count + 1, landmark).join(" ")
  for edit carrier in crowd.carriers { _ = carrier.read_through("NO-GUIDE {whole_path}") }
}
