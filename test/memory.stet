// One caller's line can give every carrier a new route. This checks that the built relay has the
// memory to finish such a change, with the longest routes that there can be.
import ./calls { Phone, dial, landmark, lane_count }

const guide_count = 4
const carrier_count = 250

fn main() { calls.with_relay("data", a_guide_drops) }

fn guide_name(number: Int) -> Text { "guide-{number}".pad_end(32, 'x') }

fn a_guide_drops() {
  // The guides take turns along one long path, so each lane is a leg of its own.
  var guides = List<Phone>(), carriers = List<Phone>()
  for number in 0..guide_count { guides.push(dial("GUIDE {guide_name(number)}")) }

  for lane in 0..lane_count { guides[lane % guide_count].mark_path(lane, lane + 1) }

  for number in 0..carrier_count { carriers.push(dial("CARRIER carrier-{number}")) }

  for edit carrier in carriers {
    carrier.send("WALK {landmark(0)} {landmark(lane_count)}")
    _ = carrier.read_through("N")  // NEXT or NO-GUIDE
  }

  guides.truncate(guide_count - 1)
  for edit carrier in carriers { _ = carrier.read_through("HUNG-UP") }

  _ = dial("GUIDE {guide_name(guide_count - 1)}")
}
