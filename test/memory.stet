// One caller can give every carrier a new route at once. This checks that the built relay has the
// memory to finish each such change, with the longest routes that there can be.
import ./calls { Phone, dial }
import ./town { dial_guide, landmark, lane_count, path }

const guide_count = 4
const carrier_count = 250

fn main() { calls.with_relay(every_route_changes) }

// The guides take turns along one long road, so that each lane is a leg of its own.
fn dial_guides() -> List<Phone> {
  var guides = List<Phone>()
  for number in 0..guide_count { guides.push(dial_guide(guide_name(number))) }

  for lane in 0..lane_count {
    guides[lane % guide_count].send("KNOW {path(lane, lane + 1)}")
  }

  guides
}

fn guide_name(number: Int) -> Text { "guide-{number}".pad_end(32, 'x') }

fn all_are_prompted_after(edit carriers: [Phone], news: Str) {
  for edit carrier in carriers {
    _ = carrier.read_through(news)
    _ = carrier.read_through_prompt()
  }
}

fn every_route_changes() {
  var guides = dial_guides(), carriers = List<Phone>()
  for number in 0..carrier_count {
    carriers.push(dial("CARRIER carrier-{number}"))
    carriers[number].send("WALK {landmark(0)} {landmark(lane_count)}")
  }

  all_are_prompted_after(edit carriers, "ROUTE")

  guides.truncate(3)
  all_are_prompted_after(edit carriers, "HUNG-UP")

  // That guide calls back. The first carrier has a guide, so only the others are waiting for news.
  var returned = dial_guide(guide_name(3), [path(3, 4)])
  all_are_prompted_after(edit carriers[1..], "ROUTE")

  returned.send("BLOCKED {path(3, 4)}")
  all_are_prompted_after(edit carriers, "BLOCKED")
  returned.send("CLEAR {path(3, 4)}")
  all_are_prompted_after(edit carriers, "ROUTE")

  returned.send("BYE")
  all_are_prompted_after(edit carriers, "HUNG-UP")

  // Two lines drop at once.
  guides.truncate(1)
  for edit carrier in carriers { _ = carrier.read_through("HUNG-UP") }

  all_are_prompted_after(edit carriers, "HUNG-UP")
}
