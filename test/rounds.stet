// Every carrier has as many stops as there can be, and they all tie. This checks that the built
// relay finishes the lines that give them all a new route.
import ./calls { Phone, dial }
import ./town { dial_guide, landmark, path, survey }

const guide_count = 128
const carrier_count = 127
const arm_count = 100
const arm_length = 19
const arms_per_guide = 26

fn main() { calls.with_relay(every_round_changes) }

fn first_on(arm: Int) -> Int { arm * arm_length }

fn last_on(arm: Int) -> Int { first_on(arm + 1) - 1 }

fn end_of(arm: Int) -> Text { landmark(last_on(arm)) }

// The map is a star, with a stop at the end of each arm.
fn paths_of_guide(number: Int) -> List<Text> {
  List.filled_by(arms_per_guide, nth => {
    arm = (number + nth) % arm_count
    "hub {path(first_on(arm), last_on(arm))}"
  })
}

// One line can't hold all the stops.
fn dial_carrier_with_every_stop(number: Int) -> Phone {
  var carrier = dial("CARRIER carrier-{number}")
  for first in 0..arm_count by 25 {
    command = if first == 0 { "ROUND foot" } else { "ADD" }
    carrier.send("{command} {List.filled_by(25, i => end_of(first + i)).join(" ")}")
  }

  carrier
}

fn all_head_for(edit carriers: [Phone], arm: Int) {
  for edit carrier in carriers {
    if carrier.read_through("NEXT-STOP").last() != "NEXT-STOP {end_of(arm)}" {
      panic("a tie should go to the stop named first")
    }
  }
}

fn every_round_changes() {
  // No guide on the line knows the first lane, so every carrier waits and every guide stays free.
  survey(["foot gate hub"])

  var guides = List<Phone>(), carriers = List<Phone>()
  for number in 0..guide_count {
    guides.push(dial_guide("guide-{number}", paths_of_guide(number)))
  }

  for number in 0..carrier_count { carriers.push(dial_carrier_with_every_stop(number)) }

  guides[0].send("KNOW gate hub")
  all_head_for(edit carriers, 0)
  guides[0].send("BLOCKED hub {landmark(first_on(0))}")
  all_head_for(edit carriers, 1)
  guides[0].send("BYE")
  all_head_for(edit carriers, 1)

  for edit carrier in carriers { carrier.send("SKIP {end_of(1)}") }

  all_head_for(edit carriers, 2)
}
