// Many calls can end at the same moment, when a network goes down or the relay is stopped. This
// checks that the built relay gets through that, and that nobody else loses their call.
import ./calls
import ./town { Crowd, begin_longest_walk, dial_crowd, lane_count, path }

fn main() {
  calls.with_relay(the_guides_all_drop)

  var crowd = Crowd {}
  calls.with_relay(() => { crowd = dial_walking_crowd() })
  for edit phone in crowd.guides { _ = phone.read_through("BYE the relay is shutting down") }

  for edit phone in crowd.carriers { _ = phone.read_through("BYE the relay is shutting down") }
}

fn dial_walking_crowd() -> Crowd {
  var crowd = dial_crowd()
  for edit carrier in crowd.carriers { _ = begin_longest_walk(edit carrier) }

  crowd
}

fn the_guides_all_drop() {
  var crowd = dial_walking_crowd()
  for guide in take crowd.guides { _ = take guide }

  whole_road = path(0, lane_count)
  for edit carrier in crowd.carriers { _ = carrier.read_through("NO-GUIDE {whole_road}") }
}
