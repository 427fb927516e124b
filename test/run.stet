// Runs the built relay on real sockets at its limits: a full map of the longest names, and a caller
// on every line. Tests of behavior, races and failures are in src/main.tests.
import exec
import net
import settings
import unix

const lane_count = 2_000
const lanes_per_guide = 500
const guide_count = 128
const carrier_count = 128

type Phone { socket: net.Conn, unread: Text = "" }

// Returns what arrives up to the first line that has this prefix, ending with that line.
fn Phone.read_through(edit self, prefix: Str) -> List<Text> {
  var lines = List<Text>()
  loop {
    while not @unread.has('\n') {
      @unread.add((@socket.next() else panic("the relay hung up before {prefix}")).utf8_lossy())
    }

    (first, rest) = @unread.cut('\n')
    line = copy first
    @unread = copy (rest else "")
    if line.starts_with("ERR") { panic("refused: {line}") }
    lines.push(line)
    if line.starts_with(prefix) { return lines }
  }
}

fn Phone.send(edit self, line: Str) {
  @socket.add("{line}\n".bytes)
  _ = @read_through("OK")
}

fn dial(port: net.Port, introduction: Str) -> Phone {
  var phone = Phone { socket: net.connect("127.0.0.1", port) }
  phone.send(introduction)
  phone
}

fn landmark(number: Int) -> Text { number.zero_pad(32) }

fn landmarks_down_from(top: Size) -> Text {
  List.filled_by(top + 1, i => landmark(top - i)).join(" ")
}

// The map is one long path, and each guide knows a quarter of it.
fn dial_guide(port: net.Port, number: Int) -> Phone {
  var phone = dial(port, "GUIDE guide-{number}")
  first = number * lanes_per_guide % lane_count
  for start in first..first + lanes_per_guide by 25 {
    phone.send("KNOW {List.filled_by(26, i => landmark(start + i)).join(" ")}")
  }

  phone
}

fn walk_between(edit carrier: Phone, from: Int, to: Int) {
  for number in from + 1..=to {
    carrier.send("GO {landmark(number)}")
    carrier.send("AT {landmark(number)}")
  }
}

fn main() {
  program = Env.get("PROGRAM") else panic("PROGRAM isn't set")
  port = settings.port("PORT") else panic("PORT isn't set")
  command = exec.any_program(program, ["--listen", "127.0.0.1:{port}"])
  :started(server) = exec.start(command, exec.Start { output: :pipe, error: :inherit })
    else panic("the relay didn't start")
  if Exec.stream(server, :output)?.next() is none { panic("the relay didn't start") }

  var guides = List<Phone>(), carriers = List<Phone>()
  for number in 0..guide_count { guides.push(dial_guide(port, number)) }

  for number in 0..carrier_count { carriers.push(dial(port, "CARRIER carrier-{number}")) }

  var one_too_many = Phone { socket: net.connect("127.0.0.1", port) }
  _ = one_too_many.read_through("BYE all lines are busy")

  carriers[0].send("MAP")
  last_lane = "LANE {landmark(lane_count - 1)}"
  if carriers[0].read_through(last_lane).size != lane_count { panic("the map isn't whole") }

  // Everyone wants the whole path, and a quarter of the guides know its start.
  var talking = Set<Text>()
  for edit carrier in carriers {
    carrier.send("WALK {landmark(0)} {landmark(lane_count)}")
    lines = carrier.read_through("N")  // NEXT or NO-GUIDE
    if lines[0] != "ROUTE 4" { panic("the route should have four legs") }
    if lines.first_where(line => line.starts_with("TALKING")) is some(line)
        and not talking.add(line) {
      panic("a guide has two carriers")
    }
  }

  if talking.size != guide_count / 4 { panic("a guide was left idle") }

  // The first carrier walks a leg, and their guide goes on to the first who is waiting.
  walk_between(edit carriers[0], 0, lanes_per_guide)
  _ = carriers[guide_count / 4].read_through("TALKING guide-0")

  // The other carriers' lines all drop at once.
  carriers.truncate(1)
  walk_between(edit carriers[0], lanes_per_guide, lane_count)
  _ = carriers[0].read_through("ARRIVED")

  // With the guides gone, the warning names every landmark on the map.
  for edit guide in guides { guide.send("BYE") }

  carriers[0].send("WALK {landmark(lane_count)} {landmark(0)}")
  warning = carriers[0].read_through("NO-GUIDE").last()
  if warning != "NO-GUIDE {landmarks_down_from(lane_count)}" { panic("the warning isn't whole") }

  // On Windows, :term is a kill.
  stopped = exec.stop(server, :term, 30s)
  if stopped is not :exited(0) and Process.system() is not :windows {
    panic("the relay didn't stop cleanly")
  }
}
