// What the scripts share: the built relay, and phones that call it on real sockets.
import exec
import io
import net
import settings
import tasks
import unix

pub const lane_count = 2_000
pub const lanes_per_guide = 500

// Starts the relay, runs a scene against it, and then stops it. Nothing that callers do
// within the quotas may make the relay panic, or run into a limit on memory or time.
pub fn with_relay<E>(scene: fn() fails E) { with_process(_ => scene()) }

pub fn with_process<E>(scene: fn(exec.Child) fails E) {
  command = relay_command(["--listen", "127.0.0.1:{port()}"])
  streams = exec.Start { output: :pipe, error: :file("relay.log", :truncate) }
  :started(server) = exec.start(command, streams) else panic("the relay didn't start")
  if Exec.stream(server, :output)?.next() is none { panic("the relay didn't start: {log()}") }

  scene(server)

  // On Windows, :term is a kill.
  stopped = exec.stop(server, :term, 30s)
  if stopped is not :exited(0) and Process.system() is not :windows {
    panic("the relay didn't stop cleanly: {log()}")
  }

  if log().contains("stopped:") { panic("the relay left work unfinished: {log()}") }
}

pub fn relay_command(options: [Text]) -> exec.Command {
  exec.any_program(Env.get("PROGRAM") else panic("PROGRAM isn't set"), options)
}

fn log() -> Text {
  io.read_text("relay.log") catch _ { panic("the relay has no log") }
}

pub fn port() -> net.Port { settings.port("PORT") else panic("PORT isn't set") }

pub type Phone {
  socket: net.Conn,
  lines: Deque<Text> = Deque(),
  partial_line: Text = "",
  pub patience: Duration = 30s,  // How long it waits to hear something.
}

pub fn connect() -> Phone { Phone { socket: net.connect("127.0.0.1", port()) } }

pub fn dial(introduction: Str) -> Phone {
  var phone = connect()
  phone.send(introduction)
  phone
}

pub fn Phone.write(edit self, text: Str) { @socket.add(text.bytes) }

pub fn Phone.send(edit self, line: Str) {
  @write("{line}\n")
  _ = @read_through("OK")
}

// Returns what arrives up to the first line that has this prefix, ending with that line.
pub fn Phone.read_through(edit self, prefix: Str) -> List<Text> {
  var lines = List<Text>()
  loop {
    line = @lines.pop_front() else {
      @receive(prefix)
      continue
    }

    if line.starts_with("ERR") { panic("refused: {line}") }
    lines.push(line)
    if line.starts_with(prefix) { return lines }
  }
}

fn Phone.receive(edit self, awaited: Str) {
  received = tasks.limit_waits(@patience, () => @socket.next()) catch e {
    panic("no {awaited} came, as {e}: {log()}")
  }

  bytes = received else panic("the relay hung up before {awaited}: {log()}")
  text = @partial_line + bytes.utf8_lossy()
  for line in text.split('\n') { @lines.push_back(line) }

  @partial_line = @lines.pop_back() else panic("a split has at least one part")
}

// Marks the lanes from one numbered landmark up to another.
pub fn Phone.mark_path(edit self, first: Int, last: Int) {
  for start in first..last by 25 {
    @send("KNOW {List.filled_by(min(25, last - start) + 1, i => landmark(start + i)).join(" ")}")
  }
}

// It's as long as a name can be.
pub fn landmark(number: Int) -> Text { number.zero_pad(32) }
