// What the scripts share: the built relay, and phones that call it on real sockets.
import exec
import io
import net
import settings
import tasks
import unix

// Starts the relay, runs a scene against it, and then stops it. Nothing that callers do
// within the quotas may make the relay panic, or run into a limit on memory or time.
pub fn with_relay<E>(scene: fn() fails E) { with_process(_ => scene()) }

pub fn with_process<E>(scene: fn(exec.Child) fails E) {
  command = relay_command(["--listen", "127.0.0.1:{port()}"])
  streams = exec.Start { output: :pipe, error: :file("relay.log", :truncate) }
  :started(server) = exec.start(command, streams) else panic("the relay didn't start")
  if Exec.stream(server, :output)?.next() is none { panic("the relay didn't start: {log()}") }

  scene(server)

  // On Windows, :term is a kill.
  stopped = exec.stop(server, :term, 30s)
  if stopped is not :exited(0) and Process.system() is not :windows {
    panic("the relay didn't stop cleanly: {log()}")
  }

  if log().contains("stopped:") { panic("the relay left work unfinished: {log()}") }
}

pub fn relay_command(options: [Text]) -> exec.Command {
  exec.any_program(Env.get("PROGRAM") else panic("PROGRAM isn't set"), options)
}

fn log() -> Text {
  io.read_text("relay.log") catch _ { panic("the relay has no log") }
}

pub fn port() -> net.Port { settings.port("PORT") else panic("PORT isn't set") }

pub type Phone {
  socket: net.Conn,
  lines: Deque<Text> = Deque(),
  partial_line: Text = "",
  pub patience: Duration = 30s,  // How long it waits to hear something.
}

pub fn connect() -> Phone { Phone { socket: net.connect("127.0.0.1", port()) } }

pub fn dial(introduction: Str) -> Phone {
  var phone = connect()
  phone.send(introduction)
  phone
}

pub fn Phone.write(edit self, text: Str) { @socket.add(text.bytes) }

pub fn Phone.send(edit self, line: Str) {
  @write("{line}\n")
  _ = @read_through("OK")
}

// Returns what arrives up to the first line that has this prefix, ending with that line.
pub fn Phone.read_through(edit self, prefix: Str) -> List<Text> {
  @read_until(prefix, line => line.starts_with(prefix))
}

// The same, up to the line that tells a carrier at a landmark what to do now.
pub fn Phone.read_through_prompt(edit self) -> List<Text> {
  @read_until("prompt", line => line.cut(' ').0 is "NEXT" | "NO-GUIDE" | "NO-WAY")
}

pub fn Phone.read_line(edit self) -> Text { @read_until("line", _ => true)[0] }

fn Phone.read_until(edit self, awaited: Str, is_awaited: fn(Str) -> Bool) -> List<Text> {
  var lines = List<Text>()
  loop {
    line = @lines.pop_front() else {
      @receive(awaited)
      continue
    }

    if line.starts_with("ERR") { panic("refused: {line}") }
    lines.push(line)
    if is_awaited(line) { return lines }
  }
}

fn Phone.receive(edit self, awaited: Str) {
  received = tasks.limit_waits(@patience, () => @socket.next()) catch e {
    panic("no {awaited} came, as {e}: {log()}")
  }

  bytes = received else panic("the relay hung up before {awaited}: {log()}")
  text = @partial_line + bytes.utf8_lossy()
  for line in text.split('\n') { @lines.push_back(line) }

  @partial_line = @lines.pop_back() else panic("a split has at least one part")
}
