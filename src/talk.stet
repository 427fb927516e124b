// Handles one connection: it passes each line to the switchboard, and sends the caller's outbox.
import net
import shared_state
import tasks
import server/listener
import ./caller { Caller, Role, max_callers }
import ./outboxes
import ./protocol { max_line_size }
import ./refusal { Refusal }
import ./silence { Silence }
import ./switchboard { Shared }

const greeting = "HELLO this is the neighbors' relay. Say GUIDE name or CARRIER name"

// A call has no limit of its own on time or memory, since one line or hang-up may do work for every
// carrier, and a hang-up may fall to any call. The quotas bound that work.
pub const options: listener.Options = listener.Options {
  max_connections: max_callers,
  limits: tasks.Limits { cpu: :per_slice(forever) },
  files_per_connection: 0,
  memory_per_connection: 1 << 20,
  read_timeout: 60s,
  shutdown_timeout: 4s,
}

// However the connection ends, even in a panic, its Call is dropped, and that hangs up.
unique type Call { caller: Caller } cleanup hang_up(caller)

fn hang_up(caller: Caller) {
  shared_state.change(Shared, (board, _) => board.note_drop(caller))
  hang_up_dropped()
}

// This also comes before each line, so that no line finds a caller whose connection has ended.
fn hang_up_dropped() {
  if not shared_state.read(Shared, board => board.has_dropped()) { return }
  give_everyone_a_turn()
  shared_state.change(Shared, (board, tx) => board.hang_up_dropped(edit tx))
}

// Call this before a hang-up. It returns once every connection has had a turn since the last one.
// So lines that drop together are hung up together, and a carrier takes one new route before they
// get the next, where a few long ones would fill their outbox.
fn give_everyone_a_turn() {
  loop {
    count = hang_up_count()
    if tasks.sleep(0s) is not :woke or hang_up_count() == count { return }
  }
}

fn hang_up_count() -> Int {
  shared_state.read(Shared, board => board.relay.hang_up_count())
}

pub fn handle_connection(edit connection: listener.Connection) {
  connection.send("{greeting}\n")
  connection.mark_idle()
  first_line = connection.read_line(max_line_size)

  // A bad first line closes the connection, since the client may be speaking some other protocol.
  introduction = protocol.parse_introduction(first_line) catch refusal {
    return connection.send("{refusal.line()}\n")
  }

  hang_up_dropped()
  caller = shared_state.change(
    Shared,
    (board, tx) => board.dial_in(edit tx, introduction),
  ) catch refusal {
    return connection.send("{refusal.line()}\n")
  }

  call = Call { caller }
  converse(edit connection, call, introduction.role)
}

fn converse(edit connection: listener.Connection, call: Call, role: Role) {
  caller = call.caller
  var silence = Silence()
  loop {
    (outbox, wait) = shared_state.change(Shared, (board, _) => {
      (board.take_outbox(caller), board.take_wait(caller))
    })

    connection.idle_timeout = silence.limit(role, wait)
    connection.send(outbox.text)
    if outbox.is_last { return }

    connection.mark_idle()  // A shutdown doesn't wait for a connection that is between requests.
    line = connection.read_line_or(
      max_line_size,
      outboxes.output_for(caller),
      () => shared_state.read(Shared, board => board.has_output(caller)),
    ) catch :too_long {
      connection.skip_line()
      silence = Silence()
      refuse(caller, :too_long)
      continue
    }

    if line is some(bytes) {
      silence = Silence()
      run_line(caller, bytes) catch refusal { refuse(caller, refusal) }
    }
  }
}

fn run_line(caller: Caller, line: [u8]) {
  command = protocol.parse_command(line)
  if command is :bye { give_everyone_a_turn() }
  hang_up_dropped()
  shared_state.change(Shared, (board, tx) => board.run(edit tx, caller, command))
}

fn refuse(caller: Caller, refusal: Refusal) {
  shared_state.change(Shared, (board, tx) => board.refuse(edit tx, caller, refusal))
}

// The listener calls this whenever a connection ends, unless handle_connection returned normally.
pub fn send_goodbye(socket: net.Conn, reason: listener.EndReason) {
  line = match reason {
    :full => "BYE all lines are busy"
    :draining => "BYE the relay is shutting down"
    :idle => "BYE you were silent for too long"
    :too_long => Refusal.too_long.line()
    :stopped(_) | :closed | :aborted => return
  }

  _ = Net.write(socket, "{line}\n")
}
