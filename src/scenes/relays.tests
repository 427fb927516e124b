// Relays that a scene can run in place of main, which each have a mishap.
import shared_state
import sim
import tasks
import server/listener
import ../atlas { Atlas }
import ../protocol
import ../switchboard { Shared }
import ../talk

// This relay stands still for two minutes, as a slow machine may over one hang-up. Whatever is sent
// meanwhile reaches it at the same moment.
pub fn relay_that_stalls() -> u8 {
  with Shared = switchboard.new(Atlas()) { serve_with(mishap: () => sim.block_core(2m)) }

  0
}

// This relay begins with Bo on the line, who alone knows the way from the well to the bakery. A
// minute later it notes that Bo's connection has ended, as if the hang-up were then stopped.
pub fn relay_that_loses_bo() -> u8 {
  with Shared = switchboard.new(Atlas()) {
    bo = shared_state.change(Shared, (board, tx) => {
      caller = board.dial_in(edit tx, protocol.parse_introduction("GUIDE bo"))
      board.run(edit tx, caller, protocol.parse_command("KNOW well bakery"))
      caller
    }) catch _ {
      panic("the relay is empty")
    }

    serve_with(mishap: () => shared_state.change(Shared, (board, _) => board.note_drop(bo)))
  }

  0
}

// Takes calls as main does. The mishap comes a minute after the relay starts.
fn serve_with(mishap: concurrent fn()) {
  _ = listener.serve(
    "127.0.0.1",
    8090,
    talk.options,
    _ => {},
    connection => talk.handle_connection(edit connection),
    talk.send_goodbye,
    background: () => {
      _ = tasks.sleep(1m)
      mishap()
      _ = tasks.sleep(forever)
    },
  )
}
