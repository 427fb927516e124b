// relay --listen HOST:PORT [--data DIR]
//
// Passes a mail carrier from one resident guide to the next. README.md describes the protocol.
import cli
import net
import system
import tasks
import server/listener
import server/saved_state
import ./archive { database }
import ./switchboard { Shared }
import ./talk

data Options is cli.Cli {
  listen: net.Address,  // where guides and carriers call
  data: cli.File?,      // the folder that holds the map (data by default)
}

// The exit code is 2 for a bad option, 3 if the data is in use, 4 if it's damaged, and 1 for any
// other failure.
fn main() {
  system.private_file_modes()  // so that this machine's other users can't read what it saves
  options = cli.read<Options>("relay")
  folder: Path = options.data?.path() else "data"
  with saved_state.Store = database.open_in(folder) {
    with Shared = switchboard.new(archive.load()) {
      database.upkeep().run(() => {
        take_calls(options.listen)
        archive.save()
      })
    }
  }
}

fn take_calls(address: net.Address) {
  has_listened = listener.serve(
    address.host,
    address.port,
    talk.options,
    port => Console.line("listening on {address.line_with_port(port)}"),
    connection => talk.handle_connection(edit connection),
    talk.send_goodbye,
    background: archive.keep_saving,
  )
  if not has_listened { tasks.quit(1) }
}
