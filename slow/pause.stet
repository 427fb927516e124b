// On a slow machine, one hang-up may outlast the minute that a caller has to go on with a line.
// This holds the built relay still for that long, and checks that whoever did their part meanwhile
// stays on. README.md gives the command that runs it.
import tasks
import ../test/calls { dial }

fn main() {
  calls.with_process(server => {
    var ana = dial("GUIDE ana"), bo = calls.connect()
    _ = bo.read_through("HELLO")
    ana.write("KNOW well")
    _ = tasks.sleep(1s)

    :done = Exec.signal(server, :stop, false) else panic("the relay should be running")
    ana.write(" mill\n")
    bo.write("GUIDE bo\n")
    _ = tasks.sleep(70s)
    :done = Exec.signal(server, :cont, false) else panic("the relay should be running")

    _ = ana.read_through("OK")
    _ = bo.read_through("OK guide bo")
  })
}
