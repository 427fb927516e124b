// Checks the exit codes of a built relay that can't start.
import exec
import ./calls { dial }

fn main() {
  address = "127.0.0.1:{calls.port() + 1}"
  expect_exit(2, [])
  expect_exit(2, ["--listen", address, "--colour"])

  // Both relays have the same data folder.
  calls.with_relay(() => {
    var ana = dial("GUIDE ana")
    expect_exit(3, ["--listen", address])
    ana.send("MAP")
  })
}

fn expect_exit(code: Int, options: [Text]) {
  ended = exec.run(calls.relay_command(options), timeout: 30s).code()
  if ended != code {
    panic("with {options}, the relay should exit with {code}, and not {ended}")
  }
}
