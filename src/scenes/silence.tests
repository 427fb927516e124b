// Scenes of callers who fall silent.
import random
import server/scenarios { close, wait, write_bytes }
import ../main { with_server }
import ./relays { relay_that_stalls }
import ./steps { carrier, exchange, guide, heard_by, send, survey }

const cut_off: List<Text> = ["BYE you were silent for too long"]

test "a caller has a minute to begin, or to go on with a line" with scenarios {
  with_server(() => {
    guide("ana", ["well mill"])
    carrier("pat")
    _ = send("pat", "WALK well mill")
    _ = exchange("ana", "SAY Turn le")
    _ = heard_by("stranger")
    wait(55s)
    for name in ["ana", "stranger", "pat"] { expect heard_by(name) == [] }

    wait(5s)
    for name in ["ana", "stranger"] {
      reply = write_bytes(name, "", 1s)
      expect reply.bytes() == "{cut_off[0]}\n" and reply.is_closed()
    }

    expect heard_by("pat")
      == ["HUNG-UP ana", "ENDED ana", "ROUTE 1", "GAP well mill", "NO-GUIDE well mill"]
  })
}

test "a carrier may wait for a guide in silence, and then has half an hour" with scenarios {
  with_server(() => {
    survey(["well bakery mill"])
    carrier("pat")
    expect send("pat", "ROUND well bakery mill").last() == "NO-GUIDE well bakery"
    wait(45m)
    expect heard_by("pat") == []
    guide("ana")
    expect send("ana", "KNOW well bakery") == ["OK", "TALKING pat", "ASK well bakery"]
    expect heard_by("pat").last() == "NEXT well bakery"
    wait(29m + 55s)
    expect heard_by("pat") == []
    wait(5s)
    expect heard_by("pat") == cut_off and heard_by("ana") == ["ENDED pat"]
  })
}

test "the half hour starts afresh after a wait, however short" with scenarios {
  scenarios.run(relay_that_stalls, () => {
    guide("ana", ["well mill"])
    guide("bo")
    carrier("pat")
    _ = send("pat", "WALK well mill")
    wait(1m)
    for (who, line) in [("ana", "BLOCKED well mill"), ("bo", "CLEAR well mill")] {
      _ = send(who, line)
    }

    wait(31m)
    expect heard_by("pat").filter(line => line.starts_with("N") or line.starts_with("BYE"))
      == ["NO-WAY well mill", "NEXT well mill"]
    wait(1m)
    expect heard_by("pat") == cut_off
  })
}

// What Pat takes their call to be, from the lines that they've sent and heard.
data Quiet { is_waiting: Bool = false, silence: Duration = 0s }

// These lines come of one change. On a lane, a NO-WAY is followed by a prompt, and begins no wait.
fn Quiet.hear(edit self, lines: [Text]) {
  was_waiting = @is_waiting
  for line in lines {
    match line.cut(' ').0 {
      "NO-GUIDE" | "NO-WAY" => @is_waiting = true
      "TALKING" if was_waiting => @silence = 0s
      "NEXT" | "WALKING" | "WALKING-ALONE" | "TURN-BACK" => @is_waiting = false
      else => {}
    }
  }
}

const happenings: List<(Text, Text)> = [
  ("pat", "WALK well mill"),
  ("pat", "ALONE bakery"),
  ("pat", "AT well"),
  ("pat", "CANCEL"),
  ("pat", "DANCE"),
  ("ana", "KNOW well bakery"),
  ("ana", "BYE"),
  ("bo", "KNOW well bakery"),
  ("bo", "SAY Hello?"),
  ("bo", "BLOCKED bakery mill"),
  ("bo", "CLEAR bakery mill"),
]

// No sum of these is near half an hour, so the seconds that the lines take don't matter.
const pauses: List<Duration> = [0s, 0s, 7m, 14m, 28m, 35m]

test "a carrier is cut off just when they've been silent for half an hour, other than in waiting" (
  seed: u64,
) with scenarios {
  with_server(() => {
    var rng = random.new(seed), quiet = Quiet {}
    survey(["well bakery mill"])
    for name in ["ana", "bo"] { guide(name) }

    carrier("pat")
    quiet.hear(send("pat", "WALK well mill"))
    for _ in 0..20 {
      (who, line) = happenings[rng.below(happenings.size)]
      reply = send(who, line)
      if line == "BYE" {
        close(who)
        guide(who)
      }

      if who == "pat" {
        quiet = Quiet { is_waiting: quiet.is_waiting and line != "CANCEL" }
      }

      quiet.hear(if who == "pat" { reply } else { heard_by("pat") })

      pause = pauses[rng.below(pauses.size)]
      wait(pause)
      quiet.silence += pause
      if quiet.silence > 30m and not quiet.is_waiting {
        expect heard_by("pat") == cut_off
        return
      }

      expect heard_by("pat") == []
    }
  })
}
