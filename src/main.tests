// A scene runs the real main on a simulated network and clock, so a wait takes no time and a race
// can be repeated. These are about calls and the map. scenes/ has a file for each other feature,
// and scenes/steps.tests has the helpers that they share.
import tasks
import server/scenarios {
  checkpoint, close, power_loss, send_sigterm, set_disk_fault, start, wait, write_bytes,
}
import ./scenes/steps { carrier, guide, heard_by, long_path, refusal, send }

const greeting = "HELLO this is the neighbors' relay. Say GUIDE name or CARRIER name"

pub fn with_server(scenario: fn()) {
  scenarios.run(main, settings: ["--listen", "127.0.0.1:8090"], scenario)
}

test "the example in README.md runs as shown" with scenarios {
  with_server(() => {
    for name in ["ana", "bo", "pat"] { expect heard_by(name) == [greeting] }

    guide("ana", ["well bakery chapel"])
    guide("bo", ["chapel mill"])
    carrier("pat")
    expect send("pat", "WALK well mill") == [
      "OK",
      "ROUTE 2",
      "LEG ana well bakery chapel",
      "LEG bo chapel mill",
      "TALKING ana",
      "NEXT well bakery",
    ]
    expect send("pat", "SAY Which way?") == ["OK"]
    expect send("pat", "GO bakery") == ["OK", "WALKING well bakery"]
    expect send("pat", "ON bakery") == ["OK", "WALKING bakery chapel"]
    expect send("pat", "AT chapel")
      == ["OK", "HANDOVER chapel ana bo", "ENDED ana", "TALKING bo", "NEXT chapel mill"]
    expect heard_by("ana") == [
      "TALKING pat",
      "ASK well bakery",
      "SAID pat Which way?",
      "ASK bakery chapel",
      "HANDOVER chapel ana bo",
      "ENDED pat",
    ]

    close("bo")
    expect heard_by("pat")
      == ["HUNG-UP bo", "ENDED bo", "ROUTE 1", "GAP chapel mill", "NO-GUIDE chapel mill"]
    expect send("pat", "GO mill")
      == ["ERR no_guide: that lane has no guide. Wait for one, or set off with ALONE"]
    expect send("pat", "ALONE mill") == ["OK", "WALKING-ALONE chapel mill"]
    expect send("pat", "AT mill") == ["OK", "ARRIVED mill"]
  })
}

// ## Calls

test "a caller is greeted, and cut off if the first line isn't an introduction" with scenarios {
  with_server(() => {
    expect heard_by("ana") == [greeting]
    reply = write_bytes("ana", "EHLO there\nGUIDE ana\n", 1s)
    expect reply.bytes() == "ERR say_who: begin with GUIDE name or CARRIER name\n"
    expect reply.is_closed()
  })
}

test "a later slip doesn't end the call, and BYE does" with scenarios {
  with_server(() => {
    carrier("pat")
    expect refusal("pat", "DANCE") == "bad_command"
    expect send("pat", "HELP").first_items(2)
      == ["OK 17", "HELP KNOW a b ...   a guide marks the lane from each landmark to the next"]
    expect refusal("pat", "x".repeat(1_024)) == "bad_command"
    expect refusal("pat", "x".repeat(1_025)) == "too_long"
    reply = write_bytes("pat", "BYE\nDANCE\n", 1s)
    expect reply.bytes() == "OK\n" and reply.is_closed()
  })
}

test "a line may end with CR LF, and be in any case" with scenarios {
  with_server(() => {
    expect send("ana", "guide Ana\r").last() == "OK guide ana"
    expect send("ana", "know Well Mill\r") == ["OK"]
    for line in ["\r", "GUIDE bo\r"] { expect refusal("ana", line) == "bad_command" }

    expect send("ana", "MAP\r") == ["OK 1", "LANE well mill known"]
  })
}

test "a first line that's too long, or has a name that's taken, ends the call" with scenarios {
  (line, word): (Text, Text) = each(("CARRIER ana", "name_taken"), ("x".repeat(1_025), "too_long"))
  with_server(() => {
    guide("ana")
    _ = heard_by("newcomer")
    reply = write_bytes("newcomer", "{line}\n", 1s)
    expect reply.bytes().starts_with("ERR {word}:") and reply.is_closed()
  })
}

test "of callers who ask for one name at once, one gets it" with scenarios {
  with_server(() => {
    replies = simulate(only: [], () => tasks.map_index(3, i => send("phone-{i}", "GUIDE ana")))
    expect replies.count(lines => lines.has("OK guide ana")) == 1
    expect replies.count(lines => lines.any(line => line.starts_with("ERR name_taken"))) == 2
  })
}

test "a name is free again when its connection drops" with scenarios {
  with_server(() => {
    guide("ana")
    close("ana")
    wait(1s)
    carrier("ana")
  })
}

test "a silent carrier is cut off after half an hour, and a silent guide isn't" with scenarios {
  with_server(() => {
    guide("ana")
    carrier("pat")
    wait(29m)
    expect heard_by("pat") == []
    wait(2m)
    expect heard_by("pat") == ["BYE you were silent for too long"]
    expect send("ana", "BYE") == ["OK"]
  })
}

test "a shutdown tells the callers, and doesn't wait for them" with scenarios {
  with_server(() => {
    guide("ana")
    since = checkpoint()
    send_sigterm()
    expect since.exit_codes() == [0]
    expect checkpoint().at - since.at < 1000
    expect heard_by("ana") == ["BYE the relay is shutting down"]
  })
}

// ## The map

test "the map has each marked lane once, and keeps it after its guides hang up" with scenarios {
  with_server(() => {
    guide("ana", ["well bakery chapel"])
    guide("bo", ["chapel bakery", "chapel mill"])
    expect send("ana", "BYE") == ["OK"]
    expect send("bo", "MAP")
      == ["OK 3", "LANE well bakery unguided", "LANE bakery chapel known", "LANE chapel mill known"]
  })
}

test "a refused KNOW marks nothing" with scenarios {
  with_server(() => {
    guide("ana")
    carrier("pat")
    expect refusal("pat", "KNOW well mill") == "not_a_guide"
    expect refusal("ana", "KNOW well mill mill") == "same_landmark"
    expect send("pat", "MAP") == ["OK 0"]

    for n in 0..5 {
      expect send("ana", "KNOW {long_path(n * 100, 100)}") == ["OK"]
    }

    expect refusal("ana", "KNOW well mill") == "too_many_lanes"
    expect send("pat", "MAP")[0] == "OK 500"
  })
}

test "a caller who stops reading is cut off, and nobody else is" with scenarios {
  with_server(() => {
    guide("ana", [long_path(0, 100)])
    carrier("pat")
    _ = write_bytes("pat", "MAP\n".repeat(100), 0s)
    wait(2m)
    expect send("ana", "KNOW well mill") == ["OK"]
    expect send("another-phone", "CARRIER pat").last() == "OK carrier pat"
  })
}

// ## Restarts

fn map_heard_by_a_new_caller() -> List<Text> {
  carrier("newcomer")
  send("newcomer", "MAP")
}

test "the map and its blocked lanes survive a power failure, and the guides don't" with scenarios {
  with_server(() => {
    guide("ana", ["well mill arch"])
    for line in ["BLOCKED well mill", "BLOCKED mill arch"] { _ = send("ana", line) }

    wait(2s)
    _ = send("ana", "CLEAR well mill")
    wait(2s)
    power_loss()
    start([])
    expect map_heard_by_a_new_caller()
      == ["OK 2", "LANE well mill unguided", "LANE mill arch blocked"]
    expect send("newcomer", "WALK well mill").last() == "NO-GUIDE well mill"
  })
}

test "a shutdown saves the last marks" with scenarios {
  with_server(() => {
    guide("ana", ["well mill"])
    send_sigterm()
    start([])
    expect map_heard_by_a_new_caller() == ["OK 1", "LANE well mill unguided"]
  })
}

test "calls go on while the disk is full, and the map is saved afterward" with scenarios {
  with_server(() => {
    set_disk_fault(:full)
    guide("ana", ["well mill"])
    wait(5s)
    carrier("pat")
    expect send("pat", "WALK well mill").last() == "NEXT well mill"

    set_disk_fault(:ok)
    wait(5s)
    power_loss()
    start([])
    expect map_heard_by_a_new_caller() == ["OK 1", "LANE well mill unguided"]
  })
}

test "whatever fails during a save, the map is as it was before or after" with scenarios {
  with_server(() => {
    guide("ana", ["well mill"])
    wait(2s)
    simulate(() => {
      _ = send("ana", "KNOW mill arch kiln")
      wait(2s)
    })

    power_loss()
    start([])
    before: List<Text> = ["LANE well mill unguided"]
    after = before + ["LANE mill arch unguided", "LANE arch kiln unguided"]
    lanes = map_heard_by_a_new_caller()
    expect lanes[1..] == before or lanes[1..] == after
  })
}
