// Scenes of guides who come and go.
import tasks
import server/scenarios { close, wait, write_bytes }
import ../main { with_server }
import ../talk
import ./relays { relay_that_loses_bo, relay_that_stalls }
import ./steps { carrier, exchange, guide, heard_by, send, walk_to, with_hillside }

test "when a guide's line drops, the carrier gets a new route and a new guide" with scenarios {
  with_hillside(() => {
    guide("di", ["well arch kiln chapel"])
    _ = send("pat", "WALK well chapel")
    close("ana")
    expect heard_by("pat") == [
      "HUNG-UP ana",
      "ENDED ana",
      "ROUTE 1",
      "LEG di well arch kiln chapel",
      "TALKING di",
      "NEXT well arch",
    ]
    expect heard_by("di") == ["TALKING pat", "ASK well arch"]
  })
}

test "when a guide further on hangs up, the stretch is announced at once" with scenarios {
  with_hillside(() => {
    _ = send("pat", "WALK bakery mill")
    _ = send("bo", "BYE")
    expect heard_by("pat")
      == ["HUNG-UP bo", "ROUTE 2", "LEG ana bakery chapel", "GAP chapel mill", "NEXT bakery chapel"]
  })
}

test "lines that drop together make one new route, which has none of them" with scenarios {
  var dropped = List<Text>()
  for name in ["ana", "bo", "cy", "di", "sam"] {
    if each(false, true) { dropped.push(name) }
  }

  with_server(() => {
    for name in ["ana", "bo", "cy", "di"] { guide(name, ["well bakery chapel"]) }

    for name in ["sam", "pat"] {
      carrier(name)
      _ = send(name, "WALK well chapel")
    }

    _ = tasks.map(dropped, name => close(name))
    lines = heard_by("pat")
    expect lines.count(line => line.starts_with("ROUTE")) == Int(dropped.has("bo"))
    for name in dropped {
      expect not lines.any(line => line == "TALKING {name}" or line.starts_with("LEG {name} "))
      expect send("another-{name}", "CARRIER {name}").last() == "OK carrier {name}"
    }
  })
}

// A scene's work takes no time, and on a slow enough machine any limit would stop a hang-up.
test "no limit on time or memory ends a call that does the work of someone else's hang-up" {
  limits = talk.options.limits.for_server()
  expect limits.cpu.limit() == forever and limits.memory == tasks.Limits {}.memory
}

fn longest_name(number: Int) -> Text { number.zero_pad(32) }

// Pat waits at one end of the longest road, and each of these guides knows its last lane. Four
// routes along it, with their warnings, are more than an outbox holds.
fn with_the_longest_road(guides: [Str], scenario: fn()) {
  scenarios.run(relay_that_stalls, () => {
    for first in 0..2_000 by 500 {
      paths = List.filled_by(20, n => List.filled_by(26, i => longest_name(first + 25 * n + i)))
      guide("surveyor-{first}")
      _ = exchange("surveyor-{first}", paths.map(path => "KNOW {path.join(" ")}\n").join(""))
      close("surveyor-{first}")
    }

    for name in guides { guide(name, ["{longest_name(1_999)} {longest_name(2_000)}"]) }

    carrier("pat")
    expect send("pat", "WALK {longest_name(0)} {longest_name(2_000)}")[1] == "ROUTE 2"
    scenario()
  })
}

test "a carrier who's reading stays on, however several guides hang up at once" with scenarios {
  guides = ["ana", "bo", "cy", "di"]
  says_bye = guides.map(_ => each(true, false))
  is_anyone_speaking = each(false, true)
  with_the_longest_road(guides, () => {
    for name in guides { guide("beside-{name}") }

    wait(1m)
    for n, name in guides {
      if says_bye[n] { expect send(name, "BYE") == [] } else { close(name) }
      if is_anyone_speaking { expect send("beside-{name}", "HELP") == [] }
    }

    heard = write_bytes("pat", "", 3m)
    expect heard.bytes().contains("HUNG-UP ana") and not heard.is_closed()
    expect send("pat", "CANCEL") == ["OK"]
  })
}

fn with_bo_gone(scenario: fn()) {
  scenarios.run(relay_that_loses_bo, () => {
    carrier("pat")
    expect send("pat", "MAP") == ["OK 1", "LANE well bakery known"]
    wait(2m)
    scenario()
  })
}

test "no command finds a guide whose hang-up has yet to run" with scenarios {
  with_bo_gone(() => {
    expect send("pat", "WALK well bakery")
      == ["OK", "ROUTE 1", "GAP well bakery", "NO-GUIDE well bakery"]
  })
}

test "a new caller can have the name of one whose hang-up has yet to run" with scenarios {
  with_bo_gone(() => { expect send("bo", "GUIDE bo").last() == "OK guide bo" })
}

test "a GO that crosses with the guide's hanging up is refused" with scenarios {
  with_hillside(() => {
    _ = send("pat", "WALK well bakery")
    expect send("ana", "BYE").last() == "ENDED pat"
    [.., warning, reply] = send("pat", "GO bakery") else panic("no warning")
    expect warning == "NO-GUIDE well bakery" and reply.starts_with("ERR no_guide")
  })
}

test "a carrier who loses a guide partway along a lane is told, and gets another" with scenarios {
  with_hillside(() => {
    _ = send("pat", "WALK well bakery")
    _ = send("pat", "GO bakery")
    close("ana")
    expect heard_by("pat")
      == ["HUNG-UP ana", "ENDED ana", "ROUTE 1", "GAP well bakery", "WALKING-ALONE well bakery"]

    // The new Ana isn't asked about what the last one knew.
    guide("ana")
    expect heard_by("pat") == []
    expect send("ana", "KNOW bakery well") == ["OK", "TALKING pat", "ASK well bakery"]
    expect heard_by("pat")
      == ["ROUTE 1", "LEG ana well bakery", "TALKING ana", "WALKING well bakery"]
  })
}

test "a guide's hanging up partway along a lane replans the rest of the route" with scenarios {
  with_hillside(() => {
    _ = send("pat", "WALK bakery mill")
    _ = send("pat", "GO chapel")
    guide("di", ["chapel mill"])
    carrier("sam")
    expect send("sam", "WALK chapel mill").has("TALKING bo")
    close("ana")
    expect heard_by("pat").has("LEG di chapel mill")
  })
}

test "the guide who steps in is the one who saves a change of guide" with scenarios {
  with_hillside(() => {
    _ = send("pat", "WALK well chapel")
    _ = send("pat", "GO bakery")
    guide("di", ["well bakery"])
    guide("ed", ["bakery chapel"])
    guide("flo", ["well bakery arch chapel"])
    close("ana")
    expect heard_by("pat").last_items(4)
      == ["ROUTE 1", "LEG flo well bakery arch chapel", "TALKING flo", "WALKING well bakery"]
  })
}

test "a guide who comes free goes to the waiting carrier whose walk began first" with scenarios {
  with_hillside(() => {
    _ = send("pat", "WALK bakery mill")
    for name in ["sam", "tam"] {
      carrier(name)
      expect send(name, "WALK well bakery").last() == "NO-GUIDE well bakery"
    }

    _ = walk_to("pat", "chapel")
    expect heard_by("ana").last_items(3) == ["ENDED pat", "TALKING sam", "ASK well bakery"]
    expect heard_by("tam") == []
    close("sam")
    expect heard_by("ana") == ["ENDED sam", "TALKING tam", "ASK well bakery"]
  })
}

test "a waiting carrier hears of a route with fewer changes, or fewer lanes" with scenarios {
  with_hillside(() => {
    expect send("pat", "WALK tank well").has("ROUTE 3")
    guide("di", ["mill arch kiln well"])
    expect heard_by("pat")
      == ["ROUTE 2", "GAP tank mill", "LEG di mill arch kiln well", "NO-GUIDE tank mill"]
    _ = send("di", "KNOW arch well")
    expect heard_by("pat").has("LEG di mill arch well")
    guide("ed", ["mill kiln well"])
    expect heard_by("pat") == []
  })
}

test "a carrier with no way there gets a route when someone marks one" with scenarios {
  with_hillside(() => {
    expect send("pat", "WALK well pier") == ["OK", "NO-WAY well pier"]
    _ = send("bo", "KNOW well ferry")
    expect heard_by("pat")
      == ["ROUTE 2", "LEG bo well ferry", "GAP ferry pier", "TALKING bo", "NEXT well ferry"]
  })
}
