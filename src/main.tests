// These tests run the real main on a simulated network and clock, so a wait takes no time and a
// race can be repeated.
import random
import shared_state
import sim
import tasks
import server/scenarios {
  checkpoint, close, power_loss, send_sigterm, set_disk_fault, start, wait, write_bytes,
}
import ./atlas { Atlas }
import ./protocol
import ./scenes/steps {
  carrier, exchange, guide, heard_by, long_path, refusal, send, set_off, survey, walk_to,
  with_hillside, with_village,
}

// ## The relays that scenes run

pub fn with_server(scenario: fn()) {
  scenarios.run(main, settings: ["--listen", "127.0.0.1:8090"], scenario)
}

// This relay stands still for two minutes, as a slow machine may over one hang-up. Whatever is sent
// meanwhile reaches it at the same moment.
fn relay_that_stalls() -> u8 {
  with Shared = switchboard.new(Atlas()) { serve_with(mishap: () => sim.block_core(2m)) }

  0
}

// This relay begins with Bo on the line, who alone knows the way from the well to the bakery. A
// minute later it notes that Bo's connection has ended, as if the hang-up were then stopped.
fn relay_that_loses_bo() -> u8 {
  with Shared = switchboard.new(Atlas()) {
    bo = shared_state.change(Shared, (board, tx) => {
      caller = board.dial_in(edit tx, protocol.parse_introduction("GUIDE bo"))
      board.run(edit tx, caller, protocol.parse_command("KNOW well bakery"))
      caller
    }) catch _ {
      panic("the relay is empty")
    }

    serve_with(mishap: () => shared_state.change(Shared, (board, _) => board.note_drop(bo)))
  }

  0
}

// Takes calls as main does. The mishap comes a minute after the relay starts.
fn serve_with(mishap: concurrent fn()) {
  _ = listener.serve(
    "127.0.0.1",
    8090,
    talk.options,
    _ => {},
    connection => talk.handle_connection(edit connection),
    talk.send_goodbye,
    background: () => {
      _ = tasks.sleep(1m)
      mishap()
      _ = tasks.sleep(forever)
    },
  )
}

// ## Calls

test "a caller is greeted, and cut off if the first line isn't an introduction" with scenarios {
  with_server(() => {
    expect heard_by("ana") == ["HELLO this is the neighbors' relay. Say GUIDE name or CARRIER name"]
    reply = write_bytes("ana", "EHLO there\nGUIDE ana\n", 1s)
    expect reply.bytes() == "ERR say_who: begin with GUIDE name or CARRIER name\n"
    expect reply.is_closed()
  })
}

test "a later slip doesn't end the call, and BYE does" with scenarios {
  with_server(() => {
    carrier("pat")
    expect refusal("pat", "DANCE") == "bad_command"
    expect send("pat", "HELP").first_items(2)
      == ["OK 17", "HELP KNOW a b ...   a guide marks the lane from each landmark to the next"]
    expect refusal("pat", "x".repeat(1_024)) == "bad_command"
    expect refusal("pat", "x".repeat(1_025)) == "too_long"
    reply = write_bytes("pat", "BYE\nDANCE\n", 1s)
    expect reply.bytes() == "OK\n" and reply.is_closed()
  })
}

test "a line may end with CR LF, and be in any case" with scenarios {
  with_server(() => {
    expect send("ana", "guide Ana\r").last() == "OK guide ana"
    expect send("ana", "know Well Mill\r") == ["OK"]
    for line in ["\r", "GUIDE bo\r"] { expect refusal("ana", line) == "bad_command" }

    expect send("ana", "MAP\r") == ["OK 1", "LANE well mill known"]
  })
}

test "a first line that's too long, or has a name that's taken, ends the call" with scenarios {
  (line, word): (Text, Text) = each(("CARRIER ana", "name_taken"), ("x".repeat(1_025), "too_long"))
  with_server(() => {
    guide("ana")
    _ = heard_by("newcomer")
    reply = write_bytes("newcomer", "{line}\n", 1s)
    expect reply.bytes().starts_with("ERR {word}:") and reply.is_closed()
  })
}

test "of callers who ask for one name at once, one gets it" with scenarios {
  with_server(() => {
    replies = simulate(only: [], () => tasks.map_index(3, i => send("phone-{i}", "GUIDE ana")))
    expect replies.count(lines => lines.has("OK guide ana")) == 1
    expect replies.count(lines => lines.any(line => line.starts_with("ERR name_taken"))) == 2
  })
}

test "a name is free again when its connection drops" with scenarios {
  with_server(() => {
    guide("ana")
    close("ana")
    wait(1s)
    carrier("ana")
  })
}

test "a silent carrier is cut off after half an hour, and a silent guide isn't" with scenarios {
  with_server(() => {
    guide("ana")
    carrier("pat")
    wait(29m)
    expect heard_by("pat") == []
    wait(2m)
    expect heard_by("pat") == ["BYE you were silent for too long"]
    expect send("ana", "BYE") == ["OK"]
  })
}

test "a shutdown tells the callers, and doesn't wait for them" with scenarios {
  with_server(() => {
    guide("ana")
    since = checkpoint()
    send_sigterm()
    expect since.exit_codes() == [0]
    expect checkpoint().at - since.at < 1000
    expect heard_by("ana") == ["BYE the relay is shutting down"]
  })
}

// ## The map

test "the map has each marked lane once, and keeps it after its guides hang up" with scenarios {
  with_server(() => {
    guide("ana", ["well bakery chapel"])
    guide("bo", ["chapel bakery", "chapel mill"])
    expect send("ana", "BYE") == ["OK"]
    expect send("bo", "MAP")
      == ["OK 3", "LANE well bakery unguided", "LANE bakery chapel known", "LANE chapel mill known"]
  })
}

test "a refused KNOW marks nothing" with scenarios {
  with_server(() => {
    guide("ana")
    carrier("pat")
    expect refusal("pat", "KNOW well mill") == "not_a_guide"
    expect refusal("ana", "KNOW well mill mill") == "same_landmark"
    expect send("pat", "MAP") == ["OK 0"]

    for n in 0..5 {
      expect send("ana", "KNOW {long_path(n * 100, 100)}") == ["OK"]
    }

    expect refusal("ana", "KNOW well mill") == "too_many_lanes"
    expect send("pat", "MAP")[0] == "OK 500"
  })
}

test "a caller who stops reading is cut off, and nobody else is" with scenarios {
  with_server(() => {
    guide("ana", [long_path(0, 100)])
    carrier("pat")
    _ = write_bytes("pat", "MAP\n".repeat(100), 0s)
    wait(2m)
    expect send("ana", "KNOW well mill") == ["OK"]
    expect send("another-phone", "CARRIER pat").last() == "OK carrier pat"
  })
}

// ## Walks

test "a walk begins with its whole route, and a call to its first guide" with scenarios {
  with_hillside(() => {
    expect send("pat", "WALK well school") == [
      "OK",
      "ROUTE 3",
      "LEG ana well bakery chapel",
      "LEG bo chapel mill",
      "GAP mill tank school",
      "TALKING ana",
      "NEXT well bakery",
    ]
    expect heard_by("ana") == ["TALKING pat", "ASK well bakery"]
    expect heard_by("bo") == []

    expect send("pat", "CANCEL") == ["OK", "ENDED ana"]
    expect heard_by("ana") == ["ENDED pat"]
    expect send("pat", "WALK well pier") == ["OK", "NO-WAY well pier"]
  })
}

test "a walk that makes no sense is refused" with scenarios {
  with_hillside(() => {
    expect refusal("ana", "WALK well mill") == "not_a_carrier"
    expect refusal("ana", "CANCEL") == "not_a_carrier"
    expect refusal("pat", "WALK well moon") == "no_such_landmark"
    expect refusal("pat", "WALK moon well") == "no_such_landmark"
    expect refusal("pat", "WALK well well") == "same_landmark"
    expect refusal("pat", "CANCEL") == "not_walking"
    _ = send("pat", "WALK well mill")
    expect refusal("pat", "WALK mill well") == "already_walking"
  })
}

test "of carriers who want one guide at once, one gets her and the rest are warned" with scenarios {
  with_hillside(() => {
    for i in 0..3 { carrier("c{i}") }

    replies = simulate(only: [], () => tasks.map_index(3, i => send("c{i}", "WALK well chapel")))
    expect replies.count(lines => lines.has("TALKING ana")) == 1
    expect replies.count(lines => lines.last() == "NO-GUIDE well bakery chapel") == 2
    expect heard_by("ana").count(line => line.starts_with("TALKING")) == 1
  })
}

test "a carrier is handed from guide to guide, and warned before going on alone" with scenarios {
  with_hillside(() => {
    _ = send("pat", "WALK well school")
    expect send("pat", "GO bakery") == ["OK", "WALKING well bakery"]
    expect send("pat", "AT bakery") == ["OK", "NEXT bakery chapel"]
    expect walk_to("pat", "chapel")
      == ["OK", "HANDOVER chapel ana bo", "ENDED ana", "TALKING bo", "NEXT chapel mill"]
    expect heard_by("ana") == [
      "TALKING pat",
      "ASK well bakery",
      "ASK bakery chapel",
      "HANDOVER chapel ana bo",
      "ENDED pat",
    ]

    expect walk_to("pat", "mill") == ["OK", "ENDED bo", "NO-GUIDE mill tank school"]
    expect heard_by("bo")
      == ["HANDOVER chapel ana bo", "TALKING pat", "ASK chapel mill", "ENDED pat"]

    expect refusal("pat", "GO tank") == "no_guide"
    expect send("pat", "ALONE tank") == ["OK", "WALKING-ALONE mill tank"]
    expect send("pat", "AT tank") == ["OK", "NO-GUIDE tank school"]
    expect send("pat", "ALONE school") == ["OK", "WALKING-ALONE tank school"]
    expect send("pat", "AT school") == ["OK", "ARRIVED school"]
    expect refusal("pat", "AT school") == "not_walking"
  })
}

test "a carrier keeps to the route a lane at a time, but may go back" with scenarios {
  with_hillside(() => {
    _ = send("pat", "WALK well mill")
    expect refusal("pat", "GO chapel") == "not_next"
    expect refusal("pat", "AT bakery") == "not_on_a_lane"
    _ = send("pat", "GO bakery")
    expect refusal("pat", "GO chapel") == "on_a_lane"
    expect refusal("pat", "AT chapel") == "not_this_lane"
    expect send("pat", "AT well") == ["OK", "NEXT well bakery"]

    _ = send("pat", "CANCEL")
    _ = send("pat", "WALK well pier")
    expect refusal("pat", "ALONE bakery") == "not_next"
  })
}

test "at a landmark, a route changes if its guide is busy or there's a better one" with scenarios {
  with_hillside(() => {
    _ = send("pat", "WALK well mill")
    carrier("sam")
    expect send("sam", "WALK chapel mill").has("TALKING bo")
    expect walk_to("pat", "bakery")
      == ["OK", "ROUTE 2", "LEG ana bakery chapel", "GAP chapel mill", "NEXT bakery chapel"]

    guide("di", ["chapel arch mill"])
    expect walk_to("pat", "chapel").has("LEG di chapel arch mill")
  })
}

test "a route isn't changed for one that's only as good" with scenarios {
  with_hillside(() => {
    guide("di", ["chapel mill"])
    carrier("sam")
    expect send("sam", "WALK chapel mill").has("TALKING bo")
    expect send("pat", "WALK well mill").has("LEG di chapel mill")
    _ = send("sam", "CANCEL")
    expect walk_to("pat", "bakery") == ["OK", "NEXT bakery chapel"]
  })
}

// ## Guides who come and go

test "when a guide's line drops, the carrier gets a new route and a new guide" with scenarios {
  with_hillside(() => {
    guide("di", ["well arch kiln chapel"])
    _ = send("pat", "WALK well chapel")
    close("ana")
    expect heard_by("pat") == [
      "HUNG-UP ana",
      "ENDED ana",
      "ROUTE 1",
      "LEG di well arch kiln chapel",
      "TALKING di",
      "NEXT well arch",
    ]
    expect heard_by("di") == ["TALKING pat", "ASK well arch"]
  })
}

test "when a guide further on hangs up, the stretch is announced at once" with scenarios {
  with_hillside(() => {
    _ = send("pat", "WALK bakery mill")
    _ = send("bo", "BYE")
    expect heard_by("pat")
      == ["HUNG-UP bo", "ROUTE 2", "LEG ana bakery chapel", "GAP chapel mill", "NEXT bakery chapel"]
  })
}

test "lines that drop together make one new route, which has none of them" with scenarios {
  var dropped = List<Text>()
  for name in ["ana", "bo", "cy", "di", "sam"] {
    if each(false, true) { dropped.push(name) }
  }

  with_server(() => {
    for name in ["ana", "bo", "cy", "di"] { guide(name, ["well bakery chapel"]) }

    for name in ["sam", "pat"] {
      carrier(name)
      _ = send(name, "WALK well chapel")
    }

    _ = tasks.map(dropped, name => close(name))
    lines = heard_by("pat")
    expect lines.count(line => line.starts_with("ROUTE")) == Int(dropped.has("bo"))
    for name in dropped {
      expect not lines.any(line => line == "TALKING {name}" or line.starts_with("LEG {name} "))
      expect send("another-{name}", "CARRIER {name}").last() == "OK carrier {name}"
    }
  })
}

// A scene's work takes no time, and on a slow enough machine any limit would stop a hang-up.
test "no limit on time or memory ends a call that does the work of someone else's hang-up" {
  limits = talk.options.limits.for_server()
  expect limits.cpu.limit() == forever and limits.memory == tasks.Limits {}.memory
}

fn longest_name(number: Int) -> Text { number.zero_pad(32) }

// Pat waits at one end of the longest road, and each of these guides knows its last lane. Four
// routes along it, with their warnings, are more than an outbox holds.
fn with_the_longest_road(guides: [Str], scenario: fn()) {
  scenarios.run(relay_that_stalls, () => {
    for first in 0..2_000 by 500 {
      paths = List.filled_by(20, n => List.filled_by(26, i => longest_name(first + 25 * n + i)))
      guide("surveyor-{first}")
      _ = exchange("surveyor-{first}", paths.map(path => "KNOW {path.join(" ")}\n").join(""))
      close("surveyor-{first}")
    }

    for name in guides { guide(name, ["{longest_name(1_999)} {longest_name(2_000)}"]) }

    carrier("pat")
    expect send("pat", "WALK {longest_name(0)} {longest_name(2_000)}")[1] == "ROUTE 2"
    scenario()
  })
}

test "a carrier who's reading stays on, however several guides hang up at once" with scenarios {
  guides = ["ana", "bo", "cy", "di"]
  says_bye = guides.map(_ => each(true, false))
  is_anyone_speaking = each(false, true)
  with_the_longest_road(guides, () => {
    for name in guides { guide("beside-{name}") }

    wait(1m)
    for n, name in guides {
      if says_bye[n] { expect send(name, "BYE") == [] } else { close(name) }
      if is_anyone_speaking { expect send("beside-{name}", "HELP") == [] }
    }

    heard = write_bytes("pat", "", 3m)
    expect heard.bytes().contains("HUNG-UP ana") and not heard.is_closed()
    expect send("pat", "CANCEL") == ["OK"]
  })
}

fn with_bo_gone(scenario: fn()) {
  scenarios.run(relay_that_loses_bo, () => {
    carrier("pat")
    expect send("pat", "MAP") == ["OK 1", "LANE well bakery known"]
    wait(2m)
    scenario()
  })
}

test "no command finds a guide whose hang-up has yet to run" with scenarios {
  with_bo_gone(() => {
    expect send("pat", "WALK well bakery")
      == ["OK", "ROUTE 1", "GAP well bakery", "NO-GUIDE well bakery"]
  })
}

test "a new caller can have the name of one whose hang-up has yet to run" with scenarios {
  with_bo_gone(() => { expect send("bo", "GUIDE bo").last() == "OK guide bo" })
}

test "a GO that crosses with the guide's hanging up is refused" with scenarios {
  with_hillside(() => {
    _ = send("pat", "WALK well bakery")
    expect send("ana", "BYE").last() == "ENDED pat"
    [.., warning, reply] = send("pat", "GO bakery") else panic("no warning")
    expect warning == "NO-GUIDE well bakery" and reply.starts_with("ERR no_guide")
  })
}

test "a carrier who loses a guide partway along a lane is told, and gets another" with scenarios {
  with_hillside(() => {
    _ = send("pat", "WALK well bakery")
    _ = send("pat", "GO bakery")
    close("ana")
    expect heard_by("pat")
      == ["HUNG-UP ana", "ENDED ana", "ROUTE 1", "GAP well bakery", "WALKING-ALONE well bakery"]

    // The new Ana isn't asked about what the last one knew.
    guide("ana")
    expect heard_by("pat") == []
    expect send("ana", "KNOW bakery well") == ["OK", "TALKING pat", "ASK well bakery"]
    expect heard_by("pat")
      == ["ROUTE 1", "LEG ana well bakery", "TALKING ana", "WALKING well bakery"]
  })
}

test "a guide's hanging up partway along a lane replans the rest of the route" with scenarios {
  with_hillside(() => {
    _ = send("pat", "WALK bakery mill")
    _ = send("pat", "GO chapel")
    guide("di", ["chapel mill"])
    carrier("sam")
    expect send("sam", "WALK chapel mill").has("TALKING bo")
    close("ana")
    expect heard_by("pat").has("LEG di chapel mill")
  })
}

test "the guide who steps in is the one who saves a change of guide" with scenarios {
  with_hillside(() => {
    _ = send("pat", "WALK well chapel")
    _ = send("pat", "GO bakery")
    guide("di", ["well bakery"])
    guide("ed", ["bakery chapel"])
    guide("flo", ["well bakery arch chapel"])
    close("ana")
    expect heard_by("pat").last_items(4)
      == ["ROUTE 1", "LEG flo well bakery arch chapel", "TALKING flo", "WALKING well bakery"]
  })
}

test "a guide who comes free goes to the waiting carrier whose walk began first" with scenarios {
  with_hillside(() => {
    _ = send("pat", "WALK bakery mill")
    for name in ["sam", "tam"] {
      carrier(name)
      expect send(name, "WALK well bakery").last() == "NO-GUIDE well bakery"
    }

    _ = walk_to("pat", "chapel")
    expect heard_by("ana").last_items(3) == ["ENDED pat", "TALKING sam", "ASK well bakery"]
    expect heard_by("tam") == []
    close("sam")
    expect heard_by("ana") == ["ENDED sam", "TALKING tam", "ASK well bakery"]
  })
}

test "a waiting carrier hears of a route with fewer changes, or fewer lanes" with scenarios {
  with_hillside(() => {
    expect send("pat", "WALK tank well").has("ROUTE 3")
    guide("di", ["mill arch kiln well"])
    expect heard_by("pat")
      == ["ROUTE 2", "GAP tank mill", "LEG di mill arch kiln well", "NO-GUIDE tank mill"]
    _ = send("di", "KNOW arch well")
    expect heard_by("pat").has("LEG di mill arch well")
    guide("ed", ["mill kiln well"])
    expect heard_by("pat") == []
  })
}

test "a carrier with no way there gets a route when someone marks one" with scenarios {
  with_hillside(() => {
    expect send("pat", "WALK well pier") == ["OK", "NO-WAY well pier"]
    _ = send("bo", "KNOW well ferry")
    expect heard_by("pat")
      == ["ROUTE 2", "LEG bo well ferry", "GAP ferry pier", "TALKING bo", "NEXT well ferry"]
  })
}

// ## Guides who take other calls

const by_the_gate: List<Text> = [
  "ROUTE 2",
  "GAP well gate",
  "LEG ana gate arch mill",
  "NO-GUIDE well gate",
]

const by_the_pump: List<Text> = [
  "ROUTE 2",
  "GAP well pump",
  "LEG bo pump oak shop mill",
  "NO-GUIDE well pump",
]

// Pat waits at the well, a lane short of Ana. Sam has yet to begin a walk.
fn with_pat_waiting(scenario: fn()) {
  with_server(() => {
    survey(["gate well pump"])
    guide("ana", ["gate arch mill"])
    for name in ["pat", "sam"] { carrier(name) }

    expect send("pat", "WALK well mill") == ["OK"] + by_the_gate
    scenario()
  })
}

test "a waiting carrier's route changes when a guide on it takes another call" with scenarios {
  with_pat_waiting(() => {
    guide("bo", ["pump oak shop mill"])
    expect send("sam", "WALK gate arch").has("TALKING ana")
    expect heard_by("pat") == by_the_pump
    expect refusal("pat", "ALONE gate") == "not_next"
    _ = send("sam", "CANCEL")
    expect heard_by("pat") == by_the_gate
  })
}

test "a waiting carrier is warned of the longer stretch if there's no other guide" with scenarios {
  with_pat_waiting(() => {
    _ = send("sam", "WALK gate arch")
    expect heard_by("pat") == ["ROUTE 1", "GAP well gate arch mill", "NO-GUIDE well gate arch mill"]
  })
}

test "a waiting carrier whose new route begins with a guide is put through" with scenarios {
  with_pat_waiting(() => {
    survey(["pump oak mill"])
    guide("cy", ["well pump"])
    _ = send("sam", "WALK gate arch")
    expect heard_by("pat")
      == ["ROUTE 2", "LEG cy well pump", "GAP pump oak mill", "TALKING cy", "NEXT well pump"]
    expect heard_by("cy") == ["TALKING pat", "ASK well pump"]
  })
}

test "a carrier hears nothing if the guide isn't on their route, or they've set off"
    with scenarios {
  with_pat_waiting(() => {
    guide("bo", ["pump oak shop mill"])
    expect send("sam", "WALK oak shop").has("TALKING bo")
    expect heard_by("pat") == []
    expect send("pat", "ALONE gate") == ["OK", "WALKING-ALONE well gate"]
    carrier("tim")
    expect send("tim", "WALK gate arch").has("TALKING ana")
    expect heard_by("pat") == []
  })
}

// Ana also knows the way from the pier, which nobody needs but Sam.
test "a waiting carrier is told whatever the reason that the guide is taken" with scenarios {
  lines: List<Text> = each(
    ["sam WALK quay ferry", "sam GO pier", "sam AT pier"],
    ["sam WALK dock ferry", "sam ALONE pier", "sam AT pier"],
    ["sam WALK quay pier", "sam GO pier", "ana KNOW quay pier", "di BYE"],
    ["sam WALK quay pier", "ana KNOW quay ferry", "di BLOCKED quay pier"],
    ["sam WALK dock pier", "ana KNOW dock pier"],
    ["di BLOCKED pier ferry", "sam WALK pier ferry", "di CLEAR pier ferry"],
  )

  with_pat_waiting(() => {
    survey(["dock pier"])
    guide("bo", ["pump oak shop mill"])
    guide("di", ["quay pier"])
    _ = send("ana", "KNOW pier ferry")
    for line in lines {
      expect heard_by("pat") == []
      (who, command) = line.cut(' ')
      _ = send(who, command else panic("a line has a command"))
    }

    expect heard_by("pat") == by_the_pump
  })
}

test "of waiting carriers who lose the same guide, the first is put through" with scenarios {
  with_pat_waiting(() => {
    survey(["pump oak mill"])
    guide("cy", ["well pump"])
    carrier("tim")
    expect send("tim", "WALK well mill") == ["OK"] + by_the_gate
    _ = send("sam", "WALK gate arch")
    expect heard_by("cy") == ["TALKING pat", "ASK well pump"]
    expect heard_by("tim") == ["ROUTE 1", "GAP well gate arch mill", "NO-GUIDE well gate arch mill"]
  })
}

test "a waiting carrier hears nothing of a guide who goes straight to another call" with scenarios {
  way_as_good = each("KNOW well pump oak", "KNOW pump oak mill")
  with_server(() => {
    survey(["gate well pump oak mill"])
    guide("ana", ["gate mill", "pier ferry"])
    guide("bo")
    guide("cy", ["gate arch mill"])
    for name in ["sam", "pat", "tim"] { carrier(name) }

    expect send("sam", "WALK pier ferry").has("TALKING ana")
    expect send("pat", "WALK well mill").has("LEG cy gate arch mill")
    _ = send("bo", way_as_good)
    _ = send("tim", "WALK pier ferry")

    // Ana would give Pat a shorter route.
    _ = send("sam", "CANCEL")
    expect heard_by("tim").has("TALKING ana")
    expect heard_by("pat") == []
  })
}

test "a waiting carrier hears nothing of a guide who's taken and let go in one change"
    with scenarios {
  with_pat_waiting(() => {
    survey(["square school", "pier dock"])
    _ = send("ana", "KNOW square kiln")
    guide("bo", ["square stairs school", "quay dock"])
    guide("cy", ["kiln school", "pier quay"])
    expect send("sam", "WALK square school").has("TALKING bo")
    _ = send("bo", "KNOW pump oak mill")
    carrier("tim")
    expect send("tim", "WALK pier dock").last() == "NO-GUIDE pier dock"

    // Sam would go with Ana and then Cy, until Bo's coming free puts Tim through to Cy.
    expect send("sam", "BLOCKED stairs school").last() == "NO-GUIDE square school"
    expect heard_by("tim").has("TALKING cy")
    expect heard_by("pat") == []
  })
}

test "a freed guide isn't kept for a carrier whose best route needs them further on"
    with scenarios {
  with_server(() => {
    survey(["pump well gate arch mill"])
    guide("ana", ["pier ferry", "well gate", "pump oak shop mill"])
    for name in ["sam", "pat", "tim"] { carrier(name) }

    expect send("sam", "WALK pier ferry").has("TALKING ana")
    expect send("pat", "WALK well mill").last() == "NO-GUIDE well gate arch mill"
    _ = send("tim", "WALK pier ferry")
    _ = send("sam", "CANCEL")
    expect heard_by("tim").has("TALKING ana")
    expect heard_by("pat") == []
  })
}

// Each of these carriers waits a lane short of one guide. If that guide is taken, they're put
// through to the next, on whom the carrier before them is counting. Any guide knows the way to the
// school.
fn line_up_carriers(count: Size) {
  for n in 0..=count {
    guide("g{n}", ["gate{n} arch{n} mill{n}", "well{n - 1} pump{n - 1}", "square school"])
  }

  for n in reverse 0..count {
    survey(["gate{n} well{n}", "pump{n} oak{n} mill{n}"])
    carrier("c{n}")
    expect send("c{n}", "WALK well{n} mill{n}").has("LEG g{n} gate{n} arch{n} mill{n}")
  }
}

test "new routes that take guides in their turn are followed up" with scenarios {
  with_server(() => {
    line_up_carriers(4)
    carrier("sam")
    _ = send("sam", "WALK gate0 mill0")
    for n in 0..4 { expect heard_by("c{n}").has("TALKING g{n + 1}") }
  })
}

test "when there are too many to follow up, no route names a busy guide" with scenarios {
  with_server(() => {
    survey(["home square school"])
    carrier("pat")
    _ = send("pat", "WALK home school")
    line_up_carriers(4)
    expect heard_by("pat").has("LEG g0 square school")

    // Each guide who's taken costs Pat a new route too, so the searches run out.
    carrier("sam")
    _ = send("sam", "WALK gate0 mill0")
    expect heard_by("pat") == ["ROUTE 1", "GAP home square school", "NO-GUIDE home square school"]
    for n in 0..4 { expect heard_by("c{n}").has("TALKING g{n + 1}") }

    // It's put right the next time that routes are looked at.
    guide("ana", ["square school"])
    expect heard_by("pat").has("LEG ana square school")
  })
}

// ## Blocked lanes

test "a carrier who meets a blocked stairway is talked back, and taken round it" with scenarios {
  with_hillside(() => {
    guide("di", ["bakery arch mill"])
    _ = send("pat", "WALK bakery chapel")
    _ = send("pat", "GO chapel")
    expect send("pat", "BLOCKED chapel bakery") == [
      "OK",
      "BLOCKED bakery chapel",
      "ROUTE 3",
      "LEG ana chapel bakery",
      "LEG di bakery arch mill",
      "LEG bo mill chapel",
      "TURN-BACK chapel bakery",
    ]
    expect heard_by("ana").last() == "ASK chapel bakery"
    expect send("pat", "BLOCKED chapel bakery") == ["OK"]
    expect send("pat", "AT bakery")
      == ["OK", "HANDOVER bakery ana di", "ENDED ana", "TALKING di", "NEXT bakery arch"]
  })
}

test "a guide who's freed by a blocked lane goes to the carrier who waited first" with scenarios {
  with_server(() => {
    guide("ana", ["mill well bakery chapel"])
    guide("bo", ["well arch kiln chapel"])
    for name in ["pat", "sam", "tam"] { carrier(name) }

    expect send("pat", "WALK well chapel").has("TALKING ana")
    expect send("sam", "WALK well mill").last() == "NO-GUIDE well mill"
    expect send("tam", "WALK bakery chapel").last() == "NO-GUIDE bakery chapel"
    _ = send("tam", "BLOCKED bakery chapel")
    expect heard_by("ana").last_items(3) == ["ENDED pat", "TALKING sam", "ASK well mill"]
  })
}

test "a new route can use a guide who's freed by the same blocked lane" with scenarios {
  is_sam_first = each(false, true)
  has_sam_set_off = each(false, true)
  with_server(() => {
    guide("ana", ["well chapel mill", "kiln arch school"])
    guide("bo", ["tank kiln mill chapel school"])
    for name in ["pat", "sam"] { carrier(name) }

    if is_sam_first { _ = send("sam", "WALK tank school") }
    expect send("pat", "WALK well mill").has("LEG ana well chapel mill")
    if not is_sam_first { _ = send("sam", "WALK tank school") }
    if has_sam_set_off { _ = send("sam", "GO kiln") }

    guide("cy", ["well mill"])
    expect send("pat", "BLOCKED chapel mill").has("HANDOVER well ana cy")
    expect heard_by("sam").has("LEG ana kiln arch school")
  })
}

test "a blocked lane is shut to every carrier until it's reported clear" with scenarios {
  with_hillside(() => {
    carrier("sam")
    _ = send("pat", "WALK well mill")
    expect refusal("sam", "BLOCKED well mill") == "no_such_lane"
    expect send("sam", "BLOCKED well bakery") == ["OK"]
    expect heard_by("pat") == ["BLOCKED well bakery", "ENDED ana", "NO-WAY well mill"]
    expect refusal("pat", "ALONE bakery") == "not_next"
    expect send("sam", "WALK bakery well") == ["OK", "NO-WAY bakery well"]

    // Knowing a lane isn't news that it's open.
    expect send("bo", "KNOW well bakery") == ["OK"]
    expect send("bo", "MAP").has("LANE well bakery blocked")

    _ = send("bo", "CLEAR bakery well")
    expect heard_by("pat").last() == "NEXT well bakery"
    expect heard_by("sam").last() == "NEXT bakery well"
  })
}

test "a carrier who is already on the lane is told, and keeps the guide" with scenarios {
  with_hillside(() => {
    _ = send("pat", "WALK well mill")
    _ = send("pat", "GO bakery")
    _ = send("bo", "BLOCKED well bakery")
    expect heard_by("pat") == ["BLOCKED well bakery"]
    _ = send("bo", "BLOCKED chapel mill")
    expect heard_by("pat") == ["BLOCKED chapel mill", "NO-WAY bakery mill", "WALKING well bakery"]
    _ = send("bo", "CLEAR chapel mill")
    expect heard_by("pat")
      == ["ROUTE 2", "LEG ana well bakery chapel", "LEG bo chapel mill", "WALKING well bakery"]
  })
}

test "a carrier who goes back early hears the shorter route" with scenarios {
  with_hillside(() => {
    guide("di", ["well mill"])
    _ = send("bo", "BLOCKED well mill")
    _ = send("pat", "WALK well chapel")
    _ = send("pat", "GO bakery")
    _ = send("bo", "CLEAR well mill")
    expect send("pat", "BLOCKED bakery chapel").has("LEG ana well bakery well")
    expect send("pat", "AT well").has("ROUTE 2")
  })
}

// Pat has set off for the bakery with Ana, who also knows the way by the pump. Bo knows no lane.
fn with_pat_on_the_stairs(scenario: fn()) {
  with_server(() => {
    guide("ana", ["well bakery mill", "well pump oak mill"])
    guide("bo")
    carrier("pat")
    _ = send("pat", "WALK well mill")
    expect send("pat", "GO bakery") == ["OK", "WALKING well bakery"]
    _ = heard_by("ana")
    scenario()
  })
}

test "a carrier whose route has a lane both ways is told once that it's blocked" with scenarios {
  with_pat_on_the_stairs(() => {
    _ = send("bo", "BLOCKED bakery mill")
    expect heard_by("pat").has("LEG ana well bakery well pump oak mill")
    _ = send("bo", "BLOCKED well bakery")
    expect heard_by("pat").filter(line => line.starts_with("BLOCKED")) == ["BLOCKED well bakery"]
  })
}

const back_to_the_well: List<Text> = [
  "ROUTE 1",
  "LEG ana bakery well pump oak mill",
  "TURN-BACK bakery well",
]

test "a report from a carrier's own guide turns them back, once" with scenarios {
  with_pat_on_the_stairs(() => {
    expect send("ana", "BLOCKED well bakery") == ["OK", "BLOCKED well bakery", "ASK bakery well"]
    expect heard_by("pat") == ["BLOCKED well bakery"] + back_to_the_well
    expect send("pat", "BLOCKED well bakery") == ["OK"]
  })
}

test "a carrier on a blocked lane is turned back when the only way is behind them" with scenarios {
  (first, second) = each(("well bakery", "bakery mill"), ("bakery mill", "well bakery"))
  with_pat_on_the_stairs(() => {
    _ = send("bo", "BLOCKED {first}")
    news = heard_by("pat")
    if first == "well bakery" { expect news == ["BLOCKED well bakery"] }

    _ = send("bo", "BLOCKED {second}")
    expect heard_by("pat") == ["BLOCKED {second}"] + back_to_the_well
    expect heard_by("ana") == ["BLOCKED well bakery", "ASK bakery well"]
    expect send("pat", "AT well") == ["OK", "NEXT well pump"]
  })
}

test "a carrier with no way from either end is turned back when one opens behind" with scenarios {
  (line, route): (Text, List<Text>) = each(
    ("CLEAR oak mill", ["ROUTE 1", "LEG ana bakery well pump oak mill"]),
    ("KNOW well mill", ["ROUTE 2", "LEG ana bakery well", "LEG bo well mill"]),
  )

  with_pat_on_the_stairs(() => {
    for lane in ["oak mill", "bakery mill", "well bakery"] { _ = send("bo", "BLOCKED {lane}") }

    expect heard_by("pat")
      == ["BLOCKED bakery mill", "NO-WAY bakery mill", "WALKING well bakery", "BLOCKED well bakery"]
    _ = send("bo", line)
    expect heard_by("pat") == route + ["TURN-BACK bakery well"]

    // Pat was past the obstacle.
    expect send("pat", "AT bakery") == ["OK", "ENDED ana", "NO-WAY bakery mill"]
  })
}

test "a lane that's cleared and blocked again is announced again" with scenarios {
  with_server(() => {
    guide("ana", ["well bakery chapel", "bakery steps chapel"])
    guide("cy")
    carrier("pat")
    set_off("pat", "WALK well chapel", "bakery", with_guide: "ana")
    expect send("cy", "BLOCKED bakery chapel") == ["OK"]
    expect heard_by("pat") == [
      "BLOCKED bakery chapel",
      "ROUTE 1",
      "LEG ana well bakery steps chapel",
      "WALKING well bakery",
    ]
    expect heard_by("ana") == []

    told: List<Text> = ["BLOCKED well bakery"]
    for line in ["BLOCKED well bakery", "CLEAR well bakery", "BLOCKED bakery well"] {
      expect send("cy", line) == ["OK"]
      for name in ["pat", "ana"] {
        expect heard_by(name) == if line.starts_with("CLEAR") { [] } else { told }
      }
    }
  })
}

test "a carrier stays turned back when the lane is cleared, but may take either end"
    with scenarios {
  with_server(() => {
    guide("ana", ["well bakery chapel"])
    carrier("pat")
    set_off("pat", "WALK well chapel", "bakery", with_guide: "ana")
    expect send("pat", "BLOCKED well bakery").last() == "TURN-BACK bakery well"
    _ = heard_by("ana")

    expect send("pat", "CLEAR well bakery")
      == ["OK", "ROUTE 1", "LEG ana bakery well bakery chapel", "TURN-BACK bakery well"]
    expect heard_by("ana") == []
    expect send("pat", "ON bakery")
      == ["OK", "ROUTE 1", "LEG ana bakery chapel", "WALKING bakery chapel"]
    expect heard_by("ana") == ["ASK bakery chapel"]
  })
}

// Pat has set off for the bakery with Ana. Bo knows that lane too, and Cy knows none.
fn with_bo_to_spare(scenario: fn()) {
  with_server(() => {
    guide("ana", ["well bakery chapel"])
    guide("bo", ["well bakery"])
    guide("cy")
    carrier("pat")
    set_off("pat", "WALK well chapel", "bakery", with_guide: "ana")
    scenario()
  })
}

test "a guide is told once that the lane underfoot is blocked, and so is one who steps in"
    with scenarios {
  with_bo_to_spare(() => {
    expect send("cy", "BLOCKED bakery well") == ["OK"]
    for name in ["pat", "ana"] { expect heard_by(name) == ["BLOCKED well bakery"] }

    expect send("cy", "BLOCKED bakery well") == ["OK"]
    for name in ["pat", "ana", "bo"] { expect heard_by(name) == [] }

    close("ana")
    expect heard_by("bo") == ["TALKING pat", "BLOCKED well bakery", "ASK well bakery"]
  })
}

test "a guide hears of a blocked lane the way that the carrier set off, and then the way back"
    with scenarios {
  is_pat_reporting = each(true, false)
  with_bo_to_spare(() => {
    to_pat: List<Text> = ["BLOCKED well bakery", "NO-WAY well chapel", "TURN-BACK bakery well"]
    to_ana: List<Text> = ["BLOCKED well bakery", "ASK bakery well"]
    if is_pat_reporting {
      expect send("pat", "BLOCKED well bakery") == ["OK"] + to_pat and heard_by("ana") == to_ana
    } else {
      expect send("ana", "BLOCKED well bakery") == ["OK"] + to_ana and heard_by("pat") == to_pat
    }

    close("ana")
    expect heard_by("bo") == ["TALKING pat", "BLOCKED well bakery", "ASK bakery well"]
  })
}

// ## Rounds

test "a round takes the best stop each time, and keeps its guide past one" with scenarios {
  with_village(() => {
    expect send("pat", "ROUND well oak chapel bakery") == [
      "OK",
      "NEXT-STOP bakery",
      "ROUTE 1",
      "LEG ana well bakery",
      "TALKING ana",
      "NEXT well bakery",
    ]
    expect heard_by("ana") == ["TALKING pat", "ASK well bakery"]
    expect walk_to("pat", "bakery") == [
      "OK",
      "STOP bakery 2",
      "NEXT-STOP chapel",
      "ROUTE 1",
      "LEG ana bakery chapel",
      "NEXT bakery chapel",
    ]
    expect heard_by("ana") == ["ASK bakery chapel"]
    expect walk_to("pat", "chapel") == [
      "OK",
      "STOP chapel 1",
      "HANDOVER chapel ana bo",
      "ENDED ana",
      "NEXT-STOP oak",
      "ROUTE 1",
      "LEG bo chapel mill oak",
      "TALKING bo",
      "NEXT chapel mill",
    ]
    expect walk_to("pat", "mill") == ["OK", "NEXT mill oak"]
    expect walk_to("pat", "oak") == ["OK", "STOP oak 0", "ENDED bo", "ARRIVED oak"]
  })
}

test "a stop that's named twice counts once, and a tie goes to the first" with scenarios {
  with_village(() => {
    expect send("pat", "ROUND well pump bakery pump")[1] == "NEXT-STOP pump"
    expect send("pat", "STOPS") == ["OK", "LEFT pump bakery"]
    _ = send("pat", "CANCEL")
    expect send("pat", "ROUND well bakery pump")[1] == "NEXT-STOP bakery"
    _ = send("pat", "CANCEL")

    // The mill is as near as the pump, but it needs a change of guide.
    expect send("pat", "ROUND bakery mill pump")[1] == "NEXT-STOP pump"
  })
}

test "a hang-up can change the next stop" with scenarios {
  with_village(() => {
    expect send("pat", "ROUND chapel well mill")[1..4]
      == ["NEXT-STOP mill", "ROUTE 1", "LEG bo chapel mill"]
    close("bo")
    expect heard_by("pat") == [
      "HUNG-UP bo",
      "ENDED bo",
      "NEXT-STOP well",
      "ROUTE 1",
      "LEG ana chapel bakery well",
      "TALKING ana",
      "NEXT chapel bakery",
    ]
    _ = walk_to("pat", "bakery")
    expect walk_to("pat", "well") == [
      "OK",
      "STOP well 1",
      "NEXT-STOP mill",
      "ROUTE 2",
      "LEG ana well bakery chapel",
      "GAP chapel mill",
      "NEXT well bakery",
    ]
  })
}

test "a guide who comes free can change the next stop" with scenarios {
  with_village(() => {
    carrier("sam")
    carrier("tim")
    expect send("sam", "WALK mill oak").has("TALKING bo")
    expect send("tim", "WALK well pump").has("TALKING ana")
    expect send("pat", "ROUND chapel well mill")
      == ["OK", "NEXT-STOP mill", "ROUTE 1", "GAP chapel mill", "NO-GUIDE chapel mill"]
    expect refusal("pat", "GO mill") == "no_guide"
    expect send("tim", "CANCEL") == ["OK", "ENDED ana"]
    expect heard_by("pat") == [
      "NEXT-STOP well",
      "ROUTE 1",
      "LEG ana chapel bakery well",
      "TALKING ana",
      "NEXT chapel bakery",
    ]
  })
}

test "a stop with no way stays on the round, and CANCEL says what's left" with scenarios {
  with_village(() => {
    for line in ["BLOCKED mill oak", "BLOCKED well pump"] { _ = send("bo", line) }

    _ = send("pat", "ROUND well oak pump bakery")
    expect walk_to("pat", "bakery") == ["OK", "STOP bakery 2", "ENDED ana", "NO-WAY bakery oak"]
    _ = send("bo", "CLEAR well pump")
    expect heard_by("pat") == [
      "NEXT-STOP pump",
      "ROUTE 1",
      "LEG ana bakery well pump",
      "TALKING ana",
      "NEXT bakery well",
    ]
    expect send("pat", "CANCEL") == ["OK", "LEFT oak pump", "ENDED ana"]
  })
}

test "a round ends with its call" with scenarios {
  with_village(() => {
    _ = send("pat", "ROUND well oak pump")
    expect send("pat", "BYE") == ["OK", "ENDED ana"]
    expect send("another-phone", "CARRIER pat").last() == "OK carrier pat"
    expect refusal("another-phone", "STOPS") == "not_walking"
  })
}

test "a round keeps its route when an earlier stop only ties, even on going back" with scenarios {
  with_village(() => {
    _ = send("bo", "BLOCKED well pump")
    expect send("pat", "ROUND well pump bakery")[1] == "NEXT-STOP bakery"
    _ = send("bo", "CLEAR well pump")
    expect send("pat", "GO bakery") == ["OK", "WALKING well bakery"]
    expect send("pat", "AT well") == ["OK", "NEXT well bakery"]
  })
}

test "ADD and SKIP change the route on a lane, and get only OK if it stays" with scenarios {
  with_village(() => {
    for line in ["ROUND well oak", "GO bakery"] { _ = send("pat", line) }

    _ = heard_by("ana")
    expect send("pat", "ADD chapel")
      == ["OK", "NEXT-STOP chapel", "ROUTE 1", "LEG ana well bakery chapel", "WALKING well bakery"]
    expect send("pat", "ADD mill oak") == ["OK"]
    expect send("pat", "STOPS") == ["OK", "LEFT oak chapel mill"]
    expect send("pat", "SKIP chapel") == [
      "OK",
      "NEXT-STOP mill",
      "ROUTE 2",
      "LEG ana well bakery chapel",
      "LEG bo chapel mill",
      "WALKING well bakery",
    ]
    expect send("pat", "SKIP oak") == ["OK"]
    expect refusal("pat", "SKIP oak") == "not_a_stop"
    expect refusal("pat", "SKIP moon") == "not_a_stop"
    expect refusal("pat", "SKIP mill") == "last_stop"
    expect heard_by("ana") == []
  })
}

test "a guide whom a SKIP lets go at a landmark goes to a carrier who's waiting" with scenarios {
  with_village(() => {
    carrier("sam")
    _ = send("pat", "ROUND chapel pump")
    _ = send("sam", "WALK well pump")
    expect send("pat", "ADD mill") == ["OK"]  // It's nearer, but it needs a change of guide.
    expect send("pat", "SKIP pump") == [
      "OK",
      "HANDOVER chapel ana bo",
      "ENDED ana",
      "NEXT-STOP mill",
      "ROUTE 1",
      "LEG bo chapel mill",
      "TALKING bo",
      "NEXT chapel mill",
    ]
    expect heard_by("sam") == ["ROUTE 1", "LEG ana well pump", "TALKING ana", "NEXT well pump"]
  })
}

test "a round keeps its place ahead of a later walk, however its stops change" with scenarios {
  with_village(() => {
    for name in ["sam", "tim"] { carrier(name) }

    _ = send("tim", "WALK mill oak")
    _ = send("pat", "ROUND bakery chapel oak")
    _ = send("sam", "WALK chapel mill")
    expect walk_to("pat", "chapel").last() == "NO-GUIDE chapel mill oak"
    expect send("pat", "ADD mill").last() == "NO-GUIDE chapel mill"
    expect send("pat", "SKIP oak") == ["OK"]
    _ = send("tim", "CANCEL")
    expect heard_by("pat").has("TALKING bo") and heard_by("sam") == []
  })
}

test "a SKIP turns back a carrier on a blocked lane, whose other stops are behind" with scenarios {
  with_village(() => {
    for line in ["ROUND well bakery pump", "GO bakery"] { _ = send("pat", line) }

    _ = send("bo", "BLOCKED well bakery")
    expect heard_by("pat") == ["BLOCKED well bakery"]
    expect send("pat", "SKIP bakery")
      == ["OK", "NEXT-STOP pump", "ROUTE 1", "LEG ana bakery well pump", "TURN-BACK bakery well"]
    expect send("pat", "ADD well")
      == ["OK", "NEXT-STOP well", "ROUTE 1", "LEG ana bakery well", "TURN-BACK bakery well"]
    expect send("pat", "AT well")
      == ["OK", "STOP well 1", "NEXT-STOP pump", "ROUTE 1", "LEG ana well pump", "NEXT well pump"]
  })
}

test "a carrier with no way hears of a new first stop, or of a route to one that's added"
    with scenarios {
  with_village(() => {
    for line in ["ROUND well oak", "GO bakery"] { _ = send("pat", line) }

    expect send("pat", "BLOCKED bakery chapel").has("NO-WAY bakery oak")
    expect send("pat", "ADD mill") == ["OK"]
    expect send("pat", "SKIP oak") == ["OK", "NO-WAY bakery mill", "WALKING well bakery"]
    expect send("pat", "ADD bakery")
      == ["OK", "NEXT-STOP bakery", "ROUTE 1", "LEG ana well bakery", "WALKING well bakery"]
  })
}

test "a stop is crossed off at either end of a lane, and may be added again" with scenarios {
  with_village(() => {
    for line in ["ROUND well bakery chapel", "GO bakery", "AT bakery", "GO chapel"] {
      _ = send("pat", line)
    }

    expect send("pat", "ADD bakery") == ["OK"]
    expect send("pat", "STOPS") == ["OK", "LEFT chapel bakery"]
    expect send("pat", "AT bakery") == ["OK", "STOP bakery 1", "NEXT bakery chapel"]
  })
}

test "a round has up to 100 stops left, and a refused ADD adds none" with scenarios {
  with_village(() => {
    hundred = long_path(1, 99)
    guide("cy", ["oak {hundred}"])
    expect refusal("pat", "ROUND well oak {hundred}") == "too_many_stops"
    expect send("pat", "ROUND well {hundred} p1")[0] == "OK"
    _ = send("pat", "CANCEL")
    expect send("pat", "ROUND well {hundred}")[0] == "OK"
    expect send("pat", "ADD p7") == ["OK"]
    expect refusal("pat", "ADD oak") == "too_many_stops"
    for line in ["SKIP p99", "SKIP p100"] { expect send("pat", line) == ["OK"] }

    expect refusal("pat", "ADD oak well") == "same_landmark"
    expect refusal("pat", "ADD oak moon") == "no_such_landmark"
    expect send("pat", "STOPS") == ["OK", "LEFT {long_path(1, 97)}"]
  })
}

test "a round that makes no sense is refused" with scenarios {
  with_village(() => {
    expect refusal("pat", "ROUND well") == "bad_command"
    expect refusal("pat", "ROUND well oak well") == "same_landmark"
    expect refusal("pat", "ROUND well oak moon") == "no_such_landmark"
    expect refusal("pat", "ROUND moon oak") == "no_such_landmark"
    for line in ["ADD", "SKIP", "SKIP oak mill", "STOPS oak"] {
      expect refusal("pat", line) == "bad_command"
    }

    round_lines = ["ADD oak", "SKIP oak", "STOPS"]
    for line in round_lines {
      expect refusal("pat", line) == "not_walking"
      expect refusal("ana", line) == "not_a_carrier"
    }

    expect refusal("ana", "ROUND well oak") == "not_a_carrier"
    expect send("pat", "WALK well chapel")[..2] == ["OK", "ROUTE 1"]
    expect refusal("pat", "ROUND well oak") == "already_walking"
    for line in round_lines { expect refusal("pat", line) == "no_round" }
  })
}

test "a line with several faults is refused for the first, and changes nothing" with scenarios {
  with_server(() => {
    guide("ana", ["well bakery chapel"])
    carrier("pat")
    expect refusal("pat", "ROUND well moon well") == "same_landmark"
    _ = send("pat", "ROUND well chapel")
    expect refusal("pat", "ADD well moon") == "no_such_landmark"
    expect refusal("pat", "ADD bakery well") == "same_landmark"
    expect refusal("pat", "ROUND moon moon") == "already_walking"
    expect send("pat", "STOPS") == ["OK", "LEFT chapel"]
    expect send("pat", "ALONE bakery") == ["OK", "WALKING well bakery"]
  })
}

// ## Going straight on

test "ON takes a carrier from lane to lane and guide to guide, with one prompt" with scenarios {
  with_village(() => {
    set_off("pat", "WALK well oak", "bakery", with_guide: "ana")
    expect send("pat", "ON bakery") == ["OK", "WALKING bakery chapel"]
    expect heard_by("ana") == ["ASK bakery chapel"]
    expect send("pat", "ON chapel")
      == ["OK", "HANDOVER chapel ana bo", "ENDED ana", "TALKING bo", "WALKING chapel mill"]
    expect heard_by("ana") == ["HANDOVER chapel ana bo", "ENDED pat"]
    expect heard_by("bo") == ["HANDOVER chapel ana bo", "TALKING pat", "ASK chapel mill"]
    expect send("pat", "ON mill") == ["OK", "WALKING mill oak"]
    expect send("pat", "ON oak") == ["OK", "ENDED bo", "ARRIVED oak"]
  })
}

test "ON crosses off a stop, and mixes with AT and GO" with scenarios {
  with_village(() => {
    set_off("pat", "ROUND well bakery mill", "bakery", with_guide: "ana")
    expect send("pat", "ON bakery") == [
      "OK",
      "STOP bakery 1",
      "NEXT-STOP mill",
      "ROUTE 2",
      "LEG ana bakery chapel",
      "LEG bo chapel mill",
      "WALKING bakery chapel",
    ]
    expect send("pat", "AT chapel")
      == ["OK", "HANDOVER chapel ana bo", "ENDED ana", "TALKING bo", "NEXT chapel mill"]
    _ = send("pat", "GO mill")
    expect send("pat", "ON mill") == ["OK", "STOP mill 0", "ENDED bo", "ARRIVED mill"]
  })
}

test "ON may go back along the same lane, from either end" with scenarios {
  with_village(() => {
    set_off("pat", "ROUND well bakery pump", "bakery", with_guide: "ana")
    expect send("pat", "ON bakery") == [
      "OK",
      "STOP bakery 1",
      "NEXT-STOP pump",
      "ROUTE 1",
      "LEG ana bakery well pump",
      "WALKING bakery well",
    ]
    expect heard_by("ana") == ["ASK bakery well"]
    expect refusal("pat", "GO well") == "on_a_lane"

    // This leaves the walk just as it was, and is still prompted.
    expect send("pat", "ON bakery") == ["OK", "WALKING bakery well"]
    expect heard_by("ana") == []
  })
}

test "a carrier who's turned back goes on from the end that they left" with scenarios {
  with_village(() => {
    guide("cy", ["well steps bakery"])
    set_off("pat", "WALK well bakery", "bakery", with_guide: "ana")
    expect send("pat", "BLOCKED well bakery").last() == "TURN-BACK bakery well"
    expect send("pat", "ON well")
      == ["OK", "HANDOVER well ana cy", "ENDED ana", "TALKING cy", "WALKING well steps"]
  })
}

test "with no way, ON is an AT, and isn't remembered" with scenarios {
  with_village(() => {
    _ = send("bo", "BLOCKED mill oak")
    set_off("pat", "ROUND well bakery oak", "bakery", with_guide: "ana")
    expect send("pat", "ON bakery") == ["OK", "STOP bakery 1", "ENDED ana", "NO-WAY bakery oak"]
    _ = send("bo", "CLEAR mill oak")
    expect heard_by("pat") == [
      "NEXT-STOP oak",
      "ROUTE 2",
      "LEG ana bakery chapel",
      "LEG bo chapel mill oak",
      "TALKING ana",
      "NEXT bakery chapel",
    ]
  })
}

// Bo has hung up, and Pat has set off alone from the oak, warned of the stretch to the chapel.
fn with_pat_alone(scenario: fn()) {
  with_village(() => {
    _ = send("bo", "BYE")
    expect send("pat", "WALK oak bakery") == [
      "OK",
      "ROUTE 2",
      "GAP oak mill chapel",
      "LEG ana chapel bakery",
      "NO-GUIDE oak mill chapel",
    ]
    expect send("pat", "ALONE mill") == ["OK", "WALKING-ALONE oak mill"]
    scenario()
  })
}

test "ON goes on alone along a stretch that the carrier was warned of" with scenarios {
  with_pat_alone(() => {
    expect send("pat", "ON mill") == ["OK", "WALKING-ALONE mill chapel"]
    expect send("pat", "ON chapel") == ["OK", "TALKING ana", "WALKING chapel bakery"]
  })
}

test "the warning still stands on going back, or when the stretch has shrunk" with scenarios {
  with_pat_alone(() => {
    expect send("pat", "ON oak") == ["OK", "WALKING-ALONE oak mill"]
    guide("cy", ["mill chapel"])
    expect send("pat", "ON oak") == [
      "OK",
      "ROUTE 3",
      "GAP oak mill",
      "LEG cy mill chapel",
      "LEG ana chapel bakery",
      "WALKING-ALONE oak mill",
    ]
  })
}

test "ON stops for the warning where a stretch begins" with scenarios {
  with_village(() => {
    _ = send("bo", "BYE")
    set_off("pat", "WALK bakery oak", "chapel", with_guide: "ana")
    expect send("pat", "ON chapel") == ["OK", "ENDED ana", "NO-GUIDE chapel mill oak"]
    expect refusal("pat", "ON mill") == "not_on_a_lane"
    expect send("pat", "ALONE mill") == ["OK", "WALKING-ALONE chapel mill"]
  })
}

test "ON stops for the warning when the next guide has taken another call" with scenarios {
  with_village(() => {
    set_off("pat", "WALK bakery mill", "chapel", with_guide: "ana")
    carrier("sam")
    expect send("sam", "WALK oak mill").has("TALKING bo")
    expect send("pat", "ON chapel")
      == ["OK", "ENDED ana", "ROUTE 1", "GAP chapel mill", "NO-GUIDE chapel mill"]
  })
}

test "a carrier who lost their guide on a lane is warned at either end of it" with scenarios {
  with_village(() => {
    set_off("pat", "WALK well chapel", "bakery", with_guide: "ana")
    _ = send("ana", "BYE")
    expect heard_by("pat").last() == "WALKING-ALONE well bakery"
    (end, warning) =
      each(("bakery", "NO-GUIDE bakery chapel"), ("well", "NO-GUIDE well bakery chapel"))
    expect send("pat", "ON {end}") == ["OK", warning]
  })
}

test "ON stops for a new warning when the stretch has grown" with scenarios {
  with_pat_alone(() => {
    _ = send("ana", "BYE")
    expect heard_by("pat").has("GAP oak mill chapel bakery")
    expect send("pat", "ON mill") == ["OK", "NO-GUIDE mill chapel bakery"]
  })
}

test "a warning doesn't stand for a lane that has since been promised a guide" with scenarios {
  with_pat_alone(() => {
    guide("cy", ["mill chapel"])
    guide("di")
    expect send("di", "KNOW oak mill").has("TALKING pat")
    expect heard_by("pat").has("LEG cy mill chapel")
    carrier("sam")
    expect send("sam", "WALK chapel mill").has("TALKING cy")
    expect send("pat", "ON mill") == [
      "OK",
      "ENDED di",
      "ROUTE 2",
      "GAP mill chapel",
      "LEG ana chapel bakery",
      "NO-GUIDE mill chapel",
    ]
  })
}

test "ON stops after a guided lane within the stretch that was warned of" with scenarios {
  with_server(() => {
    survey(["well bakery chapel mill"])
    carrier("pat")
    for line in ["WALK well mill", "ALONE bakery"] { _ = send("pat", line) }

    guide("bo", ["bakery chapel"])
    expect send("pat", "ON bakery").last() == "WALKING bakery chapel"
    expect send("pat", "ON chapel") == ["OK", "ENDED bo", "NO-GUIDE chapel mill"]
  })
}

test "an ON that crosses with the next guide's hanging up never sets off unwarned" with scenarios {
  with_village(() => {
    set_off("pat", "WALK bakery mill", "chapel", with_guide: "ana")
    (lines, _) =
      simulate(only: [], () => tasks.all(() => send("pat", "ON chapel"), () => send("bo", "BYE")))
    heard = lines + heard_by("pat")
    if heard.has("TALKING bo") {
      expect heard[4..] == [
        "WALKING chapel mill",
        "HUNG-UP bo",
        "ENDED bo",
        "ROUTE 1",
        "GAP chapel mill",
        "WALKING-ALONE chapel mill",
      ]
    } else {
      expect heard.last_items(3) == ["OK", "ENDED ana", "NO-GUIDE chapel mill"]
    }
  })
}

test "HELP lists ON, and it's refused as AT is" with scenarios {
  with_village(() => {
    expect send("pat", "HELP").any(line => line.starts_with("HELP ON landmark"))
    expect refusal("pat", "ON") == "bad_command"
    expect refusal("ana", "ON well") == "not_a_carrier"
    expect refusal("pat", "ON well") == "not_walking"
    _ = send("pat", "WALK well chapel")
    expect refusal("pat", "ON bakery") == "not_on_a_lane"
    _ = send("pat", "GO bakery")
    expect refusal("pat", "ON oak") == "not_this_lane"
    expect refusal("pat", "ON moon") == "not_this_lane"
    expect send("pat", "AT bakery") == ["OK", "NEXT bakery chapel"]
  })
}

// ## Held routes

// Pat and Sam have each turned round twice, because the other had the guide that they needed next.
// Each has just set off from their start for the third time.
fn with_two_going_to_and_fro(scenario: fn()) {
  with_server(() => {
    guide("ana", ["well oak", "kiln gate"])
    guide("bo", ["well elm", "barn gate"])
    guide("cy", ["oak mill", "pump barn"])
    guide("di", ["elm mill", "pump kiln"])
    for name in ["pat", "sam"] { carrier(name) }

    for (who, line, prompt) in [
      ("pat", "WALK well mill", "NEXT well oak"),
      ("sam", "WALK pump gate", "NEXT pump barn"),
      ("pat", "GO oak", "WALKING well oak"),
      ("sam", "GO barn", "WALKING pump barn"),
      ("pat", "ON oak", "WALKING oak well"),
      ("pat", "ON well", "WALKING well elm"),
      ("sam", "ON barn", "WALKING barn pump"),
      ("sam", "ON pump", "WALKING pump kiln"),
      ("pat", "ON elm", "WALKING elm well"),
      ("pat", "ON well", "WALKING well oak"),
      ("sam", "ON kiln", "WALKING kiln pump"),
      ("sam", "ON pump", "WALKING pump barn"),
    ] {
      expect send(who, line).last() == prompt
    }

    scenario()
  })
}

const held_at_the_oak: List<Text> = [
  "OK",
  "ENDED ana",
  "ROUTE 1",
  "GAP oak mill",
  "NO-GUIDE oak mill",
]

test "two carriers who each have the other's next guide both arrive" with scenarios {
  with_two_going_to_and_fro(() => {
    expect send("pat", "ON oak") == held_at_the_oak
    expect send("sam", "ON barn")
      == ["OK", "HANDOVER barn cy bo", "ENDED cy", "TALKING bo", "WALKING barn gate"]
    expect heard_by("pat") == ["ROUTE 1", "LEG cy oak mill", "TALKING cy", "NEXT oak mill"]
    expect send("sam", "ON gate").last() == "ARRIVED gate"
    _ = send("pat", "GO mill")
    expect send("pat", "ON mill").last() == "ARRIVED mill"
  })
}

test "a route is freed by a blocked lane, or a hang-up by a guide who knows one" with scenarios {
  (who, line, news): (Text, Text, List<Text>) =
    each(("di", "BLOCKED oak mill", ["BLOCKED oak mill"]), ("cy", "BYE", []))
  with_two_going_to_and_fro(() => {
    expect send("pat", "ON oak") == held_at_the_oak
    _ = send(who, line)
    expect heard_by("pat")
      == news + [
        "ROUTE 3",
        "LEG ana oak well",
        "LEG bo well elm",
        "LEG di elm mill",
        "TALKING ana",
        "NEXT oak well",
      ]
  })
}

// Pat's round begins at the well, and they've set off and gone back this many times.
fn with_pat_dithering(times: Size, scenario: fn()) {
  with_village(() => {
    guide("cy", ["mill oak"])
    guide("di", ["well pump", "pier ferry"])
    _ = send("di", "BLOCKED pier ferry")
    expect send("pat", "ROUND well oak ferry").has("LEG bo chapel mill oak")
    for _ in 0..times { go_back_to_the_well() }

    scenario()
  })
}

fn go_back_to_the_well() {
  expect send("pat", "GO bakery")[0] == "OK"
  expect send("pat", "AT well") == ["OK", "NEXT well bakery"]
}

// A shorter way opens, and Pat goes on to the bakery.
fn takes_the_short_cut() -> Bool {
  expect send("ana", "KNOW bakery oak").last() == "OK"
  _ = heard_by("pat")
  walk_to("pat", "bakery").last() == "NEXT bakery oak"
}

test "a better way is passed up from the third time at a landmark, counting the start"
    with scenarios {
  times = each(0, 1, 2, 3)
  with_pat_dithering(times, () => { expect takes_the_short_cut() == (times < 2) })
}

test "a route is looked at as usual that third time, and is then held" with scenarios {
  with_pat_dithering(1, () => {
    _ = send("pat", "GO bakery")
    _ = send("ana", "KNOW bakery mill")
    expect send("pat", "AT well").has("LEG ana well bakery mill")
    expect not takes_the_short_cut()
  })
}

test "a held route still gets the best guides for its lanes" with scenarios {
  with_pat_dithering(2, () => {
    guide("ed", ["bakery oak", "bakery chapel mill oak"])
    expect walk_to("pat", "bakery") == ["OK", "NEXT bakery chapel"]
    _ = send("ana", "KNOW chapel mill oak")
    expect walk_to("pat", "chapel")
      == ["OK", "NEXT-STOP oak", "ROUTE 1", "LEG ana chapel mill oak", "NEXT chapel mill"]
  })
}

test "only what bears on a route frees it, and then visits are counted afresh" with scenarios {
  (who, line, frees) = each(
    ("pat", "ADD pier", true),
    ("pat", "SKIP ferry", true),
    ("cy", "BYE", true),
    ("pat", "SKIP pier", false),
    ("di", "BYE", false),
    ("di", "BLOCKED well pump", false),
    ("di", "CLEAR pier ferry", false),
  )
  times_after = each(0, 1, 2)
  with_pat_dithering(2, () => {
    _ = send(who, line)
    for _ in 0..times_after { go_back_to_the_well() }

    expect takes_the_short_cut() == (frees and times_after < 2)
  })
}

test "a held route passes up a guide for another way, until the walk is begun again"
    with scenarios {
  with_server(() => {
    survey(["well bakery chapel mill"])
    carrier("pat")
    for line in ["WALK well mill", "ALONE bakery"] { _ = send("pat", line) }

    for _ in 0..2 {
      expect send("pat", "ON well") == ["OK", "WALKING-ALONE well bakery"]
    }

    guide("bo", ["well mill"])
    expect heard_by("pat") == []
    expect send("pat", "AT well") == ["OK", "NO-GUIDE well bakery chapel mill"]
    expect send("pat", "CANCEL") == ["OK"]
    expect send("pat", "WALK well mill")
      == ["OK", "ROUTE 1", "LEG bo well mill", "TALKING bo", "NEXT well mill"]
  })
}

test "crossing off a stop has visits counted afresh" with scenarios {
  with_village(() => {
    _ = send("pat", "ROUND well bakery pump oak")
    for _ in 0..2 { go_back_to_the_well() }

    for landmark in ["bakery", "well", "pump", "well"] { _ = walk_to("pat", landmark) }

    expect takes_the_short_cut()
  })
}

// ## Talk

test "words reach only whoever the speaker is talking to now" with scenarios {
  with_hillside(() => {
    expect refusal("pat", "SAY hello?") == "nobody_there"
    _ = send("pat", "WALK bakery mill")
    expect send("pat", "SAY Which way?") == ["OK"]
    expect send("ana", "SAY Up, by the blue door").last_items(2) == ["SAID pat Which way?", "OK"]
    expect heard_by("pat") == ["SAID ana Up, by the blue door"]
    expect refusal("bo", "SAY my turn?") == "nobody_there"
    expect refusal("ana", "SAY left\rNEXT bakery cliff") == "bad_text"

    _ = walk_to("pat", "chapel")
    _ = send("pat", "TELL bo And now?")
    expect heard_by("bo").last() == "SAID pat And now?"
    expect heard_by("ana").last() == "ENDED pat"
    expect refusal("ana", "SAY one more thing") == "nobody_there"
  })
}

// Ana is talking Pat along the lane, and Sam is waiting for her at its end.
fn with_sam_next_in_line(scenario: fn()) {
  with_server(() => {
    guide("ana", ["bakery chapel"])
    for name in ["pat", "sam"] { carrier(name) }

    for line in ["WALK bakery chapel", "GO chapel"] { _ = send("pat", line) }

    _ = send("sam", "WALK chapel bakery")
    expect send("ana", "SAY Mind the dog").last() == "OK"
    expect heard_by("pat") == ["SAID ana Mind the dog"]
    scenario()
  })
}

test "words for one carrier don't reach the next" with scenarios {
  line = "SAY Turn left, and the gate code is 4471"
  typed = each(0, line.size - 4)
  with_sam_next_in_line(() => {
    _ = exchange("ana", line[..typed])
    _ = send("pat", "AT chapel")
    expect heard_by("ana") == ["ENDED pat", "TALKING sam", "ASK chapel bakery"]
    expect heard_by("sam").last() == "NEXT chapel bakery"

    expect refusal("ana", line[typed..]) == "new_partner"
    expect refusal("ana", line) == "new_partner"
    expect heard_by("pat") == [] and heard_by("sam") == []
  })
}

test "words for one guide don't reach the next, but the same two can go on talking" with scenarios {
  with_server(() => {
    guide("ana", ["well bakery"])
    guide("bo", ["bakery chapel"])
    carrier("pat")
    for line in ["WALK well bakery", "GO bakery", "AT bakery", "WALK bakery well"] {
      _ = send("pat", line)
    }

    expect send("pat", "SAY Me again") == ["OK"]
    expect send("ana", "SAY Hello").last_items(2) == ["SAID pat Me again", "OK"]
    expect heard_by("pat") == ["SAID ana Hello"]

    for line in ["CANCEL", "WALK well chapel", "GO bakery", "ON bakery"] { _ = send("pat", line) }

    expect refusal("pat", "SAY Thanks, Ana") == "new_partner"
    expect heard_by("bo") == ["HANDOVER bakery ana bo", "TALKING pat", "ASK bakery chapel"]
    expect heard_by("ana").last() == "ENDED pat"
    expect refusal("ana", "SAY Bye") == "nobody_there"
    expect send("bo", "SAY Hello") == ["OK"]
    expect heard_by("pat") == ["SAID bo Hello"]
    expect send("pat", "TELL bo Hello") == ["OK"]
    expect heard_by("bo") == ["SAID pat Hello"]
  })
}

test "TELL reaches only the partner that it names, and then so does SAY" with scenarios {
  with_sam_next_in_line(() => {
    _ = send("pat", "AT chapel")
    for name in ["ana", "sam"] { _ = heard_by(name) }

    expect refusal("ana", "TELL pat 4471") == "not_them"
    expect refusal("ana", "SAY 4471") == "new_partner"
    expect send("ana", "TELL Sam Go down the steps") == ["OK"]
    expect send("ana", "SAY Then left") == ["OK"]
    expect heard_by("sam") == ["SAID ana Go down the steps", "SAID ana Then left"]
    expect send("sam", "SAY Thanks") == ["OK"]
    expect heard_by("ana") == ["SAID sam Thanks"] and heard_by("pat") == []
  })
}

test "a guide who steps in is a new partner, even after their own TELL" with scenarios {
  with_server(() => {
    for name in ["ana", "bo"] { guide(name, ["well bakery"]) }

    carrier("pat")
    set_off("pat", "WALK well bakery", "bakery", with_guide: "ana")
    close("ana")
    expect heard_by("pat").has("TALKING bo") and heard_by("bo").has("TALKING pat")

    expect refusal("pat", "SAY Hello") == "new_partner"
    expect send("bo", "TELL pat Keep left") == ["OK"]
    expect heard_by("pat") == ["SAID bo Keep left"]
    expect refusal("pat", "SAY Thanks") == "new_partner"
    expect send("pat", "tell BO à direita?") == ["OK"]
    expect heard_by("bo") == ["SAID pat à direita?"]
  })
}

test "words that cross with a change of partner reach the one that was meant, or nobody"
    with scenarios {
  line = each("SAY 4471", "TELL pat 4471")
  with_sam_next_in_line(() => {
    (to_ana, to_pat) =
      simulate(only: [], () => tasks.all(() => send("ana", line), () => send("pat", "AT chapel")))
    expect (to_ana + heard_by("ana")).has("OK") == (to_pat + heard_by("pat")).has("SAID ana 4471")
    expect heard_by("sam").last() == "NEXT chapel bakery"
  })
}

test "a partner is new after a redial, or after someone else has come between" with scenarios {
  has_redialed = each(false, true)
  with_server(() => {
    guide("ana", ["well mill"])
    for name in ["pat", "sam"] { carrier(name) }

    _ = send("pat", "WALK well mill")
    if has_redialed {
      close("pat")
      carrier("pat")
    } else {
      _ = send("pat", "CANCEL")
      for line in ["WALK well mill", "CANCEL"] { _ = send("sam", line) }
    }

    _ = send("pat", "WALK well mill")
    expect heard_by("ana").last_items(2) == ["TALKING pat", "ASK well mill"]
    expect refusal("ana", "SAY Left") == "new_partner"
    expect send("pat", "SAY Which way?") == ["OK"]
  })
}

test "HELP lists TELL, and one that makes no sense is refused" with scenarios {
  with_village(() => {
    expect send("pat", "HELP").any(line => line.starts_with("HELP TELL name"))
    expect refusal("pat", "TELL ana Hello") == "nobody_there"
    expect refusal("pat", "TELL ana") == "bad_command"
    expect refusal("pat", "TELL a_b Hello") == "bad_name"
  })
}

test "a carrier can't cut off a slow guide by talking" with scenarios {
  with_hillside(() => {
    _ = send("pat", "WALK well mill")
    var replies = List<Text>()
    for _ in 0..20 {
      replies.append(exchange("pat", "SAY {"a".repeat(1_000)}\n".repeat(40)))
    }

    expect replies.size == 800 and replies[799].starts_with("ERR slow_down")
    expect refusal("pat", "TELL ana Hello?") == "slow_down"
    expect heard_by("ana").count(line => line.starts_with("SAID"))
      == replies.count(line => line == "OK")
    expect send("pat", "SAY sorry") == ["OK"]
  })
}

// ## Silence

const cut_off: List<Text> = ["BYE you were silent for too long"]

test "a caller has a minute to begin, or to go on with a line" with scenarios {
  with_server(() => {
    guide("ana", ["well mill"])
    carrier("pat")
    _ = send("pat", "WALK well mill")
    _ = exchange("ana", "SAY Turn le")
    _ = heard_by("stranger")
    wait(55s)
    for name in ["ana", "stranger", "pat"] { expect heard_by(name) == [] }

    wait(5s)
    for name in ["ana", "stranger"] {
      reply = write_bytes(name, "", 1s)
      expect reply.bytes() == "{cut_off[0]}\n" and reply.is_closed()
    }

    expect heard_by("pat")
      == ["HUNG-UP ana", "ENDED ana", "ROUTE 1", "GAP well mill", "NO-GUIDE well mill"]
  })
}

test "a carrier may wait for a guide in silence, and then has half an hour" with scenarios {
  with_server(() => {
    survey(["well bakery mill"])
    carrier("pat")
    expect send("pat", "ROUND well bakery mill").last() == "NO-GUIDE well bakery"
    wait(45m)
    expect heard_by("pat") == []
    guide("ana")
    expect send("ana", "KNOW well bakery") == ["OK", "TALKING pat", "ASK well bakery"]
    expect heard_by("pat").last() == "NEXT well bakery"
    wait(29m + 55s)
    expect heard_by("pat") == []
    wait(5s)
    expect heard_by("pat") == cut_off and heard_by("ana") == ["ENDED pat"]
  })
}

test "the half hour starts afresh after a wait, however short" with scenarios {
  scenarios.run(relay_that_stalls, () => {
    guide("ana", ["well mill"])
    guide("bo")
    carrier("pat")
    _ = send("pat", "WALK well mill")
    wait(1m)
    for (who, line) in [("ana", "BLOCKED well mill"), ("bo", "CLEAR well mill")] {
      _ = send(who, line)
    }

    wait(31m)
    expect heard_by("pat").filter(line => line.starts_with("N") or line.starts_with("BYE"))
      == ["NO-WAY well mill", "NEXT well mill"]
    wait(1m)
    expect heard_by("pat") == cut_off
  })
}

// What Pat takes their call to be, from the lines that they've sent and heard.
data Quiet { is_waiting: Bool = false, silence: Duration = 0s }

// These lines come of one change. On a lane, a NO-WAY is followed by a prompt, and begins no wait.
fn Quiet.hear(edit self, lines: [Text]) {
  was_waiting = @is_waiting
  for line in lines {
    match line.cut(' ').0 {
      "NO-GUIDE" | "NO-WAY" => @is_waiting = true
      "TALKING" if was_waiting => @silence = 0s
      "NEXT" | "WALKING" | "WALKING-ALONE" | "TURN-BACK" => @is_waiting = false
      else => {}
    }
  }
}

const happenings: List<(Text, Text)> = [
  ("pat", "WALK well mill"),
  ("pat", "ALONE bakery"),
  ("pat", "AT well"),
  ("pat", "CANCEL"),
  ("pat", "DANCE"),
  ("ana", "KNOW well bakery"),
  ("ana", "BYE"),
  ("bo", "KNOW well bakery"),
  ("bo", "SAY Hello?"),
  ("bo", "BLOCKED bakery mill"),
  ("bo", "CLEAR bakery mill"),
]

// No sum of these is near half an hour, so the seconds that the lines take don't matter.
const pauses: List<Duration> = [0s, 0s, 7m, 14m, 28m, 35m]

test "a carrier is cut off just when they've been silent for half an hour, other than in waiting" (
  seed: u64,
) with scenarios {
  with_server(() => {
    var rng = random.new(seed), quiet = Quiet {}
    survey(["well bakery mill"])
    for name in ["ana", "bo"] { guide(name) }

    carrier("pat")
    quiet.hear(send("pat", "WALK well mill"))
    for _ in 0..20 {
      (who, line) = happenings[rng.below(happenings.size)]
      reply = send(who, line)
      if line == "BYE" {
        close(who)
        guide(who)
      }

      if who == "pat" {
        quiet = Quiet { is_waiting: quiet.is_waiting and line != "CANCEL" }
      }

      quiet.hear(if who == "pat" { reply } else { heard_by("pat") })

      pause = pauses[rng.below(pauses.size)]
      wait(pause)
      quiet.silence += pause
      if quiet.silence > 30m and not quiet.is_waiting {
        expect heard_by("pat") == cut_off
        return
      }

      expect heard_by("pat") == []
    }
  })
}

// ## Restarts

fn map_heard_by_a_new_caller() -> List<Text> {
  carrier("newcomer")
  send("newcomer", "MAP")
}

test "the map and its blocked lanes survive a power failure, and the guides don't" with scenarios {
  with_server(() => {
    guide("ana", ["well mill arch"])
    for line in ["BLOCKED well mill", "BLOCKED mill arch"] { _ = send("ana", line) }

    wait(2s)
    _ = send("ana", "CLEAR well mill")
    wait(2s)
    power_loss()
    start([])
    expect map_heard_by_a_new_caller()
      == ["OK 2", "LANE well mill unguided", "LANE mill arch blocked"]
    expect send("newcomer", "WALK well mill").last() == "NO-GUIDE well mill"
  })
}

test "a shutdown saves the last marks" with scenarios {
  with_server(() => {
    guide("ana", ["well mill"])
    send_sigterm()
    start([])
    expect map_heard_by_a_new_caller() == ["OK 1", "LANE well mill unguided"]
  })
}

test "calls go on while the disk is full, and the map is saved afterward" with scenarios {
  with_server(() => {
    set_disk_fault(:full)
    guide("ana", ["well mill"])
    wait(5s)
    carrier("pat")
    expect send("pat", "WALK well mill").last() == "NEXT well mill"

    set_disk_fault(:ok)
    wait(5s)
    power_loss()
    start([])
    expect map_heard_by_a_new_caller() == ["OK 1", "LANE well mill unguided"]
  })
}

test "whatever fails during a save, the map is as it was before or after" with scenarios {
  with_server(() => {
    guide("ana", ["well mill"])
    wait(2s)
    simulate(() => {
      _ = send("ana", "KNOW mill arch kiln")
      wait(2s)
    })

    power_loss()
    start([])
    before: List<Text> = ["LANE well mill unguided"]
    after = before + ["LANE mill arch unguided", "LANE arch kiln unguided"]
    lanes = map_heard_by_a_new_caller()
    expect lanes[1..] == before or lanes[1..] == after
  })
}
