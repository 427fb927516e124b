// Scenes of carriers who wait, while the guides on their routes take other calls.
import server/scenarios
import ../main { with_server }
import ./steps { carrier, guide, heard_by, refusal, send, survey }

const by_the_gate: List<Text> = [
  "ROUTE 2",
  "GAP well gate",
  "LEG ana gate arch mill",
  "NO-GUIDE well gate",
]

const by_the_pump: List<Text> = [
  "ROUTE 2",
  "GAP well pump",
  "LEG bo pump oak shop mill",
  "NO-GUIDE well pump",
]

// Pat waits at the well, a lane short of Ana. Sam has yet to begin a walk.
fn with_pat_waiting(scenario: fn()) {
  with_server(() => {
    survey(["gate well pump"])
    guide("ana", ["gate arch mill"])
    for name in ["pat", "sam"] { carrier(name) }

    expect send("pat", "WALK well mill") == ["OK"] + by_the_gate
    scenario()
  })
}

test "a waiting carrier's route changes when a guide on it takes another call" with scenarios {
  with_pat_waiting(() => {
    guide("bo", ["pump oak shop mill"])
    expect send("sam", "WALK gate arch").has("TALKING ana")
    expect heard_by("pat") == by_the_pump
    expect refusal("pat", "ALONE gate") == "not_next"
    _ = send("sam", "CANCEL")
    expect heard_by("pat") == by_the_gate
  })
}

test "a waiting carrier is warned of the longer stretch if there's no other guide" with scenarios {
  with_pat_waiting(() => {
    _ = send("sam", "WALK gate arch")
    expect heard_by("pat") == ["ROUTE 1", "GAP well gate arch mill", "NO-GUIDE well gate arch mill"]
  })
}

test "a waiting carrier whose new route begins with a guide is put through" with scenarios {
  with_pat_waiting(() => {
    survey(["pump oak mill"])
    guide("cy", ["well pump"])
    _ = send("sam", "WALK gate arch")
    expect heard_by("pat")
      == ["ROUTE 2", "LEG cy well pump", "GAP pump oak mill", "TALKING cy", "NEXT well pump"]
    expect heard_by("cy") == ["TALKING pat", "ASK well pump"]
  })
}

test "a carrier hears nothing if the guide isn't on their route, or they've set off"
    with scenarios {
  with_pat_waiting(() => {
    guide("bo", ["pump oak shop mill"])
    expect send("sam", "WALK oak shop").has("TALKING bo")
    expect heard_by("pat") == []
    expect send("pat", "ALONE gate") == ["OK", "WALKING-ALONE well gate"]
    carrier("tim")
    expect send("tim", "WALK gate arch").has("TALKING ana")
    expect heard_by("pat") == []
  })
}

// Ana also knows the way from the pier, which nobody needs but Sam.
test "a waiting carrier is told whatever the reason that the guide is taken" with scenarios {
  lines: List<Text> = each(
    ["sam WALK quay ferry", "sam GO pier", "sam AT pier"],
    ["sam WALK dock ferry", "sam ALONE pier", "sam AT pier"],
    ["sam WALK quay pier", "sam GO pier", "ana KNOW quay pier", "di BYE"],
    ["sam WALK quay pier", "ana KNOW quay ferry", "di BLOCKED quay pier"],
    ["sam WALK dock pier", "ana KNOW dock pier"],
    ["di BLOCKED pier ferry", "sam WALK pier ferry", "di CLEAR pier ferry"],
  )

  with_pat_waiting(() => {
    survey(["dock pier"])
    guide("bo", ["pump oak shop mill"])
    guide("di", ["quay pier"])
    _ = send("ana", "KNOW pier ferry")
    for line in lines {
      expect heard_by("pat") == []
      (who, command) = line.cut(' ')
      _ = send(who, command else panic("a line has a command"))
    }

    expect heard_by("pat") == by_the_pump
  })
}

test "of waiting carriers who lose the same guide, the first is put through" with scenarios {
  with_pat_waiting(() => {
    survey(["pump oak mill"])
    guide("cy", ["well pump"])
    carrier("tim")
    expect send("tim", "WALK well mill") == ["OK"] + by_the_gate
    _ = send("sam", "WALK gate arch")
    expect heard_by("cy") == ["TALKING pat", "ASK well pump"]
    expect heard_by("tim") == ["ROUTE 1", "GAP well gate arch mill", "NO-GUIDE well gate arch mill"]
  })
}

test "a waiting carrier hears nothing of a guide who goes straight to another call" with scenarios {
  way_as_good = each("KNOW well pump oak", "KNOW pump oak mill")
  with_server(() => {
    survey(["gate well pump oak mill"])
    guide("ana", ["gate mill", "pier ferry"])
    guide("bo")
    guide("cy", ["gate arch mill"])
    for name in ["sam", "pat", "tim"] { carrier(name) }

    expect send("sam", "WALK pier ferry").has("TALKING ana")
    expect send("pat", "WALK well mill").has("LEG cy gate arch mill")
    _ = send("bo", way_as_good)
    _ = send("tim", "WALK pier ferry")

    // Ana would give Pat a shorter route.
    _ = send("sam", "CANCEL")
    expect heard_by("tim").has("TALKING ana")
    expect heard_by("pat") == []
  })
}

test "a waiting carrier hears nothing of a guide who's taken and let go in one change"
    with scenarios {
  with_pat_waiting(() => {
    survey(["square school", "pier dock"])
    _ = send("ana", "KNOW square kiln")
    guide("bo", ["square stairs school", "quay dock"])
    guide("cy", ["kiln school", "pier quay"])
    expect send("sam", "WALK square school").has("TALKING bo")
    _ = send("bo", "KNOW pump oak mill")
    carrier("tim")
    expect send("tim", "WALK pier dock").last() == "NO-GUIDE pier dock"

    // Sam would go with Ana and then Cy, until Bo's coming free puts Tim through to Cy.
    expect send("sam", "BLOCKED stairs school").last() == "NO-GUIDE square school"
    expect heard_by("tim").has("TALKING cy")
    expect heard_by("pat") == []
  })
}

test "a freed guide isn't kept for a carrier whose best route needs them further on"
    with scenarios {
  with_server(() => {
    survey(["pump well gate arch mill"])
    guide("ana", ["pier ferry", "well gate", "pump oak shop mill"])
    for name in ["sam", "pat", "tim"] { carrier(name) }

    expect send("sam", "WALK pier ferry").has("TALKING ana")
    expect send("pat", "WALK well mill").last() == "NO-GUIDE well gate arch mill"
    _ = send("tim", "WALK pier ferry")
    _ = send("sam", "CANCEL")
    expect heard_by("tim").has("TALKING ana")
    expect heard_by("pat") == []
  })
}

// Each of these carriers waits a lane short of one guide. If that guide is taken, they're put
// through to the next, on whom the carrier before them is counting. Any guide knows the way to the
// school.
fn line_up_carriers(count: Size) {
  for n in 0..=count {
    guide("g{n}", ["gate{n} arch{n} mill{n}", "well{n - 1} pump{n - 1}", "square school"])
  }

  for n in reverse 0..count {
    survey(["gate{n} well{n}", "pump{n} oak{n} mill{n}"])
    carrier("c{n}")
    expect send("c{n}", "WALK well{n} mill{n}").has("LEG g{n} gate{n} arch{n} mill{n}")
  }
}

test "new routes that take guides in their turn are followed up" with scenarios {
  with_server(() => {
    line_up_carriers(4)
    carrier("sam")
    _ = send("sam", "WALK gate0 mill0")
    for n in 0..4 { expect heard_by("c{n}").has("TALKING g{n + 1}") }
  })
}

test "when there are too many to follow up, no route names a busy guide" with scenarios {
  with_server(() => {
    survey(["home square school"])
    carrier("pat")
    _ = send("pat", "WALK home school")
    line_up_carriers(4)
    expect heard_by("pat").has("LEG g0 square school")

    // Each guide who's taken costs Pat a new route too, so the searches run out.
    carrier("sam")
    _ = send("sam", "WALK gate0 mill0")
    expect heard_by("pat") == ["ROUTE 1", "GAP home square school", "NO-GUIDE home square school"]
    for n in 0..4 { expect heard_by("c{n}").has("TALKING g{n + 1}") }

    // It's put right the next time that routes are looked at.
    guide("ana", ["square school"])
    expect heard_by("pat").has("LEG ana square school")
  })
}
