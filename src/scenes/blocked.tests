// Scenes of blocked lanes.
import server/scenarios { close }
import ../main { with_server }
import ./steps { carrier, guide, heard_by, refusal, send, set_off, with_hillside }

test "a carrier who meets a blocked stairway is talked back, and taken round it" with scenarios {
  with_hillside(() => {
    guide("di", ["bakery arch mill"])
    _ = send("pat", "WALK bakery chapel")
    _ = send("pat", "GO chapel")
    expect send("pat", "BLOCKED chapel bakery") == [
      "OK",
      "BLOCKED bakery chapel",
      "ROUTE 3",
      "LEG ana chapel bakery",
      "LEG di bakery arch mill",
      "LEG bo mill chapel",
      "TURN-BACK chapel bakery",
    ]
    expect heard_by("ana").last() == "ASK chapel bakery"
    expect send("pat", "BLOCKED chapel bakery") == ["OK"]
    expect send("pat", "AT bakery")
      == ["OK", "HANDOVER bakery ana di", "ENDED ana", "TALKING di", "NEXT bakery arch"]
  })
}

test "a guide who's freed by a blocked lane goes to the carrier who waited first" with scenarios {
  with_server(() => {
    guide("ana", ["mill well bakery chapel"])
    guide("bo", ["well arch kiln chapel"])
    for name in ["pat", "sam", "tam"] { carrier(name) }

    expect send("pat", "WALK well chapel").has("TALKING ana")
    expect send("sam", "WALK well mill").last() == "NO-GUIDE well mill"
    expect send("tam", "WALK bakery chapel").last() == "NO-GUIDE bakery chapel"
    _ = send("tam", "BLOCKED bakery chapel")
    expect heard_by("ana").last_items(3) == ["ENDED pat", "TALKING sam", "ASK well mill"]
  })
}

test "a new route can use a guide who's freed by the same blocked lane" with scenarios {
  is_sam_first = each(false, true)
  has_sam_set_off = each(false, true)
  with_server(() => {
    guide("ana", ["well chapel mill", "kiln arch school"])
    guide("bo", ["tank kiln mill chapel school"])
    for name in ["pat", "sam"] { carrier(name) }

    if is_sam_first { _ = send("sam", "WALK tank school") }
    expect send("pat", "WALK well mill").has("LEG ana well chapel mill")
    if not is_sam_first { _ = send("sam", "WALK tank school") }
    if has_sam_set_off { _ = send("sam", "GO kiln") }

    guide("cy", ["well mill"])
    expect send("pat", "BLOCKED chapel mill").has("HANDOVER well ana cy")
    expect heard_by("sam").has("LEG ana kiln arch school")
  })
}

test "a blocked lane is shut to every carrier until it's reported clear" with scenarios {
  with_hillside(() => {
    carrier("sam")
    _ = send("pat", "WALK well mill")
    expect refusal("sam", "BLOCKED well mill") == "no_such_lane"
    expect send("sam", "BLOCKED well bakery") == ["OK"]
    expect heard_by("pat") == ["BLOCKED well bakery", "ENDED ana", "NO-WAY well mill"]
    expect refusal("pat", "ALONE bakery") == "not_next"
    expect send("sam", "WALK bakery well") == ["OK", "NO-WAY bakery well"]

    // Knowing a lane isn't news that it's open.
    expect send("bo", "KNOW well bakery") == ["OK"]
    expect send("bo", "MAP").has("LANE well bakery blocked")

    _ = send("bo", "CLEAR bakery well")
    expect heard_by("pat").last() == "NEXT well bakery"
    expect heard_by("sam").last() == "NEXT bakery well"
  })
}

test "a carrier who is already on the lane is told, and keeps the guide" with scenarios {
  with_hillside(() => {
    _ = send("pat", "WALK well mill")
    _ = send("pat", "GO bakery")
    _ = send("bo", "BLOCKED well bakery")
    expect heard_by("pat") == ["BLOCKED well bakery"]
    _ = send("bo", "BLOCKED chapel mill")
    expect heard_by("pat") == ["BLOCKED chapel mill", "NO-WAY bakery mill", "WALKING well bakery"]
    _ = send("bo", "CLEAR chapel mill")
    expect heard_by("pat")
      == ["ROUTE 2", "LEG ana well bakery chapel", "LEG bo chapel mill", "WALKING well bakery"]
  })
}

test "a carrier who goes back early hears the shorter route" with scenarios {
  with_hillside(() => {
    guide("di", ["well mill"])
    _ = send("bo", "BLOCKED well mill")
    _ = send("pat", "WALK well chapel")
    _ = send("pat", "GO bakery")
    _ = send("bo", "CLEAR well mill")
    expect send("pat", "BLOCKED bakery chapel").has("LEG ana well bakery well")
    expect send("pat", "AT well").has("ROUTE 2")
  })
}

// Pat has set off for the bakery with Ana, who also knows the way by the pump. Bo knows no lane.
fn with_pat_on_the_stairs(scenario: fn()) {
  with_server(() => {
    guide("ana", ["well bakery mill", "well pump oak mill"])
    guide("bo")
    carrier("pat")
    _ = send("pat", "WALK well mill")
    expect send("pat", "GO bakery") == ["OK", "WALKING well bakery"]
    _ = heard_by("ana")
    scenario()
  })
}

test "a carrier whose route has a lane both ways is told once that it's blocked" with scenarios {
  with_pat_on_the_stairs(() => {
    _ = send("bo", "BLOCKED bakery mill")
    expect heard_by("pat").has("LEG ana well bakery well pump oak mill")
    _ = send("bo", "BLOCKED well bakery")
    expect heard_by("pat").filter(line => line.starts_with("BLOCKED")) == ["BLOCKED well bakery"]
  })
}

const back_to_the_well: List<Text> = [
  "ROUTE 1",
  "LEG ana bakery well pump oak mill",
  "TURN-BACK bakery well",
]

test "a report from a carrier's own guide turns them back, once" with scenarios {
  with_pat_on_the_stairs(() => {
    expect send("ana", "BLOCKED well bakery") == ["OK", "BLOCKED well bakery", "ASK bakery well"]
    expect heard_by("pat") == ["BLOCKED well bakery"] + back_to_the_well
    expect send("pat", "BLOCKED well bakery") == ["OK"]
  })
}

test "a carrier on a blocked lane is turned back when the only way is behind them" with scenarios {
  (first, second) = each(("well bakery", "bakery mill"), ("bakery mill", "well bakery"))
  with_pat_on_the_stairs(() => {
    _ = send("bo", "BLOCKED {first}")
    news = heard_by("pat")
    if first == "well bakery" { expect news == ["BLOCKED well bakery"] }

    _ = send("bo", "BLOCKED {second}")
    expect heard_by("pat") == ["BLOCKED {second}"] + back_to_the_well
    expect heard_by("ana") == ["BLOCKED well bakery", "ASK bakery well"]
    expect send("pat", "AT well") == ["OK", "NEXT well pump"]
  })
}

test "a carrier with no way from either end is turned back when one opens behind" with scenarios {
  (line, route): (Text, List<Text>) = each(
    ("CLEAR oak mill", ["ROUTE 1", "LEG ana bakery well pump oak mill"]),
    ("KNOW well mill", ["ROUTE 2", "LEG ana bakery well", "LEG bo well mill"]),
  )

  with_pat_on_the_stairs(() => {
    for lane in ["oak mill", "bakery mill", "well bakery"] { _ = send("bo", "BLOCKED {lane}") }

    expect heard_by("pat")
      == ["BLOCKED bakery mill", "NO-WAY bakery mill", "WALKING well bakery", "BLOCKED well bakery"]
    _ = send("bo", line)
    expect heard_by("pat") == route + ["TURN-BACK bakery well"]

    // Pat was past the obstacle.
    expect send("pat", "AT bakery") == ["OK", "ENDED ana", "NO-WAY bakery mill"]
  })
}

test "a lane that's cleared and blocked again is announced again" with scenarios {
  with_server(() => {
    guide("ana", ["well bakery chapel", "bakery steps chapel"])
    guide("cy")
    carrier("pat")
    set_off("pat", "WALK well chapel", "bakery", with_guide: "ana")
    expect send("cy", "BLOCKED bakery chapel") == ["OK"]
    expect heard_by("pat") == [
      "BLOCKED bakery chapel",
      "ROUTE 1",
      "LEG ana well bakery steps chapel",
      "WALKING well bakery",
    ]
    expect heard_by("ana") == []

    told: List<Text> = ["BLOCKED well bakery"]
    for line in ["BLOCKED well bakery", "CLEAR well bakery", "BLOCKED bakery well"] {
      expect send("cy", line) == ["OK"]
      for name in ["pat", "ana"] {
        expect heard_by(name) == if line.starts_with("CLEAR") { [] } else { told }
      }
    }
  })
}

test "a carrier stays turned back when the lane is cleared, but may take either end"
    with scenarios {
  with_server(() => {
    guide("ana", ["well bakery chapel"])
    carrier("pat")
    set_off("pat", "WALK well chapel", "bakery", with_guide: "ana")
    expect send("pat", "BLOCKED well bakery").last() == "TURN-BACK bakery well"
    _ = heard_by("ana")

    expect send("pat", "CLEAR well bakery")
      == ["OK", "ROUTE 1", "LEG ana bakery well bakery chapel", "TURN-BACK bakery well"]
    expect heard_by("ana") == []
    expect send("pat", "ON bakery")
      == ["OK", "ROUTE 1", "LEG ana bakery chapel", "WALKING bakery chapel"]
    expect heard_by("ana") == ["ASK bakery chapel"]
  })
}

// Pat has set off for the bakery with Ana. Bo knows that lane too, and Cy knows none.
fn with_bo_to_spare(scenario: fn()) {
  with_server(() => {
    guide("ana", ["well bakery chapel"])
    guide("bo", ["well bakery"])
    guide("cy")
    carrier("pat")
    set_off("pat", "WALK well chapel", "bakery", with_guide: "ana")
    scenario()
  })
}

test "a guide is told once that the lane underfoot is blocked, and so is one who steps in"
    with scenarios {
  with_bo_to_spare(() => {
    expect send("cy", "BLOCKED bakery well") == ["OK"]
    for name in ["pat", "ana"] { expect heard_by(name) == ["BLOCKED well bakery"] }

    expect send("cy", "BLOCKED bakery well") == ["OK"]
    for name in ["pat", "ana", "bo"] { expect heard_by(name) == [] }

    close("ana")
    expect heard_by("bo") == ["TALKING pat", "BLOCKED well bakery", "ASK well bakery"]
  })
}

test "a guide hears of a blocked lane the way that the carrier set off, and then the way back"
    with scenarios {
  is_pat_reporting = each(true, false)
  with_bo_to_spare(() => {
    to_pat: List<Text> = ["BLOCKED well bakery", "NO-WAY well chapel", "TURN-BACK bakery well"]
    to_ana: List<Text> = ["BLOCKED well bakery", "ASK bakery well"]
    if is_pat_reporting {
      expect send("pat", "BLOCKED well bakery") == ["OK"] + to_pat and heard_by("ana") == to_ana
    } else {
      expect send("ana", "BLOCKED well bakery") == ["OK"] + to_ana and heard_by("pat") == to_pat
    }

    close("ana")
    expect heard_by("bo") == ["TALKING pat", "BLOCKED well bakery", "ASK bakery well"]
  })
}
