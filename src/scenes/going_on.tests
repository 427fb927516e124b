// Scenes of carriers who go straight on, by ON.
import tasks
import server/scenarios
import ../main { with_server }
import ./steps { carrier, guide, heard_by, refusal, send, set_off, survey, with_village }

test "ON takes a carrier from lane to lane and guide to guide, with one prompt" with scenarios {
  with_village(() => {
    set_off("pat", "WALK well oak", "bakery", with_guide: "ana")
    expect send("pat", "ON bakery") == ["OK", "WALKING bakery chapel"]
    expect heard_by("ana") == ["ASK bakery chapel"]
    expect send("pat", "ON chapel")
      == ["OK", "HANDOVER chapel ana bo", "ENDED ana", "TALKING bo", "WALKING chapel mill"]
    expect heard_by("ana") == ["HANDOVER chapel ana bo", "ENDED pat"]
    expect heard_by("bo") == ["HANDOVER chapel ana bo", "TALKING pat", "ASK chapel mill"]
    expect send("pat", "ON mill") == ["OK", "WALKING mill oak"]
    expect send("pat", "ON oak") == ["OK", "ENDED bo", "ARRIVED oak"]
  })
}

test "ON crosses off a stop, and mixes with AT and GO" with scenarios {
  with_village(() => {
    set_off("pat", "ROUND well bakery mill", "bakery", with_guide: "ana")
    expect send("pat", "ON bakery") == [
      "OK",
      "STOP bakery 1",
      "NEXT-STOP mill",
      "ROUTE 2",
      "LEG ana bakery chapel",
      "LEG bo chapel mill",
      "WALKING bakery chapel",
    ]
    expect send("pat", "AT chapel")
      == ["OK", "HANDOVER chapel ana bo", "ENDED ana", "TALKING bo", "NEXT chapel mill"]
    _ = send("pat", "GO mill")
    expect send("pat", "ON mill") == ["OK", "STOP mill 0", "ENDED bo", "ARRIVED mill"]
  })
}

test "ON may go back along the same lane, from either end" with scenarios {
  with_village(() => {
    set_off("pat", "ROUND well bakery pump", "bakery", with_guide: "ana")
    expect send("pat", "ON bakery") == [
      "OK",
      "STOP bakery 1",
      "NEXT-STOP pump",
      "ROUTE 1",
      "LEG ana bakery well pump",
      "WALKING bakery well",
    ]
    expect heard_by("ana") == ["ASK bakery well"]
    expect refusal("pat", "GO well") == "on_a_lane"

    // This leaves the walk just as it was, and is still prompted.
    expect send("pat", "ON bakery") == ["OK", "WALKING bakery well"]
    expect heard_by("ana") == []
  })
}

test "a carrier who's turned back goes on from the end that they left" with scenarios {
  with_village(() => {
    guide("cy", ["well steps bakery"])
    set_off("pat", "WALK well bakery", "bakery", with_guide: "ana")
    expect send("pat", "BLOCKED well bakery").last() == "TURN-BACK bakery well"
    expect send("pat", "ON well")
      == ["OK", "HANDOVER well ana cy", "ENDED ana", "TALKING cy", "WALKING well steps"]
  })
}

test "with no way, ON is an AT, and isn't remembered" with scenarios {
  with_village(() => {
    _ = send("bo", "BLOCKED mill oak")
    set_off("pat", "ROUND well bakery oak", "bakery", with_guide: "ana")
    expect send("pat", "ON bakery") == ["OK", "STOP bakery 1", "ENDED ana", "NO-WAY bakery oak"]
    _ = send("bo", "CLEAR mill oak")
    expect heard_by("pat") == [
      "NEXT-STOP oak",
      "ROUTE 2",
      "LEG ana bakery chapel",
      "LEG bo chapel mill oak",
      "TALKING ana",
      "NEXT bakery chapel",
    ]
  })
}

// Bo has hung up, and Pat has set off alone from the oak, warned of the stretch to the chapel.
fn with_pat_alone(scenario: fn()) {
  with_village(() => {
    _ = send("bo", "BYE")
    expect send("pat", "WALK oak bakery") == [
      "OK",
      "ROUTE 2",
      "GAP oak mill chapel",
      "LEG ana chapel bakery",
      "NO-GUIDE oak mill chapel",
    ]
    expect send("pat", "ALONE mill") == ["OK", "WALKING-ALONE oak mill"]
    scenario()
  })
}

test "ON goes on alone along a stretch that the carrier was warned of" with scenarios {
  with_pat_alone(() => {
    expect send("pat", "ON mill") == ["OK", "WALKING-ALONE mill chapel"]
    expect send("pat", "ON chapel") == ["OK", "TALKING ana", "WALKING chapel bakery"]
  })
}

test "the warning still stands on going back, or when the stretch has shrunk" with scenarios {
  with_pat_alone(() => {
    expect send("pat", "ON oak") == ["OK", "WALKING-ALONE oak mill"]
    guide("cy", ["mill chapel"])
    expect send("pat", "ON oak") == [
      "OK",
      "ROUTE 3",
      "GAP oak mill",
      "LEG cy mill chapel",
      "LEG ana chapel bakery",
      "WALKING-ALONE oak mill",
    ]
  })
}

test "ON stops for the warning where a stretch begins" with scenarios {
  with_village(() => {
    _ = send("bo", "BYE")
    set_off("pat", "WALK bakery oak", "chapel", with_guide: "ana")
    expect send("pat", "ON chapel") == ["OK", "ENDED ana", "NO-GUIDE chapel mill oak"]
    expect refusal("pat", "ON mill") == "not_on_a_lane"
    expect send("pat", "ALONE mill") == ["OK", "WALKING-ALONE chapel mill"]
  })
}

test "ON stops for the warning when the next guide has taken another call" with scenarios {
  with_village(() => {
    set_off("pat", "WALK bakery mill", "chapel", with_guide: "ana")
    carrier("sam")
    expect send("sam", "WALK oak mill").has("TALKING bo")
    expect send("pat", "ON chapel")
      == ["OK", "ENDED ana", "ROUTE 1", "GAP chapel mill", "NO-GUIDE chapel mill"]
  })
}

test "a carrier who lost their guide on a lane is warned at either end of it" with scenarios {
  with_village(() => {
    set_off("pat", "WALK well chapel", "bakery", with_guide: "ana")
    _ = send("ana", "BYE")
    expect heard_by("pat").last() == "WALKING-ALONE well bakery"
    (end, warning) =
      each(("bakery", "NO-GUIDE bakery chapel"), ("well", "NO-GUIDE well bakery chapel"))
    expect send("pat", "ON {end}") == ["OK", warning]
  })
}

test "ON stops for a new warning when the stretch has grown" with scenarios {
  with_pat_alone(() => {
    _ = send("ana", "BYE")
    expect heard_by("pat").has("GAP oak mill chapel bakery")
    expect send("pat", "ON mill") == ["OK", "NO-GUIDE mill chapel bakery"]
  })
}

test "a warning doesn't stand for a lane that has since been promised a guide" with scenarios {
  with_pat_alone(() => {
    guide("cy", ["mill chapel"])
    guide("di")
    expect send("di", "KNOW oak mill").has("TALKING pat")
    expect heard_by("pat").has("LEG cy mill chapel")
    carrier("sam")
    expect send("sam", "WALK chapel mill").has("TALKING cy")
    expect send("pat", "ON mill") == [
      "OK",
      "ENDED di",
      "ROUTE 2",
      "GAP mill chapel",
      "LEG ana chapel bakery",
      "NO-GUIDE mill chapel",
    ]
  })
}

test "ON stops after a guided lane within the stretch that was warned of" with scenarios {
  with_server(() => {
    survey(["well bakery chapel mill"])
    carrier("pat")
    for line in ["WALK well mill", "ALONE bakery"] { _ = send("pat", line) }

    guide("bo", ["bakery chapel"])
    expect send("pat", "ON bakery").last() == "WALKING bakery chapel"
    expect send("pat", "ON chapel") == ["OK", "ENDED bo", "NO-GUIDE chapel mill"]
  })
}

test "an ON that crosses with the next guide's hanging up never sets off unwarned" with scenarios {
  with_village(() => {
    set_off("pat", "WALK bakery mill", "chapel", with_guide: "ana")
    (lines, _) =
      simulate(only: [], () => tasks.all(() => send("pat", "ON chapel"), () => send("bo", "BYE")))
    heard = lines + heard_by("pat")
    if heard.has("TALKING bo") {
      expect heard[4..] == [
        "WALKING chapel mill",
        "HUNG-UP bo",
        "ENDED bo",
        "ROUTE 1",
        "GAP chapel mill",
        "WALKING-ALONE chapel mill",
      ]
    } else {
      expect heard.last_items(3) == ["OK", "ENDED ana", "NO-GUIDE chapel mill"]
    }
  })
}

test "HELP lists ON, and it's refused as AT is" with scenarios {
  with_village(() => {
    expect send("pat", "HELP").any(line => line.starts_with("HELP ON landmark"))
    expect refusal("pat", "ON") == "bad_command"
    expect refusal("ana", "ON well") == "not_a_carrier"
    expect refusal("pat", "ON well") == "not_walking"
    _ = send("pat", "WALK well chapel")
    expect refusal("pat", "ON bakery") == "not_on_a_lane"
    _ = send("pat", "GO bakery")
    expect refusal("pat", "ON oak") == "not_this_lane"
    expect refusal("pat", "ON moon") == "not_this_lane"
    expect send("pat", "AT bakery") == ["OK", "NEXT bakery chapel"]
  })
}
