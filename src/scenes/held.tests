// Scenes of held routes.
import server/scenarios
import ../main { with_server }
import ./steps { carrier, guide, heard_by, send, survey, walk_to, with_village }

// Pat and Sam have each turned round twice, because the other had the guide that they needed next.
// Each has just set off from their start for the third time.
fn with_two_going_to_and_fro(scenario: fn()) {
  with_server(() => {
    guide("ana", ["well oak", "kiln gate"])
    guide("bo", ["well elm", "barn gate"])
    guide("cy", ["oak mill", "pump barn"])
    guide("di", ["elm mill", "pump kiln"])
    for name in ["pat", "sam"] { carrier(name) }

    for (who, line, prompt) in [
      ("pat", "WALK well mill", "NEXT well oak"),
      ("sam", "WALK pump gate", "NEXT pump barn"),
      ("pat", "GO oak", "WALKING well oak"),
      ("sam", "GO barn", "WALKING pump barn"),
      ("pat", "ON oak", "WALKING oak well"),
      ("pat", "ON well", "WALKING well elm"),
      ("sam", "ON barn", "WALKING barn pump"),
      ("sam", "ON pump", "WALKING pump kiln"),
      ("pat", "ON elm", "WALKING elm well"),
      ("pat", "ON well", "WALKING well oak"),
      ("sam", "ON kiln", "WALKING kiln pump"),
      ("sam", "ON pump", "WALKING pump barn"),
    ] {
      expect send(who, line).last() == prompt
    }

    scenario()
  })
}

const held_at_the_oak: List<Text> = [
  "OK",
  "ENDED ana",
  "ROUTE 1",
  "GAP oak mill",
  "NO-GUIDE oak mill",
]

test "two carriers who each have the other's next guide both arrive" with scenarios {
  with_two_going_to_and_fro(() => {
    expect send("pat", "ON oak") == held_at_the_oak
    expect send("sam", "ON barn")
      == ["OK", "HANDOVER barn cy bo", "ENDED cy", "TALKING bo", "WALKING barn gate"]
    expect heard_by("pat") == ["ROUTE 1", "LEG cy oak mill", "TALKING cy", "NEXT oak mill"]
    expect send("sam", "ON gate").last() == "ARRIVED gate"
    _ = send("pat", "GO mill")
    expect send("pat", "ON mill").last() == "ARRIVED mill"
  })
}

test "a route is freed by a blocked lane, or a hang-up by a guide who knows one" with scenarios {
  (who, line, news): (Text, Text, List<Text>) =
    each(("di", "BLOCKED oak mill", ["BLOCKED oak mill"]), ("cy", "BYE", []))
  with_two_going_to_and_fro(() => {
    expect send("pat", "ON oak") == held_at_the_oak
    _ = send(who, line)
    expect heard_by("pat")
      == news + [
        "ROUTE 3",
        "LEG ana oak well",
        "LEG bo well elm",
        "LEG di elm mill",
        "TALKING ana",
        "NEXT oak well",
      ]
  })
}

// Pat's round begins at the well, and they've set off and gone back this many times.
fn with_pat_dithering(times: Size, scenario: fn()) {
  with_village(() => {
    guide("cy", ["mill oak"])
    guide("di", ["well pump", "pier ferry"])
    _ = send("di", "BLOCKED pier ferry")
    expect send("pat", "ROUND well oak ferry").has("LEG bo chapel mill oak")
    for _ in 0..times { go_back_to_the_well() }

    scenario()
  })
}

fn go_back_to_the_well() {
  expect send("pat", "GO bakery")[0] == "OK"
  expect send("pat", "AT well") == ["OK", "NEXT well bakery"]
}

// A shorter way opens, and Pat goes on to the bakery.
fn takes_the_short_cut() -> Bool {
  expect send("ana", "KNOW bakery oak").last() == "OK"
  _ = heard_by("pat")
  walk_to("pat", "bakery").last() == "NEXT bakery oak"
}

test "a better way is passed up from the third time at a landmark, counting the start"
    with scenarios {
  times = each(0, 1, 2, 3)
  with_pat_dithering(times, () => { expect takes_the_short_cut() == (times < 2) })
}

test "a route is looked at as usual that third time, and is then held" with scenarios {
  with_pat_dithering(1, () => {
    _ = send("pat", "GO bakery")
    _ = send("ana", "KNOW bakery mill")
    expect send("pat", "AT well").has("LEG ana well bakery mill")
    expect not takes_the_short_cut()
  })
}

test "a held route still gets the best guides for its lanes" with scenarios {
  with_pat_dithering(2, () => {
    guide("ed", ["bakery oak", "bakery chapel mill oak"])
    expect walk_to("pat", "bakery") == ["OK", "NEXT bakery chapel"]
    _ = send("ana", "KNOW chapel mill oak")
    expect walk_to("pat", "chapel")
      == ["OK", "NEXT-STOP oak", "ROUTE 1", "LEG ana chapel mill oak", "NEXT chapel mill"]
  })
}

test "only what bears on a route frees it, and then visits are counted afresh" with scenarios {
  (who, line, frees) = each(
    ("pat", "ADD pier", true),
    ("pat", "SKIP ferry", true),
    ("cy", "BYE", true),
    ("pat", "SKIP pier", false),
    ("di", "BYE", false),
    ("di", "BLOCKED well pump", false),
    ("di", "CLEAR pier ferry", false),
  )
  times_after = each(0, 1, 2)
  with_pat_dithering(2, () => {
    _ = send(who, line)
    for _ in 0..times_after { go_back_to_the_well() }

    expect takes_the_short_cut() == (frees and times_after < 2)
  })
}

test "a held route passes up a guide for another way, until the walk is begun again"
    with scenarios {
  with_server(() => {
    survey(["well bakery chapel mill"])
    carrier("pat")
    for line in ["WALK well mill", "ALONE bakery"] { _ = send("pat", line) }

    for _ in 0..2 {
      expect send("pat", "ON well") == ["OK", "WALKING-ALONE well bakery"]
    }

    guide("bo", ["well mill"])
    expect heard_by("pat") == []
    expect send("pat", "AT well") == ["OK", "NO-GUIDE well bakery chapel mill"]
    expect send("pat", "CANCEL") == ["OK"]
    expect send("pat", "WALK well mill")
      == ["OK", "ROUTE 1", "LEG bo well mill", "TALKING bo", "NEXT well mill"]
  })
}

test "crossing off a stop has visits counted afresh" with scenarios {
  with_village(() => {
    _ = send("pat", "ROUND well bakery pump oak")
    for _ in 0..2 { go_back_to_the_well() }

    for landmark in ["bakery", "well", "pump", "well"] { _ = walk_to("pat", landmark) }

    expect takes_the_short_cut()
  })
}
