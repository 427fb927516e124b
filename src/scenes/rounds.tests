// Scenes of rounds, and of changes to their stops.
import server/scenarios { close }
import ../main { with_server }
import ./steps { carrier, guide, heard_by, long_path, refusal, send, walk_to, with_village }

test "a round takes the best stop each time, and keeps its guide past one" with scenarios {
  with_village(() => {
    expect send("pat", "ROUND well oak chapel bakery") == [
      "OK",
      "NEXT-STOP bakery",
      "ROUTE 1",
      "LEG ana well bakery",
      "TALKING ana",
      "NEXT well bakery",
    ]
    expect heard_by("ana") == ["TALKING pat", "ASK well bakery"]
    expect walk_to("pat", "bakery") == [
      "OK",
      "STOP bakery 2",
      "NEXT-STOP chapel",
      "ROUTE 1",
      "LEG ana bakery chapel",
      "NEXT bakery chapel",
    ]
    expect heard_by("ana") == ["ASK bakery chapel"]
    expect walk_to("pat", "chapel") == [
      "OK",
      "STOP chapel 1",
      "HANDOVER chapel ana bo",
      "ENDED ana",
      "NEXT-STOP oak",
      "ROUTE 1",
      "LEG bo chapel mill oak",
      "TALKING bo",
      "NEXT chapel mill",
    ]
    expect walk_to("pat", "mill") == ["OK", "NEXT mill oak"]
    expect walk_to("pat", "oak") == ["OK", "STOP oak 0", "ENDED bo", "ARRIVED oak"]
  })
}

test "a stop that's named twice counts once, and a tie goes to the first" with scenarios {
  with_village(() => {
    expect send("pat", "ROUND well pump bakery pump")[1] == "NEXT-STOP pump"
    expect send("pat", "STOPS") == ["OK", "LEFT pump bakery"]
    _ = send("pat", "CANCEL")
    expect send("pat", "ROUND well bakery pump")[1] == "NEXT-STOP bakery"
    _ = send("pat", "CANCEL")

    // The mill is as near as the pump, but it needs a change of guide.
    expect send("pat", "ROUND bakery mill pump")[1] == "NEXT-STOP pump"
  })
}

test "a hang-up can change the next stop" with scenarios {
  with_village(() => {
    expect send("pat", "ROUND chapel well mill")[1..4]
      == ["NEXT-STOP mill", "ROUTE 1", "LEG bo chapel mill"]
    close("bo")
    expect heard_by("pat") == [
      "HUNG-UP bo",
      "ENDED bo",
      "NEXT-STOP well",
      "ROUTE 1",
      "LEG ana chapel bakery well",
      "TALKING ana",
      "NEXT chapel bakery",
    ]
    _ = walk_to("pat", "bakery")
    expect walk_to("pat", "well") == [
      "OK",
      "STOP well 1",
      "NEXT-STOP mill",
      "ROUTE 2",
      "LEG ana well bakery chapel",
      "GAP chapel mill",
      "NEXT well bakery",
    ]
  })
}

test "a guide who comes free can change the next stop" with scenarios {
  with_village(() => {
    carrier("sam")
    carrier("tim")
    expect send("sam", "WALK mill oak").has("TALKING bo")
    expect send("tim", "WALK well pump").has("TALKING ana")
    expect send("pat", "ROUND chapel well mill")
      == ["OK", "NEXT-STOP mill", "ROUTE 1", "GAP chapel mill", "NO-GUIDE chapel mill"]
    expect refusal("pat", "GO mill") == "no_guide"
    expect send("tim", "CANCEL") == ["OK", "ENDED ana"]
    expect heard_by("pat") == [
      "NEXT-STOP well",
      "ROUTE 1",
      "LEG ana chapel bakery well",
      "TALKING ana",
      "NEXT chapel bakery",
    ]
  })
}

test "a stop with no way stays on the round, and CANCEL says what's left" with scenarios {
  with_village(() => {
    for line in ["BLOCKED mill oak", "BLOCKED well pump"] { _ = send("bo", line) }

    _ = send("pat", "ROUND well oak pump bakery")
    expect walk_to("pat", "bakery") == ["OK", "STOP bakery 2", "ENDED ana", "NO-WAY bakery oak"]
    _ = send("bo", "CLEAR well pump")
    expect heard_by("pat") == [
      "NEXT-STOP pump",
      "ROUTE 1",
      "LEG ana bakery well pump",
      "TALKING ana",
      "NEXT bakery well",
    ]
    expect send("pat", "CANCEL") == ["OK", "LEFT oak pump", "ENDED ana"]
  })
}

test "a round ends with its call" with scenarios {
  with_village(() => {
    _ = send("pat", "ROUND well oak pump")
    expect send("pat", "BYE") == ["OK", "ENDED ana"]
    expect send("another-phone", "CARRIER pat").last() == "OK carrier pat"
    expect refusal("another-phone", "STOPS") == "not_walking"
  })
}

test "a round keeps its route when an earlier stop only ties, even on going back" with scenarios {
  with_village(() => {
    _ = send("bo", "BLOCKED well pump")
    expect send("pat", "ROUND well pump bakery")[1] == "NEXT-STOP bakery"
    _ = send("bo", "CLEAR well pump")
    expect send("pat", "GO bakery") == ["OK", "WALKING well bakery"]
    expect send("pat", "AT well") == ["OK", "NEXT well bakery"]
  })
}

test "ADD and SKIP change the route on a lane, and get only OK if it stays" with scenarios {
  with_village(() => {
    for line in ["ROUND well oak", "GO bakery"] { _ = send("pat", line) }

    _ = heard_by("ana")
    expect send("pat", "ADD chapel")
      == ["OK", "NEXT-STOP chapel", "ROUTE 1", "LEG ana well bakery chapel", "WALKING well bakery"]
    expect send("pat", "ADD mill oak") == ["OK"]
    expect send("pat", "STOPS") == ["OK", "LEFT oak chapel mill"]
    expect send("pat", "SKIP chapel") == [
      "OK",
      "NEXT-STOP mill",
      "ROUTE 2",
      "LEG ana well bakery chapel",
      "LEG bo chapel mill",
      "WALKING well bakery",
    ]
    expect send("pat", "SKIP oak") == ["OK"]
    expect refusal("pat", "SKIP oak") == "not_a_stop"
    expect refusal("pat", "SKIP moon") == "not_a_stop"
    expect refusal("pat", "SKIP mill") == "last_stop"
    expect heard_by("ana") == []
  })
}

test "a guide whom a SKIP lets go at a landmark goes to a carrier who's waiting" with scenarios {
  with_village(() => {
    carrier("sam")
    _ = send("pat", "ROUND chapel pump")
    _ = send("sam", "WALK well pump")
    expect send("pat", "ADD mill") == ["OK"]  // It's nearer, but it needs a change of guide.
    expect send("pat", "SKIP pump") == [
      "OK",
      "HANDOVER chapel ana bo",
      "ENDED ana",
      "NEXT-STOP mill",
      "ROUTE 1",
      "LEG bo chapel mill",
      "TALKING bo",
      "NEXT chapel mill",
    ]
    expect heard_by("sam") == ["ROUTE 1", "LEG ana well pump", "TALKING ana", "NEXT well pump"]
  })
}

test "a round keeps its place ahead of a later walk, however its stops change" with scenarios {
  with_village(() => {
    for name in ["sam", "tim"] { carrier(name) }

    _ = send("tim", "WALK mill oak")
    _ = send("pat", "ROUND bakery chapel oak")
    _ = send("sam", "WALK chapel mill")
    expect walk_to("pat", "chapel").last() == "NO-GUIDE chapel mill oak"
    expect send("pat", "ADD mill").last() == "NO-GUIDE chapel mill"
    expect send("pat", "SKIP oak") == ["OK"]
    _ = send("tim", "CANCEL")
    expect heard_by("pat").has("TALKING bo") and heard_by("sam") == []
  })
}

test "a SKIP turns back a carrier on a blocked lane, whose other stops are behind" with scenarios {
  with_village(() => {
    for line in ["ROUND well bakery pump", "GO bakery"] { _ = send("pat", line) }

    _ = send("bo", "BLOCKED well bakery")
    expect heard_by("pat") == ["BLOCKED well bakery"]
    expect send("pat", "SKIP bakery")
      == ["OK", "NEXT-STOP pump", "ROUTE 1", "LEG ana bakery well pump", "TURN-BACK bakery well"]
    expect send("pat", "ADD well")
      == ["OK", "NEXT-STOP well", "ROUTE 1", "LEG ana bakery well", "TURN-BACK bakery well"]
    expect send("pat", "AT well")
      == ["OK", "STOP well 1", "NEXT-STOP pump", "ROUTE 1", "LEG ana well pump", "NEXT well pump"]
  })
}

test "a carrier with no way hears of a new first stop, or of a route to one that's added"
    with scenarios {
  with_village(() => {
    for line in ["ROUND well oak", "GO bakery"] { _ = send("pat", line) }

    expect send("pat", "BLOCKED bakery chapel").has("NO-WAY bakery oak")
    expect send("pat", "ADD mill") == ["OK"]
    expect send("pat", "SKIP oak") == ["OK", "NO-WAY bakery mill", "WALKING well bakery"]
    expect send("pat", "ADD bakery")
      == ["OK", "NEXT-STOP bakery", "ROUTE 1", "LEG ana well bakery", "WALKING well bakery"]
  })
}

test "a stop is crossed off at either end of a lane, and may be added again" with scenarios {
  with_village(() => {
    for line in ["ROUND well bakery chapel", "GO bakery", "AT bakery", "GO chapel"] {
      _ = send("pat", line)
    }

    expect send("pat", "ADD bakery") == ["OK"]
    expect send("pat", "STOPS") == ["OK", "LEFT chapel bakery"]
    expect send("pat", "AT bakery") == ["OK", "STOP bakery 1", "NEXT bakery chapel"]
  })
}

test "a round has up to 100 stops left, and a refused ADD adds none" with scenarios {
  with_village(() => {
    hundred = long_path(1, 99)
    guide("cy", ["oak {hundred}"])
    expect refusal("pat", "ROUND well oak {hundred}") == "too_many_stops"
    expect send("pat", "ROUND well {hundred} p1")[0] == "OK"
    _ = send("pat", "CANCEL")
    expect send("pat", "ROUND well {hundred}")[0] == "OK"
    expect send("pat", "ADD p7") == ["OK"]
    expect refusal("pat", "ADD oak") == "too_many_stops"
    for line in ["SKIP p99", "SKIP p100"] { expect send("pat", line) == ["OK"] }

    expect refusal("pat", "ADD oak well") == "same_landmark"
    expect refusal("pat", "ADD oak moon") == "no_such_landmark"
    expect send("pat", "STOPS") == ["OK", "LEFT {long_path(1, 97)}"]
  })
}

test "a round that makes no sense is refused" with scenarios {
  with_village(() => {
    expect refusal("pat", "ROUND well") == "bad_command"
    expect refusal("pat", "ROUND well oak well") == "same_landmark"
    expect refusal("pat", "ROUND well oak moon") == "no_such_landmark"
    expect refusal("pat", "ROUND moon oak") == "no_such_landmark"
    for line in ["ADD", "SKIP", "SKIP oak mill", "STOPS oak"] {
      expect refusal("pat", line) == "bad_command"
    }

    round_lines = ["ADD oak", "SKIP oak", "STOPS"]
    for line in round_lines {
      expect refusal("pat", line) == "not_walking"
      expect refusal("ana", line) == "not_a_carrier"
    }

    expect refusal("ana", "ROUND well oak") == "not_a_carrier"
    expect send("pat", "WALK well chapel")[..2] == ["OK", "ROUTE 1"]
    expect refusal("pat", "ROUND well oak") == "already_walking"
    for line in round_lines { expect refusal("pat", line) == "no_round" }
  })
}

test "a line with several faults is refused for the first, and changes nothing" with scenarios {
  with_server(() => {
    guide("ana", ["well bakery chapel"])
    carrier("pat")
    expect refusal("pat", "ROUND well moon well") == "same_landmark"
    _ = send("pat", "ROUND well chapel")
    expect refusal("pat", "ADD well moon") == "no_such_landmark"
    expect refusal("pat", "ADD bakery well") == "same_landmark"
    expect refusal("pat", "ROUND moon moon") == "already_walking"
    expect send("pat", "STOPS") == ["OK", "LEFT chapel"]
    expect send("pat", "ALONE bakery") == ["OK", "WALKING well bakery"]
  })
}
