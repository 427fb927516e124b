// Scenes of a walk, from its first route to its last lane.
import tasks
import server/scenarios
import ./steps { carrier, guide, heard_by, refusal, send, walk_to, with_hillside }

test "a walk begins with its whole route, and a call to its first guide" with scenarios {
  with_hillside(() => {
    expect send("pat", "WALK well school") == [
      "OK",
      "ROUTE 3",
      "LEG ana well bakery chapel",
      "LEG bo chapel mill",
      "GAP mill tank school",
      "TALKING ana",
      "NEXT well bakery",
    ]
    expect heard_by("ana") == ["TALKING pat", "ASK well bakery"]
    expect heard_by("bo") == []

    expect send("pat", "CANCEL") == ["OK", "ENDED ana"]
    expect heard_by("ana") == ["ENDED pat"]
    expect send("pat", "WALK well pier") == ["OK", "NO-WAY well pier"]
  })
}

test "a walk that makes no sense is refused" with scenarios {
  with_hillside(() => {
    expect refusal("ana", "WALK well mill") == "not_a_carrier"
    expect refusal("ana", "CANCEL") == "not_a_carrier"
    expect refusal("pat", "WALK well moon") == "no_such_landmark"
    expect refusal("pat", "WALK moon well") == "no_such_landmark"
    expect refusal("pat", "WALK well well") == "same_landmark"
    expect refusal("pat", "CANCEL") == "not_walking"
    _ = send("pat", "WALK well mill")
    expect refusal("pat", "WALK mill well") == "already_walking"
  })
}

test "of carriers who want one guide at once, one gets her and the rest are warned" with scenarios {
  with_hillside(() => {
    for i in 0..3 { carrier("c{i}") }

    replies = simulate(only: [], () => tasks.map_index(3, i => send("c{i}", "WALK well chapel")))
    expect replies.count(lines => lines.has("TALKING ana")) == 1
    expect replies.count(lines => lines.last() == "NO-GUIDE well bakery chapel") == 2
    expect heard_by("ana").count(line => line.starts_with("TALKING")) == 1
  })
}

test "a carrier is handed from guide to guide, and warned before going on alone" with scenarios {
  with_hillside(() => {
    _ = send("pat", "WALK well school")
    expect send("pat", "GO bakery") == ["OK", "WALKING well bakery"]
    expect send("pat", "AT bakery") == ["OK", "NEXT bakery chapel"]
    expect walk_to("pat", "chapel")
      == ["OK", "HANDOVER chapel ana bo", "ENDED ana", "TALKING bo", "NEXT chapel mill"]
    expect heard_by("ana") == [
      "TALKING pat",
      "ASK well bakery",
      "ASK bakery chapel",
      "HANDOVER chapel ana bo",
      "ENDED pat",
    ]

    expect walk_to("pat", "mill") == ["OK", "ENDED bo", "NO-GUIDE mill tank school"]
    expect heard_by("bo")
      == ["HANDOVER chapel ana bo", "TALKING pat", "ASK chapel mill", "ENDED pat"]

    expect refusal("pat", "GO tank") == "no_guide"
    expect send("pat", "ALONE tank") == ["OK", "WALKING-ALONE mill tank"]
    expect send("pat", "AT tank") == ["OK", "NO-GUIDE tank school"]
    expect send("pat", "ALONE school") == ["OK", "WALKING-ALONE tank school"]
    expect send("pat", "AT school") == ["OK", "ARRIVED school"]
    expect refusal("pat", "AT school") == "not_walking"
  })
}

test "a carrier keeps to the route a lane at a time, but may go back" with scenarios {
  with_hillside(() => {
    _ = send("pat", "WALK well mill")
    expect refusal("pat", "GO chapel") == "not_next"
    expect refusal("pat", "AT bakery") == "not_on_a_lane"
    _ = send("pat", "GO bakery")
    expect refusal("pat", "GO chapel") == "on_a_lane"
    expect refusal("pat", "AT chapel") == "not_this_lane"
    expect send("pat", "AT well") == ["OK", "NEXT well bakery"]

    _ = send("pat", "CANCEL")
    _ = send("pat", "WALK well pier")
    expect refusal("pat", "ALONE bakery") == "not_next"
  })
}

test "at a landmark, a route changes if its guide is busy or there's a better one" with scenarios {
  with_hillside(() => {
    _ = send("pat", "WALK well mill")
    carrier("sam")
    expect send("sam", "WALK chapel mill").has("TALKING bo")
    expect walk_to("pat", "bakery")
      == ["OK", "ROUTE 2", "LEG ana bakery chapel", "GAP chapel mill", "NEXT bakery chapel"]

    guide("di", ["chapel arch mill"])
    expect walk_to("pat", "chapel").has("LEG di chapel arch mill")
  })
}

test "a route isn't changed for one that's only as good" with scenarios {
  with_hillside(() => {
    guide("di", ["chapel mill"])
    carrier("sam")
    expect send("sam", "WALK chapel mill").has("TALKING bo")
    expect send("pat", "WALK well mill").has("LEG di chapel mill")
    _ = send("sam", "CANCEL")
    expect walk_to("pat", "bakery") == ["OK", "NEXT bakery chapel"]
  })
}
