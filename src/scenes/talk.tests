// Scenes of SAY and TELL.
import tasks
import server/scenarios { close }
import ../main { with_server }
import ./steps {
  carrier, exchange, guide, heard_by, refusal, send, set_off, walk_to, with_hillside, with_village,
}

test "words reach only whoever the speaker is talking to now" with scenarios {
  with_hillside(() => {
    expect refusal("pat", "SAY hello?") == "nobody_there"
    _ = send("pat", "WALK bakery mill")
    expect send("pat", "SAY Which way?") == ["OK"]
    expect send("ana", "SAY Up, by the blue door").last_items(2) == ["SAID pat Which way?", "OK"]
    expect heard_by("pat") == ["SAID ana Up, by the blue door"]
    expect refusal("bo", "SAY my turn?") == "nobody_there"
    expect refusal("ana", "SAY left\rNEXT bakery cliff") == "bad_text"

    _ = walk_to("pat", "chapel")
    _ = send("pat", "TELL bo And now?")
    expect heard_by("bo").last() == "SAID pat And now?"
    expect heard_by("ana").last() == "ENDED pat"
    expect refusal("ana", "SAY one more thing") == "nobody_there"
  })
}

// Ana is talking Pat along the lane, and Sam is waiting for her at its end.
fn with_sam_next_in_line(scenario: fn()) {
  with_server(() => {
    guide("ana", ["bakery chapel"])
    for name in ["pat", "sam"] { carrier(name) }

    for line in ["WALK bakery chapel", "GO chapel"] { _ = send("pat", line) }

    _ = send("sam", "WALK chapel bakery")
    expect send("ana", "SAY Mind the dog").last() == "OK"
    expect heard_by("pat") == ["SAID ana Mind the dog"]
    scenario()
  })
}

test "words for one carrier don't reach the next" with scenarios {
  line = "SAY Turn left, and the gate code is 4471"
  typed = each(0, line.size - 4)
  with_sam_next_in_line(() => {
    _ = exchange("ana", line[..typed])
    _ = send("pat", "AT chapel")
    expect heard_by("ana") == ["ENDED pat", "TALKING sam", "ASK chapel bakery"]
    expect heard_by("sam").last() == "NEXT chapel bakery"

    expect refusal("ana", line[typed..]) == "new_partner"
    expect refusal("ana", line) == "new_partner"
    expect heard_by("pat") == [] and heard_by("sam") == []
  })
}

test "words for one guide don't reach the next, but the same two can go on talking" with scenarios {
  with_server(() => {
    guide("ana", ["well bakery"])
    guide("bo", ["bakery chapel"])
    carrier("pat")
    for line in ["WALK well bakery", "GO bakery", "AT bakery", "WALK bakery well"] {
      _ = send("pat", line)
    }

    expect send("pat", "SAY Me again") == ["OK"]
    expect send("ana", "SAY Hello").last_items(2) == ["SAID pat Me again", "OK"]
    expect heard_by("pat") == ["SAID ana Hello"]

    for line in ["CANCEL", "WALK well chapel", "GO bakery", "ON bakery"] { _ = send("pat", line) }

    expect refusal("pat", "SAY Thanks, Ana") == "new_partner"
    expect heard_by("bo") == ["HANDOVER bakery ana bo", "TALKING pat", "ASK bakery chapel"]
    expect heard_by("ana").last() == "ENDED pat"
    expect refusal("ana", "SAY Bye") == "nobody_there"
    expect send("bo", "SAY Hello") == ["OK"]
    expect heard_by("pat") == ["SAID bo Hello"]
    expect send("pat", "TELL bo Hello") == ["OK"]
    expect heard_by("bo") == ["SAID pat Hello"]
  })
}

test "TELL reaches only the partner that it names, and then so does SAY" with scenarios {
  with_sam_next_in_line(() => {
    _ = send("pat", "AT chapel")
    for name in ["ana", "sam"] { _ = heard_by(name) }

    expect refusal("ana", "TELL pat 4471") == "not_them"
    expect refusal("ana", "SAY 4471") == "new_partner"
    expect send("ana", "TELL Sam Go down the steps") == ["OK"]
    expect send("ana", "SAY Then left") == ["OK"]
    expect heard_by("sam") == ["SAID ana Go down the steps", "SAID ana Then left"]
    expect send("sam", "SAY Thanks") == ["OK"]
    expect heard_by("ana") == ["SAID sam Thanks"] and heard_by("pat") == []
  })
}

test "a guide who steps in is a new partner, even after their own TELL" with scenarios {
  with_server(() => {
    for name in ["ana", "bo"] { guide(name, ["well bakery"]) }

    carrier("pat")
    set_off("pat", "WALK well bakery", "bakery", with_guide: "ana")
    close("ana")
    expect heard_by("pat").has("TALKING bo") and heard_by("bo").has("TALKING pat")

    expect refusal("pat", "SAY Hello") == "new_partner"
    expect send("bo", "TELL pat Keep left") == ["OK"]
    expect heard_by("pat") == ["SAID bo Keep left"]
    expect refusal("pat", "SAY Thanks") == "new_partner"
    expect send("pat", "tell BO à direita?") == ["OK"]
    expect heard_by("bo") == ["SAID pat à direita?"]
  })
}

test "words that cross with a change of partner reach the one that was meant, or nobody"
    with scenarios {
  line = each("SAY 4471", "TELL pat 4471")
  with_sam_next_in_line(() => {
    (to_ana, to_pat) =
      simulate(only: [], () => tasks.all(() => send("ana", line), () => send("pat", "AT chapel")))
    expect (to_ana + heard_by("ana")).has("OK") == (to_pat + heard_by("pat")).has("SAID ana 4471")
    expect heard_by("sam").last() == "NEXT chapel bakery"
  })
}

test "a partner is new after a redial, or after someone else has come between" with scenarios {
  has_redialed = each(false, true)
  with_server(() => {
    guide("ana", ["well mill"])
    for name in ["pat", "sam"] { carrier(name) }

    _ = send("pat", "WALK well mill")
    if has_redialed {
      close("pat")
      carrier("pat")
    } else {
      _ = send("pat", "CANCEL")
      for line in ["WALK well mill", "CANCEL"] { _ = send("sam", line) }
    }

    _ = send("pat", "WALK well mill")
    expect heard_by("ana").last_items(2) == ["TALKING pat", "ASK well mill"]
    expect refusal("ana", "SAY Left") == "new_partner"
    expect send("pat", "SAY Which way?") == ["OK"]
  })
}

test "HELP lists TELL, and one that makes no sense is refused" with scenarios {
  with_village(() => {
    expect send("pat", "HELP").any(line => line.starts_with("HELP TELL name"))
    expect refusal("pat", "TELL ana Hello") == "nobody_there"
    expect refusal("pat", "TELL ana") == "bad_command"
    expect refusal("pat", "TELL a_b Hello") == "bad_name"
  })
}

test "a carrier can't cut off a slow guide by talking" with scenarios {
  with_hillside(() => {
    _ = send("pat", "WALK well mill")
    var replies = List<Text>()
    for _ in 0..20 {
      replies.append(exchange("pat", "SAY {"a".repeat(1_000)}\n".repeat(40)))
    }

    expect replies.size == 800 and replies[799].starts_with("ERR slow_down")
    expect refusal("pat", "TELL ana Hello?") == "slow_down"
    expect heard_by("ana").count(line => line.starts_with("SAID"))
      == replies.count(line => line == "OK")
    expect send("pat", "SAY sorry") == ["OK"]
  })
}
