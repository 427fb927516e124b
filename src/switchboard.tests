// Random days on a small hillside. Each turn does one thing to the switchboard, brings a model of
// what callers know up to date (days/model.tests), and then checks the rules (days/checks.tests).
import random
import ./days/best_routes { best_score, score_of }
import ./days/checks { check_turn }
import ./days/excuses
import ./days/lines { Habit, choose_line, choose_path, pick }
import ./days/model {
  Event, Model, Phone, ToldWalk, Turn, carrier_names, guide_names, landmarks, lanes_along, words_of,
}

data Day {
  board: Switchboard = Switchboard { relay: Frozen.of(Relay(Atlas())) },
  model: Model = Model {},
  closing: List<Caller> = [],  // They've said BYE, but their connections are still open.
  overheard: Text = "",  // All that anyone has been sent, other than their own partner's words.
  keywords_heard: Set<Text> = Set(),
}

// ## Turns

fn Day.dial_in(edit self, name: Text) {
  var tx = Tx.for_test()
  role = if guide_names.has(name) { "GUIDE" } else { "CARRIER" }
  caller = @board.dial_in(edit tx, protocol.parse_introduction("{role} {name}"))
  _ = @end_turn(:dialed(name, caller))
}

fn Day.send(edit self, name: Text, line: Str) -> Turn {
  var tx = Tx.for_test(), draft = copy @board
  draft.run(edit tx, @model.phones[name].caller, protocol.parse_command(line)) catch refusal {
    return @end_turn(:refused(name, words_of(line), refusal))
  }

  @board = draft
  @end_turn(:accepted(name, words_of(line)))
}

fn Day.say_bye(edit self, name: Text) {
  caller = @model.phones[name].caller
  _ = @send(name, "BYE")
  outbox = @board.take_outbox(caller)
  expect outbox.is_last and outbox.text.starts_with("OK\n")
  @closing.push(caller)
}

fn Day.drop_lines(edit self, names: [Text]) {
  @close(names.map(name => @model.phones[name].caller))
  _ = @end_turn(:dropped(names))
}

// A connection may close well after its BYE, when someone else has the name.
fn Day.close_after_bye(edit self) {
  @close([@closing.pop() else return])
  _ = @end_turn(:dropped([]))
}

fn Day.close(edit self, callers: [Caller]) {
  for caller in callers { @board.note_drop(caller) }

  var tx = Tx.for_test()
  @board.hang_up_dropped(edit tx)
}

// Call this once the switchboard has dealt with the event.
fn Day.end_turn(edit self, event: Event) -> Turn {
  before = copy @model
  @model.note(event)
  heard = take_outboxes(edit @board, @model)
  for name, lines in heard {
    for line in lines { @model.hear(name, line) }
  }

  turn = Turn { before, event, heard, after: @model }
  check_turn(turn)
  @model.hold_routes()
  @record(turn)
  turn
}

fn take_outboxes(edit board: Switchboard, model: Model) -> Map<Text, List<Text>> {
  var heard = Map<Text, List<Text>>()
  for name, phone in model.phones {
    heard[name] = board.take_outbox(phone.caller).text.lines().map(line => copy line)
  }

  heard
}

fn Day.record(edit self, turn: Turn) {
  if turn.event is :refused(name, _, refusal) { @overheard.add("{name}: {refusal.line()}\n") }
  for name, lines in turn.heard {
    for line in lines {
      keyword = line.cut(' ').0
      @keywords_heard.add(keyword)
      if keyword != "SAID" { @overheard.add("{name}: {line}\n") }
    }
  }
}

// Rule 10. The day goes on by an AT and then any GO or ALONE that's due, each as a turn. On a copy
// of the switchboard, one ON has to do and say the same, less a prompt and an OK.
fn Day.send_on(edit self, name: Text, landmark: Str) {
  var tx = Tx.for_test(), board = copy @board
  reaching = @send(name, "AT {landmark}")
  was = reaching.before.phones[name]
  board.run(edit tx, was.caller, protocol.parse_command("ON {landmark}")) catch refusal {
    expect reaching.event == :refused(name, ["AT", landmark], refusal)
    return
  }

  var expected = copy reaching.heard
  if line_to_go_on(was.walk, @model.phones[name].walk) is some(line) {
    ["OK", prompt] = @send(name, line).heard[name] else panic("setting off gets an OK and a prompt")
    _ = expected[name].pop()
    expected[name].push(prompt)
  }

  expect board.relay.value == @board.relay.value
  expect take_outboxes(edit board, @model) == expected
}

// Rule 2: the prompt that ON leaves out can't be a warning that would have been news.
fn line_to_go_on(was: ToldWalk, now: ToldWalk) -> Text? {
  [keyword, _, to, ..] = now.prompt else return none
  if keyword == "NEXT" { return "GO {to}" }
  stretch = lanes_along(now.prompt[1..])
  unguided = Set.of(was.route.filter(step => step.guide is none).map(step => step.lane()))
  is_warned = was.warned_stretch.has_all(stretch) and unguided.has_all(stretch)
  if is_warned { "ALONE {to}" } else { none }
}

// ## Random days

fn play(seed: u64, turns: Size, habits: [Habit] = [], secret: Str = "left") -> Day {
  var rng = random.new(seed), day = Day {}
  for _ in 0..turns {
    name = pick(edit rng, guide_names + carrier_names)
    if not day.model.phones.has(name) {
      day.dial_in(name)
    } else if rng.below(25) == 0 {
      day.hang_up_somehow(edit rng, name)
    } else {
      line = choose_line(edit rng, name, day.model.phones[name], habits, secret)
      if line.strip_prefix("ON ") is some(landmark) {
        day.send_on(name, landmark)
      } else {
        _ = day.send(name, line)
      }
    }

    if rng.below(20) == 0 { day.close_after_bye() }
  }

  day
}

// The caller says BYE, or their line drops, perhaps along with others.
fn Day.hang_up_somehow(edit self, edit rng: random.Rng, name: Text) {
  match rng.below(5) {
    0 | 1 => @say_bye(name)
    2 | 3 => @drop_lines([name])
    else => @drop_lines(@model.phones.keys().filter(other => other == name or rng.below(3) == 0))
  }
}

test "the rules hold all day" (seed: u64) { _ = play(seed, 300) }

test "the rules hold all day with rounds" (seed: u64) {
  for later in 0..10 { _ = play(seed +% u64(later), 300, [:rounds]) }
}

test "the rules hold all day with ON" (seed: u64) {
  for later in 0..3 { _ = play(seed +% u64(later), 300, [:going_on]) }

  for later in 3..10 { _ = play(seed +% u64(later), 300, [:rounds, :going_on]) }
}

test "the rules hold all day when carriers keep going back" (seed: u64) {
  for later in 0..5 { _ = play(seed +% u64(later), 300, [:dithering, :going_on]) }

  for later in 5..10 {
    _ = play(seed +% u64(later), 300, [:dithering, :rounds, :going_on])
  }
}

// Rule 13. While Pat is on each lane, the other carriers try to take guides who come later on Pat's
// route. Returns whether Pat has arrived, or has no way, after three lanes for each landmark.
fn walk_against_rivals(seed: u64) -> Bool {
  var rng = random.new(seed), day = Day {}
  for name in guide_names + carrier_names { day.dial_in(name) }

  for name in guide_names {
    for _ in 0..3 { _ = day.send(name, "KNOW {choose_path(edit rng, 1)}") }
  }

  stops = "{pick(edit rng, landmarks)} {pick(edit rng, landmarks)}"
  _ = day.send("pat", pick(edit rng, ["WALK {stops}", "ROUND {stops}"]))
  for _ in 0..3 * landmarks.size {
    [keyword, _, to, ..] = copy day.model.phones["pat"].walk.prompt else return true
    if not day.model.phones["pat"].walk.is_on_a_lane {
      _ = day.send("pat", "{if keyword == "NEXT" { "GO" } else { "ALONE" }} {to}")
    }

    for rival in ["sam", "tam"] {
      if day.model.phones[rival].is_walking() { _ = day.send(rival, "CANCEL") }
      step = rng.choice(day.model.phones["pat"].walk.route[1..].first_items(2)) else continue
      _ = day.send(rival, "WALK {step.from} {step.to}")
    }

    if rng.below(2) == 0 { day.send_on("pat", to) } else { _ = day.send("pat", "AT {to}") }
  }

  not day.model.phones["pat"].is_walking()
}

test "a carrier who follows every prompt arrives, whatever the others do" (seed: u64) {
  for later in 0..20 { expect walk_against_rivals(seed +% u64(later)) }
}

test "what's said on a call makes no difference to anything else that's heard" (seed: u64) {
  for habits in [List<Habit>(), [:rounds]] {
    expect play(seed, 150, habits, "left").overheard
      == play(seed, 150, habits, "upstairs").overheard
  }
}

test "a long day has every kind of notice" {
  heard = play(1, 5_000).keywords_heard
  expect heard.keys().sorted().join(" ")
    == "ARRIVED ASK BLOCKED ENDED GAP HANDOVER HUNG-UP LEG NEXT NO-GUIDE NO-WAY OK ROUTE SAID "
      + "TALKING TURN-BACK WALKING WALKING-ALONE"
  expect play(1, 5_000, [:rounds]).keywords_heard.difference(heard).keys().sorted()
    == ["LEFT", "NEXT-STOP", "STOP"]
}

test "a long day of dithering has many held routes" {
  expect play(1, 5_000, [:dithering]).model.hold_count >= 20
}

// ## Days that need an excuse

// Everyone dials in and sends these lines, each of which begins with its sender's name. Returns the
// last turn.
fn play_lines(lines: [Str]) -> Turn {
  var day = Day {}, last: Turn? = none
  for name in guide_names + carrier_names { day.dial_in(name) }

  for line in lines {
    (name, some(command)) = line.cut(' ') else panic("a line has a command")
    last = day.send(name, command)
  }

  last else panic("a day has a line")
}

// The guides who are now free would give this carrier a better route than the one they've heard.
fn falls_short(turn: Turn, carrier: Text) -> Bool {
  (own_guide, walk) = (turn.before.phones[carrier].partner, turn.after.phones[carrier].walk)
  guides = guide_names.filter(guide => turn.after.is_free_for(guide, carrier))
  best_score(turn.after, walk, own_guide, guides) is some(best)
    and best < score_of(own_guide, walk.route)
}

test "when one line replans several carriers with guides, one may miss a guide who was free" {
  turn = play_lines([
    "cy KNOW h f g e",
    "tam WALK g f",
    "di KNOW f g h",
    "ana KNOW g e c d f",
    "sam WALK f h",
    "di BLOCKED f g",
  ])

  // Ana could take Tam all the way.
  expect turn.lines_heard("tam", "LEG") == ["LEG di g h", "LEG cy h f"]
  expect falls_short(turn, "tam") and excuses.may_fall_short(turn, "tam")
}

test "when one line replans several carriers with guides, one may count on a guide who's busy" {
  turn = play_lines([
    "bo KNOW g h",
    "ana KNOW b d",
    "cy KNOW c e",
    "di KNOW c d",
    "pat WALK c h",
    "di KNOW d f e g h",
    "sam WALK h b",
    "sam ALONE g",
    "tam WALK b g",
    "sam AT g",
    "cy KNOW h g e",
    "bo KNOW c b",
    "di BLOCKED c d",
  ])

  // Tam lets Ana go, and takes her back once Sam has been planned.
  expect turn.lines_heard("sam", "LEG") == ["LEG cy g e", "LEG di e f d", "LEG ana d b"]
  expect turn.heard["ana"] == [] and turn.after.phones["ana"].partner == "tam"
  expect falls_short(turn, "sam") and excuses.may_fall_short(turn, "sam")
}

test "a handover may be needless when a waiting carrier takes the guide that it was for" {
  turn = play_lines([
    "ana KNOW a c",
    "ana BYE",
    "bo KNOW f e d g h a",
    "cy KNOW d f",
    "di KNOW d f",
    "di KNOW e c",
    "sam WALK d c",
    "tam WALK d e",
    "bo BLOCKED d e",
  ])

  // Sam leaves Bo for Cy so as to have Di for the last lane, and then Tam takes Di. Without Di, Sam
  // would have done better to stay with Bo, and go round by g.
  expect turn.heard["sam"][1..7]
    == ["HANDOVER d bo cy", "ENDED bo", "ROUTE 3", "LEG cy d f", "LEG bo f e", "GAP e c"]
  expect turn.after.phones["di"].partner == "tam" and not excuses.may_fall_short(turn, "sam")
  expect falls_short(turn, "sam") and excuses.was_handed_over_in_vain(turn, "sam", ["bo", "cy"])
}

// ## Outboxes

test "a caller who falls too far behind is cut off, and never just misses a notice" {
  var day = Day {}, tx = Tx.for_test()
  caller = day.board.dial_in(edit tx, protocol.parse_introduction("CARRIER pat"))
  day.board.outboxes.tell(edit tx, caller, "x".repeat(outboxes.max_outbox_size - 20))
  day.board.outboxes.tell(edit tx, caller, "NO-GUIDE well mill")
  day.board.outboxes.tell(edit tx, caller, "OK")

  outbox = day.board.take_outbox(caller)
  expect outbox.is_last and outbox.text.ends_with("x\nBYE you fell too far behind\n")
}
