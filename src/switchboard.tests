// Random days on a small hillside. The rules in NOTES.md are checked after every line, from nothing
// but what each caller has said and heard.
import random

const guide_names: List<Text> = ["ana", "bo", "cy", "di"]
const carrier_names: List<Text> = ["pat", "sam", "tam"]
const landmarks: List<Text> = ["a", "b", "c", "d", "e", "f", "g", "h"]

type Lane = (Text, Text)

fn lane(a: Str, b: Str) -> Lane {
  if a < b { (a, b) } else { (b, a) }
}

data ToldStep { from: Text, to: Text, guide: Text? }

data Phone {
  caller: Caller,
  partner: Text? = none,
  knows: Set<Lane> = Set(),
  asked: Lane? = none,
  stops: List<Text> = [],  // Those that are left. A plain walk has one.
  is_round: Bool = false,
  walk_number: Int = 0,  // An earlier walk has a lower one.
  landmark: Text = "",   // The last one that the carrier was at.
  is_on_a_lane: Bool = false,
  heading: Text = "",       // Where they last set off for.
  prompt: List<Text> = [],  // The words of the line that said what to do now.
  // The stretch that they last set off along, if it had no guide.
  warned_stretch: Set<Lane> = Set(),
  heard: List<Text> = [],  // After the last line.
  route: List<ToldStep> = [],
  visits: List<Text> = [],   // The landmarks that they've been at since the route was freed.
  held: List<Text>? = none,  // If the route is held, its landmarks from the last on.
  no_way_from: Text? = none,
  next_stop: Text? = none,           // As the last NEXT-STOP or NO-WAY named it.
  reply: List<Text> = [],            // What the last line has to get first.
  arrival: Text? = none,             // Where the last line ended the walk.
  is_route_announced: Bool = false,  // By the last line.
  is_route_fresh: Bool = false,      // The last line had it announced, or looked at and kept.
}

data Day {
  board: Switchboard = Switchboard { relay: Frozen.of(Relay(Atlas())) },
  phones: Map<Text, Phone> = Map(),
  walk_count: Int = 0,
  hold_count: Int = 0,
  closing: List<Caller> = [],  // They've said BYE, but their connections are still open.
  lanes: Set<Lane> = Set(),
  blocked: Set<Lane> = Set(),
  report: (Text, Lane)? = none,  // Who reported which lane as blocked, if the last line did.
  newly_blocked: Lane? = none,  // By the last line.
  words_in_flight: Text? = none,  // What was just said, until it's heard.
  may_hear: Map<Caller, Set<Caller>> = Map(),  // Each call's first partner, and any that it named.
  last_partners: Map<Caller, Caller> = Map(),
  must_tell: Set<Caller> = Set(),  // They've had a new partner since their last TELL.
  has_changed_stops: Bool = false,  // The last line was an ADD or a SKIP.
  secret: Text = "",  // What callers tell each other.
  overheard: Text = "",  // All that anyone is sent, other than their own partner's words.
  keywords_heard: Set<Text> = Set(),
}

// ## What callers do

fn play(
  seed: u64,
  turns: Size,
  secret: Str = "left",
  has_rounds: Bool = false,
  has_on: Bool = false,
  has_dithering: Bool = false,
) -> Day {
  var rng = random.new(seed), tell_rng = random.new(~seed), day = Day { secret }
  names = guide_names + carrier_names
  for _ in 0..turns {
    earlier = day.begin_turn()
    name = pick(edit rng, names)
    if not day.phones.has(name) {
      day.dial_in(name)
    } else if rng.below(25) == 0 {
      match rng.below(5) {
        0 | 1 => day.say_bye(name)
        2 | 3 => day.drop_lines([name])
        else =>
          day.drop_lines(day.phones.keys().filter(other => other == name or rng.below(3) == 0))
      }
    } else if has_dithering and choose_dither(edit rng, day.phones[name]) is some(line) {
      day.send(name, line)
    } else if has_rounds and choose_round_line(edit rng, name, day.phones[name]) is some(line) {
      day.send(name, line)
    } else {
      line = choose_line(edit rng, name, day.phones[name], secret)
      if has_on and line.strip_prefix("AT ") is some(landmark) and rng.below(4) > 0 {
        day.send_on(name, landmark)
        continue
      }

      day.send(name, choose_tell(edit tell_rng, line, day.phones[name]) else line)
    }

    // A connection may close well after its BYE, when someone else has the name.
    if rng.below(20) == 0 and day.closing.pop() is some(caller) { day.close([caller]) }

    day.end_turn(name, earlier)
  }

  day
}

// Returns the phones as they are before the line.
fn Day.begin_turn(edit self) -> Map<Text, Phone> {
  for _, edit phone in @phones { phone.is_route_fresh = false }

  @report = none
  @newly_blocked = none
  @phones
}

fn Day.end_turn(edit self, name: Text, earlier: Map<Text, Phone>) {
  for listener in @phones.keys() { @listen(listener) }

  if replace(edit @has_changed_stops, false) { @check_kept_route(name, earlier) }
  expect @words_in_flight is none
  for listener, phone in @phones {
    @check(listener, phone)
    if guide_names.has(listener) { @check_guide_is_told(phone) }
    if phone.is_route_fresh { @check_fresh_route(listener, earlier) }
    if is_waiting(phone) { @check_waiting_route(phone, earlier.get(listener)) }
    if phone.is_on_a_lane { @check_heading(listener, earlier[listener]) }
    @check_turn(listener, earlier)
  }

  for _, edit phone in @phones {
    if phone.held is none and phone.visits.count(visit => visit == phone.landmark) == 3 {
      phone.held = [phone.landmark] + phone.route.map(step => copy step.to)
      @hold_count += 1
    }
  }
}

fn pick(edit rng: random.Rng, options: [Text]) -> Text { options[rng.below(options.size)] }

// Lanes join nearby landmarks, so that routes are long. A path may double back, and one that runs
// off the hillside names a landmark twice, which is refused.
fn choose_path(edit rng: random.Rng, lanes: Size) -> Text {
  var at = rng.below(landmarks.size), path = copy landmarks[at]
  for _ in 0..lanes {
    at = (at + [-2, -1, 1, 2][rng.below(4)]).clamp(0, landmarks.size - 1)
    path.add(" {landmarks[at]}")
  }

  path
}

fn choose_line(edit rng: random.Rng, name: Str, phone: Phone, secret: Str) -> Text {
  pair = choose_path(edit rng, 1)
  if guide_names.has(name) {
    if rng.below(12) == 0 {
      return "BLOCKED {phone.asked.map(((from, to)) => "{from} {to}") else pair}"
    }

    path = choose_path(edit rng, 2 + rng.below(3))
    return pick(edit rng, ["KNOW {pair}", "KNOW {path}", "CLEAR {pair}", "SAY {name} {secret}"])
  }

  if phone.stops.is_empty() {
    return "WALK {pick(edit rng, landmarks)} {pick(edit rng, landmarks)}"
  }

  [_, from, to, ..] = phone.prompt else return pick(edit rng, ["CANCEL", "CLEAR {pair}"])
  if rng.below(3) > 0 { return "{pick(edit rng, ["GO", "ALONE", "AT", "AT"])} {to}" }

  other = pick(edit rng, landmarks)
  pick(edit rng, [
    "BLOCKED {from} {to}",
    "BLOCKED {pair}",
    "AT {from}",
    "ALONE {other}",
    "SAY {name} {secret}",
  ])
}

// Some talk is by TELL, which mostly names the right partner.
fn choose_tell(edit rng: random.Rng, line: Str, phone: Phone) -> Text? {
  words = try line.strip_prefix("SAY ")
  if rng.below(3) > 0 { return none }
  anyone = pick(edit rng, guide_names + carrier_names)
  "TELL {if rng.below(3) > 0 { phone.partner else anyone } else { anyone }} {words}"
}

// Carriers keep setting off and going back, until their routes are held.
fn choose_dither(edit rng: random.Rng, phone: Phone) -> Text? {
  [_, from, to, ..] = phone.prompt else return none
  if phone.held is not none or rng.below(5) == 0 { return none }
  if phone.is_on_a_lane { "AT {from}" } else { "ALONE {to}" }
}

// Most walks are rounds, and their stops change now and then.
fn choose_round_line(edit rng: random.Rng, name: Str, phone: Phone) -> Text? {
  if guide_names.has(name) or rng.below(4) >= (if phone.stops.is_empty() { 3 } else { 1 }) {
    return none
  }

  var stops = pick(edit rng, landmarks)
  for _ in 0..rng.below(3) { stops.add(" {pick(edit rng, landmarks)}") }

  other = pick(edit rng, landmarks)
  if phone.stops.is_empty() { return "ROUND {other} {stops}" }
  listed = pick(edit rng, phone.stops)
  pick(edit rng, ["ADD {stops}", "ADD {other}", "SKIP {listed}", "SKIP {other}", "STOPS"])
}

fn Day.dial_in(edit self, name: Str) {
  var tx = Tx.for_test()
  introduction = Introduction {
    role: if guide_names.has(name) { :guide } else { :carrier },
    name: protocol.parse_introduction("GUIDE {name}").name,
  }

  @phones[name] = Phone { caller: @board.dial_in(edit tx, introduction) }
}

fn Day.close(edit self, callers: [Caller]) {
  for caller in callers { @board.note_drop(caller) }

  var tx = Tx.for_test()
  @board.hang_up_dropped(edit tx)
}

fn Day.drop_lines(edit self, names: [Text]) {
  @close(names.map(name => @phones[name].caller))
  for name in names { @forget(name) }
}

fn Day.forget(edit self, name: Str) {
  gone = @phones.swap_remove(name) else panic("they were on the line")
  free_routes_along(edit @phones, gone.knows)
}

fn free_routes_along(edit phones: Map<Text, Phone>, lanes: Set<Lane>) {
  for _, edit phone in phones {
    if phone.route.any(step => lanes.has(lane(step.from, step.to))) { phone.free_route() }
  }
}

fn Phone.free_route(edit self) {
  @held = none
  @visits = if @is_on_a_lane { [] } else { [@landmark] }
}

fn Day.say_bye(edit self, name: Str) {
  caller = @phones[name].caller
  @send(name, "BYE")
  outbox = @board.take_outbox(caller)
  expect outbox.is_last and outbox.text.starts_with("OK\n")
  @forget(name)
  @closing.push(caller)
}

fn Day.send(edit self, name: Str, line: Str) {
  edit phone = @phones[name]
  words = words_of(line)
  var tx = Tx.for_test(), draft = copy @board
  draft.run(edit tx, phone.caller, protocol.parse_command(line)) catch refusal {
    @overheard.add("{name}: {refusal.line()}\n")

    // Whoever does as they were told is let through.
    if phone.prompt is ["NEXT", _, to] { expect line != "GO {to}" }
    if phone.prompt is ["NO-GUIDE", _, to, ..] { expect line != "ALONE {to}" }
    if phone.prompt is [_, _, to] and phone.is_on_a_lane { expect line != "AT {to}" }
    if words[0] is "SAY" | "TELL" { expect talk_refusal(phone, words, @must_tell) == refusal }
    if words[0] is "ADD" | "SKIP" | "STOPS" {
      expect round_refusal(phone, words, @lanes) == refusal
    }

    if words[0] == "KNOW" {
      expect steps_along(words[1..], none).any(step => step.from == step.to)
    }

    return
  }

  @board = draft
  if words[0] is "ADD" | "SKIP" | "STOPS" { expect round_refusal(phone, words, @lanes) is none }
  if words[0] is "SAY" | "TELL" { expect talk_refusal(phone, words, @must_tell) is none }
  phone.reply = ["OK"]
  if phone.is_round and words[0] is "STOPS" | "CANCEL" {
    phone.reply.push("LEFT {phone.stops.join(" ")}")
  }

  match words {
    ["KNOW", ..] => for step in steps_along(words[1..], none) {
      phone.knows.add(lane(step.from, step.to))
      @lanes.add(lane(step.from, step.to))
    }
    ["SAY", ..] => @words_in_flight = name
    ["TELL", partner, ..] => {
      @words_in_flight = name
      caller = phone.caller
      @must_tell.swap_remove(caller)
      @may_hear[caller].add(@phones[partner].caller)
    }
    ["BLOCKED", a, b] => {
      @report = (name, lane(a, b))
      if @blocked.add(lane(a, b)) {
        @newly_blocked = lane(a, b)
        free_routes_along(edit @phones, Set.of([lane(a, b)]))
      }
    }
    ["CLEAR", a, b] => { @blocked.swap_remove(lane(a, b)) }
    ["WALK" | "ROUND", from, ..] => {
      @walk_count += 1
      phone = Phone {
        caller: phone.caller,
        landmark: from,
        visits: [from],
        is_round: words[0] == "ROUND",
        walk_number: @walk_count,
        reply: phone.reply,
      }

      for stop in words[2..] { phone.stops.push_unique(stop) }
    }
    ["ADD", ..] => {
      for stop in words[1..] { phone.stops.push_unique(stop) }

      phone.free_route()
      phone.is_route_fresh = true
      @has_changed_stops = true
    }
    ["SKIP", skipped] => {
      phone.stops.retain(stop => stop != skipped)
      phone.free_route()
      phone.is_route_fresh = true
      @has_changed_stops = true
    }
    ["CANCEL"] => {
      phone = Phone { caller: phone.caller, partner: phone.partner, reply: phone.reply }
    }
    ["GO" | "ALONE", to] => {
      expect not @blocked.has(lane(phone.landmark, to))  // Rule 5
      phone.warned_stretch = Set()
      if phone.partner is none {  // Rule 2
        expect line == "ALONE {to}" and phone.prompt[..3] == ["NO-GUIDE", phone.landmark, to]
        phone.warned_stretch = lanes_along(phone.prompt[1..])
      }

      phone.is_on_a_lane = true
      phone.heading = to
    }
    ["AT", landmark] => {
      if phone.route.first()?.to == landmark { _ = phone.route.remove(0) }
      phone.landmark = landmark
      phone.is_on_a_lane = false
      phone.is_route_fresh = true
      phone.visits.push(landmark)
      if edit phone.held is some(held) and held[0] != landmark { _ = held.remove(0) }
      if phone.stops.find(landmark) is some(place) {
        phone.free_route()
        _ = phone.stops.remove(place)
        if phone.is_round { phone.reply.push("STOP {landmark} {phone.stops.size}") }
        if phone.stops.is_empty() { phone.arrival = landmark }
      }
    }
    else => {}
  }
}

// Rule 10. The day goes on by an AT and then any GO or ALONE that's due, with every check after
// each. On a copy of the switchboard, one ON has to do and say the same, less a prompt and an OK.
fn Day.send_on(edit self, name: Text, landmark: Str) {
  was = copy @phones[name]
  var tx = Tx.for_test(), board = copy @board
  board.run(edit tx, was.caller, protocol.parse_command("ON {landmark}")) catch refusal {
    @take_turn(name, "AT {landmark}")
    expect @overheard.ends_with("{name}: {refusal.line()}\n")
    return
  }

  @take_turn(name, "AT {landmark}")
  var expected = Map.of(@phones.keys(), listener => (listener, @phones[listener].heard))
  if line_to_go_on(was, @phones[name]) is some(line) {
    @take_turn(name, line)
    ["OK", prompt] = @phones[name].heard else panic("setting off gets an OK and a prompt")
    _ = expected[name].pop()
    expected[name].push(prompt)
  }

  expect board.relay.value == @board.relay.value
  for listener, phone in @phones {
    expect board.take_outbox(phone.caller).text.lines().map(line => copy line) == expected[listener]
  }
}

fn Day.take_turn(edit self, name: Text, line: Str) {
  earlier = @begin_turn()
  @send(name, line)
  @end_turn(name, earlier)
}

// Rule 2: the prompt that ON leaves out can't be a warning that would have been news.
fn line_to_go_on(was: Phone, now: Phone) -> Text? {
  [keyword, _, to, ..] = now.prompt else return none
  if keyword == "NEXT" { return "GO {to}" }
  stretch = lanes_along(now.prompt[1..])
  unguided =
    Set.of(was.route.filter(step => step.guide is none).map(step => lane(step.from, step.to)))
  if was.warned_stretch.has_all(stretch) and unguided.has_all(stretch) {
    "ALONE {to}"
  } else {
    none
  }
}

// Why a SAY or a TELL should be refused.
fn talk_refusal(phone: Phone, words: [Text], must_tell: Set<Caller>) -> Refusal? {
  partner = phone.partner else return :nobody_there
  match words {
    ["TELL", name, ..] if name != partner => :not_them
    ["SAY", ..] if must_tell.has(phone.caller) => :new_partner
    else => none
  }
}

// Why an ADD, a SKIP or a STOPS from a carrier who's walking should be refused.
fn round_refusal(phone: Phone, words: [Text], lanes: Set<Lane>) -> Refusal? {
  if not phone.is_round { return :no_round }
  match words {
    ["ADD", ..] if not words[1..].all(stop => is_on_map(stop, lanes)) => :no_such_landmark
    ["ADD", ..] if not phone.is_on_a_lane and words.has(phone.landmark) => :same_landmark
    ["SKIP", stop] if not phone.stops.has(stop) => :not_a_stop
    ["SKIP", _] if phone.stops.size == 1 => :last_stop
    else => none
  }
}

fn is_on_map(landmark: Str, lanes: Set<Lane>) -> Bool {
  lanes.any(ends => ends.0 == landmark or ends.1 == landmark)
}

// ## What they hear

fn Day.listen(edit self, name: Str) {
  var phone = @phones[name]
  earlier_partner = copy phone.partner
  text = @board.take_outbox(phone.caller).text
  if carrier_names.has(name) { @check_blocked_notices(phone, text) }
  check_stop_notices(replace(edit phone.reply, []), phone.arrival.take(), text)
  phone.is_route_announced = false
  var previous = ""
  for line in text.lines() {
    words = words_of(line)
    @keywords_heard.add(words[0])
    expect (previous == "NEXT-STOP") == (words[0] == "ROUTE" and phone.is_round)
    previous = words[0]
    if words[0] != "SAID" { @overheard.add("{name}: {line}\n") }
    match words {
      ["TALKING", other] => {
        expect replace(edit phone.partner, other) is none  // Rule 3
        partner = @phones[other].caller
        _ = @may_hear.get_or_insert(phone.caller, Set.of([partner]))
        if replace(edit @last_partners.get_or_insert(phone.caller, partner), partner) != partner {
          @must_tell.add(phone.caller)
        }
      }
      ["ENDED", other] => {
        expect phone.partner.take() == other
        phone.asked = none
      }
      ["SAID", speaker, said, secret] => {
        expect secret == @secret
        expect phone.partner == speaker and said == speaker and @words_in_flight.take() == said
        expect @may_hear[@phones[speaker].caller].has(phone.caller)  // Rule 11
      }
      ["ASK", from, to] => {
        expect phone.knows.has(lane(from, to))  // Rule 1
        phone.asked = (from, to)
      }
      ["HANDOVER", landmark, from, to] => {  // Rule 4
        for guide in [from, to] {
          expect @phones[guide].knows.any(known => known.0 == landmark or known.1 == landmark)
        }

        if not phone.stops.is_empty() {
          expect phone.landmark == landmark and not phone.is_on_a_lane
        }
      }
      ["NEXT-STOP", stop] => phone.next_stop = stop
      ["ROUTE", _] => {
        phone.is_route_announced = true
        phone.route = []
        phone.no_way_from = none
        phone.is_route_fresh = true
      }
      ["LEG", guide, ..] => phone.route.append(steps_along(words[2..], guide))
      ["GAP", ..] => phone.route.append(steps_along(words[1..], none))
      ["NO-WAY", from, stop] => {
        phone.next_stop = stop
        phone.route = []
        phone.prompt = []
        phone.no_way_from = from
      }
      ["NEXT" | "NO-GUIDE" | "WALKING" | "WALKING-ALONE" | "TURN-BACK", ..] => phone.prompt = words
      ["ARRIVED", _] => {
        phone = Phone { caller: phone.caller, partner: phone.partner }
      }
      else => {}
    }
  }

  // A carrier goes straight from one guide to another only by a handover, or after a hang-up.
  if carrier_names.has(name)
      and earlier_partner is some(from)
      and phone.partner is some(to)
      and from != to {
    expect text.contains("HANDOVER {phone.landmark} {from} {to}") or text.contains("HUNG-UP {from}")
  }

  phone.heard = text.lines().map(line => copy line)
  @phones[name] = phone
}

// Rule 10: STOP and LEFT come straight after the OK that they're due with, and ARRIVED comes last.
// None of them comes at any other time.
fn check_stop_notices(reply: [Text], arrival: Text?, heard: Str) {
  var lines = heard.lines().map(line => copy line)
  expect lines.first_items(reply.size) == reply
  if arrival is some(landmark) { expect lines.pop() == "ARRIVED {landmark}" }
  expect not lines[reply.size..].any(line => words_of(line)[0] is "STOP" | "LEFT" | "ARRIVED")
}

// A carrier is told once of a lane that's newly blocked, if it's underfoot or on their route.
fn Day.check_blocked_notices(self, phone: Phone, heard: Str) {
  var steps = copy phone.route
  if phone.is_on_a_lane { steps.insert(0, steps_along(phone.prompt[1..], none)[0]) }
  step = steps.first_where(step => lane(step.from, step.to) == @newly_blocked)
  expected: List<Text> = if step is some(first) { ["BLOCKED {first.from} {first.to}"] } else { [] }
  expect heard.lines().filter(line => line.starts_with("BLOCKED")).map(line => copy line)
    == expected
}

// A guide is told once that their carrier's lane is blocked, named the way that the carrier set
// off. That's when it's reported or they're put through, and it comes just ahead of any ASK.
fn Day.check_guide_is_told(self, guide: Phone) {
  talking = guide.heard.filter(line => line.starts_with("TALKING"))
  asks = guide.heard.filter(line => line.starts_with("ASK"))
  var due = List<Text>()
  if guide.partner is some(name) and @phones[name].is_on_a_lane {
    (from, to) = (@phones[name].landmark, @phones[name].heading)
    if @newly_blocked == lane(from, to) or (@blocked.has(lane(from, to)) and talking.size > 0) {
      due.push("BLOCKED {from} {to}")
    }
  }

  expect guide.heard.filter(line => line.starts_with("BLOCKED")) == due
  expect guide.heard.last_items(talking.size + due.size + asks.size) == talking + due + asks
}

fn words_of(line: Str) -> List<Text> { line.words().map(word => copy word) }

fn steps_along(path: [Text], guide: Text?) -> List<ToldStep> {
  List.filled_by(path.size - 1, i => ToldStep { from: path[i], to: path[i + 1], guide })
}

fn lanes_along(path: [Text]) -> Set<Lane> {
  Set.of(steps_along(path, none).map(step => lane(step.from, step.to)))
}

// ## What has to be true afterward

fn Day.check(self, name: Str, phone: Phone) {
  if phone.partner is some(partner) { expect @phones[partner].partner == name }  // Rule 3
  if phone.stops.is_empty() { return }

  if phone.held is some(held) {
    expect phone.route.map(step => ToldStep { ..step, guide: none }) == steps_along(held, none)
  }

  if phone.no_way_from is some(from) {
    expect not @can_reach(from, phone.stops) and phone.next_stop == phone.stops[0]
    if phone.is_on_a_lane { expect not @can_reach(phone.landmark, phone.stops) }  // Rule 9
  } else {
    @check_route(phone)
  }

  [keyword, from, to, ..] = phone.prompt else {
    expect phone.no_way_from == phone.landmark and phone.partner is none
    return
  }

  if not phone.is_on_a_lane { expect from == phone.landmark }
  if phone.partner is some(guide) {
    expect keyword is "NEXT" | "WALKING" | "TURN-BACK"
    expect @phones[guide].asked == (from, to)
  } else {
    expect keyword is "NO-GUIDE" | "WALKING-ALONE" | "TURN-BACK"

    // Rule 2: the warning names the whole stretch, and no more.
    if not phone.is_on_a_lane {
      size = phone.route.find_where(step => step.guide is not none) else phone.route.size
      expect keyword == "NO-GUIDE" and steps_along(phone.prompt[1..], none) == phone.route[..size]
    }

    // Rule 7
    expect @phones.all(
      (_, other) => other.partner is not none or not other.knows.has(lane(from, to))
    )
  }
}

// Rule 6: the route that the carrier last heard still gets them there.
fn Day.check_route(self, phone: Phone) {
  first = phone.route[0]
  expect phone.prompt[1..3] == [first.from, first.to] and first.guide == phone.partner
  end = phone.route[phone.route.size - 1].to
  expect phone.stops.has(end) and (phone.next_stop == end or not phone.is_round)
  for i, step in phone.route {
    if i > 0 { expect step.from == phone.route[i - 1].to }
    walked = lane(step.from, step.to)
    is_underfoot = i == 0 and phone.is_on_a_lane
    expect @lanes.has(walked) and (is_underfoot or not @blocked.has(walked))
    if step.guide is some(guide) { expect @phones[guide].knows.has(walked) }
  }
}

// A carrier on a lane is turned back by their own report of it or their guide's, or when the only
// way is behind them. Nothing else turns them, and nothing turns them twice.
fn Day.check_heading(self, name: Text, was: Phone) {
  phone = @phones[name]
  if phone.stops.is_empty() { return }
  [keyword, from, to, ..] = was.prompt else panic("a carrier sets off as prompted")
  is_reported = @report is some((reporter, reported))
    and reported == lane(from, to)
    and (reporter == name or reporter == was.partner)
  is_way_behind = not @can_reach(to, phone.stops) and @can_reach(from, phone.stops)

  if keyword == "TURN-BACK" {
    expect phone.prompt == was.prompt
  } else if is_reported or is_way_behind {
    expect phone.prompt == ["TURN-BACK", to, from]
  } else {
    expect phone.prompt[0] != "TURN-BACK" and phone.prompt[1..] == [from, to]
  }
}

// A guide who comes free doesn't pass over this carrier for one whose walk began later.
fn Day.check_turn(self, name: Text, earlier: Map<Text, Phone>) {
  phone = @phones[name]
  [_, from, to, ..] = phone.prompt else return
  if phone.partner is not none or earlier[name].prompt != phone.prompt { return }
  for other_name, other in @phones {
    guide = other.partner else continue
    if other.walk_number > phone.walk_number and earlier[other_name].partner != guide {
      expect not @phones[guide].knows.has(lane(from, to)) or @may_begin_alone(phone, guide, earlier)
    }
  }
}

// Even with this guide, the waiting carrier has a best route that begins with a stretch. A guide
// isn't kept for a later lane, so they may go to someone else, and leave the carrier's route as it
// was.
fn Day.may_begin_alone(self, phone: Phone, guide: Text, earlier: Map<Text, Phone>) -> Bool {
  if phone.stops.is_empty() { return false }
  ["NO-GUIDE", from, to, ..] = phone.prompt else return false
  taken = guide_names.filter(name => {
    @phones.get(name)?.partner is some(carrier) and earlier.get(name)?.partner != carrier
  })

  var guided = Ways(), alone = Ways()
  guided[(to, guide)] = (0, 1, 1)
  for next in landmarks {
    if @lanes_open_to(phone).has(lane(from, next)) { alone[(next, none)] = (1, 0, 1) }
  }

  @best_score(alone, phone, @free_guides() + taken) is some(best_alone)
    and @best_score(guided, phone, @free_guides() + [guide]) is some(best_guided)
    and best_alone <= best_guided
}

fn Day.free_guides(self) -> List<Text> {
  guide_names.filter(guide => @phones.get(guide) is some(phone) and phone.partner is none)
}

fn Day.can_reach(self, from: Str, stops: [Text]) -> Bool {
  var reached = Set<Text>()
  reached.add(from)
  for _ in landmarks {
    for (a, b) in @lanes.difference(@blocked) {
      if reached.has(a) or reached.has(b) { reached.extend([a, b]) }
    }
  }

  stops.any(stop => reached.has(stop))
}

// ## Rule 6, against a slow model

// The lanes without a guide, the changes of guide, and the lanes.
type Score = (Int, Int, Int)

fn add_step(score: Score, before: Text?, guide: Text?) -> Score {
  is_change = guide is not none and guide != before
  (score.0 + Int(guide is none), score.1 + Int(is_change), score.2 + 1)
}

fn score_of(first_guide: Text?, route: [ToldStep]) -> Score {
  var score: Score = (0, 0, 0), before = first_guide
  for step in route {
    score = add_step(score, before, step.guide)
    before = step.guide
  }

  score
}

// The best way to each landmark with each guide, or with nobody.
type Ways = Map<(Text, Text?), Score>

fn Day.lanes_open_to(self, phone: Phone) -> Set<Lane> {
  phone.held.map(held => lanes_along(held)) else @lanes.difference(@blocked)
}

// Goes on from these ways, a lane at a time, until none can be bettered.
fn Day.best_score(self, take ways: Ways, phone: Phone, guides: [Text]) -> Score? {
  var steps = List<ToldStep>()
  for (a, b) in @lanes_open_to(phone) {
    steps.append(steps_along([a, b, a], none))
    for guide in guides {
      if @phones[guide].knows.has((a, b)) { steps.append(steps_along([a, b, a], guide)) }
    }
  }

  var unexplored = ways.keys()
  while unexplored.pop() is some(way) {
    for step in steps {
      if step.from != way.0 { continue }
      score = add_step(ways[way], way.1, step.guide)
      next = (copy step.to, copy step.guide)
      if ways.get(next) is some(known) and known <= score { continue }
      ways[next] = score
      unexplored.insert(0, next)
    }
  }

  ways.entry_list().filter(entry => phone.stops.has(entry.key.0)).map(entry => entry.value).min()
}

fn is_free_for(phones: Map<Text, Phone>, guide: Text, carrier: Str) -> Bool {
  phones.get(guide) is some(phone) and (phone.partner is none or phone.partner == carrier)
}

// A route is the best with the guides who are free after the line. If the line took several from
// their carriers, it may leave those out. It can't count on one who was busy throughout.
fn Day.check_fresh_route(self, name: Text, earlier: Map<Text, Phone>) {
  phone = @phones[name]
  first = phone.route.first() else return
  if phone.stops.is_empty() { return }
  let_go = guide_names.filter(guide => {
    earlier.get(guide)?.partner is some(carrier)
      and @phones.get(guide) is some(now)
      and now.partner != carrier
  })

  guides = guide_names.filter(guide => {
    is_free_for(@phones, guide, name) and (let_go.size <= 1 or is_free_for(earlier, guide, name))
  })

  // Only the handover is excused. From the new guide on, the route still has to be the best.
  is_excused = @was_handed_over_in_vain(name, earlier, guides)
  own_guide = if is_excused { phone.partner } else { earlier[name].partner }

  var ways = Ways()
  if not phone.is_on_a_lane {
    ways[(first.from, own_guide)] = (0, 0, 0)
  } else if own_guide is some(guide) and @phones.has(guide) {
    expect first.guide == guide  // A guide stays to the end of a lane.
    ways[(first.to, own_guide)] = (0, 0, 1)
  } else {
    ways[(first.to, none)] = (1, 0, 1)
    for guide in guides {
      if @phones[guide].knows.has(lane(first.from, first.to)) {
        ways[(first.to, guide)] = (0, 1, 1)
      }
    }
  }

  best = @best_score(ways, phone, guides) else panic("the route is a way there")
  if @may_fall_short(name, earlier) { return }
  expect score_of(own_guide, phone.route) <= best
  for step in phone.route {
    guide = step.guide else continue
    expect is_free_for(earlier, guide, name) or @phones[guide].partner != earlier[guide].partner
  }
}

// The line broke the routes of several carriers who had guides, and this is one of them.
fn Day.may_fall_short(self, name: Text, earlier: Map<Text, Phone>) -> Bool {
  replanned = earlier.filter((carrier, was) => {
    @phones.has(carrier) and was.partner is not none and @has_lost_route(carrier, was)
  })

  replanned.size > 1 and replanned.has(name)
}

// The line broke this carrier's route, and they were handed over for the sake of a guide further
// on, whom a waiting carrier then took. With that guide, the handover would have been on a best
// route.
fn Day.was_handed_over_in_vain(
  self,
  name: Text,
  earlier: Map<Text, Phone>,
  guides: [Text],
) -> Bool {
  (was, phone) = (earlier[name], @phones[name])
  (some(from), some(to)) = (was.partner, phone.partner) else return false
  if from == to or not @phones.has(from) or not @has_lost_route(name, was) { return false }
  taken = guide_names.filter(guide => {
    @phones.get(guide)?.partner is some(other) and other != name and is_waiting(earlier[other])
  })

  var kept = Ways(), handed_over = Ways()
  kept[(phone.landmark, from)] = (0, 0, 0)
  for next in landmarks {
    if @phones[to].knows.difference(@blocked).has(lane(phone.landmark, next)) {
      handed_over[(next, to)] = (0, 1, 1)
    }
  }

  not taken.is_empty()
    and @best_score(handed_over, phone, guides + taken) == @best_score(kept, phone, guides + taken)
}

// A guide on the route has just hung up, or a report has shut a lane ahead or turned them back.
fn Day.has_lost_route(self, name: Text, was: Phone) -> Bool {
  ahead = was.route.last_items(max(was.route.size - Int(was.is_on_a_lane), 0))
  is_turned = @phones[name].prompt is ["TURN-BACK", ..] and was.prompt is not ["TURN-BACK", ..]
  was.route.any(step => step.guide is some(guide) and not @phones.has(guide))
    or ahead.any(step => lane(step.from, step.to) == @newly_blocked)
    or (@report is not none and is_turned)
}

// After an ADD or a SKIP, a route that still works is only replaced by a better one. But if that
// lets a guide go, someone else may be put through, and upset the new route in its turn.
fn Day.check_kept_route(self, name: Text, earlier: Map<Text, Phone>) {
  (was, phone) = (earlier[name], @phones[name])
  last = was.route.last() else return
  is_upset = was.partner is not none and @phones.any((other, now) => {
    other != name
      and not now.stops.is_empty()
      and now.partner is not none
      and earlier[other].partner is none
  })

  if is_upset { return }
  guides = guide_names.filter(guide => is_free_for(earlier, guide, name))
  ahead = was.route[Int(was.is_on_a_lane)..]
  if phone.is_route_announced and phone.stops.has(last.to) and @can_be_walked(ahead, guides) {
    expect score_of(was.partner, phone.route) < score_of(was.partner, was.route)
  }
}

fn is_waiting(phone: Phone) -> Bool {
  not phone.stops.is_empty() and phone.partner is none and not phone.is_on_a_lane
}

// A waiting carrier always has the best route with the guides who are free. They only hear a new
// one if it's better, or theirs can't be walked as they were told, or they've skipped its stop.
fn Day.check_waiting_route(self, phone: Phone, earlier: read Phone?) {
  if phone.stops.is_empty() { return }
  guides = @free_guides()
  expect @can_be_walked(phone.route, guides)  // Rule 8
  if earlier is some(was)
      and is_waiting(was)
      and not was.route.is_empty()
      and phone.is_route_announced {
    expect not @can_be_walked(was.route, guides)
      or not phone.stops.has(was.route[was.route.size - 1].to)
      or score_of(none, phone.route) < score_of(none, was.route)
  }

  var ways = Ways()
  ways[(phone.landmark, none)] = (0, 0, 0)
  best = @best_score(ways, phone, guides) else return
  expect not phone.route.is_empty() and score_of(none, phone.route) <= best
}

fn Day.can_be_walked(self, route: [ToldStep], guides: [Text]) -> Bool {
  route.all(step => {
    not @blocked.has(lane(step.from, step.to))
      and (step.guide is not some(guide) or guides.has(guide))
  })
}

test "the rules hold all day" (seed: u64) { _ = play(seed, 300) }

test "the rules hold all day with rounds" (seed: u64) {
  for later in 0..10 { _ = play(seed +% u64(later), 300, has_rounds: true) }
}

test "the rules hold all day with ON" (seed: u64) {
  for later in 0..10 {
    _ = play(seed +% u64(later), 300, has_rounds: later > 2, has_on: true)
  }
}

test "the rules hold all day when carriers keep going back" (seed: u64) {
  for later in 0..10 {
    _ = play(seed +% u64(later), 300, has_rounds: later > 4, has_on: true, has_dithering: true)
  }
}

// Rule 13. While Pat is on each lane, the other carriers try to take guides who come later on Pat's
// route. Returns whether Pat has arrived, or has no way, after three lanes for each landmark.
fn walk_against_rivals(seed: u64) -> Bool {
  var rng = random.new(seed), day = Day {}
  for name in guide_names + carrier_names {
    day.dial_in(name)
    day.listen(name)
  }

  for name in guide_names {
    for _ in 0..3 { day.take_turn(name, "KNOW {choose_path(edit rng, 1)}") }
  }

  stops = "{pick(edit rng, landmarks)} {pick(edit rng, landmarks)}"
  day.take_turn("pat", pick(edit rng, ["WALK {stops}", "ROUND {stops}"]))
  for _ in 0..3 * landmarks.size {
    [keyword, _, to, ..] = copy day.phones["pat"].prompt else return true
    if not day.phones["pat"].is_on_a_lane {
      day.take_turn("pat", "{if keyword == "NEXT" { "GO" } else { "ALONE" }} {to}")
    }

    for rival in ["sam", "tam"] {
      if not day.phones[rival].stops.is_empty() { day.take_turn(rival, "CANCEL") }
      step = rng.choice(day.phones["pat"].route[1..].first_items(2)) else continue
      day.take_turn(rival, "WALK {step.from} {step.to}")
    }

    if rng.below(2) == 0 { day.send_on("pat", to) } else { day.take_turn("pat", "AT {to}") }
  }

  day.phones["pat"].stops.is_empty()
}

test "a carrier who follows every prompt arrives, whatever the others do" (seed: u64) {
  for later in 0..20 { expect walk_against_rivals(seed +% u64(later)) }
}

test "a route may fall short when one line replans several carriers who have guides" {
  _ = play(940323560014394652, 150)

  // One route counts on a guide whom another carrier lets go, and then takes back.
  _ = play(3177, 60)
}

test "a handover may be needless when a waiting carrier takes the guide that it was for" {
  _ = play(26247, 300)
}

test "what's said on a call makes no difference to anything else that's heard" (seed: u64) {
  for has_rounds in [false, true] {
    expect play(seed, 150, "left", has_rounds).overheard
      == play(seed, 150, "upstairs", has_rounds).overheard
  }
}

test "a long day has every kind of notice" {
  heard = play(1, 5_000).keywords_heard
  expect heard.keys().sorted().join(" ")
    == "ARRIVED ASK BLOCKED ENDED GAP HANDOVER HUNG-UP LEG NEXT NO-GUIDE NO-WAY OK ROUTE SAID "
      + "TALKING TURN-BACK WALKING WALKING-ALONE"
  expect play(1, 5_000, has_rounds: true).keywords_heard.difference(heard).keys().sorted()
    == ["LEFT", "NEXT-STOP", "STOP"]
}

test "a long day of dithering has many held routes" {
  expect play(1, 5_000, has_dithering: true).hold_count >= 20
}

test "a caller who falls too far behind is cut off, and never just misses a notice" {
  var day = Day {}, tx = Tx.for_test()
  day.dial_in("pat")
  caller = day.phones["pat"].caller
  day.board.outboxes.tell(edit tx, caller, "x".repeat(outboxes.max_outbox_size - 20))
  day.board.outboxes.tell(edit tx, caller, "NO-GUIDE well mill")
  day.board.outboxes.tell(edit tx, caller, "OK")

  outbox = day.board.take_outbox(caller)
  expect outbox.is_last and outbox.text.ends_with("x\nBYE you fell too far behind\n")
}
