// What has to be true of each turn of a random day. The numbers are the rules in NOTES.md. A check
// changes nothing, and only lets the relay off by one of the excuses in excuses.tests.
import ../refusal { Refusal }
import ./best_routes { best_score, can_reach, score_of }
import ./excuses
import ./model {
  Lane, Model, Phone, ToldStep, ToldWalk, Turn, guide_names, lane, steps_along, words_of,
}

pub fn check_turn(turn: Turn) {
  turn.check_answer()
  for name, phone in turn.after.phones {
    turn.check_stop_notices(name)
    turn.check_route_notices(name)
    turn.check_asks(name)
    turn.check_calls(name)
    turn.check_handovers(name)
    turn.check_talk(name)
    if guide_names.has(name) {
      turn.check_guide_hears_blocked(name)
    } else {
      turn.check_carrier_hears_blocked(name)
    }

    if phone.is_walking() { turn.check_walk(name) } else { expect phone.walk == ToldWalk {} }
  }
}

fn Turn.check_walk(self, name: Text) {
  phone = @after.phones[name]
  @after.check_route(phone)
  @after.check_prompt(phone)
  @check_place_in_line(name)
  if phone.walk.is_on_a_lane { @check_heading(name) }
  if phone.is_waiting() { @check_waiting_route(name) }

  // A route is fresh if it has just been announced, or looked at and kept.
  has_changed_stops = @words_from(name) is ["ADD" | "SKIP", ..]
  if has_changed_stops or @words_from(name) is ["AT", _] or @is_route_announced(name) {
    @check_fresh_route(name)
  }

  if has_changed_stops { @check_kept_route(name) }
}

fn Turn.is_route_announced(self, name: Text) -> Bool { not @lines_heard(name, "ROUTE").is_empty() }

// ## Whether a line is accepted

fn Turn.check_answer(self) {
  (name, words, refusal): (Text, List<Text>, Refusal?) = match @event {
    :accepted(name, words) => (name, words, none)
    :refused(name, words, refusal) => (name, words, refusal)
    :dialed(_, _) | :dropped(_) => return
  }

  phone = @before.phones[name]
  if refusal is not none { expect not is_as_prompted(words, phone.walk) }
  match words {
    ["SAY" | "TELL", ..] => expect refusal == talk_refusal(phone, words)
    ["ADD" | "SKIP" | "STOPS", ..] =>
      expect refusal == round_refusal(phone.walk, words, @before.lanes)
    ["KNOW", ..] if refusal is not none => {
      expect steps_along(words[1..], none).any(step => step.from == step.to)
    }
    ["GO" | "ALONE", to] if refusal is none => {
      from = phone.walk.landmark
      expect not @before.blocked.has(lane(from, to))  // Rule 5
      if phone.partner is none {                      // Rule 2
        expect words[0] == "ALONE" and phone.walk.prompt[..3] == ["NO-GUIDE", from, to]
      }
    }
    else => {}
  }
}

fn is_as_prompted(words: [Text], walk: ToldWalk) -> Bool {
  [keyword, _, to, ..] = walk.prompt else return false
  (keyword == "NEXT" and words == ["GO", to])
    or (keyword == "NO-GUIDE" and words == ["ALONE", to])
    or (walk.is_on_a_lane and words == ["AT", to])
}

// Why a SAY or a TELL should be refused.
fn talk_refusal(phone: Phone, words: [Text]) -> Refusal? {
  partner = phone.partner else return :nobody_there
  match words {
    ["TELL", name, ..] if name != partner => :not_them
    ["SAY", ..] if phone.must_tell => :new_partner
    else => none
  }
}

// Why an ADD, a SKIP or a STOPS from a carrier who's walking should be refused.
fn round_refusal(walk: ToldWalk, words: [Text], lanes: Set<Lane>) -> Refusal? {
  if not walk.is_round { return :no_round }
  match words {
    ["ADD", ..] if not words[1..].all(stop => touches(lanes, stop)) => :no_such_landmark
    ["ADD", ..] if not walk.is_on_a_lane and words.has(walk.landmark) => :same_landmark
    ["SKIP", stop] if not walk.stops.has(stop) => :not_a_stop
    ["SKIP", _] if walk.stops.size == 1 => :last_stop
    else => none
  }
}

fn touches(lanes: Set<Lane>, landmark: Str) -> Bool {
  lanes.any(ends => ends.0 == landmark or ends.1 == landmark)
}

// ## What each caller hears

// Rule 10: STOP and LEFT come straight after the OK that they're due with, and ARRIVED comes last.
// None of them comes at any other time.
fn Turn.check_stop_notices(self, name: Text) {
  var first = List<Text>(), last = List<Text>()
  if @words_from(name) is [keyword, ..] {
    was = @before.phones[name].walk
    first.push("OK")
    if was.is_round and keyword is "STOPS" | "CANCEL" { first.push("LEFT {was.stops.join(" ")}") }
    if @words_from(name) is ["AT", stop] and was.stops.has(stop) {
      if was.is_round { first.push("STOP {stop} {was.stops.size - 1}") }
      if was.stops.size == 1 { last.push("ARRIVED {stop}") }
    }
  }

  heard = @heard[name]
  expect heard.first_items(first.size) == first and heard.last_items(last.size) == last
  between = heard[first.size..heard.size - last.size]
  expect not between.any(line => line.cut(' ').0 is "STOP" | "LEFT" | "ARRIVED")
}

// Only a carrier who's walking hears a ROUTE. On a round, and only then, NEXT-STOP comes just
// ahead.
fn Turn.check_route_notices(self, name: Text) {
  phone = @after.phones[name]
  var previous = ""
  for line in @heard[name] {
    keyword = line.cut(' ').0
    if keyword == "ROUTE" { expect phone.is_walking() }
    expect (previous == "NEXT-STOP") == (keyword == "ROUTE" and phone.walk.is_round)
    previous = keyword
  }
}

// Rule 1
fn Turn.check_asks(self, name: Text) {
  for line in @lines_heard(name, "ASK") {
    [_, from, to] = words_of(line) else panic("an ASK names a lane")
    expect @after.phones[name].knows.has(lane(from, to))
  }
}

// Rule 3: each call ends before the next begins, and both ends agree on who's talking.
fn Turn.check_calls(self, name: Text) {
  var partner: Text? = @before.phones.get(name)?.partner
  for line in @heard[name] {
    if line.strip_prefix("TALKING ") is some(other) { expect replace(edit partner, other) is none }
    if line.strip_prefix("ENDED ") is some(other) { expect partner.take() == other }
  }

  if partner is some(other) { expect @after.phones[other].partner == name }
}

// Rule 4
fn Turn.check_handovers(self, name: Text) {
  phone = @after.phones[name]
  for line in @lines_heard(name, "HANDOVER") {
    [_, landmark, from, to] =
      words_of(line) else panic("a HANDOVER names a landmark and two guides")
    for guide in [from, to] { expect touches(@after.phones[guide].knows, landmark) }

    if phone.is_walking() {
      expect phone.walk.landmark == landmark and not phone.walk.is_on_a_lane
    }
  }

  // A carrier goes straight from one guide to another only by a handover, or after a hang-up.
  if not guide_names.has(name)
      and @before.phones.get(name)?.partner is some(from)
      and phone.partner is some(to)
      and from != to {
    expect @heard[name].has("HANDOVER {phone.walk.landmark} {from} {to}")
      or @heard[name].has("HUNG-UP {from}")
  }
}

// Rules 3 and 11: words reach the speaker's partner once, and nobody else.
fn Turn.check_talk(self, name: Text) {
  var due = List<Text>()
  if @event is :accepted(speaker, words)
      and words[0] is "SAY" | "TELL"
      and @before.phones[speaker].partner == name {
    expect @after.phones[speaker].addressees.has(@after.phones[name].caller)
    due.push("SAID {speaker} {words[if words[0] == "SAY" { 1 } else { 2 }..].join(" ")}")
  }

  expect @lines_heard(name, "SAID") == due
}

// A carrier is told once of a lane that's newly blocked, if it's underfoot or on their route.
fn Turn.check_carrier_hears_blocked(self, name: Text) {
  var due = List<Text>()
  if @newly_blocked() is some(shut) {
    was = @before.phones[name].walk
    var steps = copy was.route
    if was.is_on_a_lane { steps.insert(0, steps_along(was.prompt[1..], none)[0]) }
    if steps.first_where(step => step.lane() == shut) is some(step) {
      due.push("BLOCKED {step.from} {step.to}")
    }
  }

  expect @lines_heard(name, "BLOCKED") == due
}

// A guide is told once that their carrier's lane is blocked, named the way that the carrier set
// off. That's when it's reported or they're put through, and it comes just ahead of any ASK.
fn Turn.check_guide_hears_blocked(self, name: Text) {
  (talking, asks) = (@lines_heard(name, "TALKING"), @lines_heard(name, "ASK"))
  var due = List<Text>()
  if @after.phones[name].partner is some(carrier) and @after.phones[carrier].walk.is_on_a_lane {
    walk = @after.phones[carrier].walk
    underfoot = lane(walk.landmark, walk.heading)
    if @newly_blocked() == underfoot or (@after.blocked.has(underfoot) and talking.size > 0) {
      due.push("BLOCKED {walk.landmark} {walk.heading}")
    }
  }

  expect @lines_heard(name, "BLOCKED") == due
  expect @heard[name].last_items(talking.size + due.size + asks.size) == talking + due + asks
}

// ## Where that leaves a carrier

// Rule 6: the route that the carrier last heard still gets them there, or else there's no way.
fn Model.check_route(self, phone: Phone) {
  walk = phone.walk
  if walk.held is some(held) {
    expect walk.route.map(step => ToldStep { ..step, guide: none }) == steps_along(held, none)
  }

  if walk.no_way_from is some(from) {
    expect not can_reach(self, from, walk.stops) and walk.next_stop == walk.stops[0]
    if walk.is_on_a_lane { expect not can_reach(self, walk.landmark, walk.stops) }  // Rule 9
    return
  }

  first = walk.route[0]
  expect walk.prompt[1..3] == [first.from, first.to] and first.guide == phone.partner
  end = walk.route[walk.route.size - 1].to
  expect walk.stops.has(end) and (walk.next_stop == end or not walk.is_round)
  for i, step in walk.route {
    if i > 0 { expect step.from == walk.route[i - 1].to }
    is_underfoot = i == 0 and walk.is_on_a_lane
    expect @lanes.has(step.lane()) and (is_underfoot or not @blocked.has(step.lane()))
    if step.guide is some(guide) { expect @phones[guide].knows.has(step.lane()) }
  }
}

// The carrier's last prompt says truly whether they have a guide, who was asked about that lane.
fn Model.check_prompt(self, phone: Phone) {
  walk = phone.walk
  [keyword, from, to, ..] = walk.prompt else {
    expect walk.no_way_from == walk.landmark and phone.partner is none
    return
  }

  if not walk.is_on_a_lane { expect from == walk.landmark }
  if phone.partner is some(guide) {
    expect keyword is "NEXT" | "WALKING" | "TURN-BACK"
    expect @phones[guide].asked == (from, to)
    return
  }

  expect keyword is "NO-GUIDE" | "WALKING-ALONE" | "TURN-BACK"

  // Rule 2: the NO-GUIDE names the whole stretch, and no more.
  if not walk.is_on_a_lane {
    size = walk.route.find_where(step => step.guide is not none) else walk.route.size
    expect keyword == "NO-GUIDE" and steps_along(walk.prompt[1..], none) == walk.route[..size]
  }

  // Rule 7
  expect not @free_guides().any(guide => @phones[guide].knows.has(lane(from, to)))
}

// A carrier on a lane is turned back by their own report of it or their guide's, or when the only
// way is behind them. Nothing else turns them, and nothing turns them twice.
fn Turn.check_heading(self, name: Text) {
  (was, walk) = (@before.phones[name], @after.phones[name].walk)
  [keyword, from, to, ..] = was.walk.prompt else panic("a carrier sets off as prompted")
  is_reported = @report() is some((reporter, reported))
    and reported == lane(from, to)
    and (reporter == name or reporter == was.partner)
  is_way_behind = not can_reach(@after, to, walk.stops) and can_reach(@after, from, walk.stops)

  if keyword == "TURN-BACK" {
    expect walk.prompt == was.walk.prompt
  } else if is_reported or is_way_behind {
    expect walk.prompt == ["TURN-BACK", to, from]
  } else {
    expect walk.prompt[0] != "TURN-BACK" and walk.prompt[1..] == [from, to]
  }
}

// A guide who comes free doesn't pass over this carrier for one whose walk began later.
fn Turn.check_place_in_line(self, name: Text) {
  phone = @after.phones[name]
  [_, from, to, ..] = phone.walk.prompt else return
  if phone.partner is not none or @before.phones[name].walk.prompt != phone.walk.prompt { return }
  for other_name, other in @after.phones {
    guide = other.partner else continue
    if other.walk.number > phone.walk.number and @before.phones[other_name].partner != guide {
      expect not @after.phones[guide].knows.has(lane(from, to))
        or excuses.may_begin_alone(self, name, guide)
    }
  }
}

// ## Rule 6, against the slow model

// A route is the best with the guides who are free after the line. It can't count on one who was
// busy throughout.
fn Turn.check_fresh_route(self, name: Text) {
  phone = @after.phones[name]
  first = phone.walk.route.first() else return
  guides = guide_names.filter(guide => {
    @after.is_free_for(guide, name) and not excuses.may_leave_out(self, name, guide)
  })

  // Only the handover is excused. From the new guide on, the route still has to be the best.
  is_excused = excuses.was_handed_over_in_vain(self, name, guides)
  own_guide = if is_excused { phone.partner } else { @before.phones[name].partner }

  // A guide stays to the end of a lane.
  if phone.walk.is_on_a_lane and own_guide is some(guide) and @after.phones.has(guide) {
    expect first.guide == guide
  }

  best = best_score(@after, phone.walk, own_guide, guides) else panic("the route is a way there")
  if excuses.may_fall_short(self, name) { return }
  expect score_of(own_guide, phone.walk.route) <= best
  for step in phone.walk.route {
    guide = step.guide else continue
    expect @before.is_free_for(guide, name)
      or @after.phones[guide].partner != @before.phones[guide].partner
  }
}

// After an ADD or a SKIP, a route that still works is only replaced by a better one.
fn Turn.check_kept_route(self, name: Text) {
  (was, walk) = (@before.phones[name], @after.phones[name].walk)
  last = was.walk.route.last() else return
  if excuses.may_be_upset(self, name) { return }
  guides = guide_names.filter(guide => @before.is_free_for(guide, name))
  ahead = was.walk.route[Int(was.walk.is_on_a_lane)..]
  if @is_route_announced(name) and walk.stops.has(last.to) and @after.can_be_walked(ahead, guides) {
    expect score_of(was.partner, walk.route) < score_of(was.partner, was.walk.route)
  }
}

// A waiting carrier always has the best route with the guides who are free. They only hear a new
// one if it's better, or theirs can't be walked as they were told, or they've skipped its stop.
fn Turn.check_waiting_route(self, name: Text) {
  (was, walk) = (@before.phones[name], @after.phones[name].walk)
  guides = @after.free_guides()
  expect @after.can_be_walked(walk.route, guides)  // Rule 8
  if was.is_waiting() and was.walk.route.last() is some(last) and @is_route_announced(name) {
    expect not @after.can_be_walked(was.walk.route, guides)
      or not walk.stops.has(last.to)
      or score_of(none, walk.route) < score_of(none, was.walk.route)
  }

  best = best_score(@after, walk, none, guides) else return
  expect not walk.route.is_empty() and score_of(none, walk.route) <= best
}

fn Model.can_be_walked(self, route: [ToldStep], guides: [Text]) -> Bool {
  route.all(step => {
    not @blocked.has(step.lane()) and (step.guide is not some(guide) or guides.has(guide))
  })
}
