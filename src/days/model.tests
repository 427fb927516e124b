// What the callers on a random day know, from nothing but what each has said and heard. This only
// keeps track. checks.tests says whether what they heard was right.
import ../caller { Caller }
import ../refusal { Refusal }

pub const guide_names: List<Text> = ["ana", "bo", "cy", "di"]
pub const carrier_names: List<Text> = ["pat", "sam", "tam"]
pub const landmarks: List<Text> = ["a", "b", "c", "d", "e", "f", "g", "h"]

pub type Lane = (Text, Text)

pub fn lane(a: Str, b: Str) -> Lane {
  if a < b { (a, b) } else { (b, a) }
}

pub data ToldStep { from: Text, to: Text, guide: Text? }

pub fn ToldStep.lane(self) -> Lane { lane(@from, @to) }

pub fn words_of(line: Str) -> List<Text> { line.words().map(word => copy word) }

pub fn steps_along(path: [Text], guide: Text?) -> List<ToldStep> {
  List.filled_by(path.size - 1, i => ToldStep { from: path[i], to: path[i + 1], guide })
}

pub fn lanes_along(path: [Text]) -> Set<Lane> {
  Set.of(steps_along(path, none).map(step => step.lane()))
}

// ## What lasts from turn to turn

// A walk as its carrier understands it.
pub data ToldWalk {
  stops: List<Text> = [],  // Those that are left. A caller who isn't walking has none.
  is_round: Bool = false,
  number: Int = 0,      // An earlier walk has a lower one.
  landmark: Text = "",  // The last one that the carrier was at.
  is_on_a_lane: Bool = false,
  heading: Text = "",                 // Where they last set off for.
  prompt: List<Text> = [],            // The words of the line that said what to do now.
  warned_stretch: Set<Lane> = Set(),  // The one that they last set off along, if they had no guide.
  route: List<ToldStep> = [],
  visits: List<Text> = [],   // Where they've been since the route was last freed.
  held: List<Text>? = none,  // If the route is held, its landmarks from the last on.
  no_way_from: Text? = none,
  next_stop: Text? = none,  // As the last NEXT-STOP or NO-WAY named it.
}

// One call.
pub data Phone {
  caller: Caller,
  partner: Text? = none,
  last_partner: Caller? = none,
  addressees: Set<Caller> = Set(),  // Their first partner, and any that they've named.
  must_tell: Bool = false,          // They've had a new partner since their last TELL.
  knows: Set<Lane> = Set(),
  asked: Lane? = none,
  walk: ToldWalk = ToldWalk {},
}

pub data Model {
  phones: Map<Text, Phone> = Map(),
  lanes: Set<Lane> = Set(),
  blocked: Set<Lane> = Set(),
  walk_count: Int = 0,
  hold_count: Int = 0,
}

pub fn Phone.is_walking(self) -> Bool { not @walk.stops.is_empty() }

pub fn Phone.is_waiting(self) -> Bool {
  @is_walking() and @partner is none and not @walk.is_on_a_lane
}

pub fn Model.free_guides(self) -> List<Text> {
  guide_names.filter(guide => @phones.get(guide) is some(phone) and phone.partner is none)
}

pub fn Model.is_free_for(self, guide: Text, carrier: Str) -> Bool {
  @phones.get(guide) is some(phone) and (phone.partner is none or phone.partner == carrier)
}

// ## One turn

pub type Event =
  | dialed(name: Text, caller: Caller)
  | accepted(name: Text, words: List<Text>)
  | refused(name: Text, words: List<Text>, refusal: Refusal)
  | dropped(names: List<Text>)

// One thing that happened, and the lines that each caller then heard.
pub data Turn { before: Model, event: Event, heard: Map<Text, List<Text>>, after: Model }

// The words of this caller's line, if that's what happened and it was accepted.
pub fn Turn.words_from(self, name: Str) -> [Text] {
  if @event is :accepted(speaker, words) and speaker == name { words } else { [] }
}

pub fn Turn.lines_heard(self, name: Str, prefix: Str) -> List<Text> {
  @heard[name].filter(line => line.starts_with(prefix))
}

// Who reported which lane as blocked.
pub fn Turn.report(self) -> (Text, Lane)? {
  :accepted(name, ["BLOCKED", a, b]) = @event else return none
  (name, lane(a, b))
}

pub fn Turn.newly_blocked(self) -> Lane? {
  (_, reported) = try @report()
  if @before.blocked.has(reported) { none } else { reported }
}

// ## What callers did

pub fn Model.note(edit self, event: Event) {
  match event {
    :dialed(name, caller) => @phones[name] = Phone { caller }
    :accepted(name, words) => @note_line(name, words)
    :refused(_, _, _) => {}
    :dropped(names) => for name in names { @note_hang_up(name) }
  }
}

fn Model.note_line(edit self, name: Str, words: [Text]) {
  match words {
    ["KNOW", ..] => {
      @phones[name].knows.add_all(lanes_along(words[1..]))
      @lanes.add_all(lanes_along(words[1..]))
    }
    ["BLOCKED", a, b] => if @blocked.add(lane(a, b)) { @free_routes_along(Set.of([lane(a, b)])) }
    ["CLEAR", a, b] => { @blocked.swap_remove(lane(a, b)) }
    ["WALK" | "ROUND", from, ..] => {
      @walk_count += 1
      edit walk = @phones[name].walk
      walk = ToldWalk { landmark: from, is_round: words[0] == "ROUND", number: @walk_count }
      walk.add_stops(words[2..])
    }
    ["ADD", ..] => @phones[name].walk.add_stops(words[1..])
    ["SKIP", stop] => @phones[name].walk.remove_stop(stop)
    ["CANCEL"] => @phones[name].walk = ToldWalk {}
    ["GO" | "ALONE", to] => @phones[name].set_off(to)
    ["AT", landmark] => @phones[name].walk.reach(landmark)
    ["TELL", partner, ..] => {
      named = @phones[partner].caller
      @phones[name].addressees.add(named)
      @phones[name].must_tell = false
    }
    ["BYE"] => @note_hang_up(name)
    else => {}
  }
}

fn Model.note_hang_up(edit self, name: Str) {
  gone = @phones.swap_remove(name) else panic("they were on the line")
  @free_routes_along(gone.knows)
}

fn Phone.set_off(edit self, toward: Text) {
  @walk.warned_stretch = if @partner is none { lanes_along(@walk.prompt[1..]) } else { Set() }
  @walk.is_on_a_lane = true
  @walk.heading = toward
}

fn ToldWalk.reach(edit self, landmark: Text) {
  if @route.first()?.to == landmark { _ = @route.remove(0) }
  @landmark = landmark
  @is_on_a_lane = false
  @visits.push(landmark)
  if edit @held is some(held) and held[0] != landmark { _ = held.remove(0) }
  if @stops.has(landmark) { @remove_stop(landmark) }
}

fn ToldWalk.add_stops(edit self, stops: [Text]) {
  for stop in stops { @stops.push_unique(stop) }

  @free_route()
}

fn ToldWalk.remove_stop(edit self, stop: Text) {
  @stops.retain(other => other != stop)
  @free_route()
}

// ## What they heard

pub fn Model.hear(edit self, name: Str, line: Str) {
  words = words_of(line)
  match words {
    ["TALKING", other] => {
      partner = @phones[other].caller
      @phones[name].put_through(other, partner)
    }
    ["ENDED", _] => {
      @phones[name].partner = none
      @phones[name].asked = none
    }
    ["ASK", from, to] => @phones[name].asked = (from, to)
    else => @phones[name].walk.hear(words)
  }
}

fn Phone.put_through(edit self, name: Text, partner: Caller) {
  match @last_partner {
    none => { @addressees.add(partner) }
    some(last) => if last != partner { @must_tell = true }
  }

  @partner = name
  @last_partner = partner
}

fn ToldWalk.hear(edit self, words: [Text]) {
  match words {
    ["NEXT-STOP", stop] => @next_stop = stop
    ["ROUTE", _] => {
      @route = []
      @no_way_from = none
    }
    ["LEG", guide, ..] => @route.append(steps_along(words[2..], guide))
    ["GAP", ..] => @route.append(steps_along(words[1..], none))
    ["NO-WAY", from, stop] => {
      @next_stop = stop
      @route = []
      @prompt = []
      @no_way_from = from
    }
    ["NEXT" | "NO-GUIDE" | "WALKING" | "WALKING-ALONE" | "TURN-BACK", ..] => @prompt = words
    ["ARRIVED", _] => self = ToldWalk {}
    else => {}
  }
}

// ## Held routes

// Call this once a turn has been checked, since the route that a third visit holds is first looked
// at as usual.
pub fn Model.hold_routes(edit self) {
  for _, edit phone in @phones {
    edit walk = phone.walk
    if walk.held is none and walk.visits.count(visit => visit == walk.landmark) == 3 {
      walk.held = [walk.landmark] + walk.route.map(step => copy step.to)
      @hold_count += 1
    }
  }
}

fn Model.free_routes_along(edit self, lanes: Set<Lane>) {
  for _, edit phone in @phones {
    if phone.walk.route.any(step => lanes.has(step.lane())) { phone.walk.free_route() }
  }
}

fn ToldWalk.free_route(edit self) {
  @held = none
  @visits = if @is_on_a_lane { [] } else { [@landmark] }
}
