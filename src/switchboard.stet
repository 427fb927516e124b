// The state that all connections share: the relay, and what each caller has yet to be sent.
//
// switchboard/terms.stet defines the terms that the claims use, and switchboard/lemmas.stet has the
// steps of rule 2's proof.
part switchboard/terms, switchboard/lemmas

import shared_state { SharedState, Tx, Visitor }
import ./addressees { Addressees }
import ./atlas { Atlas, LaneId }
import ./caller { Caller, knows }
import ./name { Name }
import ./notices
import ./outboxes { Outbox, Outboxes }
import ./planner { has_way_to_a_stop }
import ./protocol { Command, Introduction }
import ./refusal { Refusal }
import ./relay { Relay, is_along, search_count }
import ./silence { Wait, Waits }
import ./walk { Walk }

// Talk is refused well before an outbox fills, so that nobody can cut off a slow partner by
// talking.
const max_unread_talk = 64 << 10

pub shared port Shared = SharedState<Switchboard>

pub type Switchboard {
  pub readonly relay: Frozen<Relay>,  // It's frozen so that a change to an outbox doesn't copy it.
  outboxes: Outboxes = Outboxes(),
  addressees: Addressees = Addressees(),
  waits: Waits = Waits(),
  dropped: Set<Caller> = Set(),  // Their connections have ended, and they have yet to be hung up.
}
  // Nobody is left without a guide while one who knows their next lane is free, and nobody who
  // has no guide, or is on a lane, is left without a route while there's a way.
  claim @relay.strands_nobody()

  // A carrier who waits at a landmark never counts on a guide who's talking to someone else.
  claim @relay.misleads_nobody()

  // Nobody goes on along a blocked lane when the only way is behind them.
  claim @relay.cuts_nobody_off()

  // A carrier on a blocked lane has a route, if there's a way from the end that they left.
  claim every _, walk in @relay.walks {
    if walk.underfoot is some(entered) and @relay.atlas.blocked.has(entered.lane) {
      left = if entered.is_turning_back { walk.landmark } else { entered.from }
      walk.ahead is not none or not has_way_to_a_stop(@relay.atlas, left, walk.stops)
    }
  }

  // Only a command can give a guide marks, and `run` says which.
  claim every pub method except [run] { @relay.has_marks_of(old @relay.value) }

  // Only a command or a hang-up can change a carrier's stops or set them back, and those say how.
  claim every pub method except [run, hang_up_dropped] {
    every carrier, _ in old @relay.walks { @relay.only_replans(old @relay.value, carrier) }
  }

  // A carrier whose next lane has no guide was last told of that whole stretch.
  claim every carrier, walk in @relay.walks {
    if walk.guide is none and walk.underfoot is none and walk.current_step() is not none {
      @outboxes.last_prompts.get(carrier) is some(:no_guide(stretch))
        and notices.names_stretch_ahead(stretch, walk, @relay.atlas)
    }
  }

  // What a carrier on a lane is taken to have been warned of, their last NO-GUIDE did name.
  claim has_warned(@outboxes, @relay.value)

  // Only a command sets anyone off, and `run` says what they must have been warned of.
  claim every pub method except [run] { @relay.lets_nobody_set_off(old @relay.value) }

  // A caller's first partner is noted as they're put through, and stays until they hang up.
  claim @addressees.covers(@relay.walks)
  claim every pub method {
    every speaker: Caller {
      (old @dropped).has(speaker) or @addressees.keeps_first(old @addressees, speaker, @relay.walks)
    }
  }

  // Only a command names a partner, and `run` says which.
  claim every pub method except [run] { identical(@addressees.named, old @addressees.named) }

fn Switchboard.visit_tables(edit self, edit visitor: Visitor) {
  @outboxes.visit_tables(edit visitor)
  @addressees.visit_tables(edit visitor)
  @waits.visit_tables(edit visitor)
}

pub fn new(take atlas: Atlas) -> SharedState<Switchboard> {
  shared_state.new(Switchboard { relay: Frozen.of(Relay(atlas)) }, Switchboard.visit_tables)
}

// ## Calls

pub fn Switchboard.dial_in(edit self, edit tx: Tx, introduction: Introduction) -> Caller {
  Introduction { role, name } = introduction
  caller = @relay.edit_value(relay => relay.dial_in(role, name))
  @outboxes.open(caller)
  @outboxes.tell(edit tx, caller, "OK {role.name} {name}")
  caller
}

pub fn Switchboard.note_drop(edit self, caller: Caller) { @dropped.add(caller) }

pub fn Switchboard.has_dropped(self) -> Bool { not @dropped.is_empty() }

pub fn Switchboard.hang_up_dropped(edit self, edit tx: Tx) {
  claim search_count() <= 8 * (old @relay.walks).size
  claim every carrier, _ in old @relay.walks {
    (old @dropped).has(carrier) or @relay.keeps_stops(old @relay.value, carrier)
  }

  // Only a guide's hanging up can set a carrier back.
  claim if every caller in old @dropped { not (old @relay.guides).has(caller) } {
    every carrier, _ in old @relay.walks {
      (old @dropped).has(carrier) or @relay.only_replans(old @relay.value, carrier)
    }
  }

  if @dropped.is_empty() { return }
  dropped = replace(edit @dropped, Set())
  var after = copy @relay.value
  after.hang_up(dropped)
  @commit(edit tx, after)
  for caller in dropped {
    @outboxes.remove(caller)
    @addressees.remove(caller)
    @waits.remove(caller)
  }
}

// ## Commands

pub fn Switchboard.run(edit self, edit tx: Tx, caller: Caller, command: Command) {
  // Rule 1
  claim @only_adds_named_marks(old self, caller, command)

  // Rule 2
  claim @only_alone_or_on_goes_unguided(old self, caller, command)
  claim if succeeds and command is :on(_) { @only_goes_on_if_warned(old self, caller) }
  claim if succeeds { @stands_or_goes_on(old self, caller, command) }

  // Rule 10. STOP comes once for each stop that's crossed off a round, with the number that are
  // left, and ARRIVED just when that leaves none.
  claim @only_drops_named_stops(old self, caller, command)
  claim tell_stop.calls.size == Int(
    succeeds and reached_by(command) is some(name) and (old @relay.value).is_on_round(caller, name)
  )
  claim every tell_stop(_, _, carrier, stop, left) returned _ {
    carrier == caller
      and reached_by(command) == stop
      and not @relay.is_on_round(caller, stop)
      and left == @relay.stops_of(caller).size
  }

  claim tell_arrived.calls.size
    == Int(succeeds and reached_by(command) is not none and @relay.stops_of(caller).is_empty())
  claim before tell_arrived(_, _, carrier, landmark) {
    carrier == caller and reached_by(command) == landmark
  }

  // Rules 10 and 13, for everyone else
  claim @keeps_others_stops(old self, caller)
  claim @sets_no_other_back(old self, caller, command)

  // Rule 11
  claim @only_tell_names_a_partner(old self, caller, command, is_accepted: succeeds)
  claim @words_reach_only_addressees(old self, caller, command)

  // However many guides a line sets free, it only takes a few searches for each carrier.
  claim search_count() <= 8 * (old @relay.walks).size + 3

  // A refused line changes nothing in the relay.
  claim if fails { identical(@relay, old @relay) }

  match command {
    :know(path) => @change_relay(edit tx, caller, relay => relay.mark_lanes(caller, path))
    :walk(from, to) => {
      @change_relay(edit tx, caller, relay => relay.begin_walk(caller, from, [to], is_round: false))
    }
    :round(from, stops) => {
      @change_relay(edit tx, caller, relay => relay.begin_walk(caller, from, stops, is_round: true))
    }
    :go(toward) | :alone(toward) => {
      accepts_no_guide = command is :alone(_)
      @change_relay(edit tx, caller, relay => relay.set_off(caller, toward, accepts_no_guide))
    }
    :at(landmark) | :on(landmark) => {
      after = @accept(edit tx, caller, relay => relay.reach(caller, landmark))
      if @relay.is_on_round(caller, landmark) {
        tell_stop(edit @outboxes, edit tx, caller, landmark, after.stops_of(caller).size)
      }

      way_on = if command is :on(_) { after.way_on(@relay.value, caller) } else { none }
      @commit(edit tx, after, way_on.map(toward => Onward { carrier: caller, toward }))
      if not @relay.walks.has(caller) { tell_arrived(edit @outboxes, edit tx, caller, landmark) }
    }
    :add(stops) => @change_relay(edit tx, caller, relay => relay.add_stops(caller, stops))
    :skip(stop) => @change_relay(edit tx, caller, relay => relay.skip_stop(caller, stop))
    :stops => {
      left = notices.stops_line(@relay.atlas, @relay.round_of(caller))
      @outboxes.tell(edit tx, caller, "OK\n{left}")
    }
    :cancel => {
      after = @accept(edit tx, caller, relay => relay.end_walk(caller))
      walk = @relay.walks[caller]
      if walk.is_round {
        @outboxes.tell(edit tx, caller, notices.stops_line(@relay.atlas, walk))
      }

      @commit(edit tx, after)
    }
    :blocked(one_end, other_end) => {
      @change_relay(edit tx, caller, relay => relay.report_blocked(caller, one_end, other_end))
    }
    :clear(one_end, other_end) => {
      @change_relay(edit tx, caller, relay => relay.report_clear(one_end, other_end))
    }
    :say(words) => @say(edit tx, caller, words, to: none)
    :tell(partner, words) => @say(edit tx, caller, words, to: partner)
    :help => @outboxes.tell(edit tx, caller, listing("HELP", protocol.help))
    :map => @outboxes.tell(edit tx, caller, listing("LANE", notices.lane_lines(@relay.value)))
    :bye => {
      // The call ends now, however long it takes to send what's left.
      @change_relay(edit tx, caller, relay => relay.hang_up(Set.of([caller])))
      @outboxes.close(caller)
    }
  }
}

// These two are functions so that claims can say when they're called.
fn tell_stop(edit outboxes: Outboxes, edit tx: Tx, carrier: Caller, stop: Name, left: Size) {
  outboxes.tell(edit tx, carrier, "STOP {stop} {left}")
}

fn tell_arrived(edit outboxes: Outboxes, edit tx: Tx, carrier: Caller, landmark: Name) {
  outboxes.tell(edit tx, carrier, "ARRIVED {landmark}")
}

// A reply of several lines begins with their count.
fn listing(keyword: Str, lines: [Text]) -> Text {
  "OK {lines.size}{lines.map(line => "\n{keyword} {line}").join("")}"
}

fn Switchboard.say(edit self, edit tx: Tx, speaker: Caller, words: Str, to: Name?) {
  // Nobody hears a thing but the two who are on the call.
  claim every other: Caller {
    other == speaker
      or @relay.walks.get(speaker)?.guide == other
      or @relay.walks.get(other)?.guide == speaker
      or @outboxes.by_caller.get(other) == (old @outboxes).by_caller.get(other)
  }

  claim identical(@relay, old @relay)

  partner = @relay.partner_of(speaker) else fail Refusal.nobody_there
  if to is some(name) and @relay.names[partner] != name { fail Refusal.not_them }
  if to is none and @addressees.of(speaker) != partner { fail Refusal.new_partner }
  if @outboxes.unread_size(partner) > max_unread_talk { fail Refusal.slow_down }
  if to is not none { @addressees.note_named(speaker, partner) }
  @outboxes.tell(edit tx, partner, "SAID {@relay.names[speaker]} {words}")
  @outboxes.tell(edit tx, speaker, "OK")
}

// ## Changing the relay

// Makes a change for a caller, replies, and tells everyone what it means for them.
inline fn Switchboard.change_relay<E>(
  edit self,
  edit tx: Tx,
  caller: Caller,
  change: fn(edit Relay) fails E,
) {
  after = @accept(edit tx, caller, change)
  @commit(edit tx, after)
}

// Makes a change to a copy of the relay, and replies. The copy has yet to be committed.
inline fn Switchboard.accept<E>(
  edit self,
  edit tx: Tx,
  caller: Caller,
  change: fn(edit Relay) fails E,
) -> Relay {
  var after = copy @relay.value
  change(edit after)
  @outboxes.tell(edit tx, caller, "OK")
  after
}

// A carrier who goes straight on from the landmark that they've just reached.
data Onward { carrier: Caller, toward: Name }

// Tells everyone what a change means for them, and makes it the relay that callers see. With
// `onward`, that carrier also sets off. Everyone then hears what they would of the two changes in
// turn, other than the carrier's prompt in between.
fn Switchboard.commit(edit self, edit tx: Tx, take after: Relay, onward: Onward? = none) {
  proved require after.guides_leave_rightly(@relay.value) and after.atlas.grew_from(@relay.atlas)
  proved require after.strands_nobody() and after.misleads_nobody() and after.cuts_nobody_off()
  proved require after.keeps_warned_stretches(@relay.value)
  proved require onward is not some(way) or way.is_allowed(@relay.value, after)
  claim Relay.set_off never failed
  claim match onward {
    some(way) => @relay.only_sets_off(old after, way.carrier)
    none => identical(@relay.value, old after)
  }

  claim identical(@addressees.named, old @addressees.named)
  claim every speaker: Caller {
    @addressees.keeps_first(old @addressees, speaker, @relay.walks)
  }

  proof warnings_stand(self, after)
  var news = notices.between(@relay.value, after)
  if onward is some(way) {
    reached = copy after
    after.set_off(way.carrier, way.toward, accepts_no_guide: true) catch _ { never }
    proof warnings_go_on(self, reached, after, way)
    news.retain(notice => notice.to != way.carrier or notice.message is not :prompt(_))
    @outboxes.notify_all(edit tx, news)
    news = notices.between(reached, after)
  }

  @outboxes.notify_all(edit tx, news)
  @waits.note_change(@relay.value, after)
  @addressees.note_calls(after.walks)
  @relay = Frozen.of(after)
}

// ## What a connection asks for

pub fn Switchboard.refuse(edit self, edit tx: Tx, caller: Caller, refusal: Refusal) {
  @outboxes.tell(edit tx, caller, refusal.line())
}

pub fn Switchboard.has_output(self, caller: Caller) -> Bool { @outboxes.unread_size(caller) > 0 }

pub fn Switchboard.take_outbox(edit self, caller: Caller) -> Outbox { @outboxes.take_for(caller) }

pub fn Switchboard.take_wait(edit self, caller: Caller) -> Wait {
  @waits.take_for(caller, @relay.value)
}
