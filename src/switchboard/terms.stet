// The terms that the claims about a switchboard use. None of this runs.
//
// A term that takes a command compares the switchboard with an earlier one, from before the caller
// sent that command.
part of switchboard

// ## Marks (rule 1)

// A guide only gets a mark by naming that lane in a KNOW of their own.
spec fn Switchboard.only_adds_named_marks(
  self,
  earlier: Switchboard,
  caller: Caller,
  command: Command,
) -> Bool {
  every guide: Caller {
    every lane: LaneId {
      if knows(@relay.guides, guide, lane) and not knows(earlier.relay.guides, guide, lane) {
        guide == caller and command is :know(path) and is_along(path, @relay.atlas, lane)
      }
    }
  }
}

// ## Setting off (rule 2)

// Only a carrier's own ALONE or ON sends them along a lane that has no guide. With ALONE, their
// last prompt warned them of it.
spec fn Switchboard.only_alone_or_on_goes_unguided(
  self,
  earlier: Switchboard,
  caller: Caller,
  command: Command,
) -> Bool {
  every carrier, walk in @relay.walks {
    if @relay.is_on_a_new_lane(earlier.relay.value, carrier) and walk.guide is none {
      carrier == caller
        and (command is :on(_)
          or (command is :alone(_)
            and walk.underfoot is some(entered)
            and earlier.outboxes.last_prompts.get(carrier) is some(:no_guide([from, to, ..]))
            and @relay.atlas.runs_between(entered.lane, from, to)))
    }
  }
}

// If the carrier is now on a lane with no guide, an earlier NO-GUIDE named that lane and each one
// after it, up to the next guide. That goes for the lane that they've just walked too.
spec fn Switchboard.only_goes_on_if_warned(self, earlier: Switchboard, carrier: Caller) -> Bool {
  if @relay.walks.get(carrier) is some(walk)
      and walk.underfoot is some(entered)
      and walk.guide is none {
    walk.is_on_stretch(entered.warned_stretch.value)
      and every lane in entered.warned_stretch.value {
        was_named(earlier.outboxes, carrier, lane, @relay.atlas)
          and earlier.relay.walks.get(carrier) is some(was)
          and was.expects_no_guide(lane)
      }
  }
}

// AT leaves a carrier at the landmark that they name. ON sets them off from it, if it may.
spec fn Switchboard.stands_or_goes_on(
  self,
  earlier: Switchboard,
  caller: Caller,
  command: Command,
) -> Bool {
  if reached_by(command) is some(name) and @relay.walks.get(caller) is some(walk) {
    if walk.underfoot is some(entered) {
      command is :on(_) and @relay.atlas.is_named(entered.from, name)
    } else {
      @relay.atlas.is_named(walk.landmark, name)
        and (command is :at(_) or @relay.must_stop(earlier.relay.value, caller))
    }
  }
}

// Each lane that a carrier on a lane is taken to have been warned of, their last NO-GUIDE did name.
spec fn has_warned(outboxes: Outboxes, relay: Relay) -> Bool {
  every carrier, walk in relay.walks {
    walk.underfoot is not some(entered) or every lane in entered.warned_stretch.value {
      was_named(outboxes, carrier, lane, relay.atlas)
    }
  }
}

// The last NO-GUIDE that the carrier was sent named this lane.
spec fn was_named(outboxes: Outboxes, carrier: Caller, lane: LaneId, atlas: Atlas) -> Bool {
  outboxes.last_stretches.get(carrier) is some(stretch) and is_along(stretch, atlas, lane)
}

// The carrier stands at a landmark, and may go on from it without a prompt.
spec fn Onward.is_allowed(self, before: Relay, reached: Relay) -> Bool {
  reached.may_go_on(before, @carrier, @toward)
    and not reached.guides.has(@carrier)
    and reached.walks.get(@carrier)?.underfoot is none
}

// ## Stops, and getting to them (rules 10 and 13)

// The landmark that an AT or an ON names.
spec fn reached_by(command: Command) -> Name? {
  if command is :at(name) | :on(name) { name } else { none }
}

// A stop only leaves the caller's list when they say that they're at it, skip it or give up the
// walk.
spec fn Switchboard.only_drops_named_stops(
  self,
  earlier: Switchboard,
  caller: Caller,
  command: Command,
) -> Bool {
  every stop in earlier.relay.stops_of(caller) {
    @relay.stops_of(caller).has(stop) or match command {
      :at(name) | :on(name) | :skip(name) => @relay.atlas.is_named(stop, name)
      :cancel | :bye => true
      else => false
    }
  }
}

spec fn Switchboard.keeps_others_stops(self, earlier: Switchboard, caller: Caller) -> Bool {
  every carrier, _ in earlier.relay.walks {
    carrier == caller or @relay.keeps_stops(earlier.relay.value, carrier)
  }
}

// A line doesn't undo another carrier's progress, unless it changes the lanes or the guides.
spec fn Switchboard.sets_no_other_back(
  self,
  earlier: Switchboard,
  caller: Caller,
  command: Command,
) -> Bool {
  every carrier, _ in earlier.relay.walks {
    carrier == caller
      or command is :know(_) | :blocked(_, _) | :clear(_, _)
      or (command is :bye and earlier.relay.guides.has(caller))
      or @relay.only_replans(earlier.relay.value, carrier)
  }
}

// ## Talk (rule 11)

// A partner only counts as named by a caller's own TELL that's accepted, and has their name.
spec fn Switchboard.only_tell_names_a_partner(
  self,
  earlier: Switchboard,
  caller: Caller,
  command: Command,
  is_accepted: Bool,
) -> Bool {
  every speaker: Caller {
    every partner: Caller {
      if @addressees.named.has((speaker, partner))
          and not earlier.addressees.named.has((speaker, partner)) {
        is_accepted
          and speaker == caller
          and command is :tell(name, _)
          and @relay.names.get(partner) == name
      }
    }
  }
}

// Words reach only the speaker's first partner, or one whom they've named. A TELL's reach nobody of
// another name.
spec fn Switchboard.words_reach_only_addressees(
  self,
  earlier: Switchboard,
  caller: Caller,
  command: Command,
) -> Bool {
  every other: Caller {
    if command is :say(_) | :tell(_, _)
        and other != caller
        and @outboxes.by_caller.get(other) != earlier.outboxes.by_caller.get(other) {
      @addressees.may_hear(other, caller)
        and (command is not :tell(name, _) or @relay.names.get(other) == name)
    }
  }
}
