// The terms that the claims about a switchboard use. None of this runs.
part of switchboard

// ## Setting off (rule 2)

// Each lane that a carrier on a lane is taken to have been warned of, their last NO-GUIDE did name.
spec fn has_warned(outboxes: Outboxes, relay: Relay) -> Bool {
  every carrier, walk in relay.walks {
    walk.underfoot is not some(entered)
      or every lane in entered.warned_of.value { was_named(outboxes, carrier, lane, relay.atlas) }
  }
}

// The last NO-GUIDE that the carrier was sent named this lane.
spec fn was_named(outboxes: Outboxes, carrier: Caller, lane: LaneId, atlas: Atlas) -> Bool {
  outboxes.last_warnings.get(carrier) is some(stretch) and is_along(stretch, atlas, lane)
}

// The carrier stands at a landmark, and may go on from it without a prompt.
spec fn Onward.is_allowed(self, before: Relay, reached: Relay) -> Bool {
  reached.may_go_on(before, @carrier, @toward)
    and not reached.guides.has(@carrier)
    and reached.walks.get(@carrier)?.underfoot is none
}
