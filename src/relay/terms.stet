// The terms that the claims about a relay use. None of this runs.
part of relay

// ## What guides know (rule 1)

// The guide has marked a lane between landmarks with these names.
pub spec fn Relay.has_marked(self, guide: Caller, one: Str, other: Str) -> Bool {
  any lane: LaneId, _ in @atlas.lanes {
    knows(@guides, guide, lane) and @atlas.runs_between(lane, one, other)
  }
}

pub spec fn Relay.has_marks_of(self, earlier: Relay) -> Bool {
  every guide, lanes in @guides {
    if earlier.guides.get(guide) is some(marked) {
      identical(lanes, marked)
    } else {
      lanes.is_empty()
    }
  }
}

// The lane runs from a landmark of the path to the next.
pub spec fn is_along(path: [Name], atlas: Atlas, lane: LaneId) -> Bool {
  any i in 1..path.size { atlas.runs_between(lane, path[i - 1], path[i]) }
}

spec fn is_guided_rightly(walk: Walk, guides: Guides) -> Bool {
  guide = walk.guide else return true
  step = walk.current_step() else return true
  knows(guides, guide, step.lane)
}

// ## Setting off (rule 2)

// The carrier is on a lane that they weren't on earlier, whatever else has changed.
pub spec fn Relay.is_on_a_new_lane(self, earlier: Relay, carrier: Caller) -> Bool {
  @walks.get(carrier)?.underfoot is some(entered)
    and earlier.walks.get(carrier)?.underfoot?.lane != entered.lane
}

// Whoever is on a lane was on that lane before.
pub spec fn Relay.lets_nobody_set_off(self, earlier: Relay) -> Bool {
  every carrier, _ in @walks { not @is_on_a_new_lane(earlier, carrier) }
}

// The carrier has gone from a landmark onto the first lane of their route, with the guide that they
// had, and nothing else has changed.
pub spec fn Relay.only_sets_off(self, earlier: Relay, carrier: Caller) -> Bool {
  @has_same_setting(earlier)
    and (every other: Caller {
      other == carrier or @walks.get(other) == earlier.walks.get(other)
    })
    and earlier.walks.get(carrier) is some(was)
    and was.underfoot is none
    and @walks.get(carrier) is some(now)
    and now.has_stops_of(was)
    and now.has_visits_and_hold_of(was)
    and was.ahead is some(steps)
    and steps.size > 0
    and now.ahead is some(rest)
    and rest == steps[1..]
    and now.current_step() == was.current_step()
    and now.underfoot is some(entered)
    and entered.from == was.landmark
    and entered.warned_stretch.value == was.lanes_of_stretch_ahead()
    and (now.guide is not none or now.is_on_stretch(entered.warned_stretch.value))
}

// A carrier on a lane counts as warned of just the stretch that was ahead when they set off.
pub spec fn Relay.keeps_warned_stretches(self, earlier: Relay) -> Bool {
  every carrier, walk in @walks {
    walk.underfoot is not some(entered)
      or (earlier.walks.get(carrier) is some(was) and match was.underfoot {
        some(kept) => kept.warned_stretch.value == entered.warned_stretch.value
        none => was.has_stretch_ahead(entered.warned_stretch.value)
      })
  }
}

// That's the carrier's next landmark, and they expect each lane that comes before their next guide.
pub spec fn Relay.may_go_on(self, earlier: Relay, carrier: Caller, toward: Name) -> Bool {
  @walks.get(carrier) is some(walk)
    and walk.current_step() is some(next)
    and @atlas.is_named(next.to, toward)
    and (walk.guide is not none
      or (earlier.walks.get(carrier) is some(was)
        and every lane in walk.lanes_of_stretch_ahead() { was.expects_no_guide(lane) }))
}

// The carrier has arrived, or has no way, or doesn't expect a lane that comes before their next
// guide.
pub spec fn Relay.must_stop(self, earlier: Relay, carrier: Caller) -> Bool {
  walk = @walks.get(carrier) else return true
  walk.current_step() is none
    or (walk.guide is none
      and earlier.walks.get(carrier) is some(was)
      and any lane in walk.lanes_of_stretch_ahead() { not was.expects_no_guide(lane) })
}

// ## Who is busy (rule 3)

spec fn Relay.is_busy(self, guide: Caller) -> Bool {
  any _, walk in @walks { walk.guide == guide }
}

// The guide is on the line, and isn't talking to any other carrier.
spec fn Relay.is_free_for(self, guide: Caller, carrier: Caller) -> Bool {
  @guides.has(guide) and every other, walk in @walks { other == carrier or walk.guide != guide }
}

// ## Handovers (rule 4)

// Rule 4, for the guide who's leaving, on every walk that goes on from the earlier relay. The guide
// who takes over knows the landmark too, as Relay claims of any guide who's on a call.
pub spec fn Relay.guides_leave_rightly(self, earlier: Relay) -> Bool {
  every carrier, walk in @walks {
    earlier.walks.get(carrier) is not some(was) or @guide_stays_or_may_leave(was, walk)
  }
}

// The guide that this walk had is still with it, or has hung up, or has left the carrier standing
// at a landmark that the guide knows.
pub spec fn Relay.guide_stays_or_may_leave(self, was: Walk, walk: Walk) -> Bool {
  guide = was.guide else return true
  walk.guide == guide
    or not @names.has(guide)
    or (walk.underfoot is none and @knows_landmark(guide, walk.landmark))
}

pub spec fn Relay.knows_landmark(self, guide: Caller, landmark: LandmarkId) -> Bool {
  any lane: LaneId {
    knows(@guides, guide, lane) and @atlas.ends_at(lane, landmark)
  }
}

// The same, by the names that callers hear.
pub spec fn Relay.is_known_to(self, guide_name: Name, landmark_name: Name) -> Bool {
  any guide, name in @names {
    name == guide_name
      and @atlas.find_landmark(landmark_name) is some(landmark)
      and @knows_landmark(guide, landmark)
  }
}

// ## What replanning puts right (rules 7 to 9)

// No carrier is without a guide for the lane that they need while a free guide knows it. One who
// has no guide, or is on a lane, isn't without a route while open lanes lead to a stop.
pub spec fn Relay.strands_nobody(self) -> Bool {
  every _, walk in @walks { not @strands(walk) }
}

spec fn Relay.strands(self, walk: Walk) -> Bool {
  if walk.guide is not none and walk.underfoot is none { return false }
  if walk.ahead is none and planner.has_way_to_a_stop(@atlas, walk.landmark, walk.stops) {
    return true
  }

  walk.guide is none
    and walk.current_step() is some(step)
    and any guide, lanes in @guides { lanes.has(step.lane) and not @is_busy(guide) }
}

// No carrier waits at a landmark with a route that counts on a guide who's talking to someone else.
pub spec fn Relay.misleads_nobody(self) -> Bool {
  every _, walk in @walks { not @misleads(walk) }
}

spec fn Relay.misleads(self, walk: Walk) -> Bool {
  walk.guide is none
    and walk.underfoot is none
    and walk.ahead is some(steps)
    and any step in steps { step.guide is some(guide) and @is_busy(guide) }
}

pub spec fn Relay.cuts_nobody_off(self) -> Bool {
  every _, walk in @walks { not walk.is_cut_off(@atlas) }
}

// ## Stops (rule 10)

// The carrier's walk goes on, with the same stops in the same order.
pub spec fn Relay.keeps_stops(self, earlier: Relay, carrier: Caller) -> Bool {
  earlier.walks.get(carrier) is some(was)
    and @walks.get(carrier) is some(walk)
    and walk.has_stops_of(was)
}

// The stops that were listed keep their places, and are followed by the others with these names,
// once each.
spec fn adds_stops(listed: [LandmarkId], names: [Name], stops: [LandmarkId], atlas: Atlas) -> Bool {
  listed.size <= stops.size <= 100
    and stops[..listed.size] == listed
    and (every name in names { atlas.find_landmark(name) is some(stop) and stops.has(stop) })
    and every i in listed.size..stops.size {
      not stops[..i].has(stops[i]) and any name in names { atlas.find_landmark(name) == stops[i] }
    }
}

// ## What replanning leaves alone, and what it costs

// Nothing has changed but routes and guides.
spec fn Relay.is_replan_of(self, earlier: Relay) -> Bool {
  @has_same_setting(earlier)
    and (every carrier, _ in @walks { earlier.walks.has(carrier) })
    and every carrier, was in earlier.walks {
      @walks.get(carrier) is some(walk) and walk.is_replan_of(was)
    }
}

proof fn replans_add_up(first: Relay, second: Relay, third: Relay) {
  require second.is_replan_of(first) and third.is_replan_of(second)
  claim third.is_replan_of(first)
}

// Nothing has changed but walks.
spec fn Relay.has_same_setting(self, earlier: Relay) -> Bool {
  identical(@atlas, earlier.atlas)
    and identical(@names, earlier.names)
    and identical(@guides, earlier.guides)
    and @call_count == earlier.call_count
}

// The carrier's walk goes on from the same place, and has lost none of its progress toward a stop.
pub spec fn Relay.only_replans(self, earlier: Relay, carrier: Caller) -> Bool {
  earlier.walks.get(carrier) is some(was)
    and @walks.get(carrier) is some(walk)
    and walk.is_replan_of(was)
}

spec fn Relay.only_replans_others(self, earlier: Relay, carrier: Caller) -> Bool {
  every other, _ in earlier.walks { other == carrier or @only_replans(earlier, other) }
}

// These carriers were waiting, and nothing has changed for them since but routes and guides.
spec fn Relay.had_waiting(self, last_heard: LastHeard) -> Bool {
  every carrier, was in last_heard {
    was.is_waiting()
      and was.joins_up(@atlas)
      and was.is_open_if_held(@atlas)
      and @walks.get(carrier) is some(walk)
      and walk.is_replan_of(was)
  }
}

// The searches for a route that have been made, which are most of the work of a change.
pub spec fn search_count() -> Int {
  planner.best_route.calls.size
    + planner.has_route_under.calls.size
    + planner.with_best_guides.calls.size
}
