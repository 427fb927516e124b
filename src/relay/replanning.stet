// Chooses who gets a new route after a change, and in what order.
part of relay

// Call this when routes have been dropped, with the guides who were busy when the change began.
// Carriers who stand at a landmark with a guide are planned first, since only they can let one go.
// Everyone else is planned in their turn.
fn Relay.mend_routes(edit self, busy: Set<Caller>) {
  claim @follows(old self)
  claim @is_replan_of(old self)
  claim @strands_nobody() and @misleads_nobody()
  claim search_count() <= 8 * (old @walks).size

  told = @waiting_walks()
  standing = @walks.keys().filter(carrier => {
    walk = @walks[carrier]
    walk.guide is not none and walk.underfoot is none and walk.ahead is none
  })

  @replan_together(standing, busy, told)

  // They may now use a guide who was let go, and whom nobody was waiting for.
  still_busy = @busy_guides()
  if not still_busy.has_all(busy) { @replan_together(standing, still_busy, told) }
  prove @is_replan_of(old self)
  @replan_the_misled(told)

  // This isn't needed, but without it the proof takes a long search.
  prove @is_replan_of(old self)
}

// Call this when a guide has come free or a lane has opened.
fn Relay.improve_routes(edit self) {
  claim @is_replan_of(old self)
  claim @strands_nobody() and @misleads_nobody()
  claim search_count() <= 4 * (old @walks).size

  told = @waiting_walks()
  @help_the_stuck(told)
  @replan_the_misled(told)
}

// These carriers can't take each other's guides, since one who's let go is first offered to those
// who are waiting. That's done just once, as it may give every one of them a new route.
fn Relay.replan_together(edit self, carriers: [Caller], busy: Set<Caller>, told: Walks) {
  proved require @had_waiting(told)
  claim @is_replan_of(old self) and @walks.size == (old @walks).size
  claim @strands_nobody()
  claim search_count() <= carriers.size + 2 * (old @walks).size

  for carrier in carriers {
    invariant @is_replan_of(old self) and @walks.size == (old @walks).size

    @plan(carrier, @walks[carrier], withheld: busy)
  }

  @help_the_stuck(told)
}

// Those who are waiting are offered a guide who's let go, and stop counting on one who's taken.
fn Relay.replan(edit self, carrier: Caller, walk: Walk) {
  proved require walk.guide is none or @walks.get(carrier)?.guide == walk.guide
  proved require walk.underfoot is none or is_guided_rightly(walk, @guides)
  proved require walk.joins_up(@atlas) and walk.is_open_if_held(@atlas)
  claim @has_same_setting(old self)
  claim @walks.get(carrier) is some(now) and now.is_replan_of(walk)
  claim search_count()
    <= if walk.guide is none { 2 * (old @walks).size + 3 } else { 4 * (old @walks).size + 1 }
  claim if (old self).misleads_nobody() { @misleads_nobody() }
  claim if (old self).strands_nobody() and (old @walks).get(carrier)?.guide == walk.guide {
    @strands_nobody()
  }

  claim every other: Caller {
    other == carrier or match ((old @walks).get(other), @walks.get(other)) {
      (some(was), some(now)) => now.is_replan_of(was)
      (none, none) => true
      else => false
    }
  }

  @plan(carrier, walk)
  if @walks[carrier].guide == walk.guide { return }
  if walk.guide is none { @replan_the_misled(Map()) } else { @improve_routes() }
}

// Call this when a guide has been taken. A new route may take another, and so mislead a carrier
// whose turn has passed. Going back for them every time could take a search for each pair of
// carriers, so after a while they just have the busy guides struck off their routes.
fn Relay.replan_the_misled(edit self, told: Walks) {
  proved require @had_waiting(told)
  claim @is_replan_of(old self)
  claim @misleads_nobody()
  claim if (old self).strands_nobody() { @strands_nobody() }
  claim search_count() <= 2 * (old @walks).size

  carriers = @walks.keys()
  var at = 0, plan_count = 0
  while at < carriers.size {
    // Only routes and guides change.
    invariant @is_replan_of(old self)

    // A waiting carrier has no guide to let go, so their new route strands nobody.
    invariant if (old self).strands_nobody() { @strands_nobody() }
    invariant search_count() <= plan_count <= carriers.size + at <= 2 * carriers.size

    carrier = carriers[at]
    at += 1
    if not @is_misled(@walks[carrier]) { continue }
    @plan(carrier, told.get(carrier) else @walks[carrier])
    plan_count += 1
    if @walks[carrier].guide is not none and plan_count <= carriers.size { at = 0 }
  }

  @strike_off_busy_guides()
}

fn Relay.strike_off_busy_guides(edit self) {
  claim @is_replan_of(old self)
  claim @misleads_nobody()
  claim if (old self).strands_nobody() { @strands_nobody() }

  busy = @busy_guides()
  for _, edit walk in @walks {
    if walk.is_waiting() and walk.counts_on(busy) { walk.strike_off(busy) }
  }

  prove every guide: Caller {
    if @is_busy(guide) { busy.has(guide) }
  }

  prove every _, walk in @walks { not (walk.is_waiting() and walk.counts_on(busy)) }
}

// The earliest walk is helped first.
fn Relay.help_the_stuck(edit self, told: Walks) {
  proved require @had_waiting(told)
  claim @is_replan_of(old self)
  claim @strands_nobody()
  claim search_count() <= 2 * (old @walks).size and @walks.size == (old @walks).size

  carriers = @walks.keys()
  for at, carrier in carriers {
    invariant @is_replan_of(old self)
    invariant search_count() <= 2 * at and @walks.size == (old @walks).size
    invariant every helped in carriers[..at] {
      @walks.get(helped) is some(walk) and not @strands(walk)
    }

    if @can_help(carrier, @walks[carrier]) or @was_told_as_good(carrier, told) {
      @plan(carrier, told.get(carrier) else @walks[carrier])
    }
  }
}

// Whether a carrier lacks a guide or a route, and could do better now. It's far quicker to ask this
// than to plan. It's never true of one who might let a guide go, so one pass helps everyone.
fn Relay.can_help(self, carrier: Caller, walk: Walk) -> Bool {
  proved require @walks.get(carrier) == walk
  claim if @strands(walk) { result }
  claim if result { walk.guide is none or walk.underfoot is not none }
  claim search_count() <= 1

  if walk.guide is not none and (walk.ahead is not none or walk.underfoot is none) { return false }
  if @is_misled(walk) { return true }
  request = @request_for(carrier, walk)
  if walk.guide is none
      and walk.current_step() is some(step)
      and request.free_guides.any(free => @guides[free].has(step.lane)) {
    return true
  }

  steps = walk.ahead else return planner.can_reach(@atlas, walk.landmark, walk.stops)
  if walk.underfoot is not none { return false }
  cost = planner.route_cost(request, steps)
  if walk.is_held {
    planner.route_cost(request, planner.with_best_guides(steps, @guides, request)) < cost
  } else {
    planner.has_route_under(cost, @atlas, @guides, request)
  }
}

// Whether a waiting carrier has been given a new route that has turned out to be needless.
fn Relay.was_told_as_good(self, carrier: Caller, told: Walks) -> Bool {
  was = told.get(carrier) else return false
  walk = @walks[carrier]
  walk.guide is none
    and walk != was
    and @should_keep(was.ahead, walk.ahead, @request_for(carrier, was))
}

// Gives a walk its route and its guide, and stores it. Nothing else connects a guide to a carrier.
// It doesn't use a guide who's `withheld`, other than the carrier's own.
fn Relay.plan(edit self, carrier: Caller, take walk: Walk, withheld: Set<Caller> = Set()) {
  proved require walk.guide is none or @walks.get(carrier)?.guide == walk.guide
  proved require walk.underfoot is none or is_guided_rightly(walk, @guides)
  proved require walk.joins_up(@atlas) and walk.is_open_if_held(@atlas)
  claim @has_same_setting(old self)
  claim @walks.get(carrier) is some(now) and now.is_replan_of(old walk)
  claim if withheld.is_empty() { @walks.get(carrier) is some(now) and not @strands(now) }
  claim every other: Caller {
    other == carrier or @walks.get(other) == (old @walks).get(other)
  }

  claim search_count() <= 1
    and @walks.size == (old @walks).size + Int(not (old @walks).has(carrier))

  request = @request_for(carrier, walk, withheld)
  best = @best_route_for(walk, request)
  if not @should_keep(walk.ahead, best, request) { walk.ahead = best }
  walk.guide = request.guide_before(walk.ahead else [])
  walk.guide = walk.current_step()?.guide
  @walks[carrier] = walk
}

fn Relay.best_route_for(self, walk: Walk, request: planner.Request) -> List<Step>? {
  proved require walk.joins_up(@atlas) and walk.is_open_if_held(@atlas)
  proved require request.from == walk.landmark and request.stops == walk.stops
  claim if result is some(route) {
    planner.leads_to_a_stop(route, @atlas, request.from, request.stops)
      and (every step in route { planner.is_sound(step, @atlas, @guides, request) })
      and (not walk.is_held or (walk.ahead is some(held) and planner.has_same_lanes(route, held)))
  } else {
    not walk.is_held and not planner.has_way_to_a_stop(@atlas, request.from, request.stops)
  }

  claim search_count() <= 1

  if walk.is_held and walk.ahead is some(steps) {
    return planner.with_best_guides(steps, @guides, request)
  }

  planner.best_route(@atlas, @guides, request)
}

fn Relay.request_for(
  self,
  carrier: Caller,
  walk: Walk,
  withheld: Set<Caller> = Set(),
) -> planner.Request {
  free_guides =
    @guides_free_for(carrier).filter(guide => guide == walk.guide or not withheld.has(guide))

  // A guide stays to the end of the lane underfoot, but someone can step in if there's none.
  at_hand: List<Caller> = match (walk.guide, walk.underfoot) {
    (some(guide), _) => [guide]
    (none, some(underfoot)) => free_guides.filter(free => @guides[free].has(underfoot.lane))
    (none, none) => []
  }

  planner.Request { from: walk.landmark, stops: walk.stops, free_guides, at_hand }
}

// A carrier isn't given a new route unless it's better, or theirs no longer works.
fn Relay.should_keep(
  self,
  route: List<Step>?,
  best: List<Step>?,
  request: planner.Request,
) -> Bool {
  steps = route else return false
  best_steps = best else return false
  planner.still_works(steps, @atlas, @guides, request)
    and planner.route_cost(request, steps) <= planner.route_cost(request, best_steps)
}

fn Relay.is_misled(self, walk: Walk) -> Bool {
  walk.is_waiting() and walk.counts_on(@busy_guides())
}

// One change may give a waiting carrier a route, take a guide who's on it, and plan it again. That
// starts from the route that they were told, so that they aren't sent another that's no better.
fn Relay.waiting_walks(self) -> Walks { @walks.filter((_, walk) => walk.is_waiting()) }

fn Relay.busy_guides(self) -> Set<Caller> {
  claim every guide: Caller { result.has(guide) == @is_busy(guide) }

  Set.of(@walks.filter_map((_, walk) => walk.guide))
}

// The guides who aren't talking to any other carrier.
fn Relay.guides_free_for(self, carrier: Caller) -> List<Caller> {
  claim every guide: Caller { result.has(guide) == @is_free_for(guide, carrier) }

  var busy = Set<Caller>()
  for other, walk in @walks {
    invariant every guide: Caller {
      busy.has(guide) == any done, its_walk in @walks {
        not _rest.has(done) and done != carrier and its_walk.guide == guide
      }
    }

    if other != carrier and walk.guide is some(guide) { busy.add(guide) }
  }

  @guides.keys().filter(guide => not busy.has(guide))
}
