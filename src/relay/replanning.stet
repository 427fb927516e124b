// Chooses who gets a new route after a change. Every change goes in this order:
//
// 1. A command in relay.stet edits the map, the guides or one walk, and drops any route that this
//    breaks. If the map has changed, it turns back anyone who's now cut off.
// 2. It calls one of the `replan_after_` methods, which each run some of these passes, in turn:
//    - The guided, who stand at a landmark with a guide and have lost their route. They're first,
//      since only they can let a guide go.
//    - The stuck, who lack a guide or a route, and could now do better.
//    - The misled, who are waiting, and whose route counts on a guide who has just been taken.
//    A pass calls `plan_one_walk` for each carrier that it picks.
// 3. Switchboard.commit tells callers how the relay differs from before. So nobody hears of a route
//    that was replaced within the change.
part of relay

// The walks of the carriers who were waiting when replanning began, with the routes that they last
// heard. One change may give such a carrier a route, take a guide who's on it, and plan it again.
// Each plan starts from what they last heard, so that they aren't sent a route that's no better.
type LastHeard = Walks

fn Relay.last_heard(self) -> LastHeard { @walks.filter((_, walk) => walk.is_waiting()) }

// ## The three kinds of change

// Call this when a hang-up or a blocked lane has dropped routes, with the guides who were busy when
// the change began.
fn Relay.replan_after_setback(edit self, busy: Set<Caller>) {
  claim @is_replan_of(old self)
  claim @strands_nobody() and @misleads_nobody()
  claim search_count() <= 8 * (old @walks).size

  last_heard = @last_heard()
  guided = @walks.keys().filter(carrier => {
    walk = @walks[carrier]
    walk.guide is not none and walk.underfoot is none and walk.ahead is none
  })

  @replan_the_guided(guided, reserved: busy)
  @replan_the_stuck(last_heard)
  prove @is_replan_of(old self)

  // The guided may now use a guide who was let go, and whom nobody was waiting for.
  still_busy = @busy_guides()
  if not still_busy.has_all(busy) {
    @replan_the_guided(guided, reserved: still_busy)
    prove @is_replan_of(old self)
    @replan_the_stuck(last_heard)
    prove @is_replan_of(old self)
  }

  spec helped = self
  @replan_the_misled(last_heard)
  proof replans_add_up(old self, helped, self)
}

// Call this when a guide has come free or a lane has opened.
fn Relay.replan_after_opening(edit self) {
  claim @is_replan_of(old self)
  claim @strands_nobody() and @misleads_nobody()
  claim search_count() <= 4 * (old @walks).size

  last_heard = @last_heard()
  @replan_the_stuck(last_heard)
  @replan_the_misled(last_heard)
}

// Call this with a walk that its own carrier has just begun or changed, to plan it and store it.
// Others are only replanned if that takes a guide or lets one go.
fn Relay.replan_after_own_change(edit self, carrier: Caller, walk: Walk) {
  proved require walk.guide is none or @walks.get(carrier)?.guide == walk.guide
  proved require walk.underfoot is none or is_guided_rightly(walk, @guides)
  proved require walk.joins_up(@atlas) and walk.is_open_if_held(@atlas)
  claim @has_same_setting(old self)
  claim @walks.get(carrier) is some(now) and now.is_replan_of(walk)
  claim search_count()
    <= if walk.guide is none { 2 * (old @walks).size + 3 } else { 4 * (old @walks).size + 1 }
  claim if (old self).misleads_nobody() { @misleads_nobody() }
  claim if (old self).strands_nobody() and (old @walks).get(carrier)?.guide == walk.guide {
    @strands_nobody()
  }

  claim every other: Caller {
    other == carrier or match ((old @walks).get(other), @walks.get(other)) {
      (some(was), some(now)) => now.is_replan_of(was)
      (none, none) => true
      else => false
    }
  }

  @plan_one_walk(carrier, walk)
  if @walks[carrier].guide == walk.guide { return }
  if walk.guide is not none { return @replan_after_opening() }

  // No guide has come free, so a route that's upset stays upset, and there's none to go back to.
  @replan_the_misled(last_heard: Map())
}

// ## The three passes

// These carriers can't take each other's guides, who are among the `reserved`, since one who's let
// go is first offered to the stuck. That waits for the end of this pass, as it may give every one
// of the stuck a new route.
fn Relay.replan_the_guided(edit self, carriers: [Caller], reserved: Set<Caller>) {
  claim @is_replan_of(old self) and @walks.size == (old @walks).size
  claim search_count() <= carriers.size

  for carrier in carriers {
    invariant @is_replan_of(old self) and @walks.size == (old @walks).size

    @plan_one_walk(carrier, @walks[carrier], reserved)
  }
}

// The earliest walk is helped first.
fn Relay.replan_the_stuck(edit self, last_heard: LastHeard) {
  proved require @had_waiting(last_heard)
  claim @is_replan_of(old self)
  claim @strands_nobody()
  claim search_count() <= 2 * (old @walks).size and @walks.size == (old @walks).size

  carriers = @walks.keys()
  for at, carrier in carriers {
    invariant @is_replan_of(old self)
    invariant search_count() <= 2 * at and @walks.size == (old @walks).size
    invariant every helped in carriers[..at] {
      @walks.get(helped) is some(walk) and not @strands(walk)
    }

    if @can_help(carrier, @walks[carrier]) or @last_heard_is_still_best(carrier, last_heard) {
      @plan_one_walk(carrier, last_heard.get(carrier) else @walks[carrier])
    }
  }
}

// Whether a carrier lacks a guide or a route, and could do better now. It's far quicker to ask this
// than to plan. It's never true of one who might let a guide go, so one pass helps everyone.
fn Relay.can_help(self, carrier: Caller, walk: Walk) -> Bool {
  proved require @walks.get(carrier) == walk
  claim if @strands(walk) { result }
  claim if result { walk.guide is none or walk.underfoot is not none }
  claim search_count() <= 1

  if walk.guide is not none and (walk.ahead is not none or walk.underfoot is none) { return false }
  if @is_misled(walk) { return true }
  request = @request_for(carrier, walk)
  if walk.guide is none
      and walk.current_step() is some(step)
      and request.free_guides.any(free => @guides[free].has(step.lane)) {
    return true
  }

  steps = walk.ahead else return planner.can_reach(@atlas, walk.landmark, walk.stops)
  if walk.underfoot is not none { return false }
  cost = planner.route_cost(request, steps)
  if walk.is_held {
    planner.route_cost(request, planner.with_best_guides(steps, @guides, request)) < cost
  } else {
    planner.has_route_under(cost, @atlas, @guides, request)
  }
}

// Whether a waiting carrier has been given a new route that has turned out to be needless.
fn Relay.last_heard_is_still_best(self, carrier: Caller, last_heard: LastHeard) -> Bool {
  was = last_heard.get(carrier) else return false
  walk = @walks[carrier]
  walk.guide is none
    and walk != was
    and @is_still_best(was.ahead, walk.ahead, @request_for(carrier, was))
}

// A new route may take another guide, and so mislead a carrier whose turn has passed. Going back
// for them every time could take a search for each pair of carriers, so after a while they just
// have the busy guides struck off their routes.
fn Relay.replan_the_misled(edit self, last_heard: LastHeard) {
  proved require @had_waiting(last_heard)
  claim @is_replan_of(old self)
  claim @misleads_nobody()
  claim if (old self).strands_nobody() { @strands_nobody() }
  claim search_count() <= 2 * (old @walks).size

  carriers = @walks.keys()
  var at = 0, plan_count = 0
  while at < carriers.size {
    // Only routes and guides change.
    invariant @is_replan_of(old self)

    // A waiting carrier has no guide to let go, so their new route strands nobody.
    invariant if (old self).strands_nobody() { @strands_nobody() }
    invariant search_count() <= plan_count <= carriers.size + at <= 2 * carriers.size

    carrier = carriers[at]
    at += 1
    if not @is_misled(@walks[carrier]) { continue }
    @plan_one_walk(carrier, last_heard.get(carrier) else @walks[carrier])
    plan_count += 1
    if @walks[carrier].guide is not none and plan_count <= carriers.size { at = 0 }
  }

  @strike_off_busy_guides()
}

fn Relay.strike_off_busy_guides(edit self) {
  claim @is_replan_of(old self)
  claim @misleads_nobody()
  claim if (old self).strands_nobody() { @strands_nobody() }

  busy = @busy_guides()
  for _, edit walk in @walks {
    if walk.is_waiting() and walk.counts_on(busy) { walk.strike_off(busy) }
  }

  prove every guide: Caller {
    if @is_busy(guide) { busy.has(guide) }
  }

  prove every _, walk in @walks { not (walk.is_waiting() and walk.counts_on(busy)) }
}

fn Relay.is_misled(self, walk: Walk) -> Bool {
  walk.is_waiting() and walk.counts_on(@busy_guides())
}

// ## One walk

// Gives a walk its route and its guide, and stores it. Nothing else connects a guide to a carrier.
// It doesn't use a guide who's `reserved`, other than the carrier's own.
fn Relay.plan_one_walk(edit self, carrier: Caller, take walk: Walk, reserved: Set<Caller> = Set()) {
  proved require walk.guide is none or @walks.get(carrier)?.guide == walk.guide
  proved require walk.underfoot is none or is_guided_rightly(walk, @guides)
  proved require walk.joins_up(@atlas) and walk.is_open_if_held(@atlas)
  claim @has_same_setting(old self)
  claim @walks.get(carrier) is some(now) and now.is_replan_of(old walk)
  claim if reserved.is_empty() { @walks.get(carrier) is some(now) and not @strands(now) }
  claim every other: Caller {
    other == carrier or @walks.get(other) == (old @walks).get(other)
  }

  claim search_count() <= 1
    and @walks.size == (old @walks).size + Int(not (old @walks).has(carrier))

  request = @request_for(carrier, walk, reserved)
  best = @best_route_for(walk, request)
  if not @is_still_best(walk.ahead, best, request) { walk.ahead = best }

  // At a landmark, the carrier is put through to the guide of their next lane. On a lane, they keep
  // the guide that they have, or else get the one who's best placed to step in.
  walk.guide = if walk.underfoot is none {
    walk.current_step()?.guide
  } else {
    request.guide_before(walk.ahead else [])
  }

  @walks[carrier] = walk
}

fn Relay.best_route_for(self, walk: Walk, request: planner.Request) -> List<Step>? {
  proved require walk.joins_up(@atlas) and walk.is_open_if_held(@atlas)
  proved require request.from == walk.landmark and request.stops == walk.stops
  claim if result is some(route) {
    planner.leads_to_a_stop(route, @atlas, request.from, request.stops)
      and (every step in route { planner.is_sound(step, @atlas, @guides, request) })
      and (not walk.is_held or (walk.ahead is some(held) and planner.has_same_lanes(route, held)))
  } else {
    not walk.is_held and not planner.has_way_to_a_stop(@atlas, request.from, request.stops)
  }

  claim search_count() <= 1

  if walk.is_held and walk.ahead is some(steps) {
    return planner.with_best_guides(steps, @guides, request)
  }

  planner.best_route(@atlas, @guides, request)
}

fn Relay.request_for(
  self,
  carrier: Caller,
  walk: Walk,
  reserved: Set<Caller> = Set(),
) -> planner.Request {
  free_guides =
    @guides_free_for(carrier).filter(guide => guide == walk.guide or not reserved.has(guide))

  // A guide stays to the end of the lane underfoot, but someone can step in if there's none.
  at_hand: List<Caller> = match (walk.guide, walk.underfoot) {
    (some(guide), _) => [guide]
    (none, some(underfoot)) => free_guides.filter(free => @guides[free].has(underfoot.lane))
    (none, none) => []
  }

  planner.Request { from: walk.landmark, stops: walk.stops, free_guides, at_hand }
}

// Whether a route still works, and is as good as the best. A carrier who has such a route isn't
// given another.
fn Relay.is_still_best(
  self,
  route: List<Step>?,
  best: List<Step>?,
  request: planner.Request,
) -> Bool {
  steps = route else return false
  best_steps = best else return false
  planner.still_works(steps, @atlas, @guides, request)
    and planner.route_cost(request, steps) <= planner.route_cost(request, best_steps)
}

fn Relay.busy_guides(self) -> Set<Caller> {
  claim every guide: Caller { result.has(guide) == @is_busy(guide) }

  Set.of(@walks.filter_map((_, walk) => walk.guide))
}

// The guides who aren't talking to any other carrier.
fn Relay.guides_free_for(self, carrier: Caller) -> List<Caller> {
  claim every guide: Caller { result.has(guide) == @is_free_for(guide, carrier) }

  var busy = Set<Caller>()
  for other, walk in @walks {
    invariant every guide: Caller {
      busy.has(guide) == any done, its_walk in @walks {
        not _rest.has(done) and done != carrier and its_walk.guide == guide
      }
    }

    if other != carrier and walk.guide is some(guide) { busy.add(guide) }
  }

  @guides.keys().filter(guide => not busy.has(guide))
}
