// Finds the best route to any of a carrier's stops: the fewest lanes without a guide, then the
// fewest changes of guide, and then the fewest lanes.
import graph
import ./atlas { Atlas, LandmarkId, LaneId, max_lanes }
import ./caller { Caller, Guides, knows }
import ./crew { Crew }

// One lane of a route, and who is to guide the carrier along it.
pub data Step { lane: LaneId, from: LandmarkId, to: LandmarkId, guide: Caller? }

pub data Request {
  from: LandmarkId,
  stops: List<LandmarkId>,    // The route may end at any of these. A tie goes to the first.
  free_guides: List<Caller>,  // The guides that the route may use.
  // Those of them that the carrier could come to `from` with, so that going on with one is no
  // change. It's the carrier's own guide, or else any who could step in on the lane underfoot.
  at_hand: List<Caller> = [],
}

// Who the carrier should come to the start of this route with.
pub fn Request.guide_before(self, route: [Step]) -> Caller? {
  if route.first()?.guide is some(guide) and @at_hand.has(guide) { return guide }
  @at_hand.first()
}

pub spec fn is_sound(step: Step, atlas: Atlas, guides: Guides, request: Request) -> Bool {
  not atlas.blocked.has(step.lane) and is_staffed(step, guides, request)
}

// The step's guide is free and knows the lane, or else no free guide does.
pub spec fn is_staffed(step: Step, guides: Guides, request: Request) -> Bool {
  match step.guide {
    some(guide) => request.free_guides.has(guide) and knows(guides, guide, step.lane)
    none => every guide in request.free_guides { not knows(guides, guide, step.lane) }
  }
}

// The routes differ only in their guides.
pub spec fn has_same_lanes(route: [Step], other: [Step]) -> Bool {
  route.size == other.size and every i, step in route {
    step.lane == other[i].lane and step.from == other[i].from and step.to == other[i].to
  }
}

// The route goes from one landmark to the other, and each step is along its lane from where the
// last one ended.
pub spec fn leads(route: [Step], atlas: Atlas, from: LandmarkId, to: LandmarkId) -> Bool {
  (route.first()?.from else to) == from and every i, step in route {
    atlas.joins(step.lane, step.from, step.to) and step.to == (route.get(i + 1)?.from else to)
  }
}

pub spec fn leads_to_a_stop(
  route: [Step],
  atlas: Atlas,
  from: LandmarkId,
  stops: [LandmarkId],
) -> Bool {
  end = route.last()?.to else from
  stops.has(end) and leads(route, atlas, from, end)
}

pub spec fn is_open_way(route: [Step], atlas: Atlas, from: LandmarkId, to: LandmarkId) -> Bool {
  leads(route, atlas, from, to) and every step in route { not atlas.blocked.has(step.lane) }
}

// Unlike a list in code, this can be of any length.
spec data Way { steps: List<Step> }

spec fn has_way(atlas: Atlas, from: LandmarkId, to: LandmarkId) -> Bool {
  any way: Way { is_open_way(way.steps, atlas, from, to) }
}

pub spec fn has_way_to_a_stop(atlas: Atlas, from: LandmarkId, stops: [LandmarkId]) -> Bool {
  any stop in stops { has_way(atlas, from, stop) }
}

// Whether open lanes lead to any of these stops, with guides or without.
pub fn can_reach(atlas: Atlas, from: LandmarkId, stops: [LandmarkId]) -> Bool {
  claim result == has_way_to_a_stop(atlas, from, stops)

  var is_reached = List.filled(atlas.landmarks.size, false)
  is_reached[Int(from)] = true
  var unexplored: List<LandmarkId> = [from]
  while unexplored.pop() is some(here) {
    invariant are_in_reach(is_reached, unexplored, atlas, from)
    invariant every id: LandmarkId, _ in atlas.landmarks {
      not is_reached[Int(id)]
        or unexplored.has(id)
        or is_explored(is_reached, atlas, id, atlas.landmarks[id].lanes)
    }

    lanes = atlas.landmarks[here].lanes
    for at, lane in lanes {
      invariant are_in_reach(is_reached, unexplored, atlas, from)
      invariant is_explored(is_reached, atlas, here, lanes[..at])
      invariant every id: LandmarkId, _ in atlas.landmarks {
        id == here
          or not is_reached[Int(id)]
          or unexplored.has(id)
          or is_explored(is_reached, atlas, id, atlas.landmarks[id].lanes)
      }

      next = atlas.lanes[lane].end_opposite(here)
      if atlas.blocked.has(lane) or is_reached[Int(next)] { continue }
      proof goes_on(atlas, from, Step { lane, from: here, to: next, guide: none })
      is_reached[Int(next)] = true
      unexplored.push(next)
    }
  }

  prove every stop in stops {
    every way: Way {
      if is_open_way(way.steps, atlas, from, stop) { is_reached.get(Int(stop)) == true }
    }
  } by {
    stays_within(is_reached, way.steps, atlas, from, stop)
  }

  stops.any(stop => is_reached[Int(stop)])
}

// Open lanes lead to each landmark that the search has come to.
spec fn are_in_reach(
  is_reached: [Bool],
  unexplored: [LandmarkId],
  atlas: Atlas,
  from: LandmarkId,
) -> Bool {
  (every id in unexplored { has_way(atlas, from, id) })
    and every id: LandmarkId { is_reached.get(Int(id)) != true or has_way(atlas, from, id) }
}

// An open way can go on along an open lane.
proof fn goes_on(atlas: Atlas, from: LandmarkId, step: Step) {
  require has_way(atlas, from, step.from)
  require atlas.joins(step.lane, step.from, step.to) and not atlas.blocked.has(step.lane)
  claim has_way(atlas, from, step.to)

  prove every way: Way {
    if is_open_way(way.steps, atlas, from, step.from) { has_way(atlas, from, step.to) }
  } by {
    is_a_way(Way { steps: way.steps + [step] }, atlas, from, step.to)
  }
}

proof fn is_a_way(way: Way, atlas: Atlas, from: LandmarkId, to: LandmarkId) {
  require is_open_way(way.steps, atlas, from, to)
  claim has_way(atlas, from, to)
}

// Each of these lanes from a landmark is blocked, or its far end has been reached.
spec fn is_explored(is_reached: [Bool], atlas: Atlas, here: LandmarkId, lanes: [LaneId]) -> Bool {
  every lane in lanes {
    atlas.blocked.has(lane)
      or (atlas.lanes.get(Int(lane)) is some(ends)
        and is_reached.get(Int(ends.end_opposite(here))) == true)
  }
}

// No open way leaves a set of landmarks that have all been explored.
proof fn stays_within(
  is_reached: [Bool],
  route: [Step],
  atlas: Atlas,
  from: LandmarkId,
  to: LandmarkId,
) {
  require is_open_way(route, atlas, from, to) and is_reached.get(Int(from)) == true
  require every id: LandmarkId, landmark in atlas.landmarks {
    is_reached.get(Int(id)) != true or is_explored(is_reached, atlas, id, landmark.lanes)
  }

  claim is_reached.get(Int(to)) == true

  if route.first() is some(step) { stays_within(is_reached, route[1..], atlas, step.to, to) }
}

// Whether a route that was planned earlier can still be walked with the same guides, and has no
// unguided lane that a free guide knows.
pub fn still_works(route: [Step], atlas: Atlas, guides: Guides, request: Request) -> Bool {
  claim if result {
    every step in route { is_sound(step, atlas, guides, request) }
  }

  route.all(step => {
    if atlas.blocked.has(step.lane) { return false }
    guide = step.guide else return not request.free_guides.any(free => guides[free].has(step.lane))
    request.free_guides.has(guide) and guides[guide].has(step.lane)
  })
}

// A best route never takes a lane twice, so each of these outweighs any number of the one before.
const lane_cost = 1
const change_cost = max_lanes + 1
const unguided_cost = change_cost * (max_lanes + 1)

// Taking up with a guide counts as a change, even if the carrier had none before.
fn step_cost(guide_before: Caller?, guide: Caller?) -> u32 {
  if guide is none { return unguided_cost + lane_cost }
  if guide == guide_before { lane_cost } else { change_cost + lane_cost }
}

// A better route costs less. A guide who's no longer free counts as none.
pub fn route_cost(request: Request, route: [Step]) -> Int {
  var cost = 0, before = request.guide_before(route)
  for leg in route.chunks_by(step => step.guide) {
    guide = request.free_guides.first_where(free => free == leg[0].guide)
    cost += step_cost(before, guide) + (leg.size - 1) * step_cost(guide, guide)
    before = guide
  }

  cost
}

// Whether each lane is known to a free guide.
fn guided_lanes(atlas: Atlas, guides: Guides, request: Request) -> SideTable<LaneId, Bool> {
  claim every guide in request.free_guides {
    every lane: LaneId {
      if knows(guides, guide, lane) { result.items.get(Int(lane)) == true }
    }
  }

  var is_guided = SideTable<LaneId, Bool>.filled(atlas.lanes, false)
  for guide in request.free_guides {
    for lane in guides[guide] { is_guided[lane] = true }
  }

  is_guided
}

// The cheapest way from each landmark to a stop, if changes of guide were free. That's far quicker
// to find than a route, as it doesn't matter who knows a lane.
fn estimates(
  atlas: Atlas,
  is_guided: SideTable<LaneId, Bool>,
  request: Request,
) -> graph.ShortestPaths {
  var search = graph.Search.new(atlas.landmarks.size)
  search.start(request.stops.map(stop => graph.Step { to: Int(stop), cost: 0 }))
  while search.next() is some((node, _)) {
    here = LandmarkId.at(atlas.landmarks, node)
    for lane in atlas.landmarks[here].lanes {
      if atlas.blocked.has(lane) { continue }
      cost: u32 = if is_guided[lane] { lane_cost } else { unguided_cost + lane_cost }
      _ = search.relax(graph.Step { to: Int(atlas.lanes[lane].end_opposite(here)), cost })
    }
  }

  search.paths
}

// A long stretch without a guide costs more than a u32 holds. Guessing low only slows the search.
fn as_heuristic(estimate: Int) -> u32 { u32.of(estimate) else u32.max_value() }

// A step that the search has tried, and the place in its list of the step that led there.
data Attempt { step: Step, previous: u32? }

// An attempt ends at this landmark. With none, the carrier is still at the start.
spec fn is_at(tried: [Attempt], attempt: u32?, start: LandmarkId, landmark: LandmarkId) -> Bool {
  place = attempt else return landmark == start
  tried.get(place)?.step.to == landmark
}

spec fn is_linked(tried: [Attempt], atlas: Atlas, start: LandmarkId) -> Bool {
  every attempt in tried {
    atlas.joins(attempt.step.lane, attempt.step.from, attempt.step.to)
      and is_at(tried, attempt.previous, start, attempt.step.from)
  }
}

// A stop that the search has come to, by its place among the stops, and the attempt that got there.
data Finish { place: Size, cost: Int, last: u32? }

spec fn Finish.is_among(self, tried: [Attempt], request: Request) -> Bool {
  request.stops.get(@place) is some(stop) and is_at(tried, @last, request.from, stop)
}

// The steps that led to a stop.
fn trace_back(tried: [Attempt], finish: Finish, atlas: Atlas, request: Request) -> List<Step> {
  proved require is_linked(tried, atlas, request.from)
  proved require finish.is_among(tried, request)
  claim leads_to_a_stop(result, atlas, request.from, request.stops)
  claim every step in result { tried.any(attempt => attempt.step == step) }

  var backward = List<Step>(), earliest = finish.last
  spec stop = request.stops[finish.place]
  spec var reached = stop
  while earliest is some(place) {
    invariant is_at(tried, earliest, request.from, reached)
    invariant leads(backward.reversed(), atlas, reached, stop)

    backward.push(tried[place].step)
    earliest = tried[place].previous
    spec reached = tried[place].step.from
  }

  backward.reversed()
}

// Returns none if no open lanes lead to any stop.
//
// This is an A* search, with a node for each landmark and each companion that the carrier
// could reach it with. A companion is a free guide, or nobody. One search covers all the stops.
pub fn best_route(atlas: Atlas, guides: Guides, request: Request) -> List<Step>? {
  claim if result is some(route) {
    every step in route { is_sound(step, atlas, guides, request) }
  }

  claim if result is some(route) { leads_to_a_stop(route, atlas, request.from, request.stops) }
  claim if has_way_to_a_stop(atlas, request.from, request.stops) { result is not none }

  if not can_reach(atlas, request.from, request.stops) { return none }
  is_guided = guided_lanes(atlas, guides, request)
  remaining = estimates(atlas, is_guided, request)

  var companions: List<Caller?> = [none]
  for guide in request.free_guides {
    invariant every companion in companions {
      companion is not some(free) or request.free_guides.has(free)
    }

    companions.push(guide)
  }

  width = companions.size
  firsts =
    request.at_hand.map(guide => companions.find(guide) else panic("a guide who's at hand is free"))
  starts: List<Int> = if firsts.is_empty() { [0] } else { firsts }
  var search = graph.Search.new(atlas.landmarks.size * width)
  search.start(starts.map(first => graph.Step { to: Int(request.from) * width + first, cost: 0 }))

  var cheapest = SideTable<LandmarkId, Int?>.filled(atlas.landmarks, none)
  var tried = List<Attempt>()  // The search numbers its edges by their place here.
  var best: Finish? = none
  while search.next() is some((node, cost_so_far)) {
    invariant every attempt in tried { is_sound(attempt.step, atlas, guides, request) }
    invariant is_linked(tried, atlas, request.from)
    invariant best is not some(finish) or finish.is_among(tried, request)

    // The first stop that's found is the cheapest, but one that was named before it may yet tie.
    if best is some(finish) and (finish.place == 0 or search.lower_bound > finish.cost) { break }

    previous = search.paths.last_step(node).map(((_, edge)) => edge)
    here = if previous is some(place) { tried[place].step.to } else { request.from }

    // A change of guide costs the same whoever hands over, so it's only worth trying after the
    // cheapest way to a landmark, which is the first. A later way has to beat making that change.
    current = node % width
    var choices = (0, width)
    if cheapest[here] is some(least) {
      if cost_so_far >= least + change_cost { continue }
      choices = (current, current + 1)
    } else {
      cheapest[here] = cost_so_far
      if request.stops.find(here) is some(place) {
        if best is not some(finish) or place < finish.place {
          best = Finish { place, cost: cost_so_far, last: previous }
        }

        continue
      }
    }

    for lane in atlas.landmarks[here].lanes {
      invariant is_at(tried, previous, request.from, here)

      if atlas.blocked.has(lane) { continue }
      to = atlas.lanes[lane].end_opposite(here)
      heuristic = as_heuristic(remaining.cost(Int(to)) else panic("an open lane leads both ways"))
      for next in choices.0..choices.1 {
        guide = companions[next]
        cost = step_cost(companions[current], guide)
        if cheapest[to] is some(least) and cost_so_far + cost >= least + change_cost { continue }
        fits = if guide is some(someone) { guides[someone].has(lane) } else { not is_guided[lane] }
        if not fits { continue }

        step = Step { lane, from: here, to, guide }
        edge = u32(tried.size)
        if search.relax(graph.Step { to: Int(to) * width + next, cost, edge, heuristic }) {
          tried.push(Attempt { step, previous })
        }
      }
    }
  }

  trace_back(tried, best else panic("open lanes lead to a stop"), atlas, request)
}

// The best route along just these lanes. A guide stays for as long as they know the way, and then
// whoever knows most of what follows takes over.
pub fn with_best_guides(route: [Step], guides: Guides, request: Request) -> List<Step> {
  claim has_same_lanes(result, route)
  claim every step in result { is_staffed(step, guides, request) }

  at_hand = request.free_guides.filter(free => request.at_hand.has(free))
  var steps = List<Step>(), guide = who_goes_farthest(at_hand, route, guides)
  for at, step in route {
    invariant guide is not some(own) or request.free_guides.has(own)

    if guide is not some(own) or not guides[own].has(step.lane) {
      guide = who_goes_farthest(request.free_guides, route[at..], guides)
    }

    steps.push(Step { ..step, guide })
  }

  steps
}

fn who_goes_farthest(choices: [Caller], route: [Step], guides: Guides) -> Caller? {
  claim if result is some(guide) {
    choices.has(guide) and route.first() is some(step) and knows(guides, guide, step.lane)
  } else {
    route.first() is not some(step)
      or every guide in choices { not knows(guides, guide, step.lane) }
  }

  first = try route.first()
  able = choices.filter(guide => guides[guide].has(first.lane))
  able.max_by(guide => route.find_where(step => not guides[guide].has(step.lane)) else route.size)
}

// A way to a landmark, which any guide of the crew could have finished.
data Arrival { landmark: LandmarkId, cost: Int, estimate: Int, crew: Crew }

fn Arrival.rank(self) -> (Int, LandmarkId) { (@cost + @estimate, @landmark) }

fn comes_first(one: Arrival, other: Arrival) -> Bool { one.rank() < other.rank() }

// Takes the most promising arrival, merged with all that are like it but for their crews.
fn take_next(edit queue: Heap<Arrival>) -> Arrival? {
  var arrival = try queue.pop(comes_first)
  while queue.peek() is some(alike) and alike.rank() == arrival.rank() {
    arrival.crew.add_all(alike.crew)
    queue.pop(comes_first)
  }

  arrival
}

// Whether the best route costs less than `limit`. This is the same search, but it follows all the
// guides who know a lane together and keeps no path, so it's far quicker than planning.
pub fn has_route_under(limit: Int, atlas: Atlas, guides: Guides, request: Request) -> Bool {
  var crews = SideTable<LaneId, Crew>.filled(atlas.lanes, Crew()), at_hand = Crew()
  for place, guide in request.free_guides {
    for lane in guides[guide] { crews[lane].add(place) }

    if request.at_hand.has(guide) { at_hand.add(place) }
  }

  is_guided = SideTable<LaneId, Bool> { items: crews.items.map(crew => not crew.is_empty()) }
  remaining = estimates(atlas, is_guided, request)
  least_cost = remaining.cost(Int(request.from)) else return false
  if least_cost >= limit { return false }

  var cheapest = SideTable<LandmarkId, Int?>.filled(atlas.landmarks, none)
  var arrived = SideTable<LandmarkId, Crew>.filled(atlas.landmarks, Crew())
  var queue = Heap<Arrival>()
  start = Arrival { landmark: request.from, cost: 0, estimate: least_cost, crew: at_hand }
  queue.push(start, comes_first)
  while take_next(edit queue) is some(arrival) {
    here = arrival.landmark
    is_first = cheapest[here] is none
    if is_first and request.stops.has(here) { return true }

    if is_first { cheapest[here] = arrival.cost }
    crew = arrival.crew.without(arrived[here])
    arrived[here].add_all(crew)

    for lane in atlas.landmarks[here].lanes {
      if atlas.blocked.has(lane) { continue }
      to = atlas.lanes[lane].end_opposite(here)
      estimate = remaining.cost(Int(to)) else panic("an open lane leads both ways")
      ceiling = min(limit - estimate, cheapest[to].map(least => least + change_cost) else limit)

      cost = arrival.cost + lane_cost
      same_crew = crew.shared_with(crews[lane]).without(arrived[to])
      if cost < ceiling and not same_crew.is_empty() {
        queue.push(Arrival { landmark: to, cost, estimate, crew: same_crew }, comes_first)
      }

      afresh = cost + if is_guided[lane] { change_cost } else { unguided_cost }
      if is_first and afresh < ceiling {
        queue.push(Arrival { landmark: to, cost: afresh, estimate, crew: crews[lane] }, comes_first)
      }
    }
  }

  false
}
