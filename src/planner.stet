// Finds the best route: the fewest lanes without a guide, then the fewest changes of guide, and
// then the fewest lanes.
import graph
import ./atlas { Atlas, LandmarkId, LaneId, max_lanes }
import ./caller { Caller, Guides }

// One lane of a route, and who is to guide the carrier along it.
pub data Step { lane: LaneId, from: LandmarkId, to: LandmarkId, guide: Caller? }

pub data Request {
  from: LandmarkId,
  to: LandmarkId,
  free_guides: List<Caller>,  // The guides that the route may use.
  guide: Caller? = none,      // The one of them that the carrier is talking to already.
}

// A best route never takes a lane twice, so each of these outweighs any number of the one before.
const lane_cost = 1
const change_cost = max_lanes + 1
const unguided_cost = change_cost * (max_lanes + 1)

// Taking up with a guide counts as a change, even if the carrier had none before.
fn step_cost(guide_before: Caller?, guide: Caller?) -> u32 {
  if guide is none { return unguided_cost + lane_cost }
  if guide == guide_before { lane_cost } else { change_cost + lane_cost }
}

// A better route costs less.
pub fn route_cost(guide_before: Caller?, route: [Step]) -> Int {
  var cost = 0, guide = guide_before
  for step in route {
    cost += step_cost(guide, step.guide)
    guide = step.guide
  }

  cost
}

// Returns none if no open lanes lead there.
//
// This is Dijkstra's search, with a node for each landmark and each companion that the carrier
// could reach it with. A companion is a free guide, or nobody.
pub fn best_route(atlas: Atlas, guides: Guides, request: Request) -> List<Step>? {
  var companions: List<Caller?> = [none]
  for guide in request.free_guides { companions.push(guide) }

  width = companions.size
  first = companions.find(request.guide) else panic("a carrier's own guide is free for them")
  var search = graph.Search.new(atlas.landmarks.size * width)
  search.start([graph.Step { to: Int(request.from) * width + first, cost: 0 }])

  var reached = Set<LandmarkId>()
  var tried = List<Step>()  // The search numbers its edges by their place here.
  while search.next() is some((node, _)) {
    here = LandmarkId.at(atlas.landmarks, node / width)
    if here == request.to {
      path = search.paths.path(node) else panic("the search has just reached this node")
      return path.edges.map(edge => tried[edge])
    }

    // A change of guide costs the same whoever hands over, so it's only worth trying after the
    // cheapest way to a landmark, which is the first.
    current = node % width
    (low, high) = if reached.add(here) { (0, width) } else { (current, current + 1) }
    for next in low..high {
      guide = companions[next]
      for lane in atlas.landmarks[here].lanes {
        if atlas.blocked.has(lane) { continue }
        if guide is some(someone) and not guides[someone].has(lane) { continue }
        to = atlas.lanes[lane].end_opposite(here)
        cost = step_cost(companions[current], guide)
        if search.relax(graph.Step { to: Int(to) * width + next, cost, edge: u32(tried.size) }) {
          tried.push(Step { lane, from: here, to, guide })
        }
      }
    }
  }

  none
}
