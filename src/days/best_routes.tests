// A slow model of rule 6, which shares nothing with the planner.
import ./model { Lane, Model, ToldStep, ToldWalk, landmarks, lanes_along, steps_along }

pub fn can_reach(model: Model, from: Str, stops: [Text]) -> Bool {
  var reached = Set<Text>()
  reached.add(from)
  for _ in landmarks {
    for (a, b) in model.lanes.difference(model.blocked) {
      if reached.has(a) or reached.has(b) { reached.extend([a, b]) }
    }
  }

  stops.any(stop => reached.has(stop))
}

// The lanes without a guide, the changes of guide, and the lanes.
pub type Score = (Int, Int, Int)

fn add_step(score: Score, before: Text?, guide: Text?) -> Score {
  is_change = guide is not none and guide != before
  (score.0 + Int(guide is none), score.1 + Int(is_change), score.2 + 1)
}

pub fn score_of(first_guide: Text?, route: [ToldStep]) -> Score {
  var score: Score = (0, 0, 0), before = first_guide
  for step in route {
    score = add_step(score, before, step.guide)
    before = step.guide
  }

  score
}

// The best way to each landmark with each guide, or with nobody.
pub type Ways = Map<(Text, Text?), Score>

pub fn lanes_open_to(model: Model, walk: ToldWalk) -> Set<Lane> {
  walk.held.map(held => lanes_along(held)) else model.lanes.difference(model.blocked)
}

// The best that these guides can do for a carrier who had `own_guide`. On a lane, that's from the
// start of it, and one of them may step in if the carrier's own isn't on the line.
pub fn best_score(model: Model, walk: ToldWalk, own_guide: Text?, guides: [Text]) -> Score? {
  var ways = Ways()
  if not walk.is_on_a_lane {
    ways[(walk.landmark, own_guide)] = (0, 0, 0)
  } else if own_guide is some(guide) and model.phones.has(guide) {
    ways[(walk.route[0].to, own_guide)] = (0, 0, 1)
  } else {
    underfoot = walk.route[0]
    ways[(underfoot.to, none)] = (1, 0, 1)
    for guide in guides {
      if model.phones[guide].knows.has(underfoot.lane()) { ways[(underfoot.to, guide)] = (0, 1, 1) }
    }
  }

  best_score_from(ways, model, walk, guides)
}

// Goes on from these ways, a lane at a time, until none can be bettered.
pub fn best_score_from(take ways: Ways, model: Model, walk: ToldWalk, guides: [Text]) -> Score? {
  var steps = List<ToldStep>()
  for (a, b) in lanes_open_to(model, walk) {
    steps.append(steps_along([a, b, a], none))
    for guide in guides {
      if model.phones[guide].knows.has((a, b)) { steps.append(steps_along([a, b, a], guide)) }
    }
  }

  var unexplored = ways.keys()
  while unexplored.pop() is some(way) {
    for step in steps {
      if step.from != way.0 { continue }
      score = add_step(ways[way], way.1, step.guide)
      next = (copy step.to, copy step.guide)
      if ways.get(next) is some(known) and known <= score { continue }
      ways[next] = score
      unexplored.insert(0, next)
    }
  }

  ways.entry_list().filter(entry => walk.stops.has(entry.key.0)).map(entry => entry.value).min()
}
