import random
import ./caller { max_callers }
import ./name { Name }

// A map and its guides, who are numbered from 0.
data Town { atlas: Atlas = Atlas(), guides: Guides = Map() }

// Draws a path such as "a b c", and marks its lanes for the guide, if there is one.
fn Town.draw(edit self, guide: Int?, path: Str) {
  names = path.words().map(word => Name(word))
  for i in 1..names.size {
    lane = @atlas.draw_lane(names[i - 1], names[i]) catch _ { panic("a lane has two ends") }
    if guide is some(number) { @guides.get_or_insert(Caller(number), Set()).add(lane) }
  }
}

// `to` names one stop or several, as in "b c".
fn Town.request(self, from: Str, to: Str) -> Request? {
  var stops = List<LandmarkId>()
  for name in to.words() { stops.push(try @atlas.find_landmark(Name(name))) }

  Request { from: try @atlas.find_landmark(Name(from)), stops, free_guides: @guides.keys() }
}

// Shows each step as its guide, or "?", and the landmark that it leads to.
fn Town.route(self, from: Str, to: Str) -> Text? {
  steps = try best_route(@atlas, @guides, @request(from, to) else panic("no such landmark"))
  steps
    .map(step => "{step.guide.map(guide => "{Int(guide)}") else "?"}{@atlas.name_of(step.to)}")
    .join(" ")
}

test "one guide the long way round beats two guides the short way" {
  var town = Town {}
  town.draw(0, "a b")
  town.draw(1, "b e")
  expect town.route("a", "e") == "0b 1e"
  town.draw(2, "a c d e")
  expect town.route("a", "e") == "2c 2d 2e"
}

test "any guides beat a lane without one, which beats not getting there" {
  var town = Town {}
  town.draw(none, "a d")
  town.draw(0, "a b")
  town.draw(1, "b c")
  town.draw(1, "x y")
  expect town.route("a", "d") == "?d"
  town.draw(2, "c d")
  expect town.route("a", "d") == "0b 1c 2d"
  expect town.route("a", "x") is none
}

test "the longest detour with the most changes still beats one lane without a guide" {
  var town = Town {}
  town.draw(none, "p0 p{max_lanes - 1}")
  for n in 1..max_lanes { town.draw(n % 2, "p{n - 1} p{n}") }

  expect town.route("p0", "p{max_lanes - 1}")?.words().count() == max_lanes - 1
}

test "a route can cross the whole map without a guide" {
  var town = Town {}
  for n in 0..max_lanes { town.draw(none, "p{n} p{n + 1}") }

  expect town.route("p0", "p{max_lanes}")?.count("?") == max_lanes
}

test "a route goes to the best stop, and a tie to the one that's named first" {
  var town = Town {}
  town.draw(0, "c b a d e")
  town.draw(1, "b f")
  town.draw(none, "a g")
  town.draw(1, "x y")
  expect town.route("a", "x g f c e") == "0b 0c"
  expect town.route("a", "x g f e c") == "0d 0e"
  expect town.route("a", "x g f e c b") == "0b"
  expect town.route("a", "x g f") == "0b 1f"
  expect town.route("a", "x g") == "?g"
  expect town.route("a", "b a") == ""
  expect town.route("a", "x y") is none
}

// ## A slow model, which tries every path and every choice of guides

type Spot = Int where 0 <= it < 6
type GuideNumber = Int where 0 <= it < 4
data Mark { one_end: Spot, other_end: Spot, guide: GuideNumber? }

// The lanes without a guide, the changes of guide, and the lanes.
type Score = (Int, Int, Int)

fn add_step(score: Score, before: Int?, guide: Int?) -> Score {
  is_change = guide is not none and guide != before
  (score.0 + Int(guide is none), score.1 + Int(is_change), score.2 + 1)
}

fn best_score(marks: [Mark], path: List<Int>, before: Int?, score: Score, to: Int) -> Score? {
  here = path[path.size - 1]
  if here == to { return score }
  var scores = List<Score>()
  for mark in marks {
    for (start, next) in [(mark.one_end, mark.other_end), (mark.other_end, mark.one_end)] {
      if start != here or path.has(next) { continue }
      guide: Int? = mark.guide
      found = best_score(marks, path + [next], guide, add_step(score, before, guide), to)
      if found is some(total) { scores.push(total) }
    }
  }

  scores.min()
}

test "a route joins up, and is as good as the best of all routes" (
  drawn: [Mark; 14],
  busy: GuideNumber?,
  own: [GuideNumber?; 2],
  blocked: [(Spot, Spot); 2],
  round: [Spot; 3],
) {
  marks = drawn.filter(mark => mark.one_end != mark.other_end)
  var town = Town {}
  for mark in marks { town.draw(mark.guide, "{mark.one_end} {mark.other_end}") }

  for (a, b) in blocked {
    if town.atlas.find_lane("{a}", "{b}") is some(lane) { town.atlas.block(lane) }
  }

  open_marks = marks.filter(mark => {
    not blocked.has((mark.one_end, mark.other_end))
      and not blocked.has((mark.other_end, mark.one_end))
  })

  // A busy guide's lanes are on the map, but are no help.
  usable =
    open_marks.map(mark => if mark.guide == busy { Mark { ..mark, guide: none } } else { mark })
  free_guides = town.guides.keys().filter(guide => busy is not some(n) or Int(guide) != n)
  at_hand = free_guides.filter(guide => own.any(number => number == Int(guide)))
  firsts: List<Int?> = if at_hand.is_empty() {
    [none]
  } else {
    at_hand.map(guide => some(Int(guide)))
  }

  var goal_lists: List<List<Int>> = [[1], [2], [3], [4], [5], [1, 2, 3, 4, 5], [5, 4, 3]]
  goal_lists.push(round.map(spot => Int(spot)))
  for wanted in goal_lists {
    goals = wanted.filter(goal => town.atlas.find_landmark("{goal}") is not none)
    names = goals.map(goal => "{goal}").join(" ")
    request = Request { ..(town.request("0", names) else continue), free_guides, at_hand }
    scores = goals.map(goal => {
      firsts.filter_map(first => best_score(usable, [0], first, (0, 0, 0), goal)).min()
    })

    expected = scores.filter_map(score => score).min()
    expect can_reach(town.atlas, request.from, request.stops) == (expected is not none)
    steps = best_route(town.atlas, town.guides, request) else {
      expect expected is none
      expect not has_route_under(Int.max_value(), town.atlas, town.guides, request)
      continue
    }

    var here = request.from, score: Score = (0, 0, 0)
    var before = request.guide_before(steps).map(caller => Int(caller))
    expect firsts.has(before)
    for step in steps {
      ends = (town.atlas.landmarks[here].name, town.atlas.landmarks[step.to].name)
      expect step.from == here and town.atlas.find_lane(ends.0, ends.1) == step.lane
      expect not town.atlas.blocked.has(step.lane)
      if step.guide is some(caller) {
        expect free_guides.has(caller) and town.guides[caller].has(step.lane)
      }

      score = add_step(score, before, step.guide.map(caller => Int(caller)))
      before = step.guide.map(caller => Int(caller))
      here = step.to
    }

    expect expected == score and request.stops.find(here) == scores.find(expected)
    cost = route_cost(request, steps)
    expect has_route_under(cost + 1, town.atlas, town.guides, request)
    expect not has_route_under(cost, town.atlas, town.guides, request)
  }
}

test "the best guides for a path are as good as a search of just that path" (
  marks: [(GuideNumber, Spot); 14],
  busy: GuideNumber?,
  own: [GuideNumber?; 2],
) {
  var town = Town {}
  town.draw(none, "0 1 2 3 4 5 6")
  for (guide, spot) in marks { town.draw(guide, "{spot} {spot + 1}") }

  free_guides = town.guides.keys().filter(guide => busy is not some(n) or Int(guide) != n)
  at_hand = free_guides.filter(guide => own.any(number => number == Int(guide)))
  request = Request { ..(town.request("0", "6") else panic("it was drawn")), free_guides, at_hand }
  best = best_route(town.atlas, town.guides, request) else panic("the path is open")
  lanes = best.map(step => Step { ..step, guide: none })

  steps = with_best_guides(lanes, town.guides, request)
  expect steps.map(step => Step { ..step, guide: none }) == lanes
  expect still_works(steps, town.atlas, town.guides, request)
  expect route_cost(request, steps) == route_cost(request, best)
}

test "the two searches agree on a wider map, with a guide on every line" (seed: u64) {
  var rng = random.new(seed), town = Town {}
  for row in 0..8 {
    town.draw(none, List.filled_by(8, column => "{row}-{column}").join(" "))
  }

  town.draw(none, List.filled_by(8, row => "{row}-0").join(" "))
  for guide in 0..max_callers {
    var row = rng.below(8), column = rng.below(8)
    for _ in 0..1 + rng.below(4) {
      from = "{row}-{column}"
      if rng.below(2) == 0 { row = (row + 1) % 8 } else { column = (column + 1) % 8 }
      town.draw(guide, "{from} {row}-{column}")
    }
  }

  everyone = town.request("0-0", each("4-4", "4-4 2-5 5-3")) else panic("they were drawn")
  for share in [1, 2, 8] {
    request = Request {
      ..everyone,
      free_guides: everyone.free_guides.filter(_ => rng.below(share) == 0),
    }

    route = best_route(town.atlas, town.guides, request) else panic("the rows are joined")
    cost = route_cost(request, route)
    expect has_route_under(cost + 1, town.atlas, town.guides, request)
    expect not has_route_under(cost, town.atlas, town.guides, request)
  }
}
