// Every case in which checks.tests lets the relay off, each below the note in NOTES.md that allows
// it. The note on too many routes to follow up has none here, as the random days don't need one.
import ./best_routes { Ways, best_score_from, lanes_open_to }
import ./model { Turn, guide_names, landmarks, lane }

// ## When a route may fall short

// "Several guides are set free. The new routes may leave some of them out."
//
// The line took several guides from their carriers, and this guide wasn't free before it.
pub fn may_leave_out(turn: Turn, carrier: Text, guide: Text) -> Bool {
  let_go = guide_names.count(name => {
    turn.before.phones.get(name)?.partner is some(partner)
      and turn.after.phones.get(name) is some(now)
      and now.partner != partner
  })

  let_go > 1 and not turn.before.is_free_for(guide, carrier)
}

// "Several of the carriers have guides. [...] So one of them can get a needless handover, miss a
// guide who was free all along, or count on one who stays busy."
//
// The line broke the routes of several carriers who had guides, and this is one of them.
pub fn may_fall_short(turn: Turn, carrier: Text) -> Bool {
  replanned = turn.before.phones.keys().filter(name => {
    turn.after.phones.has(name)
      and turn.before.phones[name].partner is not none
      and has_lost_route(turn, name)
  })

  replanned.size > 1 and replanned.has(carrier)
}

// "Just one of them has a guide. They may be handed over for the sake of a guide further on, whom a
// waiting carrier takes in the same change."
//
// The line broke this carrier's route, and they were handed over to a new guide. With the guides
// whom waiting carriers then took, as well as these, that would have been on a best route.
pub fn was_handed_over_in_vain(turn: Turn, carrier: Text, guides: [Text]) -> Bool {
  (before, after) = (turn.before, turn.after)
  (some(from), some(to)) =
    (before.phones[carrier].partner, after.phones[carrier].partner) else return false
  if from == to or not after.phones.has(from) or not has_lost_route(turn, carrier) { return false }
  taken = guide_names.filter(guide => {
    after.phones.get(guide)?.partner is some(other)
      and other != carrier
      and before.phones[other].is_waiting()
  })

  walk = after.phones[carrier].walk
  var kept = Ways(), handed_over = Ways()
  kept[(walk.landmark, from)] = (0, 0, 0)
  for next in landmarks {
    if after.phones[to].knows.difference(after.blocked).has(lane(walk.landmark, next)) {
      handed_over[(next, to)] = (0, 1, 1)
    }
  }

  not taken.is_empty()
    and best_score_from(handed_over, after, walk, guides + taken)
      == best_score_from(kept, after, walk, guides + taken)
}

// A guide on the route has just hung up, or a report has shut a lane ahead or turned them back.
fn has_lost_route(turn: Turn, carrier: Text) -> Bool {
  (was, walk) = (turn.before.phones[carrier].walk, turn.after.phones[carrier].walk)
  ahead = was.route.last_items(max(was.route.size - Int(was.is_on_a_lane), 0))
  is_turned = walk.prompt is ["TURN-BACK", ..] and was.prompt is not ["TURN-BACK", ..]
  was.route.any(step => step.guide is some(guide) and not turn.after.phones.has(guide))
    or ahead.any(step => step.lane() == turn.newly_blocked())
    or (turn.report() is not none and is_turned)
}

// ## When a route changes

// "When a guide on their route takes another call, they get the best route among the free guides."
//
// The carrier had a guide, and their ADD or SKIP has put someone else through. That may have upset
// the better route that they let the guide go for, and led to one that's no better than before.
pub fn may_be_upset(turn: Turn, carrier: Text) -> Bool {
  turn.before.phones[carrier].partner is not none and turn.after.phones.any((other, now) => {
    other != carrier
      and now.is_walking()
      and now.partner is not none
      and turn.before.phones[other].partner is none
  })
}

// ## Who gets a guide

// "A guide who comes free goes to the waiting carrier whose walk began first, of those whose best
// route then begins with them."
//
// Even with this guide, the waiting carrier has a best route that begins with a stretch. So the
// guide may go to someone else, and leave the carrier's route as it was.
pub fn may_begin_alone(turn: Turn, carrier: Text, guide: Text) -> Bool {
  (before, after) = (turn.before, turn.after)
  walk = after.phones[carrier].walk
  ["NO-GUIDE", from, to, ..] = walk.prompt else return false
  taken = guide_names.filter(name => {
    after.phones.get(name)?.partner is some(partner) and before.phones.get(name)?.partner != partner
  })

  var guided = Ways(), alone = Ways()
  guided[(to, guide)] = (0, 1, 1)
  for next in landmarks {
    if lanes_open_to(after, walk).has(lane(from, next)) { alone[(next, none)] = (1, 0, 1) }
  }

  best_score_from(alone, after, walk, after.free_guides() + taken) is some(best_alone)
    and best_score_from(guided, after, walk, after.free_guides() + [guide]) is some(best_guided)
    and best_alone <= best_guided
}
