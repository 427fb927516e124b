# Notes

## Rules that must always hold
A walk is a `WALK` or a `ROUND`, and a route or a way leads to any stop that's left.

1. The relay only ever asks me about lanes that I said I know.
2. I'm told by a `NO-GUIDE` that a stretch has no guide before I set off along it, whether by `ALONE` or by `ON`. A `GAP` in a route doesn't count.
3. As a guide I talk to one carrier at a time, and what we say reaches nobody else.
4. I'm only handed over at a landmark that both guides know.
5. I'm never sent into a lane that's reported blocked.
6. My route has the fewest unguided lanes, then the fewest changes of guide, and then the fewest lanes, and I get a new one when a guide on it hangs up or a lane on it is blocked. The exceptions are a held route, and those under "When a route may fall short".
7. I'm never left without a guide for my next lane while one who knows it is free.
8. While I wait at a landmark with no guide, my route never counts on a guide who's talking to someone else.
9. On a blocked lane, I'm never told that there's no way while there's one from the end that I left.
10. While my walk lasts, a stop leaves my list only when I say that I'm at it, by `AT` or `ON` alike, or skip it. On a round I hear `STOP` once each time that I cross one off. I hear `ARRIVED` only when none is left.
11. My words reach only my first partner on this call, or one whom I've named.
12. Within the limits in README.md, nobody else's hang-up ends my call.
13. If there's a way and I follow every prompt, going `ALONE` where I must, I reach a stop whatever other carriers' walks do, while the lanes, the guides and my stops stay the same.

## Other rules
These are the ones that neither SPEC.md nor README.md gives.

### The map
- A guide's marks last for one call, since the next caller with that name may be someone else. They can't be taken back, except by hanging up.
- A lane can be walked either way, and two landmarks have at most one between them.
- Marking a blocked lane again doesn't open it.

### Who gets a guide
- A guide is only taken while talking, and isn't kept for a carrier who will need them later.
- A guide who comes free goes to the waiting carrier whose walk began first, of those whose best route then begins with them. They aren't taken back for an earlier walk whose route is upset later in the same change. A round is one walk, however its stops change.
- A guide stays to the end of a lane, even with a carrier who's turned back. If they hang up partway, a free guide who knows that lane steps in, which isn't a handover. Of several, it's the one who makes for the best route.

### When a route changes
- A route is looked at again at each landmark, and at each `ADD` and `SKIP`. It's kept unless it no longer works or there's a better one. If it isn't kept, a tie between stops goes to the one named first.
- The exception is a plain `WALK` whose carrier goes back to the start of their lane. Unless its route is held, it's planned afresh there, so it can get another route that's only as good.
- A waiting carrier hears of a better route as soon as it opens. When a guide on their route takes another call, they get the best route among the free guides, and are put through if it begins with one. Earlier walks go first. A carrier who has a guide, or is on a lane, hears of neither until their route is next looked at.

### When a route may fall short
A route may fall short of rule 6, until it's next looked at, when one line or hang-up replans several carriers. There are four cases:
- **Too many to follow up.** Waiting carriers' new routes may take guides in their turn. The relay follows that up for about as many routes as there are walks. After that, a route that's upset just gets a `GAP` in place of the busy guide.
- **Several guides are set free.** The new routes may leave some of them out.
- **Several of the carriers have guides.** Such a carrier may choose a guide, and choose again once others have been planned around the first choice. So one of them can get a needless handover, miss a guide who was free all along, or count on one who stays busy.
- **Just one of them has a guide.** They may be handed over for the sake of a guide further on, whom a waiting carrier takes in the same change.

### Held routes
- Going back to the start of a lane counts as a visit to that landmark, and a held route then keeps that lane too.
- Whatever frees a route starts the count of visits again, even if it hadn't got to three. The landmark where the carrier stands then counts once, and on a lane none does. Only lanes that are underfoot or ahead count as the route's.
- A route isn't planned again just because it's freed. A waiting carrier hears of a better one at once, and anyone else when theirs breaks or is next looked at.

### Blocked lanes
- A carrier is turned back if they or their own guide report the lane underfoot as blocked. Anyone else's report only tells them, until no open way leads on from the far end and one does from the end that they left. Then they're turned back too.
- Nobody is turned round twice on one lane, so they can hear `NO-WAY` though there's a way from the end that they were first heading for.
- One report gives a carrier at most one `BLOCKED` notice, with the lane named the way that they'd first meet it.

### Setting off
- `ON` only goes on without a guide if every lane of the stretch ahead is in what's left of the one that the carrier was warned of, and was still a `GAP` on the route that they last heard. What's left includes the lane that they've just walked, either way. A carrier who set off with a guide, and lost them partway along the lane, has been warned of nothing.
- An `ALONE` that crosses with a hang-up or a new route is accepted, if it names the next landmark. A `GO` is refused if the lane has lost its guide.

### Rounds
- A stop that's named twice counts once and keeps its first place. One that was crossed off may be added again, and so may either end of the lane underfoot. One with no open way stays on the list.
- A guide hears nothing about a round's stops.
- `ADD` or `SKIP` only repeats a `NO-WAY` if the stop that it named is skipped, and then it names the first that's left. Otherwise a carrier who still has no way just gets `OK`.

### Refusals
- If a line has several faults, `ROUND` is refused as `WALK` would be before it's refused with `too_many_stops`. For `ADD`, the order is `no_such_landmark`, `too_many_stops`, `same_landmark`. For `SAY` and `TELL`, `not_them` and `new_partner` come before `slow_down`.
- `SKIP` of a landmark that isn't on the map is `not_a_stop`.
- A line with a control character, a tab or a mark that changes the direction of text is refused.
