# Notes

## Open questions about the spec
- **Which route keeps its lanes, the third time at a landmark?** The one that the carrier has once their `AT` or `ON` is answered. It's looked at as usual that time, so that rule 6 gives way no sooner than it must. The ticket's "the route that I then have" could also mean the one that they came with.
- **Is 512 KB unread one of the limits in rule 13?** Yes. A carrier's connection gets a turn to send between one hang-up and the next, so one who keeps up stays on. But each hang-up may send them a route of up to 200 KB, and if those come faster than their line can carry them, they're cut off. To stop that, the relay would have to leave out routes that are out of date.
- **Where does the map come from?** The lanes are unmapped, so the map is whatever residents have marked. A lane stays on it when its guides hang up, which is how a route can have a stretch without a guide.
- **How far round is a guide worth?** Any distance. A route has the fewest lanes without a guide, then the fewest changes of guide, then the fewest lanes. Lanes have no lengths.
- **Is a guide kept for a carrier who will need them later?** No. A guide is only taken while talking, so one further on may be busy by the time the carrier gets there. The route is then planned again.
- **Who may call?** Anyone who can reach the port, under any name that's free, and every caller is believed. So anyone can block a lane, or fill the map for good.
- **Is a call voice?** No, it's lines of text. The relay doesn't read what callers say to each other, so rule 1 is about what the relay itself asks.

## Rules that must always hold
1. I'm only ever asked about lanes that I said I know.
2. I'm told that a stretch has no guide before I set off along it.
3. As a guide I talk to one carrier at a time, and what we say reaches nobody else.
4. I'm only handed over at a landmark that both guides know.
5. I'm never sent into a lane that's reported blocked.
6. My route is planned with as few unguided lanes, and then as few changes of guide, as there can be, and I get a new one when a guide on it hangs up or a lane on it is blocked. It gives way to a route that keeps its lanes, as README.md describes, and the other rules say when else a route may fall short.
7. I'm never left without a guide for my next lane while one who knows it is free.
8. While I wait at a landmark with no guide, my route never counts on a guide who's talking to someone else.
9. On a blocked lane, I'm never told that there's no way while there's one from the end that I left.
10. While my round lasts, a stop leaves my list only when I say that I'm at it, or skip it. I hear `STOP` once each time that I cross one off, and `ARRIVED` only when none is left.
11. `ON` crosses off a stop, and ends my walk, just when `AT` would.
12. My words reach only my first partner on this call, or one whom I've named.
13. Within the limits, nobody else's hang-up ends my call.
14. If there's a way and I follow every prompt, going `ALONE` where I must, I reach a stop whatever other carriers' walks do, while the lanes, the guides and my stops stay the same.
15. `ON` never takes me into a stretch that no `NO-GUIDE` has named. A `GAP` in a route isn't the warning.

Rules 1 to 9 hold on a round as they do on a walk. A route, or a way, is then to any stop that's left.

## Other rules
- A guide's marks last for one call, since the next caller with that name may be someone else. They can't be taken back, except by hanging up.
- A lane can be walked either way, and two landmarks have at most one between them. It never leaves the map, so report a mistaken one as blocked.
- A blocked lane stays shut to everyone until someone reports it clear. Marking it again doesn't open it.
- A carrier is turned back if they or their own guide report the lane underfoot as blocked. Anyone else's report only tells them, until no open way leads on from the far end and one does from the end that they left. Then they're turned back too.
- A carrier who's turned back keeps their guide, and `AT` and `ON` still take either end. Nobody is turned round twice on one lane, so they can hear `NO-WAY` though there's a way from the end that they were first heading for.
- One report gives a carrier at most one `BLOCKED` notice, with the lane named the way that they'd first meet it.
- A route is looked at again at each landmark. It's kept unless it no longer works or there's a better one. A carrier who is waiting for a guide hears of a better one as soon as it opens.
- Going back to the start of a lane counts as reaching that landmark, and a route that keeps its lanes keeps that one too. What frees a route starts the count again even if it hadn't got to three. The landmark where the carrier stands then counts once, and on a lane none does.
- A route that's freed isn't planned again just for that. A waiting carrier hears of a better one at once, and anyone else when theirs breaks or is next looked at. Only lanes that are underfoot or ahead count as the route's.
- On a round, a carrier who goes back to the start of their lane keeps their route in the same way. A plain `WALK` whose route is free is planned afresh there, so it can get another route that's only as good.
- `ON` only goes on without a guide if every lane up to the next guide is in what's left of the stretch that they were warned of, and was still a `GAP` on the route that they last heard. What's left includes the lane that they've just walked, either way. So they're stopped and warned again if the stretch has grown or moved, or if they lost their guide partway along a lane that they set off along with one.
- When a guide on a waiting carrier's route takes another call, the carrier gets the best route among the free guides, and is put through if it begins with one. Earlier walks go first. A carrier who has a guide, or is on a lane, isn't told until their route is next looked at.
- Those new routes may take guides in their turn. The relay follows that up for about as many routes as there are walks. After that, a route that's upset keeps its lanes, with a `GAP` in place of the busy guide, so it may not be the best until it's next looked at.
- A guide stays to the end of a lane. If they hang up partway, a free guide who knows that lane steps in, which isn't a handover. Of several, it's the one who makes for the best route.
- A guide who comes free goes to the waiting carrier whose walk began first, of those whose best route then begins with them. They aren't taken back for an earlier walk whose route is upset later in the same change.
- If one report or hang-up sets several guides free, the new routes may leave some of them out until the next landmark.
- A route may also fall short when one report or hang-up replans several carriers who have guides. Such a carrier may choose a guide, and choose again once others have been planned around the first choice. So one of them can get a needless handover, miss a guide who was free all along, or count on one who stays busy.
- If just one of the replanned carriers has a guide, they can still get a needless handover. They're handed over for the sake of a guide further on, whom a waiting carrier takes in the same change.
- A round's next stop is chosen afresh whenever its route is looked at, which includes each `ADD` and `SKIP`. If the route isn't kept, a tie goes to the stop named first. A stop with no open way stays on the list.
- `ADD` or `SKIP` only repeats a `NO-WAY` if the stop that it named is skipped, and then it names the first that's left. Otherwise a carrier who still has no way just gets `OK`.
- A round is one walk, and keeps its place among the earlier and later ones. It ends with its call, and a guide hears nothing about its stops.
- A stop that's named twice counts once and keeps its first place. One that was crossed off may be added again, and so may either end of the lane underfoot.
- If a line has several faults, `ROUND` is refused as `WALK` would be before it's refused with `too_many_stops`. For `ADD`, the order is `no_such_landmark`, `too_many_stops`, `same_landmark`. `SKIP` of a landmark that isn't on the map is `not_a_stop`.
- An `ALONE` that crosses with a hang-up or a new route is accepted, if it names the next landmark. The carrier then gets the warning just ahead of the `OK`. A `GO` is refused if the lane has lost its guide.
- Every route is sent, even one that's already out of date. So if many commands other than `BYE` change a very long route at the same moment, they can fill its carrier's 512 KB and cut them off, however fast they read. Eight `KNOW`s can do that to a route of 2,000 lanes.
- A line with a control character, a tab or a mark that changes the direction of text is refused.
- A bad first line, or a name that's taken, ends the call. A later bad line doesn't. A name is taken until its caller has said `BYE` or their connection has ended, so they can't redial under it before then.
- A caller is cut off after a minute without introducing themselves or going on with a half-sent line, or with 512 KB unread. One who reads nothing for a minute can be cut off too, once their connection has no room for what they're sent. `SAY` and `TELL` are refused while the other has 64 KB unread, though `not_them` and `new_partner` come first.
- A carrier is cut off after 30 minutes of silence, unless they stand at a landmark after `NO-GUIDE` or `NO-WAY`. The 30 minutes start afresh when they're put through from there, but not when one guide follows straight on from another.
- The map is saved each second and at shutdown, and `OK` doesn't wait for that, so a crash can lose the last second's marks and reports. If the disk fails, calls go on and the relay logs it. Calls and walks aren't saved.
