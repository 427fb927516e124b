# Neighbors Talk You There

A call relay that passes a mail carrier from one resident guide to the next, through lanes that are on no map. Residents dial in and mark the lanes they know. A carrier names two landmarks, or a whole round of stops, and the relay plans a walk around who is on the line. It plans again when a guide hangs up or a stairway is blocked. Calls are lines of text over TCP.

    stet build
    tmp/main --listen 127.0.0.1:7000 --data data

The map is saved in the `--data` folder. There's no sign-in or encryption, so listen only where you trust the callers.

## Try it
Open three terminals, and run `nc 127.0.0.1 7000` in each. Two are residents:

    GUIDE ana                     GUIDE bo
    KNOW well bakery chapel       KNOW chapel mill

The third is the carrier, who types the lines on the left:

    CARRIER pat       OK carrier pat
    WALK well mill    OK
                      ROUTE 2
                      LEG ana well bakery chapel
                      LEG bo chapel mill
                      TALKING ana
                      NEXT well bakery
    SAY Which way?    OK
    GO bakery         OK
                      WALKING well bakery
    AT bakery         OK
                      NEXT bakery chapel
    GO chapel         OK
                      WALKING bakery chapel
    AT chapel         OK
                      HANDOVER chapel ana bo
                      ENDED ana
                      TALKING bo
                      NEXT chapel mill

Now close Bo's terminal:

                      HUNG-UP bo
                      ENDED bo
                      ROUTE 1
                      GAP chapel mill
                      NO-GUIDE chapel mill
    GO mill           ERR no_guide: that lane has no guide. Wait for one, or set off with ALONE
    ALONE mill        OK
                      WALKING-ALONE chapel mill
    AT mill           OK
                      ARRIVED mill

## The protocol
The relay says `HELLO`, and a call begins with `GUIDE name` or `CARRIER name`. A name of a caller or a landmark is 1 to 32 ASCII letters, digits or hyphens, and case is ignored. Each line gets `OK` or `ERR word: why`, and a refused line changes nothing.

| Who | Sends | To |
|-|-|-|
| guide | `KNOW a b c …` | mark the lane from each landmark to the next |
| carrier | `WALK from to`, `CANCEL` | begin a walk, or give it up |
| carrier | `ROUND from stop …` | begin a walk round several stops, in the order that the relay chooses |
| carrier | `ADD stop …`, `SKIP stop` | put stops on the round, or take one off |
| carrier | `STOPS` | get `OK` and then `LEFT a b …`, in the order named. So does `CANCEL` on a round |
| carrier | `GO landmark` | set off along the next lane, if it has a guide |
| carrier | `ALONE landmark` | set off along it even if it has none |
| carrier | `AT landmark` | say which end of the lane they've reached |
| carrier | `ON landmark` | say that, and go straight on along the next lane |
| anyone | `SAY words` | talk to their guide or carrier |
| anyone | `TELL name words` | do that, but only if that's who it is |
| anyone | `BLOCKED a b`, `CLEAR a b` | report a lane as blocked, or as open again |
| anyone | `MAP`, `HELP` | get `OK n` and then n lines. A lane is `known`, `unguided` or `blocked` |
| anyone | `BYE` | hang up |

Notices may come at any time:

| Who | Hears | Meaning |
|-|-|-|
| carrier | `ROUTE n` | a new route, in n lines of `LEG guide a b …` or, with no guide, `GAP a b …` |
| carrier | `NEXT-STOP name` | on a round, where the `ROUTE` that follows ends |
| carrier | `NO-WAY a b` | no open lanes lead there, or on a round to any stop, of which b is the first. A route follows if that changes |
| carrier | `NEXT a b` | the next lane, which has a guide |
| carrier | `NO-GUIDE a b …` | this stretch has none. Wait for one, or go `ALONE` |
| carrier | `WALKING a b`, `WALKING-ALONE a b` | the lane underfoot |
| carrier | `TURN-BACK a b` | go back to b, as the lane is blocked |
| carrier | `HUNG-UP guide`, `BLOCKED a b` | what has gone wrong with the route |
| carrier | `STOP name n` | that stop is crossed off the round, and n are left |
| carrier | `ARRIVED landmark` | the walk is over |
| guide | `ASK a b` | please talk the carrier along this lane |
| guide | `BLOCKED a b` | the lane that the carrier is on, which they set off along from a, is blocked. It comes once, when that's reported or after `TALKING`, and ahead of any `ASK` |
| both | `TALKING name`, `ENDED name` | who they're talking to |
| both | `HANDOVER landmark from to` | the call passes from one guide to the next |
| both | `SAID name words` | what the other said |
| anyone | `BYE why` | the relay is ending the call |

A round's route is the best one to any stop that's left, so a hang-up, a blocked lane or a freed guide can change the next stop. So can `ADD` and `SKIP`, which get only `OK` if the route stays.

The best route could lead to and fro for ever, as other carriers take guides and let them go. So when a carrier reaches a landmark for the third time, counting their start once, the route that they have once that `AT` or `ON` is answered is held: it keeps its lanes. Only its guides change, and they're the best for those lanes. Where none is free, the carrier hears `NO-GUIDE`, and waits or goes `ALONE`. A better way may be passed up meanwhile. The route is freed, and the count starts again from where they are, by crossing off a stop, an `ADD` or a `SKIP`, a blocked lane on the route, or a hang-up by a guide who knows one of its lanes.

`ON` does for an `AT` and the `GO` or `ALONE` after it. It takes either end of the lane, and is refused just as `AT` is. Everyone hears what the `AT` would have told them, but the carrier's one prompt is for the lane that's now underfoot. In the walk above:

    GO bakery         OK
                      WALKING well bakery
    ON bakery         OK
                      WALKING bakery chapel

Where the carrier can't go on, `ON` is simply an `AT`, and isn't remembered. That's at the last stop, with no way, and at a stretch without a guide that they have yet to be warned of. There they hear `NO-GUIDE`, and wait or say `ALONE`. After that, `ON` takes them along the rest of that stretch, and stops them again if it grows or moves. It also stops after a guided lane within that stretch, if a guide has turned up for one, and warns them afresh of what's left. A `GAP` in a route is never taken as the warning.

Your partner can change while you type, and the relay can't know whom you meant. So once you're put through to anyone but your last partner, `SAY` is refused with `new_partner` until a `TELL` of yours is accepted. Your first partner on a call needs no `TELL`, and someone who has redialed is someone new. `TELL` is refused with `not_them` if you have another partner, and with `nobody_there` if you have none.

Two limits are left. `TELL` goes by name, so if Pat hangs up while you type, and another caller takes that name and is put through to you, your `TELL pat` reaches them. And a `SAY` that you began before you had any partner reaches your first.

There's room for 256 callers, 2,000 lanes, 500 lanes for each guide, 100 stops left on each round, and 1,024 bytes in a line. With all of that in use, the relay can need about 1 GB of memory. On a map that's built to be slow to search, one line or hang-up can then keep everyone waiting for 15 s, or longer on a slow machine. Nobody loses their call by that.

## What's proved
These hold while the relay runs, whatever commands callers send, in any order. The numbers are the rules in NOTES.md. A plain walk's only stop is its destination. A stretch is all the unguided lanes up to the next guide on the route, or to its end.

1. An `ASK` names the two ends of a lane that its guide has marked. A guide has marked just the lanes that they named in a `KNOW` on this call.
2. A carrier only sets off without a guide by their own `ALONE` or `ON`, and `NEXT` is only said of a lane that has a guide.
   - With `ALONE`, their last prompt was a `NO-GUIDE` that named the whole stretch. The guide at the end of it, if any, is free when they set off.
   - With `ON`, their last `NO-GUIDE` named every lane of the stretch, and their route until then had no guide for any of them.
3. No guide is on a call with two carriers. `SAY` and `TELL` add nothing to what any third caller is sent.
4. A `HANDOVER` names the landmark where the carrier stands, or that their `ON` takes them past, and both guides have marked a lane that ends there. A guide who stays on the line only leaves a walk partway at a landmark that they know.
5. A lane that's reported blocked stays blocked until it's reported clear. Meanwhile it's on no route ahead of a carrier, and nobody sets off along it.
6. A route runs without a break from the carrier to one of their stops. Each guide on it is still on the line, though perhaps busy, and has marked their lanes of it. That it's the best route is only tested.
7. No carrier is without a guide while a free guide knows the lane that they're on, or at a landmark their next one. A carrier who has no guide, or is on a lane, has a route if any open lanes lead to a stop. On a lane, that's from the end that they're heading for.
8. The route of a carrier who stands at a landmark with no guide names no guide who's on a call.
9. A carrier on a blocked lane has a route, if any open lanes lead to a stop from the end that they left. They're turned back if the only way is from that end, or if they or their guide report the lane, and never twice on one lane.
10. A stop only leaves a carrier's list by their own `AT`, `ON` or `SKIP` that names it, or when they cancel or their call ends. An `AT` or an `ON` that's accepted at a stop crosses it off. On a round it gets one `STOP`, with the number left, and no other line gets one. `ARRIVED` is sent just when an `AT` or an `ON` leaves no stop. An `ON` then sets the carrier off if their next lane has a guide. If it has none, it does so just when the stretch lies within the one that they last set off along, and their route until then had no guide for any of it. `AT` never sets them off.
11. A `SAY` or a `TELL` adds nothing to what anyone else is sent, unless they're the speaker's first partner on this call, or one whom an accepted `TELL` of the speaker's has named. A `TELL` reaches nobody of another name. Just when either is refused is only tested.

Of rule 13, it's proved that each lane that a carrier walks to its end crosses off a stop or brings them nearer to one. That is, a held route is a lane shorter, and otherwise a visit is counted, and a landmark's third holds the route. Setting off undoes none of that, and nor does another carrier's hang-up, or anyone else's line but a `KNOW`, a `BLOCKED`, a `CLEAR` or a guide's `BYE`. That these steps add up to arriving is only tested, and so is what frees a route.

It's also proved that:
- A carrier who has no walk can begin one from any landmark on the map: a `WALK` to another, or a `ROUND` of up to 100 others. `GO` or `ALONE` along the next lane is accepted, as the prompt allows.
- On a round, any stop but the only one can be skipped. While there's room, any landmark can be added but the one where the carrier stands.
- `ROUND` and `ADD` put just the stops that they name on the list, once each, after those that were there, and never make it longer than 100.
- A refused command changes no mark, lane or walk.
- A command or a hang-up takes no more than about eight searches for a route for each walk.

### Where the proofs stop
- They say what `AT` and `ON` do once they're accepted. That they're accepted at either end of the lane, and nowhere else, is only tested.
- They begin with a command that has been read, and end with a notice that's queued for a caller. Reading a line, noticing that a connection has dropped, wording a notice and sending it are only tested.
- So in rule 2, the warning is sent ahead of the `OK` for `ALONE` or `ON`, but the carrier may not have read it yet. A caller who is being cut off for falling behind is sent neither.
- `NO-GUIDE`, `STOP` and `ARRIVED` are proved to be right, and to be sent when they're due. `ASK` and `HANDOVER` are proved to be true if they're sent, and `NEXT`, `WALKING`, `WALKING-ALONE` and `TURN-BACK` to name the right lane. The rest is only tested, such as that a carrier who's turned back hears `TURN-BACK`, and all that `ROUTE`, `NEXT-STOP`, `NO-WAY` and `LEFT` say.
- What one command does, such as `BLOCKED` or `ADD`, is mostly proved of its method in src/relay.stet. That the command calls the right method is only tested. Rule 2, that only `KNOW` adds a mark, and rule 10 for a round don't depend on that.
- They cover commands that finish. Indexes and sums are checked at run time, and the planner panics if its search misses a way that exists. A panic ends that call and undoes the command. A hang-up that's undone is tried again before anyone's next line, so a panic in one would end other calls.

## What's only tested
- **That a route is the best one (rule 6).** The planner is compared with a search of every path on small maps, which also checks that a tie goes to the stop named first. On random days, each route that's announced or kept at a landmark, or after an `ADD` or a `SKIP`, is compared with a slow model, and so is a waiting carrier's after every line. For a held route, that's the best guides for them. NOTES.md gives the cases in which a route can fall short, when one line replans several carriers.
- **That a carrier arrives (rule 13),** on random maps where two rivals keep taking the guides whom they need next.
- **What callers hear.** The random days, with rounds and without, check all the rules but 12 and 13 from that alone. They also check that every change of route or guide is announced, that a waiting carrier is sent no needless route, that nobody is turned back without cause, that a blocked lane is announced once, to the carrier and to the guide of one who's on it, that a freed guide goes to whoever waited first, that `STOP` comes straight after its `OK`, that `LEFT` has the stops in the order named, that words arrive, and that what's said makes no difference to anything else that's heard.
- **That `ON` says what `AT` does.** On random days, each `ON` is compared with an `AT` and then a `GO` or an `ALONE`, in its refusal, in what it changes and in what everyone hears. That also checks that a warning counts for as long as NOTES.md says.
- **That nobody else's hang-up ends a call (rule 12),** however long it takes, and however many come at once. The gate leaves out slow/pause.stet, which holds the built relay still for over a minute.
- Reading commands, timeouts, that a waiting carrier isn't cut off for silence, callers who act or hang up at the same time, and that no line finds a caller whose connection has ended.
- That the map survives a restart, a power failure and a full disk, and that the built relay works at its limits.
