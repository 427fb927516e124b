# Neighbors Talk You There

This relay talks a new mail carrier through a neighborhood whose lanes are on no map. Residents dial in as guides, and mark the lanes that they know. A carrier says where they are and where they need to go, and the relay passes their call from one guide to the next along the way. It plans again when a guide hangs up or a stairway is blocked. Calls are lines of text over TCP.

## Run it

    stet build
    tmp/main --listen 127.0.0.1:7000 --data data

`--listen` is required. The map is saved in the `--data` folder, which is `data` by default. There's no sign-in or encryption, so listen only where you trust the callers. Ctrl-C or SIGTERM saves the map and stops the relay.

| Exit code | When |
|-|-|
| 0 | It was stopped, and the map is saved. |
| 2 | An option is missing, unknown or wrong. |
| 3 | Another relay is using the data folder. |
| 4 | The saved map is damaged. |
| 1 | Something else failed, such as listening on the port, or saving the map as it stopped. |

Stet's runtime adds 101 for a crash outside any call, 102 for running out of memory, and 143 if stopping interrupted a write.

## Try it
Open three terminals, and run `nc 127.0.0.1 7000` in each. Type the lines that are marked with `>`, without the mark. In the first terminal, Ana marks two lanes:

    HELLO this is the neighbors' relay. Say GUIDE name or CARRIER name
    > GUIDE ana
    OK guide ana
    > KNOW well bakery chapel
    OK

In the second, Bo marks one:

    HELLO this is the neighbors' relay. Say GUIDE name or CARRIER name
    > GUIDE bo
    OK guide bo
    > KNOW chapel mill
    OK

In the third, Pat asks the way from the well to the mill, and walks as far as the chapel:

    HELLO this is the neighbors' relay. Say GUIDE name or CARRIER name
    > CARRIER pat
    OK carrier pat
    > WALK well mill
    OK
    ROUTE 2
    LEG ana well bakery chapel
    LEG bo chapel mill
    TALKING ana
    NEXT well bakery
    > SAY Which way?
    OK
    > GO bakery
    OK
    WALKING well bakery
    > ON bakery
    OK
    WALKING bakery chapel
    > AT chapel
    OK
    HANDOVER chapel ana bo
    ENDED ana
    TALKING bo
    NEXT chapel mill

Meanwhile Ana has heard:

    TALKING pat
    ASK well bakery
    SAID pat Which way?
    ASK bakery chapel
    HANDOVER chapel ana bo
    ENDED pat

Now close Bo's terminal. Pat is warned that the last lane has no guide, and goes on alone:

    HUNG-UP bo
    ENDED bo
    ROUTE 1
    GAP chapel mill
    NO-GUIDE chapel mill
    > GO mill
    ERR no_guide: that lane has no guide. Wait for one, or set off with ALONE
    > ALONE mill
    OK
    WALKING-ALONE chapel mill
    > AT mill
    OK
    ARRIVED mill

## Make a call
A call begins with `GUIDE name` or `CARRIER name`. A name of a caller or a landmark is 1 to 32 ASCII letters, digits or hyphens. Case is ignored in names and commands, and a line may end with LF or CR LF. Each line gets `OK` or `ERR word: why`, and a refused line changes nothing. Notices may come at any time.

### Marking the map
The map is whatever residents have marked. A lane stays on it when its guides hang up, so a route can have lanes that nobody on the line knows.

| Who | Sends | To |
|-|-|-|
| guide | `KNOW a b c …` | mark the lane from each landmark to the next |
| anyone | `BLOCKED a b`, `CLEAR a b` | report a lane as blocked, or as open again |
| anyone | `MAP` | get `OK n` and then n lanes, each `known`, `unguided` or `blocked` |
| anyone | `HELP` | get `OK n` and then n lines that list the commands |
| anyone | `BYE` | hang up |

### Walking
The relay looks for the route with the fewest unguided lanes, then the fewest changes of guide, and then the fewest lanes. A *stretch* is a run of unguided lanes, up to the next guide or the end of the route. A carrier is warned of each stretch before they set off along it.

| A carrier sends | To |
|-|-|
| `WALK from to` | begin a walk, whose one stop is `to` |
| `GO landmark` | set off along the next lane, if it has a guide |
| `ALONE landmark` | set off along it even if it has none |
| `AT landmark` | say which end of the lane they've reached |
| `ON landmark` | say that, and go straight on along the next lane |
| `CANCEL` | give up the walk |

| A carrier hears | Which means |
|-|-|
| `ROUTE n` | A new route follows, in n lines. Each is `LEG guide a b …`, or `GAP a b …` for a stretch. |
| `NO-WAY a b` | No open lanes lead from a to b. A route follows if that changes. |
| `NEXT a b` | This is the next lane, and it has a guide. |
| `NO-GUIDE a b …` | This stretch is next. Wait for a guide, or go `ALONE`. |
| `WALKING a b`, `WALKING-ALONE a b` | This is the lane underfoot. |
| `TURN-BACK a b` | Go back to b, as the lane is blocked. |
| `HUNG-UP guide`, `BLOCKED a b` | This is what has gone wrong with the route. |
| `ARRIVED landmark` | The walk is over. |

`ON` does the work of an `AT` and the `GO` or `ALONE` after it, and is refused just when `AT` would be. Everyone hears what the `AT` would have told them, except that the carrier is only told of the lane that's now underfoot.

Where the carrier can't go on, `ON` is simply an `AT`, and isn't remembered. That happens at the last stop, when there's no way, and at a stretch that they have yet to be warned of. Once they've set off along that stretch with `ALONE`, `ON` takes them along the rest of it. It stops and warns them again if the stretch grows or moves, or after a lane of it that a guide has turned up for.

The best route could lead to and fro for ever, as other carriers take guides and let them go. So when a carrier reaches a landmark for the third time, counting their start once, the route that they have once that `AT` or `ON` is answered is *held*. A held route keeps its lanes, even if a better way opens, and gets the best free guides for them. It's freed when the carrier crosses off, adds or skips a stop, when one of its lanes is blocked, or when a guide who knows one of its lanes hangs up.

### Rounds
A round is a walk with several stops. Its route is the best one to any stop that's left, so a hang-up, a blocked lane or a guide who comes free can change the next stop. So can `ADD` and `SKIP`, which get only `OK` if the route stays.

| A carrier sends | To |
|-|-|
| `ROUND from stop …` | begin a round |
| `ADD stop …`, `SKIP stop` | put stops on the round, or take one off |
| `STOPS` | get `OK` and then `LEFT a b …`, in the order named, as `CANCEL` does too |

| A carrier hears | Which means |
|-|-|
| `NEXT-STOP name` | The `ROUTE` that follows ends at this stop. |
| `STOP name n` | This stop is crossed off, and n are left. |
| `NO-WAY a b` | No open lanes lead from a to any stop, of which b is the first. |

### Guiding and talking
The relay puts a carrier through to the guide of their next lane, and the two are then partners. It passes on what they say without reading it.

| Either sends | To |
|-|-|
| `SAY words` | talk to their partner |
| `TELL name words` | do that, but only if that's who their partner is |

| Who | Hears | Which means |
|-|-|-|
| both | `TALKING name`, `ENDED name` | This is their partner now, or no longer is. |
| both | `HANDOVER landmark from to` | The call passes from one guide to the next. |
| both | `SAID name words` | Their partner said this. |
| guide | `ASK a b` | Please talk the carrier along this lane. |
| guide | `BLOCKED a b` | The lane that the carrier set off along from a is blocked. This comes once, when it's reported or after `TALKING`, and ahead of any `ASK`. |

Your partner can change while you type, and the relay can't know whom you meant. So once you're put through to anyone but your last partner, `SAY` is refused with `new_partner` until a `TELL` of yours is accepted. Your first partner on a call needs no `TELL`, and someone who has redialed is someone new. `TELL` is refused with `not_them` if you have another partner, and both are refused with `nobody_there` if you have none.

## Limits and cutoffs
There's room for 256 callers, 2,000 lanes, 500 lanes for each guide, 100 stops left on each round, and 1,024 bytes in a line. With all of that in use, the relay can need about 1 GB of memory. On a map that's built to be slow to search, one line or hang-up can then keep everyone waiting for 15 s, or longer on a slow machine. Nobody loses their call by that.

The relay ends a call in these cases, and first sends `BYE why` or an `ERR` if it can:
- All lines are busy, or the relay is stopping.
- The first line is bad, or has a name that's taken. A later bad line is only refused.
- A caller goes a minute without introducing themselves, or without going on with a half-sent line.
- A carrier is silent for 30 minutes, even if their guide is talking. One who stands at a landmark after `NO-GUIDE` or `NO-WAY` may wait for as long as it takes. Their 30 minutes start afresh when they're put through from there, but not when one guide follows straight on from another.
- A caller reads nothing for a minute, once their connection has no room for what they're sent. A partner's talk can fill it, though `SAY` and `TELL` are refused with `slow_down` while another 64 KB is unread.
- A caller has 512 KB unread. Every route is sent, even one that's already out of date, and the longest takes about 200 KB. So eight `KNOW`s at the same moment can cut off a carrier on a route of 2,000 lanes, however fast they read. Many hang-ups only do so if the routes come faster than the carrier's line can carry them.

There are also things that the relay can't do for you:
- **It believes every caller.** Anyone who can reach the port can take any name that's free, block a lane, clear one that's really blocked, or fill the map for good.
- **No lane ever leaves the map.** A slip in a `KNOW` looks like any other lane, and may be offered as a short cut with no guide, so report it as blocked.
- **Lanes have no lengths.** A carrier is sent any distance round to have a guide, even if the guide of a short way is only busy for a moment. They may also be turned round a few times before their route is held.
- **A walk ends with its call.** A carrier who redials has to type their stops again, and their name is taken until the old connection has ended or said `BYE`.
- **A warning can cross with `ALONE`.** If the stretch grows just as a carrier sends `ALONE`, the new `NO-GUIDE` comes just ahead of the `OK`, and `ON` then takes them along all of it.
- **Words can still reach someone unexpected, in two ways.** `TELL` goes by name, so it reaches a new partner who has taken the old one's name while you typed. And a `SAY` that you began before you had any partner reaches your first.
- **A crash can lose the last second's marks and reports.** The map is saved each second, and `OK` doesn't wait for that. SIGHUP ends the relay as a crash does. If the disk fails, calls go on and the relay logs it. Calls and walks are never saved.

## What's proved
The compiler proves these for any commands that callers send, in any order. The numbers are those of the rules in NOTES.md.

1. A guide is only asked about a lane that they named in a `KNOW` on this call.
2. A carrier only sets off without a guide by their own `ALONE` or `ON`, and only after a `NO-GUIDE` that named every lane of the stretch.
3. No guide is on a call with two carriers, and `SAY` and `TELL` reach no third caller.
4. A `HANDOVER` is at the landmark that the carrier has reached, and both guides have marked a lane that ends there.
5. A blocked lane stays blocked until it's reported clear. Meanwhile it's on no route ahead of a carrier, and nobody sets off along it.
6. A route runs without a break from the carrier to one of their stops. Each guide on it is on the line, and has marked their lanes of it.
7. No carrier is without a guide while a free one knows the lane that they're on, or at a landmark their next one. A carrier with no guide has a route, if open lanes lead on to a stop.
8. A carrier who waits at a landmark has no guide on their route who's talking to someone else.
9. A carrier on a blocked lane has a route, if open lanes lead to a stop from the end that they left. They're turned back if that's the only way, or if they or their guide report the lane, and never twice on one lane.
10. While a walk lasts, a stop only leaves it by the carrier's own `AT`, `ON` or `SKIP` that names it. `STOP` is sent once for each that's crossed off a round, and `ARRIVED` just when none is left.
11. Words reach only the speaker's first partner, or one whom they've named in a `TELL`.

It's also proved that a carrier who has no walk can begin one between any two landmarks on the map, that a carrier can set off as `NEXT` or `NO-GUIDE` says, and that a refused command changes no mark, lane or walk. `stet prove --list-claims` lists all the claims.

The proofs begin with a command that has been read, and end with a notice that's waiting to be sent. So in rule 2, the carrier may not yet have read the warning, and a caller who's being cut off is sent nothing more. The proofs don't rule out a bug that makes a command panic. That ends the caller's call and undoes the command, and a panic in a hang-up would end other calls too, since the hang-up is tried again before anyone's next line.

## What's only tested
- **A route is the best one (rule 6).** Routes are compared with a slow search, on small maps and through random days of calls. NOTES.md lists the cases in which one may fall short.
- **Nobody else's hang-up ends a call (rule 12),** however long it takes, and however many come at once.
- **A carrier who follows every prompt arrives (rule 13).** It's proved that each lane that they walk to its far end crosses off a stop, shortens a held route or counts toward holding one. That this adds up to arriving is only tested, and so is what frees a route.
- **Callers hear all that they should.** That covers each change of route or guide, each blocked lane and `TURN-BACK`, and the wording of every notice. The random days check rules 1 to 11 from nothing but what callers say and hear, and that `ON` says what `AT` would.
- **Each line is read rightly, and does the right thing.** Much of the proof is about the code behind a command, and that the command runs that code is only tested. So is just when `AT`, `ON`, `SAY` and `TELL` are refused.
- **The relay works as a server.** That covers the limits and cutoffs, callers who act at the same time, and the map's surviving a restart, a power failure and a full disk.

To run the proofs and the tests:

    stet prove --thorough
    stet test --thorough --scripts

That leaves out slow/pause.stet, which holds the built relay still for over a minute, and checks that nobody is cut off for it. Run it from an empty folder:

    stet build
    mkdir -p tmp/pause && cd tmp/pause
    PROGRAM=../main PORT=7001 stet run ../../slow/pause.stet
