# Neighbors Talk You There

A call relay that passes a mail carrier from one resident guide to the next, through lanes that are on no map. Residents dial in and mark the lanes they know. A carrier names two landmarks, and the relay plans a walk around who is on the line. It plans again when a guide hangs up or a stairway is blocked. Calls are lines of text over TCP.

    stet build
    tmp/main --listen 127.0.0.1:7000 --data data

The map is saved in the `--data` folder. There's no sign-in or encryption, so listen only where you trust the callers.

## Try it
Open three terminals, and run `nc 127.0.0.1 7000` in each. Two are residents:

    GUIDE ana                     GUIDE bo
    KNOW well bakery chapel       KNOW chapel mill

The third is the carrier, who types the lines on the left:

    CARRIER pat       OK carrier pat
    WALK well mill    OK
                      ROUTE 2
                      LEG ana well bakery chapel
                      LEG bo chapel mill
                      TALKING ana
                      NEXT well bakery
    SAY Which way?    OK
    GO bakery         OK
                      WALKING well bakery
    AT bakery         OK
                      NEXT bakery chapel
    GO chapel         OK
                      WALKING bakery chapel
    AT chapel         OK
                      HANDOVER chapel ana bo
                      ENDED ana
                      TALKING bo
                      NEXT chapel mill

Now close Bo's terminal:

                      HUNG-UP bo
                      ENDED bo
                      ROUTE 1
                      GAP chapel mill
                      NO-GUIDE chapel mill
    GO mill           ERR no_guide: that lane has no guide. Wait for one, or set off with ALONE
    ALONE mill        OK
                      WALKING-ALONE chapel mill
    AT mill           OK
                      ARRIVED mill

## The protocol
The relay says `HELLO`, and a call begins with `GUIDE name` or `CARRIER name`. A name of a caller or a landmark is 1 to 32 ASCII letters, digits or hyphens, and case is ignored. Each line gets `OK` or `ERR word: why`, and a refused line changes nothing.

| Who | Sends | To |
|-|-|-|
| guide | `KNOW a b c …` | mark the lane from each landmark to the next |
| carrier | `WALK from to`, `CANCEL` | begin a walk, or give it up |
| carrier | `GO landmark` | set off along the next lane, if it has a guide |
| carrier | `ALONE landmark` | set off along it even if it has none |
| carrier | `AT landmark` | say which end of the lane they've reached |
| anyone | `SAY words` | talk to their guide or carrier |
| anyone | `BLOCKED a b`, `CLEAR a b` | report a lane as blocked, or as open again |
| anyone | `MAP`, `HELP` | get `OK n` and then n lines. A lane is `known`, `unguided` or `blocked` |
| anyone | `BYE` | hang up |

Notices may come at any time:

| Who | Hears | Meaning |
|-|-|-|
| carrier | `ROUTE n` | a new route, in n lines of `LEG guide a b …` or, with no guide, `GAP a b …` |
| carrier | `NO-WAY a b` | no open lanes lead there. A route follows if that changes |
| carrier | `NEXT a b` | the next lane, which has a guide |
| carrier | `NO-GUIDE a b …` | this stretch has none. Wait for one, or go `ALONE` |
| carrier | `WALKING a b`, `WALKING-ALONE a b` | the lane underfoot |
| carrier | `TURN-BACK a b` | go back to b, having found the lane blocked |
| carrier | `HUNG-UP guide`, `BLOCKED a b` | what has gone wrong with the route |
| carrier | `ARRIVED landmark` | the walk is over |
| guide | `ASK a b` | please talk the carrier along this lane |
| both | `TALKING name`, `ENDED name` | who they're talking to |
| both | `HANDOVER landmark from to` | the call passes from one guide to the next |
| both | `SAID name words` | what the other said |
| anyone | `BYE why` | the relay is ending the call |

There's room for 256 callers, 2,000 lanes, 500 lanes for each guide, and 1,024 bytes in a line.

## What's proved
These hold of the relay's state, in src/relay.stet, whatever callers do:
- A guide who is on a call has the lane that the carrier needs among their marked lanes.
- No guide is on a call with two carriers, and the listener that's chosen for someone's words is on a call with them.
- No lane that a carrier has yet to set off along is blocked.
- A carrier only sets off along a lane that's open, and that either has a guide who knows it or that they've agreed to walk alone.

## What's only tested
- Reading commands, recording the lanes that they name, and turning the state into notices. That includes the words of `ASK`, and the warning before a stretch without a guide.
- That a route joins up and is the best one. It's compared with a search of every path on small maps.
- That a handover is at a landmark that both guides know, that routes are planned again, that a carrier who follows the prompts is let through, and that nobody waits while a guide for their next lane is free. Random days check these from what each caller hears.
- That the map survives a restart, a power failure and a full disk, and that the built relay works at its limits.
