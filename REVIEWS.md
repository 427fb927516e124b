# Reviews

## 2027-01-09, after `ON` (eda4021)
One bug, which is rare. None in `ON` itself.

### Bug: two carriers who follow every prompt can be sent to and fro for ever
On a fresh relay, four guides mark these lanes. Nobody hangs up, and nothing is blocked.

    ana: KNOW well oak    KNOW kiln gate
    bo:  KNOW well elm    KNOW barn gate
    cy:  KNOW oak mill    KNOW pump barn
    di:  KNOW elm mill    KNOW pump kiln

Pat sends `WALK well mill`, and Sam `WALK pump gate`. Each gets a route of two lanes, both guided. Pat sends `GO oak`, and Sam `GO barn`. Then each just reports the end of the lane that they were sent along:

    pat: ON oak     ROUTE 3, LEG ana oak well, LEG bo well elm, LEG di elm mill, WALKING oak well
    pat: ON well    HANDOVER well ana bo, …, WALKING well elm
    sam: ON barn    ROUTE 3, LEG cy barn pump, LEG di pump kiln, LEG ana kiln gate, WALKING barn pump
    sam: ON pump    HANDOVER pump cy di, …, WALKING pump kiln
    pat: ON elm     ROUTE 3, LEG bo elm well, LEG ana well oak, LEG cy oak mill, WALKING elm well
    pat: ON well    HANDOVER well bo ana, …, WALKING well oak
    sam: ON kiln    ROUTE 3, LEG di kiln pump, LEG cy pump barn, LEG bo barn gate, WALKING kiln pump
    sam: ON pump    HANDOVER pump di cy, …, WALKING pump barn

- **What it did:** both are back where they were. I repeated those eight lines 1,000 times and got the same replies, with 4,000 handovers, no `ARRIVED` and no warning. They can come in that order whenever the way out is slower than the way back, as on stairs.
- **The right answer:** both arrive, after a few changes of guide, as SPEC.md says. The guides are enough for that: if Pat goes by elm, and Sam on by barn once Bo is free, neither has an unguided lane.
- **At an even pace** it ends, but late. With each of the four lanes from well and pump drawn as ten, routes of 11 lanes took 61 and 71.
- **How often:** once in 52,000 random small maps when carriers took two steps at a turn, and never in 128,000 when they took one.
- Each of those routes meets rule 6 when it's sent, and no rule says that a carrier arrives. So mending this may need a rule changed.

### For the owner to decide
NOTES.md or README.md names each of these. I saw all but the last happen, and each could hurt someone.
1. **Anyone can fill the map for good.** After one stranger's 2,000 lanes, a resident's `KNOW well mill` gets `map_full`. It's the same after a restart, and no command removes a lane. Anyone can also `CLEAR` a stairway that's really blocked.
2. **A crash can forget a blocked stairway.** `BLOCKED a b` got `OK`, I killed the relay, and the lane was open after the restart.
3. **`ALONE` and `ON` can take a carrier further alone than they agreed to.** Pat had read `NO-GUIDE a b`, and Ana, who knew `b c d`, hung up as Pat sent `ALONE b`. Pat got `NO-GUIDE a b c d` just ahead of the `OK`, and `ON b` then went on alone without asking.
4. **A dropped call loses the round.** After redialing, `STOPS` is `not_walking`, so up to 100 stops have to be remembered and typed again. While the old connection lingers, the name is refused too.
5. **A burst of marks cuts off a carrier who's reading.** Twenty guides each sent a `KNOW` on Pat's route of 2,000 lanes, with the relay paused so that they came together. Pat got `BYE you fell too far behind`.
6. **`ON` stops more often than the ticket says.** It stops where an unguided stretch begins (the first question in NOTES.md). It also stops for lanes that were warned of, if a guided lane came between: after `NO-GUIDE a b c d`, `ALONE b` and Bo's `KNOW b c`, `ON b` goes on and `ON c` gets `NO-GUIDE c d`. That's the safe side, but README.md gives only a stretch that "grows or moves" as a cause.
7. **A carrier who waits quietly for a guide is cut off after 30 minutes,** and so loses their round as in 4.

### What I tried, and found nothing in
- About 9,800 random days on the built relay, with 340,000 accepted `ON`s among the other commands, checked against a model of my own from what callers hear. Of 2.2 million routes compared with the best, two fell short, both as NOTES.md allows.
- Lines of 1,024 and 1,025 bytes, CRLF, blank lines, emoji and Persian, landmarks named `on` and `at`, text that looks like HTTP or like a reply, a whole walk sent at once, a line cut off by a hang-up or left half sent, and a 257th caller.
- A restart with a full map, a second relay on the same folder, the folder reached through a link, a shutdown with 255 callers, and each data file cut short, emptied, altered or removed. The map came back with all its lanes, or the relay refused to start.
- A path, a grid, a dense map and two hubs, each of about 2,000 lanes, with 255 callers and every carrier replanned by one line. The slowest line took 2.3 s.
