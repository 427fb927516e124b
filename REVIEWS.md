# Reviews
Each review describes the code as it then was. All three bugs below have since been mended, and so have gaps 7 and 9. README.md or NOTES.md now names gaps 6 and 11.

## 2027-01-09, a second look at the same code (9cad748)
Two bugs. The first can happen in ordinary use, and the second takes a nearly full relay. The bug and the gaps in the review below are still open.

### Bug 1: directions meant for one carrier are given to another
Ana knows `bakery chapel`. Pat has sent `WALK bakery chapel` and `GO chapel`. Sam has sent `WALK chapel bakery`, and is waiting for her.

    ana: SAY Turn left, and the gate code is      (she's still typing)
    pat: AT chapel      OK, ENDED ana, ARRIVED chapel
    ana: 4471           (she ends the line)

- **What it did:** Sam heard `TALKING ana`, `NEXT chapel bakery` and `SAID ana Turn left, and the gate code is 4471`. Ana got `ENDED pat`, `TALKING sam`, `ASK chapel bakery` and `OK`. Sam can't tell that the words were for someone else, and will follow them.
- **The right answer:** Sam doesn't hear them, and Ana learns that they weren't delivered, as she does with `nobody_there` when no one is waiting. Rule 3 says that what a guide and a carrier say reaches nobody else, and Ana began that line while she was talking to Pat.
- **It doesn't need a half-sent line.** When Pat's `ON` led to a handover, and Ana sent a whole `SAY` straight after it, without having read the `ENDED`, the waiting carrier heard it 100 times out of 100.
- The proof of rule 3 still holds, since it's about whoever the partner is when the line is run. NOTES.md says what happens to a `GO` or an `ALONE` that crosses with a change, but not to a `SAY`. Mending this may need a change to the protocol.

### Bug 2: one dropped call can stall the relay for minutes, and cut off whoever speaks
This has 255 callers and under 2,000 lanes, so it's within the limits. Callers dial in this order:

1. A guide marks `foot n0`, `square school` and, for k from 0 to 3, `well{k} gate{k}` and `pump{k} oak{k} mill{k}`. Then they hang up.
2. Ana marks `n1 t0`, `t1 t2` and `t3 t4`, and Bo `t0 t1` and `t2 t3`.
3. Guides `h{k}`, for k from 0 to 4, each mark `t4 end`, `gate{k} arch{k} mill{k}` and `well{k-1} pump{k-1}`. `h0` also marks `stairs school`. Cy marks `square stairs`.
4. 122 guides each mark a random 500 of the 1,939 lanes from `n{i}` to `n{(i+d) mod 277}`, where i is 0 to 276 and d is 1, 3, 7, 20, 44, 71 or 109.
5. 120 carriers send `WALK foot end`, and four more send `WALK well{k} mill{k}`, for k from 3 down to 0. They all wait. Sam sends `WALK square school`, and gets Cy.
6. `h0`'s connection closes. Then other callers each send one line, in turn.

- **What it did:** the first guide to send `HELP` was cut off at 40 s, with no reply and no `BYE`, and so was another every 20 s. Then a new caller was cut off at `CARRIER new`, and Sam at `GO stairs`. After 130 s Sam had yet to hear `HUNG-UP h0`, and I stopped the relay. The log says `task stopped: it used its 10000 ms of processor time`.
- **The right answer:** the carriers hear `HUNG-UP h0` and get new routes (rule 6), and nobody else loses their call. README.md says that 10 s of work "ends that call", and that the hang-up is tried again, but not that it then ends other people's calls. A carrier who's cut off loses their round, and a guide their marks.
- **How often:** in all four runs, each with different random marks. Two went as above. The other two recovered at 90 s, after three callers had been cut off. The hang-up needs only a little over 10 s here, so a faster machine may get through it. With 100 guides in step 4 and 100 carriers it took 7 s, and nobody was cut off.
- I built this case to be slow. On a grid with 250 callers and random rounds, no `BYE` took over 0.1 s.

### For the owner to decide
I saw each of these happen. They follow on from the seven in the review below.

8. **A guide who's busy for a moment can cost a carrier any distance.** Ana knew `well mill` and was talking to Sam, so Pat's `WALK well mill` got Bo's way round, of 300 lanes. `ALONE mill` was `not_next`. When Ana came free, Pat was still at the well and heard nothing, and `GO mill` was refused too. NOTES.md allows both.
9. **A guide isn't told that the lane they're talking a carrier along is blocked,** if someone else reported it. Pat heard `BLOCKED a b`, and Ana nothing. A guide who stepped in later got a plain `ASK a b`, and Pat `WALKING a b`.
10. **A slip in a `KNOW` becomes a shortcut with no guide.** After `KNOW well bakery chapel mill`, a mistaken `KNOW well mill` and a hang-up, Pat was offered `NO-GUIDE well mill`, which is no real lane. Until someone reports it as blocked, it looks like any other.
11. **A caller who reads nothing for a minute can be cut off by talk.** A guide sent 326 KB of `SAY`, until it was refused, and the carrier's call ended a minute later. That's the server library's write timeout, which NOTES.md doesn't list among the cutoffs.

### What I tried, and found nothing in
- The timeouts in real time, over 37 minutes. A silent carrier was cut off at 30 minutes, even while their guide kept talking. A silent guide stayed on, and so did a carrier who spoke once. A half-sent line ended the call after a minute, even with notices arriving.
- 24 callers at once, for 42,000 calls and 4.2 million random lines. Calls ended by `BYE`, a close, a reset, or partway through a line with replies unread. No call was cut off, no guide was left on the map, and memory stayed at 7 MB. The map was the same after a kill and three restarts.
- Writes that fail and then recover, a shutdown while they fail, the data folder replaced while in use, SIGINT, and a new relay taking over from a running one. The map was saved, or the relay logged that it wasn't and exited with 1. SIGHUP ends it like a crash (gap 2).
- A caller who sends their lines and closes at once, or closes only their sending side, and 2,000 instant redials under one name.
- Every character up to U+20000 in a `SAY`, and lines of up to 50 MB that end in a command.
- 100 guides sending 10,000 `KNOW`s at once, with 100 rounds under way. That took 28 s in all, and another caller's lines were answered within 0.5 s.

## 2027-01-09, after `ON` (eda4021)
One bug, which is rare. None in `ON` itself.

### Bug: two carriers who follow every prompt can be sent to and fro for ever
On a fresh relay, four guides mark these lanes. Nobody hangs up, and nothing is blocked.

    ana: KNOW well oak    KNOW kiln gate
    bo:  KNOW well elm    KNOW barn gate
    cy:  KNOW oak mill    KNOW pump barn
    di:  KNOW elm mill    KNOW pump kiln

Pat sends `WALK well mill`, and Sam `WALK pump gate`. Each gets a route of two lanes, both guided. Pat sends `GO oak`, and Sam `GO barn`. Then each just reports the end of the lane that they were sent along:

    pat: ON oak     ROUTE 3, LEG ana oak well, LEG bo well elm, LEG di elm mill, WALKING oak well
    pat: ON well    HANDOVER well ana bo, …, WALKING well elm
    sam: ON barn    ROUTE 3, LEG cy barn pump, LEG di pump kiln, LEG ana kiln gate, WALKING barn pump
    sam: ON pump    HANDOVER pump cy di, …, WALKING pump kiln
    pat: ON elm     ROUTE 3, LEG bo elm well, LEG ana well oak, LEG cy oak mill, WALKING elm well
    pat: ON well    HANDOVER well bo ana, …, WALKING well oak
    sam: ON kiln    ROUTE 3, LEG di kiln pump, LEG cy pump barn, LEG bo barn gate, WALKING kiln pump
    sam: ON pump    HANDOVER pump di cy, …, WALKING pump barn

- **What it did:** both are back where they were. I repeated those eight lines 1,000 times and got the same replies, with 4,000 handovers, no `ARRIVED` and no warning. They can come in that order whenever the way out is slower than the way back, as on stairs.
- **The right answer:** both arrive, after a few changes of guide, as SPEC.md says. The guides are enough for that: if Pat goes by elm, and Sam on by barn once Bo is free, neither has an unguided lane.
- **At an even pace** it ends, but late. With each of the four lanes from well and pump drawn as ten, routes of 11 lanes took 61 and 71.
- **How often:** once in 52,000 random small maps when carriers took two steps at a turn, and never in 128,000 when they took one.
- Each of those routes meets rule 6 when it's sent, and no rule says that a carrier arrives. So mending this may need a rule changed.

### For the owner to decide
NOTES.md or README.md names each of these. I saw all but the last happen, and each could hurt someone.
1. **Anyone can fill the map for good.** After one stranger's 2,000 lanes, a resident's `KNOW well mill` gets `map_full`. It's the same after a restart, and no command removes a lane. Anyone can also `CLEAR` a stairway that's really blocked.
2. **A crash can forget a blocked stairway.** `BLOCKED a b` got `OK`, I killed the relay, and the lane was open after the restart.
3. **`ALONE` and `ON` can take a carrier further alone than they agreed to.** Pat had read `NO-GUIDE a b`, and Ana, who knew `b c d`, hung up as Pat sent `ALONE b`. Pat got `NO-GUIDE a b c d` just ahead of the `OK`, and `ON b` then went on alone without asking.
4. **A dropped call loses the round.** After redialing, `STOPS` is `not_walking`, so up to 100 stops have to be remembered and typed again. While the old connection lingers, the name is refused too.
5. **A burst of marks cuts off a carrier who's reading.** Twenty guides each sent a `KNOW` on Pat's route of 2,000 lanes, with the relay paused so that they came together. Pat got `BYE you fell too far behind`.
6. **`ON` stops more often than the ticket says.** It stops where an unguided stretch begins (the first question in NOTES.md). It also stops for lanes that were warned of, if a guided lane came between: after `NO-GUIDE a b c d`, `ALONE b` and Bo's `KNOW b c`, `ON b` goes on and `ON c` gets `NO-GUIDE c d`. That's the safe side, but README.md gives only a stretch that "grows or moves" as a cause.
7. **A carrier who waits quietly for a guide is cut off after 30 minutes,** and so loses their round as in 4.

### What I tried, and found nothing in
- About 9,800 random days on the built relay, with 340,000 accepted `ON`s among the other commands, checked against a model of my own from what callers hear. Of 2.2 million routes compared with the best, two fell short, both as NOTES.md allows.
- Lines of 1,024 and 1,025 bytes, CRLF, blank lines, emoji and Persian, landmarks named `on` and `at`, text that looks like HTTP or like a reply, a whole walk sent at once, a line cut off by a hang-up or left half sent, and a 257th caller.
- A restart with a full map, a second relay on the same folder, the folder reached through a link, a shutdown with 255 callers, and each data file cut short, emptied, altered or removed. The map came back with all its lanes, or the relay refused to start.
- A path, a grid, a dense map and two hubs, each of about 2,000 lanes, with 255 callers and every carrier replanned by one line. The slowest line took 2.3 s.
