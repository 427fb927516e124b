# Notes

## Open questions about the spec
- **Where does the map come from?** The lanes are unmapped, so the map is whatever residents have marked. A lane stays on it when its guides hang up, which is how a route can have a stretch without a guide.
- **How far round is a guide worth?** Any distance. A route has the fewest lanes without a guide, then the fewest changes of guide, then the fewest lanes. Lanes have no lengths.
- **Is a guide kept for a carrier who will need them later?** No. A guide is only taken while talking, so one further on may be busy by the time the carrier gets there. The route is then planned again.
- **Who may call?** Anyone who can reach the port, under any name that's free, and every caller is believed.
- **Is a call voice?** No, it's lines of text. The relay doesn't read what callers say to each other, so rule 1 is about what the relay itself asks.

## Rules that must always hold
1. I'm only ever asked about lanes that I said I know.
2. I'm told that a stretch has no guide before I set off along it.
3. As a guide I talk to one carrier at a time, and what we say reaches nobody else.
4. I'm only handed over at a landmark that both guides know.
5. I'm never sent into a lane that's reported blocked.
6. My route gets me there with as few changes of guide as it can, and I get a new one when a guide on it hangs up or a lane on it is blocked.
7. I'm never left without a guide for my next lane while one who knows it is free.
