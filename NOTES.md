# Notes

## Open questions
- **Should pairings ever leave the pool?** SPEC.md says that an id lasts "for as long as the pool holds it", but its solver only adds and screens. So there is no removal, and a pool holds a pairing for good.
- **What is stored for a cost below -65,504,** the lowest finite half? The only half at or below it is minus infinity, so that is stored. Every screen returns the pairing, and the largest gap becomes infinite.
- **Should the reported storage include the screen's index?** It doesn't. A screen reports 4 bytes for each pairing and 2 or 4 for each flight, and the index that makes it fast takes about 2 more for each pairing. That is a tenth more for pairings of 8 flights, and a fifth more for those of 3.
- **Should one huge dual be allowed to weaken the screen for every flight?** It does. All duals are rounded to one step, which grows with the highest, so a dual of 10^17 lets nearly every pairing through, even those without its flight. Nothing negative is lost. The alternative is to keep the step at 2^-24 and return every pairing that has a huge dual, even if a hugely negative one cancels it. Checking each returned pairing with an exact sum would avoid both, at a cost in time.

## Rules that must always hold
1. A screen never discards a pairing whose true reduced cost is negative, however slightly. That is its cost as it was given, minus the duals of its flights, with no rounding at all.
2. A stored cost is never above the true cost. It is the nearest half at or below it, so a cost above 65,504 is stored as 65,504.
3. An id always means the same pairing, with the same stored cost and the same flights.
4. The screen, which takes costs two at a time, returns exactly the ids that a plain loop over one pairing at a time returns.
5. A screen does screen: it only returns a pairing if its reduced cost is negative once its cost is rounded down, its duals are rounded up, and any hugely negative dual is raised.
6. The storage and the largest rounding gap that a screen reports are those of the pairings in the pool.
7. A pool holds little more memory than it reports, in whatever order its pairings were added.

## Other rules
- A reduced cost of exactly zero isn't negative, so such a pairing is discarded unless rounding lets it through.
- A pairing may have no flights. It may also repeat a flight, whose dual then counts each time.
- Adding the same pairing twice gives two ids.
- An infinite cost is accepted. Plus infinity is stored as 65,504, which makes the largest gap infinite.
- An empty pool reports no storage, and a largest gap of 0.
