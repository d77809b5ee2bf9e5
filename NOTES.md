# Notes

## Open questions
None.

## Rules that must always hold
1. A screen never discards a held pairing whose true reduced cost is negative, however slightly. That is its cost as it was given, minus the duals of its flights, with no rounding at all.
2. A purge never removes a pairing whose true reduced cost is at or below the margin, however close it is.
3. A stored cost is never above the true cost. Its number of units is the nearest half at or below the exact quotient of the cost and the unit, so a cost above 65,504 units is stored as that many, and one below -65,504 units as minus infinity.
4. The screen, which takes costs two at a time, returns exactly the ids that a plain loop over one held pairing at a time returns, after any mix of adds and removals. That loop only returns a pairing if its reduced cost is negative once its cost is rounded down, its duals are rounded up, and any hugely negative dual is raised. The rounding and its limits count in units.
5. A screen reports exactly the step that it rounded the duals up to. That is 2^-24 of a unit, doubled until the highest dual is less than 2^46 steps. It depends only on the duals and the unit, and a purge with those duals uses it too.
6. An id is never given twice. A pairing keeps its id, stored cost and flights until it is removed, and it never comes back. A removal returns just the ids that it removed, in rising order and once each.
7. A call that is refused changes nothing.
8. The size and the reported storage count just the pairings that are held. The largest gap is that of all the pairings added since the pool was last empty, held or not, and so is 0 for an empty pool.
9. Every amount that goes in or comes out is in the caller's own money, whatever the cost unit is. A pool's unit is a number from 1 to 1,000,000,000, or 1 if it was given none, and never changes. It affects neither the reported storage nor the memory, nor which costs, duals and margins are refused.
10. A pool that has had no removal holds at most 1.25 times the storage that it reports, plus that storage again up to 10 MB, plus 3 bytes for each pairing, 250 for each different length in each 65,536 pairings, 6 for each flight of its longest pairing, and 1,000 more. That is in whatever order its pairings were added. One that has had a removal takes at most about twice what it reports, plus a few megabytes, plus one bit for each id ever given. The bound holds between calls, and leaves out memory that the pool has freed and the system hasn't yet taken back.
11. A few extreme costs don't slow the screening of the rest. In a pool of a million or more, up to a tenth of the pairings may have costs far from the rest, in either direction. A screen then takes at most twice as long as if they had never been added, apart from the time to return more ids. That holds with any unit, in any order of adding, and whether they are held or removed. There are two exceptions:
    - An extreme pairing of more than 64 flights is priced in full if the highest dual, on all its flights, would make up its stored cost.
    - Where the duals are so low that a screen of a million takes 0.1 ms, a tenth of very cheap pairings that have been removed may add a little more than that again. Where the duals would rule many of those out, the pool may screen as slowly as it did while it held them, until it is compacted.
12. In a pool of a million or more, a screen after removals takes at most 1.2 times as long as it would have without them. That holds for all three kinds of removal, with any unit, and whether or not they compact the pool. There is one exception: a compaction that leaves fewer than 65,536 pairings, or only about a million flights in all, may slow screens by a fraction of a millisecond, however large the pool was.

## Other rules
- A pairing may have no flights. It may also repeat a flight, whose dual then counts each time.
- Adding the same pairing twice gives two ids.
- A call with several faults is refused for the first. An add looks at the cost, then at the number of flights, and then at each flight in turn. A screen or a purge looks at the number of duals, and then at each dual. A purge then asks whether its margin is finite, and last whether it is negative. A removal by id or by flight names the first unknown one in its list.
- An infinite cost is accepted. A cost of plus infinity makes the largest gap infinite, and so does a finite cost that is stored as minus infinity.
- A cost that is stored as minus infinity is returned by every screen, and no purge removes it.
- A margin of minus zero isn't negative, and counts as 0.
- A `Screening` that a caller builds has a step of 0.
- A unit is the exact number that its F64 stands for. The F64 for 1.1 is a little above 1.1, so with that unit a cost of 1,100 is stored as 999.5 units.
- Screens of a pool of millions get quicker as it shrinks, each time that it is compacted.
