# Notes

## Open questions
- **Does the bound on memory cover the time inside a removal?** It is taken to hold between calls. A removal that compacts the pool holds the old and the new storage at once, which is up to about twice what the pool took before the call.
- **Does it cover memory that the pool has freed, and Stet's runtime keeps for reuse?** It is taken not to, since a package has no call to release that. The runtime gives it to the system when the program next waits for a second or two. After 100 rounds that each add 200,000 pairings and remove all but 2,000, the pool holds 9 MB, and the process has 49 MB resident until it waits.

## Rules that must always hold
1. A screen never discards a held pairing whose true reduced cost is negative, however slightly. That is its cost as it was given, minus the duals of its flights, with no rounding at all.
2. A stored cost is never above the true cost. It is the nearest half at or below it, so a cost above 65,504 is stored as 65,504, and one below -65,504 as minus infinity.
3. An id is never given twice. A pairing keeps its id, stored cost and flights until a call returns that id as removed, and it never comes back.
4. The screen, which takes costs two at a time, returns exactly the ids that a plain loop over one held pairing at a time returns, after any mix of adds and removals.
5. A screen does screen: it only returns a pairing if its reduced cost is negative once its cost is rounded down, its duals are rounded up, and any hugely negative dual is raised.
6. The size and the reported storage count just the pairings that are held. The largest gap is that of all the pairings added since the pool was last empty, held or not.
7. A pool that has had no removal holds little more memory than it reports, in whatever order its pairings were added. One that has takes at most about twice what it reports, plus a few megabytes, plus one bit for each id ever given.
8. A purge never removes a pairing whose true reduced cost is at or below the margin, however close it is.
9. A removal returns just the ids that it removed, in rising order and once each. A call that is refused changes nothing.

## Other rules
- A reduced cost of exactly zero isn't negative, so such a pairing is discarded unless rounding lets it through.
- A pairing may have no flights. It may also repeat a flight, whose dual then counts each time.
- Adding the same pairing twice gives two ids.
- An infinite cost is accepted. Plus infinity is stored as 65,504, which makes the largest gap infinite.
- A cost that is stored as minus infinity is returned by every screen, and no purge removes it. If it was finite, the largest gap becomes infinite.
- An empty pool reports no storage, and a largest gap of 0.
- Screens get quicker as the pool shrinks, in steps, each time that it is compacted.
- The reported storage leaves out the screen's index.
- One huge dual may weaken a screen, or a purge, for every flight.
- A margin of minus zero isn't negative, and counts as 0.
