# Reviews

## 2027-01-07, at 166d2a5
No bug found.

### What I tried
All of it was through built programs that call the package, which aren't committed.
- **Answers.** A model in exact fractions gave the same screens, removals, read-backs, storage and gaps for 3,000 small pools, and for 40 that mostly had 65,536 pairings or more. They had units from 1 to 10^9 (1.1 and the floats next to 1, 2 and 10^9 among them), costs a float or two from their duals' sum, many ties, both zeros, subnormal and infinite costs, duals up to ±10^308, pairings of 0 to 65 flights, and schedules of 65,536 and 65,537 flights.
- **Callers.** Screens of one pool from several threads, six pools at once, a copy that is then purged, and a task that is canceled before or during its work all gave the usual answers. A program that adds the package and uses its readers and removals passes `stet release`.
- **Time.** With three million pairings, I changed the unit, the ties and the duals one at a time. No screen took over 60 ms, even one that returned every id. Removing them all, one id to a call, took under 2 s.
- **Memory.** I measured up to twenty million pairings, with and without scattered removals. The worst after removals, for a large pool, was 152 MB resident for 70 MB reported, which is still about twice.

### For the owner to decide
1. **Is a third more memory all right for very long pairings?** README.md says that the buffers take "a few megabytes", and rule 7 of NOTES.md says "little more" than the pool reports. In a schedule of 20,000 flights, add 65,535 pairings of random lengths, remove none, and wait 20 s. The runtime then counts none of the resident memory as freed. I don't call this a bug, since no crew flies hundreds of flights in a pairing, but `add` accepts them.

   | Flights in a pairing | Reported | Resident |
   |-|-|-|
   | 2 to 64 | 4.6 MB | 9.5 MB |
   | 0 to 500 | 33 MB | 49 MB, and 37 MB with one more pairing |
   | 0 to 8,000 | 524 MB | 698 MB |

2. **Is twice the time "about as quick" for a nearly empty pool?** With 100 pairings and 200,000 flights, a screen takes 0.65 ms with a unit of 100, and 0.32 ms with a unit of 1. README.md gives this cost for each flight. With three million pairings and 20,000 flights, I saw no difference.
3. **Should a caller be told when one huge dual has switched off a screen?** You settled that it may weaken one. But nothing in the answer shows it, as the gap does for a cost that didn't fit. Take 1,000 pairings that have only flight 0 and cost 1,000 to 1,999, with a dual of 1,010 for it. A screen returns 10, and a purge with a margin of 100 removes 889. Give flight 1, which none of them has, a dual of 10^17, as a solver's "infinity" might be. The screen then returns all 1,000, and the purge removes none. No negative pairing is lost.
