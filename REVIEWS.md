# Reviews

## 2027-01-07, at 166d2a5
No bug found.

### What I tried
All of it was through built programs that call the package, which aren't committed.
- **Answers.** A model in exact fractions gave the same screens, removals, read-backs, storage and gaps for 3,000 small pools, and for 40 that mostly had 65,536 pairings or more. They had units from 1 to 10^9 (1.1 and the floats next to 1, 2 and 10^9 among them), costs a float or two from their duals' sum, many ties, both zeros, subnormal and infinite costs, duals up to ±10^308, pairings of 0 to 65 flights, and schedules of 65,536 and 65,537 flights.
- **Callers.** Screens of one pool from several threads, six pools at once, a copy that is then purged, and a task that is canceled before or during its work all gave the usual answers. A program that adds the package and uses its readers and removals passes `stet release`.
- **Time.** With three million pairings, I changed the unit, the ties and the duals one at a time. No screen took over 60 ms, even one that returned every id. Removing them all, one id to a call, took under 2 s.
- **Memory.** I measured up to twenty million pairings, with and without scattered removals. The worst after removals, for a large pool, was 152 MB resident for 70 MB reported, which is still about twice.

### For the owner to decide
1. **Is a third more memory all right for very long pairings?** README.md says that the buffers take "a few megabytes", and rule 7 of NOTES.md says "little more" than the pool reports. In a schedule of 20,000 flights, add 65,535 pairings of random lengths, remove none, and wait 20 s. The runtime then counts none of the resident memory as freed. I don't call this a bug, since no crew flies hundreds of flights in a pairing, but `add` accepts them.

   | Flights in a pairing | Reported | Resident |
   |-|-|-|
   | 2 to 64 | 4.6 MB | 9.5 MB |
   | 0 to 500 | 33 MB | 49 MB, and 37 MB with one more pairing |
   | 0 to 8,000 | 524 MB | 698 MB |

2. **Is twice the time "about as quick" for a nearly empty pool?** With 100 pairings and 200,000 flights, a screen takes 0.65 ms with a unit of 100, and 0.32 ms with a unit of 1. README.md gives this cost for each flight. With three million pairings and 20,000 flights, I saw no difference.
3. **Should a caller be told when one huge dual has switched off a screen?** You settled that it may weaken one. But nothing in the answer shows it, as the gap does for a cost that didn't fit. Take 1,000 pairings that have only flight 0 and cost 1,000 to 1,999, with a dual of 1,010 for it. A screen returns 10, and a purge with a margin of 100 removes 889. Give flight 1, which none of them has, a dual of 10^17, as a solver's "infinity" might be. The screen then returns all 1,000, and the purge removes none. No negative pairing is lost.

## 2027-01-07, at d06daa4
One bug, of speed. I found no wrong answer. The three questions above are still open.

### Bug: a unit chosen as README.md says can make every screen 15 times slower
**Input.** The schedule has 20,000 flights. First add the penalty pairings that a solver may start from, where id i has just flight i and one huge cost. Then add the benchmark's pairings, which have 2 to 14 random flights at 800 to 1,200 a flight. Screen with random duals from -50 to 1,050. Do it with a unit of 1, and again with the README's unit, the dearest cost divided by 60,000. The amounts are the same both times.

**Right answer.** The two screens take about as long. TICKET.md says that "a screen is about as quick" with a unit. README.md says that one adds 2 to 4 ns for each flight, which is 0.08 ms at most here.

**What it did.** Each time is the median of 41 screens, on four cores.

| Ordinary pairings | Penalty pairings | With a unit of 1 | With the README's unit |
|-|-|-|-|
| 1 million | 20,000 at 10^7 | 0.37 ms | 0.46 ms |
| 1 million | 20,000 at 10^9 | 0.38 ms | 5.2 ms |
| 1 million | one at 10^12 | 0.31 ms | 4.8 ms |
| 10 million | 20,000 at 10^10 | 2.9 ms | 46 ms |

Both screens return about as many ids, such as 2,751 and 2,752 in the second row. That pool still took 5 ms after its penalty pairings were removed by id. The same unit takes 0.35 ms if they are never added. Scaling every amount by hand, with a unit of 1, is just as slow as the unit is.

### What I tried
I looked where the last review didn't, through callers that aren't committed.
- **The largest inputs.** A model in exact fractions agreed on 1.5 million calls to 17 pools. They had pairings of up to 65,535 flights, alone and in full segments, with duals at both limits of the finest step and margins up to 1.7 × 10^308. Four pools had a schedule of 2^32 - 1 flights, where I added, read and removed by flights that share their last two bytes, but didn't screen.
- **Other builds.** Those calls gave the same answers from Python, as WebAssembly and as JavaScript.
- **Earlier versions.** With no unit, the benchmark gives the same digest, in about the same time, as it did before units and before removals. The README's example from before removals still runs, and passes `stet prove`, in a new program that imports the package. The demo runs too.
- **Refusals.** The messages were right for the floats just outside a unit's range, 65,536 flights in a pairing, the lowest and highest Int as ids, and the negative margin that is nearest to zero. A schedule of no flights works, with 70,000 pairings.
- **A long run.** A pool of a million went through 200,000 rounds of adding 300 and removing 300. Neither its times nor its memory grew.
- **Memory with four-byte flights,** just short of a compaction. The worst was 142 MB resident for 64 MB reported, with 16 million pairings of no flights. Emptying a pool took the program back to 2 MB.
- **A unit with too much room.** For costs in the thousands, units up to 25 million let at most 1% more through, and 10^9 let 56% more through. README.md gives that limit.

### For the owner to decide
1. **May a compaction make screens a little slower?** NOTES.md says that they get quicker "each time that it is compacted". Take 65,536 of the benchmark's pairings, and remove a random 13% by id. A screen goes from 0.07 ms to 0.11, or to 0.24 on one core. Thinning 262,144 to 130,510 took it from 0.10 ms to 0.15. I don't call this a bug, since the loss was always under 0.2 ms, and pools of millions do get quicker.
2. **Does rule 7 cover many small pools?** 5,000 pools, each with 1,000 of the benchmark's pairings and no removal, report 100 MB together, and 266 MB is resident after a wait. I filled them in turn, ten pairings at a time. 200 pools of 30,000 report 120 MB, and hold 216. Each is well within the README's "few megabytes", but a solver with a pool for each crew member would hold far more than they report.
