# pairings
A compact pool of candidate crew pairings for column generation. It stores each cost as a 16-bit float, rounded down, so that a screen against dual prices never discards a pairing whose true reduced cost is negative.

## Using it
Add this folder to your project with `stet add DIR crew/pairings`. Then:

```stet
import crew/pairings { Pool }

fn main() {
  var pool = Pool.new(4)  // The flights are numbered 0 to 3.
  _ = pool.add(2051.5, [0, 1])  // This is id 0.
  _ = pool.add(4310.0, [0, 2, 3])  // This is id 1.

  screening = pool.screen([1000.0, 1051.75, 1200.0, 1500.0])  // One dual for each flight.
  Console.print("{screening.ids} {screening.storage_bytes} {screening.largest_gap}")  // [0] 18 2

  taken = pool.remove_ids(screening.ids)
  canceled = pool.remove_by_flights([1])
  too_dear = pool.purge([1000.0, 1051.75, 1200.0, 1500.0], 300.0)  // The margin is 300.
  Console.print("{taken} {canceled} {too_dear} {pool.next_id()}")  // [0] [] [1] 2

  var in_cents = Pool.with_cost_unit(4, 100.0)
  _ = in_cents.add(205_150.0, [0, 1])
  Console.print("{in_cents.screen([100_000.0, 105_175.0, 0.0, 0.0]).ids} {in_cents.largest_gap}")  // [0] 150
}
```

| Call | What it does |
|-|-|
| `Pool.new(flight_count)` | Makes an empty pool, with a cost unit of 1. |
| `Pool.with_cost_unit(flight_count, unit)` | Makes an empty pool with that cost unit, which needn't be whole. It refuses anything but a number from 1 to 1,000,000,000. |
| `cost_unit()` | Returns the unit, which never changes. |
| `add(cost, flights)` | Stores a pairing and returns its id: 0, then 1, and so on. It refuses a NaN cost, a flight that isn't in the schedule, or more than 65,535 flights in one pairing. |
| `screen(duals)` | Returns the ids, in rising order, of every pairing that might have a negative reduced cost, with the storage used, the largest rounding gap, and the `step()` that it rounded the duals up to. It refuses duals that aren't finite, or aren't one for each flight. |
| `remove_ids(ids)` | Removes those pairings, passing over an id that is repeated or has already left. It refuses an id that the pool has never given. |
| `remove_by_flights(flights)` | Removes every pairing that has any of them. They stay in the schedule. It refuses a flight that isn't in it. |
| `purge(duals, margin)` | Removes every pairing whose stored cost is above the margin plus the duals of its flights. A tie stays. It refuses the duals that a screen does, and a margin that is negative or isn't finite. |
| `stored_cost(id)`, `flights(id)` | Read a pairing back, or return none for an id that is unknown or removed. |
| `size`, `storage_bytes()`, `largest_gap` | Describe the pool without a screen. The first two count the pairings that are held. A removal leaves the gap as it is, unless it empties the pool, and then it is 0. |
| `next_id()` | Returns the id that the next pairing will get. No id is given twice, even if the pool has been emptied. |

Each removal returns the ids that it removed, in rising order. A call that is refused changes nothing.

Two `Screening`s are equal if their ids, storage and gap are. The step is in a fourth field, `rounding`, which `==` leaves out, so compare `step()`s if you need to.

A reduced cost is a pairing's cost minus the duals of its flights. The pool doesn't keep true costs, so price the returned pairings yourself before you use them. demo/main.stet shows how, and then purges its pool: `stet run demo/main.stet`.

## Choosing a cost unit
A pool stores each cost as a number of units, and can't store more than 65,504 of them. A dearer pairing looks cheaper than it is, so it gets through screens that should stop it. If you count in cents or yen, that may be nearly every pairing.

Choose a unit that keeps your costs within 65,504 units of zero: 100 for cents if no pairing costs more than $65,504, or else the dearest cost that you expect over 60,000. If that is less than 1, you need no unit. It can't be changed later, so leave room. That costs nothing, since any cost of more than 1/16,384 of a unit keeps the same 11 significant bits. If `largest_gap` is well over 32 units, some cost didn't fit.

You never convert. Costs, duals and margins go in, and stored costs and the gap come out, in your own money. A stored cost reads back as its number of units times the unit, as F64s multiply.

## What else gets through a screen
- **Costs are rounded down,** to 11 significant bits. A cost above 65,504 units is stored as that many, and one below -65,504 units as minus infinity. `largest_gap` is the most that any cost has lost.
- **Duals are rounded up,** to multiples of 2^-24 of a unit, and then added exactly. That step is doubled, for every flight, until the highest dual is less than 2^46 steps, so it grows once that dual is 4,194,304 units or more. A dual of 10^12 units makes it 1/64 of a unit. In the benchmark below, one of 10^15 units lets a tenth more pairings through, and one of 10^17 nearly all of them. The gap doesn't show that, but `screening.step()` does. It is the step in your money, and each of a pairing's flights can lower its reduced cost by up to one step.
- **A hugely negative dual is raised** to -2^46 steps, which is -4,194,304 units or lower. It doesn't affect the other flights, but a pairing that has it gets through if its other duals make up that much.

A purge rounds in the same three ways, and rounds its margin up to the duals' step, which is the one that a screen reports for those duals. So it may keep a pairing that is too dear, and one huge dual weakens it for every flight.

## Size and speed
A pairing takes 4 bytes, plus 2 for each flight, or 4 if the schedule has more than 65,536 flights. That is what `storage_bytes` counts. The screen's index takes about 2 more for each pairing. With no removal, and in whatever order the pairings are added, a pool holds at most the sum of these:

| For | Bytes |
|-|-|
| Its pairings, and room to grow | 1.25 times `storage_bytes` |
| The allocator's part-used pages | `storage_bytes` again, up to 10 million |
| The index | 3 for each pairing |
| Its lengths | 250 for each different length, in each 65,536 pairings |
| Its longest pairing | 6 for each flight |
| The pool itself | 1,000 |

That is resident memory, once the program has waited, besides the 5 MB or less that the program holds with no pool. Most pools hold well under it. In millions of bytes:

| Pools | Pairings in each | Flights in a pairing | They report | The program holds | The bound |
|-|-|-|-|-|-|
| 5,000 | 1,000 | 2 to 14 | 100 | 174 | 262 |
| 200 | 30,000 | 2 to 14 | 120 | 153 | 289 |
| 1 | 65,535 | 0 to 500 | 33 | 41 | 52 |
| 1 | 65,535 | 0 to 8,000 | 524 | 611 | 667 |

Each 65,536 pairings are sorted by length and cost, so the `add` that completes them takes about a millisecond, and uses all cores. It holds their flights twice while it does. A screen then stops pricing a pairing as soon as the round's highest dual couldn't make it negative. So it is quickest when few pairings are close, and no dual is far above the others. Pairings of more than 64 flights are only skipped by their cost.

A few extreme costs, such as a penalty pairing for each flight, don't slow the screening of the rest. In a pool of a million or more, **up to a tenth of the pairings** may have costs far from the others, in either direction, with any unit and in any order. Removed ones count toward that tenth until the pool is compacted. A screen then takes at most twice as long as if they had never been added, and usually 1.1 to 1.5 times, apart from 5 to 10 ns for each extra id that it returns. There are two exceptions:
- A pairing of more than 64 flights is priced in full if the highest dual, on all its flights, would make up its stored cost. Choose a unit that fits your penalties, or a long one won't look dear.
- If the duals are so low that a screen takes only 0.1 ms, a tenth of very cheap pairings that have been removed can add a little more than that again. Where the duals would rule many of those out, the pool may screen as slowly as it did while it held them, until it is compacted.

Removals don't slow later screens. In a pool of a million or more, a screen after removals takes **at most 1.2 times as long** as it would have without them, and usually 1.05 times or less. That holds for all three kinds of removal, with any unit, and whether or not they compact the pool. A pool that is cut down to fewer than 65,536 pairings, or to about a million flights in all, may take a fraction of a millisecond more.

The benchmark adds ten million pairings of 2 to 14 flights. In each of 200 rounds it then screens them, reads back the 3 in 1,000 that are returned, and adds 10,000 more. On a shared four-core Xeon, that takes 1.9 to 2.6 s:

| | |
|-|-|
| Making up and adding the ten million | 0.5 s |
| A screen | 4 to 6 ms, or 17 ms on one core |
| Reading back a pairing's flights and cost | 65 to 90 ns |
| Memory at the end, with twelve million pairings | 284 MB, of which `storage_bytes` counts 240 |

A cost unit changes neither the storage nor the memory. One other than 1 adds 2 to 4 ns to a screen for each flight in the schedule, and about 10 ns to an `add`. In the benchmark, that is lost in the noise.

The benchmark then removes pairings from its twelve million, in this order. These times are from a slower day, when a screen of them all took 6.7 ms:

| Removal | Pairings removed | Time | A screen afterwards |
|-|-|-|-|
| By id | 300 | 1 ms | 6.7 ms |
| By one flight | 4,905 | 0.25 s | 6.7 ms |
| A purge | 0.3 million | 0.27 s | 7.0 ms |
| A purge that compacts | 2.1 million | 1.3 s | 6.9 ms |
| Another | 4.9 million | 1.4 s | 5.3 ms |
| Another | 3.8 million | 0.6 s | 2.2 ms |

The first purges gain a screen little, since it already skips the dearest pairings.

A removal marks its pairings. Once the marked ones take about an eighth as much as the held ones, that call also compacts the pool, by copying the held ones to new storage on one core. It holds both copies while it does, which takes the benchmark's peak to 510 MB. Between calls, a pool that has had removals takes at most about twice what it reports, plus a few megabytes, plus a bit for each id ever given.

Stet's runtime keeps some freed memory for reuse, until the program next waits for a second or two. So a solver that never waits sees more as resident, which was 100 MB once ten million pairings had been purged in nine steps.

To time yours, with 20,000 flights:

    stet build bench/main.stet -o tmp/bench && tmp/bench 10000000 20000

To give it a cost unit, put `--unit 100` before the numbers.

## What's proved
These hold for every pool, of any size, with any cost unit and after any mix of adds and removals. They are claims on `Pool` in pairings.stet. Amounts are in your money, and are the exact numbers that the floats stand for, as core/exact.stet defines them. So a stored cost here is exactly its number of units times the unit.

Screens:
- A screen returns every held pairing whose true reduced cost is negative, however slightly.
- Though it takes costs two at a time, it returns exactly the ids of a plain loop. That loop takes one held pairing at a time, and keeps it if its stored cost is below the sum of its rounded duals.
- It only returns a pairing whose stored cost is below the sum of its duals plus the allowance for rounding, which is given below.
- The step that it reports is exactly the one that it rounded the duals to, and that a purge with those duals uses. It is 2^-24 of a unit, doubled until the highest dual is less than 2^46 steps.

Removals:
- Each removal returns just the ids that it removed, in rising order and once each.
- `remove_ids` removes exactly the held pairings with those ids, and `remove_by_flights` exactly those with any of those flights.
- A purge never removes a pairing whose true reduced cost is at or below the margin.
- It removes exactly the held pairings whose stored cost is above the sum of their rounded duals and the rounded margin.
- It leaves none whose stored cost is above the sum of its duals and the margin, plus the allowance for rounding.

What the pool holds:
- A cost's number of units is rounded down to the nearest 16-bit float, and is never stored as plus infinity. `stored_cost` returns that number times the unit, rounded to an F64.
- A pool's unit is the one that it was made with, or 1 if it was given none, and never changes.
- Ids count up from 0, and none is given twice. An id keeps its stored cost and its flights until a call returns it as removed, and it never comes back. `stored_cost` and `flights` return none for just the ids that aren't held.
- `largest_gap` is the most that a true cost is above what `stored_cost` gives for it, rounded to an F64, or 0 if none is above. It covers every pairing added since the pool was last empty, held or not.
- `size` counts the held pairings. `storage_bytes` is 4 for each of them, plus 2 for each of their flights, or 4 if the schedule has more than 65,536. A screen reports the same storage and gap as the pool does.

Every call:
- `with_cost_unit`, `add`, `screen` and the removals refuse just what the table of calls says, and a refused call changes nothing.
- Adding, screening and removing always come to an end.
- No index, sum or conversion in the package is out of range, apart from the two counts under "What's checked at run time".

**The allowance for rounding** is one step for each of a pairing's flights, and one more for a purge's margin. A step is 2^-24 of a unit, or the highest dual over 2^45 once that dual is 4,194,304 units or more. The allowance also covers raising a hugely negative dual to -4,194,304 units, or to minus the highest dual if that is lower. That only affects the pairings that have its flight.

The proofs assume that Stet's standard library does what it claims, that a parallel loop gives a plain loop's result, that memory doesn't run out, and that the calling task isn't canceled. They say nothing of time or memory, so `storage_bytes` is proved to be that count, and not to be the memory in use.

Proving the package from scratch takes about six minutes on four cores. The first `stet prove` of a program that imports it proves much of it again, in four to seven. slow/importer.sh tries that.

## What's checked at run time
`add` panics if the pool's count of ids, or of its pairings' flights, would pass 2^56.

## What's only tested
- That core/exact.stet reads a float's bits as the processor does, and that `stored_cost` turns a 16-bit float into the same number as an F64. This is tried for every finite 16-bit float, and for generated F64s.
- That what `stored_cost` returns is never above the true cost. That is proved of the exact product of its number of units and the unit, and rounding it to an F64 is only tested.
- Which error a refusal gives, and the id, flight, count or unit in it.
- That a reduced cost of exactly zero is discarded when the cost and duals need no rounding. The proved bound allows a step for each flight.
- The bound on a pool's memory. test/filling.stet measures resident memory for the four loads above and for drawn ones, and other tests count what a pool asks for, with generated orders of adding. Another test finds the same memory with a unit as without.
- That memory comes back after removals, and that removing a few ids seldom compacts the pool. test/memory.stet measures resident memory with millions of pairings, after a wait.
- That a screen rules pairings out early, even beside extreme costs. One that ruled out none would give the same ids, more slowly. test/penalties.stet times that in pools of millions, and another test weighs a screen's work with drawn costs, held or removed.
- The limit of 1.2 times on a screen after removals. test/thinning.stet times that in pools of one to ten million, and another test weighs a screen's work after drawn removals.
- The built program on real threads. The scripts in test/ compare it with a plain loop, on up to two million pairings.
