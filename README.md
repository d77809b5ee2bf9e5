# pairings
This Stet package keeps millions of candidate crew pairings in little memory, and quickly finds the ones that could improve a crew schedule. It is for solvers that use column generation.

A **pairing** is a sequence of flights that one crew could fly, together with what that would cost. A solver chooses pairings that cover every flight as cheaply as it can, and works in rounds. Each round gives every flight a **dual**, which is the price that the current solution puts on covering that flight. A pairing's **reduced cost** is its cost minus the duals of its flights. Only a pairing whose reduced cost is negative can improve the solution, and looking for those is called pricing.

A pool stores each cost as a 16-bit float, rounded down. Its **screen** takes a round's duals, and returns every pairing that might have a negative reduced cost. It never misses one, but rounding can let others through. The pool doesn't keep the true costs, so check the returned pairings against your own.

## One round of pricing
Make a project, and add this package to it, where DIR is this folder:

    stet new solver tool empty
    cd solver
    stet add DIR crew/pairings

Put this in src/main.stet:

```stet
import crew/pairings { Pool }

fn main() {
  true_costs = [2051.5, 4310.0, 2701.0]
  var pool = Pool.new(4)  // The flights are numbered 0 to 3.
  _ = pool.add(true_costs[0], [0, 1])  // This is id 0.
  _ = pool.add(true_costs[1], [0, 2, 3])
  _ = pool.add(true_costs[2], [2, 3])

  duals = [1000.0, 1051.75, 1200.0, 1500.5]  // There is one for each flight.
  screening = pool.screen(duals)
  Console.print("The screen returns {screening.ids}.")

  for id in screening.ids {
    flights = pool.flights(id) else panic("a screen only returns the pool's ids")
    reduced_cost = true_costs[id] - flights.sum(flight => duals[flight])
    if reduced_cost < 0.0 { Console.print("Pairing {id} has a reduced cost of {reduced_cost}.") }
  }
}
```

Then `stet run` prints:

```text
The screen returns [0, 2].
Pairing 0 has a reduced cost of -0.25.
```

Pairing 1 is far too dear, so the screen discards it. Pairing 2 gets through because its cost is stored as 2,700, and the program's own check then drops it. For two rounds and a purge, run `stet run demo/main.stet` in this folder.

## The calls
A cost's **gap** is how much it lost when it was rounded down. A pairing is **held** from when it is added until it is removed.

| Call | What it does |
|-|-|
| `Pool.new(flight_count)` | Makes an empty pool, with a cost unit of 1. |
| `Pool.with_cost_unit(flight_count, unit)` | Makes an empty pool with that cost unit, which needn't be whole. It refuses anything but a number from 1 to 1,000,000,000. |
| `cost_unit()` | Returns the unit, which never changes. |
| `add(cost, flights)` | Stores a pairing and returns its id: 0, then 1, and so on. It refuses a NaN cost, a flight that isn't in the schedule, or more than 65,535 flights in one pairing. |
| `screen(duals)` | Returns the ids, in rising order, of every pairing that might have a negative reduced cost, with the storage used, the largest rounding gap, and the `step()` that it rounded the duals up to. It refuses duals that aren't finite, or aren't one for each flight. |
| `remove_ids(ids)` | Removes those pairings, passing over an id that is repeated or has already left. It refuses an id that the pool has never given. |
| `remove_by_flights(flights)` | Removes every pairing that has any of them. They stay in the schedule. It refuses a flight that isn't in it. |
| `purge(duals, margin)` | Removes every pairing whose stored cost is above the margin plus the duals of its flights. A tie stays. It refuses the duals that a screen does, and a margin that is negative or isn't finite. |
| `stored_cost(id)`, `flights(id)` | Read a pairing back, or return none for an id that is unknown or removed. |
| `size`, `storage_bytes()`, `largest_gap` | Describe the pool without a screen. The first two count the pairings that are held. A removal leaves the gap as it is, unless it empties the pool, and then it is 0. |
| `next_id()` | Returns the id that the next pairing will get. No id is given twice, even if the pool has been emptied. |

Each removal returns the ids that it removed, in rising order. A call that is refused changes nothing.

Two `Screening`s are equal if their ids, storage and gap are. The step is in a fourth field, `rounding`, which `==` leaves out, so compare `step()`s if you need to.

## Choosing a cost unit
A pool stores each cost as a number of units, and can't store more than 65,504 of them. A dearer pairing looks cheaper than it is, so it gets through screens that should stop it. If you count in cents or yen, that may be nearly every pairing.

Choose a unit that keeps your costs within 65,504 units of zero: 100 for cents if no pairing costs more than $65,504, or else the dearest cost that you expect divided by 60,000. If that is less than 1, you need no unit. It can't be changed later, so leave some room. If `largest_gap` is well over 32 units, some cost didn't fit.

**A unit can also be too large.** Nothing is rounded more finely than to 2^-24 of a unit. So a larger unit rounds every dual up further, and a cost of less than 1/16,384 of a unit keeps fewer than its usual 11 significant bits. With a unit of a billion, that step is about 59.6: a cost of 50 is stored as 0, and a dual of 1 counts as 59.6. No negative pairing is lost, but many more get through. In one pool of 100,000 pairings in dollars, a unit of a billion let 60,096 through, against 1,353. Check that `screening.step()` is far smaller than the reduced costs that matter to you.

You never convert. Costs, duals and margins go in, and stored costs and the gap come out, in your own money. A stored cost reads back as its number of units times the unit, rounded to the nearest F64, and the gap is measured from that. A screen and a purge go by the exact product.

## What else gets through a screen
- **Costs are rounded down,** to 11 significant bits. A cost above 65,504 units is stored as that many, and one below -65,504 units as minus infinity. `largest_gap` is the most that any cost has lost.
- **Duals are rounded up,** to multiples of 2^-24 of a unit, and then added exactly. That step is doubled, for every flight, until the highest dual is less than 2^46 steps, so it grows once that dual is 4,194,304 units or more. A dual of 10^12 units makes it 1/64 of a unit. In the benchmark below, one of 10^15 units lets a tenth more pairings through, and one of 10^17 nearly all of them. The gap doesn't show that, but `screening.step()` does. It is the step in your money, and each of a pairing's flights can lower its reduced cost by up to one step.
- **A hugely negative dual is raised** to -2^46 steps, which is -4,194,304 units or lower. It doesn't affect the other flights, but a pairing that has it gets through if its other duals make up that much.

A purge rounds in the same three ways, and rounds its margin up to the duals' step, which is the one that a screen reports for those duals. So it may keep a pairing that is too dear, and one huge dual weakens it for every flight.

## Size and speed

### Memory
A pairing takes 4 bytes, plus 2 for each flight, or 4 if the schedule has more than 65,536 flights. That is what `storage_bytes` counts. It leaves out the screen's index, which takes about 2 more for each pairing. A cost unit changes neither the storage nor the memory.

With no removal, and in whatever order the pairings are added, a pool holds at most the sum of these:

| For | Bytes |
|-|-|
| Its pairings, and room to grow | 1.25 times `storage_bytes` |
| The allocator's part-used pages | `storage_bytes` again, up to 10 million |
| The index | 3 for each pairing |
| Its lengths | 250 for each different length, in each 65,536 pairings |
| Its longest pairing | 6 for each flight |
| The pool itself | 1,000 |

A pool that has had removals takes at most about twice what it reports, plus a few megabytes, plus a bit for each id ever given.

Both bounds are on resident memory between calls, besides the 5 MB or less that a program holds with no pool. They leave out freed memory, which Stet's runtime keeps until the program next waits for a second or two. Two calls need more while they run:
- The `add` that completes each 65,536 pairings sorts them on all cores, and holds their flights twice.
- Once removed pairings take about an eighth as much as the held ones, a removal **compacts** the pool. It copies the held ones to new storage on one core, and holds both copies.

### Time
A screen stops pricing a pairing as soon as the round's highest dual couldn't make it negative. So it is quickest when few pairings are close, and no dual is far above the others. Pairings of more than 64 flights are only skipped by their cost. A unit other than 1 adds a few nanoseconds to a screen for each flight in the schedule, which can double a nearly empty pool's time.

Two bounds hold in a pool of a million or more, with any unit.

**With up to a tenth of extreme costs, a screen takes at most twice as long** as if they had never been added, apart from the time to return more ids. Those costs, such as a penalty for each flight, may be far above or far below the rest, and added in any order. Removed ones count toward that tenth until the pool is compacted. There are two exceptions:
- A pairing of more than 64 flights is priced in full if the highest dual, on all its flights, would make up its stored cost. Choose a unit that fits your penalties, or a long one won't look dear.
- If the duals are so low that a screen of a million takes only 0.1 ms, a tenth of very cheap pairings that have been removed can add a little more than that again. Where the duals would rule many of those out, the pool may screen as slowly as it did while it held them, until it is compacted.

**After removals, a screen takes at most 1.2 times as long** as it would have without them. That holds for all three kinds of removal, whether or not they compact the pool. There is one exception: a pool that is cut down to fewer than 65,536 pairings, or to about a million flights in all, may take a fraction of a millisecond more.

### Measurements
The benchmark adds ten million pairings of 2 to 14 flights, in a schedule of 20,000. In each of 200 rounds it screens them, reads back the 3 in 1,000 that are returned, and adds 10,000 more. It then removes pairings from its twelve million. To run it:

    stet build bench/main.stet -o tmp/bench && tmp/bench 10000000 20000

To give it a cost unit, put `--unit 100` before the numbers. These are the medians of five runs, on a shared machine with four cores:

| Job | Time | A screen afterwards |
|-|-|-|
| Making up and adding the ten million | 0.47 s | |
| A round's screen | 3.7 ms | |
| Reading back a pairing's flights and cost | 90 ns | |
| Removing 300 by id | 0.6 ms | 3.9 ms |
| Removing 4,905 by one flight | 0.17 s | 3.7 ms |
| Purging 0.3 million | 0.19 s | 3.7 ms |
| Purging 2.1 million more, which compacts | 0.90 s | 3.5 ms |
| Purging 4.9 million more, which compacts | 0.84 s | 2.3 ms |
| Purging 3.8 million more, which compacts | 0.44 s | 1.0 ms |

The first purges gain a screen little, since it already skips the dearest pairings. The twelve million take 284 MB, of which `storage_bytes` counts 240, and a compaction takes the peak to 510 MB.

## What's proved
These hold for every pool, of any size, with any cost unit and after any mix of adds and removals. They are claims on `Pool` in pairings.stet. Amounts are in your money, and are the exact numbers that the floats stand for, as core/exact.stet defines them. So a stored cost here is exactly its number of units times the unit.

Screens:
- A screen returns every held pairing whose true reduced cost is negative, however slightly.
- Though it takes costs two at a time, it returns exactly the ids of a plain loop. That loop takes one held pairing at a time, and keeps it if its stored cost is below the sum of its rounded duals.
- It only returns a pairing whose stored cost is below the sum of its duals plus the allowance for rounding, which is given below.
- The step that it reports is exactly the one that it rounded the duals to, and that a purge with those duals uses. It is 2^-24 of a unit, doubled until the highest dual is less than 2^46 steps.

Removals:
- Each removal returns just the ids that it removed, in rising order and once each.
- `remove_ids` removes exactly the held pairings with those ids, and `remove_by_flights` exactly those with any of those flights.
- A purge never removes a pairing whose true reduced cost is at or below the margin.
- It removes exactly the held pairings whose stored cost is above the sum of their rounded duals and the rounded margin.
- It leaves none whose stored cost is above the sum of its duals and the margin, plus the allowance for rounding.

What the pool holds:
- A cost's number of units is rounded down to the nearest 16-bit float, and is never stored as plus infinity. `stored_cost` returns that number times the unit, rounded to an F64.
- A pool's unit is the one that it was made with, or 1 if it was given none, and never changes.
- Ids count up from 0, and none is given twice. An id keeps its stored cost and its flights until a call returns it as removed, and it never comes back. `stored_cost` and `flights` return none for just the ids that aren't held.
- `largest_gap` is the most that a true cost is above what `stored_cost` gives for it, rounded to an F64, or 0 if none is above. It covers every pairing added since the pool was last empty, held or not.
- `size` counts the held pairings. `storage_bytes` is 4 for each of them, plus 2 for each of their flights, or 4 if the schedule has more than 65,536. A screen reports the same storage and gap as the pool does.

Every call:
- `with_cost_unit`, `add`, `screen` and the removals refuse just what the table of calls says, and a refused call changes nothing.
- Adding, screening and removing always come to an end.
- No index, sum or conversion in the package is out of range, apart from the two counts under "What's checked at run time".

**The allowance for rounding** is one step for each of a pairing's flights, and one more for a purge's margin. A step is 2^-24 of a unit, or the highest dual divided by 2^45 once that dual is 4,194,304 units or more. The allowance also covers raising a hugely negative dual to -4,194,304 units, or to minus the highest dual if that is lower. That only affects the pairings that have its flight.

The proofs assume that Stet's standard library does what it claims, that a parallel loop gives a plain loop's result, that memory doesn't run out, and that the calling task isn't canceled. They say nothing of time or memory, so `storage_bytes` is proved to be that count, and not to be the memory in use.

Proving the package from scratch takes a few minutes on four cores. The first `stet prove` of a program that imports it proves much of it again, and takes about as long. slow/importer.sh tries that.

## What's checked at run time
`add` panics if the pool's count of ids, or of its pairings' flights, would pass 2^56.

## What's only tested
- The proofs rely on core/exact.stet reading a float's bits as the processor does, and on `stored_cost` turning a 16-bit float into the same number as an F64. Tests try that for every finite 16-bit float, and for generated F64s.
- What `stored_cost` returns is never above the true cost. That is proved of the exact product of its number of units and the unit, and rounding it to an F64 is only tested.
- A refusal gives the right error, with the right id, flight, count or unit in it.
- A reduced cost of exactly zero is discarded when the cost and duals need no rounding. The proved bound allows a step for each flight.
- A pool with no removal stays within its bound on memory. test/filling.stet measures resident memory for thousands of small pools, for very long pairings and for drawn loads. tests/memory.tests counts what a pool asks for, with generated orders of adding, and finds the same memory with a unit as without.
- Memory comes back after removals, and removing a few ids seldom compacts the pool. test/memory.stet measures resident memory with millions of pairings, after a wait.
- A screen rules pairings out early, even beside extreme costs. One that ruled out none would give the same ids, more slowly. test/penalties.stet times that in pools of millions, and tests/work.tests weighs a screen's work with drawn costs, held or removed.
- A screen after removals stays within its bound of 1.2 times. test/thinning.stet times that in pools of one to ten million, and tests/work.tests weighs a screen's work after drawn removals.
- The built program gives the right answers on real threads. The scripts in test/ compare it with a plain loop, on up to two million pairings.

To run every proof and test, use `stet prove --thorough` and then `stet test --thorough --scripts`.
