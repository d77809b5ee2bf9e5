# pairings
A compact pool of candidate crew pairings for column generation. It stores each cost as a 16-bit float, rounded down, so that a screen against dual prices never discards a pairing whose true reduced cost is negative.

## Using it
Add this folder to your project with `stet add DIR crew/pairings`. Then:

```stet
import crew/pairings { Pool }

fn main() {
  var pool = Pool.new(4)  // The flights are numbered 0 to 3.
  _ = pool.add(2051.5, [0, 1])  // This is id 0.
  _ = pool.add(4310.0, [0, 2, 3])  // This is id 1.

  screening = pool.screen([1000.0, 1051.75, 1200.0, 1500.0])  // One dual for each flight.
  Console.print("{screening.ids} {screening.storage_bytes} {screening.largest_gap}")  // [0] 18 2
}
```

| Call | What it does |
|-|-|
| `Pool.new(flight_count)` | Makes an empty pool. |
| `add(cost, flights)` | Stores a pairing and returns its id: 0, then 1, and so on. It refuses a NaN cost, a flight that isn't in the schedule, or more than 65,535 flights in one pairing. |
| `screen(duals)` | Returns the ids, in rising order, of every pairing that might have a negative reduced cost, with the storage used and the largest rounding gap. It refuses duals that aren't finite, or aren't one for each flight. |
| `stored_cost(id)`, `flights(id)` | Read a pairing back, or return none for an unknown id. |
| `size`, `storage_bytes()`, `largest_gap` | Describe the pool without a screen. |

A reduced cost is a pairing's cost minus the duals of its flights. The pool doesn't keep true costs, so price the returned pairings yourself before you use them. demo/main.stet shows how: `stet run demo/main.stet`.

## What else gets through a screen
- **Costs are rounded down,** to 11 significant bits. A cost above 65,504 is stored as 65,504. If many of yours are higher, divide all costs and duals by the same power of two. `largest_gap` is the most that any cost has lost.
- **Duals are rounded up,** to multiples of 2^-24, and then added exactly. If the highest dual is 4,194,304 or more, that step grows for every flight, to at most the highest dual over 2^45. A dual of 10^12 makes it 1/64, and one of 10^30 lets nearly everything through.
- **A hugely negative dual is raised** to -2^46 steps, which is -4,194,304 or lower. It doesn't affect the other flights.

## Size and speed
A pairing takes 4 bytes, plus 2 for each flight, or 4 if the schedule has more than 65,536 flights. That is what `storage_bytes` counts. The screen's index takes about 2 more for each pairing, and the pool's buffers a few megabytes.

Each 65,536 pairings are sorted by length and cost, so the `add` that completes them takes about a millisecond, and uses all cores. A screen then stops pricing a pairing as soon as the round's highest dual couldn't make it negative. So it is quickest when few pairings are close, and no dual is far above the others. Pairings of more than 64 flights are only skipped by their cost.

The benchmark adds ten million pairings of 2 to 14 flights. In each of 200 rounds it then screens them, reads back the 3 in 1,000 that are returned, and adds 10,000 more. On a shared four-core Xeon, that takes 1.9 to 2.6 s:

| | |
|-|-|
| Making up and adding the ten million | 0.5 s |
| A screen | 4 to 6 ms, or 17 ms on one core |
| Reading back a pairing's flights and cost | 65 to 90 ns |
| Memory at the end, with twelve million pairings | 279 MB, of which `storage_bytes` counts 240 |

To time yours, with 20,000 flights:

    stet build bench/main.stet -o tmp/bench && tmp/bench 10000000 20000

## What's proved
These are about the exact numbers that the floats stand for, as core/exact.stet defines them. The *plain loop* compares one pairing's stored cost at a time with the sum of its rounded duals.
- A cost is rounded to the nearest half at or below it, and never to plus infinity.
- The plain loop keeps every pairing whose true reduced cost is negative, however slightly. That a screen returns the plain loop's ids is only tested.
- If every dual is smaller in size than 4,194,304, the plain loop only keeps a pairing if its stored cost minus its duals is less than 2^-24 for each of its flights.
- A screen's last step, which takes costs two at a time, keeps exactly what comparing them one at a time would. Finding the costs and sums that it is given is only tested.
- `add` and `screen` refuse just what the table says, and a refused pairing changes nothing.
- Ids count up from 0, `stored_cost` and `flights` return none for just the unknown ones, and `storage_bytes` is the count given above.

## What's only tested
- That a screen returns exactly the plain loop's ids, and so that it never discards a negative reduced cost. Tests compare the two on generated pools, on ties and extreme duals, and on two million pairings.
- That an id keeps its stored cost and its flights, whatever is added later.
- That no index or sum in the pool's storage is out of range. Those are checked as the code runs, and one that was would panic.
- The value of `largest_gap`.
- How much gets through when some dual is 4,194,304 or more in size.
- That core/exact.stet reads a float's bits as the processor does. This is tried for every finite half, and for generated F64s.
