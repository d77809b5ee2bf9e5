// Screens one block against a round's prices.
import half { F16Pair }
import ./blocks { Block }
import ./flight_lists { FlightList }
import ./prices { Prices, price_of }
import ./ticks { Ticks }

// Whether a screen keeps the block's pairing i.
pub spec fn is_kept(block: Block, prices: Prices, i: Int) -> Bool {
  opaque

  0 <= i < block.costs.size
    and prices.exceeds(price_of(prices.by_flight, block.flights_of(i)), block.costs[i])
}

// Returns the ids of the pairings whose stored cost is below the total price of their flights.
pub fn one_at_a_time(block: Block, prices: Prices) -> List<Int> {
  require prices.by_flight.size == block.flights.flight_count

  claim result == range_list(block.first_id, block.first_id + block.costs.size)
    .filter(id => is_kept(block, prices, id - block.first_id))

  var ids = List<Int>()
  for i in 0..block.costs.size {
    if keeps(block, prices, i) { ids.push(block.first_id + i) }
  }

  ids
}

fn keeps(block: Block, prices: Prices, i: Size) -> Bool {
  proved require prices.by_flight.size == block.flights.flight_count and i < block.costs.size

  claim result == is_kept(block, prices, i)

  var total = 0
  for at in Int(block.bounds[i])..Int(block.bounds[i + 1]) {
    invariant total == price_of(prices.by_flight, block.flights.items()[block.bounds[i]..at])

    total += prices.by_flight[block.flights.at(at)]
  }

  prices.is_below(block.costs[i], total)
}

// Pairings differ in length, so the plain loop mispredicts a branch for most of them. This version
// first totals the prices along the block's whole flight list, and a pairing's price is then the
// difference of two totals. It takes the costs a pair at a time.
pub fn two_at_a_time(block: Block, prices: Prices) -> List<Int> {
  require prices.by_flight.size == block.flights.flight_count

  claim same as one_at_a_time

  block.prefetch()
  totals = running_totals(block.flights, prices.by_flight)
  costs = block.costs[..]
  bounds = block.bounds[..costs.size + 1]

  var ids = List<Int>(), i: Size = 0, start = 0
  while i + 2 <= costs.size {
    invariant i <= costs.size and start == totals[bounds[i]]
    invariant ids == one_at_a_time.after(i).ids

    middle = totals[bounds[i + 1]]
    end = totals[bounds[i + 2]]
    pair = F16Pair.load(costs, i)
    prove pair.first() == costs[i] and pair.second() == costs[i + 1]
    (first, second) = prices.are_below(pair, middle - start, end - middle)
    proof price_is_difference(block, prices, i, start, middle)
    proof price_is_difference(block, prices, i + 1, middle, end)

    // One pass here stands for two passes of the plain loop.
    prove one_at_a_time.after(i + 1).ids == if first { ids + [block.first_id + i] } else { ids }
    if first | second {
      if first { ids.push(block.first_id + i) }
      if second { ids.push(block.first_id + i + 1) }
    }

    start = end
    i += 2
  }

  proof if i < costs.size {
    price_is_difference(block, prices, i, start, totals[bounds[i + 1]])
  }

  if i < costs.size and prices.is_below(costs[i], totals[bounds[i + 1]] - start) {
    ids.push(block.first_id + i)
  }

  ids
}

// Item n of the result is the total price of the first n flights.
fn running_totals(flights: FlightList, by_flight: [Ticks]) -> List<Int> {
  proved require by_flight.size == flights.flight_count and flights.size() <= blocks.max_flights

  claim result.size == flights.size() + 1
  claim every n, total in result {
    total == price_of(by_flight, flights.items()[..n]) and total.abs() <= n * ticks.max_ticks
  }

  var totals = List.filled(flights.size() + 1, 0), total = 0, done: Size = 0

  // Most of a screen's time is spent here, so the usual width goes eight flights at a step.
  if flights.numbers is :narrow(numbers) {
    while done + 8 <= numbers.size {
      invariant total == totals[done] and totals.size == flights.size() + 1

      for k in 0..8 {
        invariant total == totals[done + k] and totals.size == flights.size() + 1
        invariant every n in 0..=done + k {
          totals[n] == price_of(by_flight, flights.items()[..n])
            and totals[n].abs() <= n * ticks.max_ticks
        }

        total += by_flight[numbers[done + k]]
        totals[done + k + 1] = total
      }

      done += 8
    }
  }

  for at in done..flights.size() {
    invariant total == totals[at] and totals.size == flights.size() + 1
    invariant every n in 0..=at {
      totals[n] == price_of(by_flight, flights.items()[..n])
        and totals[n].abs() <= n * ticks.max_ticks
    }

    total += by_flight[flights.at(at)]
    totals[at + 1] = total
  }

  totals
}

proof fn price_is_difference(block: Block, prices: Prices, i: Int, start: Int, end: Int) {
  require 0 <= i < block.costs.size
  require start == price_of(prices.by_flight, block.flights.items()[..block.bounds[i]])
  require end == price_of(prices.by_flight, block.flights.items()[..block.bounds[i + 1]])

  claim is_kept(block, prices, i) == prices.exceeds(end - start, block.costs[i])
}
