// Screens one block against a round's prices.
import half { F16Pair }
import hint
import ./blocks { Block }
import ./flight_lists { FlightList }
import ./prices { Prices }
import ./ticks { Ticks }

// Returns the ids of the pairings whose stored cost is below the total price of their flights.
pub fn one_at_a_time(block: Block, prices: Prices) -> List<Int> {
  require prices.by_flight.size == block.flights.flight_count

  var ids = List<Int>()
  for i in 0..block.costs.size {
    var total = 0
    for at in Int(block.bounds[i])..Int(block.bounds[i + 1]) {
      invariant total.abs() <= at * (1 << 46)

      total += prices.by_flight[block.flights.at(at)]
    }

    if prices.is_below(block.costs[i], total) { ids.push(block.first_id + i) }
  }

  ids
}

// Pairings differ in length, so the plain loop mispredicts a branch for most of them. This version
// first totals the prices along the block's whole flight list, and a pairing's price is then the
// difference of two totals. It takes the costs a pair at a time.
pub fn two_at_a_time(block: Block, prices: Prices) -> List<Int> {
  require prices.by_flight.size == block.flights.flight_count

  tested claim same as one_at_a_time

  block.prefetch()
  totals = running_totals(block.flights, prices.by_flight)
  costs = block.costs[..]
  bounds = block.bounds[..costs.size + 1]

  var ids = List<Int>(), i: Size = 0, start = 0
  while i + 2 <= costs.size {
    middle = totals[bounds[i + 1]]
    end = totals[bounds[i + 2]]
    (first, second) = prices.are_below(F16Pair.load(costs, i), middle - start, end - middle)
    if first | second {
      hint.cold_path()
      if first { ids.push(block.first_id + i) }
      if second { ids.push(block.first_id + i + 1) }
    }

    start = end
    i += 2
  }

  if i < costs.size and prices.is_below(costs[i], totals[bounds[i + 1]] - start) {
    ids.push(block.first_id + i)
  }

  ids
}

// Item n of the result is the total price of the first n flights.
fn running_totals(flights: FlightList, by_flight: [Ticks]) -> List<Int> {
  var totals = List.filled(flights.size() + 1, 0), total = 0, done: Size = 0

  // Most of a screen's time is spent here, so the usual width goes eight flights at a step.
  if flights.numbers is :narrow(numbers) {
    while done + 8 <= numbers.size {
      for k in 0..8 {
        total += by_flight[numbers[done + k]]
        totals[done + k + 1] = total
      }

      done += 8
    }
  }

  for at in done..flights.size() {
    total += by_flight[flights.at(at)]
    totals[at + 1] = total
  }

  totals
}
