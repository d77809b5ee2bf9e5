// Screens one block against a round's prices.
import half { F16Pair }
import ./blocks { Block }
import ./flight_lists { FlightList }
import ./prices { Prices }
import ./ticks { Ticks }

// Returns the ids of the pairings whose stored cost is below the total price of their flights.
pub fn one_at_a_time(block: Block, prices: Prices) -> List<Int> {
  require prices.by_flight.size == block.flights.flight_count

  var ids = List<Int>()
  for i in 0..block.costs.size {
    var total = 0
    for at in Int(block.bounds[i])..Int(block.bounds[i + 1]) {
      invariant total.abs() <= at * (1 << 46)

      total += prices.by_flight[block.flights.at(at)]
    }

    if prices.is_below(block.costs[i], total) { ids.push(block.first_id + i) }
  }

  ids
}

// Pairings differ in length, so the plain loop mispredicts a branch for most of them. This version
// first totals the prices along the block's whole flight list, and a pairing's price is then the
// difference of two totals. It takes the costs a pair at a time.
pub fn two_at_a_time(block: Block, prices: Prices) -> List<Int> {
  require prices.by_flight.size == block.flights.flight_count

  tested claim same as one_at_a_time

  totals = running_totals(block.flights, prices.by_flight)
  var ids = List<Int>(), i: Size = 0, start = 0
  while i + 2 <= block.costs.size {
    pair = F16Pair.load(block.costs, i)
    middle = totals[block.bounds[i + 1]]
    end = totals[block.bounds[i + 2]]
    if prices.is_below(pair.first(), middle - start) { ids.push(block.first_id + i) }
    if prices.is_below(pair.second(), end - middle) { ids.push(block.first_id + i + 1) }
    start = end
    i += 2
  }

  if i < block.costs.size and prices.is_below(block.costs[i], totals[block.bounds[i + 1]] - start) {
    ids.push(block.first_id + i)
  }

  ids
}

// Item n of the result is the total price of the first n flights.
fn running_totals(flights: FlightList, by_flight: [Ticks]) -> List<Int> {
  var totals = List.filled(flights.size() + 1, 0), total = 0
  match flights.numbers {
    :narrow(numbers) => for at, flight in numbers {
      total += by_flight[flight]
      totals[at + 1] = total
    }
    :wide(numbers) => for at, flight in numbers {
      total += by_flight[flight]
      totals[at + 1] = total
    }
  }

  totals
}
