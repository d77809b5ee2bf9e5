// Screens one block against a round's prices.
import ./blocks { Block }
import ./prices { Prices }

// Returns the ids of the pairings whose stored cost is below the total price of their flights.
pub fn one_at_a_time(block: Block, prices: Prices) -> List<Int> {
  require prices.by_flight.size == block.flights.flight_count

  var ids = List<Int>()
  for i in 0..block.costs.size {
    var total = 0
    for at in Int(block.bounds[i])..Int(block.bounds[i + 1]) {
      invariant total.abs() <= at * (1 << 46)

      total += prices.by_flight[block.flights.at(at)]
    }

    if prices.is_below(block.costs[i], total) { ids.push(block.first_id + i) }
  }

  ids
}
