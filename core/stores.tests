import random
import sim
import ./costs
import ./prices as duals

// The plain loop, which reads back and prices one pairing at a time.
fn Store.plain_screen(self, prices: Prices) -> List<Int> {
  var positions = List<Int>()
  for position in 0..@archive.size() + @batch.size() {
    total = @copy_flights(position).sum(flight => prices.by_flight[flight])
    if prices.is_below(@cost(position), total) { positions.push(position) }
  }

  positions
}

test "a store agrees with the plain loop as it grows, whatever its segments' size" (
  seed: Int,
  bits: archives.Bits,
  longest: u8,
) {
  var rng = random.new(seed), store = Store<u16>.new(bits / 2), added = List<(u16, List<u32>)>()
  for _ in 0..4 {
    for _ in 0..rng.below(200) {
      flights = List.filled_by(
        rng.between(longest % 5, longest % 5 + longest / 64),
        _ => u32(rng.below(20)),
      )
      cost = costs.round_down(F64(flights.size) * 1200.0 * rng.float())
      store.add(cost, flights)
      added.push((cost.bits(), flights))
    }

    prices = duals.round_up(List.filled_by(20, _ => 1100.0 * rng.float() - 50.0))
    expect store.screen(prices, BitSet.new()) == store.plain_screen(prices)
  }

  for position, pairing in added {
    expect (store.cost(position).bits(), store.copy_flights(position)) == pairing
  }
}

test "a large store makes room for its next batch at once, unless its last was far the longest" {
  var store = Store<u16>.new(8)
  for _ in 0..17 << 8 { store.add(costs.round_down(1.0), [1, 2, 3]) }
  store.add(costs.round_down(1.0), [1, 2, 3])
  expect sim.bytes_allocated(() => {
    for _ in 2..1 << 8 { store.add(costs.round_down(1.0), [1, 2, 3]) }
  }) == 0

  long = List.filled(1000, u32(1))
  for _ in 0..=1 << 8 { store.add(costs.round_down(1.0), long) }
  expect store.batch.size() == 0
  expect sim.bytes_allocated(() => store.add(costs.round_down(1.0), long)) < 10_000
}
