import random
import ./costs
import ./prices as duals

data Kept { cost: u16, flights: List<u32> }

fn expect_agreement(ledger: Ledger, plain: [Kept?], prices: Prices) {
  var ids = List<Int>(), size = 0, total_flights = 0
  for id, entry in plain {
    expect ledger.cost(id).map(cost => cost.bits()) == entry?.cost
    expect ledger.copy_flights(id) == entry?.flights
    kept = entry else continue
    (size, total_flights) = (size + 1, total_flights + kept.flights.size)
    total = kept.flights.sum(flight => prices.by_flight[flight])
    if prices.is_below(F16.from_bits(kept.cost), total) { ids.push(id) }
  }

  expect ledger.screen(prices) == ids
  expect (ledger.next_id(), ledger.size, ledger.total_flights) == (plain.size, size, total_flights)
}

test "a ledger agrees with a plain list through adds and removals, whatever its segments' size" (
  seed: Int,
  bits: archives.Bits,
) {
  var rng = random.new(seed), ledger = Ledger.new(20, bits / 2), plain = List<Kept?>()
  for _ in 0..5 {
    for _ in 0..rng.below(200) {
      flights = List.filled_by(rng.below(4), _ => u32(rng.below(20)))
      cost = costs.round_down(F64(flights.size) * 1200.0 * rng.float())
      ledger.add(cost, flights)
      plain.push(Kept { cost: cost.bits(), flights })
    }

    // Only the large shares compact the storage.
    share = [0.01, 0.05, 0.1, 0.5, 0.99, 1.0][rng.below(6)]
    var ids = List<Int>()
    for id, edit entry in plain {
      if entry is not none and rng.float() < share {
        ids.push(id)
        entry = none
      }
    }

    ledger.remove(ids)
    prices = duals.round_up(List.filled_by(20, _ => 1100.0 * rng.float() - 50.0))
    expect_agreement(ledger, plain, prices)
  }
}

test "a compaction gives up whole segments, until too few pairings are left for one" {
  var ledger = Ledger.new(1, segment_bits: 3)
  for _ in 0..83 { ledger.add(costs.round_down(1.0), [0; 8]) }

  // The first of these takes two from the batch, which keeps its three positions.
  for (from, to, positions) in [(60, 82, 67), (0, 13, 51), (13, 55, 6)] {
    ledger.remove(List.filled_by(to - from, i => from + i))
    expect (ledger.waste, ledger.numbering.size()) == (0, positions)
  }
}
