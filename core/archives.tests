import bitset { BitSet }
import random
import ./prices as duals
import ./costs

const bits = 9

// A round's duals are from `low` to `low + spread`, times `size`, apart from one outlier.
data Market {
  size: F64 = 1000.0,
  low: F64 = 0.0,
  spread: F64 = 1.0,
  outlier: F64? = none,
  // Duals are round numbers, or a hair more, so that a pairing can meet its need with none to
  // spare.
  is_round: Bool = false,
  shortest: Int = 0,
  longest: Int = 4,
}

fn Market.duals(self, edit rng: random.Rng) -> List<F64> {
  var all = List.filled_by(50, _ => @size * (@low + @spread * rng.float()))
  if @is_round {
    all = all.map(dual => 64.0 * (dual / 64.0).floor() + 1e-6 * F64(rng.below(2)))
  }

  if @outlier is some(dual) { all[0] = dual }
  all
}

// A third of the costs tie with their flights' duals, or only just miss them.
fn Market.batch<W: Width>(self, edit rng: random.Rng, near: [F64]) -> Batch<W> {
  var batch = Batch<W>.new()
  for _ in 0..1 << bits {
    flights = List.filled_by(rng.between(@shortest, @longest), _ => u32(rng.below(near.size)))
    cost = if rng.below(3) == 0 {
      flights.sum(flight => near[flight]) * (1.0 + 0.001 * rng.float())
    } else {
      F64(flights.size) * @size * (@low + @spread * (0.5 + 0.7 * rng.float()))
    }

    batch.add(costs.round_down(cost), flights)
  }

  batch
}

// A batch prices every flight of every pairing, so it is the plain version of a segment.
fn expect_agreement<W: Width>(market: Market, seed: Int) {
  var rng = random.new(seed), archive = Archive<W>.new(bits)
  near = market.duals(edit rng)
  both = List.filled_by(2, _ => market.batch<W>(edit rng, near))
  for batch in both { archive.add(batch) }

  // Nothing is removed from the first segment.
  removed = BitSet.of(List.filled_by(100, _ => Size((1 << bits) + rng.below(1 << bits))))
  for round in [near, market.duals(edit rng)] {
    prices = duals.round_up(round)
    sieve = archive.sieve(prices)
    for k, batch in both {
      in_segment = RemovedSlots { removed, first_position: k << bits }
      expect archive.screen(k, sieve, in_segment) == batch.screen(prices, in_segment)
    }
  }

  for position in 0..archive.size() {
    (batch, slot) = (both[position >> bits], Slot(position % (1 << bits)))
    expect archive.cost(position).bits() == batch.cost(slot).bits()
    expect archive.copy_flights(position) == batch.copy_flights(slot)
  }
}

test "a segment agrees with its batch, in every kind of market" {
  market = each(
    Market {},
    Market { shortest: 14, longest: 14 },
    Market { shortest: 64, longest: 65, size: 10.0 },
    Market { longest: 60 },
    Market { is_round: true, shortest: 3, longest: 5 },
    Market { low: -0.5 },
    Market { low: -2.0 },
    Market { low: 1.0, spread: 0.0 },
    Market { size: 0.0 },
    Market { size: 1e-7 },
    Market { size: 1e5, low: -0.5 },
    Market { outlier: each(3000.0, 1e6, 1e12, 1e300, -1e6, -1e300) },
  )

  expect_agreement<u16>(market, 1)
}

test "a segment of four-byte flights agrees with its batch" { expect_agreement<u32>(Market {}, 1) }

test "a segment agrees with its batch, in generated markets" (
  seed: Int,
  size: i8,
  low: i8,
  outlier: i8?,
  shortest: u8,
) {
  market = Market {
    size: F64(1).ldexp(Int(size) / 4),
    low: F64(low) / 64.0,
    outlier: outlier.map(power => F64(power).ldexp(Int(power).abs() / 3)),
    shortest: shortest % 8,
    longest: shortest % 8 + 2,
  }

  expect_agreement<u16>(market, seed)
}
