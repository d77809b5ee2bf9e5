// Runs a solver's rounds on full-size segments and real threads, where most pairings are far from
// passing. It compares each screen, and each pairing that it reads back, with a plain copy.
import pairings { Flight, Pool }
import random

const flight_count = 20_000

data Pairing { stored: F64, flights: List<Flight> }

fn main() -> u8 {
  // The second pool has one length, so that a run has all 65,536 ranks and the longest tiles.
  for (shortest, longest, count) in [(0, 14, 300_000), (64, 64, 50_000), (60, 70, 50_000)] {
    var rng = random.new(2), pool = Pool.new(flight_count), plain = List<Pairing>()
    for outlier in [0.0, 5000.0, 1e6, -1e6] {
      for _ in 0..count / 2 {
        flights = List.filled_by(rng.between(shortest, longest), _ => u32(rng.below(flight_count)))
        cost = F64(flights.size) * (500.0 + 700.0 * rng.float())
        stored = pool.stored_cost(pool.add(cost, flights)) else panic("the pairing was just added")
        plain.push(Pairing { stored, flights })
      }

      // These are whole eighths, so that the plain loop's sums are exact.
      var duals = List.filled_by(flight_count, _ => F64(rng.below(8800) - 400) / 8.0)
      duals[7] = outlier
      if pool.screen(duals).ids != plain_screen(plain, duals) {
        return complain("the ids differ from the plain loop's")
      }
    }

    for id, pairing in plain {
      if pool.flights(id) != pairing.flights or pool.stored_cost(id) != pairing.stored {
        return complain("pairing {id} has changed")
      }
    }
  }

  0
}

fn plain_screen(plain: [Pairing], duals: [F64]) -> List<Int> {
  var ids = List<Int>()
  for id, pairing in plain {
    if pairing.stored < pairing.flights.sum(flight => duals[flight]) { ids.push(id) }
  }

  ids
}

fn complain(problem: Str) -> u8 {
  Log.line("{problem}")
  1
}
