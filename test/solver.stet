// Runs a solver's rounds on full-size segments and real threads, where most pairings are far from
// passing. It compares each screen, and each pairing that it reads back, with a plain copy.
import pairings { Pool }
import random
import ./checks { check }
import ./plain_pools { PlainPool }

const flight_count = 20_000

fn main() {
  // The second pool has one length, so that a run has all 65,536 ranks and the longest tiles.
  for (shortest, longest, count) in [(0, 14, 300_000), (64, 64, 50_000), (60, 70, 50_000)] {
    var rng = random.new(2), pool = Pool.new(flight_count), plain = PlainPool {}
    for outlier in [0.0, 5000.0, 1e6, -1e6] {
      for _ in 0..count / 2 {
        flights = List.filled_by(rng.between(shortest, longest), _ => u32(rng.below(flight_count)))
        cost = F64(flights.size) * (500.0 + 700.0 * rng.float())
        plain_pools.add_to_both(edit pool, edit plain, cost, flights)
      }

      // These are whole eighths, so that the plain loop's sums are exact.
      var duals = List.filled_by(flight_count, _ => F64(rng.below(8800) - 400) / 8.0)
      duals[7] = outlier
      check(pool.screen(duals).ids == plain.screen(duals), "the ids differ from the plain loop's")
    }

    plain_pools.check_read_back(pool, plain)
  }
}
