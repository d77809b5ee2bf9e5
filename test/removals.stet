// Removes pairings in all three ways, on full-size segments and real threads, and compares each
// answer with a plain copy's.
import pairings { Pool }
import random
import ./checks { check }
import ./plain_pools { PlainPool }

fn main() {
  // The first two pools have a width of flight each, and the third has the longest pairings.
  loads = [(20_000, 0, 14, 150_000), (200_000, 0, 70, 50_000), (200_000, 65_500, 65_535, 30)]
  for (flight_count, shortest, longest, count) in loads {
    var rng = random.new(3), pool = Pool.new(u32(flight_count)), plain = PlainPool {}

    // The first margin removes too few pairings to compact the storage.
    for margin in [8000.0, 2000.0, 0.0] {
      for _ in 0..count {
        flights = List.filled_by(rng.between(shortest, longest), _ => u32(rng.below(flight_count)))
        plain_pools.add_to_both(edit pool, edit plain, 9000.0 * rng.float(), flights)
      }

      // These are whole eighths, so that the plain loop's sums are exact.
      duals = List.filled_by(flight_count, _ => F64(rng.between(-1000, 1000)) / 8.0)
      ids = List.filled_by(count / 300 + 1, _ => rng.below(plain.by_id.size))
      flight = u32(rng.below(flight_count))
      chosen = Set.of(ids)
      check(
        pool.remove_ids(ids) == plain.remove((id, _) => chosen.has(id))
          and pool.remove_by_flights([flight])
            == plain.remove((_, pairing) => pairing.flights.has(flight))
          and pool.purge(duals, margin)
            == plain.remove((_, pairing) => pairing.reduced_cost(duals) > margin),
        "a removal's ids differ from the plain loop's",
      )

      check(
        pool.screen(duals).ids == plain.screen(duals),
        "a screen's ids differ from the plain loop's",
      )
    }

    plain_pools.check_read_back(pool, plain)
  }
}
