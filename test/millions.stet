// Screens two million pairings on real threads, and compares the ids with those of a plain loop.
import pairings { Pool }
import random
import ./checks { check }

const pairing_count = 2_000_000

fn main() {
  for (flight_count, unit) in [(20_000, 1.0), (200_000, 1.0), (20_000, 100.0), (200_000, 2.5)] {
    var rng = random.new(1), expected = List<Int>()
    var pool = Pool.with_cost_unit(u32(flight_count), unit)

    // These are whole eighths of a unit, so that the plain loop's sums are exact.
    duals = List.filled_by(flight_count, _ => F64(rng.below(12_000) - 2000) / 8.0 * unit)
    for _ in 0..pairing_count {
      flights = List.filled_by(2 + rng.below(13), _ => u32(rng.below(flight_count)))
      total = flights.sum(flight => duals[flight])
      cost = total + (40.0 * rng.float() - 4.0) * unit
      id = pool.add(cost, flights)
      stored = pool.stored_cost(id) else panic("the pairing was just added")
      check(stored <= cost, "pairing {id} is stored above its cost")
      if stored < total { expected.push(id) }
    }

    check(pool.screen(duals).ids == expected, "the ids differ from the plain loop's")
  }
}
