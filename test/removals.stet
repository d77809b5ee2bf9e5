// Removes pairings in all three ways, on full-size segments and real threads, and compares each
// answer with a plain copy's.
import pairings { Flight, Pool }
import random

data Pairing { stored: F64, flights: List<Flight> }

fn main() -> u8 {
  // The first two pools have a width of flight each, and the third has the longest pairings.
  loads = [(20_000, 0, 14, 150_000), (200_000, 0, 70, 50_000), (200_000, 65_500, 65_535, 30)]
  for (flight_count, shortest, longest, count) in loads {
    var rng = random.new(3), pool = Pool.new(u32(flight_count)), plain = List<Pairing?>()

    // The first margin removes too few pairings to compact the storage.
    for margin in [8000.0, 2000.0, 0.0] {
      for _ in 0..count {
        flights = List.filled_by(rng.between(shortest, longest), _ => u32(rng.below(flight_count)))
        id = pool.add(9000.0 * rng.float(), flights)
        plain.push(Pairing {
          stored: pool.stored_cost(id) else panic("it was just added"),
          flights,
        })
      }

      // These are whole eighths, so that the plain loop's sums are exact.
      duals = List.filled_by(flight_count, _ => F64(rng.between(-1000, 1000)) / 8.0)
      ids = List.filled_by(count / 300 + 1, _ => rng.below(plain.size))
      flight = u32(rng.below(flight_count))
      chosen = Set.of(ids)
      if pool.remove_ids(ids) != remove(edit plain, (id, _) => chosen.has(id))
          or pool.remove_by_flights([flight])
            != remove(edit plain, (_, pairing) => pairing.flights.has(flight))
          or pool.purge(duals, margin)
            != remove(edit plain, (_, pairing) => pairing.reduced_cost(duals) > margin) {
        return complain("a removal's ids differ from the plain loop's")
      }

      if pool.screen(duals).ids != find(plain, (_, pairing) => pairing.reduced_cost(duals) < 0.0) {
        return complain("a screen's ids differ from the plain loop's")
      }
    }

    for id, entry in plain {
      if pool.flights(id) != entry?.flights or pool.stored_cost(id) != entry?.stored {
        return complain("pairing {id} reads back wrongly")
      }
    }
  }

  0
}

fn Pairing.reduced_cost(self, duals: [F64]) -> F64 {
  @stored - @flights.sum(flight => duals[flight])
}

fn find(plain: [Pairing?], is_wanted: fn(Int, Pairing) -> Bool) -> List<Int> {
  var ids = List<Int>()
  for id, entry in plain {
    if entry is some(pairing) and is_wanted(id, pairing) { ids.push(id) }
  }

  ids
}

fn remove(edit plain: List<Pairing?>, is_removed: fn(Int, Pairing) -> Bool) -> List<Int> {
  ids = find(plain, is_removed)
  for id in ids { plain[id] = none }
  ids
}

fn complain(problem: Str) -> u8 {
  Log.line("{problem}")
  1
}
