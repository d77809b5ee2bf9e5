// Fills pools with no removal, and measures the process's resident memory.
import pairings { Flight, Pool }
import random
import ./resident { megabyte }

// Some pools, each with `size` pairings of `shortest` to `longest` flights.
data Load { pool_count: Int, size: Int, shortest: Int, longest: Int, flight_count: Int = 20_000 }

fn main() {
  check(Load { pool_count: 1, size: 65_535, shortest: 0, longest: 500 }, 45 * megabyte)
  check(Load { pool_count: 5000, size: 1000, shortest: 2, longest: 14 }, 180 * megabyte)
  check(Load { pool_count: 200, size: 30_000, shortest: 2, longest: 14 }, 180 * megabyte)
  check(Load { pool_count: 1, size: 65_535, shortest: 0, longest: 8000 }, 630 * megabyte)
}

fn check(load: Load, limit: Int) {
  pools = filled(load)
  resident.check_below(limit, "{load}")
  require_all_held(pools, load)
}

// This also keeps the pools alive until they have been measured.
fn require_all_held(pools: [Pool], load: Load) {
  if pools.any(pool => pool.size != load.size) { panic("a pool lost a pairing") }
}

// It fills the pools in turn, ten pairings at a time.
fn filled(load: Load) -> List<Pool> {
  var rng = random.new(1)
  flights = List.filled_by(load.longest, _ => Flight(rng.below(load.flight_count)))
  var pools = List.filled_by(load.pool_count, _ => Pool.new(u32(load.flight_count)))
  for done in 0..load.size by 10 {
    for edit pool in pools {
      for _ in done..min(done + 10, load.size) {
        length = rng.between(load.shortest, load.longest)
        _ = pool.add(F64(length) * (800.0 + 400.0 * rng.float()), flights[..length])
      }
    }
  }

  pools
}
