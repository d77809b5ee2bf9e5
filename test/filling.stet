// Fills pools with no removal, and measures the process's resident memory.
import pairings { Flight, Pool }
import random
import ./resident { megabyte }

// What a program holds besides its pools.
const program = 5 * megabyte

// Some pools, each with `size` pairings of `shortest` to `longest` flights.
data Load { pool_count: Int, size: Int, shortest: Int, longest: Int, flight_count: Int = 20_000 }

fn main() {
  check_load(Load { pool_count: 1, size: 65_535, shortest: 0, longest: 500 }, 45 * megabyte)
  check_load(Load { pool_count: 5000, size: 1000, shortest: 2, longest: 14 }, 180 * megabyte)
  check_load(Load { pool_count: 200, size: 30_000, shortest: 2, longest: 14 }, 180 * megabyte)
  check_load(Load { pool_count: 1, size: 65_535, shortest: 0, longest: 8000 }, 630 * megabyte)

  var rng = random.new(1)
  for _ in 0..20 { check_load(draw(edit rng)) }
}

// Any order of magnitude is as likely as another, from pools of one pairing to some of several
// segments. There are enough pools for the program's own memory not to matter.
fn draw(edit rng: random.Rng) -> Load {
  loop {
    (size, longest) = (up_to_power(18, edit rng), up_to_power(14, edit rng) - 1)
    shortest = [0, 0, longest / 2, longest][rng.below(4)]
    flight_count = [20_000, 70_000][rng.below(2)]
    bytes = 1000 + size * (20 + 2 * (shortest + longest))
    if bytes < 400 * megabyte {
      return Load { pool_count: 50 * megabyte / bytes + 1, size, shortest, longest, flight_count }
    }
  }
}

fn up_to_power(bits: Int, edit rng: random.Rng) -> Int { rng.between(1, 1 << rng.between(1, bits)) }

// What README.md says that one of the pools may hold.
fn bound(pool: Pool, load: Load) -> Int {
  reported = pool.storage_bytes()
  lengths = min(load.longest - load.shortest + 1, load.size) * load.size.ceil_div(65_536)
  reported * 5 / 4
    + min(reported, 10 * megabyte)
    + 3 * pool.size
    + 250 * lengths
    + 6 * load.longest
    + 1000
}

fn check_load(load: Load, limit: Int = Int.max_value()) {
  pools = filled(load)
  resident.check_below(min(limit, program + pools.sum(pool => bound(pool, load))), "{load}")

  // This keeps the pools alive until they have been measured.
  if pools.any(pool => pool.size != load.size) { panic("a pool lost a pairing") }
}

// It fills the pools in turn, ten pairings at a time.
fn filled(load: Load) -> List<Pool> {
  var rng = random.new(1)
  flights = List.filled_by(load.longest, _ => Flight(rng.below(load.flight_count)))
  var pools = List.filled_by(load.pool_count, _ => Pool.new(u32(load.flight_count)))
  for done in 0..load.size by 10 {
    for edit pool in pools {
      for _ in done..min(done + 10, load.size) {
        length = rng.between(load.shortest, load.longest)
        _ = pool.add(F64(length) * (800.0 + 400.0 * rng.float()), flights[..length])
      }
    }
  }

  pools
}
