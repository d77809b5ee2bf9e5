// Draws the benchmark's pairings and duals, and times screens, for the scripts beside it.
import pairings { Flight, Pool }
import random
import ./checks { check }

pub const flight_count = 20_000

// Adds one of the benchmark's pairings.
pub fn add_ordinary(edit pool: Pool, edit rng: random.Rng, divisor: F64 = 1.0) {
  flights = List.filled_by(rng.between(2, 14), _ => Flight(rng.below(flight_count)))
  _ = pool.add(F64(flights.size) * (800.0 + 400.0 * rng.float()) / divisor, flights)
}

// Adds the ordinary pairings that a seed of 1 gives.
pub fn fill(edit pool: Pool, count: Int, divisor: F64 = 1.0) {
  var rng = random.new(1)
  for _ in 0..count { add_ordinary(edit pool, edit rng, divisor) }
}

pub fn duals_between(low: F64, high: F64) -> List<F64> {
  var rng = random.new(2)
  List.filled_by(flight_count, _ => low + (high - low) * rng.float())
}

pub fn ordinary_duals() -> List<F64> { duals_between(-50.0, 1050.0) }

// How many seconds a pool's screens took.
pub data Times { quickest: F64, median: F64 }

// Screens two pools in turn, so that a busy machine slows both alike.
pub fn time_screens(first: Pool, second: Pool, duals: [F64], count: Int) -> (Times, Times) {
  turns = List.filled_by(count, _ => (time_screen(first, duals), time_screen(second, duals)))
  (Times.of(turns.map(turn => turn.0)), Times.of(turns.map(turn => turn.1)))
}

fn Times.of(seconds: [F64]) -> Times {
  rising = seconds.sorted_by(time => time)
  Times { quickest: rising[0], median: rising[rising.size / 2] }
}

fn time_screen(pool: Pool, duals: [F64]) -> F64 {
  start = Clock.monotonic()
  check(0 < pool.screen(duals).ids.size <= pool.size, "a screen returned no ids, or extra ones")
  (Clock.monotonic() - start).float_seconds()
}
