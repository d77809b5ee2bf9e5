// Times a pool of random pairings. Its arguments are the number of pairings and of flights.
import pairings { Flight, Pool }
import random

const rounds = 10

fn main() -> u8 {
  [pairings_text, flights_text] = Env.args() else return usage()
  pairing_count = pairings_text.to_int() else return usage()
  flight_count = flights_text.to_int() else return usage()
  if pairing_count < 0 or not (1 <= flight_count <= 0xffff_ffff) { return usage() }

  var rng = random.new(1)
  start = Clock.monotonic()
  pool = random_pool(edit rng, pairing_count, u32(flight_count))
  Console.print("added {pool.size.with_commas()} pairings in {(Clock.monotonic() - start).ms()} ms")
  Console.print("{pool.storage_bytes().with_commas()} bytes, largest gap {pool.largest_gap}")

  for _ in 0..rounds {
    duals = List.filled_by(flight_count, _ => 1000.0 * rng.float())
    before = Clock.monotonic()
    found = pool.screen(duals).ids.size
    Console.print("{found.with_commas()} ids in {(Clock.monotonic() - before).ms()} ms")
  }

  0
}

// Each pairing has 2 to 14 flights, and costs about 1,000 for each.
fn random_pool(edit rng: random.Rng, pairing_count: Int, flight_count: u32) -> Pool {
  var pool = Pool.new(flight_count), flights = List<Flight>()
  for _ in 0..pairing_count {
    flights.clear()
    for _ in 0..2 + rng.below(13) { flights.push(u32(rng.below(Int(flight_count)))) }
    _ = pool.add(F64(flights.size) * (800.0 + 400.0 * rng.float()), flights)
  }

  pool
}

fn usage() -> u8 {
  Log.line("usage: bench PAIRINGS FLIGHTS")
  2
}
