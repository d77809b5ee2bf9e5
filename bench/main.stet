// Times a solver's run: it fills a pool, and then in each round screens it, reads back what the
// screen returned, and adds a thousandth as many pairings again. It then times each kind of
// removal, on what the one before has left.
//
// With `--unit`, the pool has that cost unit, and every amount is that many times larger.
//
// It prints a digest of every answer, so that two builds can be compared, and logs the times.
import pairings { Flight, Id, Pool }
import random

const rounds = 200
const timed_screens = 20

data Load { pairing_count: Size, flight_count: u32, longest: Int = 14, spike: F64? = none }

fn main() -> u8 {
  args = Env.args()
  has_unit = args.size >= 2 and args[0] == "--unit"
  unit = if has_unit { args[1].to_float() else F64.nan() } else { 1.0 }
  load = parse_load(args[if has_unit { 2 } else { 0 }..].map(arg => arg.to_int() else -1)) else {
    Log.line("usage: bench [--unit UNIT] PAIRINGS FLIGHTS [LONGEST_PAIRING [ONE_FLIGHT'S_DUAL]]")
    return 2
  }

  var rng = random.new(1), pool = Pool.with_cost_unit(load.flight_count, unit)
  start = Clock.monotonic()
  add_pairings(edit pool, edit rng, load.pairing_count, load.longest)
  filling = Clock.monotonic() - start

  var screening = 0s, reading = 0s, found = 0, digest: u64 = 0
  for _ in 0..rounds {
    duals = random_duals(edit rng, load, unit)
    before = Clock.monotonic()
    ids = pool.screen(duals).ids
    screened = Clock.monotonic()
    digest = read_back(pool, ids, digest)
    reading += Clock.monotonic() - screened
    screening += screened - before
    found += ids.size
    add_pairings(edit pool, edit rng, load.pairing_count / 1000, load.longest)
  }

  Console.print("{found} ids, digest {digest}")
  Console.print("{pool.storage_bytes()} bytes, largest gap {pool.largest_gap}")
  Log.line(
    "{(Clock.monotonic() - start).ms()} ms: fill {filling.ms()}, screen {screening.ms()}, read {reading.ms()}"
  )

  time_removals(edit pool, edit rng, load)
  0
}

fn time_removals(edit pool: Pool, edit rng: random.Rng, load: Load) {
  duals = random_duals(edit rng, load, pool.cost_unit())
  last_id = pool.next_id() - 1
  if last_id < 0 { return }

  ids = List.filled_by(300, _ => rng.between(0, last_id))
  time_removal("300 ids", edit pool, duals, (edit left) => left.remove_ids(ids))
  time_removal("one flight", edit pool, duals, (edit left) => left.remove_by_flights([0]))
  for margin in [9000.0, 6000.0, 3000.0, 1000.0].map(units => units * pool.cost_unit()) {
    time_removal("margin {margin}", edit pool, duals, (edit left) => left.purge(duals, margin))
  }
}

// It also times a screen of the pairings that are left.
fn time_removal<E>(
  name: Str,
  edit pool: Pool,
  duals: [F64],
  remove: fn(edit Pool) -> List<Id> fails E,
) {
  start = Clock.monotonic()
  removed = remove(edit pool)
  done = Clock.monotonic()
  var found = 0
  for _ in 0..timed_screens { found = pool.screen(duals).ids.size }
  screening = (Clock.monotonic() - done) / timed_screens
  Console.print("{name}: {removed.size} removed, {pool.size} left, {found} ids")
  Log.line("{name}: remove {done - start}, screen {screening}")
}

fn parse_load(numbers: [Int]) -> Load? {
  if not (2 <= numbers.size <= 4) or numbers.any(number => number < 0) { return none }
  load = Load {
    pairing_count: try Size.of(numbers[0]),
    flight_count: try u32.of(numbers[1]),
    longest: numbers.get(2) else 14,
    spike: numbers.get(3).map(dual => F64(dual)),
  }

  if load.flight_count >= 1 and 2 <= load.longest <= pairings.max_flights { load } else { none }
}

// Each pairing has from 2 to `longest` flights, and costs 800 to 1,200 units for each.
fn add_pairings(edit pool: Pool, edit rng: random.Rng, count: Int, longest: Int) {
  var flights = List<Flight>()
  for _ in 0..count {
    flights.clear()
    for _ in 0..rng.between(2, longest) { flights.push(u32(rng.below(Int(pool.flight_count)))) }
    _ = pool.add(F64(flights.size) * (800.0 + 400.0 * rng.float()) * pool.cost_unit(), flights)
  }
}

// Duals from -50 to 1,050 units let about 3 pairings in 1,000 through.
fn random_duals(edit rng: random.Rng, load: Load, unit: F64) -> List<F64> {
  var duals = List.filled_by(Int(load.flight_count), _ => 1100.0 * rng.float() - 50.0)
  if load.spike is some(dual) { duals[0] = dual }
  duals.map(dual => dual * unit)
}

fn read_back(pool: Pool, ids: [Int], start: u64) -> u64 {
  var digest = start
  for id in ids {
    flights = pool.flights(id) else panic("a screen only returns the pool's ids")
    cost = pool.stored_cost(id) else panic("a screen only returns the pool's ids")
    digest = digest *% 31 +% u64.wrap(id) +% cost.bits()
    for flight in flights { digest = digest *% 31 +% u64(flight) }
  }

  digest
}
