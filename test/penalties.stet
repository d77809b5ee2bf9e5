// Times screens of pools that have some pairings with extreme costs, beside pools that never did.
import pairings { Flight, Id, Pool }
import random
import ./checks { check }

const flight_count = 20_000

fn main() {
  for (size, penalty) in [(1_000_000, 1e9), (10_000_000, 1e10)] {
    one_for_each_flight(size, penalty)
  }

  for penalty in [1e12, -1e12] { just_one(penalty) }
  scaled_by_hand()
}

fn one_for_each_flight(size: Int, penalty: F64) {
  var plain = Pool.with_cost_unit(flight_count, penalty / 60_000.0), pool = copy plain
  penalties = List.filled_by(flight_count, flight => pool.add(penalty, [Flight(flight)]))
  var rng = random.new(1)
  for _ in 0..size { add_to_both(edit plain, edit pool, edit rng) }

  ids = plain.screen(duals()).ids.map(id => flight_count + id)
  compare("penalties of {penalty}", plain, pool, duals(), ids)
  _ = pool.remove_ids(penalties)
  compare("removed penalties of {penalty}", plain, pool, duals(), ids)
}

fn just_one(penalty: F64) {
  var plain = Pool.with_cost_unit(flight_count, 1e12 / 60_000.0), pool = copy plain
  first = pool.add(penalty, [0])
  var rng = random.new(1)
  for _ in 0..1_000_000 { add_to_both(edit plain, edit pool, edit rng) }

  var ids = plain.screen(duals()).ids.map(id => 1 + id)
  if penalty < 0.0 { ids.insert(0, first) }
  compare("one penalty of {penalty}", plain, pool, duals(), ids)
}

fn scaled_by_hand() {
  var plain = Pool.new(flight_count), pool = copy plain, rng = random.new(1)
  for count in 0..1_000_000 {
    if count % 10 == 0 { _ = pool.add(60_000.0, [Flight(count / 10 % flight_count)]) }
    add_to_both(edit plain, edit pool, edit rng, divisor: 1000.0)
  }

  scaled = duals().map(dual => dual / 1000.0)
  ids = plain.screen(scaled).ids.map(id => id / 10 + 1 + id)
  compare("a penalty before each ten", plain, pool, scaled, ids)
}

// These are the benchmark's pairings and duals.
fn add_to_both(edit plain: Pool, edit pool: Pool, edit rng: random.Rng, divisor: F64 = 1.0) {
  flights = List.filled_by(rng.between(2, 14), _ => Flight(rng.below(flight_count)))
  cost = F64(flights.size) * (800.0 + 400.0 * rng.float()) / divisor
  _ = plain.add(cost, flights)
  _ = pool.add(cost, flights)
}

fn duals() -> List<F64> {
  var rng = random.new(2)
  List.filled_by(flight_count, _ => 1100.0 * rng.float() - 50.0)
}

// Other scripts run beside this one and take its cores, so it goes by each pool's quickest screen.
fn compare(name: Str, plain: Pool, pool: Pool, round: [F64], ids: [Id]) {
  check(pool.screen(round).ids == ids, "with {name}, the ids are wrong")

  var without = 1h, with_them = 1h
  for _ in 0..200 {
    without = min(without, time(plain, round))
    with_them = min(with_them, time(pool, round))
  }

  check(with_them <= 2 * without, "with {name}, a screen takes {with_them} in place of {without}")
}

fn time(pool: Pool, round: [F64]) -> Duration {
  start = Clock.monotonic()
  check(not pool.screen(round).ids.is_empty(), "a screen returned nothing")
  Clock.monotonic() - start
}
