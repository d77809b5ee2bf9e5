// Times screens of pools that have some pairings with extreme costs, beside pools that never did.
import pairings { Flight, Id, Pool }
import random
import ./checks { check }
import ./timing { add_ordinary, fill, flight_count, ordinary_duals }

fn main() {
  for (size, penalty) in [(1_000_000, 1e9), (10_000_000, 1e10)] {
    one_for_each_flight(size, penalty)
  }

  for penalty in [1e12, -1e12] { just_one(penalty) }
  scaled_by_hand()
}

fn one_for_each_flight(size: Int, penalty: F64) {
  var plain = Pool.with_cost_unit(flight_count, penalty / 60_000.0), pool = copy plain
  penalties = List.filled_by(flight_count, flight => pool.add(penalty, [Flight(flight)]))
  fill(edit plain, size)
  fill(edit pool, size)

  ids = plain.screen(ordinary_duals()).ids.map(id => flight_count + id)
  compare("penalties of {penalty}", plain, pool, ordinary_duals(), ids)
  _ = pool.remove_ids(penalties)
  compare("removed penalties of {penalty}", plain, pool, ordinary_duals(), ids)
}

fn just_one(penalty: F64) {
  var plain = Pool.with_cost_unit(flight_count, 1e12 / 60_000.0), pool = copy plain
  first = pool.add(penalty, [0])
  fill(edit plain, 1_000_000)
  fill(edit pool, 1_000_000)

  var ids = plain.screen(ordinary_duals()).ids.map(id => 1 + id)
  if penalty < 0.0 { ids.insert(0, first) }
  compare("one penalty of {penalty}", plain, pool, ordinary_duals(), ids)
}

fn scaled_by_hand() {
  var plain = Pool.new(flight_count), pool = copy plain, rng = random.new(1)
  fill(edit plain, 1_000_000, divisor: 1000.0)
  for count in 0..1_000_000 {
    if count % 10 == 0 { _ = pool.add(60_000.0, [Flight(count / 10 % flight_count)]) }
    add_ordinary(edit pool, edit rng, divisor: 1000.0)
  }

  scaled = ordinary_duals().map(dual => dual / 1000.0)
  ids = plain.screen(scaled).ids.map(id => id / 10 + 1 + id)
  compare("a penalty before each ten", plain, pool, scaled, ids)
}

// Other scripts run beside this one and take its cores, so it goes by each pool's quickest screen.
fn compare(name: Str, plain: Pool, pool: Pool, duals: [F64], ids: [Id]) {
  check(pool.screen(duals).ids == ids, "with {name}, the ids are wrong")

  (without, with_them) = timing.time_screens(plain, pool, duals, 200)
  ratio = with_them.quickest / without.quickest
  check(ratio <= 2.0, "with {name}, a screen takes {ratio.to_fixed(2)} times as long")
}
