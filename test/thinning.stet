// Times screens of pools that have had removals, beside copies that had none.
import pairings { Flight, Id, Pool }
import random
import ./checks { Fault, check }
import ./timing { add_ordinary, duals_between, fill, flight_count, ordinary_duals }

fn main() {
  late_in_a_solve()
  returning_most_ids()
  just_short_of_a_segment()
  leaving_the_penalties()
}

fn late_in_a_solve() {
  duals = duals_between(200.0, 1400.0)
  late = late_pool(1_000_000, duals)
  take_300("a million", late, duals)
  compare("a canceled flight", late, duals, (edit pool) => pool.remove_by_flights([0]))
  compare("a small purge", late, duals, (edit pool) => pool.purge(duals, 900.0))
  tenth = List.filled_by(100_000, i => 10 * i)
  compare("every tenth id", late, duals, (edit pool) => pool.remove_ids(tenth))

  cents = duals.map(dual => 100.0 * dual)
  take_300("a pool in cents", late_pool(1_000_000, cents, unit: 100.0), cents)
  take_300("a wider spread", late_pool(1_000_000, duals, spread: 0.4), duals)
  take_300("ten million", late_pool(10_000_000, duals), duals)
}

// Only the second removal compacts the pool. Neither takes a pairing that the screen returns.
fn returning_most_ids() {
  var full = Pool.new(flight_count), rng = random.new(1), dear = List<Id>()
  for id in 0..1_200_000 {
    if id % 8 == 0 {
      dear.push(full.add(60_000.0, [0; 8]))
    } else {
      add_ordinary(edit full, edit rng)
    }
  }

  duals = duals_between(1000.0, 3000.0)
  for count in [300, dear.size] {
    compare("{count} dear ids", full, duals, (edit pool) => pool.remove_ids(dear[..count]))
  }
}

// This pool is whole segments, and what is left of it is one pairing short of that.
fn just_short_of_a_segment() {
  var full = Pool.new(flight_count)
  fill(edit full, 19 << 16)

  ids = List.filled_by((3 << 16) + 1, i => 6 * i)
  duals = duals_between(-50.0, 850.0)
  compare("a compaction", full, duals, (edit pool) => pool.remove_ids(ids))
}

// The penalties go from a tenth of the pool to a third.
fn leaving_the_penalties() {
  var full = Pool.with_cost_unit(flight_count, 1e9 / 60_000.0), rng = random.new(1)
  for id in 0..3_500_000 {
    if id % 10 == 0 { _ = full.add(1e9, [0]) } else { add_ordinary(edit full, edit rng) }
  }

  ids = List.filled_by(full.size, id => id).filter(id => id % 10 > 2)
  duals = ordinary_duals()
  compare("most of the ordinary pairings", full, duals, (edit pool) => pool.remove_ids(ids))
}

// Late in a solve, most pairings cost only a little more than their flights' duals.
fn late_pool(size: Int, duals: [F64], unit: F64 = 1.0, spread: F64 = 0.08) -> Pool {
  var pool = Pool.with_cost_unit(flight_count, unit), rng = random.new(1)
  for _ in 0..size {
    flights = List.filled_by(rng.between(4, 16), _ => Flight(rng.below(flight_count)))
    _ = pool.add(flights.sum(flight => duals[flight]) * (0.9998 + spread * rng.float()), flights)
  }

  pool
}

fn take_300(name: Str, full: Pool, duals: [F64]) {
  found = full.screen(duals).ids
  ids = List.filled_by(300, i => found[i * found.size / 300])
  compare("300 ids of {name}", full, duals, (edit pool) => pool.remove_ids(ids))
}

fn compare<E>(name: Str, full: Pool, duals: [F64], remove: fn(edit Pool) -> List<Id> fails E) {
  var thinned = copy full
  removed = Set.of(remove(edit thinned))
  wanted = full.screen(duals).ids.filter(id => not removed.has(id))
  check(removed.size > 0 and thinned.screen(duals).ids == wanted, "after {name}, the ids are wrong")

  // Other scripts run beside this one and take its cores, so one slow reading proves nothing.
  var readings = List<Text>()
  for _ in 0..5 {
    (before, after) = timing.time_screens(full, thinned, duals, 61)
    ratio = after.median / before.median
    if ratio <= 1.2 { return }
    readings.push(ratio.to_fixed(2))
  }

  fail Fault { problem: "after {name}, a screen takes {readings.join(", ")} times as long" }
}
