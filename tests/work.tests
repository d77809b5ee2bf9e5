// The work that a screen or a removal does, as measured by what it allocates.
import random
import sim
import ../core/widths
import ../pairings { Id, Pool, with_small_segments }

// Pairings that cost 1,000 times 2^power, or minus that. An ordinary flight costs about 1,000.
data Outliers {
  power: Int where -24 <= it <= 30,
  is_negative: Bool,
  length: Int where 0 <= it <= 70,
  are_fewer: Bool,
  place: Place,
  are_removed: Bool,
}

type Place = first | spread | last
type UnitPower = Int where 0 <= it <= 24

// Returns 8,192 ordinary pairings in small segments, with up to a ninth as many outliers.
fn pool_with(far: Outliers?, unit: F64) -> Pool {
  var pool = with_small_segments(Pool.with_cost_unit(100, unit), bits: 9)
  var rng = random.new(1), ids = List<Id>()
  for done in 0..=8192 {
    if far is some(each_one) {
      share = match each_one.place {
        :first => 8192
        :spread => done
        :last => done / 8192 * 8192
      }

      while ids.size < share / if each_one.are_fewer { 900 } else { 9 } {
        cost = (if each_one.is_negative { -1000.0 } else { 1000.0 }).ldexp(each_one.power)
        ids.push(pool.add(cost, List.filled_by(each_one.length, k => u32((ids.size + k) % 100))))
      }
    }

    if done == 8192 { break }
    flights = List.filled_by(rng.between(7, 8), _ => u32(rng.below(100)))
    _ = pool.add(F64(flights.size) * (800.0 + 400.0 * rng.float()), flights)
  }

  if far?.are_removed == true { _ = pool.remove_ids(ids) }
  pool
}

fn ordinary_duals() -> List<F64> {
  List.filled_by(100, flight => 11.0 * F64(flight * 37 % 100) - 50.0)
}

// A screen lists each pairing that it has to price in full. So what it allocates measures its work,
// whatever else the machine is doing. This leaves out the sieve's table, which any pool has.
fn screening_work(pool: Pool) -> (Int, Int) {
  duals = ordinary_duals()
  var count = 0
  bytes = sim.bytes_allocated(() => { count = pool.screen(duals).ids.size })
  (bytes - 2 * widths.max_narrow_count, count)
}

test "a tenth of the costs can be anything, and a screen does at most twice the work" (
  far: Outliers,
  unit_power: UnitPower,
) {
  set_time_limit(120s)
  unit = F64(1 << unit_power)
  (plain_work, plain_count) = screening_work(pool_with(none, unit))
  (work, count) = screening_work(pool_with(far, unit))
  expect work <= 2 * plain_work + 64 * (count - plain_count)
}

// Early in a solve, a cost ignores its flights' duals. Late in one, it is only a little above them.
data Solve {
  is_late: Bool,
  shortest: Int where 1 <= it <= 10,
  // Each tenth pairing costs 2 to this power instead.
  far_power: UnitPower?,
  unit_power: UnitPower,
  // How many pairings there are beyond whole segments.
  extra: Int where 0 <= it < 4096,
}

fn Solve.add(self, edit pool: Pool, count: Int) {
  var rng = random.new(pool.next_id())
  duals = ordinary_duals()
  for _ in 0..count {
    flights = List.filled_by(@shortest + rng.below(2), _ => u32(rng.below(100)))
    cost = if @far_power is some(power) and pool.next_id() % 10 == 0 {
      F64(1 << power)
    } else if @is_late {
      flights.sum(flight => duals[flight]) * (0.9998 + 0.08 * rng.float())
    } else {
      F64(flights.size) * (800.0 + 400.0 * rng.float())
    }

    _ = pool.add(cost, flights)
  }
}

type Removal = by_id | returned | all_but_far | by_flight | purge
type Percent = Int where 1 <= it <= 75

// A higher percentage takes more.
fn Removal.apply(self, edit pool: Pool, percent: Percent) {
  var rng = random.new(1)
  duals = ordinary_duals()
  ids = List.filled_by(pool.next_id(), id => id).filter(_ => rng.below(100) < percent)
  _ = match self {
    :by_id => pool.remove_ids(ids)
    :returned => pool.remove_ids(pool.screen(duals).ids.filter(_ => rng.below(100) < percent))
    :all_but_far => pool.remove_ids(ids.filter(id => id % 10 != 0))
    :by_flight => pool.remove_by_flights(List.filled_by(percent.ceil_div(8), flight => u32(flight)))
    :purge => pool.purge(duals, 6000.0 / F64(percent))
  }
}

fn expect_little_more_work(solve: Solve, removal: Removal, percent: Percent, later: Int) {
  unit = F64(1 << solve.unit_power)
  var full = with_small_segments(Pool.with_cost_unit(100, unit), bits: 12)
  solve.add(edit full, 16 * 4096 + solve.extra)
  var thinned = copy full
  removal.apply(edit thinned, percent)

  // Sixteen segments stand for a million pairings. The limit doesn't cover a far smaller pool.
  total_flights = (thinned.storage_bytes() - 4 * thinned.size) / 2
  if thinned.size < 4096 or total_flights < 16 * 4096 { return }

  for count in [0, later] {
    solve.add(edit full, count)
    solve.add(edit thinned, count)
    expect screening_work(thinned).0 <= screening_work(full).0 * 6 / 5
  }
}

test "after any removal, a screen does at most a fifth more work than it would have" (
  solve: Solve,
  removal: Removal,
  percent: Percent,
  later: u8,
) {
  set_time_limit(120s)
  expect_little_more_work(solve, removal, percent, 32 * Int(later))
}

test "a removal adds little work late in a solve, if it compacts, or if it leaves the far costs" {
  early = Solve { is_late: false, shortest: 7, far_power: none, unit_power: 0, extra: 0 }
  expect_little_more_work(Solve { ..early, is_late: true, shortest: each(1, 7) }, :by_id, 1, 0)
  expect_little_more_work(early, :by_flight, 9, 0)
  expect_little_more_work(Solve { ..early, far_power: 24, unit_power: 10 }, :all_but_far, 75, 5000)
}

test "removing a few ids in each round seldom moves the other pairings" {
  var pool = with_small_segments(Pool.new(1), bits: 10), moves = 0
  for _ in 0..10_000 { _ = pool.add(1.0, [0, 0, 0]) }
  for round in 0..300 {
    ids = List.filled_by(10, i => round + 1000 * i)
    if sim.bytes_allocated(() => { _ = pool.remove_ids(ids) }) > 10_000 { moves += 1 }
  }

  expect pool.size == 7000 and moves == 3
}
