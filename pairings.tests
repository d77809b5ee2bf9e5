import random
import sim

test "a pairing reads back by its id" {
  var pool = Pool.new(10)
  expect pool.add(1000.4, [3, 1, 9]) == 0
  expect pool.add(70_000.0, []) == 1
  expect pool.stored_cost(0) == 1000.0 and pool.flights(0) == [3, 1, 9]
  expect pool.stored_cost(1) == 65_504.0 and pool.flights(1) == []
  missing = each(-1, 2)
  expect pool.stored_cost(missing) is none and pool.flights(missing) is none
}

test "the storage and the largest gap follow what was added" {
  (flight_count, bytes) = each((65_536, 3 * 4 + 6 * 2), (65_537, 3 * 4 + 6 * 4))
  var pool = Pool.new(u32(flight_count))
  expect pool.storage_bytes() == 0 and pool.largest_gap == 0.0
  _ = pool.add(1000.25, [0, 1])
  _ = pool.add(5003.0, [2, 3, 4])
  _ = pool.add(2049.0, [5])
  expect pool.storage_bytes() == bytes and pool.largest_gap == 3.0
}

test "an infinite cost has an infinite gap, unless it is stored as it is" {
  (cost, gap) =
    each((F64.infinity(), F64.infinity()), (-1e9, F64.infinity()), (-F64.infinity(), 0.25))
  var pool = Pool.new(0)
  for each_cost in [1000.25, cost, 1.0] { _ = pool.add(each_cost, []) }
  expect pool.largest_gap == gap
}

test "a pairing that is refused changes nothing" {
  var pool = Pool.new(10)
  expect pool.add(F64.nan(), [0]) fails :cost_is_nan
  expect pool.add(0.1, [9, 10, 11]) fails :unknown_flight(10)
  expect pool.add(0.1, List.filled(65_536, u32(0))) fails :too_many_flights(65_536)
  expect pool.size == 0 and pool.storage_bytes() == 0 and pool.largest_gap == 0.0
  expect pool.add(1.0, [9]) == 0
}

test "ids keep their pairings as the pool grows over many segments" {
  flight_count: u32 = each(70, 70_000)
  var pool = Pool { ..Pool.new(flight_count), ledger: Ledger.new(flight_count, segment_bits: 9) }
  lengths = List.filled_by(3000, id => if id % 1500 == 0 { max_flights } else { id % 13 })
  routes = List.filled_by(3000, id => List.filled_by(lengths[id], k => u32((id + k) % 70)))
  for id, route in routes { expect pool.add(F64(id % 2048), route) == id }

  for id, route in routes {
    expect pool.flights(id) == route and pool.stored_cost(id) == F64(id % 2048)
  }
}

// A copy takes as much memory as the pool's lists hold.
fn bytes_held(pool: Pool) -> Int {
  sim.bytes_allocated(() => {
    twin = copy pool
    expect twin.size == pool.size
  })
}

test "a pool that is filled roughly in order of length stays near the storage that it reports" {
  var pool = Pool { ..Pool.new(1), ledger: Ledger.new(1, segment_bits: 10) }
  for usual in 20..30 {
    for id in 0..1024 {
      _ = pool.add(1.0, List.filled(if id < 10 { 20 + id } else { usual }, u32(0)))
    }
  }

  expect pool.storage_bytes() <= bytes_held(pool) <= pool.storage_bytes() * 11 / 10
}

test "a unit changes neither the reported storage nor the memory" {
  var plain = Pool { ..Pool.new(9), ledger: Ledger.new(9, segment_bits: 9) }
  var in_cents = Pool { ..Pool.with_cost_unit(9, 100.0), ledger: Ledger.new(9, segment_bits: 9) }
  for id in 0..3000 {
    flights = List.filled_by(id % 9, flight => u32(flight))
    expect plain.add(F64(id), flights) == in_cents.add(100.0 * F64(id), flights)
  }

  expect in_cents.storage_bytes() == plain.storage_bytes()

  // A test's first measurement is 16 bytes higher than its later ones, even of the same pool.
  _ = bytes_held(plain)
  expect bytes_held(in_cents) == bytes_held(plain)
}

// Pairings that are added one after another. The first few have the lengths of the earlier bursts.
data Burst { length: Int where 0 <= it <= 100, hundreds: Int where 0 <= it <= 12 }
type Bursts = List<Burst> where it.size <= 6

test "a pool holds little more than it reports, in whatever order it is filled" (
  bursts: Bursts,
  is_wide: Bool,
) {
  flight_count: u32 = if is_wide { 70_000 } else { 1 }
  var pool = Pool { ..Pool.new(flight_count), ledger: Ledger.new(flight_count, segment_bits: 9) }
  for done, burst in bursts {
    for i in 0..100 * burst.hundreds {
      _ = pool.add(1.0, List.filled(bursts[min(i, done)].length, u32(0)))
    }

    // A buffer may be an eighth too long. The index takes up to four bytes for each pairing, and
    // each length takes a little more.
    reported = pool.storage_bytes()
    expect reported <= bytes_held(pool) <= reported * 9 / 8 + 4 * pool.size + 1000 * (done + 1)
  }
}

test "a short buffer is no more than an eighth too long, though it has room for a quarter" {
  var pool = Pool.new(70_000)
  for _ in 0..100 { _ = pool.add(1.0, List.filled(52, u32(0))) }
  expect bytes_held(pool) <= pool.storage_bytes() * 9 / 8 + 4 * pool.size + 1000
}

// A copy has no spare room, so this counts all that the pool asks for. A list that grows counts
// once, at its last size, and no segment fills, so nothing else is freed.
test "a pool never makes room for much more than it reports" (bursts: Bursts, is_wide: Bool) {
  var pool = Pool.new(if is_wide { 70_000 } else { 1 }), asked = 0, longest = 0
  for done, burst in bursts {
    flights = List.filled(burst.length, u32(0))
    longest = max(longest, burst.length)
    for _ in 0..100 * burst.hundreds {
      asked += sim.bytes_allocated(() => { _ = pool.add(1.0, flights) })
      expect asked <= pool.storage_bytes() * 5 / 4 + 3 * pool.size + 250 * (done + 2) + 6 * longest
    }
  }
}

// Which pairings a round of removals takes: one in `period`, or else all the others.
data Cull { period: Int where 1 <= it <= 300, is_most: Bool, is_by_length: Bool }
type Rounds = List<(Burst, Cull)> where it.size <= 5

test "a pool that has had removals holds at most about twice what it reports" (
  rounds: Rounds,
  is_wide: Bool,
) {
  flight_count: u32 = if is_wide { 70_000 } else { 1 }
  var pool = Pool { ..Pool.new(flight_count), ledger: Ledger.new(flight_count, segment_bits: 9) }
  for done, (burst, cull) in rounds {
    for _ in 0..100 * burst.hundreds { _ = pool.add(1.0, List.filled(burst.length, u32(0))) }

    ids = List.filled_by(pool.next_id(), id => id)
    _ = pool.remove_ids(ids.filter(id => {
      key = if cull.is_by_length { (pool.flights(id) else []).size } else { id }
      (key % cull.period == 0) != cull.is_most
    }))

    // The batch takes four more bytes for each of its pairings, and each length a little more.
    allowance = pool.next_id() / 8 + 4 * 512 + 1000 * (done + 1)
    expect bytes_held(pool) <= 2 * pool.storage_bytes() + allowance
  }
}

test "pairings with no flights stay within that too, as they leave a few at a time" {
  var pool = Pool { ..Pool.new(1), ledger: Ledger.new(1, segment_bits: 10) }
  for _ in 0..20_000 { _ = pool.add(1.0, []) }
  for first in 0..100 {
    expect pool.remove_ids(List.filled_by(200, i => first + 100 * i)).size == 200
    expect bytes_held(pool) <= 2 * pool.storage_bytes() + pool.next_id() / 8 + 5 * 1024
  }

  expect bytes_held(pool) == 0
}

test "removing a few ids in each round seldom moves the other pairings" {
  var pool = Pool { ..Pool.new(1), ledger: Ledger.new(1, segment_bits: 10) }, moves = 0
  for _ in 0..10_000 { _ = pool.add(1.0, [0, 0, 0]) }
  for round in 0..300 {
    ids = List.filled_by(10, i => round + 1000 * i)
    if sim.bytes_allocated(() => { _ = pool.remove_ids(ids) }) > 10_000 { moves += 1 }
  }

  expect pool.size == 7000 and moves == 3
}

fn is_returned(cost: F64, duals: [F64]) -> Bool {
  var pool = Pool.new(u32(duals.size))
  id = pool.add(cost, List.filled_by(duals.size, flight => u32(flight)))
  pool.screen(duals).ids.has(id)
}

test "a screen returns the ids, the storage and the largest gap" {
  var pool = Pool.new(3)
  _ = pool.add(900.0, [0, 1])
  _ = pool.add(1200.25, [0, 2])
  _ = pool.add(1000.0, [2, 2])
  expect pool.screen([500.0, 450.0, 600.0])
    == Screening { ids: [0, 2], storage_bytes: 24, largest_gap: 0.25 }
  expect pool.screen([0.0, 0.0, 0.0]).ids.is_empty()
}

expect Pool.new(0).screen([]) == Screening { ids: [], storage_bytes: 0, largest_gap: 0.0 }

test "duals have to be finite, and one for each flight" {
  pool = Pool.new(2)
  expect pool.screen([1.0]) fails :wrong_dual_count(1)
  expect pool.screen([1.0, 2.0, 3.0]) fails :wrong_dual_count(3)
  expect pool.screen([
    1.0,
    each(F64.nan(), F64.infinity(), -F64.infinity()),
  ]) fails :dual_not_finite(1)
}

test "a reduced cost of exactly zero is discarded" {
  expect not is_returned(1000.0, [400.0, 600.0]) and not is_returned(0.0, [])
}

test "a cost that the nearest half would overstate is kept" {
  expect is_returned(2051.5, [2051.75])
  expect is_returned(1e6, [6e5, 6e5])
}

test "a negative reduced cost that a sum of floats would lose is kept" {
  expect is_returned(1000.0, [1000.0, 1e-300])
  expect is_returned(1.0, [1e20, 2.0, -1e20])
  expect is_returned(-1e-300, [])
}

test "a negative reduced cost is kept where a sum of floats would overflow" {
  huge = F64.max_value()
  expect is_returned(1.0, [-huge, -huge, huge, huge, 2.0])
  expect is_returned(-huge, [-huge / 2.0])
}

test "a huge dual doesn't let in the pairings that don't have its flight" {
  var pool = Pool.new(3)
  _ = pool.add(100.0, [0])
  _ = pool.add(101.0, [0])
  _ = pool.add(100.0, [0, 1])
  _ = pool.add(60_000.0, [2])
  expect pool.screen([100.5, -1e300, 1e12]).ids == [0, 3]
}

test "a hugely negative dual leaves the other flights alone, in sifted segments too" {
  var pool = Pool { ..Pool.new(3), ledger: Ledger.new(3, segment_bits: 8) }
  var wanted = List<Id>()
  for id in 0..1100 {
    // Flight 1 has the huge dual. The other pairings' duals add up to 1,000.25.
    cost = 990.0 + F64(id % 41) / 2.0
    _ = pool.add(cost, [0, if id % 3 == 0 { 1 } else { 2 }])
    if id % 3 != 0 and cost <= 1000.0 { wanted.push(id) }
  }

  expect pool.screen([400.25, each(-4_194_304.0, -1e12, F64.min_value()), 600.0]).ids == wanted
}

// Pairings that cost 1,000 times 2^power, or minus that. An ordinary flight costs about 1,000.
data Outliers {
  power: Int where -24 <= it <= 30,
  is_negative: Bool,
  length: Int where 0 <= it <= 70,
  are_fewer: Bool,
  place: Place,
  are_removed: Bool,
}

type Place = first | spread | last
type UnitPower = Int where 0 <= it <= 24

// Returns 8,192 ordinary pairings in small segments, with up to a ninth as many outliers.
fn pool_with(far: Outliers?, unit: F64) -> Pool {
  var pool = Pool { ..Pool.with_cost_unit(100, unit), ledger: Ledger.new(100, segment_bits: 9) }
  var rng = random.new(1), ids = List<Id>()
  for done in 0..=8192 {
    if far is some(each_one) {
      share = match each_one.place {
        :first => 8192
        :spread => done
        :last => done / 8192 * 8192
      }

      while ids.size < share / if each_one.are_fewer { 900 } else { 9 } {
        cost = (if each_one.is_negative { -1000.0 } else { 1000.0 }).ldexp(each_one.power)
        ids.push(pool.add(cost, List.filled_by(each_one.length, k => u32((ids.size + k) % 100))))
      }
    }

    if done == 8192 { break }
    flights = List.filled_by(rng.between(7, 8), _ => u32(rng.below(100)))
    _ = pool.add(F64(flights.size) * (800.0 + 400.0 * rng.float()), flights)
  }

  if far?.are_removed == true { _ = pool.remove_ids(ids) }
  pool
}

fn ordinary_duals() -> List<F64> {
  List.filled_by(100, flight => 11.0 * F64(flight * 37 % 100) - 50.0)
}

// A screen lists each pairing that it has to price in full. So what it allocates measures its work,
// whatever else the machine is doing. This leaves out the sieve's table, which any pool has.
fn screening_work(pool: Pool) -> (Int, Int) {
  duals = ordinary_duals()
  var count = 0
  bytes = sim.bytes_allocated(() => { count = pool.screen(duals).ids.size })
  (bytes - 2 * widths.max_narrow_count, count)
}

test "a tenth of the costs can be anything, and a screen does at most twice the work" (
  far: Outliers,
  unit_power: UnitPower,
) {
  set_time_limit(120s)
  unit = F64(1 << unit_power)
  (plain_work, plain_count) = screening_work(pool_with(none, unit))
  (work, count) = screening_work(pool_with(far, unit))
  expect work <= 2 * plain_work + 64 * (count - plain_count)
}

// Early in a solve, a cost ignores its flights' duals. Late in one, it is only a little above them.
data Solve {
  is_late: Bool,
  shortest: Int where 1 <= it <= 10,
  // Each tenth pairing costs 2 to this power instead.
  far_power: UnitPower?,
  unit_power: UnitPower,
  // How many pairings there are beyond whole segments.
  extra: Int where 0 <= it < 4096,
}

fn Solve.add(self, edit pool: Pool, count: Int) {
  var rng = random.new(pool.next_id())
  duals = ordinary_duals()
  for _ in 0..count {
    flights = List.filled_by(@shortest + rng.below(2), _ => u32(rng.below(100)))
    cost = if @far_power is some(power) and pool.next_id() % 10 == 0 {
      F64(1 << power)
    } else if @is_late {
      flights.sum(flight => duals[flight]) * (0.9998 + 0.08 * rng.float())
    } else {
      F64(flights.size) * (800.0 + 400.0 * rng.float())
    }

    _ = pool.add(cost, flights)
  }
}

type Removal = by_id | returned | all_but_far | by_flight | purge
type Percent = Int where 1 <= it <= 75

// A higher percentage takes more.
fn Removal.apply(self, edit pool: Pool, percent: Percent) {
  var rng = random.new(1)
  duals = ordinary_duals()
  ids = List.filled_by(pool.next_id(), id => id).filter(_ => rng.below(100) < percent)
  _ = match self {
    :by_id => pool.remove_ids(ids)
    :returned => pool.remove_ids(pool.screen(duals).ids.filter(_ => rng.below(100) < percent))
    :all_but_far => pool.remove_ids(ids.filter(id => id % 10 != 0))
    :by_flight => pool.remove_by_flights(List.filled_by(percent.ceil_div(8), flight => u32(flight)))
    :purge => pool.purge(duals, 6000.0 / F64(percent))
  }
}

fn expect_little_more_work(solve: Solve, removal: Removal, percent: Percent, later: Int) {
  unit = F64(1 << solve.unit_power)
  var full = Pool { ..Pool.with_cost_unit(100, unit), ledger: Ledger.new(100, segment_bits: 12) }
  solve.add(edit full, 16 * 4096 + solve.extra)
  var thinned = copy full
  removal.apply(edit thinned, percent)

  // Sixteen segments stand for a million pairings. The limit doesn't cover a far smaller pool.
  if thinned.size < 4096 or thinned.ledger.total_flights < 16 * 4096 { return }

  for count in [0, later] {
    solve.add(edit full, count)
    solve.add(edit thinned, count)
    expect screening_work(thinned).0 <= screening_work(full).0 * 6 / 5
  }
}

test "after any removal, a screen does at most a fifth more work than it would have" (
  solve: Solve,
  removal: Removal,
  percent: Percent,
  later: u8,
) {
  set_time_limit(120s)
  expect_little_more_work(solve, removal, percent, 32 * Int(later))
}

test "that holds late in a solve, after a compaction, and when the far costs are what is left" {
  early = Solve { is_late: false, shortest: 7, far_power: none, unit_power: 0, extra: 0 }
  expect_little_more_work(Solve { ..early, is_late: true, shortest: each(1, 7) }, :by_id, 1, 0)
  expect_little_more_work(early, :by_flight, 9, 0)
  expect_little_more_work(Solve { ..early, far_power: 24, unit_power: 10 }, :all_but_far, 75, 5000)
}

test "the longest pairing can have the most extreme duals" {
  var pool = Pool.new(2)
  _ = pool.add(0.0, List.filled(max_flights, u32(0)))
  _ = pool.add(0.0, List.filled(max_flights, u32(1)))
  expect pool.screen([F64.max_value(), F64.min_value()]).ids == [0]
}

test "the highest flight reads back, on either side of the two-byte limit" {
  flight_count: u32 = each(1, 65_536, 65_537, 0xffff_ffff)
  var pool = Pool.new(flight_count)
  _ = pool.add(1.0, [flight_count - 1, 0, flight_count - 1])
  expect pool.flights(0) == [flight_count - 1, 0, flight_count - 1]
  expect (pool.ledger.storage is :narrow(_)) == (flight_count <= 65_536)
}
