// A pool with a cost unit, as a caller sees it.
import pairings { Pool, Screening }

const duals: List<F64> = [100_000.0, 105_175.0, 120_000.0, 150_000.0]

fn with_five_pairings(take empty: Pool) -> Pool {
  var pool = empty
  _ = pool.add(205_150.0, [0, 1])
  _ = pool.add(431_000.0, [0, 2, 3])
  _ = pool.add(100_000.0, [1])
  _ = pool.add(300_000.0, [2, 3])
  _ = pool.add(50_000.0, [])
  pool
}

fn stored_costs(pool: Pool) -> List<F64> {
  List.filled_by(pool.next_id(), id => id).filter_map(id => pool.stored_cost(id))
}

test "a pool in cents screens as one in dollars does, and answers in cents" {
  pool = with_five_pairings(Pool.with_cost_unit(4, 100.0))
  expect pool.cost_unit() == 100.0
  expect stored_costs(pool) == [205_000.0, 430_800.0, 100_000.0, 300_000.0, 50_000.0]
  expect pool.screen(duals) == Screening { ids: [0, 2], storage_bytes: 36, largest_gap: 200.0 }
}

test "a pool that is given no unit has a unit of 1" {
  pool =
    with_five_pairings(if each(false, true) { Pool.with_cost_unit(4, 1.0) } else { Pool.new(4) })
  expect pool.cost_unit() == 1.0
  expect stored_costs(pool) == [65_504.0, 65_504.0, 65_504.0, 65_504.0, 49_984.0]
  expect pool.screen(duals)
    == Screening { ids: [0, 1, 2, 3], storage_bytes: 36, largest_gap: 365_496.0 }
}

test "a margin is in the caller's money, and an emptied pool keeps its unit" {
  var pool = with_five_pairings(Pool.with_cost_unit(4, 100.0))
  expect pool.purge(duals, 60_900.0).is_empty()
  expect pool.purge(duals, 35_000.0) == [1, 4]
  expect pool.purge(duals, 0.0) == [3]
  expect pool.remove_ids([0, 2]) == [0, 2]
  expect pool.largest_gap == 0.0 and pool.cost_unit() == 100.0
  expect pool.add(205_150.0, [0, 1]) == 5 and pool.largest_gap == 150.0
}

test "the limits on a stored cost count in units" {
  var pool = Pool.with_cost_unit(0, 100.0)
  for cost in [6_550_400.0, 7_000_000.0, -205_150.0, -6_550_400.0] { _ = pool.add(cost, []) }
  expect stored_costs(pool) == [6_550_400.0, 6_550_400.0, -205_200.0, -6_550_400.0]
  expect pool.largest_gap == 449_600.0
  id = pool.add(each(-7_000_000.0, F64(-6_550_400).nextafter(-1e9)), [])
  expect pool.stored_cost(id) == -F64.infinity() and pool.largest_gap == F64.infinity()
}

test "a unit needn't be whole" {
  var pool = Pool.with_cost_unit(1, 2.5)
  _ = pool.add(5128.75, [0])
  expect pool.stored_cost(0) == 5125.0 and pool.largest_gap == 3.75
  expect pool.screen([5120.0]).ids.is_empty() and pool.screen([5130.0]).ids == [0]
}

fn refusal_of(unit: F64) -> Text {
  _ = Pool.with_cost_unit(4, unit) catch e { return e.text() }
  "accepted"
}

test "a unit that is out of range is refused" {
  small = each(0.0, 0.5, -100.0, F64(1).nextafter(0.0), -F64.infinity())
  expect Pool.with_cost_unit(4, small) fails :unit_too_small(_)
  large = each(1_000_000_001.0, F64(1_000_000_000).nextafter(2e9), F64.infinity())
  expect Pool.with_cost_unit(4, large) fails :unit_too_large(_)
  expect Pool.with_cost_unit(4, F64.nan()) fails :unit_is_nan
}

expect refusal_of(0.5) == "the cost unit is 0.5, and has to be at least 1"

expect refusal_of(1_000_000_001.0)
  == "the cost unit is 1000000001, and has to be at most 1000000000"

expect refusal_of(F64.nan()) == "the cost unit isn't a number"

test "the largest unit is accepted" {
  var pool = Pool.with_cost_unit(0, 1_000_000_000.0)
  _ = pool.add(3_000_500_000_000.0, [])
  expect pool.stored_cost(0) == 3_000_000_000_000.0 and pool.largest_gap == 500_000_000.0
}

test "a unit that is too large rounds ordinary costs and duals coarsely" {
  var pool = Pool.with_cost_unit(1, 1_000_000_000.0)
  for cost in [2051.5, 50.0] { _ = pool.add(cost, [0]) }
  expect stored_costs(pool) == [2026.55792236328125, 0.0] and pool.largest_gap == 50.0
  expect pool.screen([0.0]).ids.is_empty()
  expect pool.screen([1.0]).ids == [1] and pool.screen([1.0]).step() == 59.604644775390625
  expect pool.screen([2026.0]).ids == [1] and pool.screen([2027.0]).ids == [0, 1]
}

test "a unit holds across the segments of a large pool, and when it is compacted" {
  set_time_limit(120s)
  var pool = Pool.with_cost_unit(1000, 1000.0)
  for id in 0..200_000 {
    _ = pool.add(F64(1_000_000 + 1000 * (id % 1000)), [u32(id % 1000)])
  }

  prices = List.filled(1000, 1_001_500.0)
  negative = List.filled_by(400, i => 1000 * (i / 2) + i % 2)
  expect pool.screen(prices)
    == Screening { ids: negative, storage_bytes: 1_200_000, largest_gap: 0.0 }
  expect pool.purge(prices, 8000.0).size == 198_000 and pool.storage_bytes() == 12_000
  expect pool.screen(prices).ids == negative
  expect pool.stored_cost(131_009) == 1_009_000.0 and pool.stored_cost(131_010) is none
}

test "the same costs, duals and margins are refused with a unit" {
  var pool = Pool.with_cost_unit(1, 1e9)
  expect pool.add(F64.nan(), [0]) fails :cost_is_nan
  expect pool.screen([F64.infinity()]) fails :dual_not_finite(0)
  expect pool.purge([0.0], F64.infinity()) fails :margin_not_finite

  // Dividing this by the unit, as floats divide, would give minus zero.
  expect pool.purge([0.0], -5e-324) fails :margin_is_negative
  expect pool.add(F64.infinity(), [0]) == 0 and pool.stored_cost(0) == 65_504e9
  expect pool.screen([F64.max_value()]).ids == [0] and pool.purge([0.0], F64.max_value()).is_empty()
}

test "the duals' step is 2^-24 of a unit" {
  var pool = Pool.with_cost_unit(1, 100.0)
  step = F64(100).ldexp(-24)
  _ = pool.add(0.0, [0])
  _ = pool.add(step, [0])
  expect pool.screen([each(5e-324, step)]).ids == [0]
  expect pool.screen([step.nextafter(1.0)]).ids == [0, 1]
  expect pool.purge([0.0], 5e-324).is_empty() and pool.purge([0.0], 0.0) == [1]
}

// As floats divide, 1,100 over this unit is a little under 1,000, but 5.5 over it is exactly 5.
test "a unit is the exact number that its F64 stands for" {
  var pool = Pool.with_cost_unit(1, 1.1)
  expect pool.stored_cost(pool.add(1100.0, [0])) == 999.5 * 1.1
  id = pool.add(5.5, [0])
  expect pool.stored_cost(id) == (5.0 - 1.0 / 256.0) * 1.1
  expect pool.screen([F64(5.5).nextafter(6.0)]).ids == [id]
}
