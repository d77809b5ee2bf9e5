// Removing pairings, as a caller sees it.
import pairings { Pool, Screening }

const duals: List<F64> = [1000.0, 1051.75, 1200.0, 1500.0]

// The costs are stored as 2050, 4308, 1000, 3000 and 500.
fn five_pairings() -> Pool {
  var pool = Pool.new(4)
  _ = pool.add(2051.5, [0, 1])
  _ = pool.add(4310.0, [0, 2, 3])
  _ = pool.add(1000.0, [1])
  _ = pool.add(3000.0, [2, 3])
  _ = pool.add(500.0, [])
  pool
}

fn expect_untouched(pool: Pool) {
  expect pool.size == 5 and pool.next_id() == 5
  expect pool.screen(duals) == Screening { ids: [0, 2], storage_bytes: 36, largest_gap: 2.0 }
}

test "removing by id passes over repeats, and ids that have left" {
  var pool = five_pairings()
  expect_untouched(pool)
  expect pool.remove_ids([2, 1, 2]) == [1, 2]
  expect pool.size == 3
  expect pool.screen(duals) == Screening { ids: [0], storage_bytes: 20, largest_gap: 2.0 }
  expect pool.stored_cost(1) is none and pool.flights(1) is none
  expect pool.stored_cost(3) == 3000.0 and pool.flights(3) == [2, 3]
  expect pool.remove_ids([1]).is_empty() and pool.remove_ids([]).is_empty()
  expect pool.next_id() == 5
}

test "the same pairing gets a new id each time that it is added" {
  var pool = Pool.new(2)
  expect pool.add(2051.5, [0, 1]) == 0 and pool.add(2051.5, [0, 1]) == 1
  expect pool.screen(duals[..2]) == Screening { ids: [0, 1], storage_bytes: 16, largest_gap: 1.5 }
  expect pool.remove_ids([0]) == [0]
  expect pool.screen(duals[..2]) == Screening { ids: [1], storage_bytes: 8, largest_gap: 1.5 }
  expect pool.add(2051.5, [0, 1]) == 2
}

test "an id that was never given refuses the whole removal" {
  var pool = five_pairings()
  expect pool.remove_ids([0, 5]) fails :unknown_id(5)
  expect pool.remove_ids([-1]) fails :unknown_id(-1)
  expect_untouched(pool)
}

test "an emptied pool starts its gap again, and not its ids" {
  var pool = five_pairings()
  expect pool.remove_ids([4, 3, 2, 1, 0]) == [0, 1, 2, 3, 4]
  expect pool.size == 0 and pool.storage_bytes() == 0 and pool.largest_gap == 0.0
  expect pool.next_id() == 5 and pool.remove_ids([4]).is_empty()
  expect pool.add(1000.25, [1]) == 5
  expect pool.screen(duals) == Screening { ids: [5], storage_bytes: 6, largest_gap: 0.25 }
}

test "removing by flight leaves the flight in the schedule" {
  var pool = five_pairings()
  expect pool.remove_by_flights([]).is_empty()
  expect pool.remove_by_flights([3]) == [1, 3] and pool.storage_bytes() == 18
  expect pool.add(100.0, [3, 3]) == 5
  expect pool.screen(duals).ids == [0, 2, 5]
  expect pool.remove_by_flights([3, 1]) == [0, 2, 5]
  expect pool.size == 1 and pool.stored_cost(4) == 500.0 and pool.storage_bytes() == 4
}

test "a flight that isn't in the schedule refuses the whole removal" {
  var pool = five_pairings()
  expect pool.remove_by_flights([1, 4]) fails :unknown_flight(4)
  expect_untouched(pool)
}

test "flights that end in the same two bytes are told apart" {
  var pool = Pool.new(0xffff_ffff)
  flights: List<u32> = [0xfffe, 0x1_fffe, 0xffff_fffe]
  for flight in flights { _ = pool.add(1.0, [0, flight]) }
  id = each(0..3)
  expect pool.remove_by_flights([flights[id], flights[id]]) == [id]
}

test "a purge goes by the stored cost, and a tie stays" {
  var pool = five_pairings()
  purges: List<(F64, List<Int>)> = [(609.0, []), (300.0, [1, 4]), (0.0, [3])]
  for (margin, removed) in purges {
    expect pool.purge(duals, margin) == removed
    expect pool.screen(duals).ids == [0, 2]
  }
}

test "a purge refuses bad duals and a bad margin" {
  var pool = five_pairings()
  expect pool.purge(duals[..3], 0.0) fails :bad_duals(:wrong_dual_count(3))
  expect pool.purge([0.0, F64.infinity(), 0.0, 0.0], 0.0) fails :bad_duals(:dual_not_finite(1))
  expect pool.purge(duals, each(-1.0, -5e-324)) fails :margin_is_negative
  expect pool.purge(
    duals,
    each(F64.infinity(), -F64.infinity(), F64.nan()),
  ) fails :margin_not_finite
  expect_untouched(pool)
}

test "a purge takes a huge cost as 65,504, and never takes minus infinity" {
  var pool = Pool.new(1)
  for cost in [70_000.0, -70_000.0, F64.infinity()] { _ = pool.add(cost, [0]) }
  expect pool.purge([0.0], 65_504.0).is_empty()
  expect pool.purge([0.0], 65_000.0) == [0, 2]
  expect pool.purge([F64.min_value()], 0.0).is_empty()
  expect pool.largest_gap == F64.infinity()
  expect pool.remove_ids([1]) == [1]
  expect pool.size == 0 and pool.storage_bytes() == 0 and pool.largest_gap == 0.0
  expect pool.add(2051.5, [0]) == 3 and pool.largest_gap == 1.5
}

// The pairing has each flight once.
fn is_purged(cost: F64, prices: [F64], margin: F64) -> Bool {
  var pool = Pool.new(u32(prices.size))
  id = pool.add(cost, List.filled_by(prices.size, flight => u32(flight)))
  pool.purge(prices, margin).has(id)
}

test "a purge keeps a tie that a sum of floats would lose" {
  expect not is_purged(1.5, [1e16, 1.0, -1e16], 0.5)
  expect not is_purged(1.5, [0.5, 0.25, 0.25], 0.5)
  expect is_purged(1.5, [0.5, 0.25, 0.125], 0.5)
}

test "a margin is rounded up to the duals' step, and no further" {
  step = F64(1).ldexp(-24)
  expect not is_purged(1.0, [], 1.0 - step / 2.0) and is_purged(1.0, [], 1.0 - step)
  expect not is_purged(step, [], 5e-324) and is_purged(step, [], each(0.0, -0.0))
  expect not is_purged(0.0, [], each(0.0, -0.0))

  // Here the step is 256, and a cost isn't rounded to it.
  expect is_purged(1.0, [1e16, -1e16], 0.0) and not is_purged(256.0, [1e16, -1e16], 0.5)
}

test "a margin can be far above any dual" {
  var pool = Pool.new(1)
  _ = pool.add(100.0, List.filled(pairings.max_flights, u32(0)))
  lowest_total = -4_194_304.0 * 65_535.0
  for margin in [F64.max_value(), 1e12, 100.0 - lowest_total] {
    expect pool.purge([-4_194_304.0], margin).is_empty()
    expect pool.purge([F64.max_value()], margin).is_empty()
  }

  expect pool.purge([-4_194_304.0], 99.75 - lowest_total) == [0]
}

test "removals reach across the segments of a large pool" {
  set_time_limit(120s)
  var pool = Pool.new(1000)
  for id in 0..200_000 { _ = pool.add(F64(1000 + id % 1000), [u32(id % 1000)]) }
  prices = List.filled(1000, 1002.0)
  negative = pool.screen(prices).ids
  expect negative.size == 400
  expect pool.purge(prices, 7.0).size == 198_000 and pool.storage_bytes() == 12_000
  expect pool.screen(prices).ids == negative
  expect pool.stored_cost(131_009) == 1009.0 and pool.flights(131_009) == [9]
  expect pool.stored_cost(131_010) is none and pool.flights(131_010) is none
  expect pool.remove_by_flights([0]) == List.filled_by(200, i => 1000 * i)
  expect pool.screen(prices).ids == List.filled_by(200, i => 1000 * i + 1)
  expect pool.next_id() == 200_000
}

test "removed pairings stay out of every answer after a compaction of several segments" {
  set_time_limit(120s)
  var pool = Pool.new(1000)
  ids = List.filled_by(400_000, id => pool.add(F64(1000 + id % 1000), [u32(id % 1000); 8]))
  fifths = ids.filter(id => id % 5 == 0)
  expect fifths.size == 80_000 and pool.remove_ids(fifths) == fifths
  expect pool.size == 320_000 and pool.storage_bytes() == 6_400_000
  for id in [5, 399_995] {
    expect pool.stored_cost(id) is none and pool.flights(id) is none
  }

  expect pool.stored_cost(399_996) == 1996.0
  expect pool.remove_ids(fifths).is_empty() and pool.remove_by_flights([0, 995]).is_empty()

  prices = List.filled(1000, 125.5)
  negative = ids.filter(id => 1 <= id % 1000 <= 3)
  expect negative.size == 1200 and pool.screen(prices).ids == negative
  expect pool.purge(prices, 0.0).size == 318_400
  expect pool.size == 1600 and pool.next_id() == 400_000
}
