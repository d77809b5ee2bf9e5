// Tests of a pool's answers. Those of its memory and of a screen's work are in tests/.

// Gives an empty pool segments of 2^bits pairings, so that a small test can fill several.
pub fn with_small_segments(take empty: Pool, bits: Int) -> Pool {
  Pool { ..empty, ledger: Ledger.new(empty.flight_count, bits) }
}

test "a pairing reads back by its id" {
  var pool = Pool.new(10)
  expect pool.add(1000.4, [3, 1, 9]) == 0
  expect pool.add(70_000.0, []) == 1
  expect pool.stored_cost(0) == 1000.0 and pool.flights(0) == [3, 1, 9]
  expect pool.stored_cost(1) == 65_504.0 and pool.flights(1) == []
  missing = each(-1, 2)
  expect pool.stored_cost(missing) is none and pool.flights(missing) is none
}

test "the storage and the largest gap follow what was added" {
  (flight_count, bytes) = each((65_536, 3 * 4 + 6 * 2), (65_537, 3 * 4 + 6 * 4))
  var pool = Pool.new(u32(flight_count))
  expect pool.storage_bytes() == 0 and pool.largest_gap == 0.0
  _ = pool.add(1000.25, [0, 1])
  _ = pool.add(5003.0, [2, 3, 4])
  _ = pool.add(2049.0, [5])
  expect pool.storage_bytes() == bytes and pool.largest_gap == 3.0
}

test "an infinite cost has an infinite gap, unless it is stored as it is" {
  (cost, gap) =
    each((F64.infinity(), F64.infinity()), (-1e9, F64.infinity()), (-F64.infinity(), 0.25))
  var pool = Pool.new(0)
  for each_cost in [1000.25, cost, 1.0] { _ = pool.add(each_cost, []) }
  expect pool.largest_gap == gap
}

test "a pairing that is refused changes nothing" {
  var pool = Pool.new(10)
  expect pool.add(F64.nan(), [0]) fails :cost_is_nan
  expect pool.add(0.1, [9, 10, 11]) fails :unknown_flight(10)
  expect pool.add(0.1, List.filled(65_536, u32(0))) fails :too_many_flights(65_536)
  expect pool.size == 0 and pool.storage_bytes() == 0 and pool.largest_gap == 0.0
  expect pool.add(1.0, [9]) == 0
}

test "ids keep their pairings as the pool grows over many segments" {
  flight_count: u32 = each(70, 70_000)
  var pool = with_small_segments(Pool.new(flight_count), bits: 9)
  lengths = List.filled_by(3000, id => if id % 1500 == 0 { max_flights } else { id % 13 })
  routes = List.filled_by(3000, id => List.filled_by(lengths[id], k => u32((id + k) % 70)))
  for id, route in routes { expect pool.add(F64(id % 2048), route) == id }

  for id, route in routes {
    expect pool.flights(id) == route and pool.stored_cost(id) == F64(id % 2048)
  }
}

fn is_returned(cost: F64, duals: [F64]) -> Bool {
  var pool = Pool.new(u32(duals.size))
  id = pool.add(cost, List.filled_by(duals.size, flight => u32(flight)))
  pool.screen(duals).ids.has(id)
}

test "a screen returns the ids, the storage and the largest gap" {
  var pool = Pool.new(3)
  _ = pool.add(900.0, [0, 1])
  _ = pool.add(1200.25, [0, 2])
  _ = pool.add(1000.0, [2, 2])
  expect pool.screen([500.0, 450.0, 600.0])
    == Screening { ids: [0, 2], storage_bytes: 24, largest_gap: 0.25 }
  expect pool.screen([0.0, 0.0, 0.0]).ids.is_empty()
}

expect Pool.new(0).screen([]) == Screening { ids: [], storage_bytes: 0, largest_gap: 0.0 }

test "duals have to be finite, and one for each flight" {
  pool = Pool.new(2)
  expect pool.screen([1.0]) fails :wrong_dual_count(1)
  expect pool.screen([1.0, 2.0, 3.0]) fails :wrong_dual_count(3)
  expect pool.screen([
    1.0,
    each(F64.nan(), F64.infinity(), -F64.infinity()),
  ]) fails :dual_not_finite(1)
}

test "a reduced cost of exactly zero is discarded" {
  expect not is_returned(1000.0, [400.0, 600.0]) and not is_returned(0.0, [])
}

test "a cost that the nearest half would overstate is kept" {
  expect is_returned(2051.5, [2051.75])
  expect is_returned(1e6, [6e5, 6e5])
}

test "a negative reduced cost that a sum of floats would lose is kept" {
  expect is_returned(1000.0, [1000.0, 1e-300])
  expect is_returned(1.0, [1e20, 2.0, -1e20])
  expect is_returned(-1e-300, [])
}

test "a negative reduced cost is kept where a sum of floats would overflow" {
  huge = F64.max_value()
  expect is_returned(1.0, [-huge, -huge, huge, huge, 2.0])
  expect is_returned(-huge, [-huge / 2.0])
}

test "a huge dual doesn't let in the pairings that don't have its flight" {
  var pool = Pool.new(3)
  _ = pool.add(100.0, [0])
  _ = pool.add(101.0, [0])
  _ = pool.add(100.0, [0, 1])
  _ = pool.add(60_000.0, [2])
  expect pool.screen([100.5, -1e300, 1e12]).ids == [0, 3]
}

test "a hugely negative dual leaves the other flights alone, in sifted segments too" {
  var pool = with_small_segments(Pool.new(3), bits: 8)
  var wanted = List<Id>()
  for id in 0..1100 {
    // Flight 1 has the huge dual. The other pairings' duals add up to 1,000.25.
    cost = 990.0 + F64(id % 41) / 2.0
    _ = pool.add(cost, [0, if id % 3 == 0 { 1 } else { 2 }])
    if id % 3 != 0 and cost <= 1000.0 { wanted.push(id) }
  }

  expect pool.screen([400.25, each(-4_194_304.0, -1e12, F64.min_value()), 600.0]).ids == wanted
}

test "the longest pairing can have the most extreme duals" {
  var pool = Pool.new(2)
  _ = pool.add(0.0, List.filled(max_flights, u32(0)))
  _ = pool.add(0.0, List.filled(max_flights, u32(1)))
  expect pool.screen([F64.max_value(), F64.min_value()]).ids == [0]
}

test "the highest flight reads back, on either side of the two-byte limit" {
  flight_count: u32 = each(1, 65_536, 65_537, 0xffff_ffff)
  var pool = Pool.new(flight_count)
  _ = pool.add(1.0, [flight_count - 1, 0, flight_count - 1])
  expect pool.flights(0) == [flight_count - 1, 0, flight_count - 1]
  expect (pool.ledger.storage is :narrow(_)) == (flight_count <= 65_536)
}
