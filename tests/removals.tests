// Removing pairings, as a caller sees it.
import pairings { Pool, Screening }

const duals: List<F64> = [1000.0, 1051.75, 1200.0, 1500.0]

// The costs are stored as 2050, 4308, 1000, 3000 and 500.
fn five_pairings() -> Pool {
  var pool = Pool.new(4)
  _ = pool.add(2051.5, [0, 1])
  _ = pool.add(4310.0, [0, 2, 3])
  _ = pool.add(1000.0, [1])
  _ = pool.add(3000.0, [2, 3])
  _ = pool.add(500.0, [])
  pool
}

fn expect_untouched(pool: Pool) {
  expect pool.size == 5 and pool.next_id() == 5
  expect pool.screen(duals) == Screening { ids: [0, 2], storage_bytes: 36, largest_gap: 2.0 }
}

test "removing by id passes over repeats, and ids that have left" {
  var pool = five_pairings()
  expect_untouched(pool)
  expect pool.remove_ids([2, 1, 2]) == [1, 2]
  expect pool.size == 3
  expect pool.screen(duals) == Screening { ids: [0], storage_bytes: 20, largest_gap: 2.0 }
  expect pool.stored_cost(1) is none and pool.flights(1) is none
  expect pool.stored_cost(3) == 3000.0 and pool.flights(3) == [2, 3]
  expect pool.remove_ids([1]).is_empty() and pool.remove_ids([]).is_empty()
  expect pool.next_id() == 5
}

test "an id that was never given refuses the whole removal" {
  var pool = five_pairings()
  expect pool.remove_ids([0, 5]) fails :unknown_id(5)
  expect pool.remove_ids([-1]) fails :unknown_id(-1)
  expect_untouched(pool)
}

test "an emptied pool starts its gap again, and not its ids" {
  var pool = five_pairings()
  expect pool.remove_ids([4, 3, 2, 1, 0]) == [0, 1, 2, 3, 4]
  expect pool.size == 0 and pool.storage_bytes() == 0 and pool.largest_gap == 0.0
  expect pool.next_id() == 5 and pool.remove_ids([4]).is_empty()
  expect pool.add(1000.25, [1]) == 5
  expect pool.screen(duals) == Screening { ids: [5], storage_bytes: 6, largest_gap: 0.25 }
}

test "removing by flight leaves the flight in the schedule" {
  var pool = five_pairings()
  expect pool.remove_by_flights([]).is_empty()
  expect pool.remove_by_flights([3]) == [1, 3] and pool.storage_bytes() == 18
  expect pool.add(100.0, [3, 3]) == 5
  expect pool.screen(duals).ids == [0, 2, 5]
  expect pool.remove_by_flights([3, 1]) == [0, 2, 5]
  expect pool.size == 1 and pool.stored_cost(4) == 500.0 and pool.storage_bytes() == 4
}

test "a flight that isn't in the schedule refuses the whole removal" {
  var pool = five_pairings()
  expect pool.remove_by_flights([1, 4]) fails :unknown_flight(4)
  expect_untouched(pool)
}

test "flights that end in the same two bytes are told apart" {
  var pool = Pool.new(0xffff_ffff)
  flights: List<u32> = [0xfffe, 0x1_fffe, 0xffff_fffe]
  for flight in flights { _ = pool.add(1.0, [0, flight]) }
  id = each(0..3)
  expect pool.remove_by_flights([flights[id], flights[id]]) == [id]
}
