test "a pairing reads back by its id" {
  var pool = Pool.new(10)
  expect pool.add(1000.4, [3, 1, 9]) == 0
  expect pool.add(70_000.0, []) == 1
  expect pool.stored_cost(0) == 1000.0 and pool.flights(0) == [3, 1, 9]
  expect pool.stored_cost(1) == 65_504.0 and pool.flights(1) == []
  expect pool.stored_cost(2) is none and pool.flights(2) is none
}

test "the storage and the largest gap follow what was added" {
  (flight_count, bytes) = each((65_536, 3 * 4 + 6 * 2), (65_537, 3 * 4 + 6 * 4))
  var pool = Pool.new(u32(flight_count))
  expect pool.storage_bytes() == 0 and pool.largest_gap == 0.0
  _ = pool.add(1000.25, [0, 1])
  _ = pool.add(5003.0, [2, 3, 4])
  _ = pool.add(2049.0, [5])
  expect pool.storage_bytes() == bytes and pool.largest_gap == 3.0
}

test "a pairing that is refused changes nothing" {
  var pool = Pool.new(10)
  expect pool.add(F64.nan(), [0]) fails :cost_is_nan
  expect pool.add(0.1, [9, 10, 11]) fails :unknown_flight(10)
  expect pool.add(0.1, List.filled(65_536, u32(0))) fails :too_many_flights(65_536)
  expect pool.size == 0 and pool.storage_bytes() == 0 and pool.largest_gap == 0.0
  expect pool.add(1.0, [9]) == 0
}

test "ids keep their pairings as the pool grows over many blocks" {
  var pool = Pool.new(each(70, 100_000))
  lengths = List.filled_by(3000, id => if id % 1500 == 0 { max_flights } else { id % 13 })
  routes = List.filled_by(3000, id => List.filled_by(lengths[id], k => u32((id + k) % 70)))
  for id, route in routes { expect pool.add(F64(id % 2048), route) == id }

  expect pool.blocks.size > 5
  for id, route in routes {
    expect pool.flights(id) == route and pool.stored_cost(id) == F64(id % 2048)
  }
}
