expect bytes_per_flight(65_536) == 2 and bytes_per_flight(65_537) == 4

test "the highest flight reads back, on either side of the two-byte limit" {
  flight_count: u32 = each(1, 65_536, 65_537, 0xffff_ffff)
  var list = FlightList.new(flight_count)
  list.extend([flight_count - 1])
  list.extend([0, flight_count - 1])
  expect List.filled_by(list.size(), i => list.at(i)) == [flight_count - 1, 0, flight_count - 1]
  expect (list.numbers is :narrow(_)) == (flight_count <= 65_536)
}

test "a total takes every step-th flight" {
  var list = FlightList.new(each(4, 100_000))
  list.extend([0, 1, 2, 3, 3])
  expect list.total(0, 1, 5, [1, 10, 100, 1000]) == 2111
  expect list.total(1, 2, 2, [1, 10, 100, 1000]) == 1010
}
