expect bytes_per_flight(65_536) == 2 and bytes_per_flight(65_537) == 4

test "the highest flight reads back, on either side of the two-byte limit" {
  flight_count: u32 = each(1, 65_536, 65_537, 0xffff_ffff)
  var list = FlightList.new(flight_count)
  list.extend([flight_count - 1])
  list.extend([0, flight_count - 1])
  list.shrink_to_fit()
  expect List.filled_by(list.size(), i => list.at(i)) == [flight_count - 1, 0, flight_count - 1]
  expect (list.numbers is :narrow(_)) == (flight_count <= 65_536)
}
