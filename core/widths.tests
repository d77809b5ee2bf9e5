expect bytes_per_flight(65_536) == 2 and bytes_per_flight(65_537) == 4

test "every position of every short length is stored, and compared with the limit" {
  for length in 0..40 {
    for at in 0..length {
      flights = List.filled_by(length, i => u32(if i == at { 65_535 } else { i + 1 }))
      expect are_below(flights, 65_536) and not are_below(flights, 65_535)

      var out = List.filled(length, u16(0))
      store(flights, edit out)
      expect out.map(stored => stored.flight()) == flights
    }
  }
}
