test "a run has each row's flights where `locate` says, with the cheapest first" {
  count = each(0, 1, 32, 33, 95)
  length = each(0, 1, 3)
  var rows = Rows<u16>.new(length)
  for row in 0..count {
    cost = costs.round_down(F64(row * 37 % 101) - 50.0)
    rows.add(Slot(2 * row), cost, List.filled_by(length, k => u32(10 * row + k)))
  }

  arranged = arrange(rows)
  expect arranged.costs.map(cost => costs.to_f64(cost)).is_sorted()
  expect arranged.slots.sorted() == rows.slots
  for i, slot in arranged.slots {
    (start, step) = Run { length, first_rank: 7, end_rank: 7 + count, start: 0 }.locate(Slot(7 + i))
    expect List.filled_by(length, k => arranged.flights[start + k * step].flight())
      == rows.copy_flights(slot / 2)
    expect arranged.costs[i].bits() == rows.costs[slot / 2].bits()
  }
}
