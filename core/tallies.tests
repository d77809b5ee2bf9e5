fn usual_of(pairings: [(F64, Length, Size)]) -> F64 {
  var tally = Tally.new()
  for (cost, length, count) in pairings { tally.add(costs.round_down(cost), length, count) }
  F64(tally.usual()).ldexp(-24)
}

expect usual_of([]) == 0.0 and usual_of([(0.0, 3, 1)]) == 0.0
expect usual_of([(-3300.0, 3, 1)]) == 1024.0 and usual_of([(3.0, 0, 1)]) == 2.0
expect usual_of([(-1e9, 1, 70), (1100.0, 1, 30)]) == 1024.0

test "a quarter of the costs can be anything" {
  far = each(0.0, 1e-7, 1e9, -60_000.0, -1e9)
  expect usual_of([(far, each(0, 1, 65_535), 25), (8800.0, 8, 75)]) == 1024.0
}
