fn tally_of(pairings: [(F64, Length, Size)]) -> Tally {
  var tally = Tally.new()
  for (cost, length, count) in pairings { tally.add(costs.round_down(cost), length, count) }
  tally
}

fn usual_of(pairings: [(F64, Length, Size)]) -> F64 { F64(tally_of(pairings).usual()).ldexp(-24) }

expect usual_of([]) == 0.0 and usual_of([(0.0, 3, 1)]) == 0.0
expect usual_of([(-3300.0, 3, 1)]) == 1024.0 and usual_of([(3.0, 0, 1)]) == 2.0
expect usual_of([(-1e9, 1, 70), (1100.0, 1, 30)]) == 1024.0

test "a quarter of the costs can be anything" {
  far = each(0.0, 1e-7, 1e9, -60_000.0, -1e9)
  expect usual_of([(far, each(0, 1, 65_535), 25), (8800.0, 8, 75)]) == 1024.0
}

test "a cost stays usual through removals, until a fifth or less of what is left has it" {
  (left, usual) = each((300, 1024), (26, 1024), (25, 32_768), (0, 32_768))
  var tally = tally_of([(1100.0, 1, left), (60_000.0, 1, 100)])
  tally.inherit(tally_of([(1100.0, 1, 900), (60_000.0, 1, 100)]))
  expect tally.usual() == usual << 24
}

test "extreme costs that were removed aren't inherited" {
  var tally = tally_of([(1100.0, 1, 500)])
  tally.inherit(tally_of([(1100.0, 1, 900), (60_000.0, 1, 290)]))
  expect List.filled_by(last_bucket + 1, bucket => tally.weight(bucket)).filter(n => n > 0) == [900]
}
