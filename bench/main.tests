test "the benchmark's pool has the pairings that were asked for" {
  var rng = random.new(1)
  pool = random_pool(edit rng, 100, 50)
  expect pool.size == 100
  for id in 0..100 {
    expect pool.flights(id) is some(flights) and 2 <= flights.size <= 14
  }
}
