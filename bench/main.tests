import system { FakeLog, FakeStdout }

test "the benchmark's pool has the pairings that were asked for" {
  var rng = random.new(1), pool = Pool.new(50)
  add_pairings(edit pool, edit rng, 100, 14)
  expect pool.size == 100
  for id in 0..100 {
    expect pool.flights(id) is some(flights) and 2 <= flights.size <= 14
  }
}

expect parse_load([100, 50]) == Load { pairing_count: 100, flight_count: 50 }

expect parse_load([100, 50, 3, 9])
  == Load { pairing_count: 100, flight_count: 50, longest: 3, spike: 9.0 }

expect parse_load([100]) is none and parse_load([100, 0]) is none and parse_load([-1, 50]) is none

test "the timed removals leave a smaller pool"
    with Console = FakeStdout.new(), Log = FakeLog.new() {
  var rng = random.new(1), pool = Pool.new(50)
  add_pairings(edit pool, edit rng, 1000, 14)
  time_removals(edit pool, edit rng, Load { pairing_count: 1000, flight_count: 50 })
  expect 0 < pool.size < 200 and pool.next_id() == 1000
  expect Console.out.utf8_lossy().lines().size == 6
}

test "a unit makes every amount larger, and so removes the same pairings"
    with Console = FakeStdout.new(), Log = FakeLog.new() {
  sizes = [1.0, 128.0].map(unit => {
    var rng = random.new(1), pool = Pool.with_cost_unit(50, unit)
    add_pairings(edit pool, edit rng, 1000, 14)
    time_removals(edit pool, edit rng, Load { pairing_count: 1000, flight_count: 50 })
    pool.size
  })

  expect sizes[0] == sizes[1]
}
