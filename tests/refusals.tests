// What a call with several faults is refused for, in the words that a caller sees.
import pairings { Pool }

fn expect_refusal<E: Shown>(text: Str, call: fn(edit Pool) fails E) {
  var pool = Pool.new(2), refusal = "none"
  _ = pool.add(100.0, [0])
  call(edit pool) catch e { refusal = "{e}" }
  expect refusal == text and pool.size == 1 and pool.next_id() == 1
}

test "an add is refused for its cost, then its length, and then its first unknown flight" {
  too_many = List.filled(65_536, u32(7))
  cases: List<(F64, List<u32>, Text)> = [
    (F64.nan(), too_many, "the pairing's cost isn't a number"),
    (1.0, too_many, "the pairing has 65536 flights, and max_flights is 65535"),
    (1.0, [1, 7, 2], "flight 7 isn't in the schedule"),
  ]

  for (cost, flights, text) in cases {
    expect_refusal(text, (edit pool) => { _ = pool.add(cost, flights) })
  }
}

test "duals are refused for their number, and then the first that isn't finite, before a margin" {
  cases: List<(List<F64>, Text)> = [
    (List.filled(3, F64.nan()), "there are 3 duals, which isn't one for each flight"),
    ([F64.infinity(), F64.nan()], "the dual of flight 0 isn't finite"),
  ]

  for (duals, text) in cases {
    expect_refusal(text, (edit pool) => { _ = pool.screen(duals) })
    expect_refusal(text, (edit pool) => { _ = pool.purge(duals, -1.0) })
  }
}

test "a margin is refused for not being finite, and then for being negative" {
  (margin, text) =
    each((-F64.infinity(), "the margin isn't finite"), (-1.0, "the margin is negative"))
  expect_refusal(text, (edit pool) => { _ = pool.purge([0.0, 0.0], margin) })
}

test "a removal is refused for its first unknown id or flight" {
  expect_refusal("the pool has never given the id 9", (edit pool) => {
    _ = pool.remove_ids([0, 9, -1])
  })

  expect_refusal("flight 7 isn't in the schedule", (edit pool) => {
    _ = pool.remove_by_flights([0, 7, 2])
  })
}
