// The step that a screen rounds its duals up to, as a caller sees it.
import json { Json }
import pairings { Pool, Screening }

// Id i has just flight 0, and costs 1,000 + i units.
fn thousand_pairings(take empty: Pool) -> Pool {
  var pool = empty
  for id in 0..1000 { _ = pool.add(F64(1000 + id) * pool.cost_unit(), [0]) }
  pool
}

fn first_ids(count: Size) -> List<Int> { List.filled_by(count, id => id) }

test "the step shows when a huge dual has weakened a screen and a purge" {
  (other_dual, step, returned, purged) = each(
    (0.0, F64(1).ldexp(-24), 10, 889),
    (4_194_303.0, F64(1).ldexp(-24), 10, 889),
    (-1e17, F64(1).ldexp(-24), 10, 889),
    (4_194_304.0, F64(1).ldexp(-23), 10, 889),
    (1e12, 1.0 / 64.0, 10, 889),
    (1e15, 16.0, 24, 863),
    (1e17, 2048.0, 1000, 0),
  )

  var pool = thousand_pairings(Pool.new(2))
  screening = pool.screen([1010.0, other_dual])
  expect screening.step() == step and screening.ids == first_ids(Size(returned))
  expect screening.storage_bytes == 6000 and screening.largest_gap == 0.0
  expect pool.purge([1010.0, other_dual], 100.0).size == purged
}

test "the step is in the caller's money, and an empty pool reports it too" {
  (other_dual, step, returned) = each(
    (419_430_399.0, F64(100).ldexp(-24), 10),
    (419_430_400.0, F64(100).ldexp(-23), 10),
    (1e17, 1600.0, 24),
  )

  empty = Pool.with_cost_unit(2, 100.0)
  screening = thousand_pairings(empty).screen([101_000.0, other_dual])
  expect screening.step() == step and screening.ids == first_ids(Size(returned))
  expect empty.screen([101_000.0, other_dual]).step() == step
}

expect Pool.with_cost_unit(0, 100.0).screen([]).step() == F64(100).ldexp(-24)

test "the step is the unit's 2^-24, doubled until the highest dual is less than 2^46 steps" (
  duals: List<F64>,
) {
  unit = each(1.0, 1.1, 100.0, 1e9 / 60_000.0, 1e9)
  finite = duals.map(dual => if dual.is_finite() { dual } else { F64.max_value() })
  var step = unit.ldexp(-24)
  while finite.any(dual => dual >= step.ldexp(46)) { step *= 2.0 }
  expect Pool.with_cost_unit(u32(finite.size), unit).screen(finite).step() == step
}

test "a hugely negative dual counts as -2^46 steps, in a screen and in a purge" {
  (third, is_returned, is_purged) =
    each((194_405.0, true, false), (194_404.0, false, false), (194_403.0, false, true))
  var pool = Pool.new(3)
  id = pool.add(100.0, [0, 1, 2])
  duals = [-1e9, 4e6, third]
  expect pool.screen(duals).ids == [id].filter(_ => is_returned)
  expect pool.purge(duals, 0.0) == [id].filter(_ => is_purged)
}

test "a screening that a caller builds has a step of 0" {
  expect Screening { ids: [0], storage_bytes: 6, largest_gap: 1.5 }.step() == 0.0
}

data Saved { screening: Screening }

Saved is Json

test "a screening prints and saves with its step, and compares without it" {
  screening = Pool.new(1).screen([1e17])
  expect screening == Screening { ids: [], storage_bytes: 0, largest_gap: 0.0 }
  expect "{screening}".contains("steps of 2048")
  expect json.decode<Saved>(json.encode(Saved { screening })).screening.step() == 2048.0
}
