fn stored(cost: F64) -> F64 { to_f64(round_down(cost)) }

expect stored(1000.4) == 1000.0 and stored(1000.5) == 1000.5 and stored(-1000.1) == -1000.5
expect stored(4095.9) == 4094.0 and stored(-4095.9) == -4096.0
expect stored(1e-300) == 0.0 and stored(-1e-300) == -1.0 / 16_777_216.0

test "a cost above the largest half is stored as that half" {
  expect stored(each(65_504.0, 65_505.0, 65_520.0, 1e9, F64.max_value(), F64.infinity()))
    == 65_504.0
}

test "a cost below the lowest half is stored as minus infinity" {
  expect stored(-65_504.0) == -65_504.0
  expect stored(each(-65_504.001, -1e9, F64.min_value(), -F64.infinity())) == -F64.infinity()
}

// This also shows that the claims' idea of a half is the one that std has.
test "every half is stored for itself, and for the costs just short of the next one" {
  for bits in 0..largest_bits {
    low = to_f64(F16.from_bits(u16(bits)))
    high = to_f64(F16.from_bits(u16(bits + 1)))
    expect stored(low) == low and stored(low.nextafter(high)) == low
    expect stored(high.nextafter(low)) == low
    expect stored(-high) == -high and stored(-high.nextafter(low)) == -high
    expect stored(-low.nextafter(high)) == -high
  }
}

test "no cost is rounded up" (cost: F64) {
  if not cost.is_nan() { expect stored(cost) <= cost }
}

test "the gap is what rounding lost" {
  expect gap(1000.25, round_down(1000.25)) == 0.25
  expect gap(70_000.0, round_down(70_000.0)) == 4496.0
  expect gap(-70_000.0, round_down(-70_000.0)) == F64.infinity()
  expect gap(-F64.infinity(), round_down(-F64.infinity())) == 0.0
}

test "every finite half's steps are the value that std gives it" {
  for bits in 0..1 << 16 {
    cost = F16.from_bits(u16(bits))
    if to_f64(cost).is_finite() { expect F64(to_steps(cost)) == to_f64(cost) * 16_777_216.0 }
  }
}

test "a lower cost has a lower sort key" (first: F64, second: F64) {
  if stored(first) < stored(second) {
    expect sort_key(round_down(first)) < sort_key(round_down(second))
  }
}

// A fused multiply-add rounds once, so its sign is that of the exact difference.
test "in any unit, the costs on either side of a half are stored on their own sides" {
  unit = Unit.new(each(1.1, 100.0, 431_000.0 / 60_000.0, 1e9))
  for bits in 1..=largest_bits {
    (low, high) = (to_f64(F16.from_bits(u16(bits - 1))), to_f64(F16.from_bits(u16(bits))))
    near = high * unit.amount
    for cost in [near.nextafter(0.0), near, near.nextafter(1e300)] {
      is_short = high.mul_add(unit.amount, -cost) > 0.0
      expect to_f64(round_down(cost, unit)) == if is_short { low } else { high }
      for signed in [cost, -cost] { expect to_money(round_down(signed, unit), unit) <= signed }
    }
  }
}
