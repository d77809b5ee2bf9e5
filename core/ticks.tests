const tick = 1.0 / 16_777_216.0

test "a whole number of ticks isn't rounded" (count: i32) {
  x = F64(count) * tick
  expect at_most(x, finest_scale) == count
  expect at_least(x, finest_scale) == count
}

test "the smallest floats round away from zero on one side only" {
  tiny = each(F64.from_bits(1), F64.smallest_normal(), 1e-30, tick.nextafter(0.0))
  expect at_most(tiny, finest_scale) == 0 and at_least(tiny, finest_scale) == 1
  expect at_most(-tiny, finest_scale) == -1 and at_least(-tiny, finest_scale) == 0
}

test "both zeros are no ticks" {
  zero = each(0.0, -0.0)
  expect at_most(zero, finest_scale) == 0 and at_least(zero, finest_scale) == 0
}

test "a number that is out of range stops at the limit" {
  huge = each(4_194_304.0, 1e300, F64.infinity())
  expect at_most(huge, finest_scale) == max_ticks
  expect at_most(-huge, finest_scale) == -max_ticks
  expect at_least(-huge, finest_scale) == -max_ticks
}

test "the scale grows only for a large positive number" {
  expect scale_to_cover(4_194_303.9) == finest_scale
  expect scale_to_cover(4_194_304.0) == finest_scale + 1
  expect scale_to_cover(-1e300) == finest_scale
  expect at_least(F64.max_value(), scale_to_cover(F64.max_value())) == max_ticks
}

// Scaling by a power of two is exact for these, so the processor's floor and ceil are a reference.
test "rounding agrees with floor and ceil" (significand: Int, exponent: i8) {
  x = F64(significand).ldexp(Int(exponent))
  scale = scale_to_cover(x.abs())
  scaled = x.ldexp(1074 - scale)
  expect F64(at_most(x, scale)) == scaled.floor()
  expect F64(at_least(x, scale)) == scaled.ceil()
}

test "a margin agrees with ceil, as far as its limit" (significand: u64, exponent: i8) {
  x = F64(significand).ldexp(Int(exponent))
  expect F64(margin_of(x, finest_scale)) == min((x / tick).ceil(), F64(max_margin))
}

test "a number is below zero just when the processor says so" (x: F64) {
  if not x.is_nan() { expect is_below_zero(x) == (x < 0.0) }
}
