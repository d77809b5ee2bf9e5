const step = 1.0 / 16_777_216.0

test "a whole number of steps isn't rounded" (count: i32) {
  x = F64(count) * step
  expect at_most(x, finest_scale) == count
  expect at_least(x, finest_scale) == count
}

test "the smallest floats round away from zero on one side only" {
  tiny = each(F64.from_bits(1), F64.smallest_normal(), 1e-30, step.nextafter(0.0))
  expect at_most(tiny, finest_scale) == 0 and at_least(tiny, finest_scale) == 1
  expect at_most(-tiny, finest_scale) == -1 and at_least(-tiny, finest_scale) == 0
}

test "both zeros are no steps" {
  zero = each(0.0, -0.0)
  expect at_most(zero, finest_scale) == 0 and at_least(zero, finest_scale) == 0
}

test "a number that is out of range stops at the limit" {
  huge = each(4_194_304.0, 1e300, F64.infinity())
  expect at_most(huge, finest_scale) == max_steps
  expect at_most(-huge, finest_scale) == -max_steps
  expect at_least(-huge, finest_scale) == -max_steps
}

test "the scale grows only for a large positive number" {
  expect scale_to_cover(4_194_303.9) == finest_scale
  expect scale_to_cover(4_194_304.0) == finest_scale + 1
  expect scale_to_cover(-1e300) == finest_scale
  expect at_least(F64.max_value(), scale_to_cover(F64.max_value())) == max_steps
}

// Scaling by a power of two is exact for these, so the processor's floor and ceil are a reference.
test "rounding agrees with floor and ceil" (significand: Int, exponent: i8) {
  x = F64(significand).ldexp(Int(exponent))
  scale = scale_to_cover(x.abs())
  scaled = x.ldexp(1074 - scale)
  expect F64(at_most(x, scale)) == scaled.floor()
  expect F64(at_least(x, scale)) == scaled.ceil()
}

test "a margin agrees with ceil, as far as its limit" (significand: u64, exponent: i8) {
  x = F64(significand).ldexp(Int(exponent))
  expect F64(margin_of(x, finest_scale)) == min((x / step).ceil(), F64(max_margin))
}

test "a number is below zero just when the processor says so" (x: F64) {
  if not x.is_nan() { expect is_below_zero(x) == (x < 0.0) }
}

type WholeUnit = Int where 1 <= it <= 1_000_000_000

// A number that is near a multiple of the unit is the hardest to round.
test "rounding to steps of a unit agrees with integer division" (
  multiple: i16,
  offset: i8,
  whole: WholeUnit,
) {
  unit = Unit.new(F64(whole))
  count = Int(multiple) * whole + offset
  x = F64(count) * step
  expect at_most(x, finest_scale, unit) == count.floor_div(whole)
  expect at_least(x, finest_scale, unit) == count.ceil_div(whole)
  expect margin_of(x.abs(), finest_scale + 3, unit) == count.abs().ceil_div(8 * whole)
}

test "a quotient that is too small for an F64 still rounds away from zero on one side" {
  (unit, tiny) = (Unit.new(each(1.1, 100.0, 1e9)), F64.from_bits(1))
  expect at_most(tiny, finest_scale, unit) == 0 and at_least(tiny, finest_scale, unit) == 1
  expect at_most(-tiny, finest_scale, unit) == -1 and at_least(-tiny, finest_scale, unit) == 0
}

test "the scale grows at 4,194,304 units" {
  unit = Unit.new(each(1.1, 100.0, 1e9))
  limit = 4_194_304.0 * unit.amount
  expect scale_to_cover(limit.nextafter(0.0), unit) == finest_scale
  expect at_least(limit.nextafter(0.0), finest_scale, unit) == max_steps
  expect scale_to_cover(limit, unit) == finest_scale + 1
  expect at_least(-limit.nextafter(1e300), finest_scale, unit) == -max_steps
}

test "a margin in a unit is exact beyond an F64's 53 bits, as far as its limit" {
  unit = Unit.new(3.0)
  expect margin_of(F64(1 << 39), finest_scale, unit) == (1 << 63) / 3 + 1
  expect margin_of(each(F64(3 << 38), F64(1 << 40), 1e300), finest_scale, unit) == max_margin
}
