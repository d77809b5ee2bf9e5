fn plain_quotient(n: Dividend, unit: Unit) -> Int {
  Int((i128(n) << quotient_bits).floor_div(unit.significand))
}

test "a unit's parts make up its amount" {
  amount = each(1.0, 1.1, 2.5, 100.0, 65_536.0, 999_999_999.9, highest)
  unit = Unit.new(amount)
  expect unit.amount == amount and F64(unit.significand).ldexp(unit.exponent - 52) == amount
}

test "a quotient agrees with plain division" (n: Dividend, bits: u64) {
  // Mixing the bits gives a unit that uses all of its significand.
  unit = Unit.new(1.0 + F64((bits *% 0x9e37_79b9_7f4a_7c15) >> 12).ldexp(-52))
  expect unit.divide(n) == plain_quotient(n, unit)
}

test "a quotient is right at the ends of the range, and on either side of a whole one" {
  unit = Unit.new(each(1.0, F64(1).nextafter(2.0), 1.1, 100.0, F64(2).nextafter(1.0), highest))
  size = each(0, 1, 1 << 52, unit.significand - 1, unit.significand, (1 << 53) - 2, (1 << 53) - 1)
  for n in [size, -size] { expect unit.divide(n) == plain_quotient(n, unit) }
}
