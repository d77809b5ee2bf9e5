// Costs as 16-bit floats. std's conversion rounds to the nearest, which may be up, so this module
// rounds down for itself.
//
// Past its sign, a half's bits are (dropped << 10) + kept, and its size is kept << dropped steps.

must only panic explicitly

import half { F16 }
import ./exact
import ./steps { Steps }
import ./units { Unit }

pub const largest_steps = 65_504 << 24
const largest_bits = 0x7bff
const minus_infinity_bits = 0xfc00
const sign_bit = 0x8000
const fraction_bits = 10

// An F64's exponent field is this much more than that of an equal half.
const exponent_offset = 1023 - 15

// Returns the nearest half at or below the cost's number of units. That is 65,504 for any greater
// number, and minus infinity for one below -65,504. The cost mustn't be a NaN.
pub inline fn round_down(cost: F64, unit: Unit = units.one) -> F16 {
  claim exact.is_rounded_down(result, exact.value(cost), unit.finest_step())

  // With nothing to divide by, a positive half with an exponent only drops the F64's last bits.
  bits = Int(cost.bits() >> (52 - fraction_bits)) - (exponent_offset << fraction_bits)
  if unit.is_one() and 1 << fraction_bits <= bits <= largest_bits {
    proof truncation_rounds_down(cost, F16.from_bits(u16(bits)), bits >> fraction_bits)
    F16.from_bits(u16(bits))
  } else {
    round_any_down(cost, unit)
  }
}

proof fn truncation_rounds_down(cost: F64, stored: F16, exponent: Int) {
  require 1 <= exponent <= 30 and exponent == Int(stored.bits()) >> 10
  require Int(cost.bits() >> 42) == Int(stored.bits()) + (exponent_offset << 10)

  claim exact.is_rounded_down(stored, exact.value(cost), exact.smallest_half())

  spec next = exact.finest_steps_in(stored) + (1 << (exponent - 1))
  prove exact.is_finite(stored)
  prove exact.half_value(stored) <= exact.value(cost) < next * exact.smallest_half() by {
    cases exponent
  }

  prove every other: F16 {
    if exact.is_finite(other) and exact.finest_steps_in(other) < next {
      exact.finest_steps_in(other) <= exact.finest_steps_in(stored)
    }
  }
}

fn round_any_down(cost: F64, unit: Unit) -> F16 {
  claim exact.is_rounded_down(result, exact.value(cost), unit.finest_step())

  from_steps(steps.at_most(cost, steps.finest_scale, unit))
}

// Returns how far a cost is above what it reads back as.
pub fn gap(cost: F64, stored: F16, unit: Unit = units.one) -> F64 {
  claim if not cost.is_nan() and (exact.is_finite(stored) or exact.is_minus_infinity(stored)) {
    not result.is_nan()
  }

  // Subtracting an infinite cost from itself would give a NaN.
  money = to_money(stored, unit)
  if cost == money { 0.0 } else { cost - money }
}

// The product is rounded to the nearest F64. That is never above the true cost, which is an F64.
pub fn to_money(stored: F16, unit: Unit) -> F64 {
  proof product_is_a_number(to_f64(stored), unit.amount)
  to_f64(stored) * unit.amount
}

proof fn product_is_a_number(count: F64, amount: F64) {
  require units.lowest <= amount <= units.highest

  claim count.is_nan() or not (count * amount).is_nan()
}

pub fn to_f64(stored: F16) -> F64 { F64(stored.to_f32()) }

// Returns a number that sorts as the cost does.
pub inline fn sort_key(stored: F16) -> u16 {
  if stored.bits() >= sign_bit { ~stored.bits() } else { stored.bits() + sign_bit }
}

pub inline fn is_minus_infinity(stored: F16) -> Bool { stored.bits() == minus_infinity_bits }

// Whether nothing sorts before it but NaNs.
pub inline fn is_lowest(stored: F16) -> Bool { stored.bits() >= minus_infinity_bits }

// Returns a finite half's exact value, in steps of the finest scale.
pub inline fn to_steps(stored: F16) -> Int {
  claim result == exact.finest_steps_in(stored)

  size = size_in_steps(stored.bits() & (sign_bit - 1))
  if stored.bits() >= sign_bit { -size } else { size }
}

// Does the same for the bits of a half that isn't negative.
pub inline fn size_in_steps(bits: u16) -> Int {
  proved require bits < sign_bit

  dropped = max((Int(bits) >> fraction_bits) - 1, 0)
  (Int(bits) - (dropped << fraction_bits)) << dropped
}

fn from_steps(count: Steps) -> F16 {
  claim exact.is_minus_infinity(result)
    or exact.is_finite(result) and exact.finest_steps_in(result) <= count
  claim every other: F16 {
    if exact.is_finite(other) and exact.finest_steps_in(other) <= count {
      exact.is_finite(result) and exact.finest_steps_in(other) <= exact.finest_steps_in(result)
    }
  }

  if count >= largest_steps { return F16.from_bits(largest_bits) }
  if count < -largest_steps { return F16.from_bits(minus_infinity_bits) }

  // The shift rounds a negative count away from zero. If that carries out of the fraction, it goes
  // into the exponent, as it should.
  dropped = max(u64(count.abs()).bit_width() - (fraction_bits + 1), 0)
  kept = (count >> dropped).abs()
  sign = if count < 0 { sign_bit } else { 0 }
  F16.from_bits(u16(sign + (dropped << fraction_bits) + kept))
}

pub proof fn keys_follow_costs(low: F16, high: F16) {
  require sort_key(low) <= sort_key(high)

  claim exact.finest_steps_in(low) <= exact.finest_steps_in(high)
  claim is_lowest(low) or not exact.is_minus_infinity(high)
}
