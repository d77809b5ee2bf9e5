// A cost unit, and division by it.
//
// Dividing floats rounds to the nearest, which may be the unsafe direction. So this divides their
// significands as integers, and always rounds down.

must only panic explicitly

part proofs/units

import ./exact

pub const lowest = 1.0
pub const highest = 1_000_000_000.0

// A quotient has this many more bits than an F64's fraction, which is enough for the widest margin.
pub const extra_bits = 10

const fraction_bits = 52
const quotient_bits = fraction_bits + extra_bits
pub const exponent_bias = 1023

// The smallest F64 and the smallest half are this many binary places below 1.
pub const f64_places = 1074
pub const half_places = 24

// A unit's finest step is its significand times 2^(exponent - fraction_bits - half_places). An
// exact value counts smallest F64s, so there the power is the exponent plus this.
pub const finest_step_offset = f64_places - fraction_bits - half_places

// A significand with its sign.
pub type Dividend = Int where -(1 << 53) < it < 1 << 53

// The amount is significand * 2^(exponent - 52).
pub type Unit {
  pub readonly amount: F64,
  pub readonly significand: Int where 1 << 52 <= it < 1 << 53,
  pub readonly exponent: Int where 0 <= it <= 29,
  // Multiplying by this takes a small part of the time that dividing by the significand would.
  reciprocal: Int where 0 <= it,
}
  claim lowest <= @amount <= highest
  claim @finest_step() == @significand * (1 << (@exponent + finest_step_offset))
  claim @reciprocal * @significand < 1 << 115 <= (@reciprocal + 1) * @significand

pub const one = Unit.new(1.0)

pub fn Unit.new(amount: F64) -> Unit {
  proved require lowest <= amount <= highest

  claim identical(result.amount, amount) and result.finest_step() * (1 << 24) == exact.value(amount)

  significand = Int(amount.bits() & ((1 << fraction_bits) - 1)) + (1 << fraction_bits)
  exponent = Int(amount.bits() >> fraction_bits) - exponent_bias
  proof finest_step_is_whole(amount, significand, exponent)
  Unit { amount, significand, exponent, reciprocal: Int(((i128(1) << 115) - 1) / significand) }
}

// The exact value of 2^-24 of this unit.
pub spec fn Unit.finest_step(self) -> Int { exact.smallest_half_of(@amount) }

pub inline fn Unit.is_one(self) -> Bool {
  claim if result { @finest_step() == exact.smallest_half() }

  @amount.bits() == one.amount.bits()
}

// Returns n * 2^62 over the significand, rounded toward minus infinity.
pub inline fn Unit.divide(self, n: Dividend) -> Int {
  claim result * @significand <= n * (1 << quotient_bits) < (result + 1) * @significand

  // The reciprocal is a little low, so a negative number takes the next one up. Either way the
  // estimate is the quotient, or one less.
  estimate = Int((i128(n) * @reciprocal + min(n, 0)) >> 53)
  proof estimate_is_close(n, @significand, @reciprocal, estimate)

  // What is left is less than two significands, so the low 64 bits of each side are enough.
  left = (n <<% quotient_bits) -% estimate *% @significand

  // So the wrapping loses nothing.
  prove left == n * (1 << quotient_bits) - estimate * @significand
  estimate + Int(left >= @significand)
}
