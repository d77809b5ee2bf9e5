// Rounds an F64 to a whole number of steps, in a chosen direction. Those are integers, so adding
// and comparing them loses nothing more. A screen reports the step that it used to its caller.

must only panic explicitly

part proofs/steps

import half { F16 }
import ./exact
import ./units { Unit }

// A step is 2^(scale - 1074) of a cost unit. The smallest F64 is 2^-1074.
pub type Scale = Int where finest_scale <= it <= 2053

// A step at this scale is 2^-24 of a unit, the smallest half. Every half is a whole number of them.
pub const finest_scale = units.f64_places - units.half_places

// This leaves room in an Int for the sum of 2^16 such counts, and for the difference of two sums.
pub const max_steps = 1 << 46

pub type Steps = Int where -max_steps <= it <= max_steps

// No stored cost is this far above the longest pairing's price, so a wider margin would change
// nothing.
pub const max_margin = 1 << 62

pub type Margin = Int where 0 <= it <= max_margin

// An F64's 53-bit significand is within max_steps once it has lost this many bits.
const spare_bits = 7

// An F64 taken apart. Its magnitude is significand * 2^exponent times the smallest F64.
type Parts {
  is_negative: Bool,
  significand: Int where 0 <= it < 1 << 53,
  exponent: Int where 0 <= it <= 2046,
}

spec fn Parts.value(self) -> Int { @signed() * (1 << @exponent) }

spec fn Parts.is_normal(self) -> Bool { @exponent == 0 or @significand >= 1 << 52 }

fn parts_of(x: F64) -> Parts {
  claim exact.magnitude(x) == result.significand * (1 << result.exponent)
  claim exact.value(x) == if result.is_negative { -exact.magnitude(x) } else { exact.magnitude(x) }
  claim result.is_normal()

  bits = x.bits()
  is_negative = bits >> 63 == 1
  biased = Int((bits >> 52) & 0x7ff)
  fraction = Int(bits & 0xf_ffff_ffff_ffff)
  if biased == 0 {
    return Parts { is_negative, significand: fraction, exponent: 0 }
  }

  Parts { is_negative, significand: fraction + (1 << 52), exponent: biased - 1 }
}

// Minus zero isn't negative.
pub fn is_below_zero(x: F64) -> Bool {
  claim result == (exact.value(x) < 0)

  parts = parts_of(x)
  parts.is_negative and parts.significand > 0
}

// The exact value of one step, in the caller's money.
pub spec fn worth(scale: Scale, unit: Unit) -> Int {
  claim result > 0

  unit.finest_step() * (1 << (scale - finest_scale))
}

// Returns one step in the caller's money. It has the unit's significand, so an F64 holds it
// exactly.
pub fn to_money(scale: Scale, unit: Unit) -> F64 {
  claim exact.value(result) == worth(scale, unit)

  exponent = unit.exponent + scale - units.f64_places
  biased = exponent + units.exponent_bias
  step = F64.from_bits(u64((biased << 52) + unit.significand - (1 << 52)))
  proof worth_from_parts(scale, unit)
  step
}

// Returns the most steps that are at or below x. If x is out of range, it returns the nearer limit.
pub fn at_most(x: F64, scale: Scale, unit: Unit = units.one) -> Steps {
  claim result * worth(scale, unit) <= exact.value(x) or result == -max_steps
  claim exact.value(x) < (result + 1) * worth(scale, unit) or result == max_steps

  parts_of(x).round_down(scale, unit)
}

// Returns the fewest steps that are at or above x, or -max_steps if x is lower still.
pub fn at_least(x: F64, scale: Scale, unit: Unit = units.one) -> Steps {
  proved require scale_to_cover(x, unit) <= scale

  claim exact.value(x) <= result * worth(scale, unit)
  claim (result - 1) * worth(scale, unit) < exact.value(x) or result == -max_steps

  -parts_of(x).negated().round_down(scale, unit)
}

// Returns the fewest steps that are at or above x, or max_margin if that is fewer.
pub fn margin_of(x: F64, scale: Scale, unit: Unit = units.one) -> Margin {
  proved require exact.value(x) >= 0

  claim exact.value(x) <= result * worth(scale, unit) or result == max_margin
  claim (result - 1) * worth(scale, unit) < exact.value(x)

  min(-parts_of(x).negated().divide(scale, unit), max_margin)
}

// Returns the finest scale at which x is below max_steps.
pub fn scale_to_cover(x: F64, unit: Unit = units.one) -> Scale {
  claim if exact.magnitude(x) < max_steps * unit.finest_step() { result == finest_scale }
  claim result == finest_scale or max_steps / 2 * worth(result, unit) <= exact.value(x)
  claim every scale: Scale {
    if scale >= result { exact.value(x) < max_steps * worth(scale, unit) }
  } by {
    if scale >= result { scale_covers(parts_of(x), scale, unit) }
  }

  parts = parts_of(x)
  scale = max(finest_scale, parts.lowest_scale(unit))
  proof if scale > finest_scale { scale_is_needed(parts, scale, unit) }
  if parts.is_negative { finest_scale } else { scale }
}

// Returns the scale at which the number's magnitude is just within max_steps.
inline fn Parts.lowest_scale(self, unit: Unit) -> Int {
  @exponent - unit.exponent - Int(@significand < unit.significand) + spare_bits
}

inline fn Parts.negated(self) -> Parts { Parts { ..self, is_negative: not @is_negative } }

inline fn Parts.signed(self) -> units.Dividend {
  if @is_negative { -@significand } else { @significand }
}

inline fn Parts.round_down(self, scale: Scale, unit: Unit) -> Steps {
  spec step = worth(scale, unit)

  proved require @is_normal()

  claim result * step <= @value() or result == -max_steps
  claim @value() < (result + 1) * step or result == max_steps

  if unit.is_one() {
    proof shift_of_sum(scale - finest_scale, finest_scale)
    return @shift(scale)
  }

  count = @divide(scale, unit)
  count.clamp(-max_steps, max_steps)
}

// With a unit of 1 there is nothing to divide by, and this takes less than half the time.
inline fn Parts.shift(self, scale: Scale) -> Steps {
  proved require @is_normal()

  claim result * (1 << scale) <= @value() or result == -max_steps
  claim @value() < (result + 1) * (1 << scale) or result == max_steps

  dropped = scale - @exponent
  if dropped < spare_bits {
    proof shift_of_sum(@exponent - scale + spare_bits - 1, scale - spare_bits + 1)
    return if @is_negative { -max_steps } else { max_steps }
  }

  proof shift_of_sum(dropped, @exponent)
  shift_down(@signed(), dropped)
}

// Returns the most steps that are at or below the number. Past max_margin in size, it may stop at
// that.
inline fn Parts.divide(self, scale: Scale, unit: Unit) -> Int {
  spec step = worth(scale, unit)

  proved require @is_normal()

  claim result * step <= @value() or result == -max_margin
  claim @value() < (result + 1) * step or result == max_margin
  claim result > Int.min_value()

  dropped = scale + unit.exponent + units.extra_bits - @exponent
  if dropped < 0 {
    proof is_past_any_margin(self, scale, unit)
    return if @is_negative { -max_margin } else { max_margin }
  }

  quotient = unit.divide(@signed())
  count = shift_down(quotient, dropped)
  proof count_is_exact(self, scale, unit, quotient, count)
  count
}

// Divides by 2^count, rounding toward minus infinity, for a count of any size.
pub inline fn shift_down(n: Int, count: Size) -> Int {
  claim result * (1 << count) <= n < (result + 1) * (1 << count)

  n >> min(count, 63)
}
