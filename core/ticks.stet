// Rounds an F64 to a whole number of ticks, in a chosen direction. Ticks are integers, so adding
// and comparing them loses nothing more.

must only panic explicitly

import ./exact

// A tick is 2^scale times the smallest F64, which is 2^-1074.
pub type Scale = Int where finest_scale <= it <= 2053

// A tick at this scale is 2^-24, the smallest half. Every half is a whole number of them.
pub const finest_scale = 1050

// This leaves room in an Int for the sum of 2^16 such counts, and for the difference of two sums.
pub const max_ticks = 1 << 46

pub type Ticks = Int where -max_ticks <= it <= max_ticks

// No stored cost is this far above the sum of 65,535 counts, so a wider margin would change
// nothing.
pub const max_margin = 1 << 62

pub type Margin = Int where 0 <= it <= max_margin

// An F64's 53-bit significand is within max_ticks once it has lost this many bits.
const spare_bits = 7

// An F64 taken apart. Its magnitude is significand * 2^exponent times the smallest F64.
type Parts {
  is_negative: Bool,
  significand: Int where 0 <= it < 1 << 53,
  exponent: Int where 0 <= it <= 2046,
}

fn parts_of(x: F64) -> Parts {
  claim exact.magnitude(x) == result.significand * (1 << result.exponent)
  claim exact.value(x) == if result.is_negative { -exact.magnitude(x) } else { exact.magnitude(x) }
  claim result.exponent == 0 or result.significand >= 1 << 52

  bits = x.bits()
  is_negative = bits >> 63 == 1
  biased = Int((bits >> 52) & 0x7ff)
  fraction = Int(bits & 0xf_ffff_ffff_ffff)
  if biased == 0 {
    return Parts { is_negative, significand: fraction, exponent: 0 }
  }

  Parts { is_negative, significand: fraction + (1 << 52), exponent: biased - 1 }
}

// Minus zero isn't negative.
pub fn is_below_zero(x: F64) -> Bool {
  claim result == (exact.value(x) < 0)

  parts = parts_of(x)
  parts.is_negative and parts.significand > 0
}

// Returns the most ticks that are at or below x. If x is out of range, it returns the nearer limit.
pub fn at_most(x: F64, scale: Scale) -> Ticks {
  claim result * (1 << scale) <= exact.value(x) or result == -max_ticks
  claim exact.value(x) < (result + 1) * (1 << scale) or result == max_ticks

  parts_of(x).round_down(scale)
}

// Returns the fewest ticks that are at or above x, or -max_ticks if x is lower still.
pub fn at_least(x: F64, scale: Scale) -> Ticks {
  proved require scale_to_cover(x) <= scale

  claim exact.value(x) <= result * (1 << scale)
  claim (result - 1) * (1 << scale) < exact.value(x) or result == -max_ticks

  parts = parts_of(x)
  -Parts { ..parts, is_negative: not parts.is_negative }.round_down(scale)
}

// Returns the fewest ticks that are at or above x, or max_margin if that is fewer.
pub fn margin_of(x: F64, scale: Scale) -> Margin {
  proved require exact.value(x) >= 0

  claim exact.value(x) <= result * (1 << scale) or result == max_margin
  claim (result - 1) * (1 << scale) < exact.value(x)

  parts = parts_of(x)
  if parts.exponent <= scale {
    dropped = scale - parts.exponent
    count = -shift_down(-parts.significand, dropped)
    proof ceiling_scales(parts.significand, count, 1 << dropped, 1 << parts.exponent, 1 << scale)
    return count
  }

  // A significand of 53 bits has room for 9 more.
  gained = parts.exponent - scale
  proof shift_of_sum(gained, scale)
  if gained <= 9 { return parts.significand << gained }

  proof mul_monotonic(max_margin, parts.significand * (1 << gained), 1 << scale)
  max_margin
}

proof fn ceiling_scales(n: Int, count: Int, ratio: Int, unit: Int, tick: Int) {
  require unit > 0 and tick == ratio * unit and (count - 1) * ratio < n <= count * ratio

  claim (count - 1) * tick < n * unit <= count * tick
}

// Returns the finest scale at which x is below max_ticks.
pub fn scale_to_cover(x: F64) -> Scale {
  claim if exact.magnitude(x) < max_ticks * (1 << finest_scale) { result == finest_scale }
  claim result == finest_scale or max_ticks / 2 * (1 << result) <= exact.value(x)

  parts = parts_of(x)
  proof shift_of_sum(parts.exponent, spare_bits)
  proof if parts.exponent + spare_bits > finest_scale { shift_of_sum(parts.exponent - 1044, 1044) }
  if parts.is_negative { finest_scale } else { max(finest_scale, parts.exponent + spare_bits) }
}

fn Parts.round_down(self, scale: Scale) -> Ticks {
  proved require @exponent == 0 or @significand >= 1 << 52

  spec value = (if @is_negative { -@significand } else { @significand }) * (1 << @exponent)

  claim result * (1 << scale) <= value or @is_negative and scale - @exponent < spare_bits
  claim if @is_negative and scale - @exponent < spare_bits { result == -max_ticks }
  claim value < (result + 1) * (1 << scale) or result == max_ticks

  dropped = scale - @exponent
  if dropped < spare_bits {
    proof shift_of_sum(@exponent - scale + spare_bits - 1, scale - spare_bits + 1)
    return if @is_negative { -max_ticks } else { max_ticks }
  }

  proof shift_of_sum(dropped, @exponent)
  shift_down(if @is_negative { -@significand } else { @significand }, dropped)
}

// Divides by 2^count, rounding toward minus infinity, for a count of any size.
pub inline fn shift_down(n: Int, count: Size) -> Int {
  claim result * (1 << count) <= n < (result + 1) * (1 << count)

  n >> min(count, 63)
}
