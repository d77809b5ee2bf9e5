// Says what number a float stands for, so that claims can add and compare floats with no rounding.
//
// Every F64 is a whole multiple of 2^-1074, so a value here is that multiple, as an unbounded
// integer. These definitions come straight from IEEE 754, and share nothing with the code.
import half { F16 }

// An infinity counts as 2^1024, which is beyond every finite F64.
pub spec fn value(x: F64) -> Int {
  if Int(x.bits() >> 63) == 1 { -magnitude(x) } else { magnitude(x) }
}

pub spec fn magnitude(x: F64) -> Int {
  exponent = Int((x.bits() >> 52) & 0x7ff)
  fraction = Int(x.bits() & 0xf_ffff_ffff_ffff)
  if exponent == 0 { fraction } else { ((1 << 52) + fraction) * (1 << (exponent - 1)) }
}

// The sum of the duals of some flights.
pub spec fn total(duals: [F64], flights: [u32]) -> Int {
  flights.sum(flight => if flight < duals.size { value(duals[flight]) } else { 0 })
}

// A finite half's value, as a multiple of 2^-24.
pub spec fn finest_steps_in(x: F16) -> Int {
  exponent = Int((x.bits() >> 10) & 0x1f)
  fraction = Int(x.bits() & 0x3ff)
  count = if exponent == 0 { fraction } else { (1024 + fraction) << (exponent - 1) }
  if x.bits() >> 15 == 1 { -count } else { count }
}

// The value of 2^-24.
pub spec fn smallest_half() -> Int { 1 << 1050 }

// The value of 2^-24 of a cost unit. For a unit of at least 1, the division leaves no remainder.
pub spec fn smallest_half_of(unit: F64) -> Int { value(unit) / (1 << 24) }

pub spec fn half_value(x: F16) -> Int { finest_steps_in(x) * smallest_half() }

pub spec fn is_finite(x: F16) -> Bool { ((x.bits() >> 10) & 0x1f) != 0x1f }

pub spec fn is_minus_infinity(x: F16) -> Bool { x.bits() == 0xfc00 }

// From here on, a half counts cost units, and `finest_step` is the value of 2^-24 of one.
pub spec fn is_at_most(x: F16, limit: Int, finest_step: Int) -> Bool {
  is_minus_infinity(x) or is_finite(x) and finest_steps_in(x) * finest_step <= limit
}

pub spec fn is_below(x: F16, limit: Int, finest_step: Int) -> Bool {
  is_minus_infinity(x) or finest_steps_in(x) * finest_step < limit
}

pub spec fn is_above(x: F16, limit: Int, finest_step: Int) -> Bool {
  not is_minus_infinity(x) and finest_steps_in(x) * finest_step > limit
}

// Whether x is the greatest half, short of infinity, that is at or below the limit.
pub spec fn is_rounded_down(x: F16, limit: Int, finest_step: Int) -> Bool {
  is_at_most(x, limit, finest_step) and every other: F16 {
    if is_finite(other) and finest_steps_in(other) * finest_step <= limit {
      is_finite(x) and finest_steps_in(other) <= finest_steps_in(x)
    }
  }
}
