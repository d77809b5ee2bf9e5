// Says what number a float stands for, so that claims can add and compare floats with no rounding.
//
// Every F64 is a whole multiple of 2^-1074, so a value here is that multiple, as an unbounded
// integer. These definitions come straight from IEEE 754, and share nothing with the code.

// An infinity counts as 2^1024, which is beyond every finite F64.
pub spec fn value(x: F64) -> Int {
  if Int(x.bits() >> 63) == 1 { -magnitude(x) } else { magnitude(x) }
}

pub spec fn magnitude(x: F64) -> Int {
  exponent = Int((x.bits() >> 52) & 0x7ff)
  fraction = Int(x.bits() & 0xf_ffff_ffff_ffff)
  if exponent == 0 { fraction } else { ((1 << 52) + fraction) * (1 << (exponent - 1)) }
}
