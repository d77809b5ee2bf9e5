// Why a unit's parts stand for its amount, and its reciprocal for a division.
part of units

// This reads the sign and the exponent just as exact.value does. Stet's checker rejects the proof
// that the prover finds when they are read as one number.
proof fn finest_step_is_whole(amount: F64, significand: Int, exponent: Int) {
  require amount.bits() >> 63 == 0
  require exponent >= 0 and Int((amount.bits() >> 52) & 0x7ff) == exponent + exponent_bias
  require significand == Int(amount.bits() & 0xf_ffff_ffff_ffff) + (1 << 52)

  claim exact.smallest_half_of(amount) == significand * (1 << (exponent + finest_step_offset))
  claim exact.smallest_half_of(amount) * (1 << 24) == exact.value(amount)

  shift_of_sum(exponent + finest_step_offset, 24)
}

proof fn estimate_is_close(n: Dividend, divisor: Int, reciprocal: Int, estimate: Int) {
  spec product = n * reciprocal + min(n, 0)

  require divisor > 0 and reciprocal * divisor < 1 << 115 <= (reciprocal + 1) * divisor
  require estimate * (1 << 53) <= product < (estimate + 1) * (1 << 53)

  claim estimate * divisor <= n * (1 << quotient_bits) < (estimate + 2) * divisor

  // The product is low by at most n's size, which is less than one after the shift.
  prove product * divisor <= n * (1 << 115) <= (product + n.abs()) * divisor
  mul_monotonic(product + n.abs() + 1, (estimate + 2) * (1 << 53), divisor)
}
