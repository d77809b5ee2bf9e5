// Why dividing significands and shifting the quotient gives an exact count of steps.
part of steps

// A count of steps compares with a half in money as it does in units.
pub proof fn unit_cancels(cost: F16, count: Int, scale: Scale, unit: Unit) {
  spec (in_units, in_money) = (count * (1 << scale), count * worth(scale, unit))

  claim exact.is_below(cost, in_units, exact.smallest_half())
    == exact.is_below(cost, in_money, unit.finest_step())
  claim exact.is_above(cost, in_units, exact.smallest_half())
    == exact.is_above(cost, in_money, unit.finest_step())

  spec (ratio, fine) = (1 << (scale - finest_scale), exact.finest_steps_in(cost))
  factor_keeps_order(fine, count, ratio, exact.smallest_half(), 1 << scale)
  factor_keeps_order(fine, count, ratio, unit.finest_step(), worth(scale, unit))
}

proof fn factor_keeps_order(fine: Int, count: Int, ratio: Int, finest_step: Int, step: Int) {
  require finest_step > 0 and step == finest_step * ratio

  claim (fine * finest_step < count * step) == (fine < count * ratio)
  claim (fine * finest_step > count * step) == (fine > count * ratio)
}

proof fn worth_from_parts(scale: Scale, unit: Unit) {
  claim worth(scale, unit) == unit.significand * (1 << (scale + unit.exponent - 52))

  shift_of_sum(unit.exponent + units.finest_step_offset, scale - finest_scale)
}

proof fn count_is_exact(parts: Parts, scale: Scale, unit: Unit, quotient: Int, count: Int) {
  spec dropped = scale + unit.exponent + units.extra_bits - parts.exponent
  spec (n, divisor, step) = (parts.signed(), unit.significand, worth(scale, unit))

  require dropped >= 0 and count * (1 << dropped) <= quotient < (count + 1) * (1 << dropped)
  require quotient * divisor <= n * (1 << 62) < (quotient + 1) * divisor

  claim count * step <= parts.value() < (count + 1) * step

  worth_from_parts(scale, unit)
  shift_of_sum(scale + unit.exponent - 52, 62)
  floor_scales(n, count, divisor * (1 << dropped), 1 << parts.exponent, step)
}

proof fn floor_scales(n: Int, count: Int, divisor: Int, power: Int, step: Int) {
  require power > 0 and step * (1 << 62) == divisor * power
  require count * divisor <= n * (1 << 62) < (count + 1) * divisor

  claim count * step <= n * power < (count + 1) * step
}

proof fn is_past_any_margin(parts: Parts, scale: Scale, unit: Unit) {
  require parts.is_normal() and parts.exponent > scale + unit.exponent + units.extra_bits

  claim max_margin * worth(scale, unit) < parts.significand * (1 << parts.exponent)

  shift_of_sum(scale + unit.exponent - 52, 62)
  is_lower(unit.significand, scale + unit.exponent + 10, parts.significand, parts.exponent)
}

// Numbers compare by their exponents first, if the higher one's significand is full.
proof fn is_lower(low: Int, low_exponent: Int, high: Int, high_exponent: Int) {
  require 0 <= low < 1 << 53 and 1 << 52 <= high and 0 <= low_exponent <= high_exponent
  require low_exponent < high_exponent or low < high

  claim low * (1 << low_exponent) < high * (1 << high_exponent)
}

proof fn scale_covers(parts: Parts, scale: Scale, unit: Unit) {
  require parts.is_negative or parts.lowest_scale(unit) <= scale

  claim parts.value() < max_steps * worth(scale, unit)

  if not parts.is_negative {
    worth_from_parts(scale, unit)
    is_lower(parts.significand, parts.exponent, unit.significand, scale + unit.exponent - 6)
  }
}

proof fn scale_is_needed(parts: Parts, scale: Scale, unit: Unit) {
  require parts.is_normal() and finest_scale < scale and scale == parts.lowest_scale(unit)

  claim 2 * unit.finest_step() <= worth(scale, unit)
  claim max_steps / 2 * worth(scale, unit) <= parts.significand * (1 << parts.exponent)

  worth_from_parts(scale, unit)
  shift_of_sum(scale + unit.exponent - 52, 45)
  if parts.significand != unit.significand {
    is_lower(unit.significand, scale + unit.exponent - 7, parts.significand, parts.exponent)
  }
}
