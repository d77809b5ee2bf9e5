// Why a pairing that a screen keeps has levels that meet its need.
part of sieves

proof fn notches_are_below(fewer: Int, notches: Int, fine: Int, scale: steps.Scale, shift: Size) {
  spec dropped = scale - steps.finest_scale + shift

  require fewer <= notches and notches * (1 << dropped) <= fine

  claim fewer * (1 << shift) * (1 << scale) <= fine * exact.smallest_half()

  shift_of_sum(shift, scale)
  shift_of_sum(dropped, steps.finest_scale)
  multiply_both_sides((1 << shift) * (1 << scale), (1 << dropped) * exact.smallest_half(), fewer)
}

proof fn levels_cover_prices(sieve: Sieve, flights: [u32]) {
  require every flight in flights { flight < sieve.prices.by_flight.size }

  spec sum = sieve.level_sum(flights)

  claim 0 <= sum <= flights.size * sieve.top
  claim sum >= max_level
    or prices.price_of(sieve.prices.by_flight, flights)
      <= (sum + flights.size * sieve.base) * (1 << sieve.shift)

  decreases flights.size

  if flights.last() is some(last) { levels_cover_prices(sieve, flights[..flights.size - 1]) }
}

// The sieve's reason for dropping a pairing is never true of one that a screen keeps.
proof fn kept_meets_need(sieve: Sieve, item: Item, need: u16, floor: F16) {
  require sieve.is_need(need, item.flights.size, floor)
  require costs.sort_key(floor) <= costs.sort_key(item.cost)
  require item.is_priced(sieve.prices) and item.is_kept(sieve.prices)

  claim need <= sieve.level_sum(item.flights) <= item.flights.size * sieve.top

  spec (sum, lift) = (sieve.level_sum(item.flights), item.flights.size * sieve.base)
  spec (notch, step) = (1 << sieve.shift, 1 << sieve.prices.scale)
  spec price = prices.price_of(sieve.prices.by_flight, item.flights)
  levels_cover_prices(sieve, item.flights)
  if sum < need {
    costs.keys_follow_costs(floor, item.cost)
    prove (need + lift - 1) * notch * step <= exact.half_value(item.cost) < price * step
  }
}
