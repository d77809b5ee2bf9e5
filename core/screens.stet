// The last stage of every screen, which compares stored costs with their flights' total prices.

must only panic explicitly

import half { F16, F16Pair }
import ./prices { Prices }
import ./slots { Slot }

// Returns the slots whose stored cost is below their total.
pub fn one_at_a_time(slots: [Slot], costs: [F16], totals: [Int], prices: Prices) -> List<Slot> {
  require costs.size == slots.size and totals.size == slots.size

  claim result
    == range_list(0, slots.size).filter(i => prices.exceeds(totals[i], costs[i])).map(i => slots[i])

  var kept = List<Slot>()
  for i in 0..slots.size {
    if prices.is_below(costs[i], totals[i]) { kept.push(slots[i]) }
  }

  kept
}

// Does the same, and takes the costs a pair at a time.
pub fn two_at_a_time(slots: [Slot], costs: [F16], totals: [Int], prices: Prices) -> List<Slot> {
  require costs.size == slots.size and totals.size == slots.size

  claim same as one_at_a_time
  claim every i, slot in slots {
    if prices.exceeds(totals[i], costs[i]) { result.has(slot) }
  }

  claim every found in result {
    any i, slot in slots { slot == found and prices.exceeds(totals[i], costs[i]) }
  }

  var kept = List<Slot>(), i: Size = 0
  while i + 2 <= slots.size {
    invariant i <= slots.size and kept == one_at_a_time.after(i).kept

    pair = F16Pair.load(costs, i)
    prove pair.first() == costs[i] and pair.second() == costs[i + 1]
    (first, second) = prices.are_below(pair, totals[i], totals[i + 1])

    // One pass here stands for two passes of the plain loop.
    prove one_at_a_time.after(i + 1).kept == if first { kept + [slots[i]] } else { kept }
    if first | second {
      if first { kept.push(slots[i]) }
      if second { kept.push(slots[i + 1]) }
    }

    i += 2
  }

  if i < slots.size and prices.is_below(costs[i], totals[i]) { kept.push(slots[i]) }
  kept
}
