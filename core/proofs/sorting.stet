// Why counting the keys gives the order that a stable sort does.
part of tiles

spec fn count_below(keys: [u16], limit: Int) -> Int { keys.count(key => key < limit) }

spec fn count_at(keys: [u16], wanted: Int) -> Int { keys.count(key => key == wanted) }

// Where a row goes: after the lower keys, and after the earlier rows that have its own.
spec fn place(keys: [u16], row: Int) -> Int {
  require 0 <= row < keys.size

  claim 0 <= result < count_below(keys, keys[row] + 1) <= keys.size by {
    one_key_more(keys, keys[row])
    prove count_at(keys[..row], keys[row]) < count_at(keys, keys[row])
  }

  count_below(keys, keys[row]) + count_at(keys[..row], keys[row])
}

proof fn one_key_more(keys: [u16], key: Int) {
  claim count_below(keys, key + 1) == count_below(keys, key) + count_at(keys, key)
}

proof fn places_follow_keys(keys: [u16], first: Int, second: Int) {
  require 0 <= first < second < keys.size

  claim if keys[first] <= keys[second] {
    place(keys, first) < place(keys, second)
  } else {
    place(keys, first) > place(keys, second)
  }

  prove count_at(keys[..first], keys[first]) < count_at(keys[..second], keys[first])
}

proof fn places_give_order(stored: [F16], keys: [u16], order: [Slot]) {
  require keys.size == stored.size and order.size == keys.size and keys.size <= slots.max_count
  require every row, cost in stored { keys[row] == costs.sort_key(cost) }
  require every row in 0..keys.size { order[place(keys, row)] == row }

  claim is_cheapest_first(order, stored)

  // The rows' places are all different, so they fill the whole order.
  spec places = range_list(0, keys.size).map(row => place(keys, row))
  pigeonhole_in_range(places, at => at, 0, keys.size)
  prove every j in 0..order.size {
    every i in 0..j { turn(stored, order[i]) < turn(stored, order[j]) }
  } by {
    places_follow_keys(keys, min(order[i], order[j]), max(order[i], order[j]))
  }

  prove every row: Slot { order.has(row) == (row < stored.size) } by {
    prove row >= stored.size or order[place(keys, row)] == row
  }
}

proof fn one_order(first: [Slot], second: [Slot], stored: [F16]) {
  require is_cheapest_first(first, stored) and is_cheapest_first(second, stored)

  claim first == second

  prove every row in first { first.has(row) and second.has(row) }
  prove every row in second { second.has(row) and first.has(row) }

  same_members_sorted(first, second, (a, b) => turn(stored, a) < turn(stored, b))
}
