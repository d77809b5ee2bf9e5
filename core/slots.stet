// A slot is a pairing's position, counted from the start of its batch or segment.

must only panic explicitly

import masks

pub type Slot = u16

pub const max_count = 1 << 16

// Returns the slots in rising order, without repeats.
//
// It sets a bit for each slot, and another for each word of those bits that isn't empty. So it has
// no branch that depends on the order, and a few slots don't cost a scan of all the words.
pub fn in_order(slots: [Slot]) -> List<Slot> {
  claim result.strictly_sorted((a, b) => a < b)
  claim every slot: Slot { result.has(slot) == slots.has(slot) }
  claim same as plain_in_order

  var words = [u64(0); max_count / 64], used = [u64(0); max_count / 64 / 64]
  for at, slot in slots {
    invariant every other: Slot { is_marked(words, other) == slots[..at].has(other) }
    invariant every other in slots[..at] { is_marked(used, other / 64) }

    mark(edit words, slot)
    mark(edit used, slot >> 6)
  }

  var ordered = List<Slot>()
  ordered.reserve_exact(slots.size)
  for high, bits in used {
    invariant has_those_below(ordered, slots, high * 64 * 64)

    var left = bits
    spec var from = 0
    while left != 0 {
      invariant 0 <= from <= 64 and has_those_below(ordered, slots, (high * 64 + from) * 64)
      invariant every k in 0..64 { has_bit(left, k) == (k >= from and has_bit(bits, k)) }

      middle = masks.first_set_bit(left)
      word = high * 64 + middle
      prove every slot in slots { not (high * 64 + from <= slot / 64 < word) }
      push_word(word, words[word], edit ordered, proof_only(slots))
      left = masks.clear_first_set_bit(left)
      spec from = middle + 1
    }
  }

  proof same_members_sorted(ordered, plain_in_order(slots), (a, b) => a < b)
  ordered
}

fn plain_in_order(slots: [Slot]) -> List<Slot> {
  claim result.strictly_sorted((a, b) => a < b)
  claim every slot: Slot { result.has(slot) == slots.has(slot) }

  var ordered = slots.sorted()
  ordered.dedup()
  ordered
}

spec fn is_marked(words: [u64], bit: Int) -> Bool {
  0 <= bit < 64 * words.size and has_bit(words[bit / 64], bit % 64)
}

inline fn mark<n>(edit words: [u64; n], bit: Slot) {
  proved require bit < 64 * n

  claim every other in 0..64 * n {
    is_marked(words, other) == (other == bit or is_marked(old words, other))
  }

  words[bit >> 6] |= u64(1) << (bit & 63)
}

// Whether `ordered` has just the slots that are below `end`, in rising order.
spec fn has_those_below(ordered: [Slot], slots: [Slot], end: Int) -> Bool {
  ordered.strictly_sorted((a, b) => a < b)
    and (every slot in ordered { slot < end and slots.has(slot) })
    and every slot in slots { slot >= end or ordered.has(slot) }
}

inline fn push_word(word: Size, bits: u64, edit ordered: List<Slot>, slots: ProofOnly<List<Slot>>) {
  proved require word < max_count / 64 and has_those_below(ordered, slots, word * 64)
  proved require every k in 0..64 { has_bit(bits, k) == slots.has(Slot(word * 64 + k)) }

  claim has_those_below(ordered, slots, word * 64 + 64)

  var left = bits
  spec var from = 0
  while left != 0 {
    invariant 0 <= from <= 64 and has_those_below(ordered, slots, word * 64 + from)
    invariant every k in 0..64 { has_bit(left, k) == (k >= from and has_bit(bits, k)) }

    low = masks.first_set_bit(left)
    prove every slot in slots { not (word * 64 + from <= slot < word * 64 + low) } by {
      prove not has_bit(left, slot - word * 64) or slot - word * 64 >= low
    }

    ordered.push(Slot(word * 64 + low))
    left = masks.clear_first_set_bit(left)
    spec from = low + 1
  }

  prove every slot in slots { not (word * 64 + from <= slot < word * 64 + 64) } by {
    prove not has_bit(left, slot - word * 64)
  }
}
