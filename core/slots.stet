// A slot is a pairing's position among the consecutive ids of one batch.
import masks

pub type Slot = u16

pub const max_count = 1 << 16

// Returns the slots in rising order, without repeats.
//
// It sets a bit for each slot, and another for each word of those bits that isn't empty. So it has
// no branch that depends on the order, and a few slots don't cost a scan of all the words.
pub fn in_order(slots: [Slot]) -> List<Slot> {
  tested claim same as plain_in_order

  var words = [u64(0); max_count / 64], used = [u64(0); max_count / 64 / 64]
  for slot in slots {
    words[slot >> 6] |= u64(1) << (slot & 63)
    used[slot >> 12] |= u64(1) << ((slot >> 6) & 63)
  }

  var ordered = List<Slot>()
  ordered.reserve_exact(slots.size)
  for high, bits in used {
    each_bit(bits, middle => {
      word = high * 64 + middle
      each_bit(words[word], low => ordered.push(Slot(word * 64 + low)))
    })
  }

  ordered
}

fn plain_in_order(slots: [Slot]) -> List<Slot> {
  var ordered = slots.sorted()
  ordered.dedup()
  ordered
}

inline fn each_bit(bits: u64, visit: fn(masks.Lane64)) {
  var left = bits
  while left != 0 {
    visit(masks.first_set_bit(left))
    left = masks.clear_first_set_bit(left)
  }
}
