// Up to 65,536 pairings with consecutive positions, in a group for each length.

must only panic explicitly

import half { F16 }
import parallel
import ./items { Item, RemovedSlots }
import ./prices { Prices }
import ./rooms
import ./rows { Length, Rows, are_costs, max_length }
import ./slots { Slot }
import ./widths { Width }

// A screen gives a core about this many flights at a time, and does fewer without other cores.
const piece_size = 8192

// A group has no list of its own for costs. Short lists that grow side by side leave the
// allocator's pages half empty, so the fewer there are, the better.
data Entry { cost: F16, group: u16 }

pub type Batch<W: Width> {
  pub readonly groups: List<Rows<W>> = [],
  group_by_length: List<u16?> = [],
  // How many pairings of each length to make room for at once.
  expected: List<u32> = [],
  // These are by slot.
  entries: List<Entry> = [],
  // The pairings, by slot.
  pub readonly contents: ProofOnly<List<Item>> = proof_only([]),
}
  claim @entries.size == @contents.size and @contents.size <= slots.max_count
  claim @groups.sum(rows => rows.contents.size) == @contents.size
  claim every rows in @groups { rows.contents.size > 0 and is_part_of(rows, @contents) }
  claim every rows in @groups { rows.slots.strictly_sorted((a, b) => a < b) }
  claim every slot, entry in @entries {
    entry.cost == @contents[slot].cost
      and entry.group < @groups.size
      and @groups[entry.group].slots.has(Slot(slot))
  }
  claim is_index(@group_by_length, @groups)

// Whether each row is the pairing that its slot names.
pub spec fn is_part_of<W: Width>(rows: Rows<W>, contents: [Item]) -> Bool {
  every row, slot in rows.slots {
    slot < contents.size and rows.contents[row] == contents[slot]
  }
}

// Whether the groups share out all the pairings, with the shortest first and no group empty.
pub spec fn is_split<W: Width>(groups: [read Rows<W>], contents: [Item]) -> Bool {
  groups.sum(rows => rows.contents.size) == contents.size
    and (every rows in groups { rows.contents.size > 0 and is_part_of(rows, contents) })
    and (every slot: Slot {
      slot >= contents.size or any rows in groups { rows.slots.has(slot) }
    })
    and every k in 1..groups.size { groups[k - 1].length <= groups[k].length }
}

spec fn is_index<W: Width>(by_length: [u16?], groups: [Rows<W>]) -> Bool {
  (every group, rows in groups {
    rows.length < by_length.size and by_length[rows.length] is some(found) and found == group
  })
    and every length, entry in by_length {
      if entry is some(group) { group < groups.size and groups[group].length == length }
    }
}

internal fn Batch.new() -> Batch<W> {
  claim result.contents.size == 0

  Batch {}
}

// Returns an empty batch that expects pairings like this one's, and so seldom has to grow.
internal fn Batch.successor(self) -> Batch<W> {
  claim result.contents.size == 0

  var expected = List.filled(@group_by_length.size, u32(0))
  for rows in @groups { expected[rows.length] = u32(rows.slots.size) }
  Batch { expected, entries: rooms.for_about(@size()) }
}

internal fn Batch.size(self) -> Size {
  claim result == @contents.size

  @entries.size
}

internal inline fn Batch.add(edit self, cost: F16, flights: [u32]) {
  proved require @contents.size < slots.max_count and flights.size <= max_length
  proved require flights.all(flight => flight < W.limit)

  claim @contents == old @contents + [Item { cost, flights }]

  group = group_of(flights.size, @expected, edit @groups, edit @group_by_length)
  spec before = @groups
  edit rows = @groups[group]
  slot = Slot(@entries.size)
  rooms.push(edit @entries, Entry { cost, group })
  rows.add(slot, cost, flights)
  @contents = proof_only(@contents + [Item { cost, flights }])
}

// Finds a length's group, or starts one. It isn't a method, since a batch has no empty group.
inline fn group_of<W: Width>(
  length: Length,
  expected: [u32],
  edit groups: List<Rows<W>>,
  edit by_length: List<u16?>,
) -> u16 {
  proved require is_index(by_length, groups)

  claim is_index(by_length, groups) and result < groups.size and groups[result].length == length
  claim identical(groups, old groups)
    or result == old groups.size
      and groups[result].contents.size == 0
      and identical(groups, old groups + [groups[result]])

  if length < by_length.size and by_length[length] is some(group) { return group }

  // Each group has a length of its own, and none has this one.
  proof pigeonhole_in_range(
    groups.map(rows => rows.length) + [length],
    each => each,
    0,
    max_length + 1,
  )
  group = u16(groups.size)
  rooms.push(edit groups, Rows<W>.new(length, expected.get(length) else 0))
  rooms.grow_to(edit by_length, length + 1, none)
  by_length[length] = group
  group
}

// Returns the groups, with the shortest first.
internal fn Batch.groups_by_length(self) -> List<read Rows<W>> {
  claim is_split(result, @contents)

  var used = List<read Rows<W>>()
  for at, rows in @groups {
    invariant used.sum(found => found.contents.size)
      == @groups[..at].sum(found => found.contents.size)
    invariant every found in used { found.contents.size > 0 and is_part_of(found, @contents) }

    used.push(rows)
  }

  used.sort_by(rows => rows.length)
  used
}

internal fn Batch.cost(self, slot: Slot) -> F16 {
  proved require slot < @contents.size

  claim result == @contents[slot].cost

  @entries[slot].cost
}

// Returns the costs of one group's rows in start..end.
internal inline fn Batch.costs_of(self, rows: Rows<W>, start: Size, end: Size) -> List<F16> {
  proved require is_part_of(rows, @contents) and start <= end <= rows.contents.size

  claim are_costs(result, rows.contents[start..end])

  rows.slots[start..end].map(slot => @entries[slot].cost)
}

internal fn Batch.length(self, slot: Slot) -> Size {
  proved require slot < @contents.size

  claim result == @contents[slot].flights.size

  @groups[@entries[slot].group].length
}

internal fn Batch.copy_flights(self, slot: Slot) -> List<u32> {
  proved require slot < @contents.size

  claim result == @contents[slot].flights

  rows = @groups[@entries[slot].group]
  rows.copy_flights(Slot(rows.slots.partition_point(earlier => earlier < slot)))
}

// Some of one group's rows.
data Piece { group: Size, start: Size, end: Size }

// Returns the slots of the held pairings that a screen keeps, in rising order.
internal fn Batch.screen(self, prices: Prices, removed: RemovedSlots) -> List<Slot> {
  proved require every item in @contents { item.is_priced(prices) }

  claim items.are_kept(result, @contents, prices, removed)

  // With `map` in place of `filled_by`, this proves here, but not in a program that imports it.
  pieces = @pieces()
  kept = if @groups.sum(rows => rows.flights().size) <= piece_size {
    List.filled_by(pieces.size, k => @screen_piece(pieces[k], prices, removed))
  } else {
    parallel.filled_by(pieces.size, k => @screen_piece(pieces[k], prices, removed))
  }

  all = kept.flatten()
  proof pieces_join(self, pieces, kept, prices, removed)
  slots.in_order(all)
}

spec fn Batch.is_piece(self, piece: Piece) -> Bool {
  piece.group < @groups.size and piece.start <= piece.end <= @groups[piece.group].slots.size
}

spec fn Piece.has(self, group: Int, row: Int) -> Bool { @group == group and @start <= row < @end }

spec fn Batch.is_covered(self, pieces: [Piece]) -> Bool {
  every group, rows in @groups {
    every row in 0..rows.slots.size { pieces.any(piece => piece.has(group, row)) }
  }
}

fn Batch.pieces(self) -> List<Piece> {
  claim every piece in result { @is_piece(piece) }
  claim @is_covered(result)

  var pieces = List<Piece>()
  for group, rows in @groups {
    rows_per_piece = max(piece_size / max(rows.length, 1), 1)
    var start: Size = 0
    while start < rows.slots.size {
      invariant every k, other in @groups {
        every row in 0..other.slots.size {
          k > group or k == group and row >= start or pieces.any(piece => piece.has(k, row))
        }
      }

      end = min(start + rows_per_piece, rows.slots.size)
      pieces.push(Piece { group, start, end })
      start = end
    }
  }

  pieces
}

// Whether `part` has all that a screen keeps of a piece, and nothing that it doesn't keep.
spec fn Batch.is_answer(
  self,
  part: [Slot],
  piece: Piece,
  prices: Prices,
  removed: RemovedSlots,
) -> Bool {
  (every slot in part {
    slot < @contents.size and @contents[slot].is_kept(prices) and not removed.has(slot)
  })
    and every group, rows in @groups {
      every row, slot in rows.slots {
        if piece.has(group, row) and @contents[slot].is_kept(prices) and not removed.has(slot) {
          part.has(slot)
        }
      }
    }
}

fn Batch.screen_piece(self, piece: Piece, prices: Prices, removed: RemovedSlots) -> List<Slot> {
  proved require @is_piece(piece) and every item in @contents { item.is_priced(prices) }

  claim @is_answer(result, piece, prices, removed)

  rows = @groups[piece.group]
  rows.screen(piece.start, piece.end, @costs_of(rows, piece.start, piece.end), prices, removed)
}

proof fn pieces_join<W: Width>(
  batch: Batch<W>,
  pieces: [Piece],
  kept: [List<Slot>],
  prices: Prices,
  removed: RemovedSlots,
) {
  require kept.size == pieces.size
  require batch.is_covered(pieces)
  require every k, part in kept { batch.is_answer(part, pieces[k], prices, removed) }

  claim every slot: Slot {
    kept.flat_map(part => part).has(slot)
      == (slot < batch.contents.size
        and batch.contents[slot].is_kept(prices)
        and not removed.has(slot))
  }
}
