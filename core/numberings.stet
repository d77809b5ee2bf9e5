// Leads from a pairing's position in the storage to its id, and back. Ids rise with positions.
//
// The first ids may be scattered, and are listed at a byte each. The rest are consecutive and take
// no memory, and that is all of them until the storage has been compacted.

must only panic explicitly

// How many positions ahead to prefetch.
const lookahead = 16

// A core looks up this many positions at a time.
const piece_size = 8192

// Listed ids that are within a byte's reach of the first, which is at position `start`.
data Block { start: Size, first_id: Size }

pub type Numbering {
  pub readonly next_id: Size = 0,
  // How many of the ids below next_id have no position.
  skipped: Size = 0,
  blocks: List<Block> = [],
  // How far each listed id is above its block's first.
  pub readonly offsets: List<u8> = [],
  // The ids, by position.
  pub readonly ids: ProofOnly<List<Int>> = proof_only([]),
}
  claim @ids.size + @skipped == @next_id and @offsets.size <= @ids.size
  claim @ids.strictly_sorted((a, b) => a < b) and every id in @ids { 0 <= id < @next_id }
  claim every position, id in @ids {
    if position < @offsets.size { id < @offsets.size + @skipped } else { id == position + @skipped }
  }
  claim if @blocks.size == 0 { @offsets.size == 0 } else { @blocks[0].start == 0 }
  claim every k, block in @blocks {
    lists(block, end_of(@blocks, k, @offsets.size), @offsets, @ids)
  }

spec fn end_of(blocks: [Block], k: Int, listed: Int) -> Int {
  if 0 <= k + 1 < blocks.size { blocks[k + 1].start } else { listed }
}

// Whether the block has the ids from its start up to `end`.
spec fn lists(block: Block, end: Int, offsets: [u8], ids: [Int]) -> Bool {
  block.start < end <= min(offsets.size, ids.size)
    and ids[block.start] == block.first_id
    and every position in block.start..end { ids[position] == block.first_id + offsets[position] }
}

pub fn Numbering.new() -> Numbering {
  claim result.next_id == 0 and result.ids.size == 0

  Numbering {}
}

// Returns how many positions there are.
pub fn Numbering.size(self) -> Size {
  claim result == @ids.size

  @next_id - @skipped
}

// Gives the next position the next id.
pub inline fn Numbering.push_next(edit self) {
  claim @ids == old @ids + [old @next_id] and @next_id == old @next_id + 1

  @ids = proof_only(@ids + [@next_id])
  @next_id += 1
}

// Passes over the ids below this one. It can't come after push_next.
pub inline fn Numbering.skip_to(edit self, id: Size) {
  proved require @offsets.size == @ids.size and id >= @next_id

  claim @ids == old @ids and @offsets.size == @ids.size and @next_id == id

  @skipped = id - @offsets.size
  @next_id = id
}

// Gives the next position this id. It can't come after push_next either.
pub inline fn Numbering.push(edit self, id: Size) {
  proved require @offsets.size == @ids.size and @next_id <= id < 1 << 56

  claim @ids == old @ids + [id] and @offsets.size == @ids.size and @next_id == id + 1

  @skipped = id - @offsets.size
  if @blocks.last() is some(block) and u8.of(id - block.first_id) is some(offset) {
    @offsets.push(offset)
  } else {
    @blocks.push(Block { start: @offsets.size, first_id: id })
    @offsets.push(0)
  }

  @ids = proof_only(@ids + [id])
  @next_id = id + 1
}

// Whether a walk that has got to this block can go on to the position. One starts at block 0.
pub spec fn Numbering.reaches(self, cursor: Int, position: Int) -> Bool {
  cursor == 0 or 0 <= cursor < @blocks.size and @blocks[cursor].start <= position
}

// Returns a position's id, for a caller that takes them in rising order.
pub inline fn Numbering.id_at(self, position: Size, edit cursor: Size) -> Size {
  proved require position < @ids.size and @reaches(cursor, position)

  claim result == @ids[position] and @reaches(cursor, position)

  if position >= @offsets.size { return position + @skipped }

  while cursor + 1 < @blocks.size and @blocks[cursor + 1].start <= position { cursor += 1 }
  @blocks[cursor].first_id + @offsets[position]
}

// Turns rising positions into their ids.
pub fn Numbering.ids_at(self, take positions: List<Int>) -> List<Int> {
  spec given = old positions

  proved require @are_positions(positions)

  claim @are_ids(result, given)

  if @skipped == 0 and @offsets.is_empty() { return positions }

  var ids = positions
  ids.parallel_chunks(piece_size, (start, edit piece) => {
    prove every k, position in piece { position == given[start + k] }
    @look_up(edit piece)
  })

  ids
}

pub spec fn Numbering.are_positions(self, positions: [Int]) -> Bool {
  positions.strictly_sorted((a, b) => a < b)
    and every position in positions { 0 <= position < @ids.size }
}

pub spec fn Numbering.are_ids(self, ids: [Int], positions: [Int]) -> Bool {
  ids.size == positions.size
    and every k, position in positions { 0 <= position < @ids.size and ids[k] == @ids[position] }
}

fn Numbering.look_up(self, edit piece: [Int]) {
  spec given = old piece

  proved require @are_positions(piece)

  claim @are_ids(piece, given)

  first = piece.first() else return
  var cursor: Size = max(@blocks.partition_point(block => block.start <= first) - 1, 0)
  for i in 0..piece.size {
    if i + lookahead < piece.size { @offsets.prefetch(piece[i + lookahead]) }
    piece[i] = @id_at(piece[i], edit cursor)
  }
}

pub inline fn Numbering.position_of(self, id: Int) -> Size? {
  claim (result is not none) == @ids.has(id)
  claim if result is some(position) { position < @ids.size and @ids[position] == id }

  if id >= @next_id { return none }
  if id < @offsets.size + @skipped { return @listed_position_of(id) }

  prove @ids[id - @skipped] == id
  id - @skipped
}

fn Numbering.listed_position_of(self, id: Int) -> Size? {
  claim (result is not none) == @ids[..@offsets.size].has(id)
  claim if result is some(position) { position < @ids.size and @ids[position] == id }

  k = @blocks.partition_point(block => block.first_id <= id) - 1
  block = try @blocks.get(k)
  end = if k + 1 < @blocks.size { @blocks[k + 1].start } else { @offsets.size }
  wanted = id - block.first_id
  position = block.start + @offsets[block.start..end].partition_point(offset => offset < wanted)
  if position < end and @offsets[position] == wanted { position } else { none }
}
