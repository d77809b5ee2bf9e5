fn expect_ids(numbering: Numbering, ids: [Int]) {
  expect numbering.size() == ids.size
  expect numbering.ids_at(List.filled_by(ids.size, position => position)) == ids
  var cursor: Size = 0
  for position, id in ids {
    expect numbering.id_at(position, edit cursor) == id and numbering.position_of(id) == position
    for near in [id - 256, id - 1, id + 1, id + 256] {
      expect numbering.position_of(near) == ids.find(near)
    }
  }

  missing = [Int.min_value(), -1, numbering.next_id, Int.max_value()]
  expect missing.all(id => numbering.position_of(id) is none)
}

type Gap = Int where 0 <= it <= 300

test "scattered ids, and the consecutive ones after them, lead to their positions and back" (
  gaps: List<Gap>,
  last_gap: Gap,
  consecutive: u8,
) {
  var numbering = Numbering.new(), ids = List<Int>()
  for gap in gaps {
    ids.push(numbering.next_id + gap)
    numbering.push(numbering.next_id + gap)
  }

  numbering.skip_to(numbering.next_id + last_gap)
  for _ in 0..consecutive {
    ids.push(numbering.next_id)
    numbering.push_next()
  }

  expect_ids(numbering, ids)
}

test "a block reaches just 255 ids past its first" {
  (spacing, block_count) = each((1, 3), (255, 300), (256, 600), (1 << 40, 600))
  ids = List.filled_by(600, i => 7 + i * spacing)
  var numbering = Numbering.new()
  for id in ids { numbering.push(id) }
  expect_ids(numbering, ids)
  expect numbering.blocks.size == block_count
}

test "many positions are looked up in pieces, which may start anywhere in a block" {
  var numbering = Numbering.new()
  for position in 0..5 * piece_size { numbering.push(3 * position) }
  for _ in 0..3 * piece_size { numbering.push_next() }

  positions = List.filled_by(4 * piece_size - 1, i => 2 * i + 1)
  expect numbering.ids_at(positions)
    == positions.map(position => position + 2 * min(position, 5 * piece_size - 1))
}
