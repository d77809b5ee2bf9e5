// Grows lists a little at a time. A list that is left to itself doubles, and so may take twice what
// its items need.

must only panic explicitly

// Returns how many items to have room for, in a list that needs `count`. That is at most a quarter
// more, and an eighth in a long list. These are the sizes that the allocator would round up to.
inline fn room_for(count: Size) -> Int {
  claim count <= result <= 2 * count

  bits = u64(count).bit_width()
  dropped = max(bits - if bits > 13 { 4 } else { 3 }, 0)
  -(-count >> dropped) << dropped
}

// Pushes an item. Most calls ask for room that the list already has.
pub inline fn push<T>(edit list: List<T>, take item: T) {
  list.reserve_exact(room_for(list.size + 1) - list.size)
  list.push(item)
}

// Fills a list out to `size`, and to as much as an eighth more if the room for that has space.
pub fn grow_to<T: Plain>(edit list: List<T>, size: Size, filler: T) {
  claim list.size >= max(size, old list.size) and identical(list[..old list.size], old list)

  room = room_for(size)
  list.reserve_exact(max(room - list.size, 0))
  list.grow_to(min(room, size + size / 8), filler)
}

// Returns an empty list with room for `count` items, and a few more.
internal fn for_about<T>(count: Size) -> List<T> {
  proved require count <= 1 << 48

  claim result.size == 0

  var list = List<T>()
  list.reserve_exact(room_for(count + count / 16))
  list
}
