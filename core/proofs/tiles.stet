// Why each pairing of a run is where `locate` looks for it.
part of tiles

// Whether a row of `flights` is this pairing.
spec fn is_row<W: Width>(item: Item, row: Int, length: Int, flights: [W]) -> Bool {
  item.flights.size == length
    and row * length + length <= flights.size
    and lie_in(item.flights, flights, row * length, 1)
}

// Whether `out` has the first `depth` columns of a tile of these rows, from `start` on.
spec fn is_tile<W: Width>(
  flights: [W],
  order: [Slot],
  length: Int,
  depth: Int,
  start: Int,
  out: [W],
) -> Bool {
  every lane, row in order {
    every k in 0..depth {
      0 <= start + k * lanes + lane < out.size
        and 0 <= row * length + k < flights.size
        and identical(out[start + k * lanes + lane], flights[row * length + k])
    }
  }
}

// The first `count` pairings take the first `count * length` flights, unless that splits a tile.
pub proof fn offset_is_inside(index: Int, length: Length, tiled: Int, count: Int) {
  require 0 <= index < count and tiled % lanes == 0 and (count >= tiled or count % lanes == 0)

  claim offset(index, length, tiled) >= 0
  claim offset(index, length, tiled) + (length - 1) * stride(index, tiled) < count * length
}

proof fn laid_out_stays<W: Width>(
  contents: [Item],
  length: Length,
  count: Int,
  before: [W],
  after: [W],
) {
  require is_laid_out(contents, length, count, before) and before.size == after.size
  require 0 <= count and (count >= in_tiles(length, contents.size) or count % lanes == 0)
  require count * length <= after.size
  require every at in 0..count * length { identical(after[at], before[at]) }

  claim is_laid_out(contents, length, count, after)
}

proof fn one_tile_more<W: Width>(
  contents: [Item],
  order: [Slot],
  length: Length,
  tile: Int,
  flights: [W],
  before: [W],
  after: [W],
) {
  spec first = tile * lanes

  require order.size == contents.size
    and 0 <= first
    and first + lanes <= in_tiles(length, contents.size)
  require every index, row in order { is_row(contents[index], row, length, flights) }
  require is_laid_out(contents, length, first, before) and before.size == after.size
  require first * length <= after.size
  require every at in 0..first * length { identical(after[at], before[at]) }
  require is_tile(flights, order[first..first + lanes], length, length, first * length, after)

  claim is_laid_out(contents, length, first + lanes, after)
}

pub spec fn column_at(at: Int, length: Int) -> Int {
  if length > 0 { at % (lanes * length) / lanes } else { 0 }
}

// Each position in a run's tiles is one of a tiled pairing's flights.
pub proof fn index_is_tiled(at: Int, length: Length, tiled: Int) {
  require 0 <= at < tiled * length and tiled % lanes == 0

  claim 0 <= index_at(at, length) < tiled and 0 <= column_at(at, length) < length
  claim at == offset(index_at(at, length), length, tiled) + column_at(at, length) * lanes
}

pub proof fn last_leads_back(index: Int, length: Length) {
  require index >= 0 and length > 0

  spec last = index / lanes * lanes * length + index % lanes + (length - 1) * lanes

  claim index_at(last, length) == index
}

pub proof fn runs_rise(runs: [Run], count: Int) {
  require are_consecutive(runs, count)

  claim every j in 0..runs.size {
    every i in 0..j {
      runs[i].end_rank <= runs[j].first_rank and runs[i].end <= runs[j].start
    }
  }

  prove every run in runs { run.start <= run.end }
}
