// Why each pairing of a run is where `locate` looks for it.
part of tiles

// Whether a row of `flights` is this pairing.
spec fn is_row<W: Width>(item: Item, row: Int, length: Int, flights: [W]) -> Bool {
  item.flights.size == length
    and row * length + length <= flights.size
    and lie_in(item.flights, flights, row * length, 1)
}

// Whether `out` has the first `depth` columns of a tile of these rows, from `start` on.
spec fn is_tile<W: Width>(
  flights: [W],
  order: [Slot],
  length: Int,
  depth: Int,
  start: Int,
  out: [W],
) -> Bool {
  every lane, row in order {
    every k in 0..depth {
      0 <= start + k * lanes + lane < out.size
        and 0 <= row * length + k < flights.size
        and identical(out[start + k * lanes + lane], flights[row * length + k])
    }
  }
}

proof fn row_is_inside<W: Width>(held: [Item], row: Int, length: Length, flights: [W]) {
  require are_rows(held, length, flights) and flights.size == held.size * length
  require 0 <= row < held.size and held[row].flights.size == length

  claim is_row(held[row], row, length, flights)

  mul_monotonic(row + 1, held.size, length)
}

// The first `count` pairings take the first `count * length` flights, unless that splits a tile.
pub proof fn offset_is_inside(index: Int, length: Length, tiled: Int, count: Int) {
  require 0 <= index < count and tiled % lanes == 0 and (count >= tiled or count % lanes == 0)

  claim offset(index, length, tiled) >= 0
  claim offset(index, length, tiled) + (length - 1) * stride(index, tiled) < count * length

  if index >= tiled {
    mul_monotonic(index + 1, count, length)
  } else {
    mul_monotonic(index / lanes * lanes + lanes, count, length)
  }
}

proof fn laid_out_stays<W: Width>(
  held: [Item],
  length: Length,
  count: Int,
  before: [W],
  after: [W],
) {
  require is_laid_out(held, length, count, before) and before.size == after.size
  require 0 <= count and (count >= in_tiles(length, held.size) or count % lanes == 0)
  require count * length <= after.size
  require every at in 0..count * length { identical(after[at], before[at]) }

  claim is_laid_out(held, length, count, after)

  spec tiled = in_tiles(length, held.size)
  prove every index, item in held {
    if index < count {
      lie_in(item.flights, after, offset(index, length, tiled), stride(index, tiled))
    }
  } by {
    if index < count {
      offset_is_inside(index, length, tiled, count)
      prove lie_in(item.flights, before, offset(index, length, tiled), stride(index, tiled))
    }

    cases index >= tiled
  }
}

proof fn one_tile_more<W: Width>(
  held: [Item],
  order: [Slot],
  length: Length,
  tile: Int,
  flights: [W],
  before: [W],
  after: [W],
) {
  spec first = tile * lanes

  require order.size == held.size and 0 <= first and first + lanes <= in_tiles(length, held.size)
  require every index, row in order { is_row(held[index], row, length, flights) }
  require is_laid_out(held, length, first, before) and before.size == after.size
  require first * length <= after.size
  require every at in 0..first * length { identical(after[at], before[at]) }
  require is_tile(flights, order[first..first + lanes], length, length, first * length, after)

  claim is_laid_out(held, length, first + lanes, after)

  spec tiled = in_tiles(length, held.size)
  laid_out_stays(held, length, first, before, after)
  prove every index in first..first + lanes {
    lie_in(held[index].flights, after, offset(index, length, tiled), stride(index, tiled))
  } by {
    prove index / lanes == tile and offset(index, length, tiled) == first * length + index - first
    prove is_row(held[index], order[index], length, flights)
    prove order[first..first + lanes][index - first] == order[index]
  }
}

pub spec fn column_at(at: Int, length: Int) -> Int {
  if length > 0 { at % (lanes * length) / lanes } else { 0 }
}

// Each position in a run's tiles is one of a tiled pairing's flights.
pub proof fn index_is_tiled(at: Int, length: Length, tiled: Int) {
  require 0 <= at < tiled * length and tiled % lanes == 0

  claim 0 <= index_at(at, length) < tiled and 0 <= column_at(at, length) < length
  claim at == offset(index_at(at, length), length, tiled) + column_at(at, length) * lanes

  spec (tile, within) = (at / (lanes * length), at % (lanes * length))
  prove tile < tiled / lanes
  prove at == tile * length * lanes + within and at % lanes == within % lanes
  prove index_at(at, length) / lanes == tile
}

pub proof fn last_leads_back(index: Int, length: Length) {
  require index >= 0 and length > 0

  spec last = index / lanes * lanes * length + index % lanes + (length - 1) * lanes

  claim index_at(last, length) == index

  prove last / (lanes * length) == index / lanes and last % lanes == index % lanes
}

pub proof fn runs_rise(runs: [Run], count: Int) {
  require are_consecutive(runs, count)

  claim every j in 0..runs.size {
    every i in 0..j {
      runs[i].end_rank <= runs[j].first_rank and runs[i].end <= runs[j].start
    }
  }

  prove every run in runs { run.start <= run.end } by { mul_nonnegative(run.count(), run.length) }
}
