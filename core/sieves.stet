// Rules out most of a run's pairings cheaply, and never one that a screen should keep.
//
// A flight's level is its price above a common base, rounded up to a 16-bit count of coarse steps.
// A pairing's need is the least that its levels add up to if a screen keeps it. The sieve takes one
// level after another from that need, and drops the pairing once its other flights couldn't make up
// the rest, even at the top level. Both limits at 65,535 err toward keeping a pairing.
import half { F16 }
import masks
import ./costs
import ./flight_lists { FlightList }
import ./prices { Prices }
import ./rows { Length }
import ./slots { Slot }
import ./ticks
import ./tiles { Run, lanes }

// The rest of these constants only affect speed.

// The steps are sized so that a need of this many times the usual one still fits in 16 bits.
const headroom = 8

// Whole tiles are priced until the average pairing is this many standard deviations past being
// dropped, which leaves about a tenth of them to be followed one at a time.
const margin = 1.0

// How many tiles ahead to prefetch.
const lookahead = 8

// This many of a tile's lanes are copied out whether or not they survived, which saves a branch.
const eager_lanes = 6

pub type Sieve {
  pub readonly prices: read Prices,
  base: Int,
  // A step is 2^shift of the prices' ticks.
  shift: Int where 0 <= it <= 62,
  // It has room for any two-byte flight, so that looking one up needs no test.
  levels: List<u16>,
  top: u16,
  mean: F64,
  deviation: F64,
}

// The usual cost, without its sign, and the usual length only affect how much is ruled out.
pub fn Sieve.new(prices: read Prices, usual_cost: F64, usual_length: Length) -> Sieve {
  cost = ticks.at_most(usual_cost.abs(), prices.scale)
  base = max(min(prices.by_flight.min() else 0, 0), -cost)
  shift = max(u64(headroom * cost - headroom * usual_length * base).bit_width() - 16, 0)

  var levels = List.filled(max(prices.by_flight.size, 1 << 16), u16(0))
  var top: u16 = 0, sum = 0.0, squares = 0.0
  for flight, price in prices.by_flight {
    level = u16((-((base - price) >> shift)).clamp(0, 65_535))
    levels[flight] = level
    top = max(top, level)
    sum += F64(level)
    squares += F64(level) * F64(level)
  }

  count = F64(max(prices.by_flight.size, 1))
  mean = sum / count
  deviation = max(squares / count - mean * mean, 0.0).sqrt()
  Sieve { prices, base, shift, levels, top, mean, deviation }
}

inline fn Sieve.need(self, length: Length, cost: F16) -> u16 {
  if costs.is_minus_infinity(cost) { return 0 }
  above_base = @prices.coarsen(costs.to_ticks(cost)) - length * @base
  u16(((above_base >> @shift) + 1).clamp(0, 65_535))
}

// Returns the most that `count` flights can take from a need.
inline fn Sieve.most(self, count: Length) -> u16 { u16(min(count * @top, 65_535)) }

// Returns how many of a run's tiles have a floor that the top level could meet.
pub fn Sieve.tiles_in_reach(self, run: Run, floors: [F16]) -> Size {
  floors.partition_point(floor => @need(run.length, floor) <= @most(run.length))
}

// Returns the lowest need at which pricing a tile's first `depth` flights should drop most of it.
inline fn Sieve.settled_need(self, length: Length, depth: Length) -> Int {
  if depth == length { return 0 }
  taken = F64(depth) * @mean + margin * F64(depth).sqrt() * @deviation
  (length - depth) * @top + taken.to_int_clamped(0, 65_536)
}

// Starts to load what `sift` reads first.
pub fn prefetch(flights: FlightList, run: Run, tile_count: Size) {
  for tile in max(tile_count - lookahead, 0)..tile_count {
    start = run.start + tile * lanes * run.length
    flights.prefetch(start)
    flights.prefetch(start + lanes)
  }
}

// Calls `keep` with each pairing that isn't ruled out, in the run's first tiles. `floors` has the
// lowest cost in each of those.
pub fn Sieve.sift(self, flights: FlightList, run: Run, floors: [F16], keep: fn(Slot)) {
  full_tiles = if run.length == 0 { 0 } else { min(run.count / lanes, floors.size) }
  for i in full_tiles * lanes..min(floors.size * lanes, run.count) { keep(Slot(i)) }
  if full_tiles == 0 { return }

  for survivor in @survivors(flights, run, floors[..full_tiles]) {
    position = position_of(survivor)
    keep(Slot(position / (lanes * run.length) * lanes + position % lanes))
  }
}

// A survivor has what's left of its need in its high half, which may be negative. Its low half is
// where its first flight is, from the start of the run.
type Survivor = Int

inline fn position_of(survivor: Survivor) -> u32 { u32.wrap(survivor) }

// Goes from the dearest tile to the cheapest, so each is priced to at least the depth of the last.
// When the depth grows, the earlier tiles' survivors catch up.
simd fn Sieve.survivors(self, flights: FlightList, run: Run, floors: [F16]) -> List<Survivor> {
  length = run.length
  var survivors = List.filled(512, 0), count = 0, tile = floors.size
  for depth in 1..=length {
    if tile == 0 and count == 0 { break }
    most = @most(length - depth)
    count = @follow(flights, run.start + (depth - 1) * lanes, most, edit survivors[..count])

    settled = @settled_need(length, depth)
    while tile > 0 {
      need = @need(length, floors[tile - 1])
      if need < settled { break }
      tile -= 1

      position = tile * lanes * length
      needs = @price_tile(flights, run.start + position, length, depth, need)
      if count + lanes > survivors.size { survivors.grow_by(survivors.size, 0) }
      count += copy_survivors(needs, most, position, edit survivors[count..count + lanes])
    }
  }

  survivors.truncate(count)
  survivors
}

// Returns what's left of each lane's need after a tile's first flights.
inline fn Sieve.price_tile(
  self,
  flights: FlightList,
  start: Size,
  length: Length,
  depth: Length,
  need: u16,
) -> [u16; lanes] {
  var needs = [need; lanes]
  ahead = lookahead * lanes * length
  for at in start..start + depth * lanes by lanes {
    flights.prefetch(at - ahead)
    levels = flights.look_up<lanes>(at, @levels)
    for k in 0..lanes { needs[k] = needs[k].saturating_sub(levels[k]) }
  }

  flights.prefetch(start + depth * lanes - ahead)
  needs
}

// Writes the lanes that need no more than `most` to the start of `out`, and returns how many.
inline fn copy_survivors(
  needs: [u16; lanes],
  most: u16,
  position: Size,
  edit out: [Survivor],
) -> Size {
  require out.size == lanes

  var left = masks.bitmask_x32(k => needs[k] <= most)
  count = left.count_ones()
  for i in 0..eager_lanes {
    lane = left.trailing_zeros() % lanes
    out[i] = (Int(needs[lane]) << 32) | (position + lane)
    left &= left -% 1
  }

  for i in eager_lanes..count {
    lane = left.trailing_zeros() % lanes
    out[i] = (Int(needs[lane]) << 32) | (position + lane)
    left &= left -% 1
  }

  count
}

// Takes one more level from each survivor's need. It moves those that need no more than `most` to
// the front, and returns how many there are.
inline fn Sieve.follow(
  self,
  flights: FlightList,
  column: Size,
  most: u16,
  edit survivors: [Survivor],
) -> Size {
  var count = 0
  for i in 0..survivors.size {
    level = @levels[flights.at(column + position_of(survivors[i]))]
    survivor = survivors[i] - (Int(level) << 32)
    survivors[count] = survivor
    count += Int(survivor >> 32 <= most)
  }

  count
}
