// Prices the first columns of each tile for all its lanes at once, and then follows the pairings
// that survive one flight at a time. A position here is counted from the start of the segment's
// flights.
part of sieves

// These constants only affect speed.

// How many tiles ahead to prefetch.
const lookahead = 10

// This many of a tile's lanes are copied out whether or not they survived, which saves a branch.
const eager_lanes = 6

// Survivors are followed once there are this many.
const follow_at = 64

// A pairing that is followed by itself. Its three fields share one Int, so one addition advances
// them all. From the lowest bit up, they are:
// - its position, which is where its next flight is in the segment
// - its rest, which is how many flights it has left
// - its slack, which is how far those could exceed its need. So a survivor turns negative when it
//   is ruled out.
type Survivor = Int where -(1 << 60) <= it <= 1 << 60

// These have room for tiles.max_tiled_size and tiles.max_tiled_length.
const position_bits = 24
const rest_bits = 8

const one_rest = 1 << position_bits
const one_slack = one_rest << rest_bits
const position_mask = one_rest - 1
const rest_mask = one_slack - one_rest

// Returns the survivor that has these fields, or what to add to one to change them by this much.
inline fn pack(slack: Int, rest: Int = 0, position: Int = 0) -> Int {
  proved require slack.abs() <= tiles.max_tiled_length * max_level
  proved require rest.abs() < 1 << rest_bits and 0 <= position < 1 << position_bits

  slack * one_slack + rest * one_rest + position
}

// Says how much of a tile to price. `survivor` is what its first lane will then be if it needs no
// more, so the position in that is where to stop. A lane survives if it needs at most `most`.
data Job { survivor: Int where 0 <= it < 1 << 58, start: u32, need: u16, most: u16 }

inline fn Job.end(self) -> Size { @survivor & position_mask }

// Returns the position of the last flight of each pairing that meets its need.
simd fn Sieve.finishers<W: Width>(self, flights: [W], jobs: [Job]) -> List<Size> {
  proved require every job in jobs { @is_job(job) and @can_read(flights, job.start, job.stop()) }

  claim every last in result { is_in_tile(jobs, last, last) }
  claim every job in jobs {
    every last: Size {
      if @finishes(flights, job, last) { result.has(last) }
    }
  }

  var survivors = [Survivor(0); follow_at + lanes], count: Size = 0, finished = List<Size>()
  for job in jobs.first_items(lookahead) { prefetch(flights, job) }
  for i, job in jobs {
    invariant @tracks(flights, jobs[..i], survivors[..count], finished)

    if i + lookahead < jobs.size { prefetch(flights, jobs[i + lookahead]) }

    spec before = survivors[..count]
    needs = @price_columns(flights, job)
    count += copy_survivors(job, needs, edit survivors[count..count + lanes])
    proof one_job_more(
      self,
      flights,
      jobs,
      i,
      needs,
      before,
      survivors[before.size..count],
      finished,
    )
    while count > follow_at {
      invariant count <= follow_at + lanes and are_in_tiles(jobs, survivors[..count], finished)

      // Each pairing so far that meets its need is a survivor, or has finished.
      invariant @tracks(flights, jobs[..i + 1], survivors[..count], finished)
      decreases advances_left(survivors[..count])

      count = @follow(flights, proof_only(jobs), edit survivors[..count], edit finished)
    }
  }

  while count > 0 {
    invariant @tracks(flights, jobs, survivors[..count], finished)
    decreases advances_left(survivors[..count])

    count = @follow(flights, proof_only(jobs), edit survivors[..count], edit finished)
  }

  finished
}

// This takes in the column after the job's last, which its survivors nearly always need.
inline fn prefetch<W>(flights: [W], job: Job) {
  var at: Size = job.start
  while at <= job.end() {
    flights.prefetch(at)
    at += lanes
  }
}

// Returns what each of a tile's lanes still needs, after the columns that the job prices.
inline fn Sieve.price_columns<W: Width>(self, flights: [W], job: Job) -> [u16; lanes] {
  proved require @is_job(job) and @can_read(flights, job.start, job.stop())

  claim @are_needs(flights, job, job.end(), result)

  var needs = [job.need; lanes], at: Size = job.start
  while at < job.end() {
    invariant job.start <= at <= job.end() and (job.end() - at) % lanes == 0

    // A lane that meets the job's need can get what it still lacks from the columns that are left.
    invariant @are_needs(flights, job, at, needs)

    @take_column(flights[at..at + lanes], edit needs)
    at += lanes
  }

  needs
}

inline fn Sieve.take_column<W: Width>(self, column: [W], edit needs: [u16; lanes]) {
  proved require column.size == lanes and every stored in column { stored.flight() < @levels.size }

  claim every k in 0..lanes {
    needs[k] == max((old needs)[k] - @levels[column[k].flight()], 0)
  }

  var levels = [u16(0); lanes]
  for k in 0..lanes { levels[k] = @levels[column[k].flight()] }
  for k in 0..lanes { needs[k] = needs[k].saturating_sub(levels[k]) }
}

// Writes a tile's survivors to the start of `out`, and returns how many there are.
inline fn copy_survivors(job: Job, needs: [u16; lanes], edit out: [Survivor]) -> Size {
  require out.size == lanes

  claim result <= lanes and are_survivors(job, needs, 0, out[..result])

  alive = masks.bitmask_x32(k => needs[k] <= job.most)
  count = alive.count_ones()
  var left = alive
  for i in 0..eager_lanes {
    // Each lane that is alive has been copied, or is still in `left`.
    invariant are_survivors(job, needs, left, out[..min(i, count)])

    copy_next(job, needs, i, edit left, edit out, proof_only(count))
  }

  for i in eager_lanes..count {
    copy_next(job, needs, i, edit left, edit out, proof_only(count))
  }

  proof lowest_bit_goes(left)
  count
}

// Writes the first lane that is left to `out[i]`, or any lane if none is.
inline fn copy_next(
  job: Job,
  needs: [u16; lanes],
  i: Size,
  edit left: u32,
  edit out: [Survivor],
  count: ProofOnly<Int>,
) {
  proved require i < out.size and 0 <= count <= out.size
  proved require left.count_ones() == max(count - i, 0) and are_alive(job, needs, left)
  proved require are_survivors(job, needs, left, out[..min(i, count)])

  claim left.count_ones() == max(count - i - 1, 0) and are_alive(job, needs, left)
  claim are_survivors(job, needs, left, out[..min(i + 1, count)])

  proof lowest_bit_goes(left)
  lane = left.trailing_zeros() % lanes
  out[i] = job.survivor + pack(slack: -Int(needs[lane]), position: lane)
  left &= left -% 1
}

// Prices one more flight of each survivor. It moves those that are still alive to the front, and
// returns how many there are.
inline fn Sieve.follow<W: Width>(
  self,
  flights: [W],
  jobs: ProofOnly<List<Job>>,
  edit survivors: [Survivor],
  edit finished: List<Size>,
) -> Size {
  proved require every job in jobs { @can_read(flights, job.start, job.stop()) }
  proved require are_in_tiles(jobs, survivors, finished)

  claim result <= survivors.size and are_in_tiles(jobs, survivors[..result], finished)
  claim advances_left(survivors[..result]) + survivors.size <= advances_left(old survivors)
  claim every last: Size {
    if @is_tracked(flights, last, old survivors, old finished) {
      @is_tracked(flights, last, survivors[..result], finished)
    }
  }

  advance = pack(slack: -Int(@top), rest: -1, position: lanes)
  var count: Size = 0
  for i in 0..survivors.size {
    invariant count <= i and survivors[i..] == (old survivors)[i..]
    invariant advances_left(survivors[..count]) + i <= advances_left((old survivors)[..i])
    invariant every last: Size {
      if @is_tracked(flights, last, (old survivors)[..i], old finished) {
        @is_tracked(flights, last, survivors[..count], finished)
      }
    }

    spec alive = survivors[..count]
    survivor = survivors[i]

    // The masks below pick out the fields that the claims define by division.
    proof fields_are_bits(survivor)
    position = survivor & position_mask
    if (survivor & rest_mask) == 0 {
      finished.push(position - lanes)
      continue
    }

    proof one_advance(self, flights, jobs, survivor)
    next = survivor + advance + pack(slack: @levels[flights[position].flight()])
    survivors[count] = next

    // This is all ones if the pairing is ruled out, and then nothing is fetched.
    dropped = next >> 63
    flights.prefetch((position + lanes) | dropped)
    count += 1 + dropped
    prove survivors[..count] == if next < 0 { alive } else { alive + [next] }
  }

  count
}
