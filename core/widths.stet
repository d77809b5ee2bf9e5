// A flight is stored in two bytes if the schedule is small enough, and otherwise in four. The code
// that stores flights is built once for each width, so that no loop has to ask which it has.

must only panic explicitly

pub const max_narrow_count = 1 << 16

pub trait Width: Plain {
  const limit: Int
  const zero: Self

  of_flight(flight: u32) -> Self
    proved require flight < Self.limit
    claim result.flight() == flight

  flight(self) -> u32
}

u16 is Width {
  limit = max_narrow_count
  zero = 0

  // Every caller proves that the flight fits, so this loses nothing, and needs no test.
  fn of_flight(flight: u32) -> u16 { u16.wrap(flight) }
  fn flight(self) -> u32 { self }
}

u32 is Width {
  limit = 1 << 32
  zero = 0
  fn of_flight(flight: u32) -> u32 { flight }
  fn flight(self) -> u32 { self }
}

pub fn bytes_per_flight(flight_count: u32) -> Size {
  if flight_count <= max_narrow_count { 2 } else { 4 }
}

// Returns positions that cover a pairing of 1 to 3 flights. They may repeat, so that no branch
// depends on the pairing's length, which the processor can't predict.
inline fn ones(length: Size) -> [Size; 3] {
  require 1 <= length <= 3

  [0, length / 2, length - 1]
}

// Does the same for 4 to 16 flights, with the starts of groups of four.
inline fn fours(length: Size) -> [Size; 4] {
  require 4 <= length <= 16

  [0, min(4, length - 4), min(8, length - 4), length - 4]
}

pub inline fn are_below(flights: [u32], limit: u32) -> Bool {
  claim result == flights.all(flight => flight < limit)

  if 4 <= flights.size <= 16 {
    var most = [u32(0); 4]
    for at in fours(flights.size) {
      for k in 0..4 { most[k] = max(most[k], flights[at + k]) }
    }

    max(max(most[0], most[1]), max(most[2], most[3])) < limit
  } else if 1 <= flights.size <= 3 {
    [first, middle, last] = ones(flights.size)
    max(max(flights[first], flights[middle]), flights[last]) < limit
  } else {
    flights.all(flight => flight < limit)
  }
}

internal inline fn store<W: Width>(flights: [u32], edit out: [W]) {
  require out.size == flights.size
  proved require flights.all(flight => flight < W.limit)

  claim every at, flight in flights { out[at].flight() == flight }

  if 4 <= flights.size <= 16 {
    for at in fours(flights.size) {
      for k in 0..4 { out[at + k] = W.of_flight(flights[at + k]) }
    }
  } else if 1 <= flights.size <= 3 {
    for at in ones(flights.size) { out[at] = W.of_flight(flights[at]) }
  } else {
    for at, flight in flights { out[at] = W.of_flight(flight) }
  }
}
