// A flight is stored in two bytes if the schedule is small enough, and otherwise in four. The code
// that stores flights is built once for each width, so that no loop has to ask which it has.

pub const max_narrow_count = 1 << 16

pub trait Width {
  of_flight(flight: u32) -> Self
  flight(self) -> u32
}

u16 is Width {
  fn of_flight(flight: u32) -> u16 { u16(flight) }
  fn flight(self) -> u32 { self }
}

u32 is Width {
  fn of_flight(flight: u32) -> u32 { flight }
  fn flight(self) -> u32 { self }
}

pub fn bytes_per_flight(flight_count: u32) -> Size {
  if flight_count <= max_narrow_count { 2 } else { 4 }
}
