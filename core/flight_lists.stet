// A list of flight numbers, at two bytes each if the schedule is small enough, and otherwise four.
import ./ticks { Ticks }

const max_narrow_count = 1 << 16

pub type Numbers = narrow(List<u16>) | wide(List<u32>)

// Every number in the list is below flight_count.
pub type FlightList { pub readonly flight_count: u32, pub readonly numbers: Numbers }
  claim every flight in @items() { flight < @flight_count }
  claim if @numbers is :narrow(_) { @flight_count <= max_narrow_count }

pub spec fn FlightList.items(self) -> [u32] {
  match @numbers {
    :narrow(numbers) => numbers.map(number => u32(number))
    :wide(numbers) => numbers
  }
}

pub fn bytes_per_flight(flight_count: u32) -> Size {
  if flight_count <= max_narrow_count { 2 } else { 4 }
}

pub fn FlightList.new(flight_count: u32) -> FlightList {
  claim result.flight_count == flight_count and result.items().size == 0

  numbers: Numbers = if bytes_per_flight(flight_count) == 2 { :narrow([]) } else { :wide([]) }
  FlightList { flight_count, numbers }
}

pub fn FlightList.size(self) -> Size {
  claim result == @items().size

  match @numbers {
    :narrow(numbers) => numbers.size
    :wide(numbers) => numbers.size
  }
}

pub fn FlightList.at(self, index: Size) -> u32 {
  require index < @size()

  claim result == @items()[index]

  match @numbers {
    :narrow(numbers) => numbers[index]
    :wide(numbers) => numbers[index]
  }
}

pub fn FlightList.extend(edit self, flights: [u32]) {
  proved require every flight in flights { flight < @flight_count }

  claim @items() == (old self).items() + flights and @flight_count == old @flight_count

  match edit @numbers {
    :narrow(numbers) => for flight in flights { numbers.push(u16(flight)) }
    :wide(numbers) => numbers.extend(flights)
  }
}

// Returns the total price of `count` flights, which are `step` apart in the list.
pub inline fn FlightList.total(
  self,
  start: Size,
  step: Size,
  count: Size,
  by_flight: [Ticks],
) -> Int {
  var total = 0
  match @numbers {
    :narrow(numbers) => for k in 0..count { total += by_flight[numbers[start + k * step]] }
    :wide(numbers) => for k in 0..count { total += by_flight[numbers[start + k * step]] }
  }

  total
}

// Returns the table's items for the n flights from `start`.
pub inline fn FlightList.look_up<n>(self, start: Size, table: [u16]) -> [u16; n] {
  var items = [u16(0); n]
  match @numbers {
    :narrow(numbers) => {
      (row, narrow_table) = (numbers[start..start + n], table[..max_narrow_count])
      for k in 0..n { items[k] = narrow_table[row[k]] }
    }
    :wide(numbers) => {
      row = numbers[start..start + n]
      for k in 0..n { items[k] = table[row[k]] }
    }
  }

  items
}

// Asks for each 64-byte cache line of `count` flights.
pub inline fn FlightList.prefetch(self, start: Int, count: Size) {
  match @numbers {
    :narrow(numbers) => for at in start..start + count by 32 { numbers.prefetch(at) }
    :wide(numbers) => for at in start..start + count by 16 { numbers.prefetch(at) }
  }
}

pub fn FlightList.clear(edit self) {
  match edit @numbers {
    :narrow(numbers) => numbers.clear()
    :wide(numbers) => numbers.clear()
  }
}

pub fn FlightList.append(edit self, more: FlightList) {
  require more.flight_count == @flight_count

  match edit @numbers {
    :narrow(numbers) if more.numbers is :narrow(others) => numbers.extend(others)
    :wide(numbers) if more.numbers is :wide(others) => numbers.extend(others)
    else => panic("a schedule's lists all have the same width")
  }
}

// Repeats the last flight until the list's size is a multiple of `step`.
pub fn FlightList.pad_to_multiple(edit self, step: Size) {
  require step > 0

  while @size() % step != 0 { @extend([@at(@size() - 1)]) }
}

// Takes the list as rows of `length` flights, and returns the rows in the given order, with each
// `height` of them stored a column at a time.
pub fn FlightList.transposed(self, length: u16, order: [u16], height: u8) -> FlightList {
  require height > 0

  numbers: Numbers = match @numbers {
    :narrow(numbers) => :narrow(transpose(numbers, length, order, height))
    :wide(numbers) => :wide(transpose(numbers, length, order, height))
  }

  FlightList { flight_count: @flight_count, numbers }
}

inline fn transpose<T: Plain>(items: [T], length: Size, order: [u16], height: Size) -> List<T> {
  var out = copy items
  for first in 0..order.size by height {
    rows = order[first..min(first + height, order.size)]
    edit tile = out[first * length..(first + rows.size) * length]
    for lane, row in rows {
      for k, item in items[row * length..(row + 1) * length] { tile[k * rows.size + lane] = item }
    }
  }

  out
}
