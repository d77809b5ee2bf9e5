// Measures the process's resident memory, for the scripts beside it.
import runtime
import tasks
import ./checks { check }

pub const megabyte = 1_000_000

// Stet's runtime keeps freed memory for reuse, and gives it to the system when the program waits.
pub fn check_below(limit: Int, what: Str) {
  for _ in 0..10 {
    if bytes() < limit { return }
    _ = tasks.sleep(2s)
  }

  check(bytes() < limit, "{bytes()} bytes are resident for {what}, and the limit is {limit}")
}

fn bytes() -> Int {
  runtime.read(:resident) else panic("a native program knows its memory")
}
