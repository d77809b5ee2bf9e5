// Measures the process's resident memory, for the scripts beside it.
import runtime
import tasks

pub const megabyte = 1_000_000

pub type TooLarge { held: Int, limit: Int, what: Text }

TooLarge is Shown {
  fn text(self) -> Text {
    "{@held} bytes are resident for {@what}, and the limit is {@limit}"
  }
}

// Stet's runtime keeps freed memory for reuse, and gives it to the system when the program waits.
pub fn check_below(limit: Int, what: Str) {
  for _ in 0..10 {
    if bytes() < limit { return }
    _ = tasks.sleep(2s)
  }

  if bytes() >= limit { fail TooLarge { held: bytes(), limit, what } }
}

fn bytes() -> Int {
  runtime.read(:resident) else panic("a native program knows its memory")
}
