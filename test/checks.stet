// How the scripts beside it fail.

pub data Fault { problem: Text }

Fault is Shown {
  fn text(self) -> Text { @problem }
}

pub fn check(holds: Bool, problem: Str) {
  if not holds { fail Fault { problem } }
}
