import system { FakeLog, FakeStdout }

test "the demo prints the pairings that each round keeps, and those that a purge removes" {
  var stdout = FakeStdout.new()
  code = with Console = edit stdout, Log = FakeLog.new() { main() }
  expect code == 0
  expect stdout.out.utf8_lossy().lines() == [
    "The pool takes 32 bytes. Its largest gap is 4496.",
    "Duals [1000, 1051.75, 1200, 1500] leave 1 of 3 pairings:",
    "  #0 BOS-ORD ORD-BOS: true reduced cost -0.25",
    "Duals [1000, 1051, 1600, 1800] leave 2 of 3 pairings:",
    "  #0 BOS-ORD ORD-BOS: true reduced cost 0.5",
    "  #1 BOS-ORD ORD-DEN DEN-BOS: true reduced cost -90",
    "A purge with a margin of 400 removes [2].",
    "The pool now takes 18 bytes. Its next id is 3.",
  ]
}
