import system { FakeLog, FakeStdout }

test "the demo repairs the words' tags, and moves them to the pieces" {
  var stdout = FakeStdout.new()
  code = with Console = edit stdout, Log = FakeLog.new() { main() }
  expect code == 0
  expect stdout.out.utf8_lossy().lines() == [
    "Impossible: I-LOC at item 3 continues a span that wasn't begun",
    "Repaired: I-LOC at item 3 became B-LOC",
    "Found PER 0..2: Ada Lovelace",
    "Found LOC 3..4: London",
    "Adjusted: span 1 at 18..24 became 18..28",
    "Ada     B-PER",
    "Love    I-PER",
    "lace    E-PER",
    "left    O",
    "Lon     B-LOC",
    "dontown E-LOC",
  ]
}
