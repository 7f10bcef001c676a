import system { FakeLog, FakeStdout }

test "a morning that was 29% busier raises the baseline by 20%" {
  var stdout = FakeStdout.new()
  code = with Console = edit stdout, Log = FakeLog.new() { main() }
  expect code == 0
  expect stdout.out.utf8_lossy().lines() == [
    "Baseline for 2026-07-22 (capped)",
    "Days averaged: 2026-07-21, 2026-07-16, 2026-07-14, 2026-07-13, 2026-07-09",
    "14:00  52785 Wh, adjusted to 63342 Wh",
    "15:00  54961 Wh, adjusted to 65953 Wh",
    "16:00  51072 Wh, adjusted to 61286 Wh",
  ]
}
