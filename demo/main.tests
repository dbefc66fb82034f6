import system { FakeLog, FakeStdout }

test "only two cues get new numbers, and a wide spacing is refused" {
  var stdout = FakeStdout.new()
  with Console = edit stdout, Log = FakeLog.new() { main() }
  expect stdout.out.utf8_lossy().lines() == [
    "Storm is now cue 15 (was 60).",
    "Lantern is now cue 40 (new).",
    "Only 5 of the 6 cues from House out to Fireworks fit.",
  ]
}
