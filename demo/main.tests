import system { FakeLog, FakeStdout }

test "the demo prints a verdict for each delivery, and advice for one" {
  var stdout = FakeStdout.new()
  with Console = edit stdout, Log = FakeLog.new() { main() }
  expect stdout.out.utf8_lossy().lines() == [
    "news.wav: PASS",
    "advert.wav: FAIL: loudness 2.7 LU over the upper limit; true peak 1.3 dB over the ceiling",
    "drama.wav: FAIL: measured dialogue-gated instead of level-gated",
    "archive.wav: FAIL: no true-peak reading",
    "archive.wav, opted in: PASS (sample peak judged in place of true peak)",
    "advert.wav, for station and cable: GAIN: -3.7 dB (-4.2 to -2.7 dB passes)",
    "That's a prediction, so measure the rendered file again, above all after limiting, "
      + "which lowers loudness.",
  ]
}
