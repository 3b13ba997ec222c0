import system { FakeLog, FakeStdout }

test "the demo prints a verdict for each delivery, and advice and a record for one" {
  var stdout = FakeStdout.new()
  with Console = edit stdout, Log = FakeLog.new() { expect main() == 0 }
  expect stdout.out.utf8_lossy().lines() == [
    "news.wav: PASS",
    "advert.wav: FAIL: loudness 2.7 LU over the upper limit; true peak 1.3 dB over the ceiling",
    "drama.wav: FAIL: measured dialogue-gated instead of level-gated",
    "archive.wav: FAIL: no true-peak reading",
    "archive.wav, opted in: PASS (sample peak judged in place of true peak)",
    "advert.wav, for station and cable: GAIN: -3.7 dB (-4.2 to -2.7 dB passes)",
    "That's a prediction, so measure the rendered file again, above all after limiting, "
      + "which lowers loudness.",
    `{"spec":{"target":-23.0,"tolerance_below":1.0,"tolerance_above":0.5,`
      + `"true_peak_ceiling":-1.0,"gating":"level_gated"},`
      + `"measurement":{"loudness":-19.8,"gating":"level_gated","true_peak":0.3},`
      + `"verdict":{"passes":false,"used_sample_peak":false,`
      + `"failures":[{"item":"too_loud","by":2.7},{"item":"true_peak_over","by":1.3}]}}`,
    "advert.wav, from its record: "
      + "FAIL: loudness 2.7 LU over the upper limit; true peak 1.3 dB over the ceiling",
  ]
}
