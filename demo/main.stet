// An ingest desk checks a day's deliveries against its station's spec.
import loudspec { Measurement, Spec }

const station = Spec {
  target: -23.0,
  tolerance_below: 1.0,
  tolerance_above: 0.5,
  true_peak_ceiling: -1.0,
  gating: :level_gated,
}

fn main() {
  deliveries = [
    ("news.wav", Measurement { loudness: -22.5, gating: :level_gated, true_peak: -1.0 }),
    ("advert.wav", Measurement { loudness: -19.8, gating: :level_gated, true_peak: 0.3 }),
    ("drama.wav", Measurement { loudness: -23.0, gating: :dialogue_gated, true_peak: -4.2 }),
  ]
  for (name, measurement) in deliveries {
    Console.print("{name}: {loudspec.judge(station, measurement)}")
  }

  // This one was measured by an old meter, which has no true-peak reading.
  archive = Measurement { loudness: -23.4, gating: :level_gated, sample_peak: -3.1 }
  Console.print("archive.wav: {loudspec.judge(station, archive)}")
  Console.print("archive.wav, opted in: {loudspec.judge_allowing_sample_peak(station, archive)}")
}
