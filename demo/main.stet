// An ingest desk checks a day's deliveries against its station's spec, asks how to mend one, and
// keeps a record of it.
import loudspec { Destination, Measurement, Record, Spec }

const station = Spec {
  target: -23.0,
  tolerance_below: 1.0,
  tolerance_above: 0.5,
  true_peak_ceiling: -1.0,
  gating: :level_gated,
}

const cable = Spec {
  target: -24.0,
  tolerance_below: 2.0,
  tolerance_above: 2.0,
  true_peak_ceiling: -2.0,
  gating: :level_gated,
}

fn main() {
  advert = Measurement { loudness: -19.8, gating: :level_gated, true_peak: 0.3 }
  deliveries = [
    ("news.wav", Measurement { loudness: -22.5, gating: :level_gated, true_peak: -1.0 }),
    ("advert.wav", advert),
    ("drama.wav", Measurement { loudness: -23.0, gating: :dialogue_gated, true_peak: -4.2 }),
  ]
  for (name, measurement) in deliveries {
    Console.print("{name}: {loudspec.judge(station, measurement)}")
  }

  // This one was measured by an old meter, which has no true-peak reading.
  archive = Measurement { loudness: -23.4, gating: :level_gated, sample_peak: -3.1 }
  Console.print("archive.wav: {loudspec.judge(station, archive)}")
  Console.print("archive.wav, opted in: {loudspec.judge_allowing_sample_peak(station, archive)}")

  // The advert is going to cable too, so one gain has to suit both.
  destinations = [
    Destination { name: "station", spec: station, measurement: advert },
    Destination { name: "cable", spec: cable, measurement: advert },
  ]
  if loudspec.advise(destinations) is some(advice) {
    Console.print("advert.wav, for station and cable: {advice}")
    Console.print(
      "That's a prediction, so measure the rendered file again, above all after limiting, "
        + "which lowers loudness."
    )
  }

  // The desk keeps a line of JSON, and opens it again when the advertiser disputes the verdict.
  verdict = loudspec.judge(station, advert)
  line = loudspec.write_record(Record { spec: station, measurement: advert, verdict })
  Console.print(line)
  Console.print("advert.wav, from its record: {loudspec.read_record(line).verdict}")
}
