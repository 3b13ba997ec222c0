import json
import loudspec {
  Level, Measurement, Record, Spec, judge, judge_allowing_sample_peak, write_record,
}

const station = Spec {
  target: -23.0,
  tolerance_below: 1.0,
  tolerance_above: 0.5,
  true_peak_ceiling: -1.0,
  gating: :level_gated,
}

const news = Measurement { loudness: -22.5, gating: :level_gated, true_peak: -1.0 }
const advert = Measurement { loudness: -19.8, gating: :level_gated, true_peak: 0.3 }
const drama = Measurement { loudness: -26.0, gating: :dialogue_gated }
const archive = Measurement { loudness: -23.0, gating: :level_gated, sample_peak: -3.0 }
const swapped = Measurement { ..archive, true_peak: -3.0, sample_peak: 2.0 }

fn strict(measurement: Measurement, profile: Spec = station) -> Record {
  Record { spec: profile, measurement, verdict: judge(profile, measurement) }
}

fn opted_in(measurement: Measurement, profile: Spec = station) -> Record {
  Record { spec: profile, measurement, verdict: judge_allowing_sample_peak(profile, measurement) }
}

fn expect_written(record: Record, verdict_json: Str) {
  expect write_record(record)
    == `{"spec":`
      + json.encode(record.spec)
      + `,"measurement":`
      + json.encode(record.measurement)
      + `,"verdict":`
      + verdict_json
      + `}`
}

test "a record is one line, with no spaces and with its names in order" {
  text = `{"spec":{"target":-23.0,"tolerance_below":1.0,"tolerance_above":0.5,`
    + `"true_peak_ceiling":-1.0,"gating":"level_gated"},`
    + `"measurement":{"loudness":-22.5,"gating":"level_gated","true_peak":-1.0},`
    + `"verdict":{"passes":true,"used_sample_peak":false,"failures":[]}}`
  expect write_record(strict(news)) == text
}

test "a record has each failure's amount" {
  expect_written(
    strict(advert),
    `{"passes":false,"used_sample_peak":false,"failures":[{"item":"too_loud","by":2.7},`
      + `{"item":"true_peak_over","by":1.3}]}`,
  )
}

test "a record has both gating modes, and nothing more for a missing true peak" {
  expect_written(
    strict(drama),
    `{"passes":false,"used_sample_peak":false,"failures":[{"item":"wrong_gating",`
      + `"required":"level_gated","measured":"dialogue_gated"},{"item":"too_quiet","by":2.0},`
      + `{"item":"no_true_peak"}]}`,
  )
}

test "a record keeps the mark of peaks that disagree" {
  expect_written(
    strict(swapped),
    `{"passes":false,"used_sample_peak":true,"failures":[{"item":"peaks_disagree","by":3.0}]}`,
  )
}

test "a record keeps the mark of a sample peak that stood in" {
  expect_written(opted_in(archive), `{"passes":true,"used_sample_peak":true,"failures":[]}`)
  expect_written(
    opted_in(Measurement { ..archive, sample_peak: -0.9 }),
    `{"passes":false,"used_sample_peak":true,"failures":[{"item":"sample_peak_over","by":0.1}]}`,
  )
}

test "a record has exact amounts for levels at opposite ends of the range" {
  top: Level = 100_000_000_000_000_000
  bottom: Level = -100_000_000_000_000_000
  lowest = Spec {
    target: bottom,
    tolerance_below: 0,
    tolerance_above: 0,
    true_peak_ceiling: bottom,
    gating: :level_gated,
  }

  expect_written(
    strict(Measurement { loudness: top, gating: :level_gated, true_peak: top }, lowest),
    `{"passes":false,"used_sample_peak":false,"failures":[`
      + `{"item":"too_loud","by":200000000000000000.0},`
      + `{"item":"true_peak_over","by":200000000000000000.0}]}`,
  )
}

test "a verdict isn't written with another file's measurement, or another spec" {
  expect write_record(Record { ..strict(news), measurement: advert }) fails :wrong_verdict
  expect write_record(Record { ..opted_in(archive), measurement: news }) fails :wrong_verdict
  expect write_record(Record {
    ..strict(news),
    spec: Spec { ..station, target: -14.0 },
  }) fails :wrong_verdict
}
