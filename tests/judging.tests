import json
import loudspec {
  Failure, Gating, Level, Lu, Measurement, Spec, Tolerance, Verdict, judge,
  judge_allowing_sample_peak,
}
import ./fixtures { bottom, station, top }

const on_target = Measurement { loudness: -23.0, gating: :level_gated, true_peak: -3.0 }

fn failures_at(loudness: Level, spec: Spec = station) -> List<Failure> {
  judge(spec, Measurement { ..on_target, loudness }).failures
}

test "a loudness on either edge of the tolerance passes" {
  loudness: Level = each(-24.0, -23.0, -22.5)
  verdict = judge(station, Measurement { ..on_target, loudness })
  expect verdict.passes() and verdict.failures.is_empty()
}

test "a loudness outside the tolerance fails by its distance from the edge" {
  expect failures_at(-24.1) == [:too_quiet(by: 0.1)]
  expect failures_at(-22.4) == [:too_loud(by: 0.1)]
  expect failures_at(-70.0) == [:too_quiet(by: 46.0)]
  expect failures_at(1.2) == [:too_loud(by: 23.7)]
}

test "with no tolerance, only the target passes" {
  exact = Spec { ..station, tolerance_below: 0, tolerance_above: 0 }
  expect failures_at(-23.0, exact).is_empty()
  expect failures_at(-23.1, exact) == [:too_quiet(by: 0.1)]
  expect failures_at(-22.9, exact) == [:too_loud(by: 0.1)]
}

test "only the spec's own gating mode passes" {
  required = each(Gating.all)
  measured = each(Gating.all)
  verdict =
    judge(Spec { ..station, gating: required }, Measurement { ..on_target, gating: measured })
  expect verdict.passes() == (required == measured)
  if required != measured {
    expect verdict.failures == [:wrong_gating(required, measured)]
  }
}

test "a true peak may reach the ceiling, but not go over it" {
  expect judge(station, Measurement { ..on_target, true_peak: -1.0 }).passes()
  expect judge(station, Measurement { ..on_target, true_peak: -0.9 }).failures
    == [:true_peak_over(by: 0.1)]
}

// The verdict on a measurement that both ways of judging have to agree about.
fn judged_both_ways(measurement: Measurement, spec: Spec = station) -> Verdict {
  verdict = judge(spec, measurement)
  expect judge_allowing_sample_peak(spec, measurement) == verdict
  verdict
}

fn with_peaks(true_peak: Level?, sample_peak: Level) -> Measurement {
  Measurement { ..on_target, true_peak, sample_peak }
}

test "a sample peak over the ceiling fails a file whose true peak isn't" {
  (measurement, by): (Measurement, Lu) = each(
    (with_peaks(true_peak: -3.0, sample_peak: 2.0), 3.0),
    (with_peaks(true_peak: -1.0, sample_peak: -0.9), 0.1),
    (with_peaks(true_peak: -1.2, sample_peak: -0.5), 0.5),  // A report with its columns swapped.
  )
  verdict = judged_both_ways(measurement)
  expect not verdict.passes()
  expect verdict.failures == [:peaks_disagree(by)] and verdict.used_sample_peak
}

test "a sample peak may be above the true peak, as far as the ceiling" {
  verdict = judged_both_ways(with_peaks(true_peak: -1.2, sample_peak: -1.0))
  expect "{verdict}" == "PASS" and not verdict.used_sample_peak
}

test "a true peak that's over fails unmarked, though the sample peak is over too" {
  verdict = judged_both_ways(with_peaks(true_peak: -0.5, sample_peak: 0.3))
  expect "{verdict}" == "FAIL: true peak 0.5 dB over the ceiling" and not verdict.used_sample_peak
}

test "a measurement with no true peak fails" {
  verdict = judge(station, Measurement { ..on_target, true_peak: none })
  expect not verdict.passes() and verdict.failures == [:no_true_peak]
}

test "every failed item is listed: gating, then loudness, then peak" {
  verdict = judge(station, Measurement { loudness: -14.0, gating: :ungated, true_peak: 0.4 })
  expect verdict.failures == [
    :wrong_gating(required: :level_gated, measured: :ungated),
    :too_loud(by: 8.5),
    :true_peak_over(by: 1.4),
  ]
}

test "without the opt-in, a sample peak never stands in" (sample_peak: Level) {
  verdict = judge(station, Measurement { ..on_target, true_peak: none, sample_peak })
  expect verdict.failures == [:no_true_peak] and not verdict.used_sample_peak
}

test "with the opt-in, a sample peak stands in, and the verdict is marked either way" {
  at_ceiling = Measurement { ..on_target, true_peak: none, sample_peak: -1.0 }
  passed = judge_allowing_sample_peak(station, at_ceiling)
  expect passed.passes() and passed.used_sample_peak

  failed = judge_allowing_sample_peak(station, Measurement { ..at_ceiling, sample_peak: -0.9 })
  expect failed.failures == [:sample_peak_over(by: 0.1)] and failed.used_sample_peak
}

test "with the opt-in, a sample peak never replaces a true peak" (sample_peak: Level) {
  over =
    judge_allowing_sample_peak(station, Measurement { ..on_target, true_peak: 0.2, sample_peak })
  expect over.failures == [:true_peak_over(by: 1.2)] and not over.used_sample_peak

  under = judge_allowing_sample_peak(station, Measurement { ..on_target, sample_peak })
  if sample_peak <= -1.0 {
    expect under.passes() and not under.used_sample_peak
  } else {
    expect under.failures == [:peaks_disagree(by: sample_peak + 1.0)] and under.used_sample_peak
  }
}

test "with the opt-in, a measurement with neither peak fails" {
  verdict = judge_allowing_sample_peak(station, Measurement { ..on_target, true_peak: none })
  expect verdict.failures == [:no_true_peak] and not verdict.used_sample_peak
}

test "the opt-in excuses no other item" {
  measurement = Measurement { loudness: -27.0, gating: :dialogue_gated, sample_peak: -6.0 }
  verdict = judge_allowing_sample_peak(station, measurement)
  expect verdict.used_sample_peak
  expect verdict.failures
    == [:wrong_gating(required: :level_gated, measured: :dialogue_gated), :too_quiet(by: 3.0)]
}

test "levels at opposite ends of the range are judged exactly" {
  expect failures_at(top, Spec { ..station, target: bottom })
    == [:too_loud(by: 199_999_999_999_999_999.5)]
  expect failures_at(bottom, Spec { ..station, target: top })
    == [:too_quiet(by: 199_999_999_999_999_999.0)]

  lowest_ceiling = Spec { ..station, true_peak_ceiling: bottom }
  expect judge(lowest_ceiling, Measurement { ..on_target, true_peak: top }).failures
    == [:true_peak_over(by: 200_000_000_000_000_000)]
  expect judged_both_ways(with_peaks(true_peak: bottom, sample_peak: top), lowest_ceiling).failures
    == [:peaks_disagree(by: 200_000_000_000_000_000)]
}

test "the widest tolerance still has exact edges" {
  widest: Tolerance = 100_000_000_000_000_000
  wide = Spec { ..station, tolerance_below: widest, tolerance_above: widest }
  expect failures_at(-100_000_000_000_000_000, Spec { ..wide, target: 0 }).is_empty()
  expect failures_at(-100_000_000_000_000_000, Spec { ..wide, target: 0.1 })
    == [:too_quiet(by: 0.1)]
  expect failures_at(99_999_999_999_999_977.0, wide).is_empty()
  expect failures_at(99_999_999_999_999_977.1, wide) == [:too_loud(by: 0.1)]
}

test "a verdict prints its outcome and each failure" {
  expect "{judge(station, on_target)}" == "PASS"

  hot = Measurement { loudness: -14.0, gating: :ungated, true_peak: 0.4 }
  expect "{judge(station, hot)}"
    == "FAIL: measured ungated instead of level-gated; loudness 8.5 LU over the upper limit; "
      + "true peak 1.4 dB over the ceiling"

  quiet = Measurement { loudness: -27.0, gating: :dialogue_gated }
  expect "{judge(station, quiet)}"
    == "FAIL: measured dialogue-gated instead of level-gated; "
      + "loudness 3.0 LU under the lower limit; no true-peak reading"
}

test "a printed verdict keeps its sample-peak mark" {
  under = Measurement { ..on_target, true_peak: none, sample_peak: -2.0 }
  expect "{judge_allowing_sample_peak(station, under)}"
    == "PASS (sample peak judged in place of true peak)"

  over = Measurement { ..under, sample_peak: 0.0 }
  expect "{judge_allowing_sample_peak(station, over)}"
    == "FAIL (sample peak judged in place of true peak): sample peak 1.0 dB over the ceiling"
}

test "a printed verdict keeps its mark and every failure, however many there are" {
  two = Measurement { loudness: -27.0, gating: :ungated, sample_peak: -2.0 }
  expect "{judge_allowing_sample_peak(station, two)}"
    == "FAIL (sample peak judged in place of true peak): "
      + "measured ungated instead of level-gated; loudness 3.0 LU under the lower limit"

  three = Measurement { ..two, sample_peak: 0.0 }
  expect "{judge_allowing_sample_peak(station, three)}"
    == "FAIL (sample peak judged in place of true peak): "
      + "measured ungated instead of level-gated; loudness 3.0 LU under the lower limit; "
      + "sample peak 1.0 dB over the ceiling"
}

test "if the peaks disagree, the failure's own words are the printed mark" {
  alone = judged_both_ways(with_peaks(true_peak: -3.0, sample_peak: 2.0))
  expect "{alone}" == "FAIL: sample peak 3.0 dB over the ceiling, which contradicts the true peak"

  last = judged_both_ways(Measurement {
    loudness: -19.8,
    gating: :dialogue_gated,
    true_peak: -1.2,
    sample_peak: -0.5,
  })

  expect last.used_sample_peak
  expect "{last}"
    == "FAIL: measured dialogue-gated instead of level-gated; loudness 2.7 LU over the upper limit; "
      + "sample peak 0.5 dB over the ceiling, which contradicts the true peak"
}

test "a sample peak that's over has nothing to contradict if there's no true peak" {
  measurement = with_peaks(true_peak: none, sample_peak: 2.0)
  strict = judge(station, measurement)
  expect "{strict}" == "FAIL: no true-peak reading" and not strict.used_sample_peak
  expect "{judge_allowing_sample_peak(station, measurement)}"
    == "FAIL (sample peak judged in place of true peak): sample peak 3.0 dB over the ceiling"
}

test "a gating failure says which mode was measured, and which was required" {
  modes = [
    (Gating.ungated, "ungated"),
    (Gating.level_gated, "level-gated"),
    (Gating.dialogue_gated, "dialogue-gated"),
  ]
  (required, required_name) = each(modes)
  (measured, measured_name) = each(modes)
  if required == measured { return }

  verdict =
    judge(Spec { ..station, gating: required }, Measurement { ..on_target, gating: measured })
  expect "{verdict}" == "FAIL: measured {measured_name} instead of {required_name}"
}

// Every distance that there can be between two levels, in tenths.
type Tenths = Int where 1 <= it <= 2_000_000_000_000_000_000

test "a failure prints its exact amount" (tenths: Tenths) {
  by = Lu.units(tenths)
  amount = "{tenths / 10}.{tenths % 10}"
  expect "{Failure.too_quiet(by)}" == "loudness {amount} LU under the lower limit"
  expect "{Failure.too_loud(by)}" == "loudness {amount} LU over the upper limit"
  expect "{Failure.true_peak_over(by)}" == "true peak {amount} dB over the ceiling"
  expect "{Failure.sample_peak_over(by)}" == "sample peak {amount} dB over the ceiling"
  expect "{Failure.peaks_disagree(by)}"
    == "sample peak {amount} dB over the ceiling, which contradicts the true peak"
}

const station_json = `{"target":-23.0,"tolerance_below":1.0,"tolerance_above":0.5,`
  + `"true_peak_ceiling":-1.0,"gating":"level_gated"}`

const on_target_json = `{"loudness":-23.0,"gating":"level_gated","true_peak":-3.0}`

test "a spec is written in loudness units, and not in tenths" {
  expect json.encode(station) == station_json
  expect json.decode_strict<Spec>(station_json) == station
}

test "specs and measurements read back as they were written" (
  spec: Spec,
  measurement: Measurement,
) {
  expect json.decode_strict<Spec>(json.encode(spec)) == spec
  expect json.decode_strict<Measurement>(json.encode(measurement)) == measurement
}

// Returns the path of the field that the text is refused for, or none if it's accepted.
fn refused_field<T: json.Json + Owned>(text: Str) -> Text? {
  _ = json.decode_strict<T>(text) catch e { return e.path }
  none
}

test "a spec that can't be held exactly is refused, by the field at fault" {
  (good, bad, field) = each(
    ("-23.0", "-23.05", "target"),
    ("-23.0", "-2e17", "target"),
    (":1.0", ":-1.0", "tolerance_below"),
    ("0.5", "-0.5", "tolerance_above"),
    ("-1.0", "-1.05", "true_peak_ceiling"),
    ("level_gated", "gated", "gating"),
  )
  expect refused_field<Spec>(station_json.replace(good, bad)) == field
}

test "a peak that's null or left out is missing, and isn't zero" {
  text = `{"loudness":-23,"gating":"level_gated","true_peak":null}`
  expect json.decode_strict<Measurement>(text)
    == Measurement { loudness: -23.0, gating: :level_gated, true_peak: none, sample_peak: none }
}

test "a measurement that's read alone may have its numbers in quotes" {
  text = `{"loudness":"-23.0","gating":"level_gated","true_peak":"-3.0"}`
  expect "{judge(station, json.decode_strict<Measurement>(text))}" == "PASS"
}

// A round trip can't notice two names that are swapped, such as those of the peaks.
test "each reading in a meter's report is taken for what it is" {
  both = `{"loudness":-23.0,"gating":"level_gated","true_peak":0.4,"sample_peak":-2.0}`
  measurement = Measurement { ..on_target, true_peak: 0.4, sample_peak: -2.0 }
  expect json.decode_strict<Measurement>(both) == measurement
  expect json.encode(measurement) == both

  old_meter = `{"loudness":-23.0,"gating":"level_gated","sample_peak":-2.0}`
  expect judge(station, json.decode_strict<Measurement>(old_meter)).failures == [:no_true_peak]
}

test "each gating mode is read by its own name" {
  (name, gating) = each(
    ("ungated", Gating.ungated),
    ("level_gated", Gating.level_gated),
    ("dialogue_gated", Gating.dialogue_gated),
  )
  expect json.decode_strict<Spec>(station_json.replace("level_gated", name)).gating == gating
  expect json.decode_strict<Measurement>(on_target_json.replace("level_gated", name)).gating
    == gating
}

// Takes one field out of an object that has no others inside it.
fn without_field(object: Str, field: Str) -> Text {
  members = object.trim_prefix(`{`).trim_suffix(`}`).split(',')
  `{` + members.filter(member => not member.starts_with("\"{field}\":")).join(",") + `}`
}

test "no default stands in for a limit that a spec leaves out" {
  field = each("target", "tolerance_below", "tolerance_above", "true_peak_ceiling", "gating")
  expect refused_field<Spec>(without_field(station_json, field)) == field
}

test "no default stands in for a measurement's loudness or gating mode" {
  field = each("loudness", "gating")
  expect refused_field<Measurement>(without_field(on_target_json, field)) == field
}

test "a measurement that's inexact or unclear is refused, by the field at fault" {
  (good, bad, field) = each(
    ("-23.0", "-22.46", "loudness"),
    ("-23.0", "null", "loudness"),
    ("-3.0", "-0.96", "true_peak"),
    ("-3.0", "2e17", "true_peak"),
    ("-3.0", `"-inf"`, "true_peak"),
    ("-3.0", `0.4,"true_peak":-3.0`, "true_peak"),
    (`"true_peak":-3.0`, `"sample_peak":-0.96`, "sample_peak"),
    ("true_peak", "truepeak", "truepeak"),
    ("level_gated", "gated", "gating"),
  )
  expect refused_field<Measurement>(on_target_json.replace(good, bad)) == field
}
