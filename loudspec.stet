// Holds loudness delivery specs as data, and judges measurements against them.

pub module

must be proved
must not panic

import json { Json }

part stand_in, advice, advice_text, advice_proof, record, record_json

// A number of loudness units (or decibels), in whole tenths. It's exact, so a reading that's on the
// edge of a tolerance is never pushed off it by rounding.
pub type Lu = Decimal(1)

// A loudness in LUFS, a true peak in dBTP or a sample peak in dBFS. The range is far wider than any
// audio needs. It's only there so that a level's distance from an edge always fits in an Lu.
pub type Level = Lu where -100_000_000_000_000_000 <= it <= 100_000_000_000_000_000

// How far a loudness may be from its target, in one direction.
pub type Tolerance = Lu where 0 <= it <= 100_000_000_000_000_000

// Which parts of a program count toward its integrated loudness.
pub table Gating | label: Str {
  ungated        | "ungated"         // All of it counts, as in ITU-R BS.1770-1.
  level_gated    | "level-gated"     // Quiet passages are left out, as in BS.1770-2 and later.
  dialogue_gated | "dialogue-gated"  // Only speech counts.
}

// What a destination asks of the files that are delivered to it.
pub data Spec {
  target: Level,
  tolerance_below: Tolerance,
  tolerance_above: Tolerance,
  true_peak_ceiling: Level,
  gating: Gating,
}

Spec is Json

// What a meter reported for one file. A peak is none if the meter didn't measure it.
pub data Measurement {
  loudness: Level,
  gating: Gating,
  true_peak: Level? = none,
  sample_peak: Level? = none,
}

Measurement is Json

// An item that failed. Each `by` is the distance past the limit, and not from the target, so it's
// the smallest change that would make the item pass.
pub type Failure =
  | wrong_gating(required: Gating, measured: Gating)
  | too_quiet(by: Lu)
  | too_loud(by: Lu)
  | true_peak_over(by: Lu)
  | sample_peak_over(by: Lu)
  | peaks_disagree(by: Lu)  // The sample peak is over the ceiling, and the true peak isn't.
  | no_true_peak

Failure is Shown {
  fn text(self) -> Text {
    match self {
      :wrong_gating(required, measured) => "measured {measured.label} instead of {required.label}"
      :too_quiet(by) => "loudness {by} LU under the lower limit"
      :too_loud(by) => "loudness {by} LU over the upper limit"
      :true_peak_over(by) => "true peak {by} dB over the ceiling"
      :sample_peak_over(by) => "sample peak {by} dB over the ceiling"
      :peaks_disagree(by) => "sample peak {by} dB over the ceiling, which contradicts the true peak"
      :no_true_peak => "no true-peak reading"
    }
  }
}

// Only this module can make or change a verdict, so a caller can't drop a failure or the mark.
pub type Verdict {
  pub readonly failures: List<Failure>,
  // The verdict relied on the sample peak. Either that was judged in place of a missing true peak,
  // whether it passed or failed, or it contradicted the true peak.
  pub readonly used_sample_peak: Bool,
}

Verdict is Equal

// A verdict is marked in the same words as advice.
const stand_in_mark = " ({Mark.stood_in.label})"

Verdict is Shown {
  fn text(self) -> Text {
    // People act on the printed line, so it has to say all that the verdict does.
    claim result.starts_with(if @failures.size == 0 { "PASS" } else { "FAIL" })
    claim result[4..].starts_with(" (sample peak judged in place of true peak)")
      == (@used_sample_peak and not @failures.any(failure => failure is :peaks_disagree(_)))
    claim result.ends_with(@failures.map(failure => failure.text()).join("; "))

    // If the peaks disagree, nothing stood in, and that failure's own words are the mark.
    stood_in = @has_stand_in()
    mark = if stood_in { stand_in_mark } else { "" }
    if @passes() { return "PASS{mark}" }
    line = "FAIL{mark}: {@failures.map(failure => failure.text()).join("; ")}"
    prove if not stood_in { line[4] == ':' }  // So no failure's text can be taken for the mark.

    line
  }
}

pub fn Verdict.passes(self) -> Bool {
  claim result == (@failures.size == 0)

  @failures.is_empty()
}

// Judges every item of a measurement, and lists those that fail. A measurement with no true peak
// fails, whatever its sample peak is. So does one with either peak over the ceiling.
pub fn judge(spec: Spec, measurement: Measurement) -> Verdict {
  claim result.used_sample_peak == peaks_disagree(spec, measurement)
  claim lists_every_failure(result, spec, measurement)

  failure = true_peak_failure(spec, measurement)
  verdict_for(spec, measurement, failure, used_sample_peak: failure is some(:peaks_disagree(_)))
}

// Like `judge`, but if there's a sample peak and no true peak, it holds the sample peak to the
// ceiling, and the verdict says that it did.
pub restricted fn judge_allowing_sample_peak(spec: Spec, measurement: Measurement) -> Verdict {
  weakens "A file with no true-peak reading can pass, though it may go over the ceiling between samples."

  claim result.used_sample_peak
    == ((measurement.true_peak is none and measurement.sample_peak is not none)
      or peaks_disagree(spec, measurement))
  claim lists_every_failure(result, spec, measurement)

  opted_in_verdict(spec, measurement)
}

// This has to stay private, or an importer could get around a ban on the opt-in.
fn verdict_for(
  spec: Spec,
  measurement: Measurement,
  peak_failure: Failure?,
  used_sample_peak: Bool,
) -> Verdict {
  var failures = List<Failure>()
  if gating_failure(spec, measurement.gating) is some(failure) { failures.push(failure) }
  if loudness_failure(spec, measurement.loudness) is some(failure) { failures.push(failure) }
  if peak_failure is some(failure) { failures.push(failure) }
  Verdict { failures, used_sample_peak }
}

fn gating_failure(spec: Spec, measured: Gating) -> Failure? {
  if measured == spec.gating { none } else { :wrong_gating(required: spec.gating, measured) }
}

fn loudness_failure(spec: Spec, loudness: Level) -> Failure? {
  lowest = spec.target - spec.tolerance_below
  highest = spec.target + spec.tolerance_above
  if loudness < lowest { return :too_quiet(by: lowest - loudness) }
  if loudness > highest { return :too_loud(by: loudness - highest) }
  none
}

fn true_peak_failure(spec: Spec, measurement: Measurement) -> Failure? {
  true_peak = measurement.true_peak else return :no_true_peak
  ceiling = spec.true_peak_ceiling
  if true_peak > ceiling { return :true_peak_over(by: true_peak - ceiling) }

  // A signal's true peak is never below its sample peak, so if that's over, either the file is over
  // or its readings are wrong. Up to the ceiling, it may be the higher one, since meters differ.
  sample_peak = try measurement.sample_peak
  if sample_peak > ceiling { :peaks_disagree(by: sample_peak - ceiling) } else { none }
}

fn sample_peak_failure(spec: Spec, peak: Level) -> Failure? {
  ceiling = spec.true_peak_ceiling
  if peak > ceiling { :sample_peak_over(by: peak - ceiling) } else { none }
}

// The claims above hold the code to these definitions, so they mustn't share anything with it.

spec fn peaks_disagree(spec: Spec, measurement: Measurement) -> Bool {
  measurement.true_peak is some(true_peak)
    and measurement.sample_peak is some(sample_peak)
    and true_peak <= spec.true_peak_ceiling < sample_peak
}

// Each failure that applies is listed once, and no other is listed.
spec fn lists_every_failure(verdict: Verdict, spec: Spec, measurement: Measurement) -> Bool {
  every failure: Failure {
    verdict.failures.count(listed => listed == failure)
      == if applies(failure, spec, measurement, verdict.used_sample_peak) { 1 } else { 0 }
  }
}

// Whether a failure, with its amount, is a true statement about a measurement.
spec fn applies(
  failure: Failure,
  spec: Spec,
  measurement: Measurement,
  used_sample_peak: Bool,
) -> Bool {
  match failure {
    :wrong_gating(required, measured) =>
      required == spec.gating and measured == measurement.gating and required != measured
    :too_quiet(by) => by > 0 and measurement.loudness + by == spec.target - spec.tolerance_below
    :too_loud(by) => by > 0 and measurement.loudness - by == spec.target + spec.tolerance_above
    :true_peak_over(by) =>
      by > 0 and measurement.true_peak is some(peak) and peak - by == spec.true_peak_ceiling
    :sample_peak_over(by) => used_sample_peak
      and measurement.true_peak is none
      and by > 0
      and measurement.sample_peak is some(peak)
      and peak - by == spec.true_peak_ceiling
    :peaks_disagree(by) => peaks_disagree(spec, measurement)
      and measurement.sample_peak is some(peak)
      and peak - by == spec.true_peak_ceiling
    :no_true_peak => measurement.true_peak is none and not used_sample_peak
  }
}
