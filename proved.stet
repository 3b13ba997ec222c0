// What a user relies on, stated from outside the module. Importers can't see this file.

must be proved

import json
import ./loudspec {
  Advice, Destination, Failure, Gating, Level, Lu, Measurement, Record, Spec, Tolerance, Verdict,
  advise, judge, judge_allowing_sample_peak, read_record, write_record,
}

spec fn is_within_tolerance(spec: Spec, loudness: Level) -> Bool {
  spec.target - spec.tolerance_below <= loudness <= spec.target + spec.tolerance_above
}

spec fn is_within_ceiling(spec: Spec, reading: Level?) -> Bool {
  reading is some(peak) and peak <= spec.true_peak_ceiling
}

spec fn has_a_peak_over_the_ceiling(spec: Spec, measurement: Measurement) -> Bool {
  (measurement.true_peak is some(true_peak) and true_peak > spec.true_peak_ceiling)
    or (measurement.sample_peak is some(sample_peak) and sample_peak > spec.true_peak_ceiling)
}

spec fn faults_the_loudness(verdict: Verdict) -> Bool {
  any failure in verdict.failures { failure is :too_quiet(_) | :too_loud(_) }
}

spec fn says_a_sample_peak_stood_in(verdict: Verdict) -> Bool {
  "{verdict}"[4..].starts_with(" (sample peak judged in place of true peak)")
}

spec fn place_in_list(failure: Failure) -> Int {
  match failure {
    :wrong_gating(_, _) => 1
    :too_quiet(_) | :too_loud(_) => 2
    :true_peak_over(_) | :sample_peak_over(_) | :peaks_disagree(_) | :no_true_peak => 3
  }
}

spec fn is_in_order(failures: [Failure]) -> Bool {
  every i in 1..failures.size { place_in_list(failures[i - 1]) < place_in_list(failures[i]) }
}

// The other claims are about every Level and Tolerance, so they'd say less if either was narrowed.
pub proof fn the_ranges_are_as_promised(amount: Lu) {
  claim (Level.of(amount) is not none)
    == (-100_000_000_000_000_000 <= amount <= 100_000_000_000_000_000)
  claim (Tolerance.of(amount) is not none) == (0 <= amount <= 100_000_000_000_000_000)
}

// They'd also say less if a Spec or a Measurement refused some levels, alone or together. A
// claim is false if it can't build its record, so each of these only has to read one field back.
pub proof fn any_limits_make_a_spec(
  target: Level,
  tolerance_below: Tolerance,
  tolerance_above: Tolerance,
  true_peak_ceiling: Level,
  gating: Gating,
) {
  claim Spec { target, tolerance_below, tolerance_above, true_peak_ceiling, gating }.target
    == target
}

pub proof fn any_readings_make_a_measurement(
  loudness: Level,
  gating: Gating,
  true_peak: Level?,
  sample_peak: Level?,
) {
  claim Measurement { loudness, gating, true_peak, sample_peak }.loudness == loudness
}

// This holds whatever else is wrong with the measurement.
pub proof fn tolerance_edges_are_inclusive(spec: Spec, measurement: Measurement) {
  spec is_outside = not is_within_tolerance(spec, measurement.loudness)

  claim faults_the_loudness(judge(spec, measurement)) == is_outside
  claim faults_the_loudness(judge_allowing_sample_peak(spec, measurement)) == is_outside
}

// No bad file is accepted, and no good one is turned away.
pub proof fn passes_exactly_when_the_spec_is_met(spec: Spec, measurement: Measurement) {
  spec nothing_is_out_of_spec = measurement.gating == spec.gating
    and is_within_tolerance(spec, measurement.loudness)
    and not has_a_peak_over_the_ceiling(spec, measurement)
  spec best_peak = if measurement.true_peak is none {
    measurement.sample_peak
  } else {
    measurement.true_peak
  }

  claim judge(spec, measurement).passes()
    == (nothing_is_out_of_spec and is_within_ceiling(spec, measurement.true_peak))
  claim judge_allowing_sample_peak(spec, measurement).passes()
    == (nothing_is_out_of_spec and is_within_ceiling(spec, best_peak))
}

// A desk never sends out a file that its meter said was over, whichever reading said so.
pub proof fn no_peak_over_the_ceiling_passes(spec: Spec, measurement: Measurement) {
  spec is_over = has_a_peak_over_the_ceiling(spec, measurement)

  claim if is_over { not judge(spec, measurement).passes() }
  claim if is_over { not judge_allowing_sample_peak(spec, measurement).passes() }
}

pub proof fn failures_are_gating_then_loudness_then_peak(spec: Spec, measurement: Measurement) {
  claim is_in_order(judge(spec, measurement).failures)
  claim is_in_order(judge_allowing_sample_peak(spec, measurement).failures)
}

// A desk can trust a pass that has no mark without knowing which function gave it.
pub proof fn an_unmarked_verdict_is_the_strict_one(spec: Spec, measurement: Measurement) {
  spec verdict = judge_allowing_sample_peak(spec, measurement)

  claim verdict.used_sample_peak or verdict == judge(spec, measurement)
}

// No verdict relies on a sample peak without being marked.
pub proof fn an_unmarked_verdict_ignores_the_sample_peak(spec: Spec, measurement: Measurement) {
  spec strict = judge(spec, measurement)
  spec opted_in = judge_allowing_sample_peak(spec, measurement)
  spec without_it = judge(spec, Measurement { ..measurement, sample_peak: none })

  claim strict.used_sample_peak or strict == without_it
  claim opted_in.used_sample_peak or opted_in == without_it
}

// An importer that bans the opt-in relies on this.
pub proof fn a_sample_peak_never_rescues_a_strict_failure(spec: Spec, measurement: Measurement) {
  spec without_it = judge(spec, Measurement { ..measurement, sample_peak: none })

  claim if not without_it.passes() { not judge(spec, measurement).passes() }
}

// The printed line never says that a true peak was missing when it wasn't, or hides that it was.
pub proof fn a_stand_in_is_printed_exactly_when_there_was_one(
  spec: Spec,
  measurement: Measurement,
) {
  claim not says_a_sample_peak_stood_in(judge(spec, measurement))
  claim says_a_sample_peak_stood_in(judge_allowing_sample_peak(spec, measurement))
    == (measurement.true_peak is none and measurement.sample_peak is not none)
}

// Someone who only sees the printed line never takes a bad or unmeasured file for a good one.
pub proof fn a_bare_pass_is_printed_only_for_a_good_file(spec: Spec, measurement: Measurement) {
  spec is_good = measurement.gating == spec.gating
    and is_within_tolerance(spec, measurement.loudness)
    and is_within_ceiling(spec, measurement.true_peak)
    and not has_a_peak_over_the_ceiling(spec, measurement)

  claim ("{judge(spec, measurement)}" == "PASS") == is_good
  claim ("{judge_allowing_sample_peak(spec, measurement)}" == "PASS") == is_good
}

// Keeping a spec or a measurement as JSON can't change a verdict.
pub proof fn json_reads_back(spec: Spec, measurement: Measurement) {
  claim json.try_decode<Spec>(json.encode(spec)) == spec
  claim json.try_decode<Measurement>(json.encode(measurement)) == measurement
}

// Whether a destination's measurement, moved by a gain, passes its spec. The arithmetic is exact,
// so this has an answer even where a moved reading would be beyond the range of levels.
spec fn passes_after(gain: Lu, destination: Destination, opts_in: Bool) -> Bool {
  spec = destination.spec
  measured = destination.measurement
  measured.gating == spec.gating
    and spec.target - spec.tolerance_below <= measured.loudness + gain
    and measured.loudness + gain <= spec.target + spec.tolerance_above
    and (measured.true_peak is not none or (opts_in and measured.sample_peak is not none))
    and not goes_over(gain, destination)
}

spec fn goes_over(gain: Lu, destination: Destination) -> Bool {
  ceiling = destination.spec.true_peak_ceiling
  (destination.measurement.true_peak is some(true_peak) and true_peak + gain > ceiling)
    or (destination.measurement.sample_peak is some(sample_peak) and sample_peak + gain > ceiling)
}

spec fn passes_everywhere(gain: Lu, destinations: [Destination], opts_in: Bool) -> Bool {
  every destination in destinations { passes_after(gain, destination, opts_in) }
}

spec fn is_moved(after: Level?, before: Level?, gain: Lu) -> Bool {
  if before is some(level) { after is some(moved) and moved == level + gain } else { after is none }
}

// So the claims below are about the verdict that the rendered file would get.
pub proof fn a_gain_passes_exactly_when_the_moved_measurement_does(
  destination: Destination,
  gain: Lu,
  moved: Measurement,
) {
  require moved.gating == destination.measurement.gating
  require moved.loudness == destination.measurement.loudness + gain
  require is_moved(moved.true_peak, destination.measurement.true_peak, gain)
  require is_moved(moved.sample_peak, destination.measurement.sample_peak, gain)

  claim judge(destination.spec, moved).passes() == passes_after(gain, destination, opts_in: false)
  claim judge_allowing_sample_peak(destination.spec, moved).passes()
    == passes_after(gain, destination, opts_in: true)
}

// This is public so that the claims of `advise` are proved with the opt-in too.
pub fn advice_for(destinations: [Destination], opts_in: Bool) -> Advice? {
  if opts_in {
    advise(destinations, judged_by: judge_allowing_sample_peak)
  } else {
    advise(destinations)
  }
}

// This is false of every gain if the advice gives no range.
spec fn is_in_range(gain: Lu, advice: Advice) -> Bool {
  match advice.remedy {
    :no_change(lowest, highest) | :gain(_, lowest, highest) => lowest <= gain <= highest
    :measure_again(_) | :separate_masters(_, _, _, _) | :limit(_, _, _) => false
  }
}

pub proof fn only_an_empty_list_gets_no_advice(destinations: [Destination], opts_in: Bool) {
  claim (advice_for(destinations, opts_in) is none) == (destinations.size == 0)
}

// So if advice gives no range, no gain passes.
pub proof fn a_gain_passes_exactly_when_it_is_in_the_range(destinations: [Destination], gain: Lu) {
  claim if advise(destinations) is some(advice) {
    is_in_range(gain, advice) == passes_everywhere(gain, destinations, opts_in: false)
  }

  claim if advise(destinations, judged_by: judge_allowing_sample_peak) is some(advice) {
    is_in_range(gain, advice) == passes_everywhere(gain, destinations, opts_in: true)
  }
}

pub proof fn the_advised_gain_is_in_the_range(destinations: [Destination], opts_in: Bool) {
  claim if advice_for(destinations, opts_in) is some(advice) {
    (advice.remedy is :no_change(_, _)) == is_in_range(0, advice)
      and if advice.remedy is :gain(gain, _, _) { is_in_range(gain, advice) }
  }
}

// An engineer who follows the advice never pushes a peak over a ceiling, whichever reading it is.
pub proof fn the_advised_gain_never_puts_a_peak_over(destinations: [Destination], opts_in: Bool) {
  claim if advice_for(destinations, opts_in) is some(advice)
      and advice.remedy is :gain(gain, _, _) {
    every destination in destinations { not goes_over(gain, destination) }
  }
}

spec fn is_without_sample_peaks(stripped: [Destination], destinations: [Destination]) -> Bool {
  stripped.size == destinations.size and every i, destination in destinations {
    stripped[i] == Destination {
      ..destination,
      measurement: Measurement { ..destination.measurement, sample_peak: none },
    }
  }
}

pub proof fn advice_is_marked_exactly_when_it_relied_on_a_sample_peak(
  destinations: [Destination],
  opts_in: Bool,
  stripped: [Destination],
) {
  require is_without_sample_peaks(stripped, destinations)

  claim if advice_for(destinations, opts_in) is some(advice) and advise(stripped) is some(plain) {
    (advice.mark is not none) == (advice.remedy != plain.remedy)
  }
}

pub proof fn advice_says_a_sample_peak_stood_in_exactly_when_one_did(
  destinations: [Destination],
  opts_in: Bool,
) {
  spec has_a_stand_in = opts_in and any destination in destinations {
    destination.measurement.true_peak is none and destination.measurement.sample_peak is not none
  }

  claim if advice_for(destinations, opts_in) is some(advice) {
    (advice.mark == :stood_in) == has_a_stand_in
  }
}

spec fn printed_kind(advice: Advice) -> Str {
  match advice.remedy {
    :measure_again(_) => "MEASURE AGAIN"
    :separate_masters(_, _, _, _) => "SEPARATE MASTERS"
    :limit(_, _, _) => "LIMIT"
    :no_change(_, _) => "NO CHANGE"
    :gain(_, _, _) => "GAIN"
  }
}

// No name can hide the mark or pass for one, since they all come after the colon.
pub proof fn printed_advice_begins_with_its_kind_and_mark(advice: Advice) {
  claim "{advice}".starts_with(
    printed_kind(advice) + match advice.mark {
      none => ": "
      some(:stood_in) => " (sample peak judged in place of true peak): "
      some(:above_true_peak) => " (sample peak above true peak): "
    }
  ) by {
    cases advice.remedy
  }
}

// No name can start a second line that passes for advice, or move a terminal's cursor.
pub proof fn printed_advice_is_one_line(advice: Advice) {
  claim every code in utf8_chars("{advice}") {
    not (code <= 0x1f or 0x7f <= code <= 0x9f or code == 0x2028 or code == 0x2029)
  }
}

// Writing and reading can fail, so these laws are functions that make the calls.

pub fn a_record_is_written_exactly_when_its_verdict_is_right(record: Record) {
  claim succeeds
    == (record.verdict == judge(record.spec, record.measurement)
      or record.verdict == judge_allowing_sample_peak(record.spec, record.measurement))

  _ = write_record(record)
}

pub fn a_written_record_reads_back_with_the_opt_in(record: Record) -> Bool {
  claim succeeds and result

  text = write_record(record) catch _ { return true }
  read_record(text, judged_by: judge_allowing_sample_peak) == record
}

pub fn without_the_opt_in_only_a_stand_in_is_refused(record: Record) -> Bool {
  claim succeeds and result

  stood_in = record.verdict.used_sample_peak and record.measurement.true_peak is none
  text = write_record(record) catch _ { return true }
  read_back = read_record(text) catch error { return stood_in and error is :needs_opt_in }
  read_back == record and not stood_in
}

// So all that's proved of judging holds of a verdict that was read, whoever wrote the text.
pub fn a_verdict_that_was_read_is_a_judged_one(text: [u8], opts_in: Bool) -> Record {
  claim if succeeds {
    result.verdict == judge(result.spec, result.measurement)
      or (opts_in and result.verdict == judge_allowing_sample_peak(result.spec, result.measurement))
  }

  // Nobody can win a dispute by editing a bad file's verdict into a pass.
  claim if succeeds and result.verdict.passes() {
    result.measurement.gating == result.spec.gating
      and is_within_tolerance(result.spec, result.measurement.loudness)
      and not has_a_peak_over_the_ceiling(result.spec, result.measurement)
      and (opts_in or result.measurement.true_peak is not none)
  }

  if opts_in { read_record(text, judged_by: judge_allowing_sample_peak) } else { read_record(text) }
}
