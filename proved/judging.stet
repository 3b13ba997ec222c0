// What a user relies on when a file is judged.

part of proved

spec fn is_within_ceiling(spec: Spec, reading: Level?) -> Bool {
  reading is some(peak) and peak <= spec.true_peak_ceiling
}

spec fn faults_the_loudness(verdict: Verdict) -> Bool {
  any failure in verdict.failures { failure is :too_quiet(_) | :too_loud(_) }
}

spec fn says_a_sample_peak_stood_in(verdict: Verdict) -> Bool {
  "{verdict}"[4..].starts_with(" (sample peak judged in place of true peak)")
}

spec fn place_in_list(failure: Failure) -> Int {
  match failure {
    :wrong_gating(_, _) => 1
    :too_quiet(_) | :too_loud(_) => 2
    :true_peak_over(_) | :sample_peak_over(_) | :peaks_disagree(_) | :no_true_peak => 3
  }
}

spec fn is_in_order(failures: [Failure]) -> Bool {
  every i in 1..failures.size { place_in_list(failures[i - 1]) < place_in_list(failures[i]) }
}

// This holds whatever else is wrong with the measurement.
pub proof fn tolerance_edges_are_inclusive(spec: Spec, measurement: Measurement) {
  spec is_outside = not is_within_tolerance(spec, measurement.loudness)

  claim faults_the_loudness(judge(spec, measurement)) == is_outside
  claim faults_the_loudness(judge_allowing_sample_peak(spec, measurement)) == is_outside
}

// No bad file is accepted, and no good one is turned away.
pub proof fn passes_exactly_when_the_spec_is_met(spec: Spec, measurement: Measurement) {
  spec nothing_is_out_of_spec = measurement.gating == spec.gating
    and is_within_tolerance(spec, measurement.loudness)
    and not has_a_peak_over_the_ceiling(spec, measurement)
  spec best_peak = if measurement.true_peak is none {
    measurement.sample_peak
  } else {
    measurement.true_peak
  }

  claim judge(spec, measurement).passes()
    == (nothing_is_out_of_spec and is_within_ceiling(spec, measurement.true_peak))
  claim judge_allowing_sample_peak(spec, measurement).passes()
    == (nothing_is_out_of_spec and is_within_ceiling(spec, best_peak))
}

// A desk never sends out a file that its meter said was over, whichever reading said so. This
// follows from the claim before it. But that one restates the rule, and would be rewritten along
// with it, so this is kept to refuse a new rule that does the harm.
pub proof fn no_peak_over_the_ceiling_passes(spec: Spec, measurement: Measurement) {
  spec is_over = has_a_peak_over_the_ceiling(spec, measurement)

  claim if is_over { not judge(spec, measurement).passes() }
  claim if is_over { not judge_allowing_sample_peak(spec, measurement).passes() }
}

pub proof fn failures_are_gating_then_loudness_then_peak(spec: Spec, measurement: Measurement) {
  claim is_in_order(judge(spec, measurement).failures)
  claim is_in_order(judge_allowing_sample_peak(spec, measurement).failures)
}

// A desk can trust a pass that has no mark without knowing which function gave it.
pub proof fn an_unmarked_verdict_is_the_strict_one(spec: Spec, measurement: Measurement) {
  spec verdict = judge_allowing_sample_peak(spec, measurement)

  claim verdict.used_sample_peak or verdict == judge(spec, measurement)
}

// No verdict relies on a sample peak without being marked.
pub proof fn an_unmarked_verdict_ignores_the_sample_peak(spec: Spec, measurement: Measurement) {
  spec strict = judge(spec, measurement)
  spec opted_in = judge_allowing_sample_peak(spec, measurement)
  spec without_it = judge(spec, Measurement { ..measurement, sample_peak: none })

  claim strict.used_sample_peak or strict == without_it
  claim opted_in.used_sample_peak or opted_in == without_it
}

// An importer that bans the opt-in relies on this.
pub proof fn a_sample_peak_never_rescues_a_strict_failure(spec: Spec, measurement: Measurement) {
  spec without_it = judge(spec, Measurement { ..measurement, sample_peak: none })

  claim if not without_it.passes() { not judge(spec, measurement).passes() }
}

// The printed line never says that a true peak was missing when it wasn't, or hides that it was.
pub proof fn a_stand_in_is_printed_exactly_when_there_was_one(
  spec: Spec,
  measurement: Measurement,
) {
  claim not says_a_sample_peak_stood_in(judge(spec, measurement))
  claim says_a_sample_peak_stood_in(judge_allowing_sample_peak(spec, measurement))
    == (measurement.true_peak is none and measurement.sample_peak is not none)
}

// Someone who only sees the printed line never takes a bad or unmeasured file for a good one.
pub proof fn a_bare_pass_is_printed_only_for_a_good_file(spec: Spec, measurement: Measurement) {
  spec is_good = measurement.gating == spec.gating
    and is_within_tolerance(spec, measurement.loudness)
    and is_within_ceiling(spec, measurement.true_peak)
    and not has_a_peak_over_the_ceiling(spec, measurement)

  claim ("{judge(spec, measurement)}" == "PASS") == is_good
  claim ("{judge_allowing_sample_peak(spec, measurement)}" == "PASS") == is_good
}
