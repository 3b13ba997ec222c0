// Decides when a sample peak stands in for a missing true peak, in a way that respects a ban.
//
// An importer bans the opt-in by the name `judge_allowing_sample_peak`. The ban would miss a second
// opt-in, and would refuse the whole package if the package called that function. So the importer
// has to be the one to name it, which is why `advise` and `read_record` take a function,
// `judged_by`, and not a flag.
//
// They only ask it whether its verdict has a stand-in. An importer can't make or change a verdict,
// and only the opt-in gives it one of those, so no function of its own can get around a ban.

part of loudspec

// Whether this measurement's sample peak stands in, for a caller that passed `judged_by`. This is
// the only place that calls that function.
fn stands_in(
  spec: Spec,
  measurement: Measurement,
  judged_by: pure fn(Spec, Measurement) -> Verdict,
) -> Bool {
  measurement.true_peak is none
    and measurement.sample_peak is not none
    and judged_by(spec, measurement).has_stand_in()
}

// Whether a sample peak was judged in place of a missing true peak.
fn Verdict.has_stand_in(self) -> Bool {
  @used_sample_peak and not @failures.any(failure => failure is :peaks_disagree(_))
}

// What the opt-in gives, under a name that the package can call. An importer mustn't be given a
// result that has a stand-in unless it has opted in.
fn opted_in_verdict(spec: Spec, measurement: Measurement) -> Verdict {
  if measurement.true_peak is none and measurement.sample_peak is some(peak) {
    return verdict_for(spec, measurement, sample_peak_failure(spec, peak), used_sample_peak: true)
  }

  judge(spec, measurement)
}
