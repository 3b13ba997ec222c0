// What a user relies on, stated from outside the module. Importers can't see this file or its
// parts. Judging, advice and records have a part each, and this has what they share.

must be proved

import json
import ./loudspec {
  Advice, Destination, Failure, Gating, Level, Lu, Measurement, Record, Spec, Tolerance, Verdict,
  advise, judge, judge_allowing_sample_peak, read_record, write_record,
}

part proved/judging, proved/advice, proved/records

spec fn is_within_tolerance(spec: Spec, loudness: Level) -> Bool {
  spec.target - spec.tolerance_below <= loudness <= spec.target + spec.tolerance_above
}

spec fn has_a_peak_over_the_ceiling(spec: Spec, measurement: Measurement) -> Bool {
  (measurement.true_peak is some(true_peak) and true_peak > spec.true_peak_ceiling)
    or (measurement.sample_peak is some(sample_peak) and sample_peak > spec.true_peak_ceiling)
}

// The other claims are about every Level and Tolerance, so they'd say less if either was narrowed.
pub proof fn the_ranges_are_as_promised(amount: Lu) {
  claim (Level.of(amount) is not none)
    == (-100_000_000_000_000_000 <= amount <= 100_000_000_000_000_000)
  claim (Tolerance.of(amount) is not none) == (0 <= amount <= 100_000_000_000_000_000)
}

// They'd also say less if a Spec or a Measurement refused some levels, alone or together. A
// claim is false if it can't build its record, so each of these only has to read one field back.
pub proof fn any_limits_make_a_spec(
  target: Level,
  tolerance_below: Tolerance,
  tolerance_above: Tolerance,
  true_peak_ceiling: Level,
  gating: Gating,
) {
  claim Spec { target, tolerance_below, tolerance_above, true_peak_ceiling, gating }.target
    == target
}

pub proof fn any_readings_make_a_measurement(
  loudness: Level,
  gating: Gating,
  true_peak: Level?,
  sample_peak: Level?,
) {
  claim Measurement { loudness, gating, true_peak, sample_peak }.loudness == loudness
}
