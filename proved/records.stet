// What a user relies on when keeping things as JSON.

part of proved

// Keeping a spec or a measurement as JSON can't change a verdict.
pub proof fn json_reads_back(spec: Spec, measurement: Measurement) {
  claim json.try_decode<Spec>(json.encode(spec)) == spec
  claim json.try_decode<Measurement>(json.encode(measurement)) == measurement
}

// Writing and reading can fail, so these laws are functions that make the calls.

pub fn a_record_is_written_exactly_when_its_verdict_is_right(record: Record) {
  claim succeeds
    == (record.verdict == judge(record.spec, record.measurement)
      or record.verdict == judge_allowing_sample_peak(record.spec, record.measurement))

  _ = write_record(record)
}

pub fn a_written_record_reads_back_with_the_opt_in(record: Record) -> Bool {
  claim succeeds and result

  text = write_record(record) catch _ { return true }
  read_record(text, judged_by: judge_allowing_sample_peak) == record
}

pub fn without_the_opt_in_only_a_stand_in_is_refused(record: Record) -> Bool {
  claim succeeds and result

  stood_in = record.verdict.used_sample_peak and record.measurement.true_peak is none
  text = write_record(record) catch _ { return true }
  read_back = read_record(text) catch error { return stood_in and error is :needs_opt_in }
  read_back == record and not stood_in
}

// So all that's proved of judging holds of a verdict that was read, whoever wrote the text.
pub fn a_verdict_that_was_read_is_a_judged_one(text: [u8], opts_in: Bool) -> Record {
  claim if succeeds {
    result.verdict == judge(result.spec, result.measurement)
      or (opts_in and result.verdict == judge_allowing_sample_peak(result.spec, result.measurement))
  }

  // Nobody can win a dispute by editing a bad file's verdict into a pass.
  claim if succeeds and result.verdict.passes() {
    result.measurement.gating == result.spec.gating
      and is_within_tolerance(result.spec, result.measurement.loudness)
      and not has_a_peak_over_the_ceiling(result.spec, result.measurement)
      and (opts_in or result.measurement.true_peak is not none)
  }

  if opts_in { read_record(text, judged_by: judge_allowing_sample_peak) } else { read_record(text) }
}
