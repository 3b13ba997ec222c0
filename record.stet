// Keeps a spec, a measurement and their verdict as one line of JSON.

part of loudspec

// What a desk keeps of a file that it checked.
pub data Record { spec: Spec, measurement: Measurement, verdict: Verdict }

pub type RecordError =
  | malformed(json.Error)
  | wrong_verdict  // Neither way of judging gives this verdict for the spec and the measurement.
  | needs_opt_in   // The verdict is right, but a sample peak stood in for the true peak.

RecordError is Shown {
  fn text(self) -> Text {
    match self {
      :malformed(error) => error.public_message()
      :wrong_verdict => "the verdict isn't what judging gives for this spec and measurement"
      :needs_opt_in =>
        "a sample peak was judged in place of the true peak, so reading this needs the opt-in"
    }
  }
}

// Returns a record as one line of JSON. It fails if the verdict is for some other spec or
// measurement, since that record couldn't be read back.
pub fn write_record(record: Record) -> Text fails RecordError {
  Record { spec, measurement, verdict } = record
  _ = judge_again(spec, measurement, judged => judged == verdict)
  json.encode(SavedRecord { spec, measurement, verdict: saved_verdict(verdict) })
}

// Reads a record, in any order and spacing. Anyone can edit text, so the saved verdict isn't taken
// on trust. The measurement is judged again, and the record is refused unless the two agree.
//
// To read a record in which a sample peak stood in, pass `judge_allowing_sample_peak` as
// `judged_by`, as you would to `advise`. It never changes which verdict a record has.
pub fn read_record(text: [u8], judged_by: pure fn(Spec, Measurement) -> Verdict = judge) -> Record
    fails RecordError {
  saved = decode_record(text) catch error { fail :malformed(error) }
  spec = saved.spec
  measurement = saved.measurement

  verdict = judge_again(spec, measurement, judged => saved_verdict(judged) == saved.verdict)
  if verdict.has_stand_in() and not stands_in(spec, measurement, judged_by) { fail :needs_opt_in }
  Record { spec, measurement, verdict }
}

// A record's verdict has to be what one way of judging or the other gives. This returns that
// verdict, which `is_recorded` picks out.
fn judge_again(
  spec: Spec,
  measurement: Measurement,
  is_recorded: pure fn(Verdict) -> Bool,
) -> Verdict fails RecordError {
  strict = judge(spec, measurement)
  if is_recorded(strict) { return strict }

  opted_in = opted_in_verdict(spec, measurement)
  if is_recorded(opted_in) { return opted_in }

  fail :wrong_verdict
}
