// Gives a record's JSON its shape, and reads that shape from text.

part of loudspec

// These are a record's JSON, with its names in order. Verdict has no format of its own, since that
// would let anyone read a pass from text.

data SavedRecord is Json { spec: Spec, measurement: Measurement, verdict: SavedVerdict }

data SavedVerdict { passes: Bool, used_sample_peak: Bool, failures: List<SavedFailure> }

// This repeats Failure because a case can only be written as one object, with its name as the
// "item", if it holds a record or nothing. Failure's cases hold bare values, which callers match
// on. A case that's added there doesn't compile until `saved_failure` has it.
type SavedFailure =
  | wrong_gating(SavedModes)
  | too_quiet(SavedAmount)
  | too_loud(SavedAmount)
  | true_peak_over(SavedAmount)
  | sample_peak_over(SavedAmount)
  | peaks_disagree(SavedAmount)
  | no_true_peak

SavedFailure is Json { tag = :member("item") }

data SavedModes { required: Gating, measured: Gating }

data SavedAmount { by: Lu }

fn saved_verdict(verdict: Verdict) -> SavedVerdict {
  SavedVerdict {
    passes: verdict.passes(),
    used_sample_peak: verdict.used_sample_peak,
    failures: verdict.failures.map(saved_failure),
  }
}

fn saved_failure(failure: Failure) -> SavedFailure {
  match failure {
    :wrong_gating(required, measured) => :wrong_gating(SavedModes { required, measured })
    :too_quiet(by) => :too_quiet(SavedAmount { by })
    :too_loud(by) => :too_loud(SavedAmount { by })
    :true_peak_over(by) => :true_peak_over(SavedAmount { by })
    :sample_peak_over(by) => :sample_peak_over(SavedAmount { by })
    :peaks_disagree(by) => :peaks_disagree(SavedAmount { by })
    :no_true_peak => :no_true_peak
  }
}

// Reads a record's JSON strictly. Stet's reader can't be told to refuse a number in quotes, so that
// takes a second pass.
fn decode_record(text: [u8]) -> SavedRecord {
  saved = json.decode_strict<SavedRecord>(text)

  // Text that's just as it was written has no number in quotes. Leaving out the second pass for it
  // is faster, and the proof that a written record reads back depends on it.
  is_as_written = text == json.encode(saved).bytes
  if not is_as_written { refuse_quoted_numbers(json.parse(text)) }
  saved
}

// This goes by values and not by names, so it covers a number that's added to any of these objects.
// It would miss one in a new object, and would refuse a field of free text. The tests of any
// record, in tests/record.tests, fail for either.
fn refuse_quoted_numbers(record: json.Doc) {
  refuse_quoted_numbers_in(record.at("spec"))
  refuse_quoted_numbers_in(record.at("measurement"))
  for failure in record.at("verdict").at("failures").items() { refuse_quoted_numbers_in(failure) }
}

// In a record that has been decoded, a string is either a number or the name of a case, such as
// "too_loud". Only the name begins with a letter.
fn refuse_quoted_numbers_in(object: json.Node) {
  for member in object.entries() {
    string = member.value.as_text() else continue
    is_case_name = string.get(0) is some(first) and first.is_letter()
    if not is_case_name { fail member.value.error("must be a number, without quotes") }
  }
}
