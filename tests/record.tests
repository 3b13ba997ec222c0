import json
import loudspec {
  Measurement, Record, Spec, Verdict, judge, judge_allowing_sample_peak, read_record, write_record,
}
import ./fixtures { bottom, station, top }

const news = Measurement { loudness: -22.5, gating: :level_gated, true_peak: -1.0 }
const advert = Measurement { loudness: -19.8, gating: :level_gated, true_peak: 0.3 }
const drama = Measurement { loudness: -26.0, gating: :dialogue_gated }
const archive = Measurement { loudness: -23.0, gating: :level_gated, sample_peak: -3.0 }
const old_tape = Measurement { loudness: -27.0, gating: :ungated, sample_peak: 0.0 }
const swapped = Measurement { ..archive, true_peak: -3.0, sample_peak: 2.0 }

fn strict_record(measurement: Measurement, spec: Spec = station) -> Record {
  Record { spec, measurement, verdict: judge(spec, measurement) }
}

fn opted_in_record(measurement: Measurement, spec: Spec = station) -> Record {
  Record { spec, measurement, verdict: judge_allowing_sample_peak(spec, measurement) }
}

// Checks how a record is written, and that it reads back.
fn expect_kept_as(record: Record, verdict_json: Str) {
  text = "\{\"spec\":{json.encode(record.spec)},"
    + "\"measurement\":{json.encode(record.measurement)},\"verdict\":{verdict_json}}"
  expect write_record(record) == text
  expect read_record(text, judged_by: judge_allowing_sample_peak) == record
}

test "a record is one line, with no spaces and with its names in order" {
  text = `{"spec":{"target":-23.0,"tolerance_below":1.0,"tolerance_above":0.5,`
    + `"true_peak_ceiling":-1.0,"gating":"level_gated"},`
    + `"measurement":{"loudness":-22.5,"gating":"level_gated","true_peak":-1.0},`
    + `"verdict":{"passes":true,"used_sample_peak":false,"failures":[]}}`
  expect write_record(strict_record(news)) == text
}

test "a record has each failure's amount" {
  expect_kept_as(
    strict_record(advert),
    `{"passes":false,"used_sample_peak":false,"failures":[{"item":"too_loud","by":2.7},`
      + `{"item":"true_peak_over","by":1.3}]}`,
  )
}

test "a record has both gating modes, and nothing more for a missing true peak" {
  expect_kept_as(
    strict_record(drama),
    `{"passes":false,"used_sample_peak":false,"failures":[{"item":"wrong_gating",`
      + `"required":"level_gated","measured":"dialogue_gated"},{"item":"too_quiet","by":2.0},`
      + `{"item":"no_true_peak"}]}`,
  )
}

test "a record keeps the mark of peaks that disagree" {
  expect_kept_as(
    strict_record(swapped),
    `{"passes":false,"used_sample_peak":true,"failures":[{"item":"peaks_disagree","by":3.0}]}`,
  )
}

test "a record keeps the mark of a sample peak that stood in" {
  expect_kept_as(opted_in_record(archive), `{"passes":true,"used_sample_peak":true,"failures":[]}`)
  expect_kept_as(
    opted_in_record(Measurement { ..archive, sample_peak: -0.9 }),
    `{"passes":false,"used_sample_peak":true,"failures":[{"item":"sample_peak_over","by":0.1}]}`,
  )
}

test "a record has exact amounts for levels at opposite ends of the range" {
  lowest = Spec {
    target: bottom,
    tolerance_below: 0,
    tolerance_above: 0,
    true_peak_ceiling: bottom,
    gating: :level_gated,
  }

  expect_kept_as(
    strict_record(Measurement { loudness: top, gating: :level_gated, true_peak: top }, lowest),
    `{"passes":false,"used_sample_peak":false,"failures":[`
      + `{"item":"too_loud","by":200000000000000000.0},`
      + `{"item":"true_peak_over","by":200000000000000000.0}]}`,
  )
}

test "a verdict isn't written with another file's measurement, or another spec" {
  expect write_record(Record { ..strict_record(news), measurement: advert }) fails :wrong_verdict
  expect write_record(Record { ..opted_in_record(archive), measurement: news }) fails :wrong_verdict
  expect write_record(Record {
    ..strict_record(news),
    spec: Spec { ..station, target: -14.0 },
  }) fails :wrong_verdict
}

// The record in a text, where it has to be the same with or without the opt-in.
fn read_both_ways(text: Str) -> Record {
  record = read_record(text)
  expect read_record(text, judged_by: judge_allowing_sample_peak) == record
  record
}

test "a verdict that's read back equals the one that was written, and prints the same" {
  (measurement, line) = each(
    (news, "PASS"),
    (advert, "FAIL: loudness 2.7 LU over the upper limit; true peak 1.3 dB over the ceiling"),
    (
      drama,
      "FAIL: measured dialogue-gated instead of level-gated; "
        + "loudness 2.0 LU under the lower limit; no true-peak reading",
    ),
    (swapped, "FAIL: sample peak 3.0 dB over the ceiling, which contradicts the true peak"),
    (archive, "FAIL: no true-peak reading"),  // The reader's opt-in mustn't make this a pass.
  )
  record = read_both_ways(write_record(strict_record(measurement)))
  expect record == strict_record(measurement)
  expect "{record.verdict}" == line
}

test "any record reads back as it was written" (spec: Spec, measurement: Measurement) {
  expect read_both_ways(write_record(strict_record(measurement, spec)))
    == strict_record(measurement, spec)

  record = opted_in_record(measurement, spec)
  expect read_record(write_record(record), judged_by: judge_allowing_sample_peak) == record
}

test "a record in which a sample peak stood in is read only with the opt-in" {
  record = opted_in_record(Measurement { ..archive, sample_peak: each(-3.0, 2.0) })
  text = write_record(record)
  expect read_record(text, judged_by: judge_allowing_sample_peak) == record
  expect read_record(text) fails :needs_opt_in
  expect refusal(text)
    == "a sample peak was judged in place of the true peak, so reading this needs the opt-in"
}

test "a judged_by of the caller's own can't let a sample peak stand in, or excuse a failure" {
  stand_in = write_record(opted_in_record(archive))
  other = each(news, swapped)  // One passes, and one has the mark.
  expect read_record(stand_in, (_, _) => judge(station, other)) fails :needs_opt_in

  excused = write_record(strict_record(news)).replace("-22.5", "-19.8")
  expect read_record(excused, (_, _) => judge(station, news)) fails :wrong_verdict
  expect read_record(
    excused,
    (_, _) => judge_allowing_sample_peak(station, archive),
  ) fails :wrong_verdict
}

fn reformatted(record: Record) -> Text {
  json.pretty(json.sort_keys(write_record(record)) else panic("the record isn't JSON"))
}

test "a record reads the same when it's indented, with its names in alphabetical order" {
  text = reformatted(strict_record(advert))
  expect text.lines().size > 20 and text.starts_with("\{\n  \"measurement\": \{\n    \"gating\"")
  expect read_both_ways(text) == strict_record(advert)
}

test "any record reads the same when it's reformatted" (spec: Spec, measurement: Measurement) {
  record = opted_in_record(measurement, spec)
  expect read_record(reformatted(record), judged_by: judge_allowing_sample_peak) == record
}

test "a number is read by its value, and a peak that's null is left out" {
  (written, respelled) = each(
    (`"by":2.0`, `"by":2`),
    (`"by":2.0`, `"by":2.00`),
    (`"by":2.0`, `"by":2e0`),
    (`-26.0`, `-26,"true_peak":null,"sample_peak":null`),
  )
  expect read_both_ways(edited(strict_record(drama), written, respelled)) == strict_record(drama)
}

test "a name or a word reads the same when it's spelled with an escape" {
  written = write_record(opted_in_record(old_tape))
  escaped = written.replace(`"measured"`, `"me\u0061sured"`).replace(`"ungated"`, `"ung\u0061ted"`)
  expect escaped.count(`\u0061`) == 3

  text = each(written, escaped)
  expect "{read_record(text, judged_by: judge_allowing_sample_peak).verdict}"
    == "FAIL (sample peak judged in place of true peak): "
      + "measured ungated instead of level-gated; loudness 3.0 LU under the lower limit; "
      + "sample peak 1.0 dB over the ceiling"
  expect read_record(text) fails :needs_opt_in
}

fn edited(record: Record, before: Str, after: Str) -> Text {
  text = write_record(record)
  expect text.count(before) == 1
  text.replace(before, after)
}

fn refusal(text: Str, judged_by: pure fn(Spec, Measurement) -> Verdict = judge) -> Text {
  _ = read_record(text, judged_by) catch error { return "{error}" }
  panic("the record was accepted")
}

test "text that isn't a whole record is refused, and the error says why" {
  text = write_record(strict_record(advert))
  expect refusal("") == "must be JSON, but is empty"
  expect refusal(text[..text.size - 1]) == "must be JSON, but ends too soon"
  expect refusal(text + text) == "must be JSON, but has a syntax error at byte {text.size}"
  expect refusal("[]") == "must be an object"
  expect refusal(text.cut_text(`,"verdict"`).0 + `}`) == `"verdict": is needed`
}

test "a name or a value that's wrong is refused, and the error says where and why" {
  (before, after, path, reason) = each(
    (`"true_peak":`, `"truePeak":`, "measurement.truePeak", "isn't allowed"),
    ("-19.8", "-19.85", "measurement.loudness", "must have at most 1 digit"),
    ("-19.8", "-19.800000000000001", "measurement.loudness", "must have at most 1 digit"),
    ("too_loud", "loud", "verdict.failures[0].item", "must be wrong_gating, too_quiet,"),
    (`,"by":2.7`, "", "verdict.failures[0].by", "is needed"),
    (`"passes":false`, `"passes":"no"`, "verdict.passes", "must be true or false"),
    (`"passes":false,`, "", "verdict.passes", "is needed"),
    (`"used_sample_peak":false,`, "", "verdict.used_sample_peak", "is needed"),
    (`"item":"too_loud",`, "", "verdict.failures[0].item", "is needed"),
    (`"passes":`, `"passes":true,"passes":`, "verdict.passes", "appears twice"),
    (`"spec":`, `"advice":null,"spec":`, "advice", "isn't allowed"),
    (`"passes":`, `"note":"","passes":`, "verdict.note", "isn't allowed"),
    ("2.7", `2.7,"unit":"LU"`, "verdict.failures[0].unit", "isn't allowed"),
    ("too_loud", "no_true_peak", "verdict.failures[0].by", "isn't allowed"),
    ("2.7", "2.75", "verdict.failures[0].by", "must have at most 1 digit"),
    ("2.7", "null", "verdict.failures[0].by", "is null"),
    ("2.7", "1e30", "verdict.failures[0].by", "is out of range"),
    ("0.5", "-0.5", "spec.tolerance_above", "must be 0 to"),
    ("-23.0", "-2e17", "spec.target", "must be -100000000000000000 to"),
  )
  message = refusal(edited(strict_record(advert), before, after))
  expect message.starts_with("\"{path}\": ") and message.contains(reason)
}

test "a number in quotes is refused, wherever it is" {
  record = strict_record(Measurement { ..advert, sample_peak: 0.2 })
  (name, number, place) = each(
    ("target", "-23.0", "spec"),
    ("tolerance_below", "1.0", "spec"),
    ("tolerance_above", "0.5", "spec"),
    ("true_peak_ceiling", "-1.0", "spec"),
    ("loudness", "-19.8", "measurement"),
    ("true_peak", "0.3", "measurement"),
    ("sample_peak", "0.2", "measurement"),
    ("by", "2.7", "verdict.failures[0]"),
    ("by", "1.3", "verdict.failures[1]"),
  )
  expect refusal(edited(record, ":{number}", ":\"{number}\""))
    == "\"{place}.{name}\": must be a number, without quotes"
}

// This finds the numbers in the text, so it also tries a field that's added to a record later.
test "any record is refused if any one of its numbers is in quotes" (
  spec: Spec,
  measurement: Measurement,
) {
  lines = reformatted(opted_in_record(measurement, spec)).lines().map(line => "{line}")
  var tried = 0
  for index, line in lines {
    number = line.words().last() else continue
    if number[0] is not '-' | '0'..='9' { continue }

    var quoted = copy lines
    digits = number.trim_suffix(",")
    quoted[index] = line.replace(" {digits}", " \"{digits}\"")
    expect refusal(quoted.join("\n")).ends_with("must be a number, without quotes")
    tried += 1
  }

  expect tried >= 5  // Every record has a spec's four numbers, and a loudness.
}

test "of several numbers in quotes, the spec's is named first, wherever it is in the text" {
  text = reformatted(strict_record(advert)).replace("-19.8", `"-19.8"`).replace("-23.0", `"-23.0"`)
  expect refusal(text) == `"spec.target": must be a number, without quotes`
}

test "a fault in a record is reported ahead of its need for the opt-in" {
  wrong = edited(opted_in_record(old_tape), `"by":3.0`, `"by":3.1`)
  expect read_record(wrong) fails :wrong_verdict
  expect read_record(wrong, judged_by: judge_allowing_sample_peak) fails :wrong_verdict

  quoted = edited(opted_in_record(old_tape), `"by":3.0`, each(`"by":"3.0"`, `"by":"\u0033.0"`))
  message = `"verdict.failures[1].by": must be a number, without quotes`
  expect read_record(quoted) fails :malformed(_)
  expect read_record(quoted, judged_by: judge_allowing_sample_peak) fails :malformed(_)
  expect refusal(quoted) == message and refusal(quoted, judge_allowing_sample_peak) == message
}

test "a verdict that was edited is refused, with or without the opt-in" {
  too_loud = `{"item":"too_loud","by":2.7}`
  over = `{"item":"true_peak_over","by":1.3}`
  text = each(
    edited(strict_record(advert), `"passes":false`, `"passes":true`),
    edited(strict_record(advert), ",{over}", ""),
    edited(strict_record(advert), "{too_loud},{over}", "{over},{too_loud}"),
    edited(strict_record(advert), over, "{over},{over}"),
    edited(strict_record(advert), "2.7", "2.6"),
    edited(strict_record(advert), "-19.8", "-19.9"),
    edited(strict_record(news), `"passes":true`, `"passes":false`),
    edited(strict_record(news), `"used_sample_peak":false`, `"used_sample_peak":true`),
    edited(strict_record(news), `"true_peak":-1.0`, `"true_peak":0.3`),
    edited(strict_record(swapped), `"used_sample_peak":true`, `"used_sample_peak":false`),
    edited(opted_in_record(archive), `"used_sample_peak":true`, `"used_sample_peak":false`),
    edited(opted_in_record(archive), `"sample_peak":-3.0`, `"sample_peak":2.0`),
  )
  expect refusal(text) == "the verdict isn't what judging gives for this spec and measurement"
  expect read_record(text, judged_by: judge_allowing_sample_peak) fails :wrong_verdict
}
