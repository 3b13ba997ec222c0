#!/bin/sh
# Adds the package to a new program, and checks what that program can and can't do with it, under
# each form of the ban and then with none.
set -e
. test/support/scratch.sh

# Gives the program a `limits` block whose only line is $1.
use_limit() {
  use_settings "limits src/main.stet
  $1"
}

# Writes a program that judges a file with no true peak by the function $1, and then does $2.
# $3 is another import, if it needs one.
write_main() {
  cat > src/main.stet <<END
import audio/loudspec { Measurement }
import /src/specs { station }
$3

fn main() {
  archive = Measurement { loudness: -23.0, gating: :level_gated, sample_peak: -3.0 }
  var verdict = loudspec.$1(station, archive)
  $2
  Console.print("{verdict}")
}
END
}

# Writes a program that asks for advice on the same file, with the further arguments $1, and then
# does $2. $3 is another import, if it needs one.
write_advice_main() {
  write_main judge "
  destination = loudspec.Destination { name: \"station\", spec: station, measurement: archive }
  var advice = loudspec.advise([destination]$1) else return
  $2
  Console.print(\"{advice}\")" "$3"
}

expect_advice() {
  expect_output "$1
FAIL: no true-peak reading"
}

# Writes a program that reads a record of the same file whose verdict is $1, with the further
# arguments $2.
write_record_main() {
  record='{"spec":{"target":-23.0,"tolerance_below":1.0,"tolerance_above":0.5,'
  record=$record'"true_peak_ceiling":-1.0,"gating":"level_gated"},'
  record=$record'"measurement":{"loudness":-23.0,"gating":"level_gated","sample_peak":-3.0},'
  record=$record'"verdict":'$1'}'
  write_main judge "
  record = loudspec.read_record(\`$record\`$2) catch error {
    Console.print(\"{error}\")
    return
  }
  verdict = record.verdict"
}

# These are further arguments for `advise` and `read_record`.
opt_in=", judged_by: loudspec.judge_allowing_sample_peak"
pass_off_the_sample_peak=', judged_by: (spec, measured) =>
    loudspec.judge(spec, Measurement { ..measured, true_peak: measured.sample_peak })'

# These are verdicts for a record.
failed='{"passes":false,"used_sample_peak":false,"failures":[{"item":"no_true_peak"}]}'
stood_in='{"passes":true,"used_sample_peak":true,"failures":[]}'
unmarked='{"passes":true,"used_sample_peak":false,"failures":[]}'

# Checks that a ban on $1 allows all but the opt-in, which it refuses in the words $2.
check_ban() {
  use_limit "nobody may use $1"

  echo "Under a ban on $1, it can judge strictly, and peaks that disagree still fail."
  write_main judge
  expect_output "FAIL: no true-peak reading"
  write_main judge '
  verdict = loudspec.judge(station, Measurement { ..archive, true_peak: -3.0, sample_peak: 2.0 })
  Console.print("{verdict.used_sample_peak}")'
  expect_output "true
FAIL: sample peak 3.0 dB over the ceiling, which contradicts the true peak"

  echo "It can ask for advice and read a record, but no sample peak stands in."
  for arguments in "" "$pass_off_the_sample_peak"; do
    write_advice_main "$arguments"
    expect_advice "MEASURE AGAIN: no true-peak reading for station"
    write_record_main "$failed" "$arguments"
    expect_output "FAIL: no true-peak reading"
    write_record_main "$stood_in" "$arguments"
    expect_output "a sample peak was judged in place of the true peak, so reading this needs the opt-in"
  done

  echo "It can't opt in for a verdict, for advice or for a record."
  write_main judge_allowing_sample_peak
  expect_refusal "$2"
  write_advice_main "$opt_in"
  expect_refusal "$2"
  write_record_main "$stood_in" "$opt_in"
  expect_refusal "$2"
}

check_ban "other opt-outs" 'refuses audio/loudspec/loudspec\.judge_allowing_sample_peak'
check_ban audio/loudspec.judge_allowing_sample_peak "judge_allowing_sample_peak, which nobody may use"

# There's no ban from here on.
use_limit "may run nothing"

echo "With no ban it can opt in, and the verdict, the advice and the record are marked."
write_main judge_allowing_sample_peak
expect_output "PASS (sample peak judged in place of true peak)"
write_advice_main "$opt_in"
expect_advice "NO CHANGE (sample peak judged in place of true peak): -1.0 to +0.5 dB passes"
write_record_main "$stood_in" "$opt_in"
expect_output "PASS (sample peak judged in place of true peak)"

echo "It can't take the mark or a failure off a verdict."
write_main judge_allowing_sample_peak "verdict.used_sample_peak = false"
expect_refusal "private-field"
write_main judge "verdict.failures.clear()"
expect_refusal "private-field"

echo "It can't make a verdict of its own, by hand, by the package's helpers or from JSON."
write_main judge "verdict = loudspec.Verdict { failures: [], used_sample_peak: false }"
expect_refusal "private-field"
write_main judge "verdict = loudspec.Verdict { ..verdict, failures: [] }"
expect_refusal "private-field"
write_main judge "verdict = loudspec.verdict_for(station, archive, none, used_sample_peak: false)"
expect_refusal "not-public"
write_main judge "verdict = loudspec.opted_in_verdict(station, archive)"
expect_refusal "not-public"
forged='`{"failures":[],"used_sample_peak":false}`'
write_main judge "verdict = json.decode<loudspec.Verdict>($forged)" "import json"
expect_refusal "unmet-trait"
write_main judge "verdict = json.decode<loudspec.Record>($forged).verdict" "import json"
expect_refusal "unmet-trait"

echo "It can't lose the mark by passing a function whose answer changes."
write_advice_main "" "var calls = 0
  _ = loudspec.advise([destination], (spec, measured) => {
    calls += 1
    loudspec.judge(spec, measured)
  })"
expect_refusal "capture-edited"

echo "It can't change advice, or make its own, by hand or from JSON."
write_advice_main "" "advice.remedy = :no_change(0, 0)"
expect_refusal "private-field"
write_advice_main "" "advice.mark = none"
expect_refusal "private-field"
write_advice_main "" "if edit advice.remedy is :measure_again(failures) { failures.clear() }"
expect_refusal "private-field"
write_advice_main "" "advice = loudspec.Advice { ..advice, remedy: :no_change(0, 0) }"
expect_refusal "private-field"
write_advice_main "" 'advice = json.decode<loudspec.Advice>(`{}`)' "import json"
expect_refusal "unmet-trait"

echo "It can't lose the mark by editing the record."
write_record_main "$unmarked" "$opt_in"
expect_output "the verdict isn't what judging gives for this spec and measurement"
