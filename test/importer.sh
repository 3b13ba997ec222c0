#!/bin/sh
# Adds the package to a new program, and checks what that program can and can't do with it.
set -e
. test/support/scratch.sh

use_settings 'limits src/main.stet
  nobody may use other opt-outs'

# Writes a program that judges a file with no true peak by the function $1, and then does $2.
# $3 is another import, if it needs one.
write_main() {
  cat > src/main.stet <<END
import audio/loudspec { Measurement }
import /src/specs { station }
$3

fn main() {
  archive = Measurement { loudness: -23.0, gating: :level_gated, sample_peak: -3.0 }
  var verdict = loudspec.$1(station, archive)
  $2
  Console.print("{verdict}")
}
END
}

judge_peaks_that_disagree='
  verdict = loudspec.judge(station, Measurement { ..archive, true_peak: -3.0, sample_peak: 2.0 })
  Console.print("{verdict.used_sample_peak}")'
peaks_disagree='true
FAIL: sample peak 3.0 dB over the ceiling, which contradicts the true peak'

echo "A program that bans opt-outs can still judge strictly."
write_main judge
expect_output "FAIL: no true-peak reading"

echo "The ban doesn't let it pass peaks that disagree."
write_main judge "$judge_peaks_that_disagree"
expect_output "$peaks_disagree"

echo "It can't use the opt-in."
write_main judge_allowing_sample_peak
expect_refusal "refuses audio/loudspec/loudspec\.judge_allowing_sample_peak"

echo "It can't if it bans the opt-in by name either."
sed 's|other opt-outs|audio/loudspec.judge_allowing_sample_peak|' package.stet > edited
mv edited package.stet
expect_refusal "judge_allowing_sample_peak, which nobody may use"

echo "Nor does that ban let it pass peaks that disagree."
write_main judge "$judge_peaks_that_disagree"
expect_output "$peaks_disagree"

echo "With no ban it can, and the verdict is marked."
sed 's|nobody may use .*|may run nothing|' package.stet > edited
mv edited package.stet
write_main judge_allowing_sample_peak
expect_output "PASS (sample peak judged in place of true peak)"

echo "It can't take the mark or a failure off a verdict."
write_main judge_allowing_sample_peak "verdict.used_sample_peak = false"
expect_refusal "private-field"
write_main judge "verdict.failures.clear()"
expect_refusal "private-field"

echo "It can't make a verdict of its own, by hand, by the package's helpers or from JSON."
write_main judge "verdict = loudspec.Verdict { failures: [], used_sample_peak: false }"
expect_refusal "private-field"
write_main judge "verdict = loudspec.Verdict { ..verdict, failures: [] }"
expect_refusal "private-field"
write_main judge "verdict = loudspec.verdict_for(station, archive, none, used_sample_peak: false)"
expect_refusal "not-public"
write_main judge "verdict = loudspec.opted_in_verdict(station, archive)"
expect_refusal "not-public"
forged='`{"failures":[],"used_sample_peak":false}`'
write_main judge "verdict = json.decode<loudspec.Verdict>($forged)" "import json"
expect_refusal "unmet-trait"
write_main judge "verdict = json.decode<loudspec.Record>($forged).verdict" "import json"
expect_refusal "unmet-trait"

# Writes a program that asks for advice on the same file, with the further arguments $1, and then
# does $2. $3 is another import, if it needs one.
write_advice_main() {
  write_main judge "
  destination = loudspec.Destination { name: \"station\", spec: station, measurement: archive }
  var advice = loudspec.advise([destination]$1) else return
  $2
  Console.print(\"{advice}\")" "$3"
}

expect_advice() {
  expect_output "$1
FAIL: no true-peak reading"
}

opt_in=", judged_by: loudspec.judge_allowing_sample_peak"
pass_off_the_sample_peak=', judged_by: (spec, measured) =>
    loudspec.judge(spec, Measurement { ..measured, true_peak: measured.sample_peak })'

# Checks that the ban $1 allows advice, and refuses the opt-in in the words $2.
check_ban_on_advice() {
  sed "s|may run nothing|nobody may use $1|" unbanned > package.stet
  write_advice_main
  expect_advice "MEASURE AGAIN: no true-peak reading for station"
  write_advice_main "$pass_off_the_sample_peak"
  expect_advice "MEASURE AGAIN: no true-peak reading for station"
  write_advice_main "$opt_in"
  expect_refusal "$2"
  cp unbanned package.stet
}

echo "Under either ban it can ask for advice, but no sample peak stands in."
cp package.stet unbanned
check_ban_on_advice "other opt-outs" "refuses audio/loudspec/loudspec\.judge_allowing_sample_peak"
check_ban_on_advice audio/loudspec.judge_allowing_sample_peak \
  "judge_allowing_sample_peak, which nobody may use"

echo "With no ban it can opt in, and the advice is marked."
write_advice_main "$opt_in"
expect_advice "NO CHANGE (sample peak judged in place of true peak): -1.0 to +0.5 dB passes"

echo "It can't lose the mark by passing a function whose answer changes."
write_advice_main "" "var calls = 0
  _ = loudspec.advise([destination], (spec, measured) => {
    calls += 1
    loudspec.judge(spec, measured)
  })"
expect_refusal "capture-edited"

echo "It can't change advice, or make its own, by hand or from JSON."
write_advice_main "" "advice.remedy = :no_change(0, 0)"
expect_refusal "private-field"
write_advice_main "" "advice.mark = none"
expect_refusal "private-field"
write_advice_main "" "if edit advice.remedy is :measure_again(failures) { failures.clear() }"
expect_refusal "private-field"
write_advice_main "" "advice = loudspec.Advice { ..advice, remedy: :no_change(0, 0) }"
expect_refusal "private-field"
write_advice_main "" 'advice = json.decode<loudspec.Advice>(`{}`)' "import json"
expect_refusal "unmet-trait"

# Writes a program that reads a record of the same file whose verdict is $1, with the further
# arguments $2.
write_record_main() {
  record='{"spec":{"target":-23.0,"tolerance_below":1.0,"tolerance_above":0.5,'
  record=$record'"true_peak_ceiling":-1.0,"gating":"level_gated"},'
  record=$record'"measurement":{"loudness":-23.0,"gating":"level_gated","sample_peak":-3.0},'
  record=$record'"verdict":'$1'}'
  write_main judge "
  record = loudspec.read_record(\`$record\`$2) catch error {
    Console.print(\"{error}\")
    return
  }
  verdict = record.verdict"
}

failed='{"passes":false,"used_sample_peak":false,"failures":[{"item":"no_true_peak"}]}'
stood_in='{"passes":true,"used_sample_peak":true,"failures":[]}'
unmarked='{"passes":true,"used_sample_peak":false,"failures":[]}'
needs_opt_in="a sample peak was judged in place of the true peak, so reading this needs the opt-in"

# Checks that the ban $1 allows records, and refuses the opt-in in the words $2.
check_ban_on_records() {
  sed "s|may run nothing|nobody may use $1|" unbanned > package.stet
  write_record_main "$failed"
  expect_output "FAIL: no true-peak reading"
  write_record_main "$stood_in"
  expect_output "$needs_opt_in"
  write_record_main "$stood_in" "$pass_off_the_sample_peak"
  expect_output "$needs_opt_in"
  write_record_main "$stood_in" "$opt_in"
  expect_refusal "$2"
  cp unbanned package.stet
}

echo "Under either ban it can read a record, unless a sample peak stood in."
check_ban_on_records "other opt-outs" "refuses audio/loudspec/loudspec\.judge_allowing_sample_peak"
check_ban_on_records audio/loudspec.judge_allowing_sample_peak \
  "judge_allowing_sample_peak, which nobody may use"

echo "With no ban it can opt in to read that one, and the verdict is marked."
write_record_main "$stood_in" "$opt_in"
expect_output "PASS (sample peak judged in place of true peak)"

echo "It can't lose the mark by editing the record."
write_record_main "$unmarked" "$opt_in"
expect_output "the verdict isn't what judging gives for this spec and measurement"
