#!/bin/sh
# Checks that importers are offered these names, and no others. The claims are about the functions
# listed here, so they only protect an importer while there's no other way in.
#
# Before you add a line to either list, make sure that it doesn't let an importer make or change a
# verdict or advice, or have a sample peak stand in for a true peak in spite of a ban. A format for
# Verdict, Record or Advice, such as Json, Bytes or FromText, would let anyone read a pass from text.
set -e

offered=$(mktemp)
trap 'rm -f "$offered"' EXIT

echo "These are the public names."
for module in $(grep -l '^pub module' *.stet); do
  stet doc "$module" --quiet
done > "$offered"

diff -u - "$offered" <<'END'
loudspec.stet
pub type Lu = Decimal(1)
pub type Level = Lu where -100_000_000_000_000_000 <= it <= 100_000_000_000_000_000
pub type Tolerance = Lu where 0 <= it <= 100_000_000_000_000_000
pub table Gating | label: Str {
pub data Spec {
pub data Measurement {
pub type Failure =
Failure is Shown
pub type Verdict {
Verdict is Shown
pub fn Verdict.passes(self) -> Bool
pub fn judge(spec: Spec, measurement: Measurement) -> Verdict
pub restricted fn judge_allowing_sample_peak(spec: Spec, measurement: Measurement) -> Verdict

advice.stet (part of loudspec)
pub data Destination { name: Text, spec: Spec, measurement: Measurement }
pub data NamedFailure { name: Text, failure: Failure }
pub type Remedy =
pub table Mark    | label: Str {
pub type Advice {
pub fn advise(destinations: [Destination], judged_by: pure fn(Spec, Measurement) -> Verdict = judge) -> Advice?

advice_text.stet (part of loudspec)
Advice is Shown

record.stet (part of loudspec)
pub data Record { spec: Spec, measurement: Measurement, verdict: Verdict }
pub type RecordError =
RecordError is Shown
pub fn write_record(record: Record) -> Text fails RecordError
pub fn read_record(text: [u8], judged_by: pure fn(Spec, Measurement) -> Verdict = judge) -> Record fails RecordError
END

# The list above leaves out some traits that importers can use, such as FromText.
echo "These are the traits of a verdict and of advice."
for type in Verdict Advice; do
  stet doc "loudspec.$type" | grep -oE "^(pub )?$type is [A-Za-z_.]+"
done > "$offered"

diff -u - "$offered" <<'END'
Verdict is Equal
Verdict is Shown
Advice is Equal
Advice is Shown
END
