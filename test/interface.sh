#!/bin/sh
# Checks that importers are offered these names, and no others. The claims are about `judge` and
# `judge_allowing_sample_peak`, so they only protect an importer while there's no other way in.
#
# Before you add a line to either list, make sure that it doesn't let an importer make or change a
# verdict, or have a sample peak stand in for a true peak in spite of a ban. A format for Verdict,
# such as Json, Bytes or FromText, would let anyone read a pass from text.
set -e

offered=$(mktemp)
trap 'rm -f "$offered"' EXIT

echo "These are the public names."
for module in $(grep -l '^pub module' *.stet); do
  stet doc "$module" --quiet
done > "$offered"

diff -u - "$offered" <<'END'
loudspec.stet
pub type Lu = Decimal(1)
pub type Level = Lu where -100_000_000_000_000_000 <= it <= 100_000_000_000_000_000
pub type Tolerance = Lu where 0 <= it <= 100_000_000_000_000_000
pub table Gating | label: Str {
pub data Spec {
pub data Measurement {
pub type Failure =
Failure is Shown
pub type Verdict {
Verdict is Shown
pub fn Verdict.passes(self) -> Bool
pub fn judge(spec: Spec, measurement: Measurement) -> Verdict
pub restricted fn judge_allowing_sample_peak(spec: Spec, measurement: Measurement) -> Verdict
END

# The list above leaves out some traits that importers can use, such as FromText.
echo "These are a verdict's traits."
stet doc loudspec.Verdict | grep -oE '^(pub )?Verdict is [A-Za-z_.]+' > "$offered"

diff -u - "$offered" <<'END'
Verdict is Equal
Verdict is Shown
END
