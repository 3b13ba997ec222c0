#!/bin/sh
# Copies README.md's recipe for a meter's floats into a new program, as a user would, and tests it.
set -e
. test/support/scratch.sh

readme_code from_float > recipe
{ cat recipe; printf '\nfn main() {}\n'; } > src/main.stet
cp "$package/test/support/recipe.tests.in" src/main.tests
stet test
rm src/main.tests

# Writes a desk's program, which judges by the function $1 a measurement that has the fields $2.
write_desk() {
  { echo 'import /src/specs { station }'; cat recipe -; } > src/main.stet <<END

fn main() {
  measurement = loudspec.Measurement { gating: :level_gated, $2 }
  Console.print("{loudspec.$1(station, measurement)}")
}
END
}

expect_error() {
  write_desk "$1" "$2"
  expect_build src/main.stet --dev -o desk
  status=0
  ./desk > printed 2> logged || status=$?
  test ! -s printed || { echo "expected an error for $2, but got: $(cat printed)"; exit 1; }
  test "$status" = 1
  grep -q "^error: the meter's reading of .* isn't a level" logged || { cat logged; exit 1; }
}

echo "A program that puts a broken reading straight into a measurement gets an error, and no verdict."
for broken in "F64.infinity()" "F64.nan()" "-F64.infinity()" 2e17; do
  expect_error judge "loudness: -23.0, true_peak: peak_level(-3.0), sample_peak: peak_level($broken)"
done
expect_error judge_allowing_sample_peak \
  "loudness: -23.0, true_peak: peak_level(F64.infinity()), sample_peak: peak_level(-3.0)"
expect_error judge "loudness: loudness_level(F64.nan()), true_peak: peak_level(-3.0)"

echo "It can still leave out a peak that the meter didn't take."
write_desk judge "loudness: loudness_level(-23.0), true_peak: peak_level(-3.0)"
expect_output PASS src/main.stet --dev
