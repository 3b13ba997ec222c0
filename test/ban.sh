#!/bin/sh
# Copies README.md's ban on the opt-in into a project, as a user would, and tries the opt-in in each
# kind of program that a project can have.
set -e

package=$PWD
project=$(mktemp -d)
trap 'rm -rf "$project"' EXIT
cd "$project"

mkdir -p src/batch tools/seed hosts site/src
cp "$package/package.stet" .
printf '\nui site/\n' >> package.stet
printf '<!doctype html>\n<html lang="en"><head><title>Desk</title>%%SCRIPTS%%%%STYLES%%</head><body></body></html>\n' \
  > site/index.html

opt_in=judge_allowing_sample_peak
page=site/src/app.stet
library=hosts/desk.stet
files="src/main.stet src/batch/main.stet tools/seed/main.stet $library $page"

# Writes the program, library or page $1, which judges a file with no true peak by the function $2.
write() {
  case $1 in
    "$page") way_in='view Page() { <p>{printed_verdict()}</p> }' ;;
    "$library") way_in='export fn verdict() -> Text { printed_verdict() }' ;;
    *) way_in='fn main() { Console.print(printed_verdict()) }' ;;
  esac
  cat > "$1" <<END
import audio/loudspec { Measurement, Spec }

fn printed_verdict() -> Text {
  station = Spec {
    target: -23.0,
    tolerance_below: 1.0,
    tolerance_above: 0.5,
    true_peak_ceiling: -1.0,
    gating: :level_gated,
  }
  archive = Measurement { loudness: -23.0, gating: :level_gated, sample_peak: -3.0 }
  "{loudspec.$2(station, archive)}"
}

$way_in
END
}

build() {
  case $1 in
    "$page") stet build site ;;
    "$library") stet build "$1" --lib c -o tmp/c ;;
    *) stet build "$1" -o built ;;
  esac > build.log 2>&1
}

# Checks that the file $1 doesn't build with the opt-in, and does without it.
expect_ban() {
  write "$1" $opt_in
  if build "$1"; then
    echo "$1 built with the opt-in"
    exit 1
  fi
  grep -q "^$1:.* over-limits: .*$opt_in" build.log || { cat build.log; exit 1; }

  write "$1" judge
  build "$1" || { cat build.log; exit 1; }
  case $1 in
    */main.stet) test "$(./built)" = "FAIL: no true-peak reading" ;;
  esac
}

for file in $files; do write "$file" judge; done
stet add "$package" audio/loudspec
cp package.stet unlimited

# Gives the project the limits of README.md's example number $1, with the ban in the form $2.
copy_limits() {
  awk -v wanted="$1" '
    /^    limits/ && !is_example { is_example = 1; count += 1 }
    /^[^ ]/ { is_example = 0 }
    is_example && count == wanted { print substr($0, 5) }
  ' "$package/README.md" | sed "s|audio/loudspec.$opt_in|$2|" > limits
  cat unlimited limits > package.stet
}

# Checks that the file $1 builds with the opt-in.
expect_no_ban() {
  write "$1" $opt_in
  build "$1" || { cat build.log; exit 1; }
  write "$1" judge
}

for form in audio/loudspec.$opt_in "other opt-outs"; do
  echo "A ban on $form covers every program, library and page, as the first example has it."
  copy_limits 1 "$form"
  for file in $files; do expect_ban "$file"; done

  echo "As the second has it, it covers the programs in src, and the page."
  copy_limits 2 "$form"
  for file in src/main.stet src/batch/main.stet $page; do expect_ban "$file"; done

  echo "As README.md warns, it misses a program with no block, and a page whose block lacks it."
  expect_no_ban tools/seed/main.stet
  sed '/^limits site/,$ { /nobody may use/d; }' limits | cat unlimited - > package.stet
  expect_no_ban $page
done
