#!/bin/sh
# Copies README.md's ban on the opt-in into a project, as a user would, and tries the opt-in in each
# kind of program that a project can have.
set -e
. test/support/scratch.sh

mkdir -p src/batch tools/seed hosts site/src
printf '<!doctype html>\n<html lang="en"><head><title>Desk</title>%%SCRIPTS%%%%STYLES%%</head><body></body></html>\n' \
  > site/index.html

opt_in=judge_allowing_sample_peak
page=site/src/app.stet
library=hosts/desk.stet
files="src/main.stet src/batch/main.stet tools/seed/main.stet $library $page"

# Writes the program, library or page $1, which judges a file with no true peak by the function $2.
# Each has its own copy of the spec, since a page can't import from src.
write() {
  case $1 in
    "$page") way_in='view Page() { <p>{printed_verdict()}</p> }' ;;
    "$library") way_in='export fn verdict() -> Text { printed_verdict() }' ;;
    *) way_in='fn main() { Console.print(printed_verdict()) }' ;;
  esac
  cat > "$1" <<END
$(cat src/specs.stet)

fn printed_verdict() -> Text {
  archive = loudspec.Measurement { loudness: -23.0, gating: :level_gated, sample_peak: -3.0 }
  "{loudspec.$2(station, archive)}"
}

$way_in
END
}

# Prints the arguments that `stet build` needs for the file $1.
build_arguments() {
  case $1 in
    "$page") echo site ;;
    "$library") echo "$1 --lib c -o tmp/c" ;;
    *) echo "$1" ;;
  esac
}

# Checks that the file $1 doesn't build with the opt-in, and does without it.
expect_ban() {
  write "$1" $opt_in
  expect_refusal "^$1:.* over-limits: .*$opt_in" $(build_arguments "$1")

  write "$1" judge
  case $1 in
    */main.stet) expect_output "FAIL: no true-peak reading" "$1" ;;
    *) expect_build $(build_arguments "$1") ;;
  esac
}

# Checks that the file $1 builds with the opt-in.
expect_no_ban() {
  write "$1" $opt_in
  expect_build $(build_arguments "$1")
  write "$1" judge
}

# Prints the settings of a project that has a page, and the limits of README.md's example number $1,
# with the ban in the form $2.
example_settings() {
  echo "ui site/"
  awk -v wanted="$1" '
    /^    limits/ && !is_example { is_example = 1; count += 1 }
    /^[^ ]/ { is_example = 0 }
    is_example && count == wanted { print substr($0, 5) }
  ' "$package/README.md" | sed "s|audio/loudspec.$opt_in|$2|"
}

for file in $files; do write "$file" judge; done

for form in audio/loudspec.$opt_in "other opt-outs"; do
  echo "A ban on $form covers every program, library and page, as the first example has it."
  use_settings "$(example_settings 1 "$form")"
  for file in $files; do expect_ban "$file"; done

  echo "As the second has it, it covers the programs in src, and the page."
  use_settings "$(example_settings 2 "$form")"
  for file in src/main.stet src/batch/main.stet $page; do expect_ban "$file"; done

  echo "As README.md warns, it misses a program with no block, and a page whose block lacks it."
  expect_no_ban tools/seed/main.stet
  use_settings "$(example_settings 2 "$form" | sed '/^limits site/,$ { /nobody may use/d; }')"
  expect_no_ban $page
done
