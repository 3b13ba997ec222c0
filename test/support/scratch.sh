# A script sources this to work in a scratch project that has added the package, as a user's would.
# The project has no limits at first, and its code gets the station's spec from /src/specs.

package=$PWD
project=$(mktemp -d)
trap 'rm -rf "$project"' EXIT
cd "$project"

mkdir src
cat > src/specs.stet <<'STET'
import audio/loudspec { Spec }

pub const station = Spec {
  target: -23.0,
  tolerance_below: 1.0,
  tolerance_above: 0.5,
  true_peak_ceiling: -1.0,
  gating: :level_gated,
}
STET

cp "$package/package.stet" .
stet add "$package" audio/loudspec
cp package.stet bare_settings

# Prints README.md's first fenced block that contains $1, or the one that's $2 blocks after it.
readme_code() {
  awk -v wanted="$1" -v offset="${2:-0}" '
    /^```/ { is_code = !is_code; count += is_code; next }
    is_code { blocks[count] = blocks[count] $0 "\n" }
    is_code && !found && index($0, wanted) { found = count }
    END { if (!found) exit 1; printf "%s", blocks[found + offset] }
  ' "$package/README.md"
}

# Gives package.stet the lines $1, in place of any that an earlier call gave it.
use_settings() {
  printf '\n%s\n' "$1" | cat bare_settings - > package.stet
}

# Checks that `stet build` passes with these arguments.
expect_build() {
  stet build "$@" > build.log 2>&1 || { cat build.log; exit 1; }
}

# Checks that `stet build`, with the arguments after $1, fails with a line that matches $1.
expect_refusal() {
  reason=$1
  shift
  if stet build "$@" > build.log 2>&1; then
    echo "built $*, but expected: $reason"
    exit 1
  fi
  grep -q "$reason" build.log || { cat build.log; exit 1; }
}

# Builds a program with these arguments, and runs it. Its output goes in the file `printed`.
build_and_run() {
  expect_build "$@" -o built
  ./built > printed
}

# Checks that the program that's built with the arguments after $1 prints just the lines $1.
expect_output() {
  lines=$1
  shift
  build_and_run "$@"
  printf '%s\n' "$lines" | diff -u - printed
}
