#!/bin/sh
# Follows README.md's examples as a newcomer would, and checks that they print what it shows.
set -e
. test/support/scratch.sh

# Adds the example that contains $1 to the end of main, which is the last thing in the program.
add_to_main() {
  readme_code "$1" > example
  { sed '$d' src/main.stet; sed 's/^/  /' example; echo "}"; } > longer
  mv longer src/main.stet
}

echo "The first example runs as it is."
readme_code "fn main()" > src/main.stet
readme_code "fn main()" 1 > shown
stet run > printed
diff -u shown printed

echo "So do the lines for advice and for a record, when they're added to it."
for call in "loudspec.advise(" "loudspec.write_record("; do
  add_to_main "$call"
  readme_code "$call" 1 >> shown
  expect_output "$(cat shown)"
done

echo "The lines that opt in build too."
add_to_main "judged_by:"
expect_build
