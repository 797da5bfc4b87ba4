#!/bin/sh
# Adds the package to a new program, and proves and runs the README's first example there.
# `stet add` leaves out proofs/found/, so a claim that needs a saved search would pass here and fail
# for users. It takes over a minute with an empty cache, so run it by hand, from the project's top.
set -eu

package=$PWD
program=$(mktemp -d)
trap 'rm -rf "$program"' EXIT

# Prints the README's first block in a language.
readme_block() {
  awk -v fence='```'"$1" 'inside && /^```$/ { exit } inside; $0 == fence { inside = 1 }' \
    "$package/README.md"
}

cd "$program"
stet new . tool empty
rm -f src/main.tests
stet add "$package" text/squeeze
readme_block stet > src/main.stet

stet prove
stet prove deps  # The line above proves only the claims that the example relies on.
stet build -o tmp/example
tmp/example > tmp/printed
readme_block text | diff - tmp/printed
