# Other scripts read this in with `.`, from the project's top. It leaves them in a new program that
# has added the package, as a user's would, and that's removed when they exit.

package=$PWD
program=$(mktemp -d)
trap 'rm -rf "$program"' EXIT

cd "$program"
stet new . tool empty
rm -f src/main.tests
stet add "$package" text/squeeze

# Prints the README's nth block in a language.
readme_block() {
  awk -v fence='```'"$1" -v n="$2" \
    'inside && /^```$/ { exit } inside; $0 == fence && ++seen == n { inside = 1 }' \
    "$package/README.md"
}

# Makes each of the README's programs the new program in turn, and runs the given command. That has
# to print the block of text that goes with the program.
check_examples() {
  examples=$(grep -c '^```stet$' "$package/README.md")
  for n in $(seq "$examples"); do
    readme_block stet "$n" > src/main.stet
    "$@" > printed
    readme_block text "$n" | diff - printed
  done
}
