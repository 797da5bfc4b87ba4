#!/bin/sh
# Adds the package to a new program, and checks there that the README's examples print what it shows.
set -eu

package=$PWD
program=$(mktemp -d)
trap 'rm -rf "$program"' EXIT

# Prints the README's nth block in a language.
readme_block() {
  awk -v fence='```'"$1" -v n="$2" \
    'inside && /^```$/ { exit } inside; $0 == fence && ++seen == n { inside = 1 }' \
    "$package/README.md"
}

cd "$program"
stet new . tool empty
rm -f src/main.tests
stet add "$package" text/squeeze

examples=$(grep -c '^```stet$' "$package/README.md")
for n in $(seq "$examples"); do
  readme_block stet "$n" > src/main.stet
  stet run > printed
  readme_block text "$n" | diff - printed
done

# People copy the first example's declaration, so it's tested on other texts too.
{
  readme_block stet 1 |
    sed 's/^fn main()/fn example() -> Squeezer/; s/squeezer = //; s/ Position,//; /^  })$/q'
  cat <<'END'
}

test "a slash divides after ++" {
  expect example().squeeze("i++ / 2").text == "i++/2"
  expect example().squeeze("i++ / 2 + j / 3").text == "i++/2+j/3"
}

test "a slash divides after any operand, and opens a pattern wherever an operand is due" {
  operand = each("{each("", "++")}i{each("", "++")}", "1.5", "'s'", "/p/", "/p/g", "(i)", "f()")
  expect example().squeeze("{operand} / 2 + j / 3").text == "{operand}/2+j/3"

  before = each("", "x=", "x+", "x*", "f(", "f(x,", "\{", "return")
  expect example().squeeze("{before} / 2 + j /").text == "{before}/ 2 + j /"
}
END
} > src/example.tests
stet test src/example.tests
