#!/bin/sh
# Checks from a new program that the README's examples print what it shows.
set -eu

. test/new_program.sh
check_examples stet run

# Prints the one declaration in a file that takes several lines.
declaration_in() {
  awk '/Squeezer\.new\(Syntax \{$/, /^  \}\)$/' "$package/$1"
}

# test/script_example.tests tries the README's script language on other texts, so its copy of that
# declaration has to be the same.
declaration_in README.md > shown
test -s shown
declaration_in test/script_example.tests | diff shown -
