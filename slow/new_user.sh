#!/bin/sh
# Proves the package from a new program, and proves, builds and runs the README's examples there.
# `stet add` leaves out proofs/found/, so a claim that needs a saved search would pass here and fail
# for users. It takes over a minute with an empty cache, so run it by hand, from the project's top.
set -eu

. test/new_program.sh

prove_and_run() {
  stet prove >&2
  stet build -o tmp/example >&2
  tmp/example
}

check_examples prove_and_run
stet prove deps  # The examples prove only the claims that they rely on.
