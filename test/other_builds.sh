#!/bin/sh
# Runs the long texts as JavaScript and as Wasm. What's cheap in a native build may not be in those:
# JavaScript copies a whole string to change one byte of it.
set -eu

stet test test/large.tests --js
stet test test/large.tests --wasm
stet run test/wrap_queries.stet --js
