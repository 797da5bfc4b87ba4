#!/bin/sh
# A program that's built as JavaScript wraps a long text in good time, and as a native one does.
set -eu

folder=$(mktemp -d)
trap 'rm -rf "$folder"' EXIT

stet run bench/wrap_queries.stet > "$folder/native"
stet run bench/wrap_queries.stet --js > "$folder/javascript"
cmp "$folder/native" "$folder/javascript"

# The program ends the text with a line feed.
test "$(wc -c < "$folder/javascript")" -eq 5600001
