#!/bin/sh
# Verifies totals of a large table with optimized code, where the vector instructions and the
# threads are real. The benchmark fails unless each total is accepted and exact.
set -e
folder=$(mktemp -d)
trap 'rm -r "$folder"' EXIT
stet build bench/main.stet -o "$folder/bench"
for entries in 2 257 65537 30000001; do
  "$folder/bench" "$entries"
done
