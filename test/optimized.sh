#!/bin/sh
# Compares every call of the optimized code with plain arithmetic, with and without AVX-512, on one
# core and on four.
set -e

folder=$(mktemp -d)
trap 'rm -r "$folder"' EXIT

stet build tests/optimized.stet -o "$folder/widest"
stet build tests/optimized.stet --no-avx512 -o "$folder/narrower"

# A run spends most of its time in the plain arithmetic, on one core, so the four go side by side.
runs=
for cores in 1 4; do
  for build in widest narrower; do
    STET_CORES=$cores "$folder/$build" &
    runs="$runs $!"
  done
done

status=0
for run in $runs; do
  wait "$run" || status=1
done
exit $status
