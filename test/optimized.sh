#!/bin/sh
# Compares every call of the optimized code with plain arithmetic, with and without AVX-512, on one
# core and on four.
set -e

folder=$(mktemp -d)
trap 'rm -r "$folder"' EXIT

stet build tests/optimized.stet -o "$folder/widest"
stet build tests/optimized.stet --no-avx512 -o "$folder/narrower"
for cores in 1 4; do
  STET_CORES=$cores "$folder/widest"
  STET_CORES=$cores "$folder/narrower"
done
