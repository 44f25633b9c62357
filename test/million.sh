#!/bin/sh
# Checks the optimized vector code on a million numbers, with and without AVX-512. The .tests files
# run that code a lane at a time, and on one core.
set -e

folder=$(mktemp -d)
trap 'rm -r "$folder"' EXIT

stet build bench/main.stet -o "$folder/widest"
"$folder/widest" check
stet build bench/main.stet --no-avx512 -o "$folder/narrower"
"$folder/narrower" check

stet build bench/score/main.stet -o "$folder/widest"
"$folder/widest" check
stet build bench/score/main.stet --no-avx512 -o "$folder/narrower"
"$folder/narrower" check

# This is the digest of the answers that the package gave before it had segments.
stet build bench/catalog/main.stet -o "$folder/catalog"
for cores in 1 4; do
  test "$(STET_CORES=$cores "$folder/catalog" 300)" = 3981870683574898805
done
