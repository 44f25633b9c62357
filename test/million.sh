#!/bin/sh
# Checks the optimized vector code on a million numbers, with and without AVX-512. The other tests
# run that code a lane at a time.
set -e

folder=$(mktemp -d)
trap 'rm -r "$folder"' EXIT

stet build bench/main.stet -o "$folder/widest"
"$folder/widest" check
stet build bench/main.stet --no-avx512 -o "$folder/narrower"
"$folder/narrower" check
