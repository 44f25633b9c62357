#!/bin/sh
# Checks that a caller of the package builds for development, and gets the same answers there.
set -ex

folder=$(mktemp -d)
trap 'rm -r "$folder"' EXIT

stet run demo/main.stet > "$folder/native.txt"
stet run demo/main.stet --wasm > "$folder/wasm.txt"
diff "$folder/native.txt" "$folder/wasm.txt"

stet run tests/development.stet
stet run tests/development.stet --wasm

for language in c python rust wasm; do
  stet build tests/development.stet --lib "$language" --dev -o "$folder/$language"
done
