#!/bin/sh
# Checks that a caller of the package builds for development, and gets the same answers there.
set -e

folder=$(mktemp -d)
trap 'rm -r "$folder"' EXIT

stet run demo/main.stet > "$folder/native.txt"
stet run demo/main.stet --wasm > "$folder/wasm.txt"
diff "$folder/native.txt" "$folder/wasm.txt"

stet run tests/development.stet
stet run tests/development.stet --js
stet run tests/development.stet --wasm

for language in c python rust wasm js go swift kotlin; do
  stet build tests/development.stet --lib "$language" --dev -o "$folder/$language"
done

# Three of those libraries are also called from their own languages.
cd "$folder"
cat > host.c <<'END'
#include "development.h"
int main(void) { return development_answers_are_right() ? 0 : 1; }
END
cc -iquote c host.c c/development_rt.c c/libdevelopment.a -pthread -o host
./host

python3 -m zipfile -e python/*.whl wheel
PYTHONPATH=wheel python3 -c 'import stet_development; assert stet_development.answers_are_right()'

mkdir rust/examples
echo 'fn main() { assert!(stet_development::answers_are_right().unwrap()) }' > rust/examples/host.rs
cargo run --quiet --offline --manifest-path rust/Cargo.toml --example host
