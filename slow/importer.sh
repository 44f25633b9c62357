#!/bin/sh
# A program that imports the package proves some of its claims again, without proofs/found/, and a
# lemma that passes here can fail there. This tries a program that makes every call, and claims that
# none panics and that lists can be paged. Run it from the package's folder.
set -e

package=$PWD
folder=$(mktemp -d)
trap 'rm -rf "$folder"' EXIT

stet new "$folder/user" tool empty
cd "$folder/user"
stet add "$package" local/bitplanes
rm -f src/main.tests
for name in agreement every_call optimized plain samples; do
  sed 's#^import bitplanes#import local/bitplanes#' "$package/tests/$name.stet" > "src/$name.stet"
done

mv src/optimized.stet src/main.stet
sed -e '/^must /d' -e '/^import .*paging/d' -e 's#^import ./bitplanes#import local/bitplanes#' \
  "$package/proved.stet" > src/calls.stet
sed 's#^import ../bitplanes#import local/bitplanes#' "$package/proofs/paging.stet" > src/paging.stet
stet prove
stet prove deps
