#!/bin/sh
# Runs each of README.md's programs in a project that imports the package, and checks that it prints
# the block of text that follows it.
set -e

package=$PWD
folder=$(mktemp -d)
trap 'rm -rf "$folder"' EXIT

# Prints the block of the language $1 that has the number $2, counting from 1.
block() {
  awk -v fence='```'"$1" -v wanted="$2" \
    '/^```/ { is_inside = $0 == fence && ++seen == wanted; next } is_inside' "$package/README.md"
}

count=$(grep -c '^```stet$' README.md)
stet new "$folder/user" tool empty
cd "$folder/user"
stet add "$package" local/bitplanes
rm -f src/main.tests
for number in $(seq "$count"); do
  block stet "$number" > src/main.stet
  stet run src/main.stet > "$folder/printed.txt"
  block text "$number" | diff - "$folder/printed.txt"
done
