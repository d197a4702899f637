#!/bin/sh
# Runs each of README.md's examples in a new program, as a user would, and checks that it prints the
# text that README.md shows after it.
set -eu

package=$PWD
program=$(mktemp -d)
trap 'rm -rf "$program"' EXIT

# Prints one of README.md's fenced blocks, given its language and its number among those.
block() {
  awk -v fence='```'"$1" -v wanted="$2" '
    /^```/ { inside = $0 == fence && ++seen == wanted; next }
    inside
  ' "$package/README.md"
}

cd "$program"
mkdir src
cp "$package/package.stet" .
stet add "$package" city/couriers

count=$(grep -c '^```stet$' "$package/README.md")
for number in $(seq "$count"); do
  block stet "$number" > src/main.stet
  stet run src/main.stet > printed.txt
  block text "$number" | diff - printed.txt
done
