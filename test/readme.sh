#!/bin/sh
# Runs each of README.md's examples as a new user would, and compares all that it prints with the
# text block that follows it there.
set -eu

package=$PWD
project=$(mktemp -d)
trap 'rm -rf "$project"' EXIT
cd "$project"
stet new . tool empty
stet add "$package" sky/harmonics

# Prints the nth block of a language.
block() {
  awk -v fence="\`\`\`$1" -v n="$2" '
    /^```/ { inside = $0 == fence && ++count == n; next }
    inside' "$package/README.md"
}

examples=$(grep -c '^```stet$' "$package/README.md")
for n in $(seq "$examples"); do
  block stet "$n" > src/main.stet
  stet run src/main.stet > printed
  block text "$n" | diff - printed
done
