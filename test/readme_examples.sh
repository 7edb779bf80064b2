#!/bin/sh
# Runs each of README.md's programs in a new project, as a user would, and fails unless it prints
# the block of text that follows it there.

set -e
package=$PWD
scratch=$(mktemp -d)
trap 'rm -rf "$scratch"' EXIT

# Prints README.md's block of this language and number.
block() {
  awk -v fence='```'"$1" -v wanted="$2" '
    /^```/ { is_inside = $0 == fence && ++seen == wanted; next }
    is_inside
  ' "$package/README.md"
}

cd "$scratch"
stet new app tool empty
cd app
stet add "$package" local/headroom

count=$(grep -c '^```stet$' "$package/README.md")
for number in $(seq "$count"); do
  block stet "$number" > src/main.stet
  stet run > "$scratch/printed"
  block text "$number" | diff - "$scratch/printed"
done
