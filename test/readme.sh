#!/bin/sh
# Runs README.md's first example as a new user would, and compares what it prints with README.md.
set -e

first_block() {
  awk -v opening="\`\`\`$1" 'is_inside && /^```/ { exit } is_inside; $0 == opening { is_inside = 1 }' \
    "$package/README.md"
}

package=$PWD
scratch=$(mktemp -d)
trap 'rm -rf "$scratch"' EXIT

stet new "$scratch/trip" tool empty > /dev/null
cd "$scratch/trip"
stet add "$package" local/routes > /dev/null
first_block stet > src/main.stet
first_block text > "$scratch/shown"
stet run > "$scratch/printed"
test -s "$scratch/shown"
diff "$scratch/shown" "$scratch/printed"
