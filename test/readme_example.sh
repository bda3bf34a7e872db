#!/bin/sh
# Runs README.md's example as a newcomer would, and checks that it prints what README.md shows.
set -eu

package=$PWD
work=$(mktemp -d)
trap 'rm -rf "$work"' EXIT

# Prints README.md's first block in this language.
first_block() {
  awk -v fence="\`\`\`$1" 'inside && /^```/ { exit } inside; $0 == fence { inside = 1 }' \
    "$package/README.md"
}

cd "$work"
stet new app tool empty
cd app
stet add "$package" ecc/parity_tags
first_block stet > src/main.stet
stet run > ../printed
first_block text | diff - ../printed
