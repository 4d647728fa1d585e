#!/bin/sh
# Follows "Your first history" in README.md, and compares what's printed with what it shows.
set -eu

package=$PWD
scratch=$(mktemp -d)
trap 'rm -rf "$scratch"' EXIT

# Prints the README's first code block in a language.
block() {
  awk -v start="\`\`\`$1" '$0 == start { found = 1; next } found && /^```/ { exit } found' \
    "$package/README.md"
}

mkdir "$scratch/chronicles"
cp -R chronicles.stet package.stet src "$scratch/chronicles"
cd "$scratch"
eval "$(block sh)"
block stet > src/main.stet
stet run > "$scratch/printed"
block text | diff - "$scratch/printed"
