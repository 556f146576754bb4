#!/bin/sh
# Runs each program in README.md, and compares what it prints with the text that's shown after it.
set -e
. test/lib/scratch.sh

# Prints the lines of README.md's block number $2, among those in the language $1.
block() {
  awk -v fence="\`\`\`$1" -v wanted="$2" '
    /^```/ { inside = ($0 == fence && ++seen == wanted); next }
    inside
  ' "$package/README.md"
}

copy_package original platforms.stet
start reader
quietly stet add ../original rail/platforms

count=$(grep -c '^```stet$' "$package/README.md")
for number in $(seq "$count"); do
  block stet "$number" > src/main.stet
  expect_prints "$(block text "$number")"
done
