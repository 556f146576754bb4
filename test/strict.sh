#!/bin/sh
# Adds the package to a new program, and shows that its proofs are accepted there too.
set -e

package=$PWD
work=$(mktemp -d)
trap 'rm -rf "$work"' EXIT
cd "$work"
mkdir src
cp "$package/package.stet" .
stet add "$package" rail/platforms > /dev/null

cat > src/main.stet <<'END'
must not panic

import rail/platforms

fn main() -> u8 { if platforms.check_permissive([], []) is :clear(_) { 0 } else { 1 } }
END

stet release > log 2>&1 || { cat log; exit 1; }
out/main
