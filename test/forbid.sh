#!/bin/sh
# Adds the package to a new program, and shows that a safety office can forbid permissive entry.
set -e

package=$PWD
work=$(mktemp -d)
trap 'rm -rf "$work"' EXIT
cd "$work"
mkdir src
cp "$package/package.stet" .
stet add "$package" rail/platforms > /dev/null
cp package.stet unlimited

# Builds a program from an import and an expression to print.
build() {
  printf 'import %s\n\nfn main() { Console.print("{%s}") }\n' "$1" "$2" > src/main.stet
  stet build src/main.stet --dev -o program > log 2>&1
}

expect_runs() {
  build "$1" "$2" || { cat log; exit 1; }
  test "$(./program)" = true
}

expect_refused() {
  if build "$1" "$2"; then echo "should have been refused: $2"; exit 1; fi
  grep -q "$3" log || { cat log; exit 1; }
}

normal='platforms.check([], []) is :clear(_)'
permissive='platforms.check_permissive([], []) is :clear(_)'

expect_runs rail/platforms "$permissive"

for banned in rail/platforms.check_permissive 'other opt-outs'; do
  { cat unlimited; printf '\nlimits\n  nobody may use %s\n' "$banned"; } > package.stet
  expect_runs rail/platforms "$normal"
  expect_refused rail/platforms "$permissive" 'over-limits: .*check_permissive'
done

# The code behind the marked check can't be reached in its place.
expect_refused rail/platforms/src/verdict 'verdict.judge([], [], :permissive) is :clear(_)' \
  "unknown-module: .* isn't public"
expect_refused rail/platforms/proved 'proved.stays_when_sharing([], []) is none' \
  'not-listed: .* is private'

# The claims that keep other functions away from that code are in the one public module.
public=$(cd "$package" && grep -l '^pub module' *.stet)
test "$public" = platforms.stet || { echo "more than one module is public: $public"; exit 1; }
