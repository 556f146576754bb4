#!/bin/sh
# Adds the package to a new program, and shows that a safety office can forbid permissive entry.
set -e

package=$PWD
work=$(mktemp -d)
trap 'rm -rf "$work"' EXIT
mkdir -p "$work/program/src"
cd "$work/program"
cp "$package/package.stet" .
stet add "$package" rail/platforms > added
cp package.stet unlimited

# A function of the package's own that wrapped the marked check would get round a ban on opt-outs.
# It would also need a grant, so the package mustn't ask for one.
asks_for_grant='will need `may use platforms.check_permissive`'
if grep "$asks_for_grant" added; then exit 1; fi

# Builds a program from an import and an expression to print.
build() {
  printf 'import %s\n\nfn main() { Console.print("{%s}") }\n' "$1" "$2" > src/main.stet
  stet build src/main.stet --dev -o program > log 2>&1
}

expect_runs() {
  build "$1" "$2" || { cat log; exit 1; }
  test "$(./program)" = true
}

expect_refused() {
  if build "$1" "$2"; then echo "should have been refused: $2"; exit 1; fi
  grep -q "$3" log || { cat log; exit 1; }
}

normal='platforms.check([], []) is :clear(_)'
permissive='platforms.check_permissive([], []) is :clear(_)'

expect_runs rail/platforms "$permissive"

for banned in rail/platforms.check_permissive 'other opt-outs'; do
  { cat unlimited; printf '\nlimits\n  nobody may use %s\n' "$banned"; } > package.stet
  expect_runs rail/platforms "$normal"
  expect_refused rail/platforms "$permissive" 'over-limits: .*check_permissive'
done

# The code behind the marked check can't be reached in its place.
expect_refused rail/platforms/src/verdict 'verdict.judge([], [], :permissive) is :clear(_)' \
  "unknown-module: .* isn't public"
expect_refused rail/platforms/proved 'proved.stays_when_sharing([], []) is none' \
  'not-listed: .* is private'

# The claims that keep other functions away from that code are in the one public module.
public=$(cd "$package" && grep -l '^pub module' *.stet)
test "$public" = platforms.stet || { echo "more than one module is public: $public"; exit 1; }

# Another package can only use the marked check with a grant, and a ban overrules the grant.
mkdir ../planner
cp "$package/package.stet" ../planner
(cd ../planner && stet add "$package" rail/platforms > /dev/null)
cat > ../planner/planner.stet <<END
pub module

import rail/platforms { InvalidInput }

pub fn passes() -> Bool fails InvalidInput uses platforms.check_permissive { $permissive }
END

cp unlimited package.stet
stet add ../planner acme/planner > added
grep -q "$asks_for_grant" added || { cat added; exit 1; }
expect_refused acme/planner 'planner.passes()' package-not-granted

awk '{ print } /^package acme/ { print "  may use platforms.check_permissive" }' package.stet \
  > granted
cp granted package.stet
expect_runs acme/planner 'planner.passes()'

for banned in rail/platforms.check_permissive 'other opt-outs'; do
  { cat granted; printf '\nlimits\n  nobody may use %s\n' "$banned"; } > package.stet
  expect_refused acme/planner 'planner.passes()' 'over-limits: .*check_permissive'
done
