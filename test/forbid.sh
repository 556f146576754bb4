#!/bin/sh
# Adds the package to a new program, and shows that a safety office can forbid permissive entry.
set -e
. test/lib/scratch.sh

# Writes a program from an import and an expression to print.
write_program() {
  printf 'import %s\n\nfn main() { Console.print("{%s}") }\n' "$1" "$2" > src/main.stet
}

normal='platforms.check([], []) is :clear(_)'
permissive='platforms.check_permissive([], []) is :clear(_)'

start_with_package office
cp package.stet unlimited

# A function of the package's own that wrapped the marked check would get round a ban on opt-outs.
# It would also need a grant, so the package mustn't ask for one.
asks_for_grant='will need `may use platforms.check_permissive`'
if grep "$asks_for_grant" "$log"; then exit 1; fi

write_program rail/platforms "$permissive"
expect_prints true

for banned in rail/platforms.check_permissive 'other opt-outs'; do
  with_ban unlimited "$banned" > package.stet
  write_program rail/platforms "$normal"
  expect_prints true
  write_program rail/platforms "$permissive"
  expect_refused 'over-limits: .*check_permissive'
done

# The code behind the marked check can't be reached in its place.
write_program rail/platforms/src/verdict 'verdict.judge([], [], :permissive) is :clear(_)'
expect_refused "unknown-module: .* isn't public"
write_program rail/platforms/proved 'proved.fit_when_sharing([], []) is none'
expect_refused 'not-listed: .* is private'

# The claims that keep other functions away from that code are in the one public module.
public=$(cd "$package" && grep -l '^pub module' *.stet)
test "$public" = platforms.stet || fail "more than one module is public: $public"

# Another package can only use the marked check with a grant, and a ban overrules the grant.
start_with_package planner
cat > planner.stet <<END
pub module

import rail/platforms { InvalidInput }

pub fn passes() -> Bool fails InvalidInput uses platforms.check_permissive { $permissive }
END

cd ../office
cp unlimited package.stet
quietly stet add ../planner acme/planner
expect_logged "$asks_for_grant"
write_program acme/planner 'planner.passes()'
expect_refused package-not-granted

with_grant package.stet acme/planner platforms.check_permissive > granted
cp granted package.stet
expect_prints true

for banned in rail/platforms.check_permissive 'other opt-outs'; do
  with_ban granted "$banned" > package.stet
  expect_refused 'over-limits: .*check_permissive'
done
