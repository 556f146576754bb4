#!/bin/sh
# Follows README.md's recipe for forbidding permissive entry, in a program whose suppliers bring
# their own copies of this package, in each way that gives a copy another name.
set -e
. test/lib/scratch.sh

# Writes a supplier's package that adds the copy in folder $2 by the name $3, and calls its $4.
supplier() {
  start "$1"
  quietly stet add "$2" "$3"
  if [ "$4" = check ]; then uses=nothing; else uses=own.$4; fi
  cat > "$1.stet" <<END
pub module

import $3 as own { InvalidInput }

pub fn passes() -> Bool fails InvalidInput uses $uses { own.$4([], []) is :clear(_) }
END
}

# Starts from README.md's first ban, and puts the names that `stet check` lists in its place.
follow_recipe() {
  cp package.stet unbanned
  short=$(sed -n 's/^ *nobody may use //p' "$package/README.md" | head -n 1)
  with_ban unbanned "$short" > package.stet
  names=$(stet check 2>&1 | sed -n 's/.*Fix: write \(.*\)\. More: .*/\1/p')
  test -n "$names" || fail "stet check listed no names"
  with_ban unbanned "$names" > package.stet
}

# Writes a program that calls the normal check and supplier $1. The supplier is either trusted or
# granted the permissive check of its copy, whose full name is $3.
write_program() {
  cat > src/main.stet <<END
import acme/$1
import rail/platforms

fn main() { Console.print("{platforms.check([], []) is :clear(_) and $1.passes()}") }
END

  case $2 in
    trusted) sed "s|^package acme/$1 .*|& trusted|" added ;;
    granted) with_grant added "acme/$1" "$3" ;;
  esac > package.stet
}

expect_stopped_by_recipe() {
  write_program "$@"
  expect_prints true
  follow_recipe
  expect_refused 'over-limits: .*check_permissive, which nobody may use'
}

copy_package original platforms.stet
copy_package renamed tracks.stet
copy_package revised platforms.stet
echo '// Another version.' >> platforms.stet

supplier planner ../original acme/platforms check_permissive
supplier shunter ../renamed acme/tracks check_permissive
supplier router ../revised rail/platforms check_permissive
supplier careful ../original acme/platforms check

start office
quietly stet add ../original rail/platforms
for name in planner shunter careful; do quietly stet add "../$name" "acme/$name"; done
quietly stet add ../router acme/router --with-its rail/platforms
cp package.stet added

for rights in granted trusted; do
  expect_stopped_by_recipe planner $rights acme/platforms/platforms.check_permissive
  expect_stopped_by_recipe shunter $rights acme/tracks/tracks.check_permissive
  expect_stopped_by_recipe router $rights rail/platforms_1/platforms.check_permissive

  write_program careful $rights acme/platforms/platforms.check_permissive
  follow_recipe
  expect_prints true
done

# README.md shows the ban that this last program ends up with.
grep -qF "$(tail -n 1 package.stet)" "$package/README.md"
