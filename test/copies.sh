#!/bin/sh
# Follows README.md's recipe for forbidding permissive entry, in a program whose supplier brings its
# own copy of this package under another name.
set -e

package=$PWD
work=$(mktemp -d)
trap 'rm -rf "$work"' EXIT

quietly() { "$@" > "$work/log" 2>&1 || { cat "$work/log"; exit 1; }; }

# Starts a project in a new folder.
start() {
  mkdir "$work/$1"
  cd "$work/$1"
  cp "$package/package.stet" .
}

# Writes a supplier's package that adds the copy in folder $2 by the name $3.
supplier() {
  start "$1"
  quietly stet add "$2" "$3"
  cat > "$1.stet" <<END
pub module

import $3 as own { InvalidInput }

pub fn normal() -> Bool fails InvalidInput uses nothing { own.check([], []) is :clear(_) }

pub fn permissive() -> Bool fails InvalidInput uses own.check_permissive {
  own.check_permissive([], []) is :clear(_)
}
END
}

# Writes a program that calls the office's own normal check, and function $2 of supplier $1.
call() {
  cat > src/main.stet <<END
import acme/$1
import rail/platforms

fn main() { Console.print("{platforms.check([], []) is :clear(_) and $1.$2()}") }
END
}

build() { stet build src/main.stet --dev -o program; }

follow_recipe() {
  printf '\nlimits\n' >> package.stet
  grep -m 1 '^  nobody may use' "$package/README.md" >> package.stet
}

# Supplier $1 is first granted the check of its copy, whose full name is $2, and then trusted.
try_supplier() {
  awk -v entry="acme/$1" -v check="$2" '{ print } $2 == entry { print "  may use " check }' added \
    > granted
  sed "s|^package acme/$1 .*|& trusted|" added > trusted
  for rights in granted trusted; do
    cp "$rights" package.stet
    call "$1" permissive
    follow_recipe
    if build > log 2>&1; then echo "$1 should have been refused when $rights"; exit 1; fi
    grep -q 'over-limits: .*check_permissive, which nobody may use' log || { cat log; exit 1; }

    call "$1" normal
    quietly build
    test "$(./program)" = true
  done
}

supplier planner "$package" acme/platforms

start office
mkdir src
quietly stet add "$package" rail/platforms
quietly stet add ../planner acme/planner
cp package.stet added

try_supplier planner acme/platforms/platforms.check_permissive
