# What the scripts in test/ share, to try this package from scratch projects as a user would. A
# script reads it from the package's folder, with `. test/lib/scratch.sh`.

package=$PWD
work=$(mktemp -d)
log=$work/log
trap 'rm -rf "$work"' EXIT

fail() { echo "$1"; exit 1; }

# Runs a command with its output in $log, which is only shown if the command fails.
quietly() { "$@" > "$log" 2>&1 || fail "$(cat "$log")"; }

expect_logged() { grep -q "$1" "$log" || fail "$(cat "$log")"; }

# Starts an empty project in a new folder $1, beside the others, and goes there.
start() {
  mkdir -p "$work/$1/src"
  cd "$work/$1"
  cp "$package/package.stet" .
}

# Starts a project $1, with this package added to it.
start_with_package() {
  start "$1"
  quietly stet add "$package" rail/platforms
}

# Starts a project $1 that's a copy of this package, with $2 as its main file. It leaves out the
# `must` lines, or `stet add` would take a minute to prove each copy.
copy_package() {
  start "$1"
  cp -R "$package/src" .
  grep -v '^must ' "$package/platforms.stet" > "$2"
}

build() { stet build src/main.stet --dev -o program; }

# The project's program has to build, and print $1.
expect_prints() {
  quietly build
  printed=$(./program)
  test "$printed" = "$1" || fail "expected \"$1\", but it printed \"$printed\""
}

# The project's program has to be refused, with an error that matches $1.
expect_refused() {
  if build > "$log" 2>&1; then
    fail "should have been refused: $(cat src/main.stet package.stet)"
  fi

  expect_logged "$1"
}

# Prints the package.stet in file $1, with a ban on $2.
with_ban() {
  cat "$1"
  printf '\nlimits\n  nobody may use %s\n' "$2"
}

# Prints the package.stet in file $1, with the package $2 granted $3.
with_grant() {
  awk -v entry="$2" -v grant="$3" '{ print } $2 == entry { print "  may use " grant }' "$1"
}
