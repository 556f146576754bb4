#!/bin/sh
# A user's build proves parts of the package again, and may reject what `stet prove` accepts here.
# So this shows that a program can use all of the package, and still promise all that it does.
set -e
. test/lib/scratch.sh

start_with_package program
grep '^must ' "$package/platforms.stet" > src/main.stet
cat >> src/main.stet <<'END'

import rail/platforms { InvalidInput, Occupation, Track, Verdict }

fn describe(verdict: Verdict) -> Text {
  match verdict {
    :clear(_) => "clear"
    :conflicts(conflicts) => conflicts.map(conflict => "{conflict}").join("; ")
  }
}

fn report(tracks: [Track], occupations: [Occupation]) -> Text fails InvalidInput {
  normal = describe(platforms.check(tracks, occupations))
  permissive = describe(platforms.check_permissive(tracks, occupations))
  "{normal} / {permissive}"
}

fn main() {
  tracks = [Track { name: "1", usable_length: 300, gap: 5, cautious_entry: 9 }]
  train = Occupation { train: "A", track: "1", length: 100, arrival: 0, departure: 60 }
  for length in [100, 0] {
    second = Occupation { ..train, train: "B", length, arrival: 30 }
    Console.print(report(tracks, [train, second]) catch error { "{error}" })
  }

  dead_end = [Track { name: "1", usable_length: 300, gap: 5, cautious_entry: 9, open_ends: :west }]
  last_out = Occupation { ..train, train: "B", arrival: 30, departure: 90, leaves_by: :west }
  Console.print(report(dead_end, [train, last_out]) catch error { "{error}" })

  long = Occupation { ..train, train: "P", length: 250, arrival: -60, departure: -1 }
  front = Occupation { ..train, portion_of: "IC5" }
  rear = Occupation { ..front, train: "B", departure: 90 }
  Console.print(report(tracks, [long, front, rear]) catch error { "{error}" })
}
END

# A public function that's added later has to be called above too.
for name in $(sed -n 's/^pub .*fn \([a-z_0-9]*\).*/\1/p' "$package/platforms.stet"); do
  grep -q "platforms\.$name(" src/main.stet || fail "the program never calls $name"
done

quietly stet release
out/main > printed
diff - printed <<'END'
track 1, A + B, from 30 s until 60 s: only one train may hold the track / clear
occupations[1]: its length has to be more than 0
track 1, A + B, from 30 s until 60 s: only one train may hold the track / track 1, A + B, from 60 s until 90 s: A can't leave by the west end, with B in its way
track 1, A + B, from 0 s until 60 s: only one train may hold the track / clear
END

# What's proved again depends on what a program calls, so each check is also released by itself.
for name in check check_permissive; do
  grep '^must ' "$package/platforms.stet" > src/main.stet
  cat >> src/main.stet <<END

import rail/platforms

fn main() -> u8 { if platforms.$name([], []) is :clear(_) { 0 } else { 1 } }
END

  quietly stet release
  out/main
done

# Adding a package that's built on this one proves those parts again as well.
start_with_package planner
cat > planner.stet <<'END'
pub module

import rail/platforms { InvalidInput, Occupation, Track }

pub fn passes(tracks: [Track], occupations: [Occupation]) -> Bool fails InvalidInput
    uses platforms.check_permissive {
  platforms.check(tracks, occupations) is :clear(_)
    or platforms.check_permissive(tracks, occupations) is :clear(_)
}
END

start_with_package office
quietly stet add "$work/planner" acme/planner
