# platforms
A Stet package that checks that a timetable never puts two trains where both can't fit. Give it a station's tracks and their occupations, in centimetres and seconds. It returns every conflict, or else the adjusted occupations.

## Using it
Add this folder to your program with `stet add DIR rail/platforms`.

```stet
import rail/platforms { Occupation, Track }

fn main() {
  tracks = [Track { name: "1", usable_length: 30_000, gap: 500, cautious_entry: 90 }]
  occupations = [
    Occupation { train: "RE4", track: "1", length: 16_000, arrival: 0, departure: 900 },
    Occupation { train: "RB7", track: "1", length: 8_000, arrival: 300, departure: 900 },
  ]

  match platforms.check(tracks, occupations) {
    :clear(stays) => for stay in stays { Console.print("{stay.occupation.train}: {stay.start}") }
    :conflicts(conflicts) => for conflict in conflicts { Console.print("{conflict}") }
  }
}
```

That prints `track 1, RE4 + RB7, from 300 s until 900 s: only one train may hold the track`. With `check_permissive` in place of `check`, the trains may couple, and it prints `RE4: 0` and `RB7: 210`. demo/main.stet is a longer example.

| Call | Its rule |
|-|-|
| `check(tracks, occupations)` | A track holds one train at a time, and that train has to fit. |
| `check_permissive(tracks, occupations)` | Trains may share a track if they fit, with the track's `gap` between each two neighbours. A train that arrives while another stands there holds the track from `cautious_entry` seconds before its arrival. |

Both return a `Verdict`:
- `:clear(stays)` has a `Stay` for each occupation, in the order given. That's the `occupation`, its adjusted `start`, and whether it `is_cautious`.
- `:conflicts(conflicts)` has a `Conflict` for each stretch of time in which the same trains break a track's rule. That's the `track`, the `trains`, the times `from` and `until`, and the `breach`, which is `:overlap` or `:too_long(centimetres needed)`.

A stay or a conflict includes its first second but not its end, so a train may arrive as another departs. NOTES.md has the other choices that were made, such as for trains that arrive together.

A clear verdict is only about lengths and times. It doesn't say that a train can get out past the others on its track, or that it isn't on two tracks at once.

Both fail with `InvalidInput`, which gives the position of the first bad record, for an unknown or repeated track, a length that isn't positive, a negative gap or cautious-entry time, a departure that isn't after its arrival, or an arrival so early that a cautious entry wouldn't fit in 64 bits.

A million occupations take about a second to check. Each conflict names all of its trains, so the report grows with the square of the number that are on one track at once: 5,000 of them take 1 GB. So does the time, even if they all fit: 20,000 take about a second.

## Forbidding permissive entry
`check_permissive` is marked as an opt-out. With these lines in its package.stet, a program that uses it doesn't build. `nobody may use other opt-outs` forbids it too.

```
limits
  nobody may use rail/platforms.check_permissive
```

The ban covers the program's other packages too. Without it, a package that calls the check still needs the grant `may use platforms.check_permissive`.

## What's proved
These hold for every input:
- In a clear timetable, every train is on a known track, and the trains that hold a track at any instant fit its usable length, with their gaps. A train on its cautious approach counts.
- If `check` finds a timetable clear, no two occupations of one track overlap, and each starts at its arrival.
- If `check_permissive` does, each train that enters an occupied track starts exactly that track's cautious-entry time early, and every other train starts at its arrival.
- A clear verdict returns every occupation, unchanged and in order.
- Any other verdict has at least one conflict, and every instant at which a track's rule is broken is inside a conflict on that track. Throughout each conflict, its trains are just those that hold the track, and they break the rule in the way that it says. So a safe timetable is always clear.
- Conflicts come in the order of the tracks as given, and then of time, and no instant on a track is reported twice. Each runs from one start or departure on its track to the very next, so none is split in two.
- A conflict lists its trains by their starts, and those that start together in the order given.
- A check fails exactly when its input is invalid. The error names the first bad track, or if there's none, the first bad occupation, along with a fault that the record really has.
- A check always ends, and never panics, given enough memory.

The rules about fit, overlap and cautious entry are proved twice: against the definitions in src/, and against separate ones in proved.stet. So a slip in one set of definitions fails a proof. That goes for the stays that come back, and for which instants and trains are reported. What counts as invalid, what a conflict's `breach` says, and how conflicts are ordered and divided each have one definition, in src/, with tests beside it.

The proofs stop at the values that the checks take and return. They read the spec as NOTES.md does, and assume the claims of Stet's standard library. They say nothing about time or memory.

The compiler also checks that the code that judges a track is only reached through these two functions, and the code that makes an entry cautious only through `check_permissive`. No rule is left to a check at run time.

## What's only tested
- Which fault an `InvalidInput` names, if its record has several.
- The wording of the messages for errors and conflicts.
- That a program's limits can forbid `check_permissive`, and that it can't get round them through the private code, a wrapper or another package.
- That a program can call either check and still be released under `must not panic` and `must terminate`.
- That a million occupations can be checked, on one track or on 100,000. The times and sizes above were measured by hand.

Both checks are also compared with a model that looks at every second.
