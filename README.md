# platforms
This Stet package checks that a station's timetable never puts two trains where both can't fit, or where one can't get out. Its main job is to check a platform track that trains share, as when a short train couples behind another. A planning tool gives it the station's tracks, and an occupation for each time that a train stands on one. It returns every conflict, or else the time from which each train holds its track.

## Checking a shared track
Add this folder to your program with `stet add DIR rail/platforms`. Then put this in src/main.stet, and run it with `stet run`.

```stet
import rail/platforms { Occupation, Track }

fn main() {
  tracks = [Track { name: "1", usable_length: 30_000, gap: 500, cautious_entry: 90 }]
  occupations = [
    Occupation { train: "RE4", track: "1", length: 16_000, arrival: 0, departure: 900 },
    Occupation { train: "RB7", track: "1", length: 8_000, arrival: 300, departure: 900 },
  ]

  match platforms.check_permissive(tracks, occupations) {
    :clear(stays) => for stay in stays { Console.print("{stay.occupation.train}: {stay.start}") }
    :conflicts(conflicts) => for conflict in conflicts { Console.print("{conflict}") }
  }
}
```

It prints the second from which each train holds the track:

```text
RE4: 0
RB7: 210
```

Lengths are in centimetres, and times are in seconds from any origin that you like.

- `usable_length` is how much of the track trains can stand on. At every instant, the trains that hold the track and the gaps between them have to fit in it.
- `gap` is the space that has to be left between each two neighbouring trains, so three trains need two gaps. Here the trains need 16,000 + 500 + 8,000 cm, which fits.
- `cautious_entry` is the extra time that a train needs to run slowly into an occupied track. Such a train holds the track from that long before its arrival, and has to fit from then. RB7 arrives at 300 with RE4 standing there, so it starts at 210.

A track is occupied if a different train is standing on it, or arrives in the same second. So two trains that arrive together are both cautious, which can refuse a timetable that would pass if they were a second apart. A train that's still on its approach makes no other cautious.

A train may arrive in the second that another departs, even by the same end, and that's neither an overlap nor a cautious entry. If you need time between them, add it to the departure.

## One train at a time
Letting trains share a track is called permissive entry, and a safety office can forbid it, as described below. The normal check is `check`, which takes the same input. Under it, a track holds one train at a time, that train has to fit, and each starts at its arrival. It finds a conflict in the timetable above, which reads `track 1, RE4 + RB7, from 300 s until 900 s: only one train may hold the track`. demo/main.stet runs both checks on a small station.

## What a check returns
Both checks return a `Verdict`.
- `:clear(stays)` has a `Stay` for each occupation, in the order given. It gives the `occupation`, its adjusted `start`, and whether it `is_cautious`.
- `:conflicts(conflicts)` has a `Conflict` for each stretch of time in which the same trains break a track's rule. It gives the `track`, the `trains`, the times `from` and `until`, and the `breach`, which is `:overlap` or `:too_long(centimetres needed)`. There's also one for each train that can't get out, whose `breach` is `:blocked(end)`.

A stay or a stretch includes its first second but not its end. To store or export a verdict, copy it into records of your own.

A clear verdict doesn't say that a train isn't on two tracks at once. Nor does it say that a train can get out past the others, unless its track says which ends are open.

Both checks fail with `InvalidInput` if a record makes no sense. The error gives the position of the first bad track, or else of the first bad occupation. A track is bad if its name is repeated, its length isn't positive, or its gap or cautious-entry time is negative. An occupation is bad if its track is unknown, its length isn't positive, its departure isn't after its arrival, it arrives so early that a cautious entry wouldn't fit in 64 bits, or its ends don't suit its track.

NOTES.md has the finer rules that this page leaves out.

## Dead ends and through tracks
A track may give its `open_ends`, as `:west`, `:east` or `:both`. Trains never pass each other, so on this dead end, the one that comes in second and leaves last shuts the first one in.

```stet
import rail/platforms { Occupation, Track }

fn main() {
  tracks = [
    Track { name: "1", usable_length: 30_000, gap: 500, cautious_entry: 90, open_ends: :west },
  ]

  occupations = [
    Occupation { train: "RE4", track: "1", length: 8_000, arrival: 0, departure: 400 },
    Occupation { train: "RB7", track: "1", length: 8_000, arrival: 100, departure: 900 },
  ]

  if platforms.check_permissive(tracks, occupations) is :conflicts(conflicts) {
    for conflict in conflicts { Console.print("{conflict}") }
  }
}
```

It prints:

```text
track 1, RE4 + RB7, from 400 s until 900 s: RE4 can't leave by the west end, with RB7 in its way
```

The conflict's `trains` are the blocked one and then those in its way, nearest first. It runs `from` that train's departure `until` the latest of theirs, which may be the same second. A train on its cautious approach can be in the way too, and NOTES.md has the whole rule. Only `check_permissive` reports blocked trains, since `check` already reports the overlap.

An occupation may name its ends, as in `enters_by: :west, leaves_by: :east`.

| The track's `open_ends` | An occupation's ends | The fault otherwise |
|-|-|-|
| `:west` or `:east` | Each is that end, or is left out, which means the same. | `:closed_end` |
| `:both` | It has to name both. | `:missing_end` |
| Left out | It names neither, and the trains may leave in any order. | `:unexpected_end` |

## Trains that divide
A train may arrive as one and divide at the platform. Give each portion its own occupation, and the whole train's name as `portion_of`.

```stet
import rail/platforms { Occupation, Track }

fn main() {
  tracks = [Track { name: "1", usable_length: 30_000, gap: 500, cautious_entry: 90 }]
  long = Occupation { train: "RE4", track: "1", length: 25_000, arrival: 0, departure: 540 }
  front = Occupation {
    train: "IC5a",
    track: "1",
    length: 12_000,
    arrival: 600,
    departure: 900,
    portion_of: "IC5",
  }

  rear = Occupation { ..front, train: "IC5b", departure: 1_000 }
  if platforms.check_permissive(tracks, [long, front, rear]) is :clear(stays) {
    for stay in stays { Console.print("{stay.occupation.train}: {stay.start}") }
  }
}
```

It prints:

```text
RE4: 0
IC5a: 600
IC5b: 600
```

Without `portion_of`, the portions would be two trains that arrive together, so both would start at 510 and be in conflict with RE4.

- Two or more occupations are portions of one train if they give exactly the same name, and arrive on the same track, in the same second and by the same end. Any other is a train by itself, even if it gives a name.
- A name is never invalid, and comes back as given. An empty one means no name, so a blank cell joins no trains. Any other is a name, even one space.
- A train in portions makes an ordinary entry, unless a different train is standing on the track or arrives in the same second. Then it enters cautiously like any other, and all of its portions start early together.
- Trains that arrive in the same second enter in the order given, and a train in portions enters at the place of its first portion. Its portions follow one straight after another, in the order given, so on a dead end, give the one that leaves last first.
- In all else, each portion counts as a train. It needs its gap, can block or be blocked, and is listed in a conflict under its own `train`.
- `check` reports portions as an overlap.

## Forbidding permissive entry
`check_permissive` is marked as an opt-out, which a program can ban. The ban has to name every copy of this package in the program, and a supplier's package may bring its own under another name. Stet finds the names for you:

1. Put these lines in the program's package.stet, and run `stet check`.

   ```
   limits
     nobody may use check_permissive
   ```

2. It refuses that short name, and lists the full name in every copy after `Fix: write`. Put the whole list in its place. With a supplier's copy called acme/platforms, that's:

   ```
   limits
     nobody may use acme/platforms.check_permissive, rail/platforms.check_permissive
   ```

3. Do both again whenever you add or upgrade a package, or import one for the first time.

A program that uses the permissive check then doesn't build, even through a package that's been granted the check or is marked as trusted. `check` is still allowed.

No ban covers every copy without naming it, so one that comes in later is missed until you repeat the steps. `nobody may use other opt-outs` is no substitute, since it lets a trusted package through. Nor does the ban stop code that clears trains by rules of its own, or an edited copy that gives the check another name.

Without a ban, a package that calls the check still needs a grant such as `may use platforms.check_permissive`, unless it's trusted.

## What it costs
A million occupations take about a second to check, or two with ends or in portions. But time and memory grow with the square of the number that are on one track at once, since each conflict names all of its trains. The time does even if they all fit, and a track with ends costs more. These figures are for `check_permissive` with short train names, and the times vary with the machine:

| On one track at once | Without ends | With ends |
|-|-|-|
| 5,000 trains that don't fit, and with ends also shut each other in | 1 s and 1 GB | 3 s and 3 GB |
| 5,000 that fit, and with ends shut each other in | 0.2 s | 1 s and 1 GB |
| 20,000 that fit, and leave in turn | 2 s | 3 s |
| 40,000 that fit, and leave in turn | 15 s | 20 s |
| 40,000 portions that fit, and depart together | 0.05 s | 8 to 15 s |

## What's proved
The compiler proves each of these for every input.
- In a clear timetable, every train is on a known track, and the trains that hold a track at any instant fit its usable length, with their gaps. A train on its cautious approach counts.
- If `check` finds a timetable clear, no two occupations of one track overlap, and each starts at its arrival.
- If `check_permissive` finds it clear, each train that enters an occupied track starts exactly that track's cautious-entry time early, and every other train starts at its arrival. A track is occupied if a different train is standing on it, or arrives in the same second. A train that's still on its approach doesn't count here, and nor does another portion of the same train.
- The portions of one train always have the same start.
- If no train is in portions, the names in `portion_of` change no start.
- An occupation whose `portion_of` is empty or left out always enters as a train by itself.
- In a clear timetable, no train on a track that says which ends are open has to go through another train or a closed end. Trains that arrive in the same second are assumed to enter in the order given, with a train in portions at the place of its first.
- In that order of entry, no different train ever stands between two portions of one train.
- A clear verdict returns every occupation, unchanged and in order.
- Any other verdict has at least one conflict.
- Every instant at which a track's rule on overlap or length is broken is in exactly one conflict about that. Throughout the conflict, its trains are just those that hold the track, and they break the rule in the way that it says.
- Such a conflict runs from one start or departure on its track to the very next. It lists its trains by their starts, and those that start together in the order given.
- `check_permissive` reports each blocked departure once, with its end, its times and just the trains in its way, nearest first. It reports no other as blocked, and `check` reports none.
- There's no other kind of conflict, so a valid timetable that keeps these rules is always clear.
- Conflicts come in the order of the tracks as given, and then of the times at which they begin. On a tie, one about length comes first, and then the blocked trains in the order given.
- A check fails exactly when its input is invalid. The error names the first bad track, or if there's none, the first bad occupation, along with a fault that the record really has.
- A check always ends, and never panics, given enough memory.

A proof is only as good as its statement of the rule. So the rules about fit, overlap, cautious entry, portions and getting out are stated twice, in src/ and in proved.stet, and both statements are proved. These details are stated just once, and are proved and tested: what counts as invalid, what a conflict's `breach` says, the `trains` and `until` of a blocked train's conflict, and how conflicts are ordered and divided.

The proofs stop at the values that the checks take and return. They read the spec as NOTES.md does, and assume the claims of Stet's standard library. They say nothing about time or memory.

The compiler also checks that the code that judges a track is only reached through these two functions, and the code that makes an entry cautious only through `check_permissive`. No rule is left to a check at run time.

## What's only tested
Tests check these on chosen or drawn inputs, and no proof covers them.
- A record with several faults is refused for the one that NOTES.md puts first.
- A timetable with no train in portions gets the very same verdict with the names in `portion_of` as without them, and any timetable gets the same with an empty name as with none. The proofs cover each by itself, and don't compare the two.
- The messages for errors and conflicts are worded as intended, and the programs on this page print what it shows.
- The steps above forbid `check_permissive`. A program can't get round them through the private code, a wrapper or another package, even a trusted one with its own copy.
- A program can call either check and still be released under `must not panic` and `must terminate`.
- A million occupations can be checked, on one track or on 100,000, with ends or without, and in portions. The times and sizes above were measured by hand.

Both checks are also compared with a model that looks at every second, and lines the trains up one by one.
