# Reviews

## 2027-01-07, a second review after trains in portions
**One bug was found, in the ban on permissive entry.** No verdict was wrong.

### Bug: the ban misses a copy of this package that has another name
Whoever adds this package chooses its name, so a supplier and a safety office may differ.
1. A supplier's package, planner, adds this one by `stet add DIR acme/platforms`. Its `pub fn passes()` returns whether `check_permissive` clears two trains that stand on one track at once.
2. An office's program runs `stet add DIR rail/platforms`, as README.md says, and then adds planner as `acme/planner`, which brings `acme/platforms` with it. Both copies have the same hash.
3. The office gives planner the grant that `stet add` prints, `may use acme/platforms/platforms.check_permissive`. Its `main` calls `platforms.check` and prints `planner.passes()`.
4. It adds README.md's ban, `nobody may use rail/platforms.check_permissive`, under `limits`.

**The right answer** is that the program doesn't build. README.md says that "the ban covers the program's other packages too", and that the grant is what's needed without a ban. Rule 6 in NOTES.md says that a build that forbids the check can't call it.

**What happened:** `stet release` passed, and the program printed `true`, so two trains shared a track under the ban. The release did list the opt-out under "Risks".

It takes the grant, so it hurts an office that relies on its ban to overrule one. The same program is refused without the grant, under `nobody may use other opt-outs`, or if the ban names `acme/platforms` too.

### What was tried
All of it ran in separate projects that added the package, and kept to what the review below left out.
- The ban held against an older copy that came by `--with-its`, in trusted and restricted folders, and in libraries built for C, Python, JavaScript and Wasm.
- 40,000 random timetables were mirrored west to east, moved in time to the 32-, 53- and 64-bit limits, split by track, reordered and stripped of `portion_of`. The answers changed only as they should. Each clear one stayed clear with a train taken out, and could be run on a row of trains that only come and go at its ends.
- JavaScript and Wasm builds gave the native answer in each of 40,000 calls. A million portions took them 8 s and 2 s, counting JSON in and out.
- A million occupations took at most 2.4 s a check with arrivals that are multiples of large powers of two, 400-byte names, a million tracks, a train that never leaves, or two million conflicts.
- `stet publish` passes, and the demo can be released against what it writes. `stet prove deps` passes in a user's project.

### For the owner to decide
1. **Two trains can meet head-on at one end, in the second that one leaves and the other arrives.** The track is 30,000 cm long and open at both ends, with a gap of 500 cm and a cautious entry of 90 s, and both trains are 8,000 cm long. A 0–600 enters west and leaves east, and B 600–900 enters east and leaves west. The permissive check finds that clear, and B isn't cautious. If A departs at 601, it's blocked until 900. This follows NOTES.md, but two trains that depart towards each other in one second do block. Should a departure and an arrival by the same end need time between them?
2. **A tool has to copy the package's types to pass them on.** A record that holds a `Verdict` can't say `is Json`, because of `Conflict`, and a function that takes a `Track` can't be exported to Python. Both are refused at build time, and SPEC.md asks for neither.

## 2027-01-07, after trains in portions
**No bug was found.**

### What was tried
All of it ran through a separate program that added the package as a user would.
- 100,000 random timetables of up to 600 occupations went through both checks, and were compared with a model written for this review. Every verdict and message agreed. They had many ties, repeated rows, portions, each kind of end, invalid records, the 64-bit limits, and names that are empty, hold a NUL or differ only in case, spacing or Unicode form.
- The ticket's cases give the permissive answers that it asks for, and README.md's three examples print what it says.
- A million occupations in portions, shuffled or in order, on 1 to 250,000 tracks, with ends or without, took at most 3 s a check and under 1 GB.
- With `check_permissive` banned, a program didn't build if it reached that check through an imported name, a closure, a stored function, a constant, a `where` or a type's `text`. In a copy of the package, a new public method that reached the permissive rule didn't compile.

### For the owner to decide
Each of these follows NOTES.md, but could hurt a user. The track is 30,000 cm long, with a gap of 500 cm and a cautious entry of 90 s, and the check is the permissive one. "A 600–900" gives the arrival and the departure.

1. **A different train can stand between two portions of one train.** On a track that's open west only, give A 600–1200, X 600–1100 and B 600–1000, in that order and each 8,000 cm long, with A and B portions of "IC5". It's clear, since they enter in the order given. But if IC5 comes in as one, it can't be run: X shuts B in if it enters after IC5, and is shut in by A if it enters before. Should portions enter next to each other?
2. **An empty `portion_of` joins unrelated trains.** RE4 600–900 and RB7 600–1000, each 12,000 cm long and each giving "", are clear, and neither is cautious. A tool that passes a blank cell as "" loses the cautious entry of trains that arrive together, with no warning. Should an empty name mean no name?
3. **A train in portions is cautious if a different train is there,** though the ticket gives no exception. This is the open question in NOTES.md. Give P 0–700 of 4,000 cm, and the portions A 600–900 and B 600–1000 of 12,000 cm each. Both start at 510. Add Q 100–540 of 20,000 cm, and that's a conflict from 510 until 540, which the ticket's words would pass. SPEC.md asks for the caution, so this review would keep it.
4. **The cost of many trains on one track at once is higher with ends than README.md's figures.** 5,000 that don't fit and block each other took 2.9 GB, against 1 GB without ends. 40,000 that fit took up to 15 s. Even 40,000 portions that all depart together took 8 s on a dead end, against 0.03 s without ends. A tool would only get there by a mistake, such as giving every train a far-off departure.

These two were accepted earlier, and still hold:
- A train that's on two tracks at once passes, and so does a repeated row if both fit. If that row gives a `portion_of`, the two now count as portions, so neither is even marked as cautious.
- A train on its approach makes no other cautious. With A 100–900, B 110–800 and C 40–60, each 8,000 cm long on a track that gives no ends, B holds the track from 20, and C enters at 40 without caution.
