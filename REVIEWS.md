# Reviews

## 2027-01-07, after trains in portions
**No bug was found.**

### What was tried
All of it ran through a separate program that added the package as a user would.
- 100,000 random timetables of up to 600 occupations went through both checks, and were compared with a model written for this review. Every verdict and message agreed. They had many ties, repeated rows, portions, each kind of end, invalid records, the 64-bit limits, and names that are empty, hold a NUL or differ only in case, spacing or Unicode form.
- The ticket's cases give the permissive answers that it asks for, and README.md's three examples print what it says.
- A million occupations in portions, shuffled or in order, on 1 to 250,000 tracks, with ends or without, took at most 3 s a check and under 1 GB.
- With `check_permissive` banned, a program didn't build if it reached that check through an imported name, a closure, a stored function, a constant, a `where` or a type's `text`. In a copy of the package, a new public method that reached the permissive rule didn't compile.

### For the owner to decide
Each of these follows NOTES.md, but could hurt a user. The track is 30,000 cm long, with a gap of 500 cm and a cautious entry of 90 s, and the check is the permissive one. "A 600–900" gives the arrival and the departure.

1. **A different train can stand between two portions of one train.** On a track that's open west only, give A 600–1200, X 600–1100 and B 600–1000, in that order and each 8,000 cm long, with A and B portions of "IC5". It's clear, since they enter in the order given. But if IC5 comes in as one, it can't be run: X shuts B in if it enters after IC5, and is shut in by A if it enters before. Should portions enter next to each other?
2. **An empty `portion_of` joins unrelated trains.** RE4 600–900 and RB7 600–1000, each 12,000 cm long and each giving "", are clear, and neither is cautious. A tool that passes a blank cell as "" loses the cautious entry of trains that arrive together, with no warning. Should an empty name mean no name?
3. **A train in portions is cautious if a different train is there,** though the ticket gives no exception. This is the open question in NOTES.md. Give P 0–700 of 4,000 cm, and the portions A 600–900 and B 600–1000 of 12,000 cm each. Both start at 510. Add Q 100–540 of 20,000 cm, and that's a conflict from 510 until 540, which the ticket's words would pass. SPEC.md asks for the caution, so this review would keep it.
4. **The cost of many trains on one track at once is higher with ends than README.md's figures.** 5,000 that don't fit and block each other took 2.9 GB, against 1 GB without ends. 40,000 that fit took up to 15 s. Even 40,000 portions that all depart together took 8 s on a dead end, against 0.03 s without ends. A tool would only get there by a mistake, such as giving every train a far-off departure.

These two were accepted earlier, and still hold:
- A train that's on two tracks at once passes, and so does a repeated row if both fit. If that row gives a `portion_of`, the two now count as portions, so neither is even marked as cautious.
- A train on its approach makes no other cautious. With A 100–900, B 110–800 and C 40–60, each 8,000 cm long on a track that gives no ends, B holds the track from 20, and C enters at 40 without caution.
