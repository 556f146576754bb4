# Notes

## Open questions
None.

## Rules that must always hold
1. A timetable never passes if, at any instant, the trains on a track and the gaps between them need more than its usable length.
2. Without permissive entry, a timetable never passes with two trains on one track at once.
3. A train that enters an occupied track holds it from exactly the track's cautious-entry time before its arrival. Every other train holds it from its arrival.
4. A timetable that passes comes back whole: no occupation is lost, added, or changed apart from its start.
5. Every conflict is reported once, and every reported conflict is real, with the right trains, track and times. In the permissive check, that includes each blocked departure, with just the trains that are in its way.
6. Trains only share a track through the marked permissive check, and a program that follows README.md's steps for forbidding it can't use it. That ban has to name every copy of the package, and promises nothing about one that it leaves out.
7. A timetable never passes if, on a track that says which ends are open, a train would have to go through another train or a closed end.
8. The portions of one train enter as one. They don't make the track occupied for each other, they always have the same start, and no different train ever stands between two of them.
9. A `portion_of` that joins nothing changes nothing. An empty one gives the same starts and conflicts as none, and so do all the names in a timetable with no train in portions.

## Other rules
These are the ones that neither SPEC.md nor README.md gives.

### Names
- Track names are compared exactly, so "1a" and "1A" are different tracks.
- A train's name is only a label. Two occupations with the same `train` count as two trains, and a `portion_of` is never compared with a `train`.

### Sharing a track
- An entry is marked as cautious even on a track whose cautious-entry time is 0.
- Without permissive entry, two trains on one track are reported as an overlap, even if they're also too long.

### Blocked trains
- Trains enter in the order of their arrivals, even if a later one's cautious approach starts first. Each is nearer to the end by which it enters than all that entered before it, and they move up as needed. The order of entry only decides who's in whose way, and which is nearest.
- Another train is in a departing train's way if it's between that train and the end by which it leaves, began to hold the track before that departure, and departs later or in the same second by the other end. So trains that depart in the same second by the same end leave together.
- When other trains are judged, a blocked train is taken to have left on time.

### Invalid input
- Both checks accept the same input. So `check` also refuses an arrival too near the earliest 64-bit time for the track's cautious entry, though it never makes one.
- A fault about an occupation's ends doesn't say whether it's about the entry end or the leaving end.
- A record with several faults is refused for the first of them. For a track, the order is its length, gap, cautious-entry time and a repeated name. For an occupation, it's an unknown track, its length, its departure, too early an arrival, its entry end and its leaving end.
