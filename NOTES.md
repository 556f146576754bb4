# Notes

## Open questions
None.

## Rules that must always hold
1. A timetable never passes if, at any instant, the trains on a track and the gaps between them need more than its usable length.
2. Without permissive entry, a timetable never passes with two trains on one track at once.
3. A train that enters an occupied track holds it from exactly the track's cautious-entry time before its arrival. Every other train holds it from its arrival. The portions of one train enter as one, so they don't make the track occupied for each other.
4. A timetable that passes comes back whole: no occupation is lost, added, or changed apart from its start.
5. Every conflict is reported once, and every reported conflict is real, with the right trains, track and times.
6. Trains only share a track through the marked permissive check, and a program that follows README.md's steps for forbidding it can't use it. That ban has to name every copy of the package, and promises nothing about one that it leaves out.
7. A timetable never passes if, on a track that says which ends are open, a train would have to go through another train or a closed end.
8. Every blocked departure is reported once by the permissive check, with just the trains that are in its way, and no other is reported as blocked.
9. The portions of one train always have the same start.
10. A timetable with no train in portions gets the answer that it would if no occupation named a train that it's a portion of. The names just come back with their occupations.
11. An empty `portion_of` gives the same starts and conflicts as none.
12. No different train ever stands between two portions of one train.

## Other rules
### Sharing a track
- Two trains that arrive in the same second both enter cautiously, unless they're portions of one train. That can refuse a timetable that would pass if they were a second apart.
- A track is occupied at an arrival if the timetable has another train standing on it then, so one train's cautious approach never makes another cautious. They still have to fit from the moment that both hold the track.
- An entry is still marked as cautious on a track whose cautious-entry time is 0.
- The gap is between neighbours, so three trains need two gaps. Each track has its own.
- A train may arrive in the second that another departs, even by the same end, and that's neither an overlap nor a cautious entry.
- A train's name is only a label. One that's on two tracks at once passes, and two occupations with the same `train` count as two trains.

### Trains in portions
- Two or more occupations are portions of one train if they give the same name as `portion_of`, and arrive on the same track, in the same second, by the same end. On a track that doesn't say which ends are open, the end doesn't matter. Any other occupation is a train by itself, even if it gives a name.
- Those names are compared exactly, and only with each other, never with a `train`. None is invalid. An empty one means no name, and comes back as given. Any other is a name, even one space.
- In the permissive check, a train in portions that has the track to itself as it arrives makes an ordinary entry: each portion starts at its arrival, and isn't marked as cautious.
- It enters cautiously if a different train stands there or arrives in that second, and all of its portions then start early together.
- Among the trains that arrive on a track in one second, a train in portions enters at the place of its first portion in the order given. Its portions enter one straight after another, in the order given. That only decides who's in whose way, and which is nearest. Every other tie still goes by the order given.
- In all else, each portion counts as a train. It needs its gap, can block or be blocked, and is listed in a conflict under its own `train`. The normal check reports portions as an overlap.

### Ends and blocked trains
- A track may say that its west end, its east end or both are open. On one that doesn't say, trains may leave in any order.
- On a track with one open end, an end that's left out means that end. It's still left out in the occupation that comes back.
- Trains enter in the order of their arrivals, and those that arrive in the same second in the order given, with a train in portions at the place of its first. Each is nearer to the end by which it enters than all that entered before it. They never pass each other, and they move up as needed.
- Another train is in a departing train's way if it's between that train and the end by which it leaves, began to hold the track before that departure, and departs later or in the same second by the other end. So a train on its cautious approach counts, and trains that depart in the same second by the same end leave together.
- When other trains are judged, a blocked train is taken to have left on time.
- Only the permissive check reports blocked trains, since sharing is already a conflict in the normal one.

### Conflicts
- Conflicts come in the order of the tracks, and then of the times at which they begin. On a tie, a conflict about length comes first, and then the blocked trains in the order given.
- A new conflict about overlap or length begins whenever a train starts or stops holding the track. It lists its trains by their starts, and those that start together in the order given.
- A blocked train's conflict names the end that it can't reach, and lists that train and then those in its way, nearest first. It runs from its departure until the latest of theirs, which may be the same second.
- Every conflict names all of its trains, even though the report then grows with the square of the number that are on one track at once.
- Without permissive entry, two trains on one track are reported as an overlap, even if they're also too long.

### Invalid input
- Names are compared exactly, so "1a" and "1A" are different tracks.
- Both checks accept the same input. So `check` also refuses an arrival too near the earliest 64-bit time for the track's cautious entry, though it never makes one.
- There are three faults about an occupation's ends: naming a closed one, leaving one out on a track that's open at both, and naming one on a track that doesn't say which are open. A fault doesn't say whether it's about the entry end or the leaving end.
- Bad tracks are reported before bad occupations.
- A record with several faults is refused for the first of them. For a track, the order is its length, gap, cautious-entry time and a repeated name. For an occupation, it's an unknown track, its length, its departure, too early an arrival, its entry end and its leaving end.
