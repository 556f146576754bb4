# Notes

## Open questions
1. **Should a fault about an end say whether it's the entry end or the leaving end?** Here it doesn't, since the owner asked for three faults. The entry end is tested first, but nobody can see that, because each kind of track allows just one of the three. The alternative is six faults, three for each end.

## Rules that must always hold
1. A timetable never passes if, at any instant, the trains on a track and the gaps between them need more than its usable length.
2. Without permissive entry, a timetable never passes with two trains on one track at once.
3. A train that enters an occupied track holds it from exactly the track's cautious-entry time before its arrival. Every other train holds it from its arrival.
4. A timetable that passes comes back whole: no occupation is lost, added, or changed apart from its start.
5. Every conflict is reported once, and every reported conflict is real, with the right trains, track and times.
6. Trains only share a track through the marked permissive check, and a build that forbids that check can't call it.
7. A timetable never passes if, on a track that says which ends are open, a train would have to go through another train or a closed end.
8. Every blocked departure is reported once by the permissive check, with just the trains that are in its way, and no other is reported as blocked.

## Other rules
### Sharing a track
- Two trains that arrive in the same second both enter cautiously. That can refuse a timetable that would pass if they were a second apart.
- A track is occupied at an arrival if the timetable has another train standing on it then, so one train's cautious approach never makes another cautious. They still have to fit from the moment that both hold the track.
- An entry is still marked as cautious on a track whose cautious-entry time is 0.
- The gap is between neighbours, so three trains need two gaps. Each track has its own.
- A train may arrive in the second that another departs, and that's neither an overlap nor a cautious entry.
- A train's name is only a label. One that's on two tracks at once passes, and two occupations with the same name count as two trains.

### Ends and blocked trains
- A track may say that its west end, its east end or both are open. On one that doesn't say, trains may leave in any order.
- On a track with one open end, an end that's left out means that end. It's still left out in the occupation that comes back.
- Trains enter in the order of their arrivals, and those that arrive in the same second in the order given. Each is nearer to the end by which it enters than all that entered before it. They never pass each other, and they move up as needed.
- Another train is in a departing train's way if it's between that train and the end by which it leaves, began to hold the track before that departure, and departs later or in the same second by the other end. So a train on its cautious approach counts, and trains that depart in the same second by the same end leave together.
- When other trains are judged, a blocked train is taken to have left on time.
- Only the permissive check reports blocked trains, since sharing is already a conflict in the normal one.

### Conflicts
- Conflicts come in the order of the tracks, and then of the times at which they begin. On a tie, a conflict about length comes first, and then the blocked trains in the order given.
- A new conflict about overlap or length begins whenever a train starts or stops holding the track. It lists its trains by their starts, and those that start together in the order given.
- A blocked train's conflict names the end that it can't reach, and lists that train and then those in its way, nearest first. It runs from its departure until the latest of theirs, which may be the same second.
- Every conflict names all of its trains, even though the report then grows with the square of the number that are on one track at once.
- Without permissive entry, two trains on one track are reported as an overlap, even if they're also too long.

### Invalid input
- Names are compared exactly, so "1a" and "1A" are different tracks.
- Both checks accept the same input. So `check` also refuses an arrival too near the earliest 64-bit time for the track's cautious entry, though it never makes one.
- There are three faults about an occupation's ends: naming a closed one, leaving one out on a track that's open at both, and naming one on a track that doesn't say which are open.
- Bad tracks are reported before bad occupations.
- A record with several faults is refused for the first of them. For a track, the order is its length, gap, cautious-entry time and a repeated name. For an occupation, it's an unknown track, its length, its departure, too early an arrival, its entry end and its leaving end.
