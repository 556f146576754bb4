# Notes

## Open questions
1. **Do two trains that arrive in the same second both enter cautiously?** Here they do. The timetable doesn't say which is second, and this way the verdict can't depend on the order of its rows.
2. **Can one train's cautious approach make another train cautious?** Here it can't. A track is "occupied" at an arrival if the timetable has another train standing on it then. So the first train stays as planned, even if the second one's approach begins before the first arrives. The two still have to fit from the moment that both hold the track.
3. **Is "the gap between each pair" between neighbours?** Here it is, so three trains need two gaps. SPEC.md doesn't say where the gap comes from, so each track has its own.
4. **May a train arrive in the second that another departs?** Here it may, and that's neither an overlap nor a cautious entry. A planner who wants a margin has to add it to the departure.

## Rules that must always hold
1. A timetable never passes if, at any instant, the trains on a track and the gaps between them need more than its usable length.
2. Without permissive entry, a timetable never passes with two trains on one track at once.
3. A train that enters an occupied track holds it from exactly the track's cautious-entry time before its arrival. Every other train holds it from its arrival.
4. A timetable that passes comes back whole: no occupation is lost, added, or changed apart from its start.
5. Every conflict is reported once, and every reported conflict is real, with the right trains, track and times.
6. Trains only share a track through the marked permissive check, and a build that forbids that check can't call it.

## Other rules
- Conflicts come in the order of the tracks, and then of time. A new one begins whenever a train starts or stops holding the track.
- A conflict lists its trains by their starts, and those that start together in the order given.
- Without permissive entry, two trains on one track are reported as an overlap, even if they're also too long.
- An entry is still marked as cautious on a track whose cautious-entry time is 0.
- Names are compared exactly, so "1a" and "1A" are different tracks.
- A train's name is only a label. Two occupations with the same one count as two trains, and a train that's on two tracks at once isn't reported.
- Trains that share a track may leave in any order. The package doesn't know which end each one uses.
- Bad tracks are reported before bad occupations.
- A record with several faults is refused for the first of them. For a track, the order is its length, gap, cautious-entry time and a repeated name. For an occupation, it's an unknown track, its length, its departure and too early an arrival.
