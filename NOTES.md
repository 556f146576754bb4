# Notes

## Open questions
1. **Do two trains that arrive in the same second both enter cautiously?** Here they do. The timetable doesn't say which is second, and this way the verdict can't depend on the order of its rows. That can refuse a timetable that would pass if only one were cautious. Say that a 300 m track's 150 m train leaves just as two 100 m trains arrive. All three are counted during the approach, and are too long, but it's clear if one of the two arrives a second later. The alternative is to take the later row as the second train.
2. **Can one train's cautious approach make another train cautious?** Here it can't. A track is "occupied" at an arrival if the timetable has another train standing on it then. So the first train stays as planned, even if the second one's approach begins before the first arrives. The two still have to fit from the moment that both hold the track. The same goes for any other train that arrives during the approach. With 90 s of caution, and arrivals at 100 s and 110 s, the second train holds the track from 20 s, yet a third can call from 40 s to 60 s without caution. The alternative is to count an approach as occupying the track, which would make all three cautious.
3. **Is "the gap between each pair" between neighbours?** Here it is, so three trains need two gaps. SPEC.md doesn't say where the gap comes from, so each track has its own.
4. **May a train arrive in the second that another departs?** Here it may, and that's neither an overlap nor a cautious entry. A planner who wants a margin has to add it to the departure.
5. **Should a train that's boxed in be a conflict?** Here it isn't. Trains that share a track may leave in any order, so the middle one of three may leave first, and the timetable is clear. To report it, the package would have to be told which end each train uses.
6. **Should a train that's in two places at once be reported?** Here it isn't, since its name is only a label. One that's on two tracks at once passes. Two occupations with the same name count as two trains, so with permissive entry a row that's repeated by mistake passes if both fit, and is made cautious. The alternative is to refuse these, which would also refuse two portions that share a name.
7. **Does every conflict have to name all of its trains?** Here it does, so the report grows with the square of the number that are on one track at once. If a tool leaves out the departures, by giving them all a far-off time, 10,000 occupations of one track take 2 GB, and 50,000 would take about 50 GB. The alternative is one conflict for each unbroken stretch in which a track's rule is broken, which is small but doesn't say who meets whom.
8. **Should `check` accept the earliest 64-bit time as an arrival?** A tool might use it for a train that's there from the start. Here both checks refuse an arrival that leaves no room for the track's cautious-entry time, so that they accept the same input, although `check` never makes an entry cautious.

## Rules that must always hold
1. A timetable never passes if, at any instant, the trains on a track and the gaps between them need more than its usable length.
2. Without permissive entry, a timetable never passes with two trains on one track at once.
3. A train that enters an occupied track holds it from exactly the track's cautious-entry time before its arrival. Every other train holds it from its arrival.
4. A timetable that passes comes back whole: no occupation is lost, added, or changed apart from its start.
5. Every conflict is reported once, and every reported conflict is real, with the right trains, track and times.
6. Trains only share a track through the marked permissive check, and a build that forbids that check can't call it.

## Other rules
- Conflicts come in the order of the tracks, and then of time. A new one begins whenever a train starts or stops holding the track.
- A conflict lists its trains by their starts, and those that start together in the order given.
- Without permissive entry, two trains on one track are reported as an overlap, even if they're also too long.
- An entry is still marked as cautious on a track whose cautious-entry time is 0.
- Names are compared exactly, so "1a" and "1A" are different tracks.
- Bad tracks are reported before bad occupations.
- A record with several faults is refused for the first of them. For a track, the order is its length, gap, cautious-entry time and a repeated name. For an occupation, it's an unknown track, its length, its departure and too early an arrival.
