// Tracks that say which of their ends are open.

import platforms {
  Conflict, End, InvalidInput, Occupation, OccupationFault, OpenEnds, Track, Verdict,
}

fn open_at(open_ends: OpenEnds?) -> List<Track> {
  [Track { name: "1", usable_length: 30_000, gap: 500, cautious_entry: 90, open_ends }]
}

fn call(
  train: Str,
  arrival: Int,
  departure: Int,
  enters_by: End? = none,
  leaves_by: End? = none,
) -> Occupation {
  Occupation { train, track: "1", length: 8_000, arrival, departure, enters_by, leaves_by }
}

test "both checks refuse a closed end, a missing end and an end that the track doesn't have" {
  (tracks, train, fault) = each(
    (open_at(:west), call("A", 0, 400, leaves_by: :east), OccupationFault.closed_end),
    (open_at(:both), call("A", 0, 400, enters_by: :west), OccupationFault.missing_end),
    (open_at(none), call("A", 0, 400, enters_by: :west), OccupationFault.unexpected_end),
  )

  expected = InvalidInput.occupation(0, fault)
  expect platforms.check(tracks, [train]) fails error and error == expected
  expect platforms.check_permissive(tracks, [train]) fails refusal and refusal == expected
}

fn blocked(end: End, take trains: List<Text>, from: Int, until: Int) -> Conflict {
  Conflict { track: "1", trains, from, until, breach: :blocked(end) }
}

fn permissive(open_ends: OpenEnds?, occupations: [Occupation]) -> Verdict {
  platforms.check_permissive(open_at(open_ends), occupations)
}

// Returns the starts in a timetable that's clear, with its occupations just as they were given.
fn starts(open_ends: OpenEnds?, occupations: [Occupation]) -> List<Int>? {
  :clear(stays) = permissive(open_ends, occupations) else return none
  expect stays.map(stay => stay.occupation) == occupations
  stays.map(stay => stay.start)
}

test "on a dead end, a train that comes in second and leaves last shuts the first one in" {
  (a, b) = (call("A", 0, 400), call("B", 100, 900))
  expect permissive(:west, [a, b]) == :conflicts([blocked(:west, ["A", "B"], 400, 900)])
  expect starts(:west, [call("A", 0, 900), b]) == [0, 10]
  expect starts(none, [a, b]) == [0, 10]
}

test "the normal check only reports the overlap" {
  expect platforms.check(open_at(:west), [call("A", 0, 400), call("B", 100, 900)]) == :conflicts([
    Conflict { track: "1", trains: ["A", "B"], from: 100, until: 400, breach: :overlap },
  ])
}

test "on a through track, a train is blocked by one that enters ahead of it, and not behind it" {
  a = call("A", 0, 400, :west, :east)
  expect starts(:both, [a, call("B", 100, 900, :west, :east)]) == [0, 10]
  expect permissive(:both, [a, call("B", 100, 900, :east, :east)])
    == :conflicts([blocked(:east, ["A", "B"], 400, 900)])
}

test "trains that depart towards each other in the same second block each other" {
  expect permissive(:both, [call("A", 0, 600, :west, :east), call("B", 200, 600, :east, :west)])
    == :conflicts([blocked(:east, ["A", "B"], 600, 600), blocked(:west, ["B", "A"], 600, 600)])
}

test "a train may enter by an end in the second that another leaves by it, but no sooner" {
  (a, b) = (call("A", 0, 600, :west, :east), call("B", 600, 900, :east, :west))
  expect permissive(:both, [a, b]) is :clear(stays)
    and stays.map(stay => (stay.start, stay.is_cautious)) == [(0, false), (600, false)]
  expect permissive(:both, [Occupation { ..a, departure: 601 }, b])
    == :conflicts([blocked(:east, ["A", "B"], 601, 900)])
}

test "a train is blocked until the last of those in its way departs" {
  expect permissive(:east, [call("A", 0, 500), call("B", 100, 900), call("C", 200, 700)])
    == :conflicts([blocked(:east, ["A", "B", "C"], 500, 900)])
}

test "a train on its cautious approach is in the way" {
  (a, b) = (call("A", 0, 2_000), call("B", 200, 600))
  expect permissive(:west, [a, b, call("C", each(650, 689), 1_000)])
    == :conflicts([blocked(:west, ["B", "C"], 600, 1_000)])
  expect starts(:west, [a, b, call("C", 690, 1_000)]) == [0, 110, 600]
}

test "trains enter by their arrivals, and those that arrive together in the order given" {
  (a, b) = (call("A", 0, 900), call("B", 0, 400))
  expect starts(:west, [a, b]) == [-90, -90]
  expect permissive(:west, [b, a]) == :conflicts([blocked(:west, ["B", "A"], 400, 900)])
  expect starts(:west, [call("A", 100, 900), call("B", 110, 400)]) == [100, 20]
}

test "trains can be both too long and blocked" {
  occupations =
    [call("A", 0, 400), call("B", 100, 900)].map(train => Occupation { ..train, length: 20_000 })

  expect permissive(:west, occupations) == :conflicts([
    Conflict { track: "1", trains: ["A", "B"], from: 10, until: 400, breach: :too_long(40_500) },
    blocked(:west, ["A", "B"], 400, 900),
  ])
}

test "conflicts come by the times at which they begin, with one about length first on a tie" {
  occupations = [
    Occupation { ..call("C", 2_000, 2_100), length: 30_001 },
    Occupation { ..call("B", 100, 900), length: 30_001 },
    call("A", 0, 400),
  ]

  expect permissive(:west, occupations) == :conflicts([
    Conflict { track: "1", trains: ["A", "B"], from: 10, until: 400, breach: :too_long(38_501) },
    Conflict { track: "1", trains: ["B"], from: 400, until: 900, breach: :too_long(30_001) },
    blocked(:west, ["A", "B"], 400, 900),
    Conflict { track: "1", trains: ["C"], from: 2_000, until: 2_100, breach: :too_long(30_001) },
  ])
}
