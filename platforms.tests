const north = Track { name: "north", usable_length: 30_000, gap: 500, cautious_entry: 60 }
const south = Track { name: "south", usable_length: 20_000, gap: 1_000, cautious_entry: 90 }

fn on(track: Track, train: Str, length: Int, arrival: Int, departure: Int) -> Occupation {
  Occupation { train, track: track.name, length, arrival, departure }
}

fn planned(occupation: Occupation) -> Stay {
  Stay { occupation, start: occupation.arrival, is_cautious: false }
}

fn conflict(
  track: Track,
  take trains: List<Text>,
  from: Int,
  until: Int,
  breach: Breach,
) -> Conflict {
  Conflict { track: track.name, trains, from, until, breach }
}

expect check([], []) == :clear([])
expect check([north], []) == :clear([])
expect check([north], [on(south, "A", 100, 0, 100)]) fails :occupation(0, :unknown_track)

test "trains that follow each other or use different tracks come back unchanged, in order" {
  occupations = [
    on(north, "A", 30_000, 100, 200),
    on(south, "B", 20_000, 50, 150),
    on(north, "C", 30_000, 0, 100),
  ]

  expect check([north, south], occupations) == :clear(occupations.map(planned))
}

test "without permissive entry, even trains that would fit can't share" {
  occupations = [on(north, "A", 100, 0, 300), on(north, "B", 100, 200, 400)]
  expect check([north], occupations)
    == :conflicts([conflict(north, ["A", "B"], 200, 300, :overlap)])
}

test "every track's conflicts are reported, in the order of the tracks" {
  occupations = [
    on(south, "A", 20_001, 0, 100),
    on(north, "B", 100, 500, 700),
    on(north, "C", 100, 600, 800),
  ]

  expect check([north, south], occupations) == :conflicts([
    conflict(north, ["B", "C"], 600, 700, :overlap),
    conflict(south, ["A"], 0, 100, :too_long(20_001)),
  ])
}
