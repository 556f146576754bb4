const north = Track { name: "north", usable_length: 30_000, gap: 500, cautious_entry: 60 }
const south = Track { name: "south", usable_length: 20_000, gap: 1_000, cautious_entry: 90 }

fn on(track: Track, train: Str, length: Int, arrival: Int, departure: Int) -> Occupation {
  Occupation { train, track: track.name, length, arrival, departure }
}

fn planned(occupation: Occupation) -> Stay {
  Stay { occupation, start: occupation.arrival, is_cautious: false }
}

fn conflict(
  track: Track,
  take trains: List<Text>,
  from: Int,
  until: Int,
  breach: Breach,
) -> Conflict {
  Conflict { track: track.name, trains, from, until, breach }
}

expect check([], []) == :clear([])
expect check([north], []) == :clear([])
expect check([north], [on(south, "A", 100, 0, 100)]) fails :occupation(0, :unknown_track)

test "trains that follow each other or use different tracks come back unchanged, in order" {
  occupations = [
    on(north, "A", 30_000, 100, 200),
    on(south, "B", 20_000, 50, 150),
    on(north, "C", 30_000, 0, 100),
  ]

  expect check([north, south], occupations) == :clear(occupations.map(planned))
}

test "without permissive entry, even trains that would fit can't share" {
  occupations = [on(north, "A", 100, 0, 300), on(north, "B", 100, 200, 400)]
  expect check([north], occupations)
    == :conflicts([conflict(north, ["A", "B"], 200, 300, :overlap)])
}

test "every track's conflicts are reported, in the order of the tracks" {
  occupations = [
    on(south, "A", 20_001, 0, 100),
    on(north, "B", 100, 500, 700),
    on(north, "C", 100, 600, 800),
  ]

  expect check([north, south], occupations) == :conflicts([
    conflict(north, ["B", "C"], 600, 700, :overlap),
    conflict(south, ["A"], 0, 100, :too_long(20_001)),
  ])
}

fn cautious(occupation: Occupation, start: Int) -> Stay {
  Stay { occupation, start, is_cautious: true }
}

expect check_permissive([], []) == :clear([])
expect check_permissive([north, north], []) fails :track(1, :repeated_name)

test "a short train couples behind another, if both fit with the gap" {
  front = on(north, "A", 20_000, 0, 600)
  rear = on(north, "B", 9_500, 300, 600)
  expect check_permissive([north], [front, rear]) == :clear([planned(front), cautious(rear, 240)])
  expect check_permissive([north], [front, Occupation { ..rear, length: 9_501 }])
    == :conflicts([conflict(north, ["A", "B"], 240, 600, :too_long(30_001))])
}

test "a cautious approach needs room while an earlier train is still there" {
  standing = on(north, "A", 10_000, 0, 900)
  relief = on(north, "C", 10_000, 500, 800)
  expect check_permissive([north], [standing, on(north, "B", 10_000, 100, 440), relief])
    is :clear(_)
  expect check_permissive([north], [standing, on(north, "B", 10_000, 100, 441), relief])
    == :conflicts([conflict(north, ["A", "B", "C"], 440, 441, :too_long(31_000))])
}

test "an approach can meet a train that leaves before the front train arrives" {
  occupations = [
    on(north, "A", 25_000, 0, 100),
    on(north, "B", 10_000, 100, 300),
    on(north, "C", 10_000, 110, 300),
  ]

  expect check_permissive([north], occupations)
    == :conflicts([conflict(north, ["A", "C"], 50, 100, :too_long(35_500))])
}

test "a cautious entry may start at the first of all times, and no earlier" {
  first = Int.min_value()
  train = on(north, "A", 100, first + 60, Int.max_value())
  expect check_permissive([north], [train, train])
    == :clear([cautious(train, first), cautious(train, first)])

  expect check_permissive(
    [north],
    [train, Occupation { ..train, arrival: first + 59 }],
  ) fails :occupation(1, :arrival_out_of_range)
}
