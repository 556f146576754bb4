const north = Track { name: "north", usable_length: 30_000, gap: 500, cautious_entry: 60 }
const south = Track { name: "south", usable_length: 20_000, gap: 1_000, cautious_entry: 90 }

fn on(track: Track, train: Str, length: Int, arrival: Int, departure: Int) -> Occupation {
  Occupation { train, track: track.name, length, arrival, departure }
}

fn planned(occupation: Occupation) -> Stay {
  Stay { occupation, start: occupation.arrival, is_cautious: false }
}

fn conflict(
  track: Track,
  take trains: List<Text>,
  from: Int,
  until: Int,
  breach: Breach,
) -> Conflict {
  Conflict { track: track.name, trains, from, until, breach }
}

expect check([], []) == :clear([])
expect check([north], []) == :clear([])
expect check([north], [on(south, "A", 100, 0, 100)]) fails :occupation(0, :unknown_track)

test "trains that follow each other or use different tracks come back unchanged, in order" {
  occupations = [
    on(north, "A", 30_000, 100, 200),
    on(south, "B", 20_000, 50, 150),
    on(north, "C", 30_000, 0, 100),
  ]

  expect check([north, south], occupations) == :clear(occupations.map(planned))
}

test "without permissive entry, even trains that would fit can't share" {
  occupations = [on(north, "A", 100, 0, 300), on(north, "B", 100, 200, 400)]
  expect check([north], occupations)
    == :conflicts([conflict(north, ["A", "B"], 200, 300, :overlap)])
}

test "every track's conflicts are reported, in the order of the tracks" {
  occupations = [
    on(south, "A", 20_001, 0, 100),
    on(north, "B", 100, 500, 700),
    on(north, "C", 100, 600, 800),
  ]

  expect check([north, south], occupations) == :conflicts([
    conflict(north, ["B", "C"], 600, 700, :overlap),
    conflict(south, ["A"], 0, 100, :too_long(20_001)),
  ])
}

test "the order of the tracks is the one given, whatever their names and times" {
  west = Track { ..south, name: "west" }
  occupations = [
    on(north, "A", 40_000, 300, 400),
    on(west, "B", 40_000, 0, 100),
    on(south, "C", 40_000, 500, 600),
    on(west, "D", 40_000, 700, 800),
  ]

  expected = Verdict.conflicts([
    conflict(south, ["C"], 500, 600, :too_long(40_000)),
    conflict(west, ["B"], 0, 100, :too_long(40_000)),
    conflict(west, ["D"], 700, 800, :too_long(40_000)),
    conflict(north, ["A"], 300, 400, :too_long(40_000)),
  ])

  expect check([south, west, north], occupations) == expected
  expect check_permissive([south, west, north], occupations) == expected
}

test "trains that start together are listed in the order given, whatever their names" {
  occupations = [
    on(north, "B", 200, 10, 30),
    on(north, "C", 100, 10, 40),
    on(north, "A", 300, 10, 20),
    on(north, "D", 100, 0, 20),
  ]

  expect check([north], occupations) == :conflicts([
    conflict(north, ["D", "B", "C", "A"], 10, 20, :overlap),
    conflict(north, ["B", "C"], 20, 30, :overlap),
  ])
}

test "names that differ only in case are different tracks" {
  (lower, upper) = (Track { ..north, name: "1a" }, Track { ..north, name: "1A" })
  occupations = [on(lower, "A", 100, 0, 100), on(upper, "B", 100, 50, 100)]
  expect check([lower, upper], occupations) == :clear(occupations.map(planned))
  expect check_permissive([lower, upper], occupations) == :clear(occupations.map(planned))
}

test "a train's name is only a label" {
  on_two_tracks = [on(north, "A", 100, 0, 100), on(south, "A", 100, 0, 100)]
  expect check([north, south], on_two_tracks) == :clear(on_two_tracks.map(planned))

  // One "A" leaves as another arrives, so the second conflict is between other trains.
  occupations = [
    on(north, "A", 100, 0, 300),
    on(north, "A", 100, 100, 200),
    on(north, "A", 100, 200, 300),
  ]

  expect check([north], occupations) == :conflicts([
    conflict(north, ["A", "A"], 100, 200, :overlap),
    conflict(north, ["A", "A"], 200, 300, :overlap),
  ])
}

test "an error names the first bad occupation, whatever is wrong with later ones" {
  good = on(north, "A", 100, 0, 100)
  no_length = Occupation { ..good, length: 0 }
  unknown = on(south, "B", 100, 0, 100)
  (occupations, expected) = each(
    ([good, good, no_length, unknown], InvalidInput.occupation(2, :length_not_positive)),
    ([good, good, unknown, no_length], InvalidInput.occupation(2, :unknown_track)),
    ([good, good, good, unknown], InvalidInput.occupation(3, :unknown_track)),
  )

  expect check([north], occupations) fails error and error == expected
  expect check_permissive([north], occupations) fails refusal and refusal == expected
}

test "an error names the first bad track, ahead of any occupation" {
  no_gap = Track { ..south, name: "west", gap: -1 }
  occupations = [on(north, "A", 0, 0, 100)]
  (tracks, expected) = each(
    ([north, south, north, no_gap], InvalidInput.track(2, :repeated_name)),
    ([north, south, no_gap, north], InvalidInput.track(2, :negative_gap)),
  )

  expect check(tracks, occupations) fails error and error == expected
  expect check_permissive(tracks, occupations) fails refusal and refusal == expected
}

fn cautious(occupation: Occupation, start: Int) -> Stay {
  Stay { occupation, start, is_cautious: true }
}

expect check_permissive([], []) == :clear([])
expect check_permissive([north, north], []) fails :track(1, :repeated_name)

test "a short train couples behind another, if both fit with the gap" {
  front = on(north, "A", 20_000, 0, 600)
  rear = on(north, "B", 9_500, 300, 600)
  expect check_permissive([north], [front, rear]) == :clear([planned(front), cautious(rear, 240)])
  expect check_permissive([north], [front, Occupation { ..rear, length: 9_501 }])
    == :conflicts([conflict(north, ["A", "B"], 240, 600, :too_long(30_001))])
}

test "a cautious approach needs room while an earlier train is still there" {
  standing = on(north, "A", 10_000, 0, 900)
  relief = on(north, "C", 10_000, 500, 800)
  expect check_permissive([north], [standing, on(north, "B", 10_000, 100, 440), relief])
    is :clear(_)
  expect check_permissive([north], [standing, on(north, "B", 10_000, 100, 441), relief])
    == :conflicts([conflict(north, ["A", "B", "C"], 440, 441, :too_long(31_000))])
}

test "an approach can meet a train that leaves before the front train arrives" {
  occupations = [
    on(north, "A", 25_000, 0, 100),
    on(north, "B", 10_000, 100, 300),
    on(north, "C", 10_000, 110, 300),
  ]

  expect check_permissive([north], occupations)
    == :conflicts([conflict(north, ["A", "C"], 50, 100, :too_long(35_500))])
}

test "a cautious entry may start at the first of all times, and no earlier" {
  first = Int.min_value()
  train = on(north, "A", 100, first + 60, Int.max_value())
  expect check_permissive([north], [train, train])
    == :clear([cautious(train, first), cautious(train, first)])

  expect check_permissive(
    [north],
    [train, Occupation { ..train, arrival: first + 59 }],
  ) fails :occupation(1, :arrival_out_of_range)
}
