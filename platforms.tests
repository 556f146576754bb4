import ./tests/helpers { call, cautious, conflict, planned, track }

const north = Track { name: "north", usable_length: 30_000, gap: 500, cautious_entry: 60 }
const south = Track { name: "south", usable_length: 20_000, gap: 1_000, cautious_entry: 90 }

expect check([], []) == :clear([])
expect check([north], []) == :clear([])
expect check([north], [call("A", 0, 100, 100, south)]) fails :occupation(0, :unknown_track)

test "trains that follow each other or use different tracks come back unchanged, in order" {
  occupations = [
    call("A", 100, 200, 30_000, north),
    call("B", 50, 150, 20_000, south),
    call("C", 0, 100, 30_000, north),
  ]

  expect check([north, south], occupations) == :clear(occupations.map(planned))
}

test "without permissive entry, even trains that would fit can't share" {
  occupations = [call("A", 0, 300, 100, north), call("B", 200, 400, 100, north)]
  expect check([north], occupations)
    == :conflicts([conflict(:overlap, ["A", "B"], 200, 300, north)])
}

test "every track's conflicts are reported, in the order of the tracks" {
  occupations = [
    call("A", 0, 100, 20_001, south),
    call("B", 500, 700, 100, north),
    call("C", 600, 800, 100, north),
  ]

  expect check([north, south], occupations) == :conflicts([
    conflict(:overlap, ["B", "C"], 600, 700, north),
    conflict(:too_long(20_001), ["A"], 0, 100, south),
  ])
}

test "the order of the tracks is the one given, whatever their names and times" {
  west = Track { ..south, name: "west" }
  occupations = [
    call("A", 300, 400, 40_000, north),
    call("B", 0, 100, 40_000, west),
    call("C", 500, 600, 40_000, south),
    call("D", 700, 800, 40_000, west),
  ]

  expected = Verdict.conflicts([
    conflict(:too_long(40_000), ["C"], 500, 600, south),
    conflict(:too_long(40_000), ["B"], 0, 100, west),
    conflict(:too_long(40_000), ["D"], 700, 800, west),
    conflict(:too_long(40_000), ["A"], 300, 400, north),
  ])

  expect check([south, west, north], occupations) == expected
  expect check_permissive([south, west, north], occupations) == expected
}

test "trains that start together are listed in the order given, whatever their names" {
  occupations = [
    call("B", 10, 30, 200, north),
    call("C", 10, 40, 100, north),
    call("A", 10, 20, 300, north),
    call("D", 0, 20, 100, north),
  ]

  expect check([north], occupations) == :conflicts([
    conflict(:overlap, ["D", "B", "C", "A"], 10, 20, north),
    conflict(:overlap, ["B", "C"], 20, 30, north),
  ])
}

test "names that differ only in case are different tracks" {
  (lower, upper) = (Track { ..north, name: "1a" }, Track { ..north, name: "1A" })
  occupations = [call("A", 0, 100, 100, lower), call("B", 50, 100, 100, upper)]
  expect check([lower, upper], occupations) == :clear(occupations.map(planned))
  expect check_permissive([lower, upper], occupations) == :clear(occupations.map(planned))
}

test "a train's name is only a label" {
  on_two_tracks = [call("A", 0, 100, 100, north), call("A", 0, 100, 100, south)]
  expect check([north, south], on_two_tracks) == :clear(on_two_tracks.map(planned))

  // One "A" leaves as another arrives, so the second conflict is between other trains.
  occupations = [
    call("A", 0, 300, 100, north),
    call("A", 100, 200, 100, north),
    call("A", 200, 300, 100, north),
  ]

  expect check([north], occupations) == :conflicts([
    conflict(:overlap, ["A", "A"], 100, 200, north),
    conflict(:overlap, ["A", "A"], 200, 300, north),
  ])
}

test "an error names the first bad occupation, whatever is wrong with later ones" {
  good = call("A", 0, 100, 100, north)
  no_length = Occupation { ..good, length: 0 }
  unknown = call("B", 0, 100, 100, south)
  (occupations, expected) = each(
    ([good, good, no_length, unknown], InvalidInput.occupation(2, :length_not_positive)),
    ([good, good, unknown, no_length], InvalidInput.occupation(2, :unknown_track)),
    ([good, good, good, unknown], InvalidInput.occupation(3, :unknown_track)),
  )

  expect check([north], occupations) fails error and error == expected
  expect check_permissive([north], occupations) fails refusal and refusal == expected
}

test "an error names the first bad track, ahead of any occupation" {
  no_gap = Track { ..south, name: "west", gap: -1 }
  occupations = [call("A", 0, 100, 0, north)]
  (tracks, expected) = each(
    ([north, south, north, no_gap], InvalidInput.track(2, :repeated_name)),
    ([north, south, no_gap, north], InvalidInput.track(2, :negative_gap)),
  )

  expect check(tracks, occupations) fails error and error == expected
  expect check_permissive(tracks, occupations) fails refusal and refusal == expected
}

expect check_permissive([], []) == :clear([])
expect check_permissive([north, north], []) fails :track(1, :repeated_name)

test "a short train couples behind another, if both fit with the gap" {
  front = call("A", 0, 600, 20_000, north)
  rear = call("B", 300, 600, 9_500, north)
  expect check_permissive([north], [front, rear]) == :clear([planned(front), cautious(rear, 240)])
  expect check_permissive([north], [front, Occupation { ..rear, length: 9_501 }])
    == :conflicts([conflict(:too_long(30_001), ["A", "B"], 240, 600, north)])
}

test "a cautious approach needs room while an earlier train is still there" {
  standing = call("A", 0, 900, 10_000, north)
  relief = call("C", 500, 800, 10_000, north)
  expect check_permissive([north], [standing, call("B", 100, 440, 10_000, north), relief])
    is :clear(_)
  expect check_permissive([north], [standing, call("B", 100, 441, 10_000, north), relief])
    == :conflicts([conflict(:too_long(31_000), ["A", "B", "C"], 440, 441, north)])
}

test "an approach can meet a train that leaves before the front train arrives" {
  occupations = [
    call("A", 0, 100, 25_000, north),
    call("B", 100, 300, 10_000, north),
    call("C", 110, 300, 10_000, north),
  ]

  expect check_permissive([north], occupations)
    == :conflicts([conflict(:too_long(35_500), ["A", "C"], 50, 100, north)])
}

test "a cautious entry may start at the first of all times, and no earlier" {
  first = Int.min_value()
  train = call("A", first + 60, Int.max_value(), 100, north)
  expect check_permissive([north], [train, train])
    == :clear([cautious(train, first), cautious(train, first)])

  expect check_permissive(
    [north],
    [train, Occupation { ..train, arrival: first + 59 }],
  ) fails :occupation(1, :arrival_out_of_range)
}

test "the normal check also refuses an arrival that's too early for a cautious entry" {
  first = Int.min_value()
  expect check([track], [call("A", first + 89, 0)]) fails :occupation(0, :arrival_out_of_range)

  train = call("A", first + 90, 0)
  expect check([track], [train]) == :clear([planned(train)])
}

test "an entry is marked as cautious even if that takes no time" {
  (a, b) = (call("A", 0, 900), call("B", 300, 600))
  expect check_permissive([Track { ..track, cautious_entry: 0 }], [a, b])
    == :clear([planned(a), cautious(b, 300)])
}

test "a train that's too long by itself gets a new conflict when another joins it" {
  occupations = [call("A", 0, 600, 31_000), call("B", 300, 900)]
  expect check([track], occupations) == :conflicts([
    conflict(:too_long(31_000), ["A"], 0, 300),
    conflict(:overlap, ["A", "B"], 300, 600),
  ])

  expect check_permissive([track], occupations) == :conflicts([
    conflict(:too_long(31_000), ["A"], 0, 210),
    conflict(:too_long(39_500), ["A", "B"], 210, 600),
  ])
}

test "a train on its approach makes no other cautious, but both have to fit" {
  (a, b, c) = (call("A", 100, 900), call("B", 110, 800), call("C", 40, 60))
  expect check_permissive([track], [a, b, c]) == :clear([planned(a), cautious(b, 20), planned(c)])
  expect check_permissive([track], [a, b, Occupation { ..c, length: 22_000 }])
    == :conflicts([conflict(:too_long(30_500), ["B", "C"], 40, 60)])
}
