// Tracks that say which of their ends are open.

import platforms { InvalidInput, Occupation, OccupationFault, Track }
import ./helpers { call, conflict, open_at, permissive, starts, through }

test "both checks refuse a closed end, a missing end and an end that the track doesn't have" {
  (track, train, fault) = each(
    (open_at(:west), through(call("A", 0, 400), none, :east), OccupationFault.closed_end),
    (open_at(:both), through(call("A", 0, 400), :west, none), OccupationFault.missing_end),
    (open_at(none), through(call("A", 0, 400), :west, none), OccupationFault.unexpected_end),
  )

  expected = InvalidInput.occupation(0, fault)
  expect platforms.check([track], [train]) fails error and error == expected
  expect platforms.check_permissive([track], [train]) fails refusal and refusal == expected
}

test "on a dead end, a train that comes in second and leaves last shuts the first one in" {
  (a, b) = (call("A", 0, 400), call("B", 100, 900))
  expect permissive([a, b], :west) == :conflicts([conflict(:blocked(:west), ["A", "B"], 400, 900)])
  expect starts([call("A", 0, 900), b], :west) == [0, 10]
  expect starts([a, b]) == [0, 10]
}

test "the normal check only reports the overlap" {
  expect platforms.check([open_at(:west)], [call("A", 0, 400), call("B", 100, 900)])
    == :conflicts([conflict(:overlap, ["A", "B"], 100, 400)])
}

test "on a through track, a train is blocked by one that enters ahead of it, and not behind it" {
  a = through(call("A", 0, 400), :west, :east)
  expect starts([a, through(call("B", 100, 900), :west, :east)], :both) == [0, 10]
  expect permissive([a, through(call("B", 100, 900), :east, :east)], :both)
    == :conflicts([conflict(:blocked(:east), ["A", "B"], 400, 900)])
}

test "trains that depart towards each other in the same second block each other" {
  (a, b) = (through(call("A", 0, 600), :west, :east), through(call("B", 200, 600), :east, :west))
  expect permissive([a, b], :both) == :conflicts([
    conflict(:blocked(:east), ["A", "B"], 600, 600),
    conflict(:blocked(:west), ["B", "A"], 600, 600),
  ])
}

test "a train may enter by an end in the second that another leaves by it, but no sooner" {
  (a, b) = (through(call("A", 0, 600), :west, :east), through(call("B", 600, 900), :east, :west))
  expect starts([a, b], :both) == [0, 600]
  expect permissive([Occupation { ..a, departure: 601 }, b], :both)
    == :conflicts([conflict(:blocked(:east), ["A", "B"], 601, 900)])
}

test "a train is blocked until the last of those in its way departs" {
  expect permissive([call("A", 0, 500), call("B", 100, 900), call("C", 200, 700)], :east)
    == :conflicts([conflict(:blocked(:east), ["A", "B", "C"], 500, 900)])
}

test "a train on its cautious approach is in the way" {
  (a, b) = (call("A", 0, 2_000), call("B", 200, 600))
  expect permissive([a, b, call("C", each(650, 689), 1_000)], :west)
    == :conflicts([conflict(:blocked(:west), ["B", "C"], 600, 1_000)])
  expect starts([a, b, call("C", 690, 1_000)], :west) == [0, 110, 600]
}

test "trains enter by their arrivals, and those that arrive together in the order given" {
  (a, b) = (call("A", 0, 900), call("B", 0, 400))
  expect starts([a, b], :west) == [-90, -90]
  expect permissive([b, a], :west) == :conflicts([conflict(:blocked(:west), ["B", "A"], 400, 900)])
  expect starts([call("A", 100, 900), call("B", 110, 400)], :west) == [100, 20]
}

test "trains can be both too long and blocked" {
  occupations = [call("A", 0, 400, 20_000), call("B", 100, 900, 20_000)]
  expect permissive(occupations, :west) == :conflicts([
    conflict(:too_long(40_500), ["A", "B"], 10, 400),
    conflict(:blocked(:west), ["A", "B"], 400, 900),
  ])
}

test "conflicts come by the times at which they begin, with one about length first on a tie" {
  occupations = [call("C", 2_000, 2_100, 30_001), call("B", 100, 900, 30_001), call("A", 0, 400)]
  expect permissive(occupations, :west) == :conflicts([
    conflict(:too_long(38_501), ["A", "B"], 10, 400),
    conflict(:too_long(30_001), ["B"], 400, 900),
    conflict(:blocked(:west), ["A", "B"], 400, 900),
    conflict(:too_long(30_001), ["C"], 2_000, 2_100),
  ])
}

test "blocked trains come in the order of their tracks, ahead of their times" {
  (one, two) = (open_at(:west), Track { ..open_at(:east), name: "2" })
  occupations = [
    call("A", 0, 400, on: one),
    call("B", 100, 900, on: one),
    call("C", 1_000, 1_400, on: two),
    call("D", 1_100, 1_900, on: two),
  ]

  expect platforms.check_permissive([two, one], occupations) == :conflicts([
    conflict(:blocked(:east), ["C", "D"], 1_400, 1_900, two),
    conflict(:blocked(:west), ["A", "B"], 400, 900, one),
  ])
}
