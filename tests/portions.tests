// Trains that arrive as one, and divide at the platform.

import platforms { Occupation, Track, Verdict }
import ./helpers { call, conflict, named, permissive, starts, through, track }

const a = call("A", 600, 900, 12_000, portion_of: "IC5")
const b = call("B", 600, 1_000, 12_000, portion_of: "IC5")

test "a train in portions makes an ordinary entry" {
  expect starts([a, b]) == [600, 600]
  expect starts(named(none, [a, b])) == [510, 510]
}

test "the normal check reports portions as an overlap" {
  expected = Verdict.conflicts([conflict(:overlap, ["A", "B"], 600, 900)])
  expect platforms.check([track], [a, b]) == expected
  expect platforms.check([track], named(none, [a, b])) == expected
}

test "a train in portions doesn't meet a long one that has left" {
  expect starts([call("P", 0, each(540, 600), 25_000), a, b]) == [0, 600, 600]
  expect permissive(named(none, [call("P", 0, 540, 25_000), a, b]))
    == :conflicts([conflict(:too_long(50_000), ["P", "A", "B"], 510, 540)])
}

test "each portion needs its gap" {
  expect permissive([a, b].map(portion => Occupation { ..portion, length: 15_000 }))
    == :conflicts([conflict(:too_long(30_500), ["A", "B"], 600, 900)])
}

test "a train may have three portions" {
  expect starts([a, b, call("C", 600, 1_200, 4_000, portion_of: "IC5")]) == [600, 600, 600]
}

test "a train that follows one in portions is cautious" {
  expect starts([a, b, call("C", 800, 1_200, 4_000)]) == [600, 600, 710]
}

test "portions arrive in the same second, and give exactly the same name" {
  expect starts([a, Occupation { ..b, arrival: 660 }]) == [600, 570]
  expect starts([a, Occupation { ..b, portion_of: "ic5" }]) == [510, 510]
}

test "portions enter in the order given, and can block each other" {
  expect permissive([a, b], :west)
    == :conflicts([conflict(:blocked(:west), ["A", "B"], 900, 1_000)])
  expect starts([b, a], :west) == [600, 600]
  expect starts([b, Occupation { ..a, enters_by: :west }], :west) == [600, 600]
}

test "portions enter by the same end" {
  expect starts([through(a, :west, :east), through(b, :west, :east)], :both) == [600, 600]
  expect starts([through(a, :west, :west), through(b, :east, :east)], :both) == [510, 510]
}

test "portions may leave by different ends" {
  expect starts([through(a, :west, :east), through(b, :west, :west)], :both) == [600, 600]
}

test "trains that give an empty name are separate, so their approach needs room" {
  expect permissive([call("P", 0, 540, 25_000)] + named("", [a, b]))
    == :conflicts([conflict(:too_long(50_000), ["P", "A", "B"], 510, 540)])
}

test "an empty name is no name, but one space is a name" {
  expect starts(named("", [a, b])) == [510, 510]
  expect starts(named(" ", [a, b])) == [600, 600]
}

test "a train's own name doesn't make it a portion" {
  expect starts([call("IC5", 600, 900, 12_000), b]) == [510, 510]
}

test "an occupation that's given twice is two trains, or two portions if it gives a name" {
  twice = [call("A", 600, 900), call("A", 600, 900)]
  expect starts(twice, :west) == [510, 510]
  expect starts(named("IC5", twice), :west) == [600, 600]
}

test "an occupation on another track is no portion, and can't stand in for one" {
  tracks = [track, Track { ..track, name: "2" }]
  occupations = [call("P", 0, 700, 4_000), a, Occupation { ..b, track: "2" }]
  expect platforms.check_permissive(tracks, occupations) is :clear(stays)
    and stays.map(stay => stay.start) == [0, 510, 600]
}

test "all of a train's portions are cautious if a different train stands on the track" {
  expect starts([call("P", 0, 601, 4_000, portion_of: each(none, "IC5")), a, b]) == [0, 510, 510]
}

test "all of a train's portions are cautious if a different train arrives in the same second" {
  c = call("C", 600, 1_200, 1_000, portion_of: each(none, "RE4"))
  expect starts([a, c, b]) == [510, 510, 510]
  expect starts([a, c, b, Occupation { ..c, train: "D" }]) == [510, 510, 510, 510]
}

test "the cautious approach of a train in portions needs room" {
  expect permissive([call("P", 0, 700, 4_000), call("Q", 100, 540, 20_000), a, b])
    == :conflicts([conflict(:too_long(49_500), ["P", "Q", "A", "B"], 510, 540)])
}

// Two portions that can leave a dead end in turn, and a train that arrives with them.
const inner = call("A", 600, 1_200, portion_of: "IC5")
const outer = call("B", 600, 1_000, portion_of: "IC5")
const x = call("X", 600, 1_100)

test "a train that's given between two portions enters after both" {
  expect permissive([inner, x, outer], :west)
    == :conflicts([conflict(:blocked(:west), ["B", "X"], 1_000, 1_100)])
  expect starts([inner, Occupation { ..x, departure: 900 }, outer], :west) == [510, 510, 510]
}

test "a train keeps its place between separate trains, and has none on a track without ends" {
  expect starts(named(none, [inner, x, outer]), :west) == [510, 510, 510]
  expect starts(named("", [inner, x, outer]), :west) == [510, 510, 510]
  expect starts([inner, x, outer]) == [510, 510, 510]
}

test "a train that's given before the first portion enters before both" {
  expect permissive([x, inner, outer], :west)
    == :conflicts([conflict(:blocked(:west), ["X", "A"], 1_100, 1_200)])
}

test "two trains in portions enter in the order of their first portions" {
  occupations = [
    call("A", 600, 1_200, 6_000, portion_of: "IC5"),
    call("C", 600, 1_000, 6_000, portion_of: "RE9"),
    call("B", 600, 1_100, 6_000, portion_of: "IC5"),
    call("D", 600, 900, 6_000, portion_of: "RE9"),
  ]

  expect starts(occupations, :west) == [510, 510, 510, 510]
}

test "portions that give one name and enter by different ends are two trains" {
  others = [
    through(call("A", 600, 1_200, 6_000), :west, :west),
    through(call("C", 600, 1_100, 6_000), :east, :east),
    through(call("B", 600, 1_000, 6_000), :west, :west),
  ]

  d = call("D", 600, 900, 6_000)
  expect starts(named("IC5", others + [through(d, :east, :east)]), :both) == [510, 510, 510, 510]
  expect permissive(named("IC5", others + [through(d, :east, :west)]), :both)
    == :conflicts([conflict(:blocked(:west), ["D", "C", "A", "B"], 900, 1_200)])
}

test "the order of entry says who's nearest, but a conflict about length keeps the order given" {
  trains = [a, Occupation { ..x, length: 12_000 }, b]
  expect permissive(trains, :west) == :conflicts([
    conflict(:too_long(37_000), ["A", "X", "B"], 510, 900),
    conflict(:blocked(:west), ["A", "B", "X"], 900, 1_100),
    conflict(:blocked(:west), ["B", "X"], 1_000, 1_100),
  ])
}

test "trains that are blocked in the same second are still reported in the order given" {
  last_in = call("Y", 700, 1_150, 1_000)
  expect permissive([inner, Occupation { ..x, departure: 1_000 }, outer, last_in], :west)
    == :conflicts([
      conflict(:blocked(:west), ["X", "Y"], 1_000, 1_150),
      conflict(:blocked(:west), ["B", "Y"], 1_000, 1_150),
    ])
}
