// Trains that arrive as one, and divide at the platform.

import platforms { Breach, Conflict, End, Occupation, OpenEnds, Track, Verdict }

const track = Track { name: "1", usable_length: 30_000, gap: 500, cautious_entry: 90 }

fn call(
  train: Str,
  length: Int,
  arrival: Int,
  departure: Int,
  take portion_of: Text? = none,
) -> Occupation {
  Occupation { train, track: "1", length, arrival, departure, portion_of }
}

const a = call("A", 12_000, 600, 900, "IC5")
const b = call("B", 12_000, 600, 1_000, "IC5")

fn unnamed(occupations: [Occupation]) -> List<Occupation> {
  occupations.map(occupation => Occupation { ..occupation, portion_of: none })
}

fn named(name: Str, occupations: [Occupation]) -> List<Occupation> {
  occupations.map(occupation => Occupation { ..occupation, portion_of: name })
}

fn through(occupation: Occupation, enters_by: End, leaves_by: End) -> Occupation {
  Occupation { ..occupation, enters_by, leaves_by }
}

fn permissive(occupations: [Occupation], open_ends: OpenEnds? = none) -> Verdict {
  platforms.check_permissive([Track { ..track, open_ends }], occupations)
}

// Returns the starts in a timetable that's clear. Its occupations have to come back just as they
// were given, and just those that start early have to be marked as cautious.
fn starts(occupations: [Occupation], open_ends: OpenEnds? = none) -> List<Int>? {
  :clear(stays) = permissive(occupations, open_ends) else return none
  expect stays.map(stay => stay.occupation) == occupations
  expect stays.all(stay => stay.is_cautious == (stay.start < stay.occupation.arrival))
  stays.map(stay => stay.start)
}

fn conflict(breach: Breach, take trains: List<Text>, from: Int, until: Int) -> Conflict {
  Conflict { track: "1", trains, from, until, breach }
}

fn one_conflict(breach: Breach, take trains: List<Text>, from: Int, until: Int) -> Verdict {
  :conflicts([conflict(breach, trains, from, until)])
}

test "a train in portions makes an ordinary entry" {
  expect starts([a, b]) == [600, 600]
  expect starts(unnamed([a, b])) == [510, 510]
}

test "the normal check reports portions as an overlap" {
  expected = one_conflict(:overlap, ["A", "B"], 600, 900)
  expect platforms.check([track], [a, b]) == expected
  expect platforms.check([track], unnamed([a, b])) == expected
}

test "a train in portions doesn't meet a long one that has left" {
  expect starts([call("P", 25_000, 0, each(540, 600)), a, b]) == [0, 600, 600]
  expect permissive(unnamed([call("P", 25_000, 0, 540), a, b]))
    == one_conflict(:too_long(50_000), ["P", "A", "B"], 510, 540)
}

test "each portion needs its gap" {
  expect permissive([a, b].map(portion => Occupation { ..portion, length: 15_000 }))
    == one_conflict(:too_long(30_500), ["A", "B"], 600, 900)
}

test "a train may have three portions" {
  expect starts([a, b, call("C", 4_000, 600, 1_200, "IC5")]) == [600, 600, 600]
}

test "a train that follows one in portions is cautious" {
  expect starts([a, b, call("C", 4_000, 800, 1_200)]) == [600, 600, 710]
}

test "portions arrive in the same second, and give exactly the same name" {
  expect starts([a, Occupation { ..b, arrival: 660 }]) == [600, 570]
  expect starts([a, Occupation { ..b, portion_of: "ic5" }]) == [510, 510]
}

test "portions enter in the order given, and can block each other" {
  expect permissive([a, b], :west) == one_conflict(:blocked(:west), ["A", "B"], 900, 1_000)
  expect starts([b, a], :west) == [600, 600]
  expect starts([b, Occupation { ..a, enters_by: :west }], :west) == [600, 600]
}

test "portions enter by the same end" {
  expect starts([through(a, :west, :east), through(b, :west, :east)], :both) == [600, 600]
  expect starts([through(a, :west, :west), through(b, :east, :east)], :both) == [510, 510]
}

test "portions may leave by different ends" {
  expect starts([through(a, :west, :east), through(b, :west, :west)], :both) == [600, 600]
}

test "trains that give an empty name are separate, so their approach needs room" {
  expect permissive([call("P", 25_000, 0, 540)] + named("", [a, b]))
    == one_conflict(:too_long(50_000), ["P", "A", "B"], 510, 540)
}

test "an empty name is no name, but one space is a name" {
  expect starts(named("", [a, b])) == [510, 510]
  expect starts(named(" ", [a, b])) == [600, 600]
}

test "a train's own name doesn't make it a portion" {
  expect starts([call("IC5", 12_000, 600, 900), b]) == [510, 510]
}

test "an occupation on another track is no portion, and can't stand in for one" {
  tracks = [track, Track { ..track, name: "2" }]
  occupations = [call("P", 4_000, 0, 700), a, Occupation { ..b, track: "2" }]
  expect platforms.check_permissive(tracks, occupations) is :clear(stays)
    and stays.map(stay => stay.start) == [0, 510, 600]
}

test "all of a train's portions are cautious if a different train stands on the track" {
  expect starts([call("P", 4_000, 0, 601, each(none, "IC5")), a, b]) == [0, 510, 510]
}

test "they're also cautious if a different train arrives in the same second" {
  c = call("C", 1_000, 600, 1_200, each(none, "RE4"))
  expect starts([a, c, b]) == [510, 510, 510]
  expect starts([a, c, b, Occupation { ..c, train: "D" }]) == [510, 510, 510, 510]
}

test "the cautious approach of a train in portions needs room" {
  expect permissive([call("P", 4_000, 0, 700), call("Q", 20_000, 100, 540), a, b])
    == one_conflict(:too_long(49_500), ["P", "Q", "A", "B"], 510, 540)
}

// Two portions that can leave a dead end in turn, and a train that arrives with them.
const inner = call("A", 8_000, 600, 1_200, "IC5")
const outer = call("B", 8_000, 600, 1_000, "IC5")
const x = call("X", 8_000, 600, 1_100)

test "a train that's given between two portions enters after both" {
  expect permissive([inner, x, outer], :west)
    == one_conflict(:blocked(:west), ["B", "X"], 1_000, 1_100)
  expect starts([inner, Occupation { ..x, departure: 900 }, outer], :west) == [510, 510, 510]
}

test "it keeps its place between separate trains, and has none on a track without ends" {
  expect starts(unnamed([inner, x, outer]), :west) == [510, 510, 510]
  expect starts(named("", [inner, x, outer]), :west) == [510, 510, 510]
  expect starts([inner, x, outer]) == [510, 510, 510]
}

test "a train that's given before the first portion enters before both" {
  expect permissive([x, inner, outer], :west)
    == one_conflict(:blocked(:west), ["X", "A"], 1_100, 1_200)
}

test "two trains in portions enter in the order of their first portions" {
  occupations = [
    call("A", 6_000, 600, 1_200, "IC5"),
    call("C", 6_000, 600, 1_000, "RE9"),
    call("B", 6_000, 600, 1_100, "IC5"),
    call("D", 6_000, 600, 900, "RE9"),
  ]

  expect starts(occupations, :west) == [510, 510, 510, 510]
}

test "the order of entry says who's nearest, but a conflict about length keeps the order given" {
  trains = [a, Occupation { ..x, length: 12_000 }, b]
  expect permissive(trains, :west) == :conflicts([
    conflict(:too_long(37_000), ["A", "X", "B"], 510, 900),
    conflict(:blocked(:west), ["A", "B", "X"], 900, 1_100),
    conflict(:blocked(:west), ["B", "X"], 1_000, 1_100),
  ])
}

test "trains that are blocked in the same second are still reported in the order given" {
  last_in = call("Y", 1_000, 700, 1_150)
  expect permissive([inner, Occupation { ..x, departure: 1_000 }, outer, last_in], :west)
    == :conflicts([
      conflict(:blocked(:west), ["X", "Y"], 1_000, 1_150),
      conflict(:blocked(:west), ["B", "Y"], 1_000, 1_150),
    ])
}
