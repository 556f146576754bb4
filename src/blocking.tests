import ./results { Conflict, Stay }
import ./timetable { End, Occupation, Track }

const track = Track {
  name: "1",
  usable_length: 1_000,
  gap: 50,
  cautious_entry: 60,
  open_ends: :both,
}

fn stay(train: Str, arrival: Int, departure: Int, enters_by: End, leaves_by: End) -> Stay {
  occupation = Occupation { train, track: "1", length: 1, arrival, departure, enters_by, leaves_by }
  Stay { occupation, start: arrival, is_cautious: false }
}

fn blocked(end: End, take trains: List<Text>, from: Int, until: Int) -> Conflict {
  Conflict { track: "1", trains, from, until, breach: :blocked(end) }
}

expect find_blocked(track, []) == []

test "the trains in the way are listed nearest first, whichever end they entered by" {
  // From west to east, they stand as D, B, A, C, E.
  others = [
    stay("E", 40, 700, :east, :east),
    stay("B", 10, 600, :west, :west),
    stay("A", 0, 900, :west, :west),
    stay("C", 20, 800, :east, :east),
  ]

  expect find_blocked(track, others + [stay("D", 30, 100, :west, :west)]) == []
  expect find_blocked(track, others + [stay("D", 30, 100, :west, :east)])
    == [blocked(:east, ["D", "B", "A", "C", "E"], 100, 900)]
}

test "a blocked train is taken to have left on time" {
  stays = [
    stay("A", 0, 200, :west, :west),
    stay("B", 10, 100, :west, :west),
    stay("C", 20, 300, :west, :west),
  ]

  expect find_blocked(track, stays)
    == [blocked(:west, ["B", "C"], 100, 300), blocked(:west, ["A", "C"], 200, 300)]
}

test "trains that are blocked in the same second come in the order given, and leave together" {
  stays = [
    stay("B", 10, 100, :west, :west),
    stay("C", 20, 300, :west, :west),
    stay("A", 0, 100, :west, :west),
  ]

  expect find_blocked(track, stays)
    == [blocked(:west, ["B", "C"], 100, 300), blocked(:west, ["A", "C"], 100, 300)]
}

test "trains may part in the same second, each by the end that it's nearer to" {
  stays = [stay("A", 0, 100, :west, :east), stay("B", 10, 100, :west, :west)]
  expect find_blocked(track, stays) == []
}

test "a train that's repeated counts each time" {
  (first, second) = (stay("A", 0, 100, :west, :west), stay("A", 10, 200, :west, :west))
  conflict = blocked(:west, ["A", "A", "A"], 100, 200)
  expect find_blocked(track, [first, first, second, second]) == [conflict, conflict]
}

test "the first and last of all times are checked" {
  (first, last) = (Int.min_value(), Int.max_value())
  stays = [
    stay("A", first, first + 1, :west, :west),
    stay("B", first, last, :west, :east),
    stay("C", last - 1, last, :east, :west),
  ]

  expect find_blocked(track, stays) == [
    blocked(:west, ["A", "B"], first + 1, last),
    blocked(:east, ["B", "C"], last, last),
    blocked(:west, ["C", "B"], last, last),
  ]
}
