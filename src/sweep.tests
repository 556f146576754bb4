import ./results { Stay }
import ./timetable { Occupation, Track }

const track = Track { name: "1", usable_length: 1_000, gap: 50, cautious_entry: 60 }

fn stay(train: Str, length: Int, start: Int, departure: Int) -> Stay {
  occupation = Occupation { train, track: "1", length, arrival: start, departure }
  Stay { occupation, start, is_cautious: false }
}

fn overlap(take trains: List<Text>, from: Int, until: Int) -> Conflict {
  Conflict { track: "1", trains, from, until, breach: :overlap }
}

expect find_stretches(track, [], :exclusive) == []

test "a train may arrive in the second that another departs, and no sooner" {
  first = stay("A", 100, 0, 100)
  expect find_stretches(track, [first, stay("B", 100, 100, 200)], :exclusive) == []
  expect find_stretches(track, [first, stay("B", 100, 99, 200)], :exclusive)
    == [overlap(["A", "B"], 99, 100)]
}

test "a new conflict begins whenever the trains change, whatever order they're given in" {
  stays = [stay("C", 100, 20, 40), stay("A", 100, 0, 100), stay("B", 100, 10, 30)]
  expect find_stretches(track, stays, :exclusive)
    == [overlap(["A", "B"], 10, 20), overlap(["A", "B", "C"], 20, 30), overlap(["A", "C"], 30, 40)]
}

test "three trains can be too long although each two of them fit" {
  stays = [stay("A", 400, 0, 100), stay("B", 400, 10, 100), stay("C", 400, 20, 30)]
  expect find_stretches(track, stays, :permissive) == [
    Conflict { track: "1", trains: ["A", "B", "C"], from: 20, until: 30, breach: :too_long(1_300) },
  ]
}

test "the first and last of all times are checked" {
  (first, last) = (Int.min_value(), Int.max_value())
  stays = [stay("A", 1, first, last), stay("B", 1, first, first + 1), stay("C", 1, last - 1, last)]
  expect find_stretches(track, stays, :exclusive)
    == [overlap(["A", "B"], first, first + 1), overlap(["A", "C"], last - 1, last)]
}
