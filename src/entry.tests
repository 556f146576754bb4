import ./timetable { Occupation, Track }

const tracks: List<Track> = [
  Track { name: "1", usable_length: 1_000, gap: 50, cautious_entry: 60 },
  Track { name: "2", usable_length: 1_000, gap: 50, cautious_entry: 25 },
]

// Takes each occupation's track, arrival and departure, and returns each one's start.
fn starts(rows: [(Str, Int, Int)]) -> List<Int> {
  occupations = rows.map(((track, arrival, departure)) => {
    Occupation { train: "A", track, length: 100, arrival, departure }
  })

  with_caution(tracks, occupations).map(stay => stay.start)
}

test "the second train starts early by its own track's time" {
  expect starts([("1", 200, 400), ("1", 0, 300), ("2", 0, 300), ("2", 200, 400)])
    == [140, 0, 0, 175]
}

test "a train on another track doesn't make an entry cautious" {
  expect starts([("1", 0, 300), ("2", 200, 400)]) == [0, 200]
}

test "a track is free from the second that its train departs" {
  expect starts([("1", 0, 100), ("1", 100, 200)]) == [0, 100]
  expect starts([("1", 0, 101), ("1", 100, 200)]) == [0, 40]
}

test "a train that stands for long makes every later entry cautious, once each" {
  expect starts([("1", 0, 900), ("1", 100, 200), ("1", 500, 700), ("1", 600, 700)])
    == [0, 40, 440, 540]
}

test "trains that arrive in the same second are both cautious" {
  expect starts([("1", 100, 200), ("1", 100, 200)]) == [40, 40]
}

test "the first train isn't made cautious by the approach of the second" {
  expect starts([("1", 100, 200), ("1", 110, 200)]) == [100, 50]
}
