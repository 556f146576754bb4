import ./timetable { Occupation, Track }

const track = Track { name: "1", usable_length: 1_000, gap: 50, cautious_entry: 60 }

fn trains(lengths: [Int]) -> List<Stay> {
  lengths.map(length => {
    occupation = Occupation { train: "A", track: "1", length, arrival: 0, departure: 1 }
    Stay { occupation, start: 0, is_cautious: false }
  })
}

test "one train may fill the track, and needs no gap" {
  working = each(Working.all)
  expect breach(track, [], working) is none
  expect breach(track, trains([1_000]), working) is none
  expect breach(track, trains([1_001]), working) == :too_long(1_001)
}

test "two trains may only share in permissive working" {
  expect breach(track, trains([1, 1]), :exclusive) == :overlap
  expect breach(track, trains([1, 1]), :permissive) is none
}

test "there's one gap between each two neighbours" {
  expect breach(track, trains([500, 450]), :permissive) is none
  expect breach(track, trains([500, 451]), :permissive) == :too_long(1_001)
  expect breach(track, trains([300, 300, 300]), :permissive) is none
  expect breach(track, trains([300, 300, 301]), :permissive) == :too_long(1_001)
}

test "the largest lengths and gaps add up exactly" {
  most = Int.max_value()
  huge = Track { ..track, usable_length: most, gap: most }
  expect breach(huge, trains([most, most, most]), :permissive) == :too_long(i128(most) * 5)
}
