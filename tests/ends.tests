// Tracks that say which of their ends are open.

import platforms { End, InvalidInput, Occupation, OccupationFault, OpenEnds, Track }

fn open_at(open_ends: OpenEnds?) -> List<Track> {
  [Track { name: "1", usable_length: 30_000, gap: 500, cautious_entry: 90, open_ends }]
}

fn call(
  train: Str,
  arrival: Int,
  departure: Int,
  enters_by: End? = none,
  leaves_by: End? = none,
) -> Occupation {
  Occupation { train, track: "1", length: 8_000, arrival, departure, enters_by, leaves_by }
}

test "both checks refuse a closed end, a missing end and an end that the track doesn't have" {
  (tracks, train, fault) = each(
    (open_at(:west), call("A", 0, 400, leaves_by: :east), OccupationFault.closed_end),
    (open_at(:both), call("A", 0, 400, enters_by: :west), OccupationFault.missing_end),
    (open_at(none), call("A", 0, 400, enters_by: :west), OccupationFault.unexpected_end),
  )

  expected = InvalidInput.occupation(0, fault)
  expect platforms.check(tracks, [train]) fails error and error == expected
  expect platforms.check_permissive(tracks, [train]) fails refusal and refusal == expected
}
