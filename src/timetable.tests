const north = Track { name: "north", usable_length: 30_000, gap: 500, cautious_entry: 60 }
const local = Occupation { train: "L1", track: "north", length: 9_000, arrival: 0, departure: 300 }

test "sensible input is accepted, down to the smallest values" {
  validate([], [])
  validate([north], [local, Occupation { ..local, length: 1, arrival: -1, departure: 0 }])
  validate([Track { ..north, usable_length: 1, gap: 0, cautious_entry: 0 }], [local])
  validate([north], [Occupation { ..local, arrival: Int.min_value() + 60 }])
}

test "a bad track is refused, with its position" {
  south = Track { ..north, name: "south" }
  (bad, fault) = each(
    (Track { ..south, usable_length: 0 }, TrackFault.length_not_positive),
    (Track { ..south, gap: -1 }, TrackFault.negative_gap),
    (Track { ..south, cautious_entry: -1 }, TrackFault.negative_cautious_entry),
    (Track { ..north, usable_length: 40_000 }, TrackFault.repeated_name),
  )

  expect validate([north, bad], []) fails :track(1, found) and found == fault
}

test "a bad occupation is refused, with its position" {
  (bad, fault) = each(
    (Occupation { ..local, track: "North" }, OccupationFault.unknown_track),
    (Occupation { ..local, length: 0 }, OccupationFault.length_not_positive),
    (Occupation { ..local, departure: 0 }, OccupationFault.departure_not_after_arrival),
    (Occupation { ..local, departure: -1 }, OccupationFault.departure_not_after_arrival),
    (Occupation { ..local, arrival: Int.min_value() + 59 }, OccupationFault.arrival_out_of_range),
  )

  expect validate([north], [local, bad]) fails :occupation(1, found) and found == fault
}

expect "{InvalidInput.track(2, :negative_gap)}" == "tracks[2]: its gap can't be negative"

expect "{InvalidInput.occupation(0, :unknown_track)}"
  == "occupations[0]: its track isn't among the tracks"
