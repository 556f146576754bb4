const north = Track { name: "north", usable_length: 30_000, gap: 500, cautious_entry: 60 }
const local = Occupation { train: "L1", track: "north", length: 9_000, arrival: 0, departure: 300 }

test "sensible input is accepted, down to the smallest values" {
  validate([], [])
  validate([north], [local, Occupation { ..local, length: 1, arrival: -1, departure: 0 }])
  validate([Track { ..north, usable_length: 1, gap: 0, cautious_entry: 0 }], [local])
  validate([north], [Occupation { ..local, arrival: Int.min_value() + 60 }])
}

test "a bad track is refused, with its position" {
  south = Track { ..north, name: "south" }
  (bad, fault) = each(
    (Track { ..south, usable_length: 0 }, TrackFault.length_not_positive),
    (Track { ..south, gap: -1 }, TrackFault.negative_gap),
    (Track { ..south, cautious_entry: -1 }, TrackFault.negative_cautious_entry),
    (Track { ..north, usable_length: 40_000 }, TrackFault.repeated_name),
  )

  expect validate([north, bad], []) fails :track(1, found) and found == fault
}

test "a bad occupation is refused, with its position" {
  (bad, fault) = each(
    (Occupation { ..local, track: "North" }, OccupationFault.unknown_track),
    (Occupation { ..local, length: 0 }, OccupationFault.length_not_positive),
    (Occupation { ..local, departure: 0 }, OccupationFault.departure_not_after_arrival),
    (Occupation { ..local, departure: -1 }, OccupationFault.departure_not_after_arrival),
    (Occupation { ..local, arrival: Int.min_value() + 59 }, OccupationFault.arrival_out_of_range),
  )

  expect validate([north], [local, bad]) fails :occupation(1, found) and found == fault
}

test "a record with several faults is refused for the first of them" {
  repeat = Track { ..north, usable_length: 0, gap: -1, cautious_entry: -1 }
  expect validate([north, repeat], []) fails :track(1, :length_not_positive)
  expect validate([north, Track { ..repeat, usable_length: 1 }], []) fails :track(1, :negative_gap)
  expect validate([north, Track { ..north, cautious_entry: -1 }], []) fails :track(
    1,
    :negative_cautious_entry,
  )

  first = Int.min_value()
  bad = Occupation { ..local, length: 0, arrival: first, departure: first }
  expect validate([], [bad]) fails :occupation(0, :unknown_track)
  expect validate([north], [bad]) fails :occupation(0, :length_not_positive)
  expect validate([north], [Occupation { ..bad, length: 1 }]) fails :occupation(
    0,
    :departure_not_after_arrival,
  )
}

test "each fault has its own explanation" {
  expect TrackFault.all.map(fault => "{InvalidInput.track(7, fault)}") == [
    "tracks[7]: its usable length has to be more than 0",
    "tracks[7]: its gap can't be negative",
    "tracks[7]: its cautious-entry time can't be negative",
    "tracks[7]: an earlier track has the same name",
  ]

  expect OccupationFault.all.map(fault => "{InvalidInput.occupation(7, fault)}") == [
    "occupations[7]: its track isn't among the tracks",
    "occupations[7]: its length has to be more than 0",
    "occupations[7]: its departure has to be after its arrival",
    "occupations[7]: a cautious entry would start before the earliest 64-bit time",
  ]
}

expect "{InvalidInput.track(2, :negative_gap)}" == "tracks[2]: its gap can't be negative"

expect "{InvalidInput.occupation(0, :unknown_track)}"
  == "occupations[0]: its track isn't among the tracks"
