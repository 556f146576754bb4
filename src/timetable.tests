const north = Track { name: "north", usable_length: 30_000, gap: 500, cautious_entry: 60 }
const local = Occupation { train: "L1", track: "north", length: 9_000, arrival: 0, departure: 300 }

test "sensible input is accepted, down to the smallest values" {
  validate([], [])
  validate([north], [local, Occupation { ..local, length: 1, arrival: -1, departure: 0 }])
  validate([Track { ..north, usable_length: 1, gap: 0, cautious_entry: 0 }], [local])
  validate([north], [Occupation { ..local, arrival: Int.min_value() + 60 }])
}

test "a bad track is refused, with its position" {
  south = Track { ..north, name: "south" }
  (bad, fault) = each(
    (Track { ..south, usable_length: 0 }, TrackFault.length_not_positive),
    (Track { ..south, gap: -1 }, TrackFault.negative_gap),
    (Track { ..south, cautious_entry: -1 }, TrackFault.negative_cautious_entry),
    (Track { ..north, usable_length: 40_000 }, TrackFault.repeated_name),
  )

  expect validate([north, bad], []) fails :track(1, found) and found == fault
}

test "a bad occupation is refused, with its position" {
  (bad, fault) = each(
    (Occupation { ..local, track: "North" }, OccupationFault.unknown_track),
    (Occupation { ..local, length: 0 }, OccupationFault.length_not_positive),
    (Occupation { ..local, departure: 0 }, OccupationFault.departure_not_after_arrival),
    (Occupation { ..local, departure: -1 }, OccupationFault.departure_not_after_arrival),
    (Occupation { ..local, arrival: Int.min_value() + 59 }, OccupationFault.arrival_out_of_range),
  )

  expect validate([north], [local, bad]) fails :occupation(1, found) and found == fault
}

test "a record with several faults is refused for the first of them" {
  repeat = Track { ..north, usable_length: 0, gap: -1, cautious_entry: -1 }
  expect validate([north, repeat], []) fails :track(1, :length_not_positive)
  expect validate([north, Track { ..repeat, usable_length: 1 }], []) fails :track(1, :negative_gap)
  expect validate([north, Track { ..north, cautious_entry: -1 }], []) fails :track(
    1,
    :negative_cautious_entry,
  )

  first = Int.min_value()
  bad = Occupation { ..local, length: 0, arrival: first, departure: first }
  expect validate([], [bad]) fails :occupation(0, :unknown_track)
  expect validate([north], [bad]) fails :occupation(0, :length_not_positive)
  expect validate([north], [Occupation { ..bad, length: 1 }]) fails :occupation(
    0,
    :departure_not_after_arrival,
  )
}

// Returns the fault that's found in an occupation with these ends, if there is one.
fn fault_of_ends(open_ends: OpenEnds?, enters_by: End?, leaves_by: End?) -> OccupationFault? {
  validate([Track { ..north, open_ends }], [Occupation { ..local, enters_by, leaves_by }]) catch e {
    :occupation(0, fault) = e else panic("only the occupation can be at fault")
    return fault
  }

  none
}

test fault_of_ends {
  none, none, none    => none
  none, :west, none   => :unexpected_end
  none, none, :east   => :unexpected_end
  none, :east, :west  => :unexpected_end
  :west, none, none   => none
  :west, :west, :west => none
  :west, :east, none  => :closed_end
  :west, :west, :east => :closed_end
  :east, none, none   => none
  :east, :east, :east => none
  :east, :west, :east => :closed_end
  :east, none, :west  => :closed_end
  :both, :west, :east => none
  :both, :east, :east => none
  :both, none, :west  => :missing_end
  :both, :west, none  => :missing_end
  :both, none, none   => :missing_end
}

fn end_used_on(open_ends: OpenEnds?, named: End?) -> End? {
  Track { ..north, open_ends }.end_used(named)
}

test end_used_on {
  none, none   => none
  :west, none  => :west
  :west, :west => :west
  :east, none  => :east
  :east, :east => :east
  :both, :west => :west
  :both, :east => :east
}

test "a fault in an occupation's ends comes after its other faults" {
  open_ends: OpenEnds? = each(none, OpenEnds.east, OpenEnds.both)
  west = Occupation { ..local, enters_by: :west }
  (bad, fault) = each(
    (Occupation { ..west, length: 0 }, OccupationFault.length_not_positive),
    (Occupation { ..west, departure: 0 }, OccupationFault.departure_not_after_arrival),
    (Occupation { ..west, arrival: Int.min_value() }, OccupationFault.arrival_out_of_range),
  )

  expect validate([Track { ..north, open_ends }], [bad]) fails :occupation(0, found)
    and found == fault
}

test "each fault has its own explanation, after the position of its record" {
  at = each(0, 2, 7)
  expect TrackFault.all.map(fault => "{InvalidInput.track(at, fault)}") == [
    "tracks[{at}]: its usable length has to be more than 0",
    "tracks[{at}]: its gap can't be negative",
    "tracks[{at}]: its cautious-entry time can't be negative",
    "tracks[{at}]: an earlier track has the same name",
  ]

  expect OccupationFault.all.map(fault => "{InvalidInput.occupation(at, fault)}") == [
    "occupations[{at}]: its track isn't among the tracks",
    "occupations[{at}]: its length has to be more than 0",
    "occupations[{at}]: its departure has to be after its arrival",
    "occupations[{at}]: a cautious entry would start before the earliest 64-bit time",
    "occupations[{at}]: it names an end of its track that's closed",
    "occupations[{at}]: it has to name both of its ends, since its track is open at both",
    "occupations[{at}]: it names an end, but its track doesn't say which are open",
  ]
}
