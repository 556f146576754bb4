// What the tests of the two checks share. Unless a test says otherwise, its trains are 8,000 cm
// long and call at `track`.

import platforms { Breach, Conflict, End, Occupation, OpenEnds, Stay, Track, Verdict }

pub const track = Track { name: "1", usable_length: 30_000, gap: 500, cautious_entry: 90 }

pub fn open_at(open_ends: OpenEnds?) -> Track { Track { ..track, open_ends } }

// A train's call at the station.
pub fn call(
  train: Str,
  arrival: Int,
  departure: Int,
  length: Int = 8_000,
  on: Track = track,
  take portion_of: Text? = none,
) -> Occupation {
  Occupation { train, track: on.name, length, arrival, departure, portion_of }
}

pub fn through(occupation: Occupation, enters_by: End?, leaves_by: End?) -> Occupation {
  Occupation { ..occupation, enters_by, leaves_by }
}

pub fn named(portion_of: Text?, occupations: [Occupation]) -> List<Occupation> {
  occupations.map(occupation => Occupation { ..occupation, portion_of })
}

pub fn planned(occupation: Occupation) -> Stay {
  Stay { occupation, start: occupation.arrival, is_cautious: false }
}

pub fn cautious(occupation: Occupation, start: Int) -> Stay {
  Stay { occupation, start, is_cautious: true }
}

pub fn conflict(
  breach: Breach,
  take trains: List<Text>,
  from: Int,
  until: Int,
  on: Track = track,
) -> Conflict {
  Conflict { track: on.name, trains, from, until, breach }
}

pub fn permissive(occupations: [Occupation], open_ends: OpenEnds? = none) -> Verdict {
  platforms.check_permissive([open_at(open_ends)], occupations)
}

// Returns the starts in a timetable that's clear. Its occupations have to come back just as they
// were given, and just those that start early have to be marked as cautious.
pub fn starts(occupations: [Occupation], open_ends: OpenEnds? = none) -> List<Int>? {
  :clear(stays) = permissive(occupations, open_ends) else return none
  expect stays.map(stay => stay.occupation) == occupations
  expect stays.all(stay => stay.is_cautious == (stay.start < stay.occupation.arrival))
  stays.map(stay => stay.start)
}
