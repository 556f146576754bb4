// Compares both checks with a slow model that's written from SPEC.md, and looks at every second.

import platforms { Breach, Conflict, Occupation, Stay, Track, Verdict }

// The numbers are small, so that ties, touching times and exact fits are common.
type Small = Int where 0 <= it <= 5
type Layout { spare_length: Small, gap: Small, cautious_entry: Small }
type TrackNumber = Int where 0 <= it <= 2

// A label lets trains share a name, or have names that are out of order.
type Row { track: TrackNumber, label: Small?, extra_length: Small, arrival: u8, extra_time: Small }

// Sorting these changes their order, and two of them differ only in case.
const track_names: List<Text> = ["1a", "2", "1A"]

const first_second = -20
const last_second = 30

fn model_stays(tracks: [Track], occupations: [Occupation], is_permissive: Bool) -> List<Stay> {
  var stays = List<Stay>()
  for i, own in occupations {
    var is_cautious = false, start = own.arrival
    for j, other in occupations {
      is_in_the_way =
        j != i and other.track == own.track and other.arrival <= own.arrival < other.departure
      if is_permissive and is_in_the_way { is_cautious = true }
    }

    for track in tracks {
      if is_cautious and track.name == own.track { start -= track.cautious_entry }
    }

    stays.push(Stay { occupation: own, start, is_cautious })
  }

  stays
}

fn model_breach(track: Track, present: [Stay], is_permissive: Bool) -> Breach? {
  var needed = 0
  for i, stay in present {
    if i > 0 and not is_permissive { return :overlap }
    if i > 0 { needed += track.gap }
    needed += stay.occupation.length
  }

  if needed > track.usable_length { :too_long(needed) } else { none }
}

fn model(tracks: [Track], occupations: [Occupation], is_permissive: Bool) -> Verdict {
  stays = model_stays(tracks, occupations, is_permissive)
  var conflicts = List<Conflict>()
  for track in tracks {
    var previous = List<Stay>()
    for second in first_second..last_second {
      present = stays
        .filter(stay => stay.occupation.track == track.name)
        .filter(stay => stay.start <= second < stay.occupation.departure)
        .sorted_by(stay => stay.start)

      if model_breach(track, present, is_permissive) is some(breach) {
        if present == previous {
          conflicts[conflicts.size - 1].until += 1
        } else {
          trains = present.map(stay => stay.occupation.train)
          conflicts.push(Conflict {
            track: track.name,
            trains,
            from: second,
            until: second + 1,
            breach,
          })
        }
      }

      previous = present
    }
  }

  if conflicts.is_empty() { :clear(stays) } else { :conflicts(conflicts) }
}

fn track_of(name: Str, layout: Layout) -> Track {
  usable_length = 5 + 3 * layout.spare_length
  Track { name, usable_length, gap: layout.gap, cautious_entry: layout.cautious_entry }
}

fn occupation_of(number: Int, row: Row) -> Occupation {
  arrival = Int(row.arrival) % 24 - 8
  Occupation {
    train: "T{row.label else number}",
    track: track_names[row.track],
    length: 1 + row.extra_length,
    arrival,
    departure: arrival + 1 + row.extra_time,
  }
}

test "both checks agree with the model" (layouts: [Layout; 3], rows: List<Row>) {
  tracks = List.filled_by(3, i => track_of(track_names[i], layouts[i]))
  occupations = List.filled_by(rows.size, i => occupation_of(i, rows[i]))
  expect platforms.check(tracks, occupations) == model(tracks, occupations, false)
  expect platforms.check_permissive(tracks, occupations) == model(tracks, occupations, true)
}

test "both checks agree with the model on every small timetable of three trains" {
  tracks = [Track { name: "1", usable_length: 5, gap: 1, cautious_entry: 2 }]
  var choices = List<Occupation>()
  for length in [1, 3] {
    for arrival in 0..4 {
      for departure in arrival + 1..=4 {
        choices.push(Occupation { train: "", track: "1", length, arrival, departure })
      }
    }
  }

  for a in choices {
    for b in choices {
      for c in choices {
        occupations = [
          Occupation { ..a, train: "A" },
          Occupation { ..b, train: "B" },
          Occupation { ..c, train: "C" },
        ]

        expect platforms.check(tracks, occupations) == model(tracks, occupations, false)
        expect platforms.check_permissive(tracks, occupations) == model(tracks, occupations, true)
      }
    }
  }
}
