// Runs both checks on a million occupations, spread over few tracks and over many. A check that
// compared every two trains, or every train with every track, wouldn't finish.

import platforms { End, Occupation, OpenEnds, Track }

const train_count = 1_000_000

// Each track gets pairs of trains that couple, and the latest are listed first.
fn timetable(track_count: Int) -> List<Occupation> {
  List.filled_by(train_count, number => {
    pair = number / 2
    slot = -600 * (pair / track_count)
    Occupation {
      train: "T{number}",
      track: "{pair % track_count}",
      length: 10_000,
      arrival: slot + 200 * (number % 2),
      departure: slot + 500,
    }
  })
}

fn station(track_count: Int, open_ends: OpenEnds?) -> List<Track> {
  List.filled_by(track_count, number => {
    Track { name: "{number}", usable_length: 20_500, gap: 500, cautious_entry: 60, open_ends }
  })
}

fn is_right_with(track_count: Int) -> Bool {
  tracks = station(track_count, none)
  occupations = timetable(track_count)
  :conflicts(conflicts) = platforms.check(tracks, occupations) else return false
  :clear(stays) = platforms.check_permissive(tracks, occupations) else return false
  conflicts.size == train_count / 2
    and conflicts.all(conflict => conflict.until - conflict.from == 300)
    and stays.count(stay => stay.start == stay.occupation.arrival - 60) == train_count / 2
}

// The first train of each pair now departs first, and all leave by the west end. So it's blocked if
// they entered by that end too.
fn is_right_with_ends(track_count: Int, enters_by: End) -> Bool {
  var occupations = timetable(track_count)
  for number, edit occupation in occupations {
    occupation.enters_by = enters_by
    occupation.leaves_by = :west
    if number % 2 == 0 { occupation.departure -= 100 }
  }

  match platforms.check_permissive(station(track_count, :both), occupations) {
    :clear(stays) => enters_by is :east and stays.size == train_count
    :conflicts(conflicts) => enters_by is :west
      and conflicts.size == train_count / 2
      and conflicts.all(conflict => conflict.breach is :blocked(:west))
      and conflicts.all(conflict => conflict.until - conflict.from == 100)
  }
}

fn main() -> u8 {
  for track_count in [1, 100_000] {
    if not (is_right_with(track_count)
        and End.all.all(end => is_right_with_ends(track_count, end))) {
      Log.line("the verdict was wrong with {track_count} tracks")
      return 1
    }
  }

  0
}
