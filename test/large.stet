// Runs both checks on a million occupations, spread over few tracks and over many. A check that
// compared every two trains, or every train with every track, wouldn't finish.

import platforms { End, Occupation, OpenEnds, Track }

const train_count = 1_000_000

// Each track gets pairs of trains that couple, and the latest are listed first.
fn timetable(track_count: Int) -> List<Occupation> {
  List.filled_by(train_count, number => {
    pair = number / 2
    slot = -600 * (pair / track_count)
    Occupation {
      train: "T{number}",
      track: "{pair % track_count}",
      length: 10_000,
      arrival: slot + 200 * (number % 2),
      departure: slot + 500,
    }
  })
}

fn station(track_count: Int, open_ends: OpenEnds?) -> List<Track> {
  List.filled_by(track_count, number => {
    Track { name: "{number}", usable_length: 20_500, gap: 500, cautious_entry: 60, open_ends }
  })
}

fn is_right_with(track_count: Int) -> Bool {
  tracks = station(track_count, none)
  occupations = timetable(track_count)
  :conflicts(conflicts) = platforms.check(tracks, occupations) else return false
  :clear(stays) = platforms.check_permissive(tracks, occupations) else return false
  conflicts.size == train_count / 2
    and conflicts.all(conflict => conflict.until - conflict.from == 300)
    and stays.count(stay => stay.start == stay.occupation.arrival - 60) == train_count / 2
}

// The first train of each pair now departs first, and all leave by the west end. So it's blocked if
// they entered by that end too.
fn is_right_with_ends(track_count: Int, enters_by: End) -> Bool {
  var occupations = timetable(track_count)
  for number, edit occupation in occupations {
    occupation.enters_by = enters_by
    occupation.leaves_by = :west
    if number % 2 == 0 { occupation.departure -= 100 }
  }

  match platforms.check_permissive(station(track_count, :both), occupations) {
    :clear(stays) => enters_by is :east and stays.size == train_count
    :conflicts(conflicts) => enters_by is :west
      and conflicts.size == train_count / 2
      and conflicts.all(conflict => conflict.breach is :blocked(:west))
      and conflicts.all(conflict => conflict.until - conflict.from == 100)
  }
}

// Each pair now arrives together, as the two portions of a train. Either every train has a name of
// its own, or they all give the same one.
fn is_right_with_portions(track_count: Int, name_count: Int) -> Bool {
  var occupations = timetable(track_count)
  for number, edit occupation in occupations {
    occupation.portion_of = "IC{number / 2 % name_count}"
    occupation.arrival -= 200 * (number % 2)
  }

  :clear(stays) =
    platforms.check_permissive(station(track_count, :west), occupations) else return false

  stays.size == train_count
    and stays.all(stay => stay.start == stay.occupation.arrival and not stay.is_cautious)
}

// All of the occupations are portions of one train.
fn is_right_with_one_train() -> Bool {
  tracks = [Track { name: "1", usable_length: train_count, gap: 0, cautious_entry: 60 }]
  portion = Occupation {
    train: "T",
    track: "1",
    length: 1,
    arrival: 0,
    departure: 500,
    portion_of: "IC5",
  }

  platforms.check_permissive(tracks, List.filled(train_count, portion)) is :clear(stays)
    and stays.count(stay => stay.start == 0) == train_count
}

fn main() -> u8 {
  if not is_right_with_one_train() {
    Log.line("the verdict was wrong with one train")
    return 1
  }

  for track_count in [1, 100_000] {
    if not (is_right_with(track_count)
        and [1, train_count].all(name_count => is_right_with_portions(track_count, name_count))
        and End.all.all(end => is_right_with_ends(track_count, end))) {
      Log.line("the verdict was wrong with {track_count} tracks")
      return 1
    }
  }

  0
}
