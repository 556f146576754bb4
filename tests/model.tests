// Compares both checks with a slow model that's written from the rules, and looks at every second.

import platforms { Breach, Conflict, End, Occupation, OpenEnds, Stay, Track, Verdict }
import ./helpers

const first_second = -20
const last_second = 30

fn model_is_one_train(tracks: [Track], a: Occupation, b: Occupation) -> Bool {
  track = tracks.first_where(track => track.name == a.track) else panic("the track is known")
  if a.portion_of is none or a.portion_of == "" or a.portion_of != b.portion_of { return false }
  if a.track != b.track or a.arrival != b.arrival { return false }
  track.open_ends is none or model_end(track, a.enters_by) == model_end(track, b.enters_by)
}

fn model_stays(tracks: [Track], occupations: [Occupation], is_permissive: Bool) -> List<Stay> {
  var stays = List<Stay>()
  for i, own in occupations {
    var is_cautious = false, start = own.arrival
    for j, other in occupations {
      if model_is_one_train(tracks, own, other) { continue }
      is_in_the_way =
        j != i and other.track == own.track and other.arrival <= own.arrival < other.departure
      if is_permissive and is_in_the_way { is_cautious = true }
    }

    for track in tracks {
      if is_cautious and track.name == own.track { start -= track.cautious_entry }
    }

    stays.push(Stay { occupation: own, start, is_cautious })
  }

  stays
}

fn model_breach(track: Track, present: [Stay], is_permissive: Bool) -> Breach? {
  var needed = 0
  for i, stay in present {
    if i > 0 and not is_permissive { return :overlap }
    if i > 0 { needed += track.gap }
    needed += stay.occupation.length
  }

  if needed > track.usable_length { :too_long(needed) } else { none }
}

fn model_end(track: Track, named: End?) -> End {
  if named is some(end) { end } else if track.open_ends is some(:west) { :west } else { :east }
}

// Lets the track's trains in one by one, each with all of its portions, and returns their numbers
// from west to east.
fn model_line(track: Track, stays: [Stay]) -> List<Int> {
  var line = List<Int>()
  for second in first_second..last_second {
    for number, stay in stays {
      if stay.occupation.track != track.name or stay.occupation.arrival != second { continue }
      if line.has(number) { continue }
      for portion, other in stays {
        if portion == number or model_is_one_train([track], stay.occupation, other.occupation) {
          match model_end(track, other.occupation.enters_by) {
            :west => line.insert(0, portion)
            :east => line.push(portion)
          }
        }
      }
    }
  }

  line
}

// Walks from a departing train to the end by which it leaves, and reports the trains that it meets.
fn model_departure(track: Track, stays: [Stay], line: [Int], number: Int) -> Conflict? {
  own = stays[number].occupation
  end = model_end(track, own.leaves_by)
  place = try line.find(number)
  way_out = if end is :west { line[..place].reversed() } else { copy line[place + 1..] }
  var trains: List<Text> = [own.train], until = own.departure
  for other in way_out.map(at => stays[at]) {
    departure = other.occupation.departure
    goes_the_other_way = model_end(track, other.occupation.leaves_by) != end
    if other.start < own.departure
        and (departure > own.departure or (departure == own.departure and goes_the_other_way)) {
      trains.push(other.occupation.train)
      until = max(until, departure)
    }
  }

  if trains.size == 1 { return none }
  Conflict { track: track.name, trains, from: own.departure, until, breach: :blocked(end) }
}

fn model(tracks: [Track], occupations: [Occupation], is_permissive: Bool) -> Verdict {
  stays = model_stays(tracks, occupations, is_permissive)
  var conflicts = List<Conflict>()
  for track in tracks {
    line = model_line(track, stays)
    var previous = List<Stay>(), latest_stretch = 0
    for second in first_second..last_second {
      present = stays
        .filter(stay => stay.occupation.track == track.name)
        .filter(stay => stay.start <= second < stay.occupation.departure)
        .sorted_by(stay => stay.start)

      if model_breach(track, present, is_permissive) is some(breach) {
        if present == previous {
          conflicts[latest_stretch].until += 1
        } else {
          trains = present.map(stay => stay.occupation.train)
          latest_stretch = conflicts.size
          conflicts.push(Conflict {
            track: track.name,
            trains,
            from: second,
            until: second + 1,
            breach,
          })
        }
      }

      previous = present
      for number, stay in stays {
        if is_permissive
            and track.open_ends is not none
            and stay.occupation.departure == second
            and model_departure(track, stays, line, number) is some(conflict) {
          conflicts.push(conflict)
        }
      }
    }
  }

  if conflicts.is_empty() { :clear(stays) } else { :conflicts(conflicts) }
}

// The rest of this file makes timetables, and compares the checks with the model on them.

// The numbers are small, so that ties, touching times and exact fits are common.
type Small = Int where 0 <= it <= 5
type Layout { spare_length: Small, gap: Small, cautious_entry: Small }
type TrackNumber = Int where 0 <= it <= 2
type NameNumber = Int where 0 <= it <= 4

// A label lets trains share a name, or have names that are out of order.
type Row { track: TrackNumber, label: Small?, extra_length: Small, arrival: u8, extra_time: Small }
type Journey { row: Row, enters_by: End?, leaves_by: End? }
type Portion { journey: Journey, name: NameNumber }

// Sorting these changes their order, and two of them differ only in case.
const track_names: List<Text> = ["1a", "2", "1A"]

const portion_names: List<Text?> = [none, "IC5", "ic5", "", " "]

fn track_of(name: Str, layout: Layout, open_ends: OpenEnds?) -> Track {
  usable_length = 5 + 3 * layout.spare_length
  Track { name, usable_length, gap: layout.gap, cautious_entry: layout.cautious_entry, open_ends }
}

fn three_tracks(layouts: [Layout; 3], ends: [OpenEnds?; 3]) -> List<Track> {
  List.filled_by(3, i => track_of(track_names[i], layouts[i], ends[i]))
}

fn occupation_of(number: Int, row: Row) -> Occupation {
  arrival = Int(row.arrival) % 24 - 8
  Occupation {
    train: "T{row.label else number}",
    track: track_names[row.track],
    length: 1 + row.extra_length,
    arrival,
    departure: arrival + 1 + row.extra_time,
  }
}

// Returns an end that an occupation may give for this track, as near to the wish as it allows.
fn valid_end(open_ends: OpenEnds?, wish: End?) -> End? {
  match try open_ends {
    :west => wish.map(_ => End.west)
    :east => wish.map(_ => End.east)
    :both => wish else End.west
  }
}

fn occupation_with_ends(number: Int, journey: Journey, ends: [OpenEnds?; 3]) -> Occupation {
  Journey { row, enters_by, leaves_by } = journey
  Occupation {
    ..occupation_of(number, row),
    enters_by: valid_end(ends[row.track], enters_by),
    leaves_by: valid_end(ends[row.track], leaves_by),
  }
}

fn timetable_of(portions: [Portion], ends: [OpenEnds?; 3]) -> List<Occupation> {
  List.filled_by(portions.size, i => {
    Portion { journey, name } = portions[i]

    // There are only four times of arrival, so that many trains share one.
    row = Row { ..journey.row, arrival: journey.row.arrival % 4 * 4 }
    Occupation {
      ..occupation_with_ends(i, Journey { ..journey, row }, ends),
      portion_of: portion_names[name],
    }
  })
}

// Returns every timetable of trains A, B and C in which each has one of these occupations.
fn timetables_of_three(choices: [Occupation]) -> List<List<Occupation>> {
  var timetables = List<List<Occupation>>()
  for a in choices {
    for b in choices {
      for c in choices {
        timetables.push([
          Occupation { ..a, train: "A" },
          Occupation { ..b, train: "B" },
          Occupation { ..c, train: "C" },
        ])
      }
    }
  }

  timetables
}

fn expect_both_agree(tracks: [Track], occupations: [Occupation]) {
  expect platforms.check(tracks, occupations) == model(tracks, occupations, false)
  expect_permissive_agrees(tracks, occupations)
}

fn expect_permissive_agrees(tracks: [Track], occupations: [Occupation]) {
  expect platforms.check_permissive(tracks, occupations) == model(tracks, occupations, true)
}

test "both checks agree with the model" (layouts: [Layout; 3], rows: List<Row>) {
  occupations = List.filled_by(rows.size, i => occupation_of(i, rows[i]))
  expect_both_agree(three_tracks(layouts, [none; 3]), occupations)
}

test "both checks agree with the model on tracks with ends" (
  layouts: [Layout; 3],
  ends: [OpenEnds?; 3],
  journeys: List<Journey>,
) {
  occupations = List.filled_by(journeys.size, i => occupation_with_ends(i, journeys[i], ends))
  expect_both_agree(three_tracks(layouts, ends), occupations)
}

test "both checks agree with the model on trains in portions" (
  layouts: [Layout; 3],
  ends: [OpenEnds?; 3],
  portions: List<Portion>,
) {
  expect_both_agree(three_tracks(layouts, ends), timetable_of(portions, ends))
}

test "the permissive check agrees with the model when many trains arrive together" (
  layout: Layout,
  open_ends: OpenEnds,
  portions: List<Portion>,
) {
  occupations = timetable_of(portions, [open_ends; 3]).map(occupation => {
    departure = occupation.departure - occupation.arrival
    Occupation { ..occupation, track: "1", arrival: 0, departure }
  })

  expect_permissive_agrees([track_of("1", layout, open_ends)], occupations)
}

test "both checks agree with the model on every small timetable of three trains" {
  tracks = [Track { name: "1", usable_length: 5, gap: 1, cautious_entry: 2 }]
  var choices = List<Occupation>()
  for length in [1, 3] {
    for arrival in 0..4 {
      for departure in arrival + 1..=4 {
        choices.push(Occupation { train: "", track: "1", length, arrival, departure })
      }
    }
  }

  for occupations in timetables_of_three(choices) { expect_both_agree(tracks, occupations) }
}

test "blocked trains agree with the model on every small timetable of three trains" {
  set_time_limit(120s)
  open_ends = each(OpenEnds.all)
  tracks = [Track { name: "1", usable_length: 4, gap: 1, cautious_entry: each(0, 2), open_ends }]
  ends: List<End?> = if open_ends is :both { [End.west, End.east] } else { [none] }
  var choices = List<Occupation>()
  for arrival in 0..3 {
    for departure in arrival + 1..=3 {
      times = Occupation { train: "", track: "1", length: 1, arrival, departure }
      for enters_by in ends {
        for leaves_by in ends { choices.push(Occupation { ..times, enters_by, leaves_by }) }
      }
    }
  }

  for occupations in timetables_of_three(choices) { expect_permissive_agrees(tracks, occupations) }
}

test "portions agree with the model on every small timetable of three trains" {
  set_time_limit(120s)
  open_ends: OpenEnds? = each(none, OpenEnds.west, OpenEnds.east, OpenEnds.both)
  tracks = [Track { name: "1", usable_length: 5, gap: 1, cautious_entry: 2, open_ends }]
  var entries: List<End?> = [valid_end(open_ends, none)]
  entries.push_unique(valid_end(open_ends, End.east))
  leaves_by = valid_end(open_ends, none)
  var choices = List<Occupation>()
  for (arrival, departure) in [(0, 1), (0, 2), (1, 2)] {
    times = Occupation { train: "", track: "1", length: 1, arrival, departure, leaves_by }
    for enters_by in entries {
      for portion_of in portion_names {
        choices.push(Occupation { ..times, enters_by, portion_of })
      }
    }
  }

  for occupations in timetables_of_three(choices) { expect_permissive_agrees(tracks, occupations) }
}

fn without_names(verdict: Verdict) -> Verdict {
  :clear(stays) = verdict else return verdict
  :clear(stays.map(stay => Stay {
    ..stay,
    occupation: Occupation { ..stay.occupation, portion_of: none },
  }))
}

test "names change nothing in a timetable with no train in portions" (
  layouts: [Layout; 3],
  ends: [OpenEnds?; 3],
  portions: List<Portion>,
) {
  tracks = three_tracks(layouts, ends)
  var named = List<Occupation>()
  for occupation in timetable_of(portions, ends) {
    if not named.any(other => model_is_one_train(tracks, occupation, other)) {
      named.push(occupation)
    }
  }

  unnamed = helpers.named(none, named)
  expect without_names(platforms.check(tracks, named)) == platforms.check(tracks, unnamed)
  expect without_names(platforms.check_permissive(tracks, named))
    == platforms.check_permissive(tracks, unnamed)
}

test "an empty name gives the same starts and conflicts as no name" (
  layouts: [Layout; 3],
  ends: [OpenEnds?; 3],
  portions: List<Portion>,
) {
  tracks = three_tracks(layouts, ends)
  var empty = timetable_of(portions, ends), left_out = copy empty
  for edit occupation in empty { occupation.portion_of = occupation.portion_of else "" }
  for edit occupation in left_out {
    if occupation.portion_of == "" { occupation.portion_of = none }
  }

  expect without_names(platforms.check(tracks, empty))
    == without_names(platforms.check(tracks, left_out))
  expect without_names(platforms.check_permissive(tracks, empty))
    == without_names(platforms.check_permissive(tracks, left_out))
}
