// What a planning tool gets back from a check, and how a conflict reads.

import ./timetable { End, Occupation, Seconds }

pub type Verdict =
  // One stay for each occupation, in the order that they were given.
  | clear(List<Stay>)
  // At least one conflict. They're in the order of the tracks, and then of time.
  | conflicts(List<Conflict>)

// An adjusted occupation. The train holds its track from `start` up to its departure.
pub data Stay { occupation: Occupation, start: Seconds, is_cautious: Bool }

// The same trains hold a track against its rules from `from` up to, but not including, `until`.
// Or a train that should depart at `from` is blocked until `until`, which may be the same second.
pub data Conflict {
  track: Text,
  // In the order in which they began to hold the track. A blocked train comes first instead, and
  // then those in its way, nearest first.
  trains: List<Text>,
  from: Seconds,
  until: Seconds,
  breach: Breach,
}

pub type Breach =
  | overlap
  // The centimetres that are needed are an i128, so that no sum of lengths can overflow.
  | too_long(i128)
  // A departing train can't reach this end, because others are in its way.
  | blocked(End)

Conflict is Shown {
  fn text(self) -> Text {
    problem = match @breach {
      :overlap => "only one train may hold the track"
      :too_long(needed) => "the track is shorter than the {needed} cm needed"
      :blocked(end) => match @trains {
        [blocked, ..] =>
          "{blocked} can't leave by the {end.name} end, with {@trains[1..].join(" + ")} in its way"
        [] => "the {end.name} end can't be reached"
      }
    }

    "track {@track}, {@trains.join(" + ")}, from {@from} s until {@until} s: {problem}"
  }
}
