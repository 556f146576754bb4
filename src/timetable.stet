// What a planning tool gives the package, and the test that it makes sense.

pub type Centimetres = Int

// A time is counted from any origin that the caller likes, and may be before it.
pub type Seconds = Int

// This is a constant so that a `proved require` can ask for `is_valid` and call no code.
const earliest_time: Seconds = Int.min_value()

pub type End = west | east
pub type OpenEnds = west | east | both

pub data Track {
  name: Text,
  usable_length: Centimetres,
  // The space that has to be left between two neighbouring trains.
  gap: Centimetres,
  // How long before its arrival a train starts to hold this track, if it finds it occupied.
  cautious_entry: Seconds,
  // If this is left out, the track's trains may leave in any order.
  open_ends: OpenEnds? = none,
}

// A train stands on the named track from its arrival up to, but not including, its departure.
pub data Occupation {
  train: Text,
  track: Text,
  length: Centimetres,
  arrival: Seconds,
  departure: Seconds,
  // On a track with one open end, an end that's left out means that end.
  enters_by: End? = none,
  leaves_by: End? = none,
  // Occupations that give the same name here are portions of one train, if they also arrive on the
  // same track, in the same second and by the same end. An empty name means no name.
  portion_of: Text? = none,
}

// Input that can't be checked. The position is that of the record in its list, counted from 0.
pub type InvalidInput = track(Size, TrackFault) | occupation(Size, OccupationFault)

pub table TrackFault      | explanation: Str {
  length_not_positive     | "its usable length has to be more than 0"
  negative_gap            | "its gap can't be negative"
  negative_cautious_entry | "its cautious-entry time can't be negative"
  repeated_name           | "an earlier track has the same name"
}

pub table OccupationFault     | explanation: Str {
  unknown_track               | "its track isn't among the tracks"
  length_not_positive         | "its length has to be more than 0"
  departure_not_after_arrival | "its departure has to be after its arrival"
  arrival_out_of_range        | "a cautious entry would start before the earliest 64-bit time"
  closed_end                  | "it names an end of its track that's closed"
  missing_end                 | "it has to name both of its ends, since its track is open at both"
  unexpected_end              | "it names an end, but its track doesn't say which are open"
}

InvalidInput is Shown {
  fn text(self) -> Text {
    match self {
      :track(position, fault) => "tracks[{position}]: {fault.explanation}"
      :occupation(position, fault) => "occupations[{position}]: {fault.explanation}"
    }
  }
}

// Fails at the first bad track, or else at the first bad occupation.
pub fn validate(tracks: [Track], occupations: [Occupation]) fails InvalidInput {
  claim succeeds == is_valid(tracks, occupations)
  claim if fails error { names_first_bad_record(error, tracks, occupations) }

  var by_name = Map<Text, Track>()
  for position, track in tracks {
    invariant are_valid_tracks(tracks[..position]) and is_index_of(by_name, tracks[..position])

    if track.fault() is some(fault) { fail :track(position, fault) }
    if by_name.has(track.name) { fail :track(position, :repeated_name) }
    by_name[track.name] = track
  }

  for position, occupation in occupations {
    track = by_name.get(occupation.track) else fail :occupation(position, :unknown_track)
    if occupation.fault(track) is some(fault) { fail :occupation(position, fault) }
  }
}

fn Track.fault(self) -> TrackFault? {
  if @usable_length <= 0 { return :length_not_positive }
  if @gap < 0 { return :negative_gap }
  if @cautious_entry < 0 { return :negative_cautious_entry }
  none
}

fn Occupation.fault(self, track: Track) -> OccupationFault? {
  if @length <= 0 { return :length_not_positive }

  // An occupation that took no time would pass through any other train unnoticed.
  if @departure <= @arrival { return :departure_not_after_arrival }
  if @arrival.checked_sub(track.cautious_entry) is none { return :arrival_out_of_range }
  end_fault(track.open_ends, @enters_by) else end_fault(track.open_ends, @leaves_by)
}

table end_fault(open_ends: OpenEnds?, named: End?) -> OccupationFault? {
  none        | some(_)     => :unexpected_end
  some(:west) | some(:east) => :closed_end
  some(:east) | some(:west) => :closed_end
  some(:both) | none        => :missing_end
  _           | _           => none
}

// Returns the end that a train uses here, given the one that its occupation names. For a valid
// occupation, that's only none on a track that doesn't say which ends are open.
pub fn Track.end_used(self, named: End?) -> End? {
  claim result == end_meant(self, named)

  match try @open_ends {
    :west => End.west
    :east => End.east
    :both => named
  }
}

// Only a track that's open at both ends gives a train a choice.
pub spec fn end_meant(track: Track, named: End?) -> End? {
  if track.open_ends == OpenEnds.both { return named }
  if track.open_ends == OpenEnds.west { return End.west }
  if track.open_ends == OpenEnds.east { End.east } else { none }
}

pub spec fn is_valid(tracks: [Track], occupations: [Occupation]) -> Bool {
  are_valid_tracks(tracks) and every occupation in occupations {
    occupation.length > 0 and occupation.arrival < occupation.departure and any track in tracks {
      track.name == occupation.track
        and occupation.arrival - track.cautious_entry >= earliest_time
        and has_valid_ends(occupation, track)
    }
  }
}

pub spec fn has_valid_ends(occupation: Occupation, track: Track) -> Bool {
  every named in [occupation.enters_by, occupation.leaves_by] {
    match track.open_ends {
      none => named is none
      some(:west) => named != End.east
      some(:east) => named != End.west
      some(:both) => named is not none
    }
  }
}

pub spec fn are_valid_tracks(tracks: [Track]) -> Bool {
  every i, track in tracks {
    track.usable_length > 0
      and track.gap >= 0
      and track.cautious_entry >= 0
      and every j in 0..i { tracks[j].name != track.name }
  }
}

// The record at that position has that fault, and all that comes before it is valid. The tracks
// come before the occupations.
pub spec fn names_first_bad_record(
  error: InvalidInput,
  tracks: [Track],
  occupations: [Occupation],
) -> Bool {
  match error {
    :track(position, fault) => position < tracks.size
      and are_valid_tracks(tracks[..position])
      and tracks[position].has_fault(fault, tracks[..position])
    :occupation(position, fault) => position < occupations.size
      and is_valid(tracks, occupations[..position])
      and occupations[position].has_fault(fault, tracks)
  }
}

spec fn Track.has_fault(self, fault: TrackFault, earlier: [Track]) -> Bool {
  match fault {
    :length_not_positive => @usable_length <= 0
    :negative_gap => @gap < 0
    :negative_cautious_entry => @cautious_entry < 0
    :repeated_name => any track in earlier { track.name == @name }
  }
}

spec fn Occupation.has_fault(self, fault: OccupationFault, tracks: [Track]) -> Bool {
  match fault {
    :unknown_track => every track in tracks { track.name != @track }
    :length_not_positive => @length <= 0
    :departure_not_after_arrival => @departure <= @arrival
    :arrival_out_of_range => any track in tracks {
      track.name == @track and @arrival - track.cautious_entry < earliest_time
    }
    :closed_end => any track in tracks {
      track.name == @track
        and ((track.open_ends == OpenEnds.west and @names(End.east))
          or (track.open_ends == OpenEnds.east and @names(End.west)))
    }
    :missing_end => any track in tracks {
      track.name == @track and track.open_ends == OpenEnds.both and @names(none)
    }
    :unexpected_end => any track in tracks {
      track.name == @track and track.open_ends is none and (@names(End.west) or @names(End.east))
    }
  }
}

spec fn Occupation.names(self, end: End?) -> Bool { @enters_by == end or @leaves_by == end }

spec fn is_index_of(by_name: Map<Text, Track>, tracks: [Track]) -> Bool {
  (every track in tracks { by_name.get(track.name) == track })
    and every name, track in by_name { track.name == name and tracks.has(track) }
}
