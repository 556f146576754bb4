// How the laws about fit and overlap in proved.stet follow from what the two checks claim.

part of proved

spec fn always_allowed(tracks: [Track], stays: [Stay], working: Working) -> Bool {
  every track in tracks {
    every time: Seconds {
      rules.is_allowed(track, holders(stays, track, time), working)
    }
  }
}

proof fn exclusive_stays_are_apart(tracks: [Track], occupations: [Occupation], stays: [Stay]) {
  require timetable.is_valid(tracks, occupations) and covers(stays, occupations)
  require always_allowed(tracks, stays, :exclusive)
  claim are_apart(occupations)

  prove every i, a in occupations {
    every j, b in occupations {
      if i != j and a.track == b.track and a.arrival <= b.arrival { a.departure <= b.arrival }
    }
  } by {
    if tracks.first_where(track => track.name == a.track) is some(track) {
      two_holders(stays, track, b.arrival, i, j)
    }
  }
}

proof fn two_holders(stays: [Stay], track: Track, time: Int, i: Int, j: Int) {
  require 0 <= i < stays.size and 0 <= j < stays.size
  claim if i != j and holds(stays[i], track, time) and holds(stays[j], track, time) {
    holders(stays, track, time).size > 1
  }
}

proof fn standing_trains_fit(
  tracks: [Track],
  occupations: [Occupation],
  stays: [Stay],
  working: Working,
) {
  require timetable.is_valid(tracks, occupations) and covers(stays, occupations)
  require always_allowed(tracks, stays, working)
  claim trains_fit(tracks, occupations)

  prove every track in tracks {
    every time: Seconds {
      occupations.sum(train => room_taken(train, track, time)) <= track.usable_length + track.gap
    }
  } by {
    standing_within_holding(track, occupations, stays, time)
    room_is_span_and_gap(track, stays, time)
  }
}

proof fn holding_trains_fit(
  tracks: [Track],
  occupations: [Occupation],
  stays: [Stay],
  working: Working,
) {
  require timetable.is_valid(tracks, occupations) and always_allowed(tracks, stays, working)
  claim trains_fit_with_approaches(tracks, stays)

  prove every track in tracks {
    every time: Seconds {
      stays.sum(stay => room_held(stay, track, time)) <= track.usable_length + track.gap
    }
  } by {
    room_is_span_and_gap(track, stays, time)
  }
}

proof fn standing_within_holding(
  track: Track,
  occupations: [Occupation],
  stays: [Stay],
  time: Int,
) {
  require covers(stays, occupations) and track.gap >= 0
  require every occupation in occupations { occupation.length > 0 }
  claim occupations.sum(train => room_taken(train, track, time))
    <= stays.sum(stay => room_held(stay, track, time))
}

proof fn room_is_span_and_gap(track: Track, stays: [Stay], time: Int) {
  claim stays.sum(stay => room_held(stay, track, time))
    == rules.span(track, holders(stays, track, time)) + track.gap

  if stays.size > 0 { room_is_span_and_gap(track, stays[..stays.size - 1], time) }
}
