// How the laws about reports in proved.stet follow from what the two checks claim.

part of proved

proof fn entry_laws_fix_the_stays(
  tracks: [Track],
  occupations: [Occupation],
  stays: [Stay],
  adjusted: [Stay],
) {
  require timetable.is_valid(tracks, occupations) and adjusted.size == occupations.size
  require every i, stay in adjusted { entry.is_adjusted(stay, tracks, occupations, i) }
  claim if are_the_occupations(stays, occupations)
      and followers_are_cautious(tracks, stays)
      and only_followers_are_cautious(tracks, stays) {
    stays == adjusted
  }
}

spec fn is_broken(track: Track, stays: [Stay], working: Working, time: Int) -> Bool {
  (working is :exclusive and stays_on(track, stays, time).size > 1)
    or is_overfull(track, stays, time)
}

proof fn report_is_exact(found: Verdict, tracks: [Track], stays: [Stay], working: Working) {
  require stays.size <= Size.max_items()
  require timetable.are_valid_tracks(tracks) and verdict.is_right(found, tracks, stays, working)
  claim name_the_holders(listed(found), tracks, stays)
  claim every track in tracks {
    every time: Seconds {
      is_in_conflict(listed(found), track, time) == is_broken(track, stays, working, time)
    }
  }

  prove every track in tracks {
    every time: Seconds { stays_on(track, stays, time) == holders(stays, track, time) }
  } by {
    one_filter_is_two(track, stays, time)
  }

  prove every track in tracks {
    every time: Seconds {
      is_broken(track, stays, working, time)
        != rules.is_allowed(track, holders(stays, track, time), working)
    }
  } by {
    room_is_span_and_gap(track, stays, time)
  }
}

proof fn one_filter_is_two(track: Track, stays: [Stay], time: Int) {
  claim stays_on(track, stays, time) == holders(stays, track, time)

  if stays.size > 0 { one_filter_is_two(track, stays[..stays.size - 1], time) }
}

proof fn none_is_blocked(found: Verdict, tracks: [Track], stays: [Stay]) {
  require stays.size <= Size.max_items() and verdict.is_right(found, tracks, stays, :exclusive)
  claim every conflict in listed(found) { conflict.breach is not :blocked(_) }
}

proof fn warnings_are_exact(
  found: Verdict,
  tracks: [Track],
  occupations: [Occupation],
  stays: [Stay],
) {
  require timetable.is_valid(tracks, occupations) and covers(stays, occupations)
  require stays.size <= Size.max_items() and verdict.is_right(found, tracks, stays, :permissive)
  claim warn_of_just_the_collisions(listed(found), tracks, stays)

  prove every track in tracks {
    every time: Seconds {
      warn_at(listed(found), track, time) == any_collide(track, stays, time)
    }
  } by {
    warning_is_exact(listed(found), track, stays, time)
  }
}
