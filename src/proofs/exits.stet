// How the laws about getting out in proved.stet follow from what the two checks claim.

part of proved

import ../blocking

spec fn are_valid_on(track: Track, stays: [Stay]) -> Bool {
  every stay in stays {
    stay.occupation.track == track.name
      and stay.start <= stay.occupation.arrival < stay.occupation.departure
      and timetable.has_valid_ends(stay.occupation, track)
  }
}

proof fn collision_is_blocking(track: Track, stays: [Stay], i: Int, j: Int, time: Int) {
  require are_valid_on(track, stays) and 0 <= i < j < stays.size
  claim collide(track, stays[i], stays[j], time)
    == ((blocking.is_in_the_way(track, stays, j, i) and stays[i].occupation.departure == time)
      or (blocking.is_in_the_way(track, stays, i, j) and stays[j].occupation.departure == time))
}

spec fn any_is_blocked(track: Track, stays: [Stay], time: Int) -> Bool {
  any i, stay in stays {
    blocking.is_blocked(track, stays, i) and stay.occupation.departure == time
  }
}

proof fn collisions_are_blockings(track: Track, stays: [Stay], time: Int) {
  require are_valid_on(track, stays)
  claim any_collide(track, stays, time) == any_is_blocked(track, stays, time)

  prove every j, b in stays {
    every i in 0..j {
      if collide(track, stays[i], b, time) { any_is_blocked(track, stays, time) }
    }
  } by {
    collision_is_blocking(track, stays, i, j, time)
  }

  prove every i, stay in stays {
    every j in 0..stays.size {
      if blocking.is_in_the_way(track, stays, j, i) and stay.occupation.departure == time {
        any_collide(track, stays, time)
      }
    }
  } by {
    collision_is_blocking(track, stays, min(i, j), max(i, j), time)
  }
}

proof fn one_more_to_collide(track: Track, stays: [Stay], last: Stay, time: Int) {
  claim any_collide(track, stays + [last], time)
    == (any_collide(track, stays, time) or any stay in stays { collide(track, stay, last, time) })
}

proof fn collisions_are_on_track(track: Track, stays: [Stay], time: Int) {
  claim any_collide(track, stays, time) == any_collide(track, verdict.on_track(stays, track), time)

  last = stays.last() else return
  others = stays[..stays.size - 1]
  collisions_are_on_track(track, others, time)
  one_more_to_collide(track, others, last, time)
  one_more_to_collide(track, verdict.on_track(others, track), last, time)
  prove stays == others + [last]
}

proof fn warning_is_exact(conflicts: [Conflict], track: Track, stays: [Stay], time: Int) {
  spec own = verdict.on_track(stays, track)

  require are_valid_on(track, own)
  require blocking.are_the_blocked(verdict.blocked_on(conflicts, track), track, own)

  claim warn_at(conflicts, track, time) == any_collide(track, stays, time)

  collisions_are_on_track(track, stays, time)
  collisions_are_blockings(track, own, time)
  spec blocked = verdict.blocked_on(conflicts, track)
  prove warn_at(conflicts, track, time) == any conflict in blocked { conflict.from == time }
  prove every conflict in blocked { any_is_blocked(track, own, conflict.from) }
  prove every i, stay in own {
    if blocking.is_blocked(track, own, i) {
      any conflict in blocked { conflict.from == stay.occupation.departure }
    }
  } by {
    prove blocking.is_reported_if_blocked(blocked, track, own, i)
  }
}

proof fn warnings_are_exact(
  found: Verdict,
  tracks: [Track],
  occupations: [Occupation],
  stays: [Stay],
) {
  require timetable.is_valid(tracks, occupations) and covers(stays, occupations)
  require verdict.is_right(found, tracks, stays, :permissive)
  claim warn_of_just_the_collisions(listed(found), tracks, stays)

  prove every track in tracks { are_valid_on(track, verdict.on_track(stays, track)) }
  prove every track in tracks {
    every time: Seconds {
      warn_at(listed(found), track, time) == any_collide(track, stays, time)
    }
  } by {
    warning_is_exact(listed(found), track, stays, time)
  }
}

proof fn unblocked_trains_get_out(tracks: [Track], occupations: [Occupation], stays: [Stay]) {
  require timetable.is_valid(tracks, occupations) and covers(stays, occupations)
  require verdict.list_the_blocked([], tracks, stays, :permissive)
  claim trains_get_in_and_out(tracks, occupations)

  prove every track in tracks { are_valid_on(track, verdict.on_track(stays, track)) }
  prove every track in tracks {
    every i, a in occupations {
      every j, b in occupations {
        if i < j {
          not collide(track, stays[i], stays[j], min(a.departure, b.departure))
        }
      }
    }
  } by {
    warning_is_exact([], track, stays, min(a.departure, b.departure))
  }
}

proof fn none_is_blocked(found: Verdict, tracks: [Track], stays: [Stay]) {
  require verdict.is_right(found, tracks, stays, :exclusive)
  claim every conflict in listed(found) { conflict.breach is not :blocked(_) }
}
