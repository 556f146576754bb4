// How the laws about getting out in proved.stet follow from what the two checks claim.

part of proved

import ../blocking

spec fn are_valid_on(track: Track, stays: [Stay]) -> Bool {
  every stay in stays {
    stay.occupation.track == track.name
      and stay.start <= stay.occupation.arrival < stay.occupation.departure
      and timetable.has_valid_ends(stay.occupation, track)
  }
}

spec fn any_is_blocked(track: Track, stays: [Stay], time: Int) -> Bool {
  any i, stay in stays {
    blocking.is_blocked(track, stays, i) and stay.occupation.departure == time
  }
}

proof fn collisions_are_blockings(track: Track, stays: [Stay], time: Int) {
  require are_valid_on(track, stays)
  claim any_collide(track, stays, time) == any_is_blocked(track, stays, time)
}

// The laws number the whole timetable's stays, and src/ numbers each track's own.
proof fn collisions_are_on_track(track: Track, stays: [Stay], time: Int) {
  claim any_collide(track, stays, time) == any_collide(track, verdict.on_track(stays, track), time)

  last = stays.last() else return
  others = stays[..stays.size - 1]
  collisions_are_on_track(track, others, time)
  prove stays == others + [last]
}

proof fn warning_is_exact(conflicts: [Conflict], track: Track, stays: [Stay], time: Int) {
  spec own = verdict.on_track(stays, track)

  require are_valid_on(track, own)
  require blocking.are_the_blocked(verdict.blocked_on(conflicts, track), track, own)

  claim warn_at(conflicts, track, time) == any_collide(track, stays, time)

  collisions_are_on_track(track, stays, time)
  collisions_are_blockings(track, own, time)
  spec blocked = verdict.blocked_on(conflicts, track)
  prove warn_at(conflicts, track, time) == any conflict in blocked { conflict.from == time }
}

proof fn warnings_are_exact(
  found: Verdict,
  tracks: [Track],
  occupations: [Occupation],
  stays: [Stay],
) {
  require timetable.is_valid(tracks, occupations) and covers(stays, occupations)
  require stays.size <= Size.max_items() and verdict.is_right(found, tracks, stays, :permissive)
  claim warn_of_just_the_collisions(listed(found), tracks, stays)

  prove every track in tracks {
    every time: Seconds {
      warn_at(listed(found), track, time) == any_collide(track, stays, time)
    }
  } by {
    warning_is_exact(listed(found), track, stays, time)
  }
}

proof fn unblocked_trains_get_out(tracks: [Track], occupations: [Occupation], stays: [Stay]) {
  require timetable.is_valid(tracks, occupations) and covers(stays, occupations)
  require verdict.list_the_blocked([], tracks, stays, :permissive)
  claim trains_get_in_and_out(tracks, occupations)

  prove every track in tracks {
    every i, a in occupations {
      every j, b in occupations {
        if i < j {
          not collide(track, stays[i], stays[j], min(a.departure, b.departure))
        }
      }
    }
  } by {
    warning_is_exact([], track, stays, min(a.departure, b.departure))
  }
}

proof fn none_is_blocked(found: Verdict, tracks: [Track], stays: [Stay]) {
  require stays.size <= Size.max_items() and verdict.is_right(found, tracks, stays, :exclusive)
  claim every conflict in listed(found) { conflict.breach is not :blocked(_) }
}
