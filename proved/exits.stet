// How the laws about getting out in proved.stet follow from what the two checks claim.

part of proved

spec fn are_valid_on(track: Track, stays: [Stay]) -> Bool {
  every stay in stays {
    stay.occupation.track == track.name
      and stay.start <= stay.occupation.arrival < stay.occupation.departure
      and timetable.has_valid_ends(stay.occupation, track)
  }
}

spec fn any_is_blocked(track: Track, stays: [Stay], time: Int) -> Bool {
  any i, stay in stays {
    blocking.is_blocked(track, stays, i) and stay.occupation.departure == time
  }
}

proof fn collisions_are_blockings(track: Track, stays: [Stay], time: Int) {
  require are_valid_on(track, stays)
  claim any_collide(track, stays, time) == any_is_blocked(track, stays, time)
}

// The laws number the whole timetable's stays, and src/ numbers each track's own.
proof fn collisions_are_on_track(track: Track, stays: [Stay], time: Int) {
  claim any_collide(track, stays, time) == any_collide(track, verdict.on_track(stays, track), time)

  last = stays.last() else return
  others = stays[..stays.size - 1]
  own = verdict.on_track(others, track)
  collisions_are_on_track(track, others, time)
  collisions_with_one_are_on_track(track, others, last, time)

  // The last stay adds the same collisions to both lists.
  one_more_collides(track, others, last, time)
  one_more_collides(track, own, last, time)
}

spec fn any_collide_with(track: Track, stays: [Stay], b: Stay, time: Int) -> Bool {
  any i, a in stays { collide(track, stays[..i], a, b, time) }
}

proof fn one_more_collides(track: Track, stays: [Stay], last: Stay, time: Int) {
  claim any_collide(track, stays + [last], time)
    == (any_collide(track, stays, time) or any_collide_with(track, stays, last, time))
}

proof fn collisions_with_one_are_on_track(track: Track, stays: [Stay], b: Stay, time: Int) {
  claim any_collide_with(track, stays, b, time)
    == any_collide_with(track, verdict.on_track(stays, track), b, time)

  last = stays.last() else return
  others = stays[..stays.size - 1]
  own = verdict.on_track(others, track)
  collisions_with_one_are_on_track(track, others, b, time)
  reversal_is_on_track(track, others, last.occupation, b.occupation)

  // The last stay adds the same collision to both lists, or none.
  one_more_collides_with(track, others, last, b, time)
  one_more_collides_with(track, own, last, b, time)
}

proof fn one_more_collides_with(track: Track, stays: [Stay], last: Stay, b: Stay, time: Int) {
  claim any_collide_with(track, stays + [last], b, time)
    == (any_collide_with(track, stays, b, time) or collide(track, stays, last, b, time))
}

proof fn reversal_is_on_track(track: Track, earlier: [Stay], a: Occupation, b: Occupation) {
  claim enter_in_reverse(track, earlier.map(stay => stay.occupation), a, b)
    == enter_in_reverse(track, verdict.on_track(earlier, track).map(stay => stay.occupation), a, b)

  last = earlier.last() else return
  others = earlier[..earlier.size - 1]
  own = verdict.on_track(others, track)
  reversal_is_on_track(track, others, a, b)
  one_more_leads(track, others, last, a, b)
  one_more_leads(track, own, last, a, b)
  prove earlier == others + [last]
}

proof fn one_more_leads(track: Track, stays: [Stay], last: Stay, a: Occupation, b: Occupation) {
  spec last_leads = a.arrival == b.arrival
    and are_portions(track, b, last.occupation)
    and every stay in stays + [last] { not are_portions(track, a, stay.occupation) }

  claim enter_in_reverse(track, (stays + [last]).map(stay => stay.occupation), a, b)
    == (enter_in_reverse(track, stays.map(stay => stay.occupation), a, b) or last_leads)
}

proof fn warning_is_exact(conflicts: [Conflict], track: Track, stays: [Stay], time: Int) {
  spec own = verdict.on_track(stays, track)

  require are_valid_on(track, own)
  require blocking.are_the_blocked(verdict.blocked_on(conflicts, track), track, own)

  claim warn_at(conflicts, track, time) == any_collide(track, stays, time)

  collisions_are_on_track(track, stays, time)
  collisions_are_blockings(track, own, time)
  spec blocked = verdict.blocked_on(conflicts, track)
  prove warn_at(conflicts, track, time) == any conflict in blocked { conflict.from == time }
}

proof fn unblocked_trains_get_out(tracks: [Track], occupations: [Occupation], stays: [Stay]) {
  require timetable.is_valid(tracks, occupations) and covers(stays, occupations)
  require verdict.each_track_lists_its_blocked([], tracks, stays, :permissive)
  claim trains_get_in_and_out(tracks, occupations)

  prove every track in tracks {
    every i, a in occupations {
      every j, b in occupations {
        if i < j {
          not collide(track, stays[..i], stays[i], stays[j], min(a.departure, b.departure))
        }
      }
    }
  } by {
    warning_is_exact([], track, stays, min(a.departure, b.departure))
  }
}
