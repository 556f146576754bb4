// Judges a whole timetable, track by track, once the start of each stay is known.

part proofs/verdict

import ./blocking
import ./results { Conflict, Stay, Verdict }
import ./rules { Working }
import ./sweep
import ./timetable { Seconds, Track }

pub fn judge(tracks: [Track], take stays: List<Stay>, working: Working) -> Verdict {
  proved require timetable.are_valid_tracks(tracks)
  proved require every stay in stays { stay.start < stay.occupation.departure }
  proved require every track in tracks {
    every stay in stays {
      if stay.occupation.track == track.name { timetable.has_valid_ends(stay.occupation, track) }
    }
  }

  claim is_right(result, tracks, old stays, working)

  by_track = stays.group_by(stay => stay.occupation.track)
  var conflicts = List<Conflict>()
  for at, track in tracks {
    invariant are_stretches_or_blocked(conflicts, tracks, stays, working)
    invariant are_complete(conflicts, tracks[..at], stays, working)
    invariant each_track_lists_its_blocked(conflicts, tracks[..at], stays, working)
    invariant are_by_track_and_time(conflicts, tracks)
    invariant every conflict in conflicts {
      any done in tracks[..at] { done.name == conflict.track }
    }

    if by_track.get(track.name) is some(group) {
      found = conflicts_on(track, group, working)
      proof one_more_track(conflicts, found, tracks, at, stays, working)
      conflicts.append(found)
    } else {
      proof one_more_track(conflicts, [], tracks, at, stays, working)
    }
  }

  if conflicts.is_empty() { :clear(stays) } else { :conflicts(conflicts) }
}

// Returns all of one track's conflicts, of both kinds, by the times at which they begin.
fn conflicts_on(track: Track, stays: [Stay], working: Working) -> List<Conflict> {
  proved require every stay in stays {
    stay.start < stay.occupation.departure and timetable.has_valid_ends(stay.occupation, track)
  }

  claim is_right_on(track, result, stays, working)

  stretches = sweep.find_stretches(track, stays, working)

  // Without permissive entry, a train in another's way has already been reported as an overlap.
  if working is :exclusive or track.open_ends is none { return stretches }

  blocked = blocking.find_blocked(track, stays)
  merged = merge(stretches, blocked)
  proof merged_is_right(merged, stretches, blocked, track, stays)
  merged
}

// Merges two lists by the times at which their conflicts begin. On a tie, a stretch comes first.
fn merge(stretches: [Conflict], blocked: [Conflict]) -> List<Conflict> {
  spec can_merge = are_mergeable(stretches, blocked)
  claim if can_merge { is_merge_of(result, stretches, blocked) }

  var merged = List<Conflict>(), next = 0
  for at, conflict in blocked {
    invariant 0 <= next <= stretches.size
    invariant if can_merge { is_merged_up_to(merged, stretches, next, blocked, at) }

    while stretches.get(next) is some(stretch) and stretch.from <= conflict.from {
      decreases stretches.size - next
      invariant 0 <= next <= stretches.size
      invariant if can_merge { is_merged_up_to(merged, stretches, next, blocked, at) }

      merged.push(stretch)
      next += 1
    }

    merged.push(conflict)
  }

  merged.extend(stretches[next..])
  merged
}

// A clear verdict means that the rules hold throughout. Any other lists just where they don't.
pub spec fn is_right(verdict: Verdict, tracks: [Track], stays: [Stay], working: Working) -> Bool {
  match verdict {
    :clear(returned) => returned == stays
      and each_track_lists_its_blocked([], tracks, stays, working)
      and every track in tracks {
        every time: Seconds {
          rules.is_allowed(track, sweep.holding(on_track(stays, track), time), working)
        }
      }
    :conflicts(conflicts) => conflicts.size > 0
      and are_stretches_or_blocked(conflicts, tracks, stays, working)
      and are_complete(conflicts, tracks, stays, working)
      and each_track_lists_its_blocked(conflicts, tracks, stays, working)
      and are_by_track_and_time(conflicts, tracks)
  }
}

spec fn are_stretches_or_blocked(
  conflicts: [Conflict],
  tracks: [Track],
  stays: [Stay],
  working: Working,
) -> Bool {
  every conflict in conflicts {
    any track in tracks {
      is_stretch_or_blocked(conflict, track, on_track(stays, track), working)
    }
  }
}

// The conflict is one of this track's real stretches, or else says that a train is blocked there.
// Whether one really is blocked is left to `lists_the_blocked`.
spec fn is_stretch_or_blocked(
  conflict: Conflict,
  track: Track,
  stays: [Stay],
  working: Working,
) -> Bool {
  if conflict.breach is :blocked(_) { return conflict.track == track.name }
  sweep.is_real(conflict, track, stays, working)
    and sweep.is_one_stretch(conflict, stays)
    and sweep.lists_trains_by_start(conflict, stays)
}

spec fn are_complete(
  conflicts: [Conflict],
  tracks: [Track],
  stays: [Stay],
  working: Working,
) -> Bool {
  every track in tracks {
    every time: Seconds {
      sweep.is_allowed_or_reported(conflicts, track, on_track(stays, track), working, time)
    }
  }
}

pub spec fn each_track_lists_its_blocked(
  conflicts: [Conflict],
  tracks: [Track],
  stays: [Stay],
  working: Working,
) -> Bool {
  every track in tracks {
    lists_the_blocked(conflicts, track, on_track(stays, track), working)
  }
}

// In permissive working, each of a track's blocked departures is listed. Otherwise none is.
spec fn lists_the_blocked(
  conflicts: [Conflict],
  track: Track,
  stays: [Stay],
  working: Working,
) -> Bool {
  match working {
    :exclusive => blocked_on(conflicts, track).size == 0
    :permissive => blocking.are_the_blocked(blocked_on(conflicts, track), track, stays)
  }
}

pub spec fn blocked_on(conflicts: [Conflict], track: Track) -> [Conflict] {
  conflicts.filter(conflict => conflict.track == track.name and conflict.breach is :blocked(_))
}

spec fn are_by_track_and_time(conflicts: [Conflict], tracks: [Track]) -> Bool {
  every j, later in conflicts {
    every i in 0..j { comes_before(conflicts[i], later, tracks) }
  }
}

spec fn comes_before(a: Conflict, b: Conflict, tracks: [Track]) -> Bool {
  (a.track != b.track or is_earlier(a, b)) and every i, track_a in tracks {
    every j, track_b in tracks {
      if track_a.name == a.track and track_b.name == b.track { i <= j }
    }
  }
}

// No instant is in two stretches, and a stretch comes before a train that's blocked as it begins.
spec fn is_earlier(a: Conflict, b: Conflict) -> Bool {
  if b.breach is :blocked(_) { return a.from <= b.from }
  if a.breach is :blocked(_) { a.from < b.from } else { a.until <= b.from }
}

pub spec fn on_track(stays: [Stay], track: Track) -> [Stay] {
  stays.filter(stay => stay.occupation.track == track.name)
}
