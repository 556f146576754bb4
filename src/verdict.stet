// Judges a whole timetable, track by track, once the start of each stay is known.

import ./blocking
import ./rules { Stay, Working }
import ./sweep { Conflict }
import ./timetable { Seconds, Track }

pub type Verdict =
  // One stay for each occupation, in the order that they were given.
  | clear(List<Stay>)
  // At least one conflict. They're in the order of the tracks, and then of time.
  | conflicts(List<Conflict>)

pub fn judge(tracks: [Track], take stays: List<Stay>, working: Working) -> Verdict {
  proved require timetable.are_valid_tracks(tracks)
  proved require every stay in stays { stay.start < stay.occupation.departure }
  claim is_right(result, tracks, old stays, working)

  by_track = stays.group_by(stay => stay.occupation.track)
  var conflicts = List<Conflict>()
  for at, track in tracks {
    invariant are_real(conflicts, tracks, stays, working)
    invariant are_complete(conflicts, tracks[..at], stays, working)
    invariant are_in_order(conflicts, tracks)
    invariant every conflict in conflicts {
      any done in tracks[..at] { done.name == conflict.track }
    }

    if by_track.get(track.name) is some(group) {
      conflicts.append(conflicts_on(track, group, working))
    }
  }

  if conflicts.is_empty() { :clear(stays) } else { :conflicts(conflicts) }
}

fn conflicts_on(track: Track, stays: [Stay], working: Working) -> List<Conflict> {
  stretches = sweep.conflicts_on(track, stays, working)

  // Without permissive entry, a train in another's way has already been reported as an overlap.
  if working is :exclusive or track.open_ends is none { return stretches }
  merge(stretches, blocking.conflicts_on(track, stays))
}

// Merges two lists by the times at which their conflicts begin. On a tie, a stretch comes first.
fn merge(stretches: [Conflict], blocked: [Conflict]) -> List<Conflict> {
  var merged = List<Conflict>(), next = 0
  for conflict in blocked {
    while stretches.get(next) is some(stretch) and stretch.from <= conflict.from {
      decreases stretches.size - next

      merged.push(stretch)
      next += 1
    }

    merged.push(conflict)
  }

  merged.extend(stretches[next..])
  merged
}

// A clear verdict means that the rules hold throughout. Any other lists just where they don't.
pub spec fn is_right(verdict: Verdict, tracks: [Track], stays: [Stay], working: Working) -> Bool {
  match verdict {
    :clear(returned) => returned == stays and every track in tracks {
      every time: Seconds {
        rules.is_allowed(track, sweep.holding(on_track(stays, track), time), working)
      }
    }
    :conflicts(conflicts) => conflicts.size > 0
      and are_real(conflicts, tracks, stays, working)
      and are_complete(conflicts, tracks, stays, working)
      and are_in_order(conflicts, tracks)
  }
}

spec fn are_real(conflicts: [Conflict], tracks: [Track], stays: [Stay], working: Working) -> Bool {
  every conflict in conflicts {
    any track in tracks {
      sweep.is_real(conflict, track, on_track(stays, track), working)
        and sweep.is_one_stretch(conflict, on_track(stays, track))
        and sweep.lists_trains_by_start(conflict, on_track(stays, track))
    }
  }
}

spec fn are_complete(
  conflicts: [Conflict],
  tracks: [Track],
  stays: [Stay],
  working: Working,
) -> Bool {
  every track in tracks {
    every time: Seconds {
      sweep.is_allowed_or_reported(conflicts, track, on_track(stays, track), working, time)
    }
  }
}

// In the order of the tracks, and then of time, with no instant on a track reported twice.
spec fn are_in_order(conflicts: [Conflict], tracks: [Track]) -> Bool {
  every j, later in conflicts {
    every i in 0..j { comes_before(conflicts[i], later, tracks) }
  }
}

spec fn comes_before(a: Conflict, b: Conflict, tracks: [Track]) -> Bool {
  (a.track != b.track or a.until <= b.from) and every i, track_a in tracks {
    every j, track_b in tracks {
      if track_a.name == a.track and track_b.name == b.track { i <= j }
    }
  }
}

pub spec fn on_track(stays: [Stay], track: Track) -> [Stay] {
  stays.filter(stay => stay.occupation.track == track.name)
}
