// Why merging a track's two kinds of conflict, and joining the tracks' lists, loses nothing.

part of verdict

spec fn are_in_time_order(conflicts: [Conflict]) -> Bool {
  every j, later in conflicts {
    every i in 0..j { is_earlier(conflicts[i], later) }
  }
}

// This is `is_right`, for one track.
spec fn is_right_on(track: Track, conflicts: [Conflict], stays: [Stay], working: Working) -> Bool {
  (every conflict in conflicts { is_stretch_or_blocked(conflict, track, stays, working) })
    and (every time: Seconds {
      sweep.is_allowed_or_reported(conflicts, track, stays, working, time)
    })
    and lists_the_blocked(conflicts, track, stays, working)
    and are_in_time_order(conflicts)
}

spec fn are_the_stretches(
  conflicts: [Conflict],
  track: Track,
  stays: [Stay],
  working: Working,
) -> Bool {
  (every conflict in conflicts {
    conflict.breach is not :blocked(_) and is_stretch_or_blocked(conflict, track, stays, working)
  })
    and (every time: Seconds {
      sweep.is_allowed_or_reported(conflicts, track, stays, working, time)
    })
    and sweep.follow_each_other(conflicts)
}

spec fn are_mergeable(stretches: [Conflict], blocked: [Conflict]) -> Bool {
  (every stretch in stretches {
    stretch.breach is not :blocked(_) and stretch.from < stretch.until
  })
    and sweep.follow_each_other(stretches)
    and (every conflict in blocked { conflict.breach is :blocked(_) })
    and blocked.sorted((a, b) => a.from < b.from)
}

spec fn is_merge_of(merged: [Conflict], stretches: [Conflict], blocked: [Conflict]) -> Bool {
  merged.filter(conflict => conflict.breach is not :blocked(_)) == stretches
    and merged.filter(conflict => conflict.breach is :blocked(_)) == blocked
    and are_in_time_order(merged)
}

spec fn is_merged_up_to(
  merged: [Conflict],
  stretches: [Conflict],
  next: Int,
  blocked: [Conflict],
  at: Int,
) -> Bool {
  0 <= next <= stretches.size
    and 0 <= at <= blocked.size
    and is_merge_of(merged, stretches[..next], blocked[..at])
    and every done in merged {
      (every i in next..stretches.size { is_earlier(done, stretches[i]) })
        and every i in at..blocked.size { is_earlier(done, blocked[i]) }
    }
}

proof fn merged_is_right(
  merged: [Conflict],
  stretches: [Conflict],
  blocked: [Conflict],
  track: Track,
  stays: [Stay],
) {
  require are_the_stretches(stretches, track, stays, :permissive)
  require blocking.are_the_blocked(blocked, track, stays)
  require every conflict in blocked { conflict.track == track.name }
  require is_merge_of(merged, stretches, blocked)
  claim is_right_on(track, merged, stays, :permissive)

  prove every conflict in merged { conflict.track == track.name }
}

proof fn one_more_track(
  conflicts: [Conflict],
  found: [Conflict],
  tracks: [Track],
  at: Int,
  stays: [Stay],
  working: Working,
) {
  require timetable.are_valid_tracks(tracks) and 0 <= at < tracks.size
  require every conflict in conflicts {
    any done in tracks[..at] { done.name == conflict.track }
  }

  require each_track_lists_its_blocked(conflicts, tracks[..at], stays, working)
  require every conflict in found { conflict.track == tracks[at].name }
  require lists_the_blocked(found, tracks[at], on_track(stays, tracks[at]), working)
  claim each_track_lists_its_blocked(conflicts + found, tracks[..at + 1], stays, working)

  prove blocked_on(conflicts, tracks[at]).size == 0
}
