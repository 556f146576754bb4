// What must never happen to a timetable that passes, said without the package's own definitions.
// This file is only here for its proofs, and the package's users can't import it.

must be proved

part src/proofs/harm

import ./platforms { Occupation, Seconds, Stay, Track }

// Without permissive entry, no two trains meet on a track, and no train overhangs one.
pub fn passes_one_at_a_time(tracks: [Track], occupations: [Occupation]) -> Bool {
  claim if succeeds and result { are_apart(occupations) and trains_fit(tracks, occupations) }

  :clear(stays) = platforms.check(tracks, occupations) else return false
  proof exclusive_stays_are_apart(tracks, occupations, stays)
  proof standing_trains_fit(tracks, occupations, stays, :exclusive)
  true
}

// Nor is any train lost, put on a track that doesn't exist, or made to start early.
pub fn stays_one_at_a_time(tracks: [Track], occupations: [Occupation]) -> List<Stay>? {
  claim if succeeds and result is some(stays) {
    are_the_occupations(stays, occupations)
      and are_on_known_tracks(tracks, occupations)
      and every stay in stays { is_as_planned(stay) }
  }

  :clear(stays) = platforms.check(tracks, occupations) else return none
  stays
}

pub fn stays_when_sharing(tracks: [Track], occupations: [Occupation]) -> List<Stay>? {
  // With permissive entry, no train is lost or put on a track that doesn't exist.
  claim if succeeds and result is some(stays) {
    are_the_occupations(stays, occupations) and are_on_known_tracks(tracks, occupations)
  }

  // No train runs in behind another without caution, and no other train is made to start early.
  claim if succeeds and result is some(stays) {
    followers_are_cautious(tracks, stays) and only_followers_are_cautious(stays)
  }

  // The trains at a platform always fit, and still do with those on their approach to it.
  claim if succeeds and result is some(stays) {
    trains_fit(tracks, occupations) and trains_fit_with_approaches(tracks, stays)
  }

  :clear(stays) = platforms.check_permissive(tracks, occupations) else return none
  proof standing_trains_fit(tracks, occupations, stays, :permissive)
  proof holding_trains_fit(tracks, occupations, stays, :permissive)
  stays
}

spec fn are_the_occupations(stays: [Stay], occupations: [Occupation]) -> Bool {
  stays.size == occupations.size and every i, stay in stays { stay.occupation == occupations[i] }
}

// The other laws go track by track, so they'd say nothing of a train that's on none of them.
spec fn are_on_known_tracks(tracks: [Track], occupations: [Occupation]) -> Bool {
  every train in occupations {
    any track in tracks { track.name == train.track }
  }
}

spec fn is_as_planned(stay: Stay) -> Bool {
  not stay.is_cautious and stay.start == stay.occupation.arrival
}

spec fn are_apart(occupations: [Occupation]) -> Bool {
  every i, a in occupations {
    every j, b in occupations {
      i == j or a.track != b.track or a.departure <= b.arrival or b.departure <= a.arrival
    }
  }
}

// Each train is counted with a gap behind it, and the last one's gap may hang over the end.
spec fn trains_fit(tracks: [Track], occupations: [Occupation]) -> Bool {
  every track in tracks {
    every time: Seconds {
      occupations.sum(train => room_taken(train, track, time)) <= track.usable_length + track.gap
    }
  }
}

spec fn room_taken(train: Occupation, track: Track, time: Int) -> Int {
  is_there = train.track == track.name and train.arrival <= time < train.departure
  if is_there { train.length + track.gap } else { 0 }
}

spec fn trains_fit_with_approaches(tracks: [Track], stays: [Stay]) -> Bool {
  every track in tracks {
    every time: Seconds {
      stays.sum(stay => room_held(stay, track, time)) <= track.usable_length + track.gap
    }
  }
}

spec fn room_held(stay: Stay, track: Track, time: Int) -> Int {
  train = stay.occupation
  is_held = train.track == track.name and stay.start <= time < train.departure
  if is_held { train.length + track.gap } else { 0 }
}

spec fn followers_are_cautious(tracks: [Track], stays: [Stay]) -> Bool {
  every track in tracks {
    every i, front in stays {
      every j, rear in stays {
        if i != j
            and front.occupation.track == track.name
            and rear.occupation.track == track.name
            and front.occupation.arrival <= rear.occupation.arrival < front.occupation.departure {
          rear.is_cautious and rear.occupation.arrival - rear.start == track.cautious_entry
        }
      }
    }
  }
}

spec fn only_followers_are_cautious(stays: [Stay]) -> Bool {
  every j, rear in stays {
    is_as_planned(rear) or any i, front in stays {
      i != j
        and front.occupation.track == rear.occupation.track
        and front.occupation.arrival <= rear.occupation.arrival < front.occupation.departure
    }
  }
}
