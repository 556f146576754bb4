// What must never happen to a timetable that passes, said without the package's own definitions.
// This file is only here for its proofs, and the package's users can't import it.

must be proved

part src/proofs/harm

import ./platforms { Occupation, Seconds, Stay, Track }

// Without permissive entry, no two trains meet on a track, and no train overhangs one.
pub fn passes_one_at_a_time(tracks: [Track], occupations: [Occupation]) -> Bool {
  claim if succeeds and result { are_apart(occupations) and trains_fit(tracks, occupations) }

  :clear(stays) = platforms.check(tracks, occupations) else return false
  proof exclusive_stays_are_apart(tracks, occupations, stays)
  proof standing_trains_fit(tracks, occupations, stays, :exclusive)
  true
}

// With it, the trains at a platform always fit, and none runs in behind another without caution.
pub fn stays_when_sharing(tracks: [Track], occupations: [Occupation]) -> List<Stay>? {
  claim if succeeds and result is some(stays) {
    trains_fit(tracks, occupations) and followers_are_cautious(tracks, stays)
  }

  :clear(stays) = platforms.check_permissive(tracks, occupations) else return none
  proof standing_trains_fit(tracks, occupations, stays, :permissive)
  stays
}

spec fn are_apart(occupations: [Occupation]) -> Bool {
  every i, a in occupations {
    every j, b in occupations {
      i == j or a.track != b.track or a.departure <= b.arrival or b.departure <= a.arrival
    }
  }
}

// Each train is counted with a gap behind it, and the last one's gap may hang over the end.
spec fn trains_fit(tracks: [Track], occupations: [Occupation]) -> Bool {
  every track in tracks {
    every time: Seconds {
      occupations.sum(train => room_taken(train, track, time)) <= track.usable_length + track.gap
    }
  }
}

spec fn room_taken(train: Occupation, track: Track, time: Int) -> Int {
  is_there = train.track == track.name and train.arrival <= time < train.departure
  if is_there { train.length + track.gap } else { 0 }
}

spec fn followers_are_cautious(tracks: [Track], stays: [Stay]) -> Bool {
  every track in tracks {
    every i, front in stays {
      every j, rear in stays {
        if i != j
            and front.occupation.track == track.name
            and rear.occupation.track == track.name
            and front.occupation.arrival <= rear.occupation.arrival < front.occupation.departure {
          rear.is_cautious and rear.occupation.arrival - rear.start == track.cautious_entry
        }
      }
    }
  }
}
