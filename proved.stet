// What must never happen to a timetable, said without the package's own definitions.
// This file is only here for its proofs, and the package's users can't call its functions.
//
// The laws are the claims of the `pub` functions. Those named `…_one_at_a_time` are about `check`,
// and those named `…_when_sharing` are about `check_permissive`. Up to the last topic, each returns
// the stays of a timetable that's clear. A topic's own terms follow its laws, and its lemmas, if it
// needs any, are in proved/.

must be proved

part proved/common, proved/exits, proved/fit, proved/portions, proved/reports

import ./platforms { Conflict, End, Occupation, Seconds, Stay, Track, Verdict }

// ---- 1. The whole timetable comes back ----

pub fn whole_one_at_a_time(tracks: [Track], occupations: [Occupation]) -> List<Stay>? {
  // No train is lost, or put on a track that doesn't exist.
  claim if succeeds and result is some(stays) {
    are_the_occupations(stays, occupations) and are_on_known_tracks(tracks, occupations)
  }

  :clear(stays) = platforms.check(tracks, occupations) else return none
  stays
}

pub fn whole_when_sharing(tracks: [Track], occupations: [Occupation]) -> List<Stay>? {
  // No train is lost, or put on a track that doesn't exist.
  claim if succeeds and result is some(stays) {
    are_the_occupations(stays, occupations) and are_on_known_tracks(tracks, occupations)
  }

  :clear(stays) = platforms.check_permissive(tracks, occupations) else return none
  stays
}

spec fn are_the_occupations(stays: [Stay], occupations: [Occupation]) -> Bool {
  stays.size == occupations.size and every i, stay in stays { stay.occupation == occupations[i] }
}

// The other laws go track by track, so they'd say nothing of a train that's on none of them.
spec fn are_on_known_tracks(tracks: [Track], occupations: [Occupation]) -> Bool {
  every train in occupations {
    any track in tracks { track.name == train.track }
  }
}

// ---- 2. Fit and overlap ----

pub fn fit_one_at_a_time(tracks: [Track], occupations: [Occupation]) -> List<Stay>? {
  // No two trains meet on a track, and no train overhangs one.
  claim if succeeds and result is not none {
    are_apart(occupations) and trains_fit(tracks, occupations)
  }

  :clear(stays) = platforms.check(tracks, occupations) else return none
  proof exclusive_stays_are_apart(tracks, occupations, stays)
  proof standing_trains_fit(tracks, occupations, stays, :exclusive)
  stays
}

pub fn fit_when_sharing(tracks: [Track], occupations: [Occupation]) -> List<Stay>? {
  // The trains at a platform always fit, and still do with those on their approach to it.
  claim if succeeds and result is some(stays) {
    trains_fit(tracks, occupations) and trains_fit_with_approaches(tracks, stays)
  }

  :clear(stays) = platforms.check_permissive(tracks, occupations) else return none
  proof standing_trains_fit(tracks, occupations, stays, :permissive)
  proof holding_trains_fit(tracks, occupations, stays, :permissive)
  stays
}

spec fn are_apart(occupations: [Occupation]) -> Bool {
  every i, a in occupations {
    every j, b in occupations {
      i == j or a.track != b.track or a.departure <= b.arrival or b.departure <= a.arrival
    }
  }
}

// Each train is counted with a gap behind it, and the last one's gap may hang over the end.
spec fn trains_fit(tracks: [Track], occupations: [Occupation]) -> Bool {
  every track in tracks {
    every time: Seconds {
      occupations.sum(train => room_taken(train, track, time)) <= track.usable_length + track.gap
    }
  }
}

spec fn room_taken(train: Occupation, track: Track, time: Int) -> Int {
  is_there = train.track == track.name and train.arrival <= time < train.departure
  if is_there { train.length + track.gap } else { 0 }
}

spec fn trains_fit_with_approaches(tracks: [Track], stays: [Stay]) -> Bool {
  every track in tracks {
    every time: Seconds { not is_overfull(track, stays, time) }
  }
}

spec fn is_overfull(track: Track, stays: [Stay], time: Int) -> Bool {
  stays.sum(stay => room_held(stay, track, time)) > track.usable_length + track.gap
}

spec fn room_held(stay: Stay, track: Track, time: Int) -> Int {
  if holds(stay, track, time) { stay.occupation.length + track.gap } else { 0 }
}

spec fn holds(stay: Stay, track: Track, time: Int) -> Bool {
  stay.occupation.track == track.name and stay.start <= time < stay.occupation.departure
}

// ---- 3. Cautious entry: the rule ----

pub fn caution_one_at_a_time(tracks: [Track], occupations: [Occupation]) -> List<Stay>? {
  // No train is made to start early.
  claim if succeeds and result is some(stays) {
    every stay in stays { is_as_planned(stay) }
  }

  :clear(stays) = platforms.check(tracks, occupations) else return none
  stays
}

pub fn caution_when_sharing(tracks: [Track], occupations: [Occupation]) -> List<Stay>? {
  // No train runs in behind another without caution, and no other train is made to start early.
  // These two are the whole rule, and leave each stay just one start.
  claim if succeeds and result is some(stays) {
    followers_are_cautious(tracks, stays) and only_followers_are_cautious(tracks, stays)
  }

  :clear(stays) = platforms.check_permissive(tracks, occupations) else return none
  stays
}

spec fn is_as_planned(stay: Stay) -> Bool {
  not stay.is_cautious and stay.start == stay.occupation.arrival
}

spec fn followers_are_cautious(tracks: [Track], stays: [Stay]) -> Bool {
  every track in tracks {
    every i, front in stays {
      every j, rear in stays {
        if i != j
            and front.occupation.track == track.name
            and rear.occupation.track == track.name
            and front.occupation.arrival <= rear.occupation.arrival < front.occupation.departure
            and not are_portions(track, front.occupation, rear.occupation) {
          rear.is_cautious and rear.occupation.arrival - rear.start == track.cautious_entry
        }
      }
    }
  }
}

spec fn only_followers_are_cautious(tracks: [Track], stays: [Stay]) -> Bool {
  every j, rear in stays {
    is_as_planned(rear) or any i, front in stays {
      i != j
        and front.occupation.track == rear.occupation.track
        and front.occupation.arrival <= rear.occupation.arrival < front.occupation.departure
        and any track in tracks {
          track.name == rear.occupation.track
            and not are_portions(track, front.occupation, rear.occupation)
        }
    }
  }
}

// Whether both are portions of one train that arrives on this track.
spec fn are_portions(track: Track, a: Occupation, b: Occupation) -> Bool {
  name = a.portion_of else return false
  name != ""
    and b.portion_of == name
    and a.track == track.name
    and b.track == track.name
    and a.arrival == b.arrival
    and way_through(track, a.enters_by) == way_through(track, b.enters_by)
}

// ---- 4. Cautious entry: cross-checks of the rule ----

// The rule lets off whatever `are_portions` joins, so a slip that was made both there and in src/
// would leave it proved. These laws add nothing to the rule, but each catches a slip of its own.
pub fn cross_checks_when_sharing(tracks: [Track], occupations: [Occupation]) -> List<Stay>? {
  // Whatever names they give, no train runs in without caution behind one that arrived earlier.
  // This fails if `are_portions` joins trains that arrive in different seconds.
  claim if succeeds and result is some(stays) { latecomers_are_cautious(tracks, stays) }

  // An occupation whose name is empty or left out always enters as a train by itself.
  // This fails if `are_portions` joins occupations that give no name.
  claim if succeeds and result is some(stays) { nameless_enter_by_themselves(tracks, stays) }

  // If no train is in portions, the names that occupations give change no start.
  // This trusts `are_portions`, and fails if the rule lets off a train just for giving a name.
  claim if succeeds and result is some(stays) and has_no_portions(tracks, occupations) {
    all_enter_by_themselves(tracks, stays)
  }

  :clear(stays) = platforms.check_permissive(tracks, occupations) else return none
  stays
}

spec fn latecomers_are_cautious(tracks: [Track], stays: [Stay]) -> Bool {
  every track in tracks {
    every front in stays {
      every rear in stays {
        if front.occupation.track == track.name
            and rear.occupation.track == track.name
            and front.occupation.arrival < rear.occupation.arrival < front.occupation.departure {
          rear.is_cautious and rear.occupation.arrival - rear.start == track.cautious_entry
        }
      }
    }
  }
}

spec fn nameless_enter_by_themselves(tracks: [Track], stays: [Stay]) -> Bool {
  every track in tracks {
    every j, rear in stays {
      if (rear.occupation.portion_of else "") == "" { enters_by_itself(track, stays, j, rear) }
    }
  }
}

spec fn all_enter_by_themselves(tracks: [Track], stays: [Stay]) -> Bool {
  every track in tracks {
    every j, rear in stays { enters_by_itself(track, stays, j, rear) }
  }
}

// The rule for stay j, as it would be if there were no such thing as portions.
spec fn enters_by_itself(track: Track, stays: [Stay], j: Int, rear: Stay) -> Bool {
  if rear.occupation.track != track.name { return true }
  is_occupied = any i, front in stays {
    i != j
      and front.occupation.track == rear.occupation.track
      and front.occupation.arrival <= rear.occupation.arrival < front.occupation.departure
  }

  rear.is_cautious == is_occupied
    and rear.occupation.arrival - rear.start
      == if rear.is_cautious { track.cautious_entry } else { 0 }
}

spec fn has_no_portions(tracks: [Track], occupations: [Occupation]) -> Bool {
  every track in tracks {
    every i, a in occupations {
      every j, b in occupations { i == j or not are_portions(track, a, b) }
    }
  }
}

// ---- 5. Getting in and out ----

pub fn exits_one_at_a_time(tracks: [Track], occupations: [Occupation]) -> List<Stay>? {
  // No train goes through another, or through a closed end.
  claim if succeeds and result is not none { trains_get_in_and_out(tracks, occupations) }

  :clear(stays) = platforms.check(tracks, occupations) else return none
  proof exclusive_stays_are_apart(tracks, occupations, stays)
  stays
}

pub fn exits_when_sharing(tracks: [Track], occupations: [Occupation]) -> List<Stay>? {
  // No train goes through another, or through a closed end.
  claim if succeeds and result is not none { trains_get_in_and_out(tracks, occupations) }

  :clear(stays) = platforms.check_permissive(tracks, occupations) else return none
  proof unblocked_trains_get_out(tracks, occupations, stays)
  stays
}

// On a track that says which ends are open, each train has an open end to enter by and one to leave
// by, and two that stand there together can part without passing each other.
spec fn trains_get_in_and_out(tracks: [Track], occupations: [Occupation]) -> Bool {
  every track in tracks {
    every i, first in occupations {
      if track.open_ends is not none and first.track == track.name {
        way_through(track, first.enters_by) is not none
          and way_through(track, first.leaves_by) is not none
          and every j, second in occupations {
            if second.track == track.name
                and enters_before(track, occupations, i, j)
                and second.arrival < first.departure {
              can_part(track, first, second)
            }
          }
      }
    }
  }
}

// The open end that a train uses, if there is one.
spec fn way_through(track: Track, named: End?) -> End? {
  match try track.open_ends {
    :west => if named == End.east { none } else { End.west }
    :east => if named == End.west { none } else { End.east }
    :both => named
  }
}

// The second train to enter stands between the first and the end that it came in by. Whichever
// departs sooner mustn't head for the other, and if they depart together, they mustn't both do so.
spec fn can_part(track: Track, first: Occupation, second: Occupation) -> Bool {
  second_side = way_through(track, second.enters_by)
  first_heads_for_second = way_through(track, first.leaves_by) == second_side
  second_heads_for_first = way_through(track, second.leaves_by) != second_side
  if first.departure < second.departure { return not first_heads_for_second }
  if second.departure < first.departure { return not second_heads_for_first }
  not (first_heads_for_second and second_heads_for_first)
}

spec fn enters_before(track: Track, occupations: [Occupation], i: Int, j: Int) -> Bool {
  a = occupations.get(i) else return false
  b = occupations.get(j) else return false
  if i < j { return not enter_in_reverse(track, occupations[..i], a, b) }
  j < i and enter_in_reverse(track, occupations[..j], b, a)
}

// Whether the two enter in the reverse of the order given, which is `earlier`, then `a`, and later
// `b`. Within one second, that takes a portion of b's train that's given before all of a's.
spec fn enter_in_reverse(
  track: Track,
  earlier: [Occupation],
  a: Occupation,
  b: Occupation,
) -> Bool {
  if a.arrival != b.arrival { return b.arrival < a.arrival }
  any k, leader in earlier {
    are_portions(track, b, leader) and every m in 0..=k { not are_portions(track, a, earlier[m]) }
  }
}

// ---- 6. Portions stay together ----

pub fn portions_when_sharing(tracks: [Track], occupations: [Occupation]) -> List<Stay>? {
  // No train comes apart on its approach.
  claim if succeeds and result is some(stays) { portions_start_together(tracks, stays) }

  // No timetable relies on a different train standing between two portions of one. For a timetable
  // with conflicts, see `portions_stand_together` in src/blocking.stet.
  claim if succeeds and result is not none { portions_can_stay_together(tracks, occupations) }

  :clear(stays) = platforms.check_permissive(tracks, occupations) else return none
  proof unblocked_trains_get_out(tracks, occupations, stays)
  proof portions_get_out_together(tracks, occupations)
  stays
}

spec fn portions_start_together(tracks: [Track], stays: [Stay]) -> Bool {
  every track in tracks {
    every a in stays {
      every b in stays {
        if are_portions(track, a.occupation, b.occupation) {
          a.start == b.start and a.is_cautious == b.is_cautious
        }
      }
    }
  }
}

// A different train that arrives with two portions can enter after both or before both, and still
// part from each. This doesn't say which, so it holds whatever the order of entry is.
spec fn portions_can_stay_together(tracks: [Track], occupations: [Occupation]) -> Bool {
  every track in tracks {
    every a in occupations {
      every b in occupations {
        every other in occupations {
          if track.open_ends is not none
              and are_portions(track, a, b)
              and other.track == track.name
              and other.arrival == a.arrival
              and not are_portions(track, a, other) {
            (can_part(track, a, other) and can_part(track, b, other))
              or (can_part(track, other, a) and can_part(track, other, b))
          }
        }
      }
    }
  }
}

// ---- 7. Reports ----

// A planner is told of every instant at which trains meet or overhang, and never of any other. So a
// safe timetable passes. `stays` stands for the occupations as they were planned.
pub fn conflicts_one_at_a_time(
  tracks: [Track],
  occupations: [Occupation],
  stays: [Stay],
) -> List<Conflict> {
  claim if succeeds
      and are_the_occupations(stays, occupations)
      and stays.all(stay => is_as_planned(stay)) {
    name_the_holders(result, tracks, stays) and every track in tracks {
      every time: Seconds {
        is_in_conflict(result, track, time)
          == (stays_on(track, stays, time).size > 1 or is_overfull(track, stays, time))
      }
    }
  }

  claim if succeeds { result.all(conflict => conflict.breach is not :blocked(_)) }

  found = platforms.check(tracks, occupations)
  spec planned = entry.as_planned(occupations)
  proof report_is_exact(found, tracks, planned, :exclusive)
  proof none_is_blocked(found, tracks, planned)
  if found is :conflicts(conflicts) { conflicts } else { [] }
}

// With permissive entry, that's every instant at which the trains don't fit. `stays` stands for the
// occupations as the rule of cautious entry adjusts them, which a list of conflicts doesn't show.
pub fn conflicts_when_sharing(
  tracks: [Track],
  occupations: [Occupation],
  stays: [Stay],
) -> List<Conflict> {
  spec are_adjusted = are_the_occupations(stays, occupations)
    and followers_are_cautious(tracks, stays)
    and only_followers_are_cautious(tracks, stays)

  claim if succeeds and are_adjusted {
    name_the_holders(result, tracks, stays) and every track in tracks {
      every time: Seconds {
        is_in_conflict(result, track, time) == is_overfull(track, stays, time)
      }
    }
  }

  // A train is reported as blocked at just those seconds in which one would run into another.
  claim if succeeds and are_adjusted { warn_of_just_the_collisions(result, tracks, stays) }

  // The starts behind these conflicts keep portions together, and pass the last cross-check too.
  claim if succeeds and are_adjusted { portions_start_together(tracks, stays) }
  claim if succeeds
      and has_no_portions(tracks, occupations)
      and are_the_occupations(stays, occupations) {
    are_adjusted == all_enter_by_themselves(tracks, stays)
  }

  found = platforms.check_permissive(tracks, occupations)
  spec adjusted = entry.with_caution(tracks, occupations)
  proof entry_laws_fix_the_stays(tracks, occupations, stays, adjusted)
  proof report_is_exact(found, tracks, adjusted, :permissive)
  proof warnings_are_exact(found, tracks, occupations, adjusted)
  if found is :conflicts(conflicts) { conflicts } else { [] }
}

spec fn is_in_conflict(conflicts: [Conflict], track: Track, time: Int) -> Bool {
  any conflict in conflicts {
    conflict.track == track.name
      and conflict.breach is not :blocked(_)
      and conflict.from <= time < conflict.until
  }
}

// Each conflict about overlap or length is on a known track, and names just the trains that hold it
// throughout.
spec fn name_the_holders(conflicts: [Conflict], tracks: [Track], stays: [Stay]) -> Bool {
  every conflict in conflicts {
    if conflict.breach is not :blocked(_) {
      conflict.from < conflict.until and any track in tracks {
        track.name == conflict.track and every time in conflict.from..conflict.until {
          is_permutation(
            conflict.trains,
            stays_on(track, stays, time).map(stay => stay.occupation.train),
          )
        }
      }
    }
  }
}

spec fn stays_on(track: Track, stays: [Stay], time: Int) -> [Stay] {
  stays.filter(stay => holds(stay, track, time))
}

spec fn warn_of_just_the_collisions(conflicts: [Conflict], tracks: [Track], stays: [Stay]) -> Bool {
  (every conflict in conflicts {
    any track in tracks { track.name == conflict.track }
  })
    and every track in tracks {
      every time: Seconds {
        warn_at(conflicts, track, time) == any_collide(track, stays, time)
      }
    }
}

spec fn warn_at(conflicts: [Conflict], track: Track, time: Int) -> Bool {
  any conflict in conflicts {
    conflict.track == track.name and conflict.breach is :blocked(_) and conflict.from == time
  }
}

spec fn any_collide(track: Track, stays: [Stay], time: Int) -> Bool {
  any j, b in stays {
    any i in 0..j { collide(track, stays[..i], stays[i], b, time) }
  }
}

// Whether one of two trains would run into the other by departing at this time. The second to enter
// counts from the start of its approach. `a` was given right after `earlier`, and `b` later.
// Which enters second can depend on `earlier`, since it may have the first portion of either train.
spec fn collide(track: Track, earlier: [Stay], a: Stay, b: Stay, time: Int) -> Bool {
  given = earlier.map(stay => stay.occupation)
  (first, second) = if enter_in_reverse(track, given, a.occupation, b.occupation) {
    (b, a)
  } else {
    (a, b)
  }

  track.open_ends is not none
    and a.occupation.track == track.name
    and b.occupation.track == track.name
    and second.start < first.occupation.departure
    and time == min(a.occupation.departure, b.occupation.departure)
    and not can_part(track, first.occupation, second.occupation)
}
