// Finds the stretches of time in which one track's trains overlap or are too long, by following who
// holds it from each change to the next.

part proofs/sweep

import ./results { Conflict, Stay }
import ./rules { Working }
import ./timetable { Seconds, Track }

// Returns a conflict for each such stretch, earliest first. The stays may be in any order.
pub fn find_stretches(track: Track, stays: [Stay], working: Working) -> List<Conflict> {
  proved require every stay in stays { stay.start < stay.occupation.departure }
  claim every conflict in result { is_real(conflict, track, stays, working) }
  claim every conflict in result { is_one_stretch(conflict, stays) }
  claim every conflict in result { lists_trains_by_start(conflict, stays) }
  claim every time: Seconds { is_allowed_or_reported(result, track, stays, working, time) }
  claim follow_each_other(result)

  var by_start = copy stays
  by_start.sort_by_int(stay => stay.start)
  spec in_order = stays.sorted_by(stay => stay.start)
  proof stable_sorts_agree(by_start, in_order, stays, (a, b) => a.start < b.start)

  var conflicts = List<Conflict>(), holders = Holders {}, now = Int.min_value()
  while now < Int.max_value() {
    decreases Int.max_value() - now

    // All that's been reported is real, and nothing before `now` has been missed.
    invariant every conflict in conflicts { is_real(conflict, track, stays, working) }
    invariant every time in Int.min_value()..now {
      is_allowed_or_reported(conflicts, track, stays, working, time)
    }

    // The next conflict can't begin before `now`, so it follows all those that have been reported.
    invariant follow_each_other(conflicts) and every conflict in conflicts { conflict.until <= now }

    // The sweep stops only where a stay starts or ends, so it can't split a conflict.
    invariant is_boundary(stays, now)

    holders.move_to(by_start, now)
    until = holders.next_change(by_start)
    proof holders_stay_until(holders, by_start, now, until)
    proof next_change_is_boundary(holders, by_start, stays, now, until)
    prove every time in now..until { is_permutation(holders.present, holding(stays, time)) } by {
      holding_in_any_order(by_start, stays, time)
    }

    if rules.breach(track, holders.present, working) is some(breach) {
      trains = holders.present.map(stay => stay.occupation.train)
      conflict = Conflict { track: track.name, trains, from: now, until, breach }
      proof conflict_is_real(conflict, holders.present, track, stays, working)
      proof conflict_is_one_stretch(conflict, holders, by_start, stays)
      conflicts.push(conflict)
    } else {
      prove every time in now..until { rules.is_allowed(track, holding(stays, time), working) } by {
        span_in_any_order(track, holders.present, holding(stays, time))
      }
    }

    now = until
  }

  // The loop leaves out the last time of all, by which every train has departed.
  prove holding(stays, Int.max_value()).size == 0
  conflicts
}

// `started` counts the stays that have begun, and `present` has those of them that haven't ended.
type Holders { started: Size = 0, present: List<Stay> = [] }

fn Holders.move_to(edit self, by_start: [Stay], now: Seconds) {
  proved require @are_ready_for(by_start, now)
  claim @are_at(by_start, now)

  @present.retain(stay => now < stay.occupation.departure)
  while by_start.get(@started) is some(stay) and stay.start <= now {
    decreases by_start.size - @started

    if now < stay.occupation.departure { @present.push(stay) }
    @started += 1
  }
}

// Returns the next start or departure, or the last time of all if there are no more.
fn Holders.next_change(self, by_start: [Stay]) -> Seconds {
  claim @is_quiet_until(by_start, result)
  claim @may_change_at(by_start, result)

  var next = by_start.get(@started)?.start else Int.max_value()
  for stay in @present { next = min(next, stay.occupation.departure) }
  next
}

// Those of a track's stays that hold it at this time.
pub spec fn holding(stays: [Stay], time: Int) -> [Stay] {
  stays.filter(stay => stay.start <= time < stay.occupation.departure)
}

// At every instant of the conflict, its trains are just those that hold the track, and they break
// the rules in the way that it says.
pub spec fn is_real(conflict: Conflict, track: Track, stays: [Stay], working: Working) -> Bool {
  conflict.track == track.name
    and conflict.from < conflict.until
    and every time in conflict.from..conflict.until {
      is_permutation(conflict.trains, holding(stays, time).map(stay => stay.occupation.train))
        and rules.describes(conflict.breach, track, holding(stays, time), working)
    }
}

// The conflict runs from one start or departure to the very next, so it's neither split in two nor
// joined with another.
pub spec fn is_one_stretch(conflict: Conflict, stays: [Stay]) -> Bool {
  changes_at(stays, conflict.from)
    and changes_at(stays, conflict.until)
    and every time in conflict.from + 1..conflict.until { not changes_at(stays, time) }
}

spec fn changes_at(stays: [Stay], time: Int) -> Bool {
  any stay in stays { stay.start == time or stay.occupation.departure == time }
}

// The sort is stable, so trains that start together are in the order given.
pub spec fn lists_trains_by_start(conflict: Conflict, stays: [Stay]) -> Bool {
  present = holding(stays.sorted_by(stay => stay.start), conflict.from)
  conflict.trains == present.map(stay => stay.occupation.train)
}

// Each conflict ends before the next begins, so no instant is reported twice.
pub spec fn follow_each_other(conflicts: [Conflict]) -> Bool {
  every j, later in conflicts {
    every i in 0..j { conflicts[i].until <= later.from }
  }
}

pub spec fn is_allowed_or_reported(
  conflicts: [Conflict],
  track: Track,
  stays: [Stay],
  working: Working,
  time: Int,
) -> Bool {
  rules.is_allowed(track, holding(stays, time), working) or is_reported(conflicts, track, time)
}

// A blocked train's conflict doesn't count, so it can't hide one about overlap or length.
pub spec fn is_reported(conflicts: [Conflict], track: Track, time: Int) -> Bool {
  any conflict in conflicts {
    conflict.track == track.name
      and conflict.breach is not :blocked(_)
      and conflict.from <= time < conflict.until
  }
}
