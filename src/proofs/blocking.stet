// Why one pass over the departures finds just the blocked trains, and those in their way.

part of blocking

spec fn are_visits(visits: [Visit], track: Track, stays: [Stay]) -> Bool {
  track.open_ends is not none
    and visits.size == stays.size
    and every i, visit in visits { visit.place.number == i and visit.stands_for(track, stays) }
}

spec fn Visit.stands_for(self, track: Track, stays: [Stay]) -> Bool {
  stays.get(@place.number) is some(stay)
    and @place.is_for(track, stays, @place.number)
    and @train == stay.occupation.train
    and @start == stay.start
    and @departure == stay.occupation.departure
    and @enters_by == end_meant(track, stay.occupation.enters_by)
    and @leaves_by == end_meant(track, stay.occupation.leaves_by)
}

spec fn are_told_apart(visits: [Visit]) -> Bool {
  every a in visits {
    every b in visits { a.place.number != b.place.number or a == b }
  }
}

spec fn still_there(visits: [Visit], time: Int) -> [Visit] {
  visits.filter(visit => visit.departure >= time)
}

spec fn holding_before(visits: [Visit], time: Int) -> [Visit] {
  visits.filter(visit => visit.start < time <= visit.departure)
}

proof fn departures_accumulate(visits: [Visit], earlier: Int, later: Int) {
  require earlier <= later
  claim still_there(still_there(visits, earlier), later) == still_there(visits, later)
}

proof fn present_are_the_holders(
  present: [Visit],
  by_start: [Visit],
  visits: [Visit],
  started: Int,
  time: Int,
) {
  require is_permutation(by_start, visits) and by_start.sorted((a, b) => a.start < b.start)
  require 0 <= started <= by_start.size and present == still_there(by_start[..started], time)
  require every visit in by_start[..started] { visit.start < time }
  require started == by_start.size or time <= by_start[started].start
  claim is_permutation(present, holding_before(visits, time))

  prove present == holding_before(by_start, time)
}

spec fn blockers(visits: [Visit], leaving: Visit) -> [Visit] {
  visits.filter(other => other.blocks(leaving))
}

spec fn place_among(visits: [Visit], other: Visit, leaving: Visit) -> Int {
  visits.count(visit => visit.blocks(leaving) and other.is_nearer(leaving.leaves_by, visit))
}

// This is `reports`, said of the visits that are present.
spec fn is_account(found: Conflict?, leaving: Visit, present: [Visit], track: Track) -> Bool {
  conflict = found else return every other in present { not other.blocks(leaving) }
  conflict.track == track.name
    and conflict.breach is :blocked(end)
    and end == leaving.leaves_by
    and conflict.from == leaving.departure
    and conflict.trains.get(0) == leaving.train
    and conflict.trains.size == 1 + present.count(other => other.blocks(leaving))
    and (any other in present { other.blocks(leaving) and other.departure == conflict.until })
    and every other in present {
      if other.blocks(leaving) {
        other.departure <= conflict.until
          and conflict.trains.get(1 + place_among(present, other, leaving)) == other.train
      }
    }
}

proof fn nearest_come_first(in_the_way: [Visit], present: [Visit], leaving: Visit) {
  require is_permutation(in_the_way, blockers(present, leaving))
  require in_the_way.sorted((a, b) => b.is_nearer(leaving.leaves_by, a))
  claim if are_told_apart(present) {
    every other in present {
      if other.blocks(leaving) {
        in_the_way.get(place_among(present, other, leaving)) == other
      }
    }
  }

  if not are_told_apart(present) { return }
  prove every other in in_the_way {
    place_among(present, other, leaving) == place_among(in_the_way, other, leaving)
  }

  prove every k, other in in_the_way {
    in_the_way.get(place_among(in_the_way, other, leaving)) == other
  } by {
    place_in_sorted(in_the_way, leaving, k)
  }
}

proof fn place_in_sorted(in_the_way: [Visit], leaving: Visit, k: Int) {
  require 0 <= k < in_the_way.size and are_told_apart(in_the_way)
  require every visit in in_the_way { visit.blocks(leaving) }
  require in_the_way.sorted((a, b) => b.is_nearer(leaving.leaves_by, a))
  claim in_the_way.get(place_among(in_the_way, in_the_way[k], leaving)) == in_the_way[k]

  if k > 0 and in_the_way[k - 1] == in_the_way[k] { place_in_sorted(in_the_way, leaving, k - 1) }
}

proof fn count_by_number(visits: [Visit], f: fn(Visit) -> Bool, g: fn(Int) -> Bool) {
  require every i, visit in visits { f(visit) == g(i) }
  claim visits.count(f) == range_list(0, visits.size).count(g)
}

proof fn count_holders(
  present: [Visit],
  visits: [Visit],
  time: Int,
  f: fn(Visit) -> Bool,
  g: fn(Int) -> Bool,
) {
  require is_permutation(present, holding_before(visits, time))
  require every i, visit in visits { (visit.start < time <= visit.departure and f(visit)) == g(i) }
  claim present.count(f) == range_list(0, visits.size).count(g)

  prove present.count(f) == holding_before(visits, time).count(f)
}

spec fn is_finding(found: Conflict?, track: Track, stays: [Stay], i: Int) -> Bool {
  (found is not none) == is_blocked(track, stays, i)
    and if found is some(conflict) { reports(conflict, track, stays, i) }
}

proof fn account_is_report(
  found: Conflict?,
  leaving: Visit,
  present: [Visit],
  visits: [Visit],
  track: Track,
  stays: [Stay],
) {
  require are_visits(visits, track, stays) and leaving.stands_for(track, stays)
  require is_permutation(present, holding_before(visits, leaving.departure))
  require if are_told_apart(present) { is_account(found, leaving, present, track) }
  claim is_finding(found, track, stays, leaving.place.number)

  spec i = leaving.place.number
  spec end = leaving.leaves_by
  prove every other in present { visits.get(other.place.number) == other }
  prove are_told_apart(present)

  prove every j, other in visits {
    is_in_the_way(track, stays, j, i) == (present.has(other) and other.blocks(leaving))
  }

  count_holders(
    present,
    visits,
    leaving.departure,
    other => other.blocks(leaving),
    j => is_in_the_way(track, stays, j, i),
  )

  prove every j, other in visits {
    place_among(present, other, leaving) == met_before(track, stays, end, j, i)
  } by {
    count_holders(
      present,
      visits,
      leaving.departure,
      visit => visit.blocks(leaving) and other.is_nearer(end, visit),
      k => is_in_the_way(track, stays, k, i) and stands_nearer(track, stays, end, j, k),
    )
  }
}

spec fn are_in_turn(by_departure: [Visit], track: Track, stays: [Stay]) -> Bool {
  every j, later in by_departure {
    later.stands_for(track, stays) and every i in 0..j {
      departs_first(stays, by_departure[i].place.number, later.place.number)
    }
  }
}

proof fn ties_are_in_given_order(
  by_departure: [Visit],
  visits: [Visit],
  track: Track,
  stays: [Stay],
) {
  require are_visits(visits, track, stays)
  require by_departure.sorted((a, b) => a.departure < b.departure)
  require keeps_ties(by_departure, visits, (a, b) => a.departure < b.departure)
  claim are_in_turn(by_departure, track, stays)
}

spec fn are_reported_so_far(
  conflicts: [Conflict],
  done: [Visit],
  track: Track,
  stays: [Stay],
) -> Bool {
  conflicts.size == done.count(visit => is_blocked(track, stays, visit.place.number))
    and (every visit in done {
      is_reported_if_blocked(conflicts, track, stays, visit.place.number)
    })
    and every conflict in conflicts {
      any i in 0..stays.size { reports(conflict, track, stays, i) }
    }
}

proof fn turn_is_count(
  by_departure: [Visit],
  at: Int,
  visits: [Visit],
  track: Track,
  stays: [Stay],
) {
  require are_visits(visits, track, stays) and is_permutation(by_departure, visits)
  require are_in_turn(by_departure, track, stays) and 0 <= at < by_departure.size
  claim turn(track, stays, by_departure[at].place.number)
    == by_departure[..at].count(visit => is_blocked(track, stays, visit.place.number))

  spec i = by_departure[at].place.number
  count_by_number(
    visits,
    visit => is_blocked(track, stays, visit.place.number)
      and departs_first(stays, visit.place.number, i),
    j => is_blocked(track, stays, j) and departs_first(stays, j, i),
  )

  count_of_prefix(
    by_departure,
    at,
    visit => is_blocked(track, stays, visit.place.number)
      and departs_first(stays, visit.place.number, i),
    visit => is_blocked(track, stays, visit.place.number),
  )
}

proof fn count_of_prefix(visits: [Visit], at: Int, f: fn(Visit) -> Bool, g: fn(Visit) -> Bool) {
  require 0 <= at <= visits.size and every k, visit in visits { f(visit) == (k < at and g(visit)) }
  claim visits.count(f) == visits[..at].count(g)
}

proof fn one_more_is_reported(
  conflicts: [Conflict],
  found: Conflict?,
  by_departure: [Visit],
  at: Int,
  visits: [Visit],
  track: Track,
  stays: [Stay],
) {
  require are_visits(visits, track, stays) and is_permutation(by_departure, visits)
  require are_in_turn(by_departure, track, stays) and 0 <= at < by_departure.size
  require are_reported_so_far(conflicts, by_departure[..at], track, stays)
  require is_finding(found, track, stays, by_departure[at].place.number)
  claim are_reported_so_far(
    if found is some(conflict) { conflicts + [conflict] } else { conflicts },
    by_departure[..at + 1],
    track,
    stays,
  )

  turn_is_count(by_departure, at, visits, track, stays)
}

proof fn all_are_reported(
  conflicts: [Conflict],
  by_departure: [Visit],
  visits: [Visit],
  track: Track,
  stays: [Stay],
) {
  require are_visits(visits, track, stays) and is_permutation(by_departure, visits)
  require are_reported_so_far(conflicts, by_departure, track, stays)
  claim are_the_blocked(conflicts, track, stays)

  count_by_number(
    visits,
    visit => is_blocked(track, stays, visit.place.number),
    i => is_blocked(track, stays, i),
  )
}
