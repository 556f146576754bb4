// Finds the trains on one track that can't get out, because others are in their way.

part proofs/blocking

import ./portions { Place }
import ./results { Conflict, Stay }
import ./timetable { End, Seconds, Track, end_meant }

// Returns a conflict for each blocked departure, earliest first, and then in the order given.
pub fn find_blocked(track: Track, stays: [Stay]) -> List<Conflict> {
  proved require every stay in stays { timetable.has_valid_ends(stay.occupation, track) }
  claim are_the_blocked(result, track, stays)
  claim every conflict in result {
    conflict.track == track.name and conflict.breach is :blocked(_)
  }

  claim result.sorted((a, b) => a.from < b.from)

  if track.open_ends is none { return [] }
  places = portions.places(track, stays)
  var by_start =
    List.filled_by(stays.size, number => Visit.of(stays[number], places[number], track))
  spec visits = by_start
  var by_departure = copy by_start
  by_start.sort_by_int(visit => visit.start)
  by_departure.sort_by_int(visit => visit.departure)
  proof ties_are_in_given_order(by_departure, visits, track, stays)

  var conflicts = List<Conflict>(), present = List<Visit>(), started = 0
  spec var now = Int.min_value()
  for at, leaving in by_departure {
    // `present` has the trains that hold the track just before `now`, the latest departure so far.
    invariant 0 <= started <= by_start.size and present == still_there(by_start[..started], now)

    // Each blocked departure so far has been reported in its turn, and nothing else has.
    invariant are_reported_so_far(conflicts, by_departure[..at], track, stays)
    invariant every conflict in conflicts { conflict.from <= now }

    proof departures_accumulate(by_start[..started], now, leaving.departure)
    while by_start.get(started) is some(visit) and visit.start < leaving.departure {
      decreases by_start.size - started

      present.push(visit)
      started += 1
    }

    // A train is dropped once its departure has passed, even if it was blocked.
    present.retain(visit => visit.departure >= leaving.departure)
    proof present_are_the_holders(present, by_start, visits, started, leaving.departure)
    spec now = leaving.departure

    found = leaving.conflict_with(present, track)
    proof account_is_report(found, leaving, present, visits, track, stays)
    proof one_more_is_reported(conflicts, found, by_departure, at, visits, track, stays)
    if found is some(conflict) { conflicts.push(conflict) }
  }

  proof all_are_reported(conflicts, by_departure, visits, track, stays)
  conflicts
}

// This proves a rule that must always hold: no different train stands between two portions of one,
// even in a timetable with conflicts. Stays i and j are the portions, and k is nearer to an end
// than both or than neither, in the very order that `find_blocked` is proved to judge by.
// Nothing has to call it, since a public lemma is proved for all arguments.
pub proof fn portions_stand_together(
  track: Track,
  stays: [Stay],
  end: End,
  i: Int,
  j: Int,
  k: Int,
) {
  require 0 <= i < stays.size and 0 <= j < stays.size and 0 <= k < stays.size
  require track.open_ends is not none
  require every stay in stays { timetable.has_valid_ends(stay.occupation, track) }
  require portions.are_one_train(track, stays[i].occupation, stays[j].occupation)
  require not portions.are_one_train(track, stays[i].occupation, stays[k].occupation)
  claim stands_nearer(track, stays, end, k, i) == stands_nearer(track, stays, end, k, j)
}

// A stay with both of its ends filled in, and its place in the order of entry.
type Visit {
  place: Place,
  train: Text,
  start: Seconds,
  departure: Seconds,
  enters_by: End,
  leaves_by: End,
}

fn Visit.of(stay: Stay, place: Place, track: Track) -> Visit {
  proved require track.open_ends is not none and timetable.has_valid_ends(stay.occupation, track)

  Visit {
    place,
    train: stay.occupation.train,
    start: stay.start,
    departure: stay.occupation.departure,
    enters_by: track.end_used(stay.occupation.enters_by) else panic("the ends were validated"),
    leaves_by: track.end_used(stay.occupation.leaves_by) else panic("the ends were validated"),
  }
}

// `present` has the trains that hold the track just before this one departs.
fn Visit.conflict_with(self, present: [Visit], track: Track) -> Conflict? {
  claim if are_told_apart(present) { is_account(result, self, present, track) }

  var in_the_way = present.filter(other => other.blocks(self))
  until = try in_the_way.map(other => other.departure).max()
  in_the_way.sort_with((a, b) => b.is_nearer(@leaves_by, a))
  proof nearest_come_first(in_the_way, present, self)
  trains = [@train] + in_the_way.map(other => other.train)
  Conflict { track: track.name, trains, from: @departure, until, breach: :blocked(@leaves_by) }
}

fn Visit.blocks(self, leaving: Visit) -> Bool {
  leaves_with_it = @departure == leaving.departure and @leaves_by == leaving.leaves_by
  @is_nearer(leaving.leaves_by, leaving) and not leaves_with_it
}

// Whether this train is nearer to that end than the other.
fn Visit.is_nearer(self, end: End, other: Visit) -> Bool {
  if @enters_by != other.enters_by { return @enters_by == end }
  if @enters_by == end { @place.is_after(other.place) } else { other.place.is_after(@place) }
}

// There's one conflict for each blocked departure, in its turn, and no other. Here and below, a
// train is known by its position among the track's stays, since names may repeat.
pub spec fn are_the_blocked(conflicts: [Conflict], track: Track, stays: [Stay]) -> Bool {
  conflicts.size == range_list(0, stays.size).count(i => is_blocked(track, stays, i))
    and (every i in 0..stays.size { is_reported_if_blocked(conflicts, track, stays, i) })
    and every conflict in conflicts {
      any i in 0..stays.size { reports(conflict, track, stays, i) }
    }
}

pub spec fn is_reported_if_blocked(
  conflicts: [Conflict],
  track: Track,
  stays: [Stay],
  i: Int,
) -> Bool {
  not is_blocked(track, stays, i)
    or (conflicts.get(turn(track, stays, i)) is some(conflict)
      and reports(conflict, track, stays, i))
}

// Counts the blocked trains that depart before train i, or with it and are given before it.
spec fn turn(track: Track, stays: [Stay], i: Int) -> Int {
  range_list(0, stays.size).count(j => is_blocked(track, stays, j) and departs_first(stays, j, i))
}

spec fn departs_first(stays: [Stay], i: Int, j: Int) -> Bool {
  stays.get(i) is some(a)
    and stays.get(j) is some(b)
    and (a.occupation.departure < b.occupation.departure
      or (a.occupation.departure == b.occupation.departure and i < j))
}

// The conflict has train i's end and departure, the latest departure of those in its way, and just
// those trains after its own name, nearest first.
pub spec fn reports(conflict: Conflict, track: Track, stays: [Stay], i: Int) -> Bool {
  own = stays.get(i) else return false
  conflict.track == track.name
    and conflict.breach is :blocked(end)
    and end == end_meant(track, own.occupation.leaves_by)
    and conflict.from == own.occupation.departure
    and conflict.trains.get(0) == own.occupation.train
    and conflict.trains.size
      == 1 + range_list(0, stays.size).count(j => is_in_the_way(track, stays, j, i))
    and (any j, other in stays {
      is_in_the_way(track, stays, j, i) and other.occupation.departure == conflict.until
    })
    and every j, other in stays {
      if is_in_the_way(track, stays, j, i) {
        other.occupation.departure <= conflict.until
          and conflict.trains.get(1 + met_before(track, stays, end, j, i)) == other.occupation.train
      }
    }
}

// Counts the trains in train i's way that it would meet before train j.
spec fn met_before(track: Track, stays: [Stay], end: End, j: Int, i: Int) -> Int {
  range_list(0, stays.size).count(k => {
    is_in_the_way(track, stays, k, i) and stands_nearer(track, stays, end, j, k)
  })
}

pub spec fn is_blocked(track: Track, stays: [Stay], i: Int) -> Bool {
  any j in 0..stays.size { is_in_the_way(track, stays, j, i) }
}

// Whether train j is in the way as train i departs. None is, on a track that gives no ends.
pub spec fn is_in_the_way(track: Track, stays: [Stay], j: Int, i: Int) -> Bool {
  own = stays.get(i) else return false
  other = stays.get(j) else return false
  end = end_meant(track, own.occupation.leaves_by) else return false
  stands_nearer(track, stays, end, j, i)
    and other.start < own.occupation.departure
    and (other.occupation.departure > own.occupation.departure
      or (other.occupation.departure == own.occupation.departure
        and end_meant(track, other.occupation.leaves_by) != end))
}

// Whether train i is nearer to this end than train j.
spec fn stands_nearer(track: Track, stays: [Stay], end: End, i: Int, j: Int) -> Bool {
  a = stays.get(i)?.occupation else return false
  b = stays.get(j)?.occupation else return false
  i != j
    and if portions.enters_after(track, stays, i, j) {
      end_meant(track, a.enters_by) == end
    } else {
      end_meant(track, b.enters_by) != end
    }
}
