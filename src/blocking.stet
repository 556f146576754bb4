// Finds the trains on one track that can't get out, because others are in their way.

import ./rules { Stay }
import ./sweep { Conflict }
import ./timetable { End, OpenEnds, Seconds, Track }

// Returns a conflict for each blocked departure, earliest first, and then in the order given.
pub fn conflicts_on(track: Track, stays: [Stay]) -> List<Conflict> {
  proved require every stay in stays { timetable.has_valid_ends(stay.occupation, track) }

  open_ends = track.open_ends else return []
  var by_start = List.filled_by(stays.size, number => Visit.of(stays[number], number, open_ends))
  var by_departure = copy by_start
  by_start.sort_by_int(visit => visit.start)
  by_departure.sort_by_int(visit => visit.departure)

  var conflicts = List<Conflict>(), present = List<Visit>(), started = 0
  for leaving in by_departure {
    while by_start.get(started) is some(visit) and visit.start < leaving.departure {
      decreases by_start.size - started

      present.push(visit)
      started += 1
    }

    // A train is dropped once its departure has passed, even if it was blocked.
    present.retain(visit => visit.departure >= leaving.departure)
    if leaving.conflict_with(present, track) is some(conflict) { conflicts.push(conflict) }
  }

  conflicts
}

// A stay with both of its ends filled in, and its position among the track's stays as given.
type Visit {
  number: Int,
  train: Text,
  start: Seconds,
  arrival: Seconds,
  departure: Seconds,
  enters_by: End,
  leaves_by: End,
}

fn Visit.of(stay: Stay, number: Int, open_ends: OpenEnds) -> Visit {
  Visit {
    number,
    train: stay.occupation.train,
    start: stay.start,
    arrival: stay.occupation.arrival,
    departure: stay.occupation.departure,
    enters_by: end_used(stay.occupation.enters_by, open_ends),
    leaves_by: end_used(stay.occupation.leaves_by, open_ends),
  }
}

fn end_used(named: End?, open_ends: OpenEnds) -> End {
  match open_ends {
    :west => :west
    :east => :east
    :both => named else panic("the ends were validated")
  }
}

// `present` has the trains that hold the track just before this one departs.
fn Visit.conflict_with(self, present: [Visit], track: Track) -> Conflict? {
  var in_the_way = present.filter(other => other.blocks(self))
  until = try in_the_way.map(other => other.departure).max()
  in_the_way.sort_with((a, b) => b.is_nearer(@leaves_by, a))
  trains = [@train] + in_the_way.map(other => other.train)
  Conflict { track: track.name, trains, from: @departure, until, breach: :blocked(@leaves_by) }
}

fn Visit.blocks(self, leaving: Visit) -> Bool {
  leaves_with_it = @departure == leaving.departure and @leaves_by == leaving.leaves_by
  @is_nearer(leaving.leaves_by, leaving) and not leaves_with_it
}

// Whether this train is nearer to that end than the other. The one that entered last decides it.
fn Visit.is_nearer(self, end: End, other: Visit) -> Bool {
  if @enters_after(other) {
    @enters_by == end
  } else {
    other.enters_after(self) and other.enters_by != end
  }
}

// This goes by arrivals, although a cautious approach may start before an earlier train arrives.
fn Visit.enters_after(self, other: Visit) -> Bool {
  (@arrival, @number) > (other.arrival, other.number)
}
