// Decides which occupations enter as one train, and when each starts to hold its track.

part proofs/entry

import ./results { Stay }
import ./timetable { End, Occupation, Seconds, Track, end_meant }

// Every train holds its track from its arrival.
pub fn as_planned(occupations: [Occupation]) -> List<Stay> {
  claim result.size == occupations.size
  claim every i, stay in result {
    stay.occupation == occupations[i]
      and stay.start == occupations[i].arrival
      and not stay.is_cautious
  }

  occupations.map(occupation => Stay { occupation, start: occupation.arrival, is_cautious: false })
}

// A train that enters an occupied track holds it from the track's cautious-entry time before its
// arrival. Every other train holds its track from its arrival. The portions of one train enter as
// one, so only a different train makes them cautious.
pub fn with_caution(tracks: [Track], occupations: [Occupation]) -> List<Stay> {
  proved require timetable.is_valid(tracks, occupations)
  claim result.size == occupations.size
  claim every i, stay in result { is_adjusted(stay, tracks, occupations, i) }

  timelines = timelines_by_track(tracks, occupations)
  var stays = List<Stay>()
  for i, occupation in occupations {
    invariant stays.size == i
    invariant every j, stay in stays { is_adjusted(stay, tracks, occupations, j) }

    timeline = timelines.get(occupation.track) else panic("the track was validated")

    // The timeline has this train's portions, and any more that stand there are other trains.
    proof portions_are_found(timeline, occupations, i)
    proof more_than_its_portions_means_another(timeline.track, occupations, i)

    // The count includes each portion of the train that's arriving.
    is_cautious = timeline.standing_at(occupation.arrival) > timeline.portions_in(occupation)
    prove is_cautious == enters_occupied(timeline.track, occupations, i)
    start = occupation.arrival - if is_cautious { timeline.track.cautious_entry } else { 0 }
    stays.push(Stay { occupation, start, is_cautious })
  }

  stays
}

// Returns, for each of one track's stays, the position of its train's first portion. A train by
// itself has its own position.
pub fn first_portions(track: Track, stays: [Stay]) -> List<Int> {
  claim result.size == stays.size
  claim every i, first in result { first == first_portion(track, stays, i) }

  var by_entrance = Map<Entrance, Int>(), firsts = List<Int>()
  for number, stay in stays {
    // The map has the first portion of each train so far, and no later stay can change that.
    invariant are_the_first(by_entrance, track, stays[..number])
    invariant firsts.size == number
    invariant every i, first in firsts { first == first_portion(track, stays, i) }

    firsts.push(match Entrance.of(stay.occupation, track) {
      some(entrance) => by_entrance.get_or_insert(entrance, number)
      none => number
    })
  }

  firsts
}

// What the portions of one train have in common, apart from their track.
type Entrance { portion_of: Text, arrival: Seconds, end: End? }

fn Entrance.of(occupation: Occupation, track: Track) -> Entrance? {
  claim result == entrance_made_by(occupation, track)

  portion_of = try occupation.portion_of
  if portion_of.is_empty() { return none }
  Entrance { portion_of, arrival: occupation.arrival, end: track.end_used(occupation.enters_by) }
}

// One track's arrivals and departures, each in order of time, and how many portions make each
// entrance.
type Timeline {
  track: Track,
  arrivals: List<Seconds>,
  departures: List<Seconds>,
  portions: Map<Entrance, Int>,
}

fn timelines_by_track(tracks: [Track], occupations: [Occupation]) -> Map<Text, Timeline> {
  proved require every occupation in occupations { occupation.arrival < occupation.departure }
  proved require every occupation in occupations {
    any track in tracks { track.name == occupation.track }
  }

  claim every occupation in occupations { result.has(occupation.track) }
  claim every name, timeline in result { timeline.is_for(name, tracks, occupations) }

  by_track = occupations.group_by(occupation => occupation.track)
  var timelines = Map<Text, Timeline>()
  for at, track in tracks {
    invariant every done in tracks[..at] {
      if by_track.has(done.name) { timelines.has(done.name) }
    }

    invariant every name, timeline in timelines { timeline.is_for(name, tracks, occupations) }

    if by_track.get(track.name) is some(group) {
      prove group == on_track(occupations, track.name)
      timelines[track.name] = Timeline.of(track, group)
    }
  }

  timelines
}

fn Timeline.of(track: Track, occupations: [Occupation]) -> Timeline {
  proved require every occupation in occupations { occupation.arrival < occupation.departure }
  claim result.track == track and result.counts(occupations)

  arrivals = occupations.map(occupation => occupation.arrival).sorted()
  departures = occupations.map(occupation => occupation.departure).sorted()
  prove every time: Seconds {
    up_to(arrivals, time) - up_to(departures, time) == standing(occupations, time)
  } by {
    arrived_less_departed(occupations, arrivals, departures, time)
  }

  Timeline { track, arrivals, departures, portions: count_portions(track, occupations) }
}

fn count_portions(track: Track, occupations: [Occupation]) -> Map<Entrance, Int> {
  claim are_counted(result, track, occupations)

  var portions = Map<Entrance, Int>()
  for occupation in occupations {
    if Entrance.of(occupation, track) is some(entrance) { portions.increment(entrance) }
  }

  portions
}

// Counts the portions in this occupation's train. A train by itself is one.
fn Timeline.portions_in(self, occupation: Occupation) -> Int {
  proved require @count_for(occupation) > 0
  claim result == @count_for(occupation)

  entrance = Entrance.of(occupation, @track) else return 1
  @portions.get(entrance) else panic("every entrance was counted")
}

// Counts the trains that have arrived by this time and haven't yet departed.
fn Timeline.standing_at(self, time: Seconds) -> Int {
  proved require are_in_order(@arrivals) and are_in_order(@departures)
  claim result == up_to(@arrivals, time) - up_to(@departures, time)

  arrived = @arrivals.partition_point(arrival => arrival <= time)
  departed = @departures.partition_point(departure => departure <= time)

  // In a sorted list, each of those positions is also a count.
  proof count_is_position(@arrivals, arrived, time)
  proof count_is_position(@departures, departed, time)
  arrived - departed
}

spec fn gives_name(occupation: Occupation) -> Bool {
  occupation.portion_of is some(name) and name.size > 0
}

// Whether two occupations of this track are portions of one train.
pub spec fn are_one_train(track: Track, a: Occupation, b: Occupation) -> Bool {
  gives_name(a)
    and a.portion_of == b.portion_of
    and a.arrival == b.arrival
    and end_meant(track, a.enters_by) == end_meant(track, b.enters_by)
}

// The position of the first of this track's stays that's a portion of the same train as stay i.
pub spec fn first_portion(track: Track, stays: [Stay], i: Int) -> Int {
  own = stays.get(i) else return i
  stays.find_where(other => are_one_train(track, own.occupation, other.occupation)) else i
}

// Whether the timetable has another train standing on the track as occupation i arrives there.
pub spec fn enters_occupied(track: Track, occupations: [Occupation], i: Int) -> Bool {
  0 <= i < occupations.size and any j, other in occupations {
    j != i
      and other.track == occupations[i].track
      and other.arrival <= occupations[i].arrival < other.departure
      and not are_one_train(track, occupations[i], other)
  }
}

// Whether this is occupation i, with the start that the rule of cautious entry gives it.
pub spec fn is_adjusted(stay: Stay, tracks: [Track], occupations: [Occupation], i: Int) -> Bool {
  occupations.get(i) == stay.occupation and every track in tracks {
    if track.name == stay.occupation.track {
      stay.is_cautious == enters_occupied(track, occupations, i)
        and stay.start
          == stay.occupation.arrival - if stay.is_cautious { track.cautious_entry } else { 0 }
    }
  }
}
