// Decides when each train starts to hold its track, which is early if it enters cautiously.

part proofs/entry

import ./portions { Tally, are_one_train }
import ./results { Stay }
import ./timetable { Occupation, Seconds, Track }

// Every train holds its track from its arrival.
pub fn as_planned(occupations: [Occupation]) -> List<Stay> {
  claim result.size == occupations.size
  claim every i, stay in result {
    stay.occupation == occupations[i]
      and stay.start == occupations[i].arrival
      and not stay.is_cautious
  }

  occupations.map(occupation => Stay { occupation, start: occupation.arrival, is_cautious: false })
}

// A train that enters an occupied track holds it from the track's cautious-entry time before its
// arrival. Every other train holds its track from its arrival. The portions of one train enter as
// one, so only a different train makes them cautious.
pub fn with_caution(tracks: [Track], occupations: [Occupation]) -> List<Stay> {
  proved require timetable.is_valid(tracks, occupations)
  claim result.size == occupations.size
  claim every i, stay in result { is_adjusted(stay, tracks, occupations, i) }

  by_track = traffic_by_track(tracks, occupations)
  var stays = List<Stay>()
  for i, occupation in occupations {
    // Each occupation so far has its stay, with the start that the rule gives it.
    invariant stays.size == i
      and every j, stay in stays { is_adjusted(stay, tracks, occupations, j) }

    traffic = by_track.get(occupation.track) else panic("the track was validated")
    Traffic { track, timeline, tally } = traffic
    proof traffic_tells_if_occupied(traffic, tracks, occupations, i)

    // Those that stand there include the train's own portions, so any more are other trains.
    is_cautious = timeline.standing_at(occupation.arrival) > tally.portions_in(occupation, track)
    start = occupation.arrival - if is_cautious { track.cautious_entry } else { 0 }
    stays.push(Stay { occupation, start, is_cautious })
  }

  stays
}

// What it takes to tell whether a train finds one track occupied.
type Traffic { track: Track, timeline: Timeline, tally: Tally }

fn traffic_by_track(tracks: [Track], occupations: [Occupation]) -> Map<Text, Traffic> {
  proved require every occupation in occupations { occupation.arrival < occupation.departure }
  proved require every occupation in occupations {
    any track in tracks { track.name == occupation.track }
  }

  claim every occupation in occupations { result.has(occupation.track) }
  claim every name, traffic in result { traffic.is_for(name, tracks, occupations) }

  groups = occupations.group_by(occupation => occupation.track)
  var by_track = Map<Text, Traffic>()
  for at, track in tracks {
    invariant every done in tracks[..at] {
      if groups.has(done.name) { by_track.has(done.name) }
    }

    if groups.get(track.name) is some(group) {
      prove group == on_track(occupations, track.name)
      (timeline, tally) = (Timeline.of(group), Tally.of(track, group))
      by_track[track.name] = Traffic { track, timeline, tally }
    }
  }

  by_track
}

// One track's arrivals and departures, each in order of time.
type Timeline { arrivals: List<Seconds>, departures: List<Seconds> }

fn Timeline.of(occupations: [Occupation]) -> Timeline {
  proved require every occupation in occupations { occupation.arrival < occupation.departure }
  claim result.counts(occupations)

  arrivals = occupations.map(occupation => occupation.arrival).sorted()
  departures = occupations.map(occupation => occupation.departure).sorted()
  prove every time: Seconds {
    up_to(arrivals, time) - up_to(departures, time) == standing(occupations, time)
  } by {
    arrived_less_departed(occupations, arrivals, departures, time)
  }

  Timeline { arrivals, departures }
}

// Counts the trains that have arrived by this time and haven't yet departed.
fn Timeline.standing_at(self, time: Seconds) -> Int {
  proved require are_ascending(@arrivals) and are_ascending(@departures)
  claim result == up_to(@arrivals, time) - up_to(@departures, time)

  arrived = @arrivals.partition_point(arrival => arrival <= time)
  departed = @departures.partition_point(departure => departure <= time)

  // In a sorted list, such a position is also a count.
  proof count_is_position(@arrivals, arrived, time)
  proof count_is_position(@departures, departed, time)  // The same goes for the departures.
  arrived - departed
}

// Whether the timetable has another train standing on the track as occupation i arrives there.
pub spec fn enters_occupied(track: Track, occupations: [Occupation], i: Int) -> Bool {
  0 <= i < occupations.size and any j, other in occupations {
    j != i
      and other.track == occupations[i].track
      and other.arrival <= occupations[i].arrival < other.departure
      and not are_one_train(track, occupations[i], other)
  }
}

// Whether this is occupation i, with the start that the rule of cautious entry gives it.
pub spec fn is_adjusted(stay: Stay, tracks: [Track], occupations: [Occupation], i: Int) -> Bool {
  occupations.get(i) == stay.occupation and every track in tracks {
    if track.name == stay.occupation.track {
      stay.is_cautious == enters_occupied(track, occupations, i)
        and stay.start
          == stay.occupation.arrival - if stay.is_cautious { track.cautious_entry } else { 0 }
    }
  }
}
