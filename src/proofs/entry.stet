// Why two binary searches and a count of its portions tell whether a train finds its track
// occupied.

part of entry

spec fn on_track(occupations: [Occupation], name: Text) -> [Occupation] {
  occupations.filter(occupation => occupation.track == name)
}

spec fn standing(occupations: [Occupation], time: Int) -> Int {
  occupations.count(occupation => occupation.arrival <= time < occupation.departure)
}

spec fn up_to(times: [Int], limit: Int) -> Int { times.count(time => time <= limit) }

// This stands in for `is_sorted`, which is code, and so can't be called from a `proved require`
// without making a user's build doubt that it returns.
spec fn are_ascending(times: [Int]) -> Bool { times.sorted((a, b) => a < b) }

spec fn meets(own: Occupation, other: Occupation) -> Bool {
  other.track == own.track and other.arrival <= own.arrival < other.departure
}

spec fn Timeline.counts(self, occupations: [Occupation]) -> Bool {
  are_ascending(@arrivals) and are_ascending(@departures) and every time: Seconds {
    up_to(@arrivals, time) - up_to(@departures, time) == standing(occupations, time)
  }
}

spec fn Traffic.is_for(self, name: Text, tracks: [Track], occupations: [Occupation]) -> Bool {
  @track.name == name
    and tracks.has(@track)
    and @timeline.counts(on_track(occupations, name))
    and @tally.is_for(@track, on_track(occupations, name))
}

proof fn count_is_position(times: [Int], position: Int, limit: Int) {
  require 0 <= position <= times.size
  require every i, time in times { (time <= limit) == (i < position) }
  claim up_to(times, limit) == position
}

proof fn arrived_less_departed(
  occupations: [Occupation],
  arrivals: [Int],
  departures: [Int],
  time: Int,
) {
  require every occupation in occupations { occupation.arrival < occupation.departure }
  require is_permutation(arrivals, occupations.map(occupation => occupation.arrival))
  require is_permutation(departures, occupations.map(occupation => occupation.departure))
  claim up_to(arrivals, time) - up_to(departures, time) == standing(occupations, time)
}

proof fn traffic_tells_if_occupied(
  traffic: Traffic,
  tracks: [Track],
  occupations: [Occupation],
  i: Int,
) {
  require 0 <= i < occupations.size and traffic.is_for(occupations[i].track, tracks, occupations)
  require every occupation in occupations { occupation.arrival < occupation.departure }

  spec own = occupations[i]
  spec count = traffic.tally.count_for(own, traffic.track)
  spec arrived = up_to(traffic.timeline.arrivals, own.arrival)
  spec departed = up_to(traffic.timeline.departures, own.arrival)
  claim count > 0 and (arrived - departed > count) == enters_occupied(traffic.track, occupations, i)

  more_than_its_portions_means_another(traffic.track, occupations, i)
}

proof fn more_than_its_portions_means_another(track: Track, occupations: [Occupation], i: Int) {
  require 0 <= i < occupations.size
  require every occupation in occupations { occupation.arrival < occupation.departure }

  spec own = occupations[i]
  spec group = on_track(occupations, own.track)
  claim (standing(group, own.arrival) > portions.portion_count(track, group, own))
    == enters_occupied(track, occupations, i)

  // Those standing are the train's own portions and the other trains. Without these steps, the
  // proof takes a long search, which a user's build would have to repeat.
  if portions.gives_name(own) {
    portions_and_others(track, occupations, own)
  } else {
    more_than_one_means_another(occupations, i)
  }
}

proof fn more_than_one_means_another(occupations: [Occupation], i: Int) {
  require 0 <= i < occupations.size and occupations[i].arrival < occupations[i].departure

  spec own = occupations[i]
  claim (standing(on_track(occupations, own.track), own.arrival) > 1)
    == any j, other in occupations { j != i and meets(own, other) }
}

proof fn portions_and_others(track: Track, occupations: [Occupation], own: Occupation) {
  require every occupation in occupations { occupation.arrival < occupation.departure }

  spec group = on_track(occupations, own.track)
  claim standing(group, own.arrival)
    == group.count(other => are_one_train(track, own, other))
      + occupations.count(other => meets(own, other) and not are_one_train(track, own, other))
}
