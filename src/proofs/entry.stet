// Why two binary searches tell whether a train finds its track occupied.

part of entry

spec fn on_track(occupations: [Occupation], name: Text) -> [Occupation] {
  occupations.filter(occupation => occupation.track == name)
}

spec fn standing(occupations: [Occupation], time: Int) -> Int {
  occupations.count(occupation => occupation.arrival <= time < occupation.departure)
}

spec fn up_to(times: [Int], limit: Int) -> Int { times.count(time => time <= limit) }

// This stands in for `is_sorted`, which is code, and so can't be called from a `proved require`
// without making a user's build doubt that it returns.
spec fn are_in_order(times: [Int]) -> Bool { times.sorted((a, b) => a < b) }

spec fn Timeline.counts(self, occupations: [Occupation]) -> Bool {
  are_in_order(@arrivals) and are_in_order(@departures) and every time: Seconds {
    up_to(@arrivals, time) - up_to(@departures, time) == standing(occupations, time)
  }
}

spec fn Timeline.is_for(self, name: Text, tracks: [Track], occupations: [Occupation]) -> Bool {
  @track.name == name and tracks.has(@track) and @counts(on_track(occupations, name))
}

proof fn count_is_position(times: [Int], position: Int, limit: Int) {
  require 0 <= position <= times.size
  require every i, time in times { (time <= limit) == (i < position) }
  claim up_to(times, limit) == position
}

proof fn arrived_less_departed(
  occupations: [Occupation],
  arrivals: [Int],
  departures: [Int],
  time: Int,
) {
  require every occupation in occupations { occupation.arrival < occupation.departure }
  require is_permutation(arrivals, occupations.map(occupation => occupation.arrival))
  require is_permutation(departures, occupations.map(occupation => occupation.departure))
  claim up_to(arrivals, time) - up_to(departures, time) == standing(occupations, time)
}

proof fn more_than_one_means_another(occupations: [Occupation], i: Int) {
  require 0 <= i < occupations.size and occupations[i].arrival < occupations[i].departure

  spec own = occupations[i]
  claim (standing(on_track(occupations, own.track), own.arrival) > 1)
    == enters_occupied(occupations, i)
}
