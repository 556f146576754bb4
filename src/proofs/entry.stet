// Why two binary searches and a count of its portions tell whether a train finds its track
// occupied.

part of entry

spec fn on_track(occupations: [Occupation], name: Text) -> [Occupation] {
  occupations.filter(occupation => occupation.track == name)
}

spec fn standing(occupations: [Occupation], time: Int) -> Int {
  occupations.count(occupation => occupation.arrival <= time < occupation.departure)
}

spec fn up_to(times: [Int], limit: Int) -> Int { times.count(time => time <= limit) }

// This stands in for `is_sorted`, which is code, and so can't be called from a `proved require`
// without making a user's build doubt that it returns.
spec fn are_in_order(times: [Int]) -> Bool { times.sorted((a, b) => a < b) }

// This is `Entrance.of`, for a `proved require`, which mustn't call code.
spec fn entrance_made_by(occupation: Occupation, track: Track) -> Entrance? {
  if not gives_name(occupation) { return none }
  end = end_meant(track, occupation.enters_by)
  Entrance { portion_of: try occupation.portion_of, arrival: occupation.arrival, end }
}

spec fn are_counted(portions: Map<Entrance, Int>, track: Track, occupations: [Occupation]) -> Bool {
  every entrance: Entrance {
    (portions.get(entrance) else 0)
      == occupations.count(occupation => entrance_made_by(occupation, track) == entrance)
  }
}

spec fn are_the_first(by_entrance: Map<Entrance, Int>, track: Track, stays: [Stay]) -> Bool {
  every entrance: Entrance {
    by_entrance.get(entrance)
      == stays.find_where(stay => entrance_made_by(stay.occupation, track) == entrance)
  }
}

spec fn portions_with(track: Track, occupations: [Occupation], own: Occupation) -> Int {
  if not gives_name(own) { return 1 }
  occupations.count(other => are_one_train(track, own, other))
}

// This is `portions_in`, for a `proved require`, which mustn't call code.
spec fn Timeline.count_for(self, occupation: Occupation) -> Int {
  entrance = entrance_made_by(occupation, @track) else return 1
  @portions.get(entrance) else 0
}

spec fn meets(own: Occupation, other: Occupation) -> Bool {
  other.track == own.track and other.arrival <= own.arrival < other.departure
}

spec fn Timeline.counts(self, occupations: [Occupation]) -> Bool {
  are_counted(@portions, @track, occupations)
    and are_in_order(@arrivals)
    and are_in_order(@departures)
    and every time: Seconds {
      up_to(@arrivals, time) - up_to(@departures, time) == standing(occupations, time)
    }
}

spec fn Timeline.is_for(self, name: Text, tracks: [Track], occupations: [Occupation]) -> Bool {
  @track.name == name and tracks.has(@track) and @counts(on_track(occupations, name))
}

proof fn count_is_position(times: [Int], position: Int, limit: Int) {
  require 0 <= position <= times.size
  require every i, time in times { (time <= limit) == (i < position) }
  claim up_to(times, limit) == position
}

proof fn arrived_less_departed(
  occupations: [Occupation],
  arrivals: [Int],
  departures: [Int],
  time: Int,
) {
  require every occupation in occupations { occupation.arrival < occupation.departure }
  require is_permutation(arrivals, occupations.map(occupation => occupation.arrival))
  require is_permutation(departures, occupations.map(occupation => occupation.departure))
  claim up_to(arrivals, time) - up_to(departures, time) == standing(occupations, time)
}

proof fn portions_are_found(timeline: Timeline, occupations: [Occupation], i: Int) {
  require 0 <= i < occupations.size

  spec own = occupations[i]
  spec group = on_track(occupations, own.track)

  require are_counted(timeline.portions, timeline.track, group)

  claim timeline.count_for(own) == portions_with(timeline.track, group, own) >= 1
}

proof fn more_than_its_portions_means_another(track: Track, occupations: [Occupation], i: Int) {
  require 0 <= i < occupations.size
  require every occupation in occupations { occupation.arrival < occupation.departure }

  spec own = occupations[i]
  spec group = on_track(occupations, own.track)
  claim (standing(group, own.arrival) > portions_with(track, group, own))
    == enters_occupied(track, occupations, i)

  // Those standing are the train's own portions and the other trains. Without these steps, the
  // proof takes a long search, which a user's build would have to repeat.
  if gives_name(own) {
    portions_and_others(track, occupations, own)
  } else {
    more_than_one_means_another(occupations, i)
  }
}

proof fn more_than_one_means_another(occupations: [Occupation], i: Int) {
  require 0 <= i < occupations.size and occupations[i].arrival < occupations[i].departure

  spec own = occupations[i]
  claim (standing(on_track(occupations, own.track), own.arrival) > 1)
    == any j, other in occupations { j != i and meets(own, other) }
}

proof fn portions_and_others(track: Track, occupations: [Occupation], own: Occupation) {
  require every occupation in occupations { occupation.arrival < occupation.departure }

  spec group = on_track(occupations, own.track)
  claim standing(group, own.arrival)
    == group.count(other => are_one_train(track, own, other))
      + occupations.count(other => meets(own, other) and not are_one_train(track, own, other))
}
