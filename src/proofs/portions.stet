// Why a map that's keyed by entrance finds just the portions of each train.

part of portions

// This is `Entrance.of`, for the spec functions below.
spec fn entrance_made_by(occupation: Occupation, track: Track) -> Entrance? {
  if not gives_name(occupation) { return none }
  end = end_meant(track, occupation.enters_by)
  Entrance { portion_of: try occupation.portion_of, arrival: occupation.arrival, end }
}

spec fn are_counted(counts: Map<Entrance, Int>, track: Track, occupations: [Occupation]) -> Bool {
  every entrance: Entrance {
    (counts.get(entrance) else 0)
      == occupations.count(occupation => entrance_made_by(occupation, track) == entrance)
  }
}

spec fn are_the_first(firsts: Map<Entrance, Int>, track: Track, stays: [Stay]) -> Bool {
  every entrance: Entrance {
    firsts.get(entrance)
      == stays.find_where(stay => entrance_made_by(stay.occupation, track) == entrance)
  }
}

// This is `portions_in`, for a `proved require`, which mustn't call code.
pub spec fn Tally.count_for(self, occupation: Occupation, track: Track) -> Int {
  entrance = entrance_made_by(occupation, track) else return 1
  @counts.get(entrance) else 0
}

proof fn portions_are_found(tally: Tally, track: Track, occupations: [Occupation]) {
  require are_counted(tally.counts, track, occupations)
  claim tally.is_for(track, occupations)
}
