// Decides which of one track's occupations are portions of one train, and so the order in which its
// trains enter.

part proofs/portions

import ./results { Stay }
import ./timetable { End, Occupation, Seconds, Track, end_meant }

// What the portions of one train have in common, apart from their track.
type Entrance { portion_of: Text, arrival: Seconds, end: End? }

// An occupation that gives no name has none, since it can't be a portion.
fn Entrance.of(occupation: Occupation, track: Track) -> Entrance? {
  claim result == entrance_made_by(occupation, track)

  portion_of = try occupation.portion_of
  if portion_of.is_empty() { return none }
  Entrance { portion_of, arrival: occupation.arrival, end: track.end_used(occupation.enters_by) }
}

// How many portions each of one track's trains has.
pub type Tally { counts: Map<Entrance, Int> }

pub fn Tally.of(track: Track, occupations: [Occupation]) -> Tally {
  claim result.is_for(track, occupations)

  var counts = Map<Entrance, Int>()
  for occupation in occupations {
    if Entrance.of(occupation, track) is some(entrance) { counts.increment(entrance) }
  }

  proof portions_are_found(Tally { counts }, track, occupations)
  Tally { counts }
}

// Counts the portions in this occupation's train. A train by itself is one.
pub fn Tally.portions_in(self, occupation: Occupation, track: Track) -> Int {
  proved require @count_for(occupation, track) > 0
  claim result == @count_for(occupation, track)

  entrance = Entrance.of(occupation, track) else return 1
  @counts.get(entrance) else panic("every entrance was counted")
}

// A stay's place in the order of entry. Its `number` is its position among the track's stays as
// given, and `first_portion` is the number of its train's first portion, which may be its own.
pub data Place { arrival: Seconds, first_portion: Int, number: Int }

// Returns the place of each of one track's stays.
pub fn places(track: Track, stays: [Stay]) -> List<Place> {
  claim result.size == stays.size
  claim every i, place in result { place.is_for(track, stays, i) }

  var firsts = Map<Entrance, Int>(), found = List<Place>()
  found.reserve(stays.size)
  for number, stay in stays {
    // The map has the first portion of each train so far, and no later stay can change that.
    invariant are_the_first(firsts, track, stays[..number])
    invariant found.size == number
    invariant every i, place in found { place.is_for(track, stays, i) }

    first_portion = match Entrance.of(stay.occupation, track) {
      some(entrance) => firsts.get_or_insert(entrance, number)
      none => number
    }

    found.push(Place { arrival: stay.occupation.arrival, first_portion, number })
  }

  found
}

// This goes by arrivals, although a cautious approach may start before an earlier train arrives.
// Within a second, a train enters at the place of its first portion, with the others right behind.
pub fn Place.is_after(self, other: Place) -> Bool {
  (@arrival, @first_portion, @number) > (other.arrival, other.first_portion, other.number)
}

pub spec fn gives_name(occupation: Occupation) -> Bool {
  occupation.portion_of is some(name) and name.size > 0
}

// Whether two occupations of this track are portions of one train.
pub spec fn are_one_train(track: Track, a: Occupation, b: Occupation) -> Bool {
  gives_name(a)
    and a.portion_of == b.portion_of
    and a.arrival == b.arrival
    and end_meant(track, a.enters_by) == end_meant(track, b.enters_by)
}

// How many portions this occupation's train has.
pub spec fn portion_count(track: Track, occupations: [Occupation], own: Occupation) -> Int {
  if not gives_name(own) { return 1 }
  occupations.count(other => are_one_train(track, own, other))
}

pub spec fn Tally.is_for(self, track: Track, occupations: [Occupation]) -> Bool {
  every own in occupations {
    @count_for(own, track) == portion_count(track, occupations, own) >= 1
  }
}

// Whether stay i enters after stay j.
pub spec fn enters_after(track: Track, stays: [Stay], i: Int, j: Int) -> Bool {
  a = stays.get(i)?.occupation else return false
  b = stays.get(j)?.occupation else return false
  if a.arrival != b.arrival { return a.arrival > b.arrival }
  (own, other) = (first_portion_of(track, stays, i), first_portion_of(track, stays, j))
  if own == other { i > j } else { own > other }
}

// The position of the first of this track's stays that's a portion of the same train as stay i.
spec fn first_portion_of(track: Track, stays: [Stay], i: Int) -> Int {
  own = stays.get(i) else return i
  stays.find_where(other => are_one_train(track, own.occupation, other.occupation)) else i
}

pub spec fn Place.is_for(self, track: Track, stays: [Stay], i: Int) -> Bool {
  @number == i
    and stays.get(i)?.occupation.arrival == @arrival
    and @first_portion == first_portion_of(track, stays, i)
}
