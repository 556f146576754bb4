// Which trains may hold one track at the same time.

import ./results { Breach, Stay }
import ./timetable { Track }

pub type Working = exclusive | permissive

// Returns what's wrong with having these trains on the track together, if anything is.
pub fn breach(track: Track, present: [Stay], working: Working) -> Breach? {
  claim (result is none) == is_allowed(track, present, working)
  claim if result is some(found) { describes(found, track, present, working) }

  if present.is_empty() { return none }
  if working is :exclusive and present.size > 1 { return :overlap }
  needed = length_needed(track, present)
  if needed > track.usable_length { :too_long(needed) } else { none }
}

fn length_needed(track: Track, present: [Stay]) -> i128 {
  claim result == span(track, present)

  var needed = i128(track.gap) * (present.size - 1)
  for stay in present { needed += stay.occupation.length }
  needed
}

// The length of these trains, with a gap between each two neighbours.
pub spec fn span(track: Track, present: [Stay]) -> Int {
  present.sum(stay => stay.occupation.length) + track.gap * (present.size - 1)
}

pub spec fn is_allowed(track: Track, present: [Stay], working: Working) -> Bool {
  (present.size == 0 or span(track, present) <= track.usable_length)
    and (working is :permissive or present.size <= 1)
}

// Whether this is the right account of why these trains aren't allowed together.
pub spec fn describes(breach: Breach, track: Track, present: [Stay], working: Working) -> Bool {
  is_overlap = working is :exclusive and present.size > 1
  match breach {
    :overlap => is_overlap
    :too_long(needed) => not is_overlap
      and present.size > 0
      and needed == span(track, present)
      and needed > track.usable_length
    :blocked(_) => false
  }
}
