// Decides when each train starts to hold its track.

import ./rules { Stay }
import ./timetable { Occupation }

// Every train holds its track from its arrival.
pub fn as_planned(occupations: [Occupation]) -> List<Stay> {
  claim result.size == occupations.size
  claim every i, stay in result {
    stay.occupation == occupations[i]
      and stay.start == occupations[i].arrival
      and not stay.is_cautious
  }

  occupations.map(occupation => Stay { occupation, start: occupation.arrival, is_cautious: false })
}
