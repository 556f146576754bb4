// Checks that a timetable never puts two trains where both can't fit, or where one can't get out.

pub module

must be proved
must not panic
must terminate

import ./src/blocking
import ./src/entry
import ./src/results
import ./src/rules
import ./src/timetable
import ./src/verdict

pub type Centimetres = timetable.Centimetres
pub type Seconds = timetable.Seconds
pub type End = timetable.End
pub type OpenEnds = timetable.OpenEnds
pub type Track = timetable.Track
pub type Occupation = timetable.Occupation

pub type Verdict = results.Verdict
pub type Stay = results.Stay
pub type Conflict = results.Conflict
pub type Breach = results.Breach

pub type InvalidInput = timetable.InvalidInput
pub type TrackFault = timetable.TrackFault
pub type OccupationFault = timetable.OccupationFault

// A third public function could offer permissive working without the mark, so none may reach the
// code that judges a track or makes an entry cautious.
claim never uses rules.breach except [check, check_permissive]
claim never uses blocking.find_blocked except [check, check_permissive]
claim never uses entry.with_caution except [check_permissive]

// Checks a timetable under the normal rule, that a track holds one train at a time. A train also
// has to fit its track. Nothing is adjusted, so each stay starts at its train's arrival.
pub fn check(tracks: [Track], occupations: [Occupation]) -> Verdict fails InvalidInput
    uses nothing {
  claim succeeds == timetable.is_valid(tracks, occupations)
  claim if fails error { timetable.names_first_bad_record(error, tracks, occupations) }
  claim if succeeds {
    verdict.is_right(result, tracks, entry.as_planned(occupations), :exclusive)
  }

  timetable.validate(tracks, occupations)
  verdict.judge(tracks, entry.as_planned(occupations), :exclusive)
}

// Checks a timetable in which trains may share a track, as long as they fit with the gaps between
// them. A train that enters an occupied track holds it from the track's cautious-entry time before
// its arrival, and its length counts from then. The portions of one train enter as one. On a track
// that says which ends are open, each train also has to be able to get out.
pub restricted fn check_permissive(tracks: [Track], occupations: [Occupation]) -> Verdict
    fails InvalidInput uses nothing {
  weakens "A train may run into a platform track that another train occupies."
  claim succeeds == timetable.is_valid(tracks, occupations)
  claim if fails error { timetable.names_first_bad_record(error, tracks, occupations) }
  claim if succeeds {
    verdict.is_right(result, tracks, entry.with_caution(tracks, occupations), :permissive)
  }

  timetable.validate(tracks, occupations)
  verdict.judge(tracks, entry.with_caution(tracks, occupations), :permissive)
}
