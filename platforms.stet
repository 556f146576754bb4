// Checks that a timetable never puts two trains where both can't fit.

pub module

must be proved
must not panic

import ./src/rules
import ./src/sweep
import ./src/timetable

pub type Centimetres = timetable.Centimetres
pub type Seconds = timetable.Seconds
pub type Track = timetable.Track
pub type Occupation = timetable.Occupation
pub type InvalidInput = timetable.InvalidInput
pub type TrackFault = timetable.TrackFault
pub type OccupationFault = timetable.OccupationFault
pub type Stay = rules.Stay
pub type Breach = rules.Breach
pub type Conflict = sweep.Conflict
