// What the lemmas in this folder share. They join the laws in proved.stet to the claims in src/, so
// unlike the laws, they may use the definitions there.

part of proved

import ../src/blocking
import ../src/entry
import ../src/rules { Working }
import ../src/sweep
import ../src/timetable
import ../src/verdict

// The stays are these occupations, and each begins no later than its train arrives.
spec fn covers(stays: [Stay], occupations: [Occupation]) -> Bool {
  stays.size == occupations.size and every i, stay in stays {
    stay.occupation == occupations[i] and stay.start <= stay.occupation.arrival
  }
}

spec fn holders(stays: [Stay], track: Track, time: Int) -> [Stay] {
  sweep.holding(verdict.on_track(stays, track), time)
}

spec fn listed(found: Verdict) -> [Conflict] {
  if found is :conflicts(conflicts) { conflicts } else { [] }
}
