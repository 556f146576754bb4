// How the law that keeps portions together in proved.stet follows from the law about getting out.

part of proved

proof fn portions_get_out_together(tracks: [Track], occupations: [Occupation]) {
  require timetable.is_valid(tracks, occupations) and trains_get_in_and_out(tracks, occupations)
  claim portions_can_stay_together(tracks, occupations)

  prove every track in tracks {
    every i, a in occupations {
      every j, b in occupations {
        every k, other in occupations {
          if are_portions(track, a, b) and not are_portions(track, a, other) {
            enters_before(track, occupations, i, k) == enters_before(track, occupations, j, k)
              and enters_before(track, occupations, k, i) != enters_before(track, occupations, i, k)
              and enters_before(track, occupations, k, j) != enters_before(track, occupations, j, k)
          }
        }
      }
    }
  } by {
    portions_enter_together(track, occupations, i, j, k)
  }
}

proof fn portions_enter_together(track: Track, occupations: [Occupation], i: Int, j: Int, k: Int) {
  require 0 <= i < occupations.size and 0 <= j < occupations.size and 0 <= k < occupations.size
  claim if are_portions(track, occupations[i], occupations[j])
      and not are_portions(track, occupations[i], occupations[k]) {
    enters_before(track, occupations, i, k) == enters_before(track, occupations, j, k)
  }
}
