// Checks a morning at a small station, first with one train at a time and then with coupling.

import platforms { Occupation, Track, Verdict }

fn print_verdict(title: Str, verdict: Verdict) {
  Console.print(title)
  match verdict {
    :clear(stays) => for stay in stays {
      Occupation { train, track, departure, .. } = stay.occupation
      note = if stay.is_cautious { ", entering cautiously" } else { "" }
      Console.print("  {train} holds track {track} from {stay.start} s until {departure} s{note}")
    }
    :conflicts(conflicts) => for conflict in conflicts { Console.print("  conflict on {conflict}") }
  }
}

fn main() {
  tracks = [
    Track { name: "1", usable_length: 30_000, gap: 500, cautious_entry: 90 },
    Track { name: "2", usable_length: 16_000, gap: 500, cautious_entry: 60 },
  ]

  var occupations: List<Occupation> = [
    Occupation { train: "RE4", track: "1", length: 16_000, arrival: 0, departure: 900 },
    Occupation { train: "RB7", track: "1", length: 8_000, arrival: 300, departure: 900 },
    Occupation { train: "S2", track: "2", length: 14_000, arrival: 240, departure: 360 },
  ]

  print_verdict("One train at a time:", platforms.check(tracks, occupations))
  print_verdict("With permissive entry:", platforms.check_permissive(tracks, occupations))

  occupations.push(Occupation {
    train: "X9",
    track: "1",
    length: 6_000,
    arrival: 840,
    departure: 1_200,
  })

  print_verdict("With a relief train too:", platforms.check_permissive(tracks, occupations))
}
