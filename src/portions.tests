import ./results { Stay }
import ./timetable { Occupation, Track }

const track = Track { name: "1", usable_length: 1_000, gap: 50, cautious_entry: 60 }

fn arriving(arrival: Int, take portion_of: Text?) -> Occupation {
  Occupation { train: "A", track: "1", length: 100, arrival, departure: 900, portion_of }
}

const occupations: List<Occupation> = [
  arriving(100, "IC5"),
  arriving(100, ""),
  arriving(100, "IC5"),
  arriving(100, ""),
  arriving(50, "IC5"),
  arriving(100, none),
]

test "only occupations that give a name and arrive together are counted as one train" {
  tally = Tally.of(track, occupations)
  expect occupations.map(occupation => tally.portions_in(occupation, track)) == [2, 1, 2, 1, 1, 1]
}

test "trains enter by their arrivals and then as given, with each one's portions together" {
  stays = occupations.map(occupation => Stay { occupation, start: 0, is_cautious: false })
  var in_order = places(track, stays)
  in_order.sort_with((a, b) => b.is_after(a))
  expect in_order.map(place => place.number) == [4, 0, 2, 1, 3, 5]
}
