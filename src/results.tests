test "a blocked train's message names the train, its end and those in its way" {
  conflict = Conflict {
    track: "1",
    trains: ["A", "B", "C"],
    from: 500,
    until: 900,
    breach: :blocked(:east),
  }

  expect "{conflict}"
    == "track 1, A + B + C, from 500 s until 900 s: A can't leave by the east end, with B + C in its way"
}

// No check returns this one, but a caller can build it.
expect "{Conflict { track: "1", trains: [], from: 0, until: 0, breach: :blocked(:west) }}"
  == "track 1, , from 0 s until 0 s: the west end can't be reached"
