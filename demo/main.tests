import system { FakeLog, FakeStdout }

test "the demo shows an overlap, a coupling and a relief train that doesn't fit" {
  var stdout = FakeStdout.new()
  code = with Console = edit stdout, Log = FakeLog.new() { main() }
  expect code == 0
  expect stdout.out.utf8_lossy().lines() == [
    "One train at a time:",
    "  conflict on track 1, RE4 + RB7, from 300 s until 900 s: only one train may hold the track",
    "With permissive entry:",
    "  RE4 holds track 1 from 0 s until 900 s",
    "  RB7 holds track 1 from 210 s until 900 s, entering cautiously",
    "  S2 holds track 2 from 240 s until 360 s",
    "With a relief train too:",
    "  conflict on track 1, RE4 + RB7 + X9, from 750 s until 900 s: the track is shorter than the 31000 cm needed",
  ]
}
