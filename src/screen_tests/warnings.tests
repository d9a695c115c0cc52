// The flags on clips that are spoken over or too short.
import ../cut_sheet
import ../edl
import ../film
import ../helpers { tape_of, timed_tape }
import ../keyboard { end, home, right }
import ../totals
import ./driver { press }

test "a clip is flagged on the screen for as long as a deleted word is spoken over it" {
  tapes = [timed_tape([(0, 1000), (800, 1500)])]
  expect press("\r", tapes: tapes).shows("! a deleted word is spoken over it")
  expect not press("\r\r", tapes: tapes).shows("spoken over")
}

test "a clip that's too short and spoken over shows both warnings, on the screen and the sheet" {
  tapes = [tape_of("old", [("a", 1000, 2050), ("b", 2010, 2030), ("c", 2600, 3000)])]
  keys = "{right}\r\r\t{home}{right}"
  whole = press(keys, tapes: tapes)
  expect whole.shows("(24 frames, 1 clip") and whole.shows("! a deleted word is spoken over it")

  parted = press("{keys}t1994\r", tapes: tapes)
  expect parted.shows("(15 frames, 2 clips")
  expect parted.film_rows()[1..4]
    == ["b", "! too short to fill a frame", "! a deleted word is spoken over it"]
  expect cut_sheet.write(parted.film()).lines()[5..12] == [
    "   1  old  00:00:02:01 to 00:00:02:01  0 frames",
    "      by the clock, 0:00:02.040 to 0:00:02.040",
    "      in the film at 00:00:00:00",
    `      "b"`,
    "      CHECK: too short to fill a frame",
    "      CHECK: a deleted word is spoken over it",
    "",
  ]
  expect not edl.write(parted.film()).contains("CHECK")
}

test "a card changes the running time only if the screen and the sheet show a clip spoken over" (
  times: [(u8, u8); 4],
) {
  set_time_limit(120s)

  // These words are crowded into half a second, so that many are brief and many overlap.
  tapes = [
    timed_tape(times.map(((start, length)) => (1000 + Int(start), 1000 + Int(start) + length))),
  ]
  from = each(0..2)
  keys = "{right.repeat(from)} {end}\r\t{home}"
  running_time = totals.running_time(press(keys, tapes: tapes).film().cuts())
  for at in 1..times.size - from {
    screen = press("{keys}{right.repeat(at)}tx\r", tapes: tapes)
    film = screen.film()
    warnings = screen.film_rows().filter_map(row => "{try row.strip_prefix("! ")}")
    expect warnings == cut_sheet.write(film)
      .lines()
      .filter_map(line => "{try line.strip_prefix("      CHECK: ")}")
    expect warnings.count(warning => warning.contains("spoken over"))
      == film.cuts().count(cut => cut.shot is :clip(played) and played.is_spoken_over)
    if totals.running_time(film.cuts()) != running_time {
      expect warnings.has("a deleted word is spoken over it")
    }
  }
}
