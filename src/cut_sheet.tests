// These are examples. read_back.tests has drawn films, at every rate.
import ./helpers { family_tapes, timed_tape, title }
import ./item { passage }

test "the sheet lists each card and clip, under their total" {
  tapes = family_tapes() + [helpers.spoken_tape("toast", "a b c d e f g h i j k l")]
  items = [title("Thirty years")] + passage(0, 4, 8) + passage(2, 0, 12)
  expect write(Film { ..Film.new(tapes), items }) == """
    Running time 00:00:15:05 (380 frames, 2 clips, 1 title card)
    With cards 00:00:18:05 (455 frames)
    Times are hours:minutes:seconds:frames at 25 fps, from the start of each tape.
    A clip plays up to its stop time, and doesn't include that frame.

       1  TITLE CARD  75 frames
          in the film at 00:00:00:00
          "Thirty years"

       2  beach  00:00:03:20 to 00:00:07:15  95 frames
          by the clock, 0:00:03.800 to 0:00:07.600
          in the film at 00:00:03:00
          "the pier. [1.6s] It"

       3  toast  00:00:00:00 to 00:00:11:10  285 frames
          by the clock, 0:00:00.000 to 0:00:11.400
          in the film at 00:00:06:20
          "a b c d e ... h i j k l"

    """
}

test "a clip of eleven words is quoted whole" {
  tapes = [helpers.steady_tape("tape", "a b c d e f g h i j k")]
  sheet = write(Film { ..Film.new(tapes), items: passage(0, 0, 11) })
  expect sheet.contains("(280 frames, 1 clip,") and sheet.ends_with("\"a b c d e f g h i j k\"\n")
}

test "a clip that can't be cut cleanly is marked" {
  tapes = [timed_tape([(0, 1010), (1010, 1030), (1030, 2000), (1900, 2500)])]
  sheet = write(Film { ..Film.new(tapes), items: passage(0, 1, 2) + passage(0, 3, 4) })
  expect sheet.contains("CHECK: too short to fill a frame\n\n   2")
  expect sheet.ends_with("CHECK: a deleted word is spoken over it\n")
}

test "a tape's timecodes count from its starting timecode, and its clock doesn't" {
  var film = Film { ..Film.new([timed_tape([(1000, 2000)])]), items: passage(0, 0, 1) }
  film.starts["tape"] = timecode.Label { hours: 10, minutes: 0, seconds: 0, frames: 10 }
  sheet = write(film)
  expect sheet.starts_with("Running time 00:00:01:05 (30 frames")
  expect sheet.contains("at 25 fps, from each tape's starting timecode.")
  expect sheet.contains("tape  10:00:01:05 to 10:00:02:10  30 frames")
  expect sheet.contains("by the clock, 0:00:00.800 to 0:00:02.000")
}
