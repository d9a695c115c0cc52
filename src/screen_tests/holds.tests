// Holding a shot after a word.
import extra/term_ui as ui
import ../helpers { tape_of }
import ../keyboard { ctrl_u, down, end, escape, home, right }
import ./driver { Screen, press }

const without_pause = right + "d" + home
const first_word_alone = right + "dd" + home

// Both words and the pause between them are in the film, and the cursor is on the first.
fn with_pause(keys: Str) -> Screen {
  tapes = [tape_of("tape", [("a", 1000, 2000), ("b", 5000, 6000)])]
  press("\r\r\r\t{home}{keys}", tapes: tapes)
}

fn clip_lengths(screen: Screen) -> List<Size> {
  screen.film().cuts().map(cut => cut.frame_count(screen.film().settings.rate))
}

test "H sets where a clip stops in a deleted pause, and the next clip keeps its padding" {
  (hold, stop, length) = each(
    ("2", "04:00", 110),
    ("2.9", "04:23", 133),
    ("0.05", "02:02", 62),
    ("0", "02:05", 65),
    ("600", "05:00", 135),
  )
  screen = with_pause("{without_pause}H1\rH{hold}\r")
  expect screen.shows("1 tape 00:00:00:20-00:00:{stop}")
    and screen.shows("({length} frames, 2 clips")
  expect screen.shows("2 tape 00:00:04:20-00:00:06:00")
}

test "a hold in the middle of a clip is shown, in the film only, and does nothing" {
  screen = with_pause("H2\r")
  expect screen.shows("(130 frames, 1 clip") and screen.shows("a(+2s) [3.0s] b")
  expect screen.frame.text().count("(+") == 1
}

test "a deleted word that's wholly inside the held one takes away its hold and its padding" {
  tapes = [tape_of("tape", [("Joe!", 1000, 2000), ("mm", 1400, 1600), ("Right", 10_000, 11_000)])]
  expect press("\r\t{home}H2.5\r", tapes: tapes).film_rows()[..3]
    == ["1 tape 00:00:00:20-00:00:02:00", "Joe!(+2.5s)", "! a deleted word is spoken over it"]
}

test "a hold keeps its seconds at another padding and rate" {
  expect with_pause("{first_word_alone}H2\r+").shows("00:00:00:18-00:00:04:00")
  expect with_pause("{first_word_alone}H2\r+F").shows(each("00:00:00;22-00:00:04;00", "(98 frames"))
}

test "a hold goes with its word wherever that's used, and is no part of a correction" {
  twice = "{first_word_alone}H2\rd\t{home}\r{home}\r\t{home}"
  expect clip_lengths(with_pause(twice)) == [80, 80] and with_pause("{twice}c").app.draft == "a"

  corrected = "{twice}c{ctrl_u}Ann\r{escape}"
  cleared = "{corrected}{home}{each("", right)}H0\r"
  expect clip_lengths(with_pause(cleared)) == [35, 35] and not with_pause(cleared).shows("(+")
  for screen in [with_pause(corrected), with_pause("{cleared}u")] {
    expect clip_lengths(screen) == [80, 80] and screen.frame.text().count("Ann(+2s)") == 2
  }
}

test "a hold's mark isn't found, and doesn't hide the end of a sentence" {
  keys = "o{down}\rss\r\t/joe\rH2.5\r{home}{right}"
  expect ui.highlighted_text(press("{keys}s").frame).trim() == "To Ann and Joe!(+2.5s)"
  expect press("{keys}/2\r").shows(`The film doesn't have "2".`)
}

test "H on the tape, a pause, a card or the film's end says why it does nothing" {
  keys = each("\t{home}", right, "t1994\r{home}", end)
  screen = with_pause("{keys}H")
  expect screen.shows("Only a spoken word can have a hold.") and screen.app.mode is :editing
  expect screen.app.editor.revision == with_pause(keys).app.editor.revision
}

test "H shows the present hold, and typing that again is no step to undo" {
  expect with_pause("H").shows("HOLD, now 0 s")
  expect with_pause("H 2.5 {down}\rH").shows("HOLD, now 2.5 s")
  expect not with_pause("H2.5\rH2.50\ru").shows("(+")
  expect with_pause("H2.5\ru").shows("Undid a hold.")
    and with_pause("H0\ru").shows("Undid an edit.")
}

test "a bad hold changes nothing and says why, and Esc cancels" {
  screen = with_pause("H2\rH{each("-1", "600.001", "1.2345", "")}\r")
  expect screen.shows("must be from 0 to 600 seconds") and screen.shows("HOLD, now 2 s")

  canceled = with_pause("H2\rH1{escape}")
  expect canceled.app.mode is :editing and canceled.shows("a(+2s)")
}
