// Setting a tape's starting timecode.
import ../helpers
import ../keyboard { down, escape, home }
import ./driver { Screen, press }

// The tape has one word, which Enter has put in the film.
fn with_one_word(keys: Str) -> Screen {
  press("\r{keys}", tapes: [helpers.timed_tape([(1000, 2000)])])
}

test "T shows a tape's starting timecode, and sets it in one step" {
  expect with_one_word("T").shows("STARTING TIMECODE, now 00:00:00:00")

  keys = "T10:00:00:10\r"
  expect with_one_word(keys).shows("1 tape 10:00:01:05-10:00:02:10")
  expect with_one_word(keys).shows("Running time 00:00:01:05 (30 frames")
  expect with_one_word("{keys}T").shows("STARTING TIMECODE, now 10:00:00:10")
  expect with_one_word("{keys}o").shows("10:00:00:10")
  expect with_one_word("{keys}{keys}u").shows("1 tape 00:00:00:20-")
}

test "T sets the open tape's timecode and no other, from either pane" {
  screen = press("\ro{down}\r\r{each("", "\t{home}")}T02:00:00:00\r")
  expect screen.shows("1 beach 00:00:00:00-") and screen.shows("2 wedding 02:00:00:00-")
}

test "a bad timecode changes nothing and says why, and Esc cancels" {
  (answer, message) = each(
    ("10:00:00:25\r", "doesn't exist at the film's frame rate"),
    ("24:00:00:00\r", "must be under 24 hours"),
    ("00:60:00:00\r", "doesn't exist"),
    ("10:00:00\r", "four pairs of digits"),
    ("10:00:00:10{escape}", "? all keys"),
  )
  screen = with_one_word("T{answer}")
  expect screen.shows(message) and screen.app.editor.revision == 1
}

test "a starting timecode stays as it was typed, though a rate may lack it" {
  expect with_one_word("FT00:01:00;00\r").shows("doesn't exist")

  keys = "FFT00:00:10:29\r"
  expect with_one_word(keys).shows("1 tape 00:00:11:23-")
  expect with_one_word("{keys}FFFFFF").shows("1 tape 00:00:11:20-")
  expect with_one_word("{keys}FFFFFFFF").shows("1 tape 00:00:11:23-")
}
