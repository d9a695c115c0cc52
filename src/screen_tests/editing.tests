// Finding, selecting and moving words, and changing the settings.
import extra/term_ui as ui
import ../helpers { script, steady_tape, tape_of }
import ../keyboard { backspace, down, end, escape, home, right }
import ./driver { press, whole_beach }

test "a sentence is selected on the tape, and added to the film as a clip" {
  expect press("").shows("Nothing yet.")
  expect ui.highlighted_text(press("s").frame).trim() == "We met um at the pier."
  expect press("s\r").shows("1 beach 00:00:00:00-00:00:05:15")
}

test "at the end of the film, s selects the last sentence" {
  expect script(press("ss\r\tsd").film()) == "We met um at the pier. [1.6s]"
}

test "the running time follows each edit" {
  expect press(whole_beach).shows("Running time 00:00:09:10 (235 frames, 1 clip,")
  expect press("{whole_beach}{right}{right}d").shows("00:00:08:05 (205 frames, 2 clips,")
  expect press("{whole_beach}{right}{right}du").shows("(235 frames, 1 clip,")
}

test "a passage is moved by cutting and pasting" {
  expect script(press("{whole_beach} {right}x{down}p").film())
    == "um at the pier. [1.6s] It was raining. We met"
}

test "the tape's own text can't be deleted" {
  expect press("sdx{backspace}").shows("We met um at the pier.")
}

test "another tape is reached from the list, by a search or from a word in the film" {
  expect script(press("o{down}\rs\r").film()) == "To Ann and Joe!"
  expect press("o{down}{escape}").shows("Tape: beach")
  expect script(press("/met\rns\r").film()) == "They met at last."
  expect press("/zebra\r").shows(`No tape has "zebra".`)
  expect script(press("s\ro{down}\r\t/pier\rg{right}\r").film()) == "We met um at the pier. [1.6s]"
}

test "N searches backward, an empty search repeats the last, and the film is searched by itself" {
  var screen = press("/a\rN\r", tapes: [steady_tape("one", "x a x a x a")])
  expect screen.shows("1 one 00:00:06:00-00:00:07:00")
  screen.press("{home}/\r\r")
  expect screen.shows("2 one 00:00:02:00-00:00:03:00")
  screen.press("\t/x\r")
  expect screen.shows(`The film doesn't have "x". Press Tab and n to search the tapes.`)
}

test "the padding and the frame rate can be changed" {
  expect press("s\r-----").shows("(135 frames") and press("s\r-----").shows("padding 0 ms")
  expect press("s\r++").shows("(143 frames")
  expect press("s\rF").shows("00:00:05;18 (168 frames") and press("s\rFu").shows("(140 frames")
}

test "a paste of nothing says so, and undo and redo name each kind of change" {
  var screen = press("\tp", tapes: [tape_of("one", [("a", 1000, 2000)])])
  expect screen.shows("Nothing has been cut or copied yet.")

  screen.press("\tcx\r{escape}+T01:00:00:00\r")
  for (key, notice) in [
    ("u", "Undid a starting timecode."),
    ("u", "Undid a setting."),
    ("u", "Undid a correction."),
    ("u", "There's nothing to undo."),
    ("r", "Redid a correction."),
  ] {
    screen.press(key)
    expect screen.shows(notice)
  }
}

test "a card that's opened and left as it was keeps what could be redone" {
  three_clips = "tTitle\rs\rs\ro{down}\rs\r"
  opened = "{three_clips}uuu\t{home}\r"
  expect script(press("{opened}{each("", " ")}\rrrr").film()) == script(press(three_clips).film())
  expect script(press("{opened}\ru").film()) == ""
  expect press("{opened}s\rr").shows("There's nothing to redo.")
}

test "pasting words over the very same words keeps what could be redone" {
  pasted = "s\rs\ru\t{home} {end}y{home} {end}p"
  expect script(press("{pasted}r").film()) == "We met um at the pier. It was raining."
  expect script(press("{pasted}u").film()) == ""
}

test "a paste or a card that changes nothing still moves the cursor on, and ends the selection" {
  (keys, cursor) = each(("t1994\rs\r\t{home} \r\r", 1), ("s\r\t{home} {right}y {home}p", 2))
  editor = press(keys).app.editor
  expect editor.cursor(:film) == cursor and editor.anchor is none
}
