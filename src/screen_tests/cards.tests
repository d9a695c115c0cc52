// Typing title cards, and setting their lengths.
import ../helpers { script, title }
import ../keyboard { backspace, ctrl_u, down, end, escape, home, paste, right }
import ./driver { press, whole_beach }

// Types a card, and puts the cursor on it.
const on_card = "t1994\r\t" + home

test "typed words make a title card, even if they were also spoken" {
  screen = press("tWe met\r")
  expect screen.shows("1 title card") and screen.shows("(0 frames, 0 clips, 1 title card)")
  expect script(press("{whole_beach}{right}tquite so\r").film()).starts_with("We quite so met")
}

test "a card shows its length, which the header adds to the running time" {
  screen = press("s\rt1994\r")
  expect screen.shows("2 title card 3 s (75 frames)")
  expect screen.shows("Running time 00:00:05:15")
    and screen.shows("With cards 00:00:08:15 (215 frames)")
  expect press("t1994\rF").shows("1 title card 3 s (90 frames)")
  expect not press("s\r").shows("With cards")
}

test "a card can be reworded, blanked or abandoned" {
  expect script(press("t1994\r\t{home}\r{backspace}5\r").film()) == "1995"
  expect script(press("t1994\r\t{home}\r{ctrl_u}\r").film()) == ""
  expect script(press("t1994{escape}").film()) == "" and script(press("t  \r").film()) == ""
}

test "Down doesn't move a card's new words onto something else" {
  expect script(press("t1994\r\t{home}\r!{down}\r").film()) == "1994!"
  expect script(press("t1994\rt2006\r\t{home}\r!{down}\r").film()) == "1994! 2006"
}

test "text that's pasted from outside is offered as a card" {
  expect press(paste("Dad\rand Mum") + "\r").film().items == [title("Dad and Mum")]
}

test "L shows a card's length, and sets it in one step" {
  expect press("{on_card}L").shows("CARD LENGTH, now 3 s")
  expect press("{on_card}L 1.5 \rL").shows("CARD LENGTH, now 1.5 s")
  expect press("{on_card}L1.5{down}\r").shows("1 title card 1.5 s (38 frames)")
  expect press("{on_card}L1.5\rL1.50\ru").shows("1 title card 3 s (75 frames)")
  expect press("{on_card}L0\r").shows("With cards 00:00:00:00 (0 frames)")
}

test "a card keeps its seconds when it's reworded or moved, and at another rate" {
  expect press("{on_card}L1.5\r\r!\r").shows("1 title card 1.5 s (38 frames)")
  expect press("t1994\rs\r\t{home}L1.5\rx{end}p").shows("2 title card 1.5 s (38 frames)")
  expect press("{on_card}L1.5\rFF").shows("1 title card 1.5 s (45 frames)")
}

test "a pasted card has the first one's length, until it's given its own" {
  expect press("{on_card}L1.5\ry{right}p").frame.text().count("1.5 s (38 frames)") == 2

  screen = press("{on_card}L1.5\ry{right}p{home}{right}L2\r")
  expect screen.shows("1 title card 1.5 s (38 frames)")
    and screen.shows("2 title card 2 s (50 frames)")
}

test "a bad length changes nothing, says why, and can be typed again" {
  keys = "{on_card}L{each("-1", "600.001", "1.2345", "1e2", "")}\r"
  screen = press(keys)
  expect screen.shows("must be from 0 to 600 seconds, in digits with three decimals at most.")
  expect screen.app.editor.revision == 1 and press("{keys}{ctrl_u}2\r").shows("2 s (50 frames)")
}

test "Esc cancels a length, and L off a card says why it does nothing" {
  canceled = press("{on_card}L1.5{escape}").app
  expect canceled.mode is :editing and canceled.editor.revision == 1

  screen = press("t1994\rs\r\t{home}{each("\t", right, end)}L")
  expect screen.shows("Only a title card has a length") and screen.app.mode is :editing
}
