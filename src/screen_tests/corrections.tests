// Correcting misheard words.
import ../helpers { script }
import ../keyboard { backspace, ctrl_u, delete, down, escape, shift_tab }
import ./driver { press, whole_beach }

test "a correction shows in both panes, moves to the next word, and can be undone" {
  screen = press("{whole_beach}c{ctrl_u}They\r!\r{escape}")
  expect screen.frame.text().count("They met! um") == 2 and screen.shows("(235 frames, 1 clip,")
  expect script(press("{whole_beach}c{ctrl_u}They\r!\r{escape}u").film()).starts_with("They met um")
}

test "correcting steps over a pause, and a draft never lands on another word" {
  expect press("c\t\t\t\t\t\t").app.draft == "It" and press("c\t\t{shift_tab}").app.draft == "met"
  expect press("cxyz{down}\r").app.editor.revision == 0
}

test "no keys change the cut while correcting" (choices: List<u8>) {
  set_time_limit(120s)
  keys: List<Text> = [
    "d",
    "x",
    "u",
    "p",
    " ",
    "\r",
    "\t",
    backspace,
    ctrl_u,
    delete,
    shift_tab,
    down,
  ]
  typed = choices.map(choice => keys[choice % keys.size]).join("")
  expect press("{whole_beach}c{typed}").film().cuts() == press(whole_beach).film().cuts()
}
