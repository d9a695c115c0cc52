// A Session runs the view with no terminal.
import ./film { Film }
import ./film_file
import ./helpers { family_tapes }
import ./tape { Tape }

const down = "\x1b[B"
const right = "\x1b[C"
const home = "\x1b[H"

// Puts all of the first tape in the film, and goes to the film's first word.
const whole_beach = "ss\r\t" + home

data Screen { app: App, frame: tui.Frame }

fn press(
  keys: Str,
  size: (Int, Int) = (80, 24),
  take tapes: List<Tape> = family_tapes(),
) -> Screen {
  var app = App { editor: Editor.new(Film.new(tapes)) }, session = ui.Session.new(size)
  session.send_keys(keys, uses_alt: false)
  frame = session.render((edit provider) => with ui.View = edit provider { show(edit app) })
  Screen { app, frame }
}

fn Screen.shows(self, text: Str) -> Bool { @frame.text().contains(text) }

fn Screen.script(self) -> Text {
  @app.editor.film.text_between(0, @app.editor.film.items.size)
}

test "a sentence is selected on the tape, and added to the film as a clip" {
  expect press("").shows("Nothing yet.")
  expect ui.highlighted_text(press("s").frame).trim() == "We met um at the pier."
  expect press("s\r").shows("1 beach 00:00:00:00-00:00:05:15")
}

test "the running time follows each edit" {
  expect press(whole_beach).shows("Running time 00:00:09:10 (235 frames, 1 clip,")
  expect press("{whole_beach}{right}{right}d").shows("00:00:08:05 (205 frames, 2 clips,")
  expect press("{whole_beach}{right}{right}du").shows("(235 frames, 1 clip,")
}

test "a passage is moved by cutting and pasting" {
  expect press("{whole_beach} {right}x{down}p").script()
    == "um at the pier. [1.6s] It was raining. We met"
}

test "the tape's own text can't be deleted" {
  expect press("sdx\x7f").shows("We met um at the pier.")
}

test "a screen of any size can be drawn" (columns: u8, rows: u8) {
  _ = press("{whole_beach}{down}d", (Int(columns), Int(rows)))
}

test "typed words make a title card, even if they were also spoken" {
  screen = press("tWe met\r")
  expect screen.shows("1 title card") and screen.shows("(0 frames, 0 clips, 1 title card)")
  expect press("{whole_beach}{right}tquite so\r").script().starts_with("We quite so met")
}

test "a card can be reworded, blanked or abandoned" {
  expect press("t1994\r\t{home}\r\x7f5\r").script() == "1995"
  expect press("t1994\r\t{home}\r\x15\r").script() == ""
  expect press("t1994\x1b").script() == "" and press("t  \r").script() == ""
}

test "Down doesn't move a card's new words onto something else" {
  expect press("t1994\r\t{home}\r!{down}\r").script() == "1994!"
  expect press("t1994\rt2006\r\t{home}\r!{down}\r").script() == "1994! 2006"
}

test "text that's pasted from outside is offered as a card" {
  expect press("\x1b[200~Dad\rand Mum\x1b[201~\r").app.editor.film.items == [:card("Dad and Mum")]
}

test "a correction shows in both panes, moves to the next word, and can be undone" {
  screen = press("{whole_beach}c\x15They\r!\r\x1b")
  expect screen.frame.text().count("They met! um") == 2 and screen.shows("(235 frames, 1 clip,")
  expect press("{whole_beach}c\x15They\r!\r\x1bu").script().starts_with("They met um")
}

test "correcting steps over a pause, and a draft never lands on another word" {
  expect press("c\t\t\t\t\t\t").app.draft == "It" and press("c\t\t\x1b[Z").app.draft == "met"
  expect press("cxyz{down}\r").app.editor.revision == 0
}

test "no keys change the cut while correcting" (choices: List<u8>) {
  set_time_limit(120s)
  keys: List<Text> = [
    "d",
    "x",
    "u",
    "p",
    " ",
    "\r",
    "\t",
    "\x7f",
    "\x15",
    "\x1b[3~",
    "\x1b[Z",
    down,
  ]
  typed = choices.map(choice => keys[choice % keys.size]).join("")
  expect press("{whole_beach}c{typed}").app.editor.film.cuts()
    == press(whole_beach).app.editor.film.cuts()
}

test "another tape is reached from the list, by a search or from a word in the film" {
  expect press("o{down}\rs\r").script() == "To Ann and Joe!"
  expect press("o{down}\x1b").shows("Tape: beach")
  expect press("/met\rns\r").script() == "They met at last."
  expect press("/zebra\r").shows(`No tape has "zebra".`)
  expect press("s\ro{down}\r\t/pier\rg{right}\r").script() == "We met um at the pier. [1.6s]"
}

test "the padding and the frame rate can be changed" {
  expect press("s\r-----").shows("(135 frames") and press("s\r-----").shows("padding 0 ms")
  expect press("s\r++").shows("(143 frames")
  expect press("s\rF").shows("00:00:05;18 (168 frames") and press("s\rFu").shows("(140 frames")
}

test "the list of keys fits a small terminal" { expect press("?").shows("saved as you work") }

test "after any keys, the film can be saved, reopened and undone" (choices: List<u8>) {
  set_time_limit(120s)
  var keys = "  ss\r\r\r\t\tdxyptcuro/nNg+-F?\x7f".char_list().map(char => "{char}")
  for ending in ["", "[A", "[B", "[C", "[D", "[H", "[F", "[5~", "[6~"] { keys.push("\x1b{ending}") }

  var editor = press(choices.map(choice => keys[choice % keys.size]).join("")).app.editor
  expect film_file.decode(film_file.encode(editor.film), family_tapes()) == editor.film
  for _ in choices { editor.undo() }
  expect editor.film == Film.new(family_tapes())
}

test "a tape with no words can be browsed" {
  screen =
    press("s\rss yc\r\x1b/a\r{down}{right}\tsdxpg", tapes: [helpers.spoken_tape("blank", "")])
  expect screen.shows("No words on this tape.") and screen.script() == ""
}

test "the header and the hints fit 80 columns" {
  expect not press(each("t1994\r", whole_beach)).shows("…")
}
