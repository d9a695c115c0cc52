import extra/term_ui as ui
import ./app { Mode }
import ./cuts
import ./film { Film }
import ./film_file
import ./helpers { family_tapes, script, title }
import ./keyboard {
  backspace, ctrl_u, delete, down, end, escape, home, left, page_down, page_up, paste, right,
  shift_tab, up,
}
import ./screen_tests/driver { Screen, press, whole_beach }
import ./tape { Tape, Word }
import ./timecode { Rate }

test "a sentence is selected on the tape, and added to the film as a clip" {
  expect press("").shows("Nothing yet.")
  expect ui.highlighted_text(press("s").frame).trim() == "We met um at the pier."
  expect press("s\r").shows("1 beach 00:00:00:00-00:00:05:15")
}

test "at the end of the film, s selects the last sentence" {
  expect script(press("ss\r\tsd").film()) == "We met um at the pier. [1.6s]"
}

test "the running time follows each edit" {
  expect press(whole_beach).shows("Running time 00:00:09:10 (235 frames, 1 clip,")
  expect press("{whole_beach}{right}{right}d").shows("00:00:08:05 (205 frames, 2 clips,")
  expect press("{whole_beach}{right}{right}du").shows("(235 frames, 1 clip,")
}

test "a passage is moved by cutting and pasting" {
  expect script(press("{whole_beach} {right}x{down}p").film())
    == "um at the pier. [1.6s] It was raining. We met"
}

test "the tape's own text can't be deleted" {
  expect press("sdx{backspace}").shows("We met um at the pier.")
}

test "a screen of any size can be drawn" (columns: u8, rows: u8) {
  _ = press("{whole_beach}{down}d", (Int(columns), Int(rows)))
}

test "typed words make a title card, even if they were also spoken" {
  screen = press("tWe met\r")
  expect screen.shows("1 title card") and screen.shows("(0 frames, 0 clips, 1 title card)")
  expect script(press("{whole_beach}{right}tquite so\r").film()).starts_with("We quite so met")
}

test "a card shows its length, which the header adds to the running time" {
  screen = press("s\rt1994\r")
  expect screen.shows("2 title card 3 s (75 frames)")
  expect screen.shows("Running time 00:00:05:15")
    and screen.shows("With cards 00:00:08:15 (215 frames)")
  expect press("t1994\rF").shows("1 title card 3 s (90 frames)")
  expect not press("s\r").shows("With cards")
}

test "a card can be reworded, blanked or abandoned" {
  expect script(press("t1994\r\t{home}\r{backspace}5\r").film()) == "1995"
  expect script(press("t1994\r\t{home}\r{ctrl_u}\r").film()) == ""
  expect script(press("t1994{escape}").film()) == "" and script(press("t  \r").film()) == ""
}

test "a card that's opened and left as it was keeps what could be redone" {
  three_clips = "tTitle\rs\rs\ro{down}\rs\r"
  opened = "{three_clips}uuu\t{home}\r"
  expect script(press("{opened}{each("", " ")}\rrrr").film()) == script(press(three_clips).film())
  expect script(press("{opened}\ru").film()) == ""
  expect press("{opened}s\rr").shows("There's nothing to redo.")
}

test "so does pasting words over the very same words" {
  pasted = "s\rs\ru\t{home} {end}y{home} {end}p"
  expect script(press("{pasted}r").film()) == "We met um at the pier. It was raining."
  expect script(press("{pasted}u").film()) == ""
}

test "a paste or a card that changes nothing still moves the cursor on, and ends the selection" {
  (keys, cursor) = each(("t1994\rs\r\t{home} \r\r", 1), ("s\r\t{home} {right}y {home}p", 2))
  editor = press(keys).app.editor
  expect editor.cursor(:film) == cursor and editor.anchor is none
}

test "Down doesn't move a card's new words onto something else" {
  expect script(press("t1994\r\t{home}\r!{down}\r").film()) == "1994!"
  expect script(press("t1994\rt2006\r\t{home}\r!{down}\r").film()) == "1994! 2006"
}

test "text that's pasted from outside is offered as a card" {
  expect press(paste("Dad\rand Mum") + "\r").film().items == [title("Dad and Mum")]
}

// Types a card, and puts the cursor on it.
const on_card = "t1994\r\t" + home

test "L shows a card's length, and sets it in one step" {
  expect press("{on_card}L").shows("CARD LENGTH, now 3 s")
  expect press("{on_card}L 1.5 \rL").shows("CARD LENGTH, now 1.5 s")
  expect press("{on_card}L1.5{down}\r").shows("1 title card 1.5 s (38 frames)")
  expect press("{on_card}L1.5\rL1.50\ru").shows("1 title card 3 s (75 frames)")
  expect press("{on_card}L0\r").shows("With cards 00:00:00:00 (0 frames)")
}

test "a card keeps its seconds when it's reworded or moved, and at another rate" {
  expect press("{on_card}L1.5\r\r!\r").shows("1 title card 1.5 s (38 frames)")
  expect press("t1994\rs\r\t{home}L1.5\rx{end}p").shows("2 title card 1.5 s (38 frames)")
  expect press("{on_card}L1.5\rFF").shows("1 title card 1.5 s (45 frames)")
}

test "a pasted card has the first one's length, until it's given its own" {
  expect press("{on_card}L1.5\ry{right}p").frame.text().count("1.5 s (38 frames)") == 2

  screen = press("{on_card}L1.5\ry{right}p{home}{right}L2\r")
  expect screen.shows("1 title card 1.5 s (38 frames)")
    and screen.shows("2 title card 2 s (50 frames)")
}

test "a bad length changes nothing, says why, and can be typed again" {
  keys = "{on_card}L{each("-1", "600.001", "1.2345", "1e2", "")}\r"
  screen = press(keys)
  expect screen.shows("must be from 0 to 600 seconds, in digits with three decimals at most.")
  expect screen.app.editor.revision == 1 and press("{keys}{ctrl_u}2\r").shows("2 s (50 frames)")
}

test "Esc cancels a length, and L off a card says why it does nothing" {
  canceled = press("{on_card}L1.5{escape}").app
  expect canceled.mode is :editing and canceled.editor.revision == 1

  screen = press("t1994\rs\r\t{home}{each("\t", right, end)}L")
  expect screen.shows("Only a title card has a length") and screen.app.mode is :editing
}

test "a correction shows in both panes, moves to the next word, and can be undone" {
  screen = press("{whole_beach}c{ctrl_u}They\r!\r{escape}")
  expect screen.frame.text().count("They met! um") == 2 and screen.shows("(235 frames, 1 clip,")
  expect script(press("{whole_beach}c{ctrl_u}They\r!\r{escape}u").film()).starts_with("They met um")
}

test "correcting steps over a pause, and a draft never lands on another word" {
  expect press("c\t\t\t\t\t\t").app.draft == "It" and press("c\t\t{shift_tab}").app.draft == "met"
  expect press("cxyz{down}\r").app.editor.revision == 0
}

test "no keys change the cut while correcting" (choices: List<u8>) {
  set_time_limit(120s)
  keys: List<Text> = [
    "d",
    "x",
    "u",
    "p",
    " ",
    "\r",
    "\t",
    backspace,
    ctrl_u,
    delete,
    shift_tab,
    down,
  ]
  typed = choices.map(choice => keys[choice % keys.size]).join("")
  expect press("{whole_beach}c{typed}").film().cuts() == press(whole_beach).film().cuts()
}

test "another tape is reached from the list, by a search or from a word in the film" {
  expect script(press("o{down}\rs\r").film()) == "To Ann and Joe!"
  expect press("o{down}{escape}").shows("Tape: beach")
  expect script(press("/met\rns\r").film()) == "They met at last."
  expect press("/zebra\r").shows(`No tape has "zebra".`)
  expect script(press("s\ro{down}\r\t/pier\rg{right}\r").film()) == "We met um at the pier. [1.6s]"
}

test "the padding and the frame rate can be changed" {
  expect press("s\r-----").shows("(135 frames") and press("s\r-----").shows("padding 0 ms")
  expect press("s\r++").shows("(143 frames")
  expect press("s\rF").shows("00:00:05;18 (168 frames") and press("s\rFu").shows("(140 frames")
}

test "at every rate, a clip's heading has the times that are on the sheet" {
  screen = press("{whole_beach}{right}{right}d{"F".repeat(each(0..Rate.all.size))}")
  listed = cut_sheet.write(screen.film()).lines().filter(line => line.contains("beach"))
  expect listed.size == 2
  for line in listed {
    [number, name, start, _, stop, ..] = line.words().list()[..] else panic("{line}")
    expect screen.shows("{number} {name} {start}-{stop}")
  }
}

// The tape has one word, which Enter has put in the film.
fn with_one_word(keys: Str) -> Screen {
  press("\r{keys}", tapes: [helpers.timed_tape([(1000, 2000)])])
}

test "T shows a tape's starting timecode, and sets it in one step" {
  expect with_one_word("T").shows("STARTING TIMECODE, now 00:00:00:00")

  keys = "T10:00:00:10\r"
  expect with_one_word(keys).shows("1 tape 10:00:01:05-10:00:02:10")
  expect with_one_word(keys).shows("Running time 00:00:01:05 (30 frames")
  expect with_one_word("{keys}T").shows("STARTING TIMECODE, now 10:00:00:10")
  expect with_one_word("{keys}o").shows("10:00:00:10")
  expect with_one_word("{keys}{keys}u").shows("1 tape 00:00:00:20-")
}

test "T sets the open tape's timecode and no other, from either pane" {
  screen = press("\ro{down}\r\r{each("", "\t{home}")}T02:00:00:00\r")
  expect screen.shows("1 beach 00:00:00:00-") and screen.shows("2 wedding 02:00:00:00-")
}

test "a bad timecode changes nothing and says why, and Esc cancels" {
  (answer, message) = each(
    ("10:00:00:25\r", "doesn't exist at the film's frame rate"),
    ("24:00:00:00\r", "must be under 24 hours"),
    ("00:60:00:00\r", "doesn't exist"),
    ("10:00:00\r", "four pairs of digits"),
    ("10:00:00:10{escape}", "? all keys"),
  )
  screen = with_one_word("T{answer}")
  expect screen.shows(message) and screen.app.editor.revision == 1
}

test "a starting timecode stays as it was typed, though a rate may lack it" {
  expect with_one_word("FT00:01:00;00\r").shows("doesn't exist")

  keys = "FFT00:00:10:29\r"
  expect with_one_word(keys).shows("1 tape 00:00:11:23-")
  expect with_one_word("{keys}FFFFFF").shows("1 tape 00:00:11:20-")
  expect with_one_word("{keys}FFFFFFFF").shows("1 tape 00:00:11:23-")
}

// Both words and the pause between them are in the film, and the cursor is on the first.
fn with_pause(keys: Str) -> Screen {
  words: List<Word> = [
    Word { text: "a", start: 1000, end: 2000 },
    Word { text: "b", start: 5000, end: 6000 },
  ]
  press("\r\r\r\t{home}{keys}", tapes: [Tape.new("tape", words)])
}

fn clip_lengths(screen: Screen) -> List<Size> {
  screen.film().cuts().map(cut => cut.frame_count(screen.film().settings.rate))
}

const without_pause = right + "d" + home
const first_word_alone = right + "dd" + home

test "H sets where a clip stops in a deleted pause, and the next clip keeps its padding" {
  (hold, stop, length) = each(
    ("2", "04:00", 110),
    ("2.9", "04:23", 133),
    ("0.05", "02:02", 62),
    ("0", "02:05", 65),
    ("600", "05:00", 135),
  )
  screen = with_pause("{without_pause}H1\rH{hold}\r")
  expect screen.shows("1 tape 00:00:00:20-00:00:{stop}")
    and screen.shows("({length} frames, 2 clips")
  expect screen.shows("2 tape 00:00:04:20-00:00:06:00")
}

test "a hold in the middle of a clip is shown, in the film only, and does nothing" {
  screen = with_pause("H2\r")
  expect screen.shows("(130 frames, 1 clip") and screen.shows("a(+2s) [3.0s] b")
  expect screen.frame.text().count("(+") == 1
}

test "a hold keeps its seconds at another padding and rate" {
  expect with_pause("{first_word_alone}H2\r+").shows("00:00:00:18-00:00:04:00")
  expect with_pause("{first_word_alone}H2\r+F").shows(each("00:00:00;22-00:00:04;00", "(98 frames"))
}

test "a hold goes with its word wherever that's used, and is no part of a correction" {
  twice = "{first_word_alone}H2\rd\t{home}\r{home}\r\t{home}"
  expect clip_lengths(with_pause(twice)) == [80, 80] and with_pause("{twice}c").app.draft == "a"

  corrected = "{twice}c{ctrl_u}Ann\r{escape}"
  cleared = "{corrected}{home}{each("", right)}H0\r"
  expect clip_lengths(with_pause(cleared)) == [35, 35] and not with_pause(cleared).shows("(+")
  for screen in [with_pause(corrected), with_pause("{cleared}u")] {
    expect clip_lengths(screen) == [80, 80] and screen.frame.text().count("Ann(+2s)") == 2
  }
}

test "a hold's mark isn't found, and doesn't hide the end of a sentence" {
  keys = "o{down}\rss\r\t/joe\rH2.5\r{home}{right}"
  expect ui.highlighted_text(press("{keys}s").frame).trim() == "To Ann and Joe!(+2.5s)"
  expect press("{keys}/2\r").shows(`The film doesn't have "2".`)
}

test "H on the tape, a pause, a card or the film's end says why it does nothing" {
  keys = each("\t{home}", right, "t1994\r{home}", end)
  screen = with_pause("{keys}H")
  expect screen.shows("Only a spoken word can have a hold.") and screen.app.mode is :editing
  expect screen.app.editor.revision == with_pause(keys).app.editor.revision
}

test "H shows the present hold, and typing that again is no step to undo" {
  expect with_pause("H").shows("HOLD, now 0 s")
  expect with_pause("H 2.5 {down}\rH").shows("HOLD, now 2.5 s")
  expect not with_pause("H2.5\rH2.50\ru").shows("(+")
  expect with_pause("H2.5\ru").shows("Undid a hold.")
    and with_pause("H0\ru").shows("Undid an edit.")
}

test "a bad hold changes nothing and says why, and Esc cancels" {
  screen = with_pause("H2\rH{each("-1", "600.001", "1.2345", "")}\r")
  expect screen.shows("must be from 0 to 600 seconds") and screen.shows("HOLD, now 2 s")

  canceled = with_pause("H2\rH1{escape}")
  expect canceled.app.mode is :editing and canceled.shows("a(+2s)")
}

test "a clip is flagged on the screen for as long as a deleted word is spoken over it" {
  tapes = [helpers.timed_tape([(0, 1000), (800, 1500)])]
  expect press("\r", tapes: tapes).shows("! a deleted word is spoken over it")
  expect not press("\r\r", tapes: tapes).shows("spoken over")
}

test "a clip that's too short and spoken over shows both warnings, on the screen and the sheet" {
  words: List<Word> = [
    Word { text: "a", start: 1000, end: 2050 },
    Word { text: "b", start: 2010, end: 2030 },
    Word { text: "c", start: 2600, end: 3000 },
  ]
  keys = "{right}\r\r\t{home}{right}"
  whole = press(keys, tapes: [Tape.new("old", words)])
  expect whole.shows("(24 frames, 1 clip") and whole.shows("! a deleted word is spoken over it")

  parted = press("{keys}t1994\r", tapes: [Tape.new("old", words)])
  expect parted.shows("(15 frames, 2 clips")
  expect parted.film_rows()[1..4]
    == ["b", "! too short to fill a frame", "! a deleted word is spoken over it"]
  expect cut_sheet.write(parted.film()).lines()[5..12] == [
    "   1  old  00:00:02:01 to 00:00:02:01  0 frames",
    "      by the clock, 0:00:02.040 to 0:00:02.040",
    "      in the film at 00:00:00:00",
    `      "b"`,
    "      CHECK: too short to fill a frame",
    "      CHECK: a deleted word is spoken over it",
    "",
  ]
  expect not edl.write(parted.film()).contains("CHECK")
}

test "a card changes the running time only if the screen and the sheet show a clip spoken over" (
  times: [(u8, u8); 4],
) {
  set_time_limit(120s)

  // These words are crowded into half a second, so that many are brief and many overlap.
  tapes = [
    helpers.timed_tape(
      times.map(((start, length)) => (1000 + Int(start), 1000 + Int(start) + length))
    ),
  ]
  from = each(0..2)
  keys = "{right.repeat(from)} {end}\r\t{home}"
  running_time = cuts.running_time(press(keys, tapes: tapes).film().cuts())
  for at in 1..times.size - from {
    screen = press("{keys}{right.repeat(at)}tx\r", tapes: tapes)
    film = screen.film()
    warnings = screen.film_rows().filter_map(row => "{try row.strip_prefix("! ")}")
    expect warnings == cut_sheet.write(film)
      .lines()
      .filter_map(line => "{try line.strip_prefix("      CHECK: ")}")
    expect warnings.count(warning => warning.contains("spoken over"))
      == film.cuts().count(cut => cut.shot is :clip(played) and played.has_crosstalk)
    if cuts.running_time(film.cuts()) != running_time {
      expect warnings.has("a deleted word is spoken over it")
    }
  }
}

test "Down reaches every word of a long tape, however it's punctuated" {
  // In a narrow pane, each of these words has a row to itself.
  speech = each("everybody ", "everybody. ", "everybody - - ").repeat(160)
  tapes = [helpers.spoken_tape("long", speech)]
  count = tapes[0].tokens.size
  screen = press(" {down.repeat(count - 1)}\r", (40, 10), tapes)
  expect screen.film().items == cuts.passage(0, 0, count)
}

test "the list of keys fits a small terminal" {
  expect press("?").shows(each("Arrows", "L        set", "T        set", "saved as you work"))
  expect press("{each("", "t1994\r")}?").shows(each("H        hold", "q        quit"))
}

test "after any keys, the film can be saved, reopened and undone" (choices: List<u8>) {
  set_time_limit(120s)
  var keys = "  ss\r\r\r\t\tdxyptcuro/nNg+-FLHT1?".char_list().map(char => "{char}")
  keys.append([backspace, escape, up, down, right, left, home, end, page_up, page_down])

  var editor = press(choices.map(choice => keys[choice % keys.size]).join("")).app.editor
  expect film_file.decode(film_file.encode(editor.film), family_tapes()) == editor.film
  for _ in choices { editor.undo() }
  expect editor.film == Film.new(family_tapes())
}

// The keys of a gesture are parted by bars. A few finish a prompt, which lone keys seldom would.
const gestures: List<Text> = [
  "u",
  "r",
  "u|u",
  "r|r",
  "d",
  "x",
  "y",
  "p",
  backspace,
  delete,
  " ",
  "s",
  "\r",
  "\t",
  "+",
  "-",
  "F",
  "t",
  "c",
  "o",
  "/",
  "n",
  "g",
  "?",
  escape,
  down,
  right,
  home,
  up,
  left,
  end,
  "t|u|\r",
  "t|a|\r|{left}|\r|r|\r",
  "t|a|\r|{left}|\r|\r",
  "y| |p",
  "L|2|\r",
  "H|2|\r",
  "H|0|\r",
  "t|a|\r|{left}|L|0|\r",
  "T|01:01:00:00|\r",
  "c|d|\r|{escape}",
  "c|{ctrl_u}|\t|{escape}",
  " |{right}|x",
  paste("ud"),
]

fn footage(film: Film) -> List<cuts.Item> { film.items.filter(item => item is :footage(_)) }

// Returns whether a key other than undo and redo may turn one film into the other.
fn may_change(mode: Mode, key: Str, before: Film, after: Film) -> Bool {
  match mode {
    :editing => match key {
      "d" | "x" | "p" | keyboard.backspace | keyboard.delete | "\r" => after
        == Film { ..before, items: after.items }
      "+" | "-" | "F" => after == Film { ..before, settings: after.settings }
      else => false
    }
    :new_card | :rewording_card | :setting_length => key == "\r"
      and footage(after) == footage(before)
      and after == Film { ..before, items: after.items }
    :correcting => after == Film { ..before, corrections: after.corrections }
    :setting_hold => key == "\r" and after == Film { ..before, holds: after.holds }
    :setting_start => key == "\r" and after == Film { ..before, starts: after.starts }
    :searching | :choosing_tape(_) | :help => false
  }
}

test "after each key, the film is the version that it should be, and its length is shown" (
  choices: List<u8>,
) {
  set_time_limit(120s)
  film = Film { ..Film.new(family_tapes()), items: cuts.passage(0, 0, 10) }
  var screen = Screen.new(film, (80, 10))
  screen.press("\t{home}")

  var keys = List<Text>(), past = List<Film>(), future = List<Film>()
  for choice in choices.first_items(24) {
    for key in gestures[choice % gestures.size].split('|') { keys.push(key) }
  }

  for key in keys {
    (mode, before) = (screen.app.mode, copy screen.film())
    screen.press(key)
    after = screen.film()
    if mode is :editing and key == "u" {
      if not past.is_empty() { future.push(before) }
      expect after == (past.pop() else before)
    } else if mode is :editing and key == "r" {
      if not future.is_empty() { past.push(before) }
      expect after == (future.pop() else before)
    } else if after != before {
      expect may_change(mode, key, before, after)
      past.push(before)
      future.clear()
    }

    if after != before {
      expect film_file.decode(film_file.encode(after), family_tapes()) == after
    }

    // A dialog may cover the header.
    if screen.app.mode is not :choosing_tape(_) | :help {
      expect screen.shows(cut_sheet.write(after).lines()[0])
    }
  }

  // Whatever is left of the history leads back one version at a time.
  for earlier in reverse past {
    screen.app.editor.undo()
    expect screen.film() == earlier
  }
}

test "a tape with no words can be browsed" {
  screen =
    press("s\rss yc\r{escape}/a\r{down}{right}\tsdxpg", tapes: [helpers.spoken_tape("blank", "")])
  expect screen.shows("No words on this tape.") and script(screen.film()) == ""
}

test "the header and the hints fit 80 columns" {
  expect not press(each("t1994\r", whole_beach)).shows("…")
}
