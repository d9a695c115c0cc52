// What the screen shows at each size, and for tapes that are long or empty.
import extra/tui { Style }
import ../cut_sheet
import ../helpers { script, tape_of }
import ../item { passage }
import ../keyboard { down, escape, right }
import ../timecode { Rate }
import ./driver { Screen, press, whole_beach }

fn styled_words(screen: Screen, is_wanted: fn(Style) -> Bool) -> List<Text> {
  screen.frame.runs().flat_map(row => row.filter(run => is_wanted(run.style))).map(run => run.text)
}

test "a screen of any size can be drawn" (columns: u8, rows: u8) {
  _ = press("{whole_beach}{down}d", (Int(columns), Int(rows)))
}

test "the header and the hints fit 80 columns" {
  expect not press(each("t1994\r", whole_beach)).shows("…")
}

test "the list of keys fits a small terminal" {
  expect press("?").shows(each("Arrows", "L        set", "T        set", "saved as you work"))
  expect press("{each("", "t1994\r")}?").shows(each("H        hold", "q        quit"))
}

test "the list of tapes gives each one's last word, and how many clips it has in the film" {
  tapes = [
    tape_of("one", [("a", 1000, 2000), ("b", 2000, 3000), ("c", 3000, 4000)]),
    tape_of("two", [("z", 61_000, 62_900)]),
  ]
  shown = press("\r{right}\ro", tapes: tapes).frame.text().words().list().join(" ")
  expect shown.contains("Tape Starts at Last word Clips used")
  expect shown.contains("one 00:00:00:00 0:00:04 2 ")
    and shown.contains("two 00:00:00:00 0:01:02 0 ")
}

test "on the tape, the words in the film are green, and corrected ones are in italics" {
  tapes = [tape_of("tape", [("a", 1000, 2000), ("b", 2000, 3000), ("c", 3000, 4000)])]
  edited = press("\rcx\r{escape}", tapes: tapes)
  expect styled_words(edited, style => style.color is :green) == ["a"]
  expect styled_words(edited, style => style.italic) == ["bx"]

  undone = press("\rcx\r{escape}uu", tapes: tapes)
  expect styled_words(undone, style => style.color is :green or style.italic).is_empty()
}

test "at every rate, a clip's heading has the times that are on the sheet" {
  screen = press("{whole_beach}{right}{right}d{"F".repeat(each(0..Rate.all.size))}")
  listed = cut_sheet.write(screen.film()).lines().filter(line => line.contains("beach"))
  expect listed.size == 2
  for line in listed {
    [number, name, start, _, stop, ..] = line.words().list()[..] else panic("{line}")
    expect screen.shows("{number} {name} {start}-{stop}")
  }
}

test "Down reaches every word of a long tape, however it's punctuated" {
  // In a narrow pane, each of these words has a row to itself.
  speech = each("everybody ", "everybody. ", "everybody - - ").repeat(160)
  tapes = [helpers.spoken_tape("long", speech)]
  count = tapes[0].tokens.size
  screen = press(" {down.repeat(count - 1)}\r", (40, 10), tapes)
  expect screen.film().items == passage(0, 0, count)
}

test "a tape with no words can be browsed" {
  screen =
    press("s\rss yc\r{escape}/a\r{down}{right}\tsdxpg", tapes: [helpers.spoken_tape("blank", "")])
  expect screen.shows("No words on this tape.") and script(screen.film()) == ""
}
