// What the screen shows at each size, and for tapes that are long or empty.
import ../cut_sheet
import ../cuts
import ../helpers { script }
import ../keyboard { down, escape, right }
import ../timecode { Rate }
import ./driver { press, whole_beach }

test "a screen of any size can be drawn" (columns: u8, rows: u8) {
  _ = press("{whole_beach}{down}d", (Int(columns), Int(rows)))
}

test "the header and the hints fit 80 columns" {
  expect not press(each("t1994\r", whole_beach)).shows("…")
}

test "the list of keys fits a small terminal" {
  expect press("?").shows(each("Arrows", "L        set", "T        set", "saved as you work"))
  expect press("{each("", "t1994\r")}?").shows(each("H        hold", "q        quit"))
}

test "at every rate, a clip's heading has the times that are on the sheet" {
  screen = press("{whole_beach}{right}{right}d{"F".repeat(each(0..Rate.all.size))}")
  listed = cut_sheet.write(screen.film()).lines().filter(line => line.contains("beach"))
  expect listed.size == 2
  for line in listed {
    [number, name, start, _, stop, ..] = line.words().list()[..] else panic("{line}")
    expect screen.shows("{number} {name} {start}-{stop}")
  }
}

test "Down reaches every word of a long tape, however it's punctuated" {
  // In a narrow pane, each of these words has a row to itself.
  speech = each("everybody ", "everybody. ", "everybody - - ").repeat(160)
  tapes = [helpers.spoken_tape("long", speech)]
  count = tapes[0].tokens.size
  screen = press(" {down.repeat(count - 1)}\r", (40, 10), tapes)
  expect screen.film().items == cuts.passage(0, 0, count)
}

test "a tape with no words can be browsed" {
  screen =
    press("s\rss yc\r{escape}/a\r{down}{right}\tsdxpg", tapes: [helpers.spoken_tape("blank", "")])
  expect screen.shows("No words on this tape.") and script(screen.film()) == ""
}
