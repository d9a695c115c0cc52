// Whatever keys are pressed, the film changes only as it may, and can be saved and undone.
import ../app { Mode }
import ../cut_sheet
import ../film { Film }
import ../film_file
import ../helpers { family_tapes }
import ../item { Item, passage }
import ../keyboard {
  backspace, ctrl_u, delete, down, end, escape, home, left, page_down, page_up, paste, right, up,
}
import ./driver { Screen, press }

// The keys of a gesture are parted by bars. A few finish a prompt, which lone keys seldom would.
const gestures: List<Text> = [
  "u",
  "r",
  "u|u",
  "r|r",
  "d",
  "x",
  "y",
  "p",
  backspace,
  delete,
  " ",
  "s",
  "\r",
  "\t",
  "+",
  "-",
  "F",
  "t",
  "c",
  "o",
  "/",
  "n",
  "g",
  "?",
  escape,
  down,
  right,
  home,
  up,
  left,
  end,
  "t|u|\r",
  "t|a|\r|{left}|\r|r|\r",
  "t|a|\r|{left}|\r|\r",
  "y| |p",
  "L|2|\r",
  "H|2|\r",
  "H|0|\r",
  "t|a|\r|{left}|L|0|\r",
  "T|01:01:00:00|\r",
  "c|d|\r|{escape}",
  "c|{ctrl_u}|\t|{escape}",
  " |{right}|x",
  paste("ud"),
]

fn footage(film: Film) -> List<Item> { film.items.filter(item => item is :footage(_)) }

// Returns whether a key other than undo and redo may turn one film into the other.
fn may_change(mode: Mode, key: Str, before: Film, after: Film) -> Bool {
  match mode {
    :editing => match key {
      "d" | "x" | "p" | keyboard.backspace | keyboard.delete | "\r" => after
        == Film { ..before, items: after.items }
      "+" | "-" | "F" => after == Film { ..before, settings: after.settings }
      else => false
    }
    :new_card | :rewording_card | :setting_length => key == "\r"
      and footage(after) == footage(before)
      and after == Film { ..before, items: after.items }
    :correcting => after == Film { ..before, corrections: after.corrections }
    :setting_hold => key == "\r" and after == Film { ..before, holds: after.holds }
    :setting_start => key == "\r" and after == Film { ..before, starts: after.starts }
    :searching | :choosing_tape(_) | :help => false
  }
}

test "after any keys, the film can be saved, reopened and undone" (choices: List<u8>) {
  set_time_limit(120s)
  var keys = "  ss\r\r\r\t\tdxyptcuro/nNg+-FLHT1?".char_list().map(char => "{char}")
  keys.append([backspace, escape, up, down, right, left, home, end, page_up, page_down])

  var editor = press(choices.map(choice => keys[choice % keys.size]).join("")).app.editor
  expect film_file.decode(film_file.encode(editor.film), family_tapes()) == editor.film
  for _ in choices { editor.undo() }
  expect editor.film == Film.new(family_tapes())
}

test "after each key, the film is the version that it should be, and its length is shown" (
  choices: List<u8>,
) {
  set_time_limit(120s)
  film = Film { ..Film.new(family_tapes()), items: passage(0, 0, 10) }
  var screen = Screen.new(film, (80, 10))
  screen.press("\t{home}")

  var keys = List<Text>(), past = List<Film>(), future = List<Film>()
  for choice in choices.first_items(24) {
    for key in gestures[choice % gestures.size].split('|') { keys.push(key) }
  }

  for key in keys {
    (mode, before) = (screen.app.mode, copy screen.film())
    screen.press(key)
    after = screen.film()
    if mode is :editing and key == "u" {
      if not past.is_empty() { future.push(before) }
      expect after == (past.pop() else before)
    } else if mode is :editing and key == "r" {
      if not future.is_empty() { past.push(before) }
      expect after == (future.pop() else before)
    } else if after != before {
      expect may_change(mode, key, before, after)
      past.push(before)
      future.clear()
    }

    if after != before {
      expect film_file.decode(film_file.encode(after), family_tapes()) == after
    }

    // A dialog may cover the header.
    if screen.app.mode is not :choosing_tape(_) | :help {
      expect screen.shows(cut_sheet.write(after).lines()[0])
    }
  }

  // Whatever is left of the history leads back one version at a time.
  for earlier in reverse past {
    screen.app.editor.undo()
    expect screen.film() == earlier
  }
}
