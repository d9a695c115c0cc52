// The tests in this folder run the view with no terminal and no files, with these helpers.
import extra/term_ui as ui
import extra/tui
import ../app { App }
import ../editor { Editor }
import ../film { Film }
import ../helpers { family_tapes }
import ../keyboard { home }
import ../tape { Tape }
import ../view

// Puts all of the first tape in the film, and goes to the film's first word.
pub const whole_beach = "ss\r\t" + home

pub data Screen { app: App, session: ui.Session, frame: tui.Frame }

// The frame is blank until the first press.
pub fn Screen.new(take film: Film, size: (Int, Int)) -> Screen {
  Screen {
    app: App { editor: Editor.new(film) },
    session: ui.Session.new(size),
    frame: tui.Frame.new(size),
  }
}

// An Esc among the keys is a press of its own. program_tests/alt_keys.tests covers Alt.
pub fn Screen.press(edit self, keys: Str) {
  @session.send_keys(keys, uses_alt: false)
  edit app = @app
  @frame = @session.render((edit provider) => with ui.View = edit provider { view.show(edit app) })
}

// Returns the screen of a new film, once these keys have been pressed.
pub fn press(
  keys: Str,
  size: (Int, Int) = (80, 24),
  take tapes: List<Tape> = family_tapes(),
) -> Screen {
  var screen = Screen.new(Film.new(tapes), size)
  screen.press(keys)
  screen
}

pub fn Screen.shows(self, text: Str) -> Bool { @frame.text().contains(text) }

// Returns the lines inside the film's pane.
pub fn Screen.film_rows(self) -> List<Text> {
  @frame.text().lines().filter_map(line => "{(try line.split_text("│").get(3)).trim()}")
}

pub fn Screen.film(self) -> read Film { @app.editor.film }
