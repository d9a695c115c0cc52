// papercut TAPES FILM
//
// Cuts a film by editing the transcripts of its tapes. The film is saved as it changes.
import cli
import io
import screen_io { ScreenIo }
import system
import terminal
import extra/term_ui as ui
import ./app { App }
import ./editor { Editor }
import ./film_file
import ./storage { FilmFolder, TapeWatch }
import ./view

// Cuts a film by editing the transcripts of its tapes.
data Options {
  tapes: cli.File,  // a folder with a .csv or .json transcript for each tape
  film: cli.File,  // a folder for the film, its list of cuts and its timeline, made if it's missing
}

Options is cli.Cli { tapes as "TAPES", film as "FILM" }

// How long the program has to finish after a signal such as SIGTERM.
const time_to_stop = 5s
const save_interval = 500ms

// Nothing counts as saved at first, since a crash may have left the two lists behind the film.
type State {
  app: App,
  film_folder: FilmFolder,
  tape_watch: TapeWatch,
  saved_revision: Size? = none,
}

fn save_changes(edit state: State) {
  if state.saved_revision == state.app.editor.revision { return }
  state.film_folder.save(state.app.editor.film)
  state.saved_revision = state.app.editor.revision
  state.app.save_problem = none
}

fn autosave(edit state: State) {
  if state.saved_revision != state.app.editor.revision and ui.every("save", save_interval) {
    save_changes(edit state) catch e { state.app.save_problem = "{e}" }
    state.app.reopening_warning = state.tape_watch.reopening_warning(state.app.editor.film)
  }
}

fn run_on_screen(edit state: State) -> ui.Ending {
  options = ui.Options { uses_mouse: false }
  (ending, received) = terminal.full_screen(time_to_stop, screen => with ScreenIo = screen.io() {
    ui.run(edit state, options, (edit draft, edit provider) => with ui.View = edit provider {
      view.show(edit draft.app)
      autosave(edit draft)
    })
  })

  // If a signal stopped the program, it exits by that signal once main has returned.
  if received is some(signal) { Signals.exit_with_signal(signal) }
  ending
}

fn main() -> u8 {
  options = cli.read<Options>("papercut") catch e { return cli.report(e) }
  (tapes_path, film_path) = (options.tapes.path(), options.film.path())
  (film, film_folder, tape_watch, _lock) = storage.open(tapes_path, film_path) catch e {
    return match e {
      storage.CantOpen(problem) => io.report(1, "papercut: {system.unquoted_line(problem.message)}")
      io.Error(problem) => io.report(1, "papercut: {problem}")
    }
  }

  var state = State { app: App { editor: Editor.new(film) }, film_folder, tape_watch }
  ending = run_on_screen(edit state) catch e {
    return io.report(1, "papercut: can't use the terminal: {e}")
  }

  exit_code = finish(ending, edit state)
  if state.tape_watch.parting_warning(state.app.editor.film) is some(warning) {
    Console.print(warning)
  }

  exit_code
}

// Makes the last save, and returns the exit code.
fn finish(ending: ui.Ending, edit state: State) -> u8 {
  save_changes(edit state) catch e {
    Console.print(film_file.encode(state.app.editor.film))
    return io.report(1, "papercut: can't save, so film.json is printed above: {e}")
  }

  match ending {
    :quit => {
      shown = state.film_folder.path.display()
      Console.print("The list of cuts is in {shown.trim_suffix("/")}/cuts.txt")
      0
    }
    :interrupted => 130  // as a shell reports Ctrl-C
  }
}
