// papercut TAPES
//
// Cuts a film by editing the transcripts of its tapes.
import cli
import io
import screen_io { ScreenIo }
import system
import terminal
import extra/term_ui as ui
import ./editor { Editor }
import ./film { Film }
import ./storage
import ./view { App }

// Cuts a film by editing the transcripts of its tapes.
data Options {
  tapes: cli.File,  // a folder with a .csv or .json transcript for each tape
}

Options is cli.Cli { tapes as "TAPES" }

// How long the program has to finish after a signal such as SIGTERM.
const time_to_stop = 5s

fn run_on_screen(edit app: App) -> ui.Ending {
  options = ui.Options { uses_mouse: false, uses_alt: false }
  (ending, received) = terminal.full_screen(time_to_stop, screen => with ScreenIo = screen.io() {
    ui.run(edit app, options, (edit draft, edit provider) => with ui.View = edit provider {
      view.show(edit draft)
    })
  })

  // If a signal stopped the program, it exits by that signal once main has returned.
  if received is some(signal) { Signals.exit_with_signal(signal) }
  ending
}

fn main() -> u8 {
  options = cli.read<Options>("papercut") catch e { return cli.report(e) }
  tapes = storage.read_tapes(options.tapes.path()) catch e {
    return match e {
      storage.CantOpen(problem) => io.report(1, "papercut: {system.unquoted_line(problem.message)}")
      io.Error(problem) => io.report(1, "papercut: {problem}")
    }
  }

  var app = App { editor: Editor.new(Film.new(tapes)) }
  ending = run_on_screen(edit app) catch e {
    return io.report(1, "papercut: can't use the terminal: {e}")
  }

  match ending {
    :quit => 0
    :interrupted => 130  // as a shell reports Ctrl-C
  }
}
