// The boxes that open over the two panes.
import extra/term_ui as ui
import ./app { App }
import ./item { Place }
import ./timecode

const tape_columns = [
  ui.TableColumn { title: "Tape" },
  ui.TableColumn { title: "Starts at", width: :fixed(11), align: :right },
  ui.TableColumn { title: "Last word", width: :fixed(10), align: :right },
  ui.TableColumn { title: "Clips used", width: :fixed(11), align: :right },
]

pub fn choose_tape(edit app: App, selected: Size) {
  tapes = app.editor.film.tapes
  list = app.editor.film.cuts()
  ui.dialog("tapes", "Open a tape", width: :fixed(77), height: :percent(70), () => {
    chosen = ui.table_list("tapes", tape_columns, tapes.value.size, selected, (row, column) => {
      tape = tapes.value[row]
      match column {
        0 => ui.label(tape.name)
        1 => ui.label(app.editor.film.timecode_on(row, 0), align: :right)
        2 => ui.label(timecode.clock(tape.tokens.last()?.end else 0), align: :right)
        else => {
          used = list.count(cut => cut.shot is :clip(clip) and clip.tape == row)
          ui.label("{used}", align: :right)
        }
      }
    })

    app.mode = :choosing_tape(chosen)
    if ui.is_pressed(:enter, help: "open") {
      app.editor.go_to(Place { tape: chosen, token: 0 })
      app.begin(:editing)
    }

    if ui.is_pressed(:escape, help: "back") { app.begin(:editing) }
  })
}

const keys = """
  Arrows, PgUp, PgDn, Home, End   move
  Tab      switch between the tape and the film
  Space    start or drop a selection
  s        select the sentence, or one more
  Enter    on the tape, add to the end of the film
  o        open another tape
  T        set the starting timecode of the open tape
  / n N    find words, then the next or the previous match
  d Bksp   delete words or a [1.5s] pause from the film
  x y p    cut, copy, and paste into the film
  g        go from a word in the film to its place on the tape
  t        type a title card (Enter on a card rewords it)
  L        set the length of a title card, in seconds
  H        hold the shot after a word that ends a clip
  c        correct misheard words, which leaves the cut alone
  u r      undo and redo
  + -      more or less padding around each clip
  F        the next frame rate
  q        quit (the film and its lists are saved as you work)
  """

pub fn help(edit app: App) {
  ui.dialog("help", "Keys", width: :fixed(66), () => {
    ui.text(keys)
    if ui.is_pressed(:escape, help: "back") or ui.is_pressed(:char('?')) { app.begin(:editing) }
    if ui.is_pressed(:char('q')) { ui.quit() }
  })
}
