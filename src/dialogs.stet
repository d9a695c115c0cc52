// The boxes that open over the two panes.
import extra/term_ui as ui
import ./app { App }
import ./cuts { Place }
import ./timecode

const tape_columns = [
  ui.TableColumn { title: "Tape" },
  ui.TableColumn { title: "Length", width: :fixed(9), align: :right },
  ui.TableColumn { title: "Clips used", width: :fixed(11), align: :right },
]

pub fn choose_tape(edit app: App, selected: Size) {
  tapes = app.editor.film.tapes
  list = app.editor.film.cuts()
  ui.dialog("tapes", "Open a tape", width: :fixed(64), height: :percent(70), () => {
    chosen = ui.table_list("tapes", tape_columns, tapes.value.size, selected, (row, column) => {
      tape = tapes.value[row]
      match column {
        0 => ui.label(tape.name)
        1 => ui.label(timecode.clock(tape.tokens.last()?.end else 0), align: :right)
        else => {
          used = list.count(cut => cut.shot is :clip(clip) and clip.tape == row)
          ui.label("{used}", align: :right)
        }
      }
    })

    app.mode = :choosing_tape(chosen)
    if ui.is_pressed(:enter, help: "open") {
      app.editor.go_to(Place { tape: chosen, token: 0 })
      app.begin(:editing)
    }

    if ui.is_pressed(:escape, help: "back") { app.begin(:editing) }
  })
}
