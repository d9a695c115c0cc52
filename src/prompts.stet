// The modes in which letters are typed, and aren't commands.
import extra/term_ui as ui
import extra/tui { Color, Style }
import ./app { App }

pub fn title_card(edit app: App) {
  if not ask(edit app, "TITLE CARD", :magenta) { return }
  if app.mode is :new_card {
    app.editor.add_card(app.draft)
  } else {
    app.editor.reword_card(app.draft)
  }

  app.begin(:editing)
}

// Shows the line that edits the draft, and returns true at Enter.
fn ask(edit app: App, title: Str, color: Color) -> Bool {
  var is_entered = false
  ui.row(gap: 1, () => {
    ui.label(" {title} ", style: Style { color, bold: true, reverse: true })
    is_entered = ui.text_input("draft", edit app.draft)
  })

  if ui.is_pressed(:escape, help: "back") { app.begin(:editing) }
  is_entered
}
