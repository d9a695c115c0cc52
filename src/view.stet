// What the screen shows, and what each key does.
import extra/term_ui as ui
import extra/tui { Style }
import ./app { App }
import ./cut_sheet
import ./dialogs
import ./editor { Editor }
import ./panes
import ./prompts
import ./prose

const padding_step = 50

// This runs again after every key or timer, so it changes the state only inside a handler.
pub fn show(edit app: App) {
  // A notice stays until the next key.
  ui.intercept_keys(_ => {
    app.editor.notice.clear()
    false
  })

  header(app.editor)
  if app.save_problem is some(problem) {
    ui.text("NOT SAVED: {problem}", style: Style { color: :red, bold: true })
  }

  panes.show(edit app.editor)
  ui.label(app.editor.notice, style: Style { color: :yellow })
  match app.mode {
    :editing => editing_keys(edit app)
    :new_card | :rewording_card => prompts.title_card(edit app)
    :correcting => prompts.correction(edit app)
    :searching => prompts.search(edit app)
    :choosing_tape(selected) => dialogs.choose_tape(edit app, selected)
    :help => dialogs.help(edit app)
  }

  ui.key_help()
}

fn header(editor: Editor) {
  rate = editor.film.settings.rate
  ui.row(gap: 2, padding: (1, 0), () => {
    summary = cut_sheet.summary(editor.film.cuts(), rate)
    ui.label("Running time {summary}", style: Style { bold: true }, width: :fill)
    ui.label("{rate.title} fps, pad {editor.film.settings.padding} ms", style: Style { dim: true })
  })
}

fn editing_keys(edit app: App) {
  if ui.is_pressed(:char('?'), help: "keys") { app.begin(:help) }
  if ui.is_pressed(:char('q'), help: "quit") { ui.quit() }
  selection_keys(edit app.editor)
  match app.editor.focus {
    :tape => if ui.is_pressed(:enter, help: "add") { app.editor.add_to_film() }
    :film => film_keys(edit app.editor)
  }

  finding_keys(edit app)
  card_keys(edit app)
  if ui.is_pressed(:char('c'), help: "correct") {
    app.editor.clear_selection()
    app.begin(:correcting, app.editor.word_at_cursor() else "")
  }

  if ui.is_pressed(:char('y')) { app.editor.copy_selection() }
  if ui.is_pressed(:char('u'), help: "undo") { app.editor.undo() }
  if ui.is_pressed(:char('r')) { app.editor.redo() }
  setting_keys(edit app.editor)
}

fn selection_keys(edit editor: Editor) {
  if ui.is_pressed(:left) { editor.move_by(-1) }
  if ui.is_pressed(:right) { editor.move_by(1) }
  if ui.is_pressed(:home) { editor.move_to(0) }
  if ui.is_pressed(:end) { editor.move_to(editor.item_count(editor.focus)) }
  if ui.is_pressed(:tab, help: if editor.focus is :tape { "film" } else { "tape" }) {
    editor.switch_pane()
  }

  if ui.is_pressed(:char(' '), help: "select") { editor.toggle_selection() }
  if ui.is_pressed(:char('s'), help: "sentence") { editor.select_sentence() }
  if ui.is_pressed(:escape) { editor.clear_selection() }
}

fn film_keys(edit editor: Editor) {
  if ui.is_pressed(:char('d'), help: "delete") or ui.is_pressed(:delete) {
    editor.delete_selection()
  }

  if ui.is_pressed(:backspace) { editor.delete_backward() }
  if ui.is_pressed(:char('x'), help: "cut") { editor.cut_selection() }
  if ui.is_pressed(:char('p'), help: "paste") { editor.paste() }
  if ui.is_pressed(:char('g')) { editor.show_on_tape() }
}

fn finding_keys(edit app: App) {
  // The film's line of help has no room for these.
  is_on_tape = app.editor.focus is :tape
  if ui.is_pressed(:char('o'), help: if is_on_tape { "open" } else { "" }) {
    app.begin(:choosing_tape(app.editor.tape_cursor.tape))
  }

  if ui.is_pressed(:char('/'), help: if is_on_tape { "find" } else { "" }) { app.begin(:searching) }
  if ui.is_pressed(:char('n')) { app.search_again(:forward) }
  if ui.is_pressed(:char('N')) { app.search_again(:backward) }
}

fn card_keys(edit app: App) {
  if ui.is_pressed(:char('t'), help: "title") { app.begin(:new_card) }
  if app.editor.card_at_cursor() is some(text) and ui.is_pressed(:enter) {
    app.begin(:rewording_card, text)
  }

  // Text from another program has no footage, and mustn't be taken for commands.
  ui.on_event(event => {
    :paste(text) = event else return false
    app.begin(:new_card, prose.tidy(text))
    true
  })
}

fn setting_keys(edit editor: Editor) {
  if ui.is_pressed(:char('+')) { editor.adjust_padding(padding_step) }
  if ui.is_pressed(:char('-')) { editor.adjust_padding(-padding_step) }
  if ui.is_pressed(:char('F')) { editor.use_next_rate() }
}
