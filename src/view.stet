// What the screen shows, and what each key does.
import extra/term_ui as ui
import extra/tui { Style }
import ./app { App }
import ./cut_sheet
import ./dialogs
import ./editor { Editor, Pane }
import ./edl
import ./panes
import ./prompts
import ./prose

const padding_step = 50

// This runs again after every key or timer, so it changes the state only inside a handler.
pub fn show(edit app: App) {
  // A notice stays until the next key.
  ui.intercept_keys(_ => {
    app.editor.notice.clear()
    false
  })

  header(app.editor)
  if app.save_problem is some(problem) {
    ui.text("NOT SAVED: {problem}", style: Style { color: :red, bold: true })
  }

  if app.reopening_warning is some(warning) {
    ui.text(warning, style: Style { color: :red, bold: true })
  }

  panes.show(edit app.editor, app.mode)
  ui.label(app.editor.notice, style: Style { color: :yellow })
  match app.mode {
    :editing => editing_keys(edit app)
    :new_card | :rewording_card => prompts.title_card(edit app)
    :setting_length => prompts.card_length(edit app)
    :setting_hold => prompts.hold(edit app)
    :setting_start => prompts.tape_start(edit app)
    :correcting => prompts.correction(edit app)
    :searching => prompts.search(edit app)
    :choosing_tape(selected) => dialogs.choose_tape(edit app, selected)
    :help => dialogs.help(edit app)
  }

  if app.mode is not :editing { ui.key_help() }
}

fn header(editor: Editor) {
  list = editor.film.cuts()
  for line in cut_sheet.total_lines(list, editor.film.settings.rate) {
    ui.label(" {line}", style: Style { bold: true })
  }

  if edl.problem(editor.film, list) is some(problem) {
    ui.text("film.edl is empty: {problem}", style: Style { color: :red, bold: true })
  }
}

const general_hint = " t title card  c correct  u undo  r redo  ? all keys  q quit"

table pane_hint(pane: Pane) -> Str {
  :tape => " Space select  s sentence  Enter add to film  o open tape  / find  Tab film"
  :film => " Space select  s sentence  d delete  x cut  y copy  p paste  / find  Tab tape"
}

fn editing_keys(edit app: App) {
  ui.label(pane_hint(app.editor.focus))
  ui.label(general_hint, style: Style { dim: true })

  if ui.is_pressed(:char('?')) { app.begin(:help) }
  if ui.is_pressed(:char('q')) { ui.quit() }
  selection_keys(edit app.editor)
  match app.editor.focus {
    :tape => tape_keys(edit app.editor)
    :film => film_keys(edit app.editor)
  }

  finding_keys(edit app)
  card_keys(edit app)
  hold_key(edit app)
  if ui.is_pressed(:char('c')) {
    app.editor.clear_selection()
    app.begin(:correcting, app.editor.word_at_cursor() else "")
  }

  if ui.is_pressed(:char('y')) { app.editor.copy_selection() }
  if ui.is_pressed(:char('u')) { app.editor.undo() }
  if ui.is_pressed(:char('r')) { app.editor.redo() }
  if ui.is_pressed(:char('T')) { app.begin(:setting_start) }
  setting_keys(edit app.editor)
}

fn selection_keys(edit editor: Editor) {
  if ui.is_pressed(:left) { editor.move_by(-1) }
  if ui.is_pressed(:right) { editor.move_by(1) }
  if ui.is_pressed(:home) { editor.move_to(0) }
  if ui.is_pressed(:end) { editor.move_to(editor.item_count(editor.focus)) }
  if ui.is_pressed(:tab) { editor.switch_pane() }
  if ui.is_pressed(:char(' ')) { editor.toggle_selection() }
  if ui.is_pressed(:char('s')) { editor.select_sentence() }
  if ui.is_pressed(:escape) { editor.clear_selection() }
}

fn tape_keys(edit editor: Editor) {
  if ui.is_pressed(:enter) { editor.add_to_film() }
  for key in "dxp".chars {
    if ui.is_pressed(:char(key)) {
      editor.notice = "A tape never changes. Press Tab to edit the film."
    }
  }
}

fn film_keys(edit editor: Editor) {
  if ui.is_pressed(:char('d')) or ui.is_pressed(:delete) { editor.delete_selection() }
  if ui.is_pressed(:backspace) { editor.delete_backward() }
  if ui.is_pressed(:char('x')) { editor.cut_selection() }
  if ui.is_pressed(:char('p')) { editor.paste() }
  if ui.is_pressed(:char('g')) { editor.show_on_tape() }
}

fn finding_keys(edit app: App) {
  if ui.is_pressed(:char('o')) { app.begin(:choosing_tape(app.editor.tape_cursor.tape)) }

  if ui.is_pressed(:char('/')) { app.begin(:searching) }
  if ui.is_pressed(:char('n')) { app.search_again(:forward) }
  if ui.is_pressed(:char('N')) { app.search_again(:backward) }
}

fn card_keys(edit app: App) {
  if ui.is_pressed(:char('t')) { app.begin(:new_card) }
  if app.editor.card_at_cursor() is some(card) and ui.is_pressed(:enter) {
    app.begin(:rewording_card, card.text)
  }

  if ui.is_pressed(:char('L')) {
    if app.editor.card_at_cursor() is none {
      app.editor.notice = "Only a title card has a length to set. Move to one in the film first."
    } else {
      app.begin(:setting_length)
    }
  }

  // Text from another program has no footage, and mustn't be taken for commands.
  ui.on_event(event => {
    :paste(text) = event else return false
    app.begin(:new_card, prose.tidy(text))
    true
  })
}

fn hold_key(edit app: App) {
  if not ui.is_pressed(:char('H')) { return }
  if app.editor.word_to_hold() is none {
    app.editor.notice = "Only a spoken word can have a hold. Move to one in the film first."
  } else {
    app.begin(:setting_hold)
  }
}

fn setting_keys(edit editor: Editor) {
  if ui.is_pressed(:char('+')) { editor.adjust_padding(padding_step) }
  if ui.is_pressed(:char('-')) { editor.adjust_padding(-padding_step) }
  if ui.is_pressed(:char('F')) { editor.use_next_rate() }
}
