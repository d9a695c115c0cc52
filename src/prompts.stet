// The modes in which letters are typed, and aren't commands.
import extra/term_ui as ui
import extra/tui { Color, Style }
import ./app { App }
import ./hold { Hold }
import ./length { Length, format_length, parse_length }

pub fn title_card(edit app: App) {
  if not ask(edit app, "TITLE CARD", :magenta, "Type its words, and press Enter.") { return }
  if app.mode is :new_card {
    app.editor.add_card(app.draft)
  } else {
    app.editor.reword_card(app.draft)
  }

  app.begin(:editing)
}

pub fn card_length(edit app: App) {
  present = app.editor.card_at_cursor() else panic("the cursor stays on the card")
  seconds = ask_for_length(edit app, "CARD LENGTH", :magenta, present.seconds) else return
  app.editor.set_card_length(seconds)
  app.begin(:editing)
}

// At the prompt, zero stands for no hold.
pub fn hold(edit app: App) {
  word = app.editor.word_to_hold() else panic("the cursor stays on the word")
  present: Length = app.editor.film.hold(word) else 0
  seconds = ask_for_length(edit app, "HOLD", :cyan, present) else return
  app.editor.set_hold(Hold.of(seconds))
  app.begin(:editing)
}

// Returns none until a good answer is entered.
fn ask_for_length(edit app: App, name: Str, color: Color, present: Length) -> Length? {
  title = "{name}, now {format_length(present)} s"
  if not ask(edit app, title, color, "Type seconds, from 0 to 600.") { return none }

  seconds = parse_length(app.draft.trim()) else {
    app.editor.notice =
      "A length must be from 0 to 600 seconds, in digits with three decimals at most."
    return none
  }

  seconds
}

pub fn tape_start(edit app: App) {
  title = "STARTING TIMECODE, now {app.editor.film.timecode_on(app.editor.tape_cursor.tape, 0)}"
  if not ask(edit app, title, :cyan, "for {app.editor.open_tape().name}") { return }

  start = app.editor.film.settings.rate.parse_start(app.draft.trim()) catch e {
    app.editor.notice = e.message
    return
  }

  app.editor.set_tape_start(start)
  app.begin(:editing)
}

// No key in this mode can change the cut. Up and Down belong to the pane, and drop the draft.
pub fn correction(edit app: App) {
  word = app.editor.word_at_cursor()
  if ui.has_changed("cursor", "{app.editor.cursor(app.editor.focus)}") { app.draft = word else "" }

  hint = if word is none {
    "Only spoken words can be corrected."
  } else {
    "A blank word keeps its footage."
  }

  if ask(edit app, "CORRECTING", :yellow, hint) or ui.is_pressed(:tab, help: "accept, next word") {
    accept_correction(edit app, 1)
  }

  if ui.is_pressed(:tab, mods: :shift, help: "accept, previous word") {
    accept_correction(edit app, -1)
  }
}

fn accept_correction(edit app: App, step: Int) {
  app.editor.correct_word(app.draft)
  app.editor.move_to_word(step)
}

pub fn search(edit app: App) {
  hint = if app.editor.focus is :tape { "words on any tape" } else { "words in the film" }
  if not ask(edit app, "FIND", :cyan, hint) { return }
  if not app.draft.is_blank() { app.last_search = app.draft }
  app.begin(:editing)
  app.search_again(:forward)
}

// Shows the line that edits the draft, and returns true at Enter.
fn ask(edit app: App, title: Str, color: Color, hint: Str) -> Bool {
  var is_entered = false
  ui.row(gap: 1, () => {
    ui.label(" {title} ", style: Style { color, bold: true, reverse: true })
    is_entered = ui.text_input("draft", edit app.draft, placeholder: hint)
  })

  if ui.is_pressed(:escape, help: "back") { app.begin(:editing) }
  is_entered
}
