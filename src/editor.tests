import ./helpers { family_tapes, script, title }

fn beach_editor() -> Editor {
  var editor = Editor.new(Film { ..Film.new(family_tapes()), items: passage(0, 0, 10) })
  editor.switch_pane()
  editor.move_to(0)
  editor
}

test "sentences that are added one by one leave out the pause between them" {
  var editor = Editor.new(Film.new(family_tapes()))
  editor.move_to(2)
  for _ in 0..2 {
    editor.select_sentence()
    editor.add_to_film()
  }

  expect script(editor.film) == "We met um at the pier. It was raining."
    and editor.film.cuts().size == 2
}

test "sentences that are selected together keep it" {
  var editor = Editor.new(Film.new(family_tapes()))
  editor.select_sentence()
  editor.select_sentence()
  editor.add_to_film()
  expect script(editor.film) == "We met um at the pier. [1.6s] It was raining."
}

test "without punctuation, a sentence lies between long pauses" {
  var editor = Editor.new(Film.new([helpers.spoken_tape("plain", "a b - - c - d - - e")]))
  editor.move_to(3)
  editor.select_sentence()
  editor.add_to_film()
  expect script(editor.film) == "c [1.6s] d"
}

fn Editor.sentence_from(edit self, index: Size) -> (Size, Size) {
  @point_at(:film, index)
  @select_sentence()
  @selection()
}

test "wherever the cursor is, it selects the sentence that each of its words would" (
  tokens: [u8; 6],
) {
  tapes = [helpers.spoken_tape("tape", "a b. - c - - d!")]
  items = tokens.map(token => if token % 7 == 6 {
    title("1994")
  } else {
    Item.footage(Place { tape: 0, token: token % 7 })
  })

  var editor = Editor.new(Film { ..Film.new(tapes), items })
  for cursor in 0..=items.size {
    (from, to) = editor.sentence_from(cursor)
    if editor.word_at(cursor) is not none { expect from <= cursor < to }
    for index in from..to {
      if editor.word_at(index) is not none { expect editor.sentence_from(index) == (from, to) }
    }
  }
}

test "a word that's cut and pasted back heals its clip" {
  var editor = beach_editor()
  editor.move_to(2)
  editor.cut_selection()
  expect editor.film.cuts().size == 2
  editor.paste()
  expect editor.film.cuts() == beach_editor().film.cuts()
}

test "a new edit ends the chance to redo" {
  var editor = beach_editor()
  editor.delete_selection()
  editor.undo()
  editor.move_to(3)
  editor.delete_backward()
  editor.redo()
  expect script(editor.film).starts_with("We met at")
    and editor.notice == "There's nothing to redo."
}

type Action = delete | cut | duplicate | paste

fn Editor.act(edit self, action: Action) {
  match action {
    :delete => @delete_selection()
    :cut => @cut_selection()
    :duplicate => @copy_selection()
    :paste => @paste()
  }
}

test "edits match a plain list of words, and can all be undone and redone" (
  steps: List<(Action, u8, u8)>,
) {
  var editor = beach_editor()
  var words: List<Text> = script(editor.film).words().map(word => "{word}"), held = List<Text>()

  // A copy and a paste can double the text, so a longer run could fill the memory.
  for (action, start, length) in steps.first_items(24) {
    if words.is_empty() { break }
    from = start % words.size
    to = from + 1 + length % (words.size - from)
    editor.clear_selection()
    editor.move_to(to - 1)
    editor.toggle_selection()
    editor.move_to(from)
    editor.act(action)

    if action is :cut | :duplicate { held = copy words[from..to] }
    if action is :cut | :delete { words.remove_range(from, to) }
    if action is :paste and not held.is_empty() { words = words[..from] + held + words[to..] }
    expect script(editor.film) == words.join(" ")
  }

  for _ in steps { editor.undo() }
  expect editor.film == beach_editor().film
  for _ in steps { editor.redo() }
  expect script(editor.film) == words.join(" ")
}

// "met" is a word's own spelling, and the others are left blank or need tidying.
table Typing | typed: Str     | tidied: Str {
  met        | "met"          | "met"
  year       | " June\t1994 " | "June 1994"
  blank      | " "            | ""
}

type Step =
  | passage(Action, start: u8, length: u8)
  | add_from_tape(start: u8, length: u8)
  | backspace(at: u8)
  | add_card(at: u8, Typing)
  | reword_card(which: u8, Typing)
  | set_length(which: u8, Length)
  | correct(at: u8, Typing)
  | hold(at: u8, Length)
  | pad(is_more: Bool)
  | next_rate
  | set_start(Start)
  | undo
  | redo

// The model keeps every version of the film whole, and changes it without `Film.apply`.
type Versions { now: Film, past: List<Film> = [], future: List<Film> = [], held: List<Item> = [] }

fn Versions.record(edit self, take next: Film) {
  if next == @now { return }
  @past.push(replace(edit @now, next))
  @future.clear()
}

fn Versions.replace_items(edit self, from: Size, to: Size, items: [Item]) {
  @record(Film { ..@now, items: @now.items[..from] + items + @now.items[to..] })
}

fn Typing.cards(self, seconds: Length) -> List<Item> {
  if self is :blank { [] } else { [:card(Card { text: @tidied, seconds })] }
}

// Returns the first card from a drawn position on, and where it is.
fn drawn_card(items: [Item], which: u8) -> (Size, Card)? {
  for index in which % (items.size + 1)..items.size {
    if items[index] is :card(found) { return (index, found) }
  }

  none
}

// Selects some of a pane's items, of which there must be one, and returns their range.
fn Editor.select_drawn(edit self, pane: Pane, start: u8, length: u8) -> (Size, Size) {
  count = @item_count(pane)
  from = start % count
  to = from + 1 + length % min(count - from, 8)
  @point_at(pane, from)
  @toggle_selection()
  @move_to(to - 1)
  (from, to)
}

fn Editor.point_at(edit self, pane: Pane, index: Size) {
  if @focus != pane { @switch_pane() }
  @clear_selection()
  @move_to(index)
}

fn take_step(edit editor: Editor, edit model: Versions, step: Step) {
  Film { items, settings, .. } = copy model.now
  match step {
    :passage(action, start, length) => if not items.is_empty() {
      (from, to) = editor.select_drawn(:film, start, length)
      editor.act(action)
      if action is :cut | :duplicate { model.held = copy items[from..to] }
      if action is :cut | :delete { model.replace_items(from, to, []) }
      if action is :paste and not model.held.is_empty() {
        model.replace_items(from, to, model.held)
      }
    }
    :add_from_tape(start, length) => {
      (from, to) = editor.select_drawn(:tape, start, length)
      editor.add_to_film()
      added =
        List.filled_by(to - from, offset => Item.footage(Place { tape: 0, token: from + offset }))
      model.replace_items(items.size, items.size, added)
    }
    :backspace(at) => {
      index = at % (items.size + 1)
      editor.point_at(:film, index)
      editor.delete_backward()
      model.replace_items(max(index - 1, 0), index, [])
    }
    :add_card(at, typing) => {
      // One position stands for typing on the tape, which puts the card at the end.
      index = at % (items.size + 2)
      if index > items.size { editor.point_at(:tape, 0) } else { editor.point_at(:film, index) }
      editor.add_card(typing.typed)
      model.replace_items(min(index, items.size), min(index, items.size), typing.cards(3))
    }
    :reword_card(which, typing) => {
      (index, found) = drawn_card(items, which) else return
      editor.point_at(:film, index)
      editor.reword_card(typing.typed)
      model.replace_items(index, index + 1, typing.cards(found.seconds))
    }
    :set_length(which, seconds) => {
      (index, found) = drawn_card(items, which) else return
      editor.point_at(:film, index)
      editor.set_card_length(seconds)
      model.replace_items(index, index + 1, [:card(Card { text: found.text, seconds })])
    }
    :correct(at, typing) => {
      index = at % (items.size + 1)
      editor.point_at(:film, index)
      editor.correct_word(typing.typed)
      some(:footage(place)) = items.get(index) else return
      :word(heard) = family_tapes()[0].tokens[place.token].sound else return
      var next = copy model.now
      next.corrections[place] = typing.tidied
      if typing.tidied == heard { _ = next.corrections.swap_remove(place) }
      model.record(next)
    }
    :hold(at, seconds) => {
      index = at % (items.size + 1)
      editor.point_at(:film, index)
      some(:footage(place)) = items.get(index) else return
      if family_tapes()[0].tokens[place.token].sound is :pause { return }
      editor.set_hold(Hold.of(seconds))
      var next = copy model.now
      next.holds[place] = seconds
      if seconds == 0 { _ = next.holds.swap_remove(place) }
      model.record(next)
    }
    :pad(is_more) => {
      change = if is_more { 150 } else { -150 }
      editor.adjust_padding(change)
      padding = settings.padding + change
      if padding >= 0 {
        model.record(Film { ..model.now, settings: Settings { ..settings, padding } })
      }
    }
    :next_rate => {
      editor.use_next_rate()
      rate = Rate.all.get(Int(settings.rate) + 1) else Rate.all[0]
      model.record(Film { ..model.now, settings: Settings { ..settings, rate } })
    }
    :set_start(start) => {
      editor.set_tape_start(start)
      var next = copy model.now
      next.starts["beach"] = start
      if start.hours + start.minutes + start.seconds + start.frames == 0 { next.starts.clear() }
      model.record(next)
    }
    :undo => {
      editor.undo()
      if model.past.pop() is some(earlier) { model.future.push(replace(edit model.now, earlier)) }
    }
    :redo => {
      editor.redo()
      if model.future.pop() is some(later) { model.past.push(replace(edit model.now, later)) }
    }
  }
}

test "with cards, corrections and settings too, undo and redo pass through every version" (
  steps: List<Step>,
) {
  var editor = beach_editor(), model = Versions { now: beach_editor().film }

  // After the drawn steps, go back to the first version, and then forward to the last.
  ending = List.filled(steps.size + 1, Step.undo) + List.filled(steps.size + 1, Step.redo)
  for step in steps + ending {
    take_step(edit editor, edit model, step)
    expect editor.film == model.now
    expect editor.undos.size == model.past.size and editor.redos.size == model.future.size
  }
}
