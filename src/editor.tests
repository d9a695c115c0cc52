import ./helpers { family_tapes }

fn Editor.script(self) -> Text { @film.text_between(0, @film.items.size) }

fn beach_editor() -> Editor {
  var editor = Editor.new(Film { ..Film.new(family_tapes()), items: cuts.passage(0, 0, 10) })
  editor.switch_pane()
  editor.move_to(0)
  editor
}

test "sentences that are added one by one leave out the pause between them" {
  var editor = Editor.new(Film.new(family_tapes()))
  editor.move_to(2)
  for _ in 0..2 {
    editor.select_sentence()
    editor.add_to_film()
  }

  expect editor.script() == "We met um at the pier. It was raining."
    and editor.film.cuts().size == 2
}

test "sentences that are selected together keep it" {
  var editor = Editor.new(Film.new(family_tapes()))
  editor.select_sentence()
  editor.select_sentence()
  editor.add_to_film()
  expect editor.script() == "We met um at the pier. [1.6s] It was raining."
}

test "without punctuation, a sentence lies between long pauses" {
  var editor = Editor.new(Film.new([helpers.spoken_tape("plain", "a b - - c - d - - e")]))
  editor.move_to(3)
  editor.select_sentence()
  editor.add_to_film()
  expect editor.script() == "c [1.6s] d"
}

test "a word that's cut and pasted back heals its clip" {
  var editor = beach_editor()
  editor.move_to(2)
  editor.cut_selection()
  expect editor.film.cuts().size == 2
  editor.paste()
  expect editor.film.cuts() == beach_editor().film.cuts()
}

test "a new edit ends the chance to redo" {
  var editor = beach_editor()
  editor.delete_selection()
  editor.undo()
  editor.move_to(3)
  editor.delete_backward()
  editor.redo()
  expect editor.script().starts_with("We met at") and editor.notice == "There's nothing to redo."
}

type Action = delete | cut | duplicate | paste

test "edits match a plain list of words, and can all be undone and redone" (
  steps: List<(Action, u8, u8)>,
) {
  var editor = beach_editor()
  var words: List<Text> = editor.script().words().map(word => "{word}"), held = List<Text>()

  // A copy and a paste can double the text, so a longer run could fill the memory.
  for (action, start, length) in steps.first_items(24) {
    if words.is_empty() { break }
    from = start % words.size
    to = from + 1 + length % (words.size - from)
    editor.clear_selection()
    editor.move_to(to - 1)
    editor.toggle_selection()
    editor.move_to(from)
    match action {
      :delete => editor.delete_selection()
      :cut => editor.cut_selection()
      :duplicate => editor.copy_selection()
      :paste => editor.paste()
    }

    if action is :cut | :duplicate { held = copy words[from..to] }
    if action is :cut | :delete { words.remove_range(from, to) }
    if action is :paste and not held.is_empty() { words = words[..from] + held + words[to..] }
    expect editor.script() == words.join(" ")
  }

  for _ in steps { editor.undo() }
  expect editor.film == beach_editor().film
  for _ in steps { editor.redo() }
  expect editor.script() == words.join(" ")
}
