// What the user can do to a film: move about, select, cut, paste and undo. It knows nothing about
// keys or the screen.
import ./card { Card }
import ./clip { Settings }
import ./cuts { Cut }
import ./film { Change, Film, Splice, are_on_tapes, turns_into }
import ./hold { Hold }
import ./item { Item, Place, passage }
import ./length { Length }
import ./prose
import ./search { Direction }
import ./tape { Tape, Token }
import ./timecode { Millis, Rate, Start }

pub type Pane = tape | film

pub type Editor {
  pub readonly film: Film,
  // This goes up whenever the film changes.
  pub readonly revision: Size = 0,
  pub readonly focus: Pane = :tape,
  pub readonly tape_cursor: Place = Place { tape: 0, token: 0 },
  // The film's cursor can also be just past its last item.
  film_cursor: Size,
  // The other end of the selection, in the pane that has the focus.
  pub readonly anchor: Size? = none,
  pub notice: Text = "",
  // The screen's library copies the editor for each key, so what can grow large is frozen.
  clipboard: Frozen<List<Item>>? = none,
  undos: List<Frozen<Change>> = [],
  redos: List<Frozen<Change>> = [],
}
  claim @film_cursor <= @film.items.size

  // A film that named a word that isn't there couldn't be cut, saved or reopened.
  claim @film.is_on_its_tapes()
  claim if @clipboard is some(held) { are_on_tapes(held.value, @film.tapes.value) }
  claim every change in @undos { stays_on_tapes(change.value, @film.tapes.value) }
  claim every change in @redos { stays_on_tapes(change.value, @film.tapes.value) }

  // The film is saved when its revision has changed, so no change may go uncounted.
  claim every pub method {
    @revision > old @revision or @revision == old @revision and @film == old @film
  }

  // A command that leaves the film alone leaves its history too. Any other is undone in one step.
  claim every pub method except [undo, redo] {
    if @film == old @film {
      @undos == old @undos and @redos == old @redos
    } else {
      has_way_back(old @undos, @undos, old @film, @film) and @redos.is_empty()
    }
  }

spec fn stays_on_tapes(change: Change, tapes: [Tape]) -> Bool {
  if change is :splice(splice) { are_on_tapes(splice.items, tapes) } else { true }
}

// `longer` is the history `shorter` with one more change, which turns the film `to` into `from`.
spec fn has_way_back(
  shorter: [Frozen<Change>],
  longer: [Frozen<Change>],
  from: Film,
  to: Film,
) -> Bool {
  longer.size == shorter.size + 1
    and longer[..shorter.size] == shorter
    and turns_into(to, longer[shorter.size].value, from)
}

pub fn Editor.new(take film: Film) -> Editor {
  require film.tapes.value.size > 0
  proved require film.is_on_its_tapes()

  Editor { film_cursor: film.items.size, film }
}

pub fn Editor.open_tape(self) -> read Tape { @film.tapes.value[@tape_cursor.tape] }

pub fn Editor.item_count(self, pane: Pane) -> Size {
  match pane {
    :tape => @open_tape().tokens.size
    :film => @film.items.size
  }
}

pub fn Editor.item(self, pane: Pane, index: Size) -> Item? {
  if index >= @item_count(pane) { return none }
  match pane {
    :tape => Item.footage(Place { tape: @tape_cursor.tape, token: index })
    :film => @film.items[index]
  }
}

pub fn Editor.cursor(self, pane: Pane) -> Size {
  match pane {
    :tape => @tape_cursor.token
    :film => @film_cursor
  }
}

// The cursor stops at either end of its text.
pub fn Editor.move_to(edit self, index: Int) {
  match @focus {
    :tape => @tape_cursor.token = max(min(index, @item_count(:tape) - 1), 0)
    :film => @film_cursor = index.clamp(0, @item_count(:film))
  }
}

pub fn Editor.move_by(edit self, step: Int) { @move_to(@cursor(@focus) + step) }

pub fn Editor.switch_pane(edit self) {
  @anchor = none
  @focus = if @focus is :tape { :film } else { :tape }
}

pub fn Editor.go_to(edit self, place: Place) {
  if @focus is :film or place.tape != @tape_cursor.tape { @anchor = none }
  @focus = :tape
  @tape_cursor = place
}

pub fn Editor.show_on_tape(edit self) {
  if @item(:film, @film_cursor) is some(:footage(place)) { @go_to(place) }
}

pub fn Editor.find(edit self, phrase: Str, direction: Direction) {
  match @focus {
    :tape => {
      if search.in_tapes(@film, @tape_cursor, phrase, direction) is some(place) {
        return @go_to(place)
      }

      @notice = "No tape has \"{phrase}\"."
    }
    :film => {
      if search.in_film(@film, @film_cursor, phrase, direction) is some(index) {
        return @move_to(index)
      }

      @notice = "The film doesn't have \"{phrase}\". Press Tab and n to search the tapes."
    }
  }
}

// Returns the selected range. Without a selection, that's the item under the cursor, if any.
pub fn Editor.selection(self) -> (Size, Size) {
  cursor = @cursor(@focus)
  anchor = @anchor else cursor
  (min(anchor, cursor), min(max(anchor, cursor) + 1, @item_count(@focus)))
}

pub fn Editor.toggle_selection(edit self) {
  @anchor = if @anchor is none { @cursor(@focus) } else { none }
}

pub fn Editor.clear_selection(edit self) { @anchor = none }

// Selects the sentence around the cursor, or extends the selection to the next end of a sentence.
pub fn Editor.select_sentence(edit self) {
  var (from, to) = @selection()
  if @anchor is none {
    if from == to { from = max(to - 1, 0) }  // The cursor is past the last item.
    while from > 0 and not @ends_sentence(from - 1) { from -= 1 }

    // The pauses before a sentence aren't part of it.
    while @token_at(from)?.sound is some(:pause) { (from, to) = (from + 1, max(to, from + 2)) }
  } else {
    to += 1
  }

  while to < @item_count(@focus) and not @ends_sentence(to - 1) { to += 1 }
  @anchor = from
  @move_to(to - 1)
}

fn Editor.ends_sentence(self, index: Size) -> Bool {
  item = @item(@focus, index) else return false
  if @token_at(index + 1) is some(next) and next.is_long_pause() { return true }
  item is :card(_) or prose.ends_sentence(@film.text_of(item))
}

fn Editor.token_at(self, index: Size) -> Token? {
  some(:footage(place)) = @item(@focus, index) else return none
  @film.token(place)
}

fn Editor.take_selection(edit self) -> List<Item> {
  (from, to) = @selection()
  @anchor = none
  match @focus {
    :tape => passage(@tape_cursor.tape, from, to)
    :film => copy @film.items[from..to]
  }
}

// Adds what's selected on the tape to the end of the film, and moves on past it.
pub fn Editor.add_to_film(edit self) {
  require @focus is :tape

  (_, to) = @selection()
  items = @take_selection()
  @splice(@film.items.size, @film.items.size, items)
  @move_to(to)
}

pub fn Editor.copy_selection(edit self) {
  items = @take_selection()
  if items.is_empty() { return }
  @clipboard = Frozen.of(items)
  @notice = "Copied. Press p in the film to paste."
}

pub fn Editor.cut_selection(edit self) {
  require @focus is :film

  (from, to) = @selection()
  if from < to { @clipboard = Frozen.of(@take_selection()) }
  @splice(from, to, [])
}

pub fn Editor.delete_selection(edit self) {
  require @focus is :film

  (from, to) = @selection()
  @splice(from, to, [])
}

pub fn Editor.delete_backward(edit self) {
  require @focus is :film

  if @anchor is not none { return @delete_selection() }
  if @film_cursor > 0 { @splice(@film_cursor - 1, @film_cursor, []) }
}

// Pastes over the selection, or else before the cursor.
pub fn Editor.paste(edit self) {
  require @focus is :film

  items = @clipboard else {
    @notice = "Nothing has been cut or copied yet."
    return
  }

  (from, to) = if @anchor is none { (@film_cursor, @film_cursor) } else { @selection() }
  @splice(from, to, items.value)
}

// Adds a title card before the film's cursor. From the tape it goes at the end, as passages do.
pub fn Editor.add_card(edit self, typed: Str) {
  spec position = if old @focus == :film { old @film_cursor } else { (old @film).items.size }
  claim footage_of(@film.items) == footage_of(old @film.items)
  claim has_typed(old @film, @film, position, 0, Card { text: prose.tidy(typed), seconds: 3 })

  text = prose.tidy(typed)
  at = if @focus is :film { @film_cursor } else { @film.items.size }
  if not text.is_empty() { @splice(at, at, [:card(Card { text })]) }
}

pub fn Editor.card_at_cursor(self) -> Card? {
  some(:card(found)) = @item(@focus, @cursor(@focus)) else return none
  found
}

// A card that's left blank is removed.
pub fn Editor.reword_card(edit self, typed: Str) {
  require @card_at_cursor() is not none

  claim footage_of(@film.items) == footage_of(old @film.items)
  claim (old @film).items[old @film_cursor] is :card(was)
    and has_typed(old @film, @film, old @film_cursor, 1, Card { ..was, text: prose.tidy(typed) })

  present = @card_at_cursor() else panic("the cursor is on a card")
  text = prose.tidy(typed)
  @splice(
    @film_cursor,
    @film_cursor + 1,
    if text.is_empty() { [] } else { [:card(Card { ..present, text })] },
  )
}

pub fn Editor.set_card_length(edit self, seconds: Length) {
  require @card_at_cursor() is not none

  spec position = old @film_cursor
  claim (old @film).items[position] is :card(was)
    and @film.items[position] == :card(Card { ..was, seconds })
  claim @film.items.size == (old @film).items.size
    and every index, item in @film.items { index == position or item == (old @film).items[index] }
  claim @film == Film { ..old @film, items: @film.items }

  present = @card_at_cursor() else panic("the cursor is on a card")
  if seconds == present.seconds { return }

  at = @film_cursor
  @splice(at, at + 1, [:card(Card { ..present, seconds })])
  @film_cursor = at
}

// The film's words and pauses, in order and with their repeats.
spec fn footage_of(items: [Item]) -> [Item] { items.filter(item => item is :footage(_)) }

// The `replaced` items at `position` have given way to one card, or to none if the text is blank.
// Nothing else in the film has changed.
spec fn has_typed(before: Film, after: Film, position: Int, replaced: Int, typed: Card) -> Bool {
  end = position + if typed.text.is_empty() { 0 } else { 1 }
  after.items[..position] == before.items[..position]
    and (typed.text.is_empty() or after.items[position] is :card(shown) and shown == typed)
    and after.items[end..] == before.items[position + replaced..]
    and after == Film { ..before, items: after.items }
}

// Pauses and title cards weren't heard, so they can't be corrected.
pub fn Editor.word_at_cursor(self) -> Text? { @word_at(@cursor(@focus)) }

fn Editor.word_at(self, index: Size) -> Text? {
  some(:footage(place)) = @item(@focus, index) else return none
  @film.word(place)
}

// Moves to the next spoken word, or the previous one if `step` is -1.
pub fn Editor.move_to_word(edit self, step: Int) {
  var index = @cursor(@focus) + step
  while 0 <= index < @item_count(@focus) {
    if @word_at(index) is not none { return @move_to(index) }
    index += step
  }
}

pub fn Editor.correct_word(edit self, typed: Str) {
  claim @film.cuts() == (old @film).cuts()
  claim if (old self).item(old @focus, (old self).cursor(old @focus)) is some(:footage(pointed))
      and (old @film).word(pointed) is not none {
    has_corrected(old @film, @film, pointed, prose.tidy(typed))
  } else {
    @film == old @film
  }

  some(:footage(place)) = @item(@focus, @cursor(@focus)) else return
  :word(heard) = @film.token(place).sound else return
  text = prose.tidy(typed)
  if @film.word(place) != text {
    @perform(:correct(place, if text == heard { none } else { text }))
  }
}

// The word at `place` now reads as `text`. Nothing else in the film has changed.
spec fn has_corrected(before: Film, after: Film, place: Place, text: Str) -> Bool {
  after.word(place) is some(shown)
    and shown == text
    and after == Film { ..before, corrections: after.corrections }
    and every other: Place {
      other == place or after.corrections.get(other) == before.corrections.get(other)
    }
}

// Only a spoken word in the film can be given a hold.
pub fn Editor.word_to_hold(self) -> Place? {
  some(:footage(place)) = @item(:film, @film_cursor) else return none
  if @focus is :film and @film.word(place) is not none { place } else { none }
}

pub fn Editor.set_hold(edit self, hold: Hold?) {
  require @word_to_hold() is not none

  claim (old @film).items[old @film_cursor] is :footage(pointed) and every other: Place {
    @film.hold(other) == if other == pointed { hold } else { (old @film).hold(other) }
  }

  claim @film == Film { ..old @film, holds: @film.holds }
  claim if @film.cuts() returns now and (old @film).cuts() returns was { have_same_words(now, was) }

  place = @word_to_hold() else panic("the cursor is on a word")
  if hold != @film.hold(place) { @perform(:set_hold(place, hold)) }
}

spec fn have_same_words(a: [Cut], b: [Cut]) -> Bool {
  a.size == b.size and every index, cut in a { cut.from == b[index].from and cut.to == b[index].to }
}

pub fn Editor.adjust_padding(edit self, step: Int) {
  padding = Millis.of(@film.settings.padding + step) else return
  if step != 0 { @perform(:configure(Settings { ..@film.settings, padding })) }
}

pub fn Editor.use_next_rate(edit self) {
  rate = Rate.all[(Int(@film.settings.rate) + 1) % Rate.all.size]
  @perform(:configure(Settings { ..@film.settings, rate }))
  @notice = "The film is now cut at {rate.title} frames a second."
}

// Sets the timecode of the open tape's first frame.
pub fn Editor.set_tape_start(edit self, start: Start) {
  spec opened = (old self).open_tape().name
  claim @film.cuts() == (old @film).cuts()
  claim (@film.starts.get(opened) else timecode.zero) == start
  claim every other: Text {
    other == opened or @film.starts.get(other) == (old @film).starts.get(other)
  }

  claim @film == Film { ..old @film, starts: @film.starts }

  name = @open_tape().name
  wanted: Start? = if start == timecode.zero { none } else { start }
  if @film.starts.get(name) != wanted { @perform(:set_start(name, wanted)) }
}

fn Editor.splice(edit self, from: Size, to: Size, take items: List<Item>) {
  proved require are_on_tapes(items, @film.tapes.value)

  @anchor = none
  if @film.items[from..to] != items {
    @perform(:splice(Splice { from, to, items }))
  } else if from < to {
    @film_cursor = to  // where it would be if the items had been replaced
  }
}

fn Editor.perform(edit self, change: Change) {
  proved require stays_on_tapes(change, @film.tapes.value)

  undo = @apply(change)
  @undos.push(undo)
  @redos.clear()
}

pub fn Editor.undo(edit self) {
  claim if (old @undos).is_empty() {
    @film == old @film and @undos == old @undos and @redos == old @redos
  } else {
    has_way_back(@undos, old @undos, @film, old @film)
      and has_way_back(old @redos, @redos, old @film, @film)
  }

  change = @undos.pop() else {
    @notice = "There's nothing to undo."
    return
  }

  redo = @apply(change.value)
  @redos.push(redo)
  if change.value is :splice(splice) { @film_cursor = splice.from }
  @notice = "Undid {describe(change.value)}."
}

pub fn Editor.redo(edit self) {
  claim if (old @redos).is_empty() {
    @film == old @film and @undos == old @undos and @redos == old @redos
  } else {
    has_way_back(@redos, old @redos, @film, old @film)
      and has_way_back(old @undos, @undos, old @film, @film)
  }

  change = @redos.pop() else {
    @notice = "There's nothing to redo."
    return
  }

  undo = @apply(change.value)
  @undos.push(undo)
  @notice = "Redid {describe(change.value)}."
}

fn describe(change: Change) -> Text {
  match change {
    :splice(_) => "an edit"
    :correct(_, _) => "a correction"
    :set_hold(_, _) => "a hold"
    :configure(_) => "a setting"
    :set_start(_, _) => "a starting timecode"
  }
}

// Every change to the film goes through here. Returns the change that undoes it.
fn Editor.apply(edit self, change: Change) -> Frozen<Change> {
  proved require stays_on_tapes(change, @film.tapes.value)

  @revision += 1
  @anchor = none
  if change is :splice(splice) { @film_cursor = splice.from + splice.items.size }
  Frozen.of(@film.apply(change))
}
