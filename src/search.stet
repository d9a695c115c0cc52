// Finds a phrase in the corrected text, whatever its case, punctuation and pauses.
import unicode
import ./film { Film }
import ./item { Item, Place, passage }

pub type Direction = forward | backward

// Returns the next match after the cursor, going round at the end.
pub fn in_film(film: Film, cursor: Size, phrase: Str, direction: Direction) -> Size? {
  found = matches(film, film.items, phrase, direction)
  found.first_where(index => is_past(index, cursor, direction)) else found.first()
}

// Searches the rest of the cursor's tape, every other tape in turn, and then the start of this one.
pub fn in_tapes(film: Film, cursor: Place, phrase: Str, direction: Direction) -> Place? {
  tapes = film.tapes.value
  for turn in 0..=tapes.size {
    step = if direction is :forward { turn } else { -turn }
    tape = (cursor.tape + step).floor_mod(tapes.size)
    for token in matches(film, passage(tape, 0, tapes[tape].tokens.size), phrase, direction) {
      if turn > 0 or is_past(token, cursor.token, direction) { return Place { tape, token } }
    }
  }

  none
}

fn is_past(index: Size, cursor: Size, direction: Direction) -> Bool {
  if direction is :forward { index > cursor } else { index < cursor }
}

// Returns the item at which each match begins. A typed word matches any word that starts with it.
fn matches(film: Film, items: [Item], phrase: Str, direction: Direction) -> List<Size> {
  var wanted = Terms {}, text = Terms {}
  wanted.add(phrase, 0)
  if wanted.words.is_empty() { return [] }

  for index, item in items {
    if item is :footage(place) and film.token(place).sound is :pause { continue }
    text.add(film.text_of(item), index)
  }

  var found = beginnings(text.words, wanted.words) + beginnings(text.parts, wanted.parts)
  found.sort()
  if direction is :backward { found.reverse() }
  found
}

fn beginnings(terms: [Term], wanted: [Term]) -> List<Size> {
  var found = List<Size>()
  for start, term in terms {
    if starts_with(terms[start..], wanted) { found.push(term.item) }
  }

  found
}

fn starts_with(terms: [Term], wanted: [Term]) -> Bool {
  wanted.size <= terms.size
    and every index in 0..wanted.size { terms[index].text.starts_with(wanted[index].text) }
}

// A text without its case and punctuation. "E-mail" is the word "email", and the parts "e", "mail".
type Terms { words: List<Term> = [], parts: List<Term> = [] }
data Term { text: Text, item: Size }

fn Terms.add(edit self, text: Str, item: Size) {
  for word in text.words() {
    var whole = ""
    for part in unicode.split_where(word, is_ignored) {
      folded = unicode.fold_full(part)
      whole.add(folded)
      if not folded.is_empty() { @parts.push(Term { text: folded, item }) }
    }

    if not whole.is_empty() { @words.push(Term { text: whole, item }) }
  }
}

fn is_ignored(char: Char) -> Bool { char.is_space() or unicode.is_punctuation_or_symbol(char) }
