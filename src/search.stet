// Finds a phrase in the corrected text, whatever its case, punctuation and pauses.
import unicode
import ./cuts { Item, Place }
import ./film { Film }

pub type Direction = forward | backward

// Returns the next match after the cursor, going round at the end.
pub fn in_film(film: Film, cursor: Size, phrase: Str, direction: Direction) -> Size? {
  found = matches(film, film.items, phrase, direction)
  found.first_where(index => is_past(index, cursor, direction)) else found.first()
}

// Searches the rest of the cursor's tape, every other tape in turn, and then the start of this one.
pub fn in_tapes(film: Film, cursor: Place, phrase: Str, direction: Direction) -> Place? {
  tapes = film.tapes.value
  for turn in 0..=tapes.size {
    step = if direction is :forward { turn } else { -turn }
    tape = (cursor.tape + step).floor_mod(tapes.size)
    for token in matches(film, cuts.passage(tape, 0, tapes[tape].tokens.size), phrase, direction) {
      if turn > 0 or is_past(token, cursor.token, direction) { return Place { tape, token } }
    }
  }

  none
}

fn is_past(index: Size, cursor: Size, direction: Direction) -> Bool {
  if direction is :forward { index > cursor } else { index < cursor }
}

// Returns the item at which each match begins. A typed word matches any word that starts with it.
fn matches(film: Film, items: [Item], phrase: Str, direction: Direction) -> List<Size> {
  wanted = terms(phrase)
  if wanted.is_empty() { return [] }

  var words = List<Text>(), owners = List<Size>()
  for index, item in items {
    if item is :footage(place) and film.token(place).sound is :pause { continue }
    words.append(terms(film.text_of(item)))
    owners.grow_to(words.size, index)
  }

  var found = List<Size>()
  for start in 0..words.size {
    if starts_with(words[start..], wanted) { found.push(owners[start]) }
  }

  if direction is :backward { found.reverse() }
  found
}

fn starts_with(words: [Text], wanted: [Text]) -> Bool {
  wanted.size <= words.size
    and every index in 0..wanted.size { words[index].starts_with(wanted[index]) }
}

fn terms(text: Str) -> List<Text> {
  unicode
    .split_where(text, char => char.is_space() or unicode.is_punctuation_or_symbol(char))
    .filter(part => not part.is_empty())
    .map(part => unicode.fold_full(part))
}
