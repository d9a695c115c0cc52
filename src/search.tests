import ./helpers { family_tapes, title }

fn find(phrase: Str, from: (Size, Size), direction: Direction = :forward) -> (Size, Size)? {
  cursor = Place { tape: from.0, token: from.1 }
  found = try in_tapes(Film.new(family_tapes()), cursor, phrase, direction)
  (found.tape, found.token)
}

test "a phrase is found across punctuation and pauses, but not across tapes" {
  expect find("PIER it was rain", (0, 0)) == (0, 5)
  expect find(each("raining to", "", "?", "6s"), (0, 0)) is none
}

fn find_in(speech: Str, phrase: Str) -> Size? {
  film = Film.new([helpers.spoken_tape("tape", speech)])
  in_tapes(film, Place { tape: 0, token: 0 }, phrase, :forward)?.token
}

test "a word is found without its apostrophe" { expect find_in("We didn't go", "didnt go") == 1 }

test "a word is found whatever punctuation it has, or is typed with" {
  marks: List<Text> = ["", "'", "’", "-", ".", ","]
  speech = "an e{marks[each(0..marks.size)]}mail came"
  phrase = "e{marks[each(0..marks.size)]}mail"
  expect find_in(speech, phrase) == 1 and find_in(speech, "an {phrase} ca") == 0
}

test "the parts of a word are found too, but two words aren't taken for one" {
  expect find_in("my mother-in-law", each("law", "mother in law")) == 1
  expect find_in("my mother -in -law", "mother-in-law") == 1
  expect find_in("to Ann and Joe", "anna") is none
}

test "a search goes round all the tapes, either way" {
  expect find("met", (0, 1)) == (1, 5) and find("met", (1, 5)) == (0, 1)
  expect find("at", (1, 6), :backward) == (0, 3) and find("at", (0, 3), :backward) == (1, 6)
  expect find("pier", (0, 5)) == (0, 5)
}

test "corrections and title cards are searched" {
  var film = Film { ..Film.new(family_tapes()), items: passage(1, 0, 4) }
  film.items.push(title("For Zoë"))
  film.corrections[Place { tape: 1, token: 3 }] = "dear Zoë!"
  expect in_film(film, 0, "ZOË", :forward) == 3 and in_film(film, 3, "zoë", :forward) == 4
  expect in_film(film, 4, "zoë", :forward) == 3 and in_film(film, 0, "joe", :forward) is none
}
