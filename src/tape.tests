fn sounds(words: [(Str, Millis, Millis)]) -> List<Sound> {
  tape = Tape.new("tape", words.map(((text, start, end)) => Word { text, start, end }))
  tape.tokens.map(token => token.sound)
}

test "a long silence between two words is a pause, and one before the first word isn't" {
  expect sounds([("a", 5000, 5100), ("b", 5799, 5900), ("c", 6600, 6700)])
    == [:word("a"), :word("b"), :pause, :word("c")]
}

test "there's no pause while someone else is still talking" {
  expect sounds([("long", 0, 3000), ("a", 100, 200), ("b", 2900, 3100)]).size == 3
}

test "words are put in order of time, and a tie keeps the transcript's order" {
  expect sounds([("c", 300, 400), ("a", 0, 200), ("b", 0, 0)])
    == [:word("a"), :word("b"), :word("c")]
}

test "every word is kept with its own times" (words: List<Word>) {
  var kept = List<Word>()
  for token in Tape.new("tape", words).tokens {
    if token.sound is :word(text) { kept.push(Word { text, start: token.start, end: token.end }) }
  }

  expect kept == words.sorted_by(word => word.start)
}
