import ./helpers { Utterance, tape_of, timed_tape, times_of }

fn sounds(words: [(Str, Millis, Millis)]) -> List<Sound> {
  tape_of("tape", words).tokens.map(token => token.sound)
}

test "a long silence between two words is a pause, and one before the first word isn't" {
  expect sounds([("a", 5000, 5100), ("b", 5799, 5900), ("c", 6600, 6700)])
    == [:word("a"), :word("b"), :pause, :word("c")]
}

test "there's no pause while someone else is still talking" {
  expect sounds([("long", 0, 3000), ("a", 100, 200), ("b", 2900, 3100)]).size == 3
}

test "words are put in order of time, and a tie keeps the transcript's order" {
  expect sounds([("c", 300, 400), ("a", 0, 200), ("b", 0, 0)])
    == [:word("a"), :word("b"), :word("c")]
}

test "every word is kept with its own times" (words: List<Word>) {
  var kept = List<Word>()
  for token in Tape.new("tape", words).tokens {
    if token.sound is :word(text) { kept.push(Word { text, start: token.start, end: token.end }) }
  }

  expect kept == words.sorted_by(word => word.start)
}

test "the pauses are just the silences of 0.7 s or more between words" (speech: [Utterance; 5]) {
  times = times_of(speech, 1000)
  var silences = List<(Int, Int)>(), silent_since: Int? = none
  for now in times[0].0..=times[4].0 {
    // A word that has no length still breaks a silence in two.
    if silent_since is some(since) and times.any(((start, _)) => start == now) {
      if now - since >= 700 { silences.push((since, now)) }
      silent_since = none
    }

    if silent_since is none and not times.any(((start, end)) => start <= now < end) {
      silent_since = now
    }
  }

  pauses = timed_tape(times).tokens.filter(token => token.sound is :pause)
  expect pauses.map(pause => (Int(pause.start), Int(pause.end))) == silences
}

test "a pause is long from 2 s on" {
  expect not timed_tape([(0, 1), (2000, 2001)]).tokens[1].is_long_pause()
  expect timed_tape([(0, 1), (2001, 2002)]).tokens[1].is_long_pause()
}
