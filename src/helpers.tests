import ./card { Card }
import ./film { Film }
import ./item { Item }
import ./tape { Tape, Word }
import ./timecode { Millis }

pub fn title(text: Str) -> Item { :card(Card { text }) }

// Returns the whole of the film's text.
pub fn script(film: Film) -> Text { film.text_between(0, film.items.size) }

pub fn timed_tape(times: [(Millis, Millis)]) -> Tape {
  Tape.new("tape", times.map(((start, end)) => Word { text: "word", start, end }))
}

// Each word is its text, its start and its end.
pub fn tape_of(name: Str, words: [(Str, Millis, Millis)]) -> Tape {
  Tape.new(name, words.map(((text, start, end)) => Word { text, start, end }))
}

// The words take a second each, with no gaps, from 1 s on.
pub fn steady_tape(name: Str, speech: Str) -> Tape {
  var words = List<Word>()
  for index, text in speech.words().list() {
    words.push(Word { text, start: (index + 1) * 1000, end: (index + 2) * 1000 })
  }

  Tape.new(name, words)
}

// Each word takes the first 400 ms of its own second, and a dash is a second of silence.
pub fn spoken_tape(name: Str, speech: Str) -> Tape {
  var words = List<Word>()
  for second, text in speech.words().list() {
    if text != "-" {
      words.push(Word { text, start: second * 1000, end: second * 1000 + 400 })
    }
  }

  Tape.new(name, words)
}

pub fn family_tapes() -> List<Tape> {
  [
    spoken_tape("beach", "We met um at the pier. - It was raining."),
    spoken_tape("wedding", "To Ann and Joe! They met at last."),
  ]
}

// When a drawn word begins, in milliseconds: from the start of the word before, so that the two
// may tie or overlap, from that word's end, or about a pause later.
pub type Entrance = with_previous(u8) | after_previous(u8) | after_silence(u8)

// A long word can outlast several others.
pub data Utterance { entrance: Entrance, length: u8, is_long: Bool }

pub fn times_of(speech: [Utterance], begins: Millis = 0) -> List<(Millis, Millis)> {
  var times = List<(Millis, Millis)>(), start = begins, end = begins
  for utterance in speech {
    start = match utterance.entrance {
      :with_previous(delay) => start + delay
      :after_previous(delay) => end + delay
      :after_silence(delay) => end + 698 + delay
    }

    end = start + utterance.length + if utterance.is_long { 900 } else { 0 }
    times.push((start, end))
  }

  times
}
