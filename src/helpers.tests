import ./tape { Tape, Word }
import ./timecode { Millis }

pub fn timed_tape(times: [(Millis, Millis)]) -> Tape {
  Tape.new("tape", times.map(((start, end)) => Word { text: "word", start, end }))
}

// Each word takes the first 400 ms of its own second, and a dash is a second of silence.
pub fn spoken_tape(name: Str, speech: Str) -> Tape {
  var words = List<Word>()
  for second, text in speech.words().list() {
    if text != "-" {
      words.push(Word { text, start: second * 1000, end: second * 1000 + 400 })
    }
  }

  Tape.new(name, words)
}

pub fn family_tapes() -> List<Tape> {
  [
    spoken_tape("beach", "We met um at the pier. - It was raining."),
    spoken_tape("wedding", "To Ann and Joe! They met at last."),
  ]
}
