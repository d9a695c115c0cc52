import ./tape { Tape, Word }
import ./timecode { Millis }

pub fn timed_tape(times: [(Millis, Millis)]) -> Tape {
  Tape.new("tape", times.map(((start, end)) => Word { text: "word", start, end }))
}
