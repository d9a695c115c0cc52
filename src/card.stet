// A title card: the words that were typed, and how long they're shown.
import ./length { Length, format_length }
import ./timecode { Rate }

pub data Card { text: Text, seconds: Length = 3 }

// Returns the nearest whole number of frames, or the greater of two.
pub fn Card.frame_count(self, rate: Rate) -> Size {
  // Both sides are doubled, to compare the length with half a frame less and more than the result.
  claim rate.begins_by(2 * result - 1, 2 * @seconds.units)
    and not rate.begins_by(2 * result + 1, 2 * @seconds.units)
  claim never panics

  rate.round_middle(@seconds.units, @seconds.units)
}

pub fn Card.length_text(self) -> Text { "{format_length(@seconds)} s" }
