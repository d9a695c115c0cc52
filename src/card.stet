// A title card: the words that were typed, and how long they're shown.
import ./timecode { Rate }

pub type Seconds = Decimal(3)
pub type Length = Seconds where 0 <= it <= 600

pub data Card { text: Text, seconds: Length = 3 }

// Returns the nearest whole number of frames, or the greater of two.
pub fn Card.frame_count(self, rate: Rate) -> Size {
  // Both sides are doubled, to compare the length with half a frame less and more than the result.
  claim rate.begins_by(2 * result - 1, 2 * @seconds.units)
    and not rate.begins_by(2 * result + 1, 2 * @seconds.units)
  claim never panics

  rate.round_middle(@seconds.units, @seconds.units)
}

pub fn Card.length_text(self) -> Text { "{format_length(@seconds)} s" }

pub fn format_length(seconds: Length) -> Text { seconds.text().without_trailing_zeros() }

// Reads plain digits, with no sign or exponent, and three decimals at most.
pub fn parse_length(text: Str) -> Length? {
  (_, decimals) = text.cut('.')
  if decimals is some(digits) and digits.size > 3 { return none }
  if not text.bytes.all(byte => byte is '0'..='9' | '.') { return none }
  Length.of(try Seconds.read(text))
}
