// The length of a title card or of a hold, and how it's typed and shown.

pub type Seconds = Decimal(3)
pub type Length = Seconds where 0 <= it <= 600

pub fn format_length(seconds: Length) -> Text { seconds.text().without_trailing_zeros() }

// Reads plain digits, with no sign or exponent, and three decimals at most.
pub fn parse_length(text: Str) -> Length? {
  (_, decimals) = text.cut('.')
  if decimals is some(digits) and digits.size > 3 { return none }
  if not text.bytes.all(byte => byte is '0'..='9' | '.') { return none }
  Length.of(try Seconds.read(text))
}
