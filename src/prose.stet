// Small rules about the text that people write.
import unicode

// Puts text on one line, with single spaces and no control characters.
pub fn tidy(text: Str) -> Text {
  unicode
    .split_where(text, char => char.is_space() or unicode.category(char).label == "Cc")
    .filter(part => not part.is_empty())
    .join(" ")
}

expect tidy(" Aunt\r\n\tBéa\x1b ") == "Aunt Béa"

pub fn has_letter_or_digit(text: Str) -> Bool {
  text.chars.any(char => unicode.is_letter(char) or unicode.is_digit(char))
}

pub fn ends_sentence(word: Str) -> Bool {
  bare = unicode.trim_where(word, char => char is '"' | '\'' | ')' | '”' | '’' | '»')
  [".", "?", "!", "…", "。"].any(mark => bare.ends_with(mark))
}

expect ends_sentence("no!”") and not ends_sentence("well,")
