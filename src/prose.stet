// Small rules about the text that people write.
import unicode

// Puts text on one line, with single spaces and no control characters.
pub fn tidy(text: Str) -> Text {
  unicode
    .split_where(text, char => char.is_space() or unicode.category(char).label == "Cc")
    .filter(part => not part.is_empty())
    .join(" ")
}

expect tidy(" Aunt\r\n\tBéa\x1b ") == "Aunt Béa"
