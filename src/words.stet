// Text that a member writes for everyone to read.
import unicode

pub type Line = Text where is_line(it), "must be one line of 1 to 300 characters"

fn is_line(text: Str) -> Bool {
  text.char_count() <= 300
    and not unicode.trim(text).is_empty()
    and not text.chars.any(char => char.is_unsafe_to_print())
}

expect is_line("é".repeat(300)) and not is_line("a".repeat(301))
expect not is_line(each("", " ", "\u{a0}", "two\nlines", "\u{202e}backward"))
