// No-break spaces count as plain ones, except that a line on the sheet doesn't end at one.
import unicode

pub fn is_no_break(c: Char) -> Bool { c is '\u{a0}' | '\u{202f}' }

// Leaves one space between words, which is a no-break one if just those were typed there.
pub fn tidy(text: Str) -> Text {
  var tidied = "", gap: Char? = none
  for c in unicode.trim(text).chars {
    if c.is_space() {
      gap = if is_no_break(c) and gap != ' ' { c } else { ' ' }
    } else {
      if gap.take() is some(space) { tidied.push_char(space) }
      tidied.push_char(c)
    }
  }

  tidied
}

pub fn plain(text: Str) -> Text { text.replace("\u{a0}", " ").replace("\u{202f}", " ") }

expect tidy("\u{a0}a\u{a0}\u{a0}b \u{a0}c\u{202f}\td\u{2003}e\u{202f}f ")
  == "a\u{a0}b c d e\u{202f}f"

test "the plain text has just the words that were typed" (parts: List<Text>) {
  text = parts.join(each(" ", "\u{a0}", "\u{202f}"))
  expect plain(tidy(text)) == unicode.words(text).join(" ")
}
