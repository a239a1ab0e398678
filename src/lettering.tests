import ./arial

// In bold Arial, a title's 144 pixels hold this word with room to spare.
expect Font.title.wrap("Восстановление пароля", 144) == ["Восстановление", "пароля"]

// Each of these is at least 11 pixels wide on a button.
test "wide characters don't run off a button" {
  lines = Font.label.wrap(each("Щ", "—", "Œ", "❤\u{fe0f}").repeat(14), 124)
  expect unicode.grapheme_count(lines[0]) * 11 <= 124
}

test "no character of the font is wider than its guess" {
  expect arial.widths.keys().filter(c => advance(c) < arial.widths[c]) == []
}

test "no letter of the Latin, Greek or Cyrillic alphabet is guessed much too wide" {
  letters = arial.widths.keys().filter(c => c is 'A'..='Z' | 'a'..='z' | 'Α'..='ω' | 'А'..='я')
  expect letters.filter(c => advance(c) > arial.widths[c] + 25) == []
}

test "what's joined is kept whole just when it fits, whatever follows it" {
  (text, width) = ("a 10\u{a0}000\nmore", Font.label.width("10 000"))
  expect Font.label.wrap(text, width) == ["a", "10 000", "more"]
  expect Font.label.wrap(text, width - 1) == ["a 10", "000", "more"]
}
