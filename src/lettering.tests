import ./arial

// In bold Arial, a title's 144 pixels hold this word with room to spare.
expect Font.title.wrap("Восстановление пароля", 144) == ["Восстановление", "пароля"]

// Each of these is at least 11 pixels wide on a button.
test "wide characters don't run off a button" {
  lines = Font.label.wrap(each("Щ", "—", "Œ", "❤\u{fe0f}").repeat(14), 124)
  expect unicode.grapheme_count(lines[0]) * 11 <= 124
}

test "no character of the font is wider than its guess" {
  expect arial.widths.keys().filter(c => advance(c) < arial.widths[c]) == []
}

test "no letter of the Latin, Greek or Cyrillic alphabet is guessed much too wide" {
  letters = arial.widths.keys().filter(c => c is 'A'..='Z' | 'a'..='z' | 'Α'..='ω' | 'А'..='я')
  expect letters.filter(c => advance(c) > arial.widths[c] + 25) == []
}
