// Fits text to a width. The viewer picks the font, so widths are generous guesses for Helvetica.
import unicode
import unicode/wrapping
import ./spaces

pub table Font | size: Int | line_height: Int | is_bold: Bool {
  heading      | 30        | 36               | true
  journey      | 17        | 22               | true
  subheading   | 14        | 22               | false
  title        | 13        | 14               | true
  label        | 11        | 14               | true
  small        | 11        | 14               | false
}

// The width of a character, in hundredths of the font's size.
fn advance(c: Char) -> Int {
  match c {
    'i' | 'j' | 'l' | 'I' | ' ' | '.' | ',' | '\'' => 28
    'f' | 'r' | 't' | '-' | '(' | ')' | '!' | ':' | ';' | '/' => 39
    'a' | 'c' | 'e' | 'k' | 's' | 'v' | 'x' | 'y' | 'z' | '0'..='9' => 56
    'm' | 'M' | 'W' | '%' => 95
    '@' => 102
    'A'..='Z' | '&' | 'w' => 78
    '!'..='~' => 62
    else => advance_beyond_ascii(c)
  }
}

const narrow = Set.of("ΙΪίι".char_list())
const broad = Set.of("ďŉŵπσφψжмъ".char_list())
const wide = Set.of("¼½¾æœǽŴẀẂẄΈΉΌΎΏΜΦΨΩωώЂЋЖМФЪфшщыюљњ".char_list())
const widest = Set.of("ÆŒǼЉЊШЩЫЮ—―…‰₧".char_list())

fn advance_beyond_ascii(c: Char) -> Int {
  columns = unicode.char_width(c)
  match c {
    '\u{fe0f}' => 70  // This turns the character before it into an emoji.
    _ if columns == 0 => 0
    _ if columns == 2 => 125
    _ if narrow.has(c) or spaces.is_no_break(c) => 28
    _ if broad.has(c) => 78
    _ if wide.has(c) => 97
    _ if widest.has(c) => 112
    '\u{2100}'..='\u{2bff}' => 112  // Arrows, shapes and other symbols.
    'à'..='ž' | 'ά'..='ώ' | 'а'..='џ' if unicode.is_lower(c) => 64
    else => 80
  }
}

fn total_advance(text: Str) -> Int {
  var hundredths = 0
  for c in text.chars { hundredths += advance(c) }
  hundredths
}

fn Font.pixels(self, hundredths: Int) -> Int { (hundredths * @size).ceil_div(100) }

pub fn Font.width(self, text: Str) -> Int { @pixels(total_advance(text)) }

// Gives plain spaces to whatever no-break ones would make too wide for a line.
fn Font.loosened(self, text: Str, max_width: Int) -> Text {
  var lines = List<Text>()
  for line in text.split('\n') {
    var parts = List<Text>()
    for joined in line.split(' ') {
      parts.push(if @width(joined) > max_width { spaces.plain(joined) } else { joined })
    }

    lines.push(parts.join(" "))
  }

  lines.join("\n")
}

// Breaks text into lines at its spaces, and inside any word that's too wide. Nothing is cut off.
// What no-break spaces join stays on one line if it fits on one. The lines have plain spaces.
pub fn Font.wrap(self, text: Str, max_width: Int) -> List<Text> {
  var lines = List<Text>()
  loose = @loosened(text, max_width)
  for row in wrapping.at_spaces(loose, F64(max_width), word => F64(@width(word))) {
    var line = "", used = 0
    for grapheme in unicode.graphemes(spaces.plain(row)) {
      needed = total_advance(grapheme)
      if not line.is_empty() and @pixels(used + needed) > max_width {
        lines.push(replace(edit line, ""))
        used = 0
      }

      line.add(grapheme)
      used += needed
    }

    lines.push(line)
  }

  lines
}

expect Font.label.wrap("Pay with a saved card", 80) == ["Pay with a", "saved card"]
expect Font.label.wrap("Zahlungsmethoden", 60) == ["Zahlungs", "methoden"]

test "wrapping loses nothing but spaces, and no line is too wide" (font: Font, words: List<Text>) {
  text = unicode.words(words.join(" ")).join(" ")
  lines = font.wrap(text, 90)
  expect lines.join("").replace(" ", "") == text.replace(" ", "")
  for line in lines {
    expect font.width(line) <= 90 or unicode.grapheme_count(line) == 1
  }
}
