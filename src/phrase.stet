// Text from the kit file, such as a name or a label, which may have no-break spaces.
import unicode
import ./spaces

// Compare and print `plain`, which has one ordinary space between words. `typed` keeps the no-break
// spaces, and is only for wrapping on the sheet.
pub type Phrase { pub readonly plain: Text, pub readonly typed: Text }

pub fn Phrase.new(text: Str) -> Phrase {
  typed = spaces.tidy(text)
  Phrase { plain: spaces.plain(typed), typed }
}

// Takes the same piece of both forms, which is quicker than working out the plain one again.
fn piece(plain: Str, typed: Str) -> Phrase {
  Phrase { plain: plain.trim(), typed: unicode.trim(typed) }
}

pub fn Phrase.first_word(self) -> Str { @plain.cut(' ').0 }

pub fn Phrase.after_first_word(self) -> Phrase {
  word = @first_word()
  piece(@plain.trim_prefix(word), @typed.trim_prefix(word))
}

// Returns what's before and after the last `sign`, which has no spaces of its own.
pub fn Phrase.cut_last(self, sign: Str) -> (Phrase, Phrase)? {
  (plain_before, plain_after) = @plain.cut_last_text(sign)
  (typed_before, typed_after) = @typed.cut_last_text(sign)
  (piece(plain_before, typed_before), piece(try plain_after, try typed_after))
}

test "the parts of a phrase keep the no-break spaces inside them, and have none around them" {
  space = each(" ", "\u{a0}", "\t\u{202f}")
  price = Phrase("10\u{a0}000  €")
  expect price.plain == "10 000 €" and price.typed == "10\u{a0}000 €"

  line = Phrase("{space}Pay{space}10\u{a0}000 €{space}->{space}10\u{a0}000 €")
  expect line.first_word() == "Pay"
  expect line.after_first_word().cut_last("->") == (price, price)
}
