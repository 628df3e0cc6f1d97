// An option doesn't know if it will begin a sentence, so the capital is made once that's written
// out.
import unicode
import ./letters

// This doesn't call the letters module, so that a slip there can't change the claim too.
spec fn is_read_aloud(c: Char) -> Bool {
  unicode.is_letter(c) or unicode.category(c) is :decimal_number | :letter_number | :other_number
}

// A character can only differ by being its capital, and only if no letter or number is before it.
pub spec fn is_capitalized(text: Str, plain: Str) -> Bool {
  after = utf8_chars(text)
  before = plain.chars.remaining()
  after.size == before.size
    and (every at, c in before {
      after[at] == Int(c)
        or (after[at] == Int(unicode.title_char(c))
          and (every earlier in before[..at] { not is_read_aloud(earlier) }))
    })
}

// Dutch "'s nachts" keeps its small s.
pub fn capitalized(text: Str) -> Text {
  claim is_capitalized(result, text)

  var chars = text.char_list()
  if chars.find_where(c => letters.is_letter_or_number(c) or letters.folded(c) == '\'')
      is some(at) {
    chars[at] = unicode.title_char(chars[at])
  }

  Text.from_chars(chars)
}

expect capitalized("über 2000 m") == "Über 2000 m"
expect capitalized("¿dónde?") == "¿Dónde?"
expect capitalized("30 cm") == "30 cm"
expect capitalized("½ m Neuschnee") == "½ m Neuschnee"
expect capitalized("⚠\u{fe0f} nasse Lawinen") == "⚠\u{fe0f} Nasse Lawinen"
expect capitalized("'s nachts") == "'s nachts"
