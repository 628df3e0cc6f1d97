// Types the model's sentences as a person might. It calls none of the program's code.
import random
import ./model { one_of }

// Adds, removes or replaces one character.
pub fn with_typo(edit rng: random.Rng, text: Str) -> Text {
  chars = text.char_list()
  at = rng.below(chars.size + 1)
  added = one_of(edit rng, ["", "", " ", "a", "e", "é", "'", ",", "."])
  rest = chars[min(at + rng.below(2), chars.size)..]
  model.key(Text.from_chars(chars[..at]) + added + Text.from_chars(rest))
}

// Spells a text differently, in each of the ways that matching ignores.
pub fn disguised(edit rng: random.Rng, text: Str) -> Text {
  var typed = ""
  for c in text.chars {
    spellings: List<Text> = match c {
      'é' => ["é", "É", "e\u{301}", "E\u{301}"]
      '\'' => ["'", "’", "‘", "ʼ"]
      ' ' => [" ", " ", "  ", "\t", "\u{a0}", "\u{202f}"]
      '\n' => ["\n", "\r\n", " \n\t"]
      ',' | '.' | ':' | '!' => ["{c}", "{c}", " {c}", "\u{a0}{c}"]
      else => ["{c}", "{c.upper_ascii()}"]
    }

    typed.add(one_of(edit rng, spellings))
    if rng.below(10) == 0 { typed.add(one_of(edit rng, ["\u{ad}", "\u{200b}"])) }
  }

  typed
}
