// Types the model's sentences as a person might. It calls none of the program's code.
import random
import ./model { one_of }

// Writes a few of the `possible` sentences, with line breaks and blank lines between them, and
// wraps some of them. One in five has a typo.
pub fn bulletin(edit rng: random.Rng, possible: [Text]) -> Text {
  var text = ""
  for _ in 0..=rng.below(3) {
    if not text.is_empty() { text.add(one_of(edit rng, [" ", " ", "\n", "\n", "\n\n"])) }

    var sentence = one_of(edit rng, possible)
    if rng.below(5) == 0 { sentence = with_typo(edit rng, sentence) }
    if sentence.is_empty() { sentence = "e" }
    for c in sentence.chars {
      if text.ends_with("(") and rng.below(5) == 0 { text.push('\n') }
      text.push_char(if c == ' ' and rng.below(5) == 0 { '\n' } else { c })
    }
  }

  model.without_space_before_marks(text)
}

// Adds, removes or replaces one character.
pub fn with_typo(edit rng: random.Rng, text: Str) -> Text {
  chars = text.char_list()
  at = rng.below(chars.size + 1)
  added = one_of(edit rng, ["", "", " ", "a", "e", "é", "'", ",", ".", "(", ")", "0", "5", "-"])
  rest = chars[min(at + rng.below(2), chars.size)..]
  model.key(Text.from_chars(chars[..at]) + added + Text.from_chars(rest))
}

// Spells a text differently, in each of the ways that matching ignores.
pub fn disguised(edit rng: random.Rng, text: Str) -> Text {
  var typed = ""
  for c in text.chars {
    spellings: List<Text> = match c {
      'é' => ["é", "É", "e\u{301}", "E\u{301}"]
      '\'' => ["'", "’", "‘", "ʼ"]
      ' ' => [" ", " ", "  ", "\t", "\u{a0}", "\u{202f}"]
      '\n' => ["\n", "\r\n", " \n\t"]
      ',' | '.' | ':' | '!' | ')' => ["{c}", "{c}", " {c}", "\u{a0}{c}"]
      '(' => ["(", "(", "( ", "(\u{a0}"]
      else => ["{c}", "{c.upper_ascii()}"]
    }

    typed.add(one_of(edit rng, spellings))
    if rng.below(10) == 0 { typed.add(one_of(edit rng, ["\u{ad}", "\u{200b}"])) }
  }

  typed
}

// Puts notes before, between and after the `lines`, which have their endings. Some notes spell one
// of the `possible` sentences. Also returns the number that each of the lines then has.
pub fn with_notes(edit rng: random.Rng, lines: [Str], possible: [Text]) -> (Text, List<Int>) {
  var text = "", numbers = List<Int>()
  for line in lines {
    while rng.below(2) == 0 {
      text.add(note(edit rng, possible) + one_of(edit rng, ["\n", "\r\n"]))
    }

    numbers.push(text.count("\n") + 1)
    text.add(line)
  }

  if text.ends_with("\n") {
    text.add(note(edit rng, possible) + one_of(edit rng, ["", "\n"]))
  }

  (text, numbers)
}

fn note(edit rng: random.Rng, possible: [Text]) -> Text {
  indent = one_of(edit rng, ["", "", "  ", "\t", "\u{a0}", "\u{200b}"])
  words = if rng.below(4) == 0 { "" } else { one_of(edit rng, possible) }
  bare = if words.get(0) is some('0'..='9') { "# " } else { "#" }
  start = one_of(edit rng, [bare, "# ", "##", "# 3", "#\u{301}"])
  indent + start + words + one_of(edit rng, ["", "", "\r", "\u{2028} \u{200b}"])
}
