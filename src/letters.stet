// Which differences between two spellings matter. Case, the style of an apostrophe, invisible
// characters, the amount of space, and any space before closing punctuation or after "(" don't.
import unicode

// Returns the character that stands for all those that match `c`.
pub fn folded(c: Char) -> Char {
  if c is '’' | '‘' | 'ʼ' { '\'' } else { unicode.fold_char(c) }
}

// Soft hyphens and the like come along when text is pasted.
pub fn is_invisible(c: Char) -> Bool { unicode.is_default_ignorable(c) }

// An editor may show these as the end of a line, though only LF is taken for one.
pub fn is_other_line_break(c: Char) -> Bool {
  c is '\r' | '\u{b}' | '\u{c}' | '\u{85}' | '\u{2028}' | '\u{2029}'
}

// Returns the first character that isn't invisible, which may be a space.
pub fn first_char(text: Str) -> Char? {
  claim (result is none) == without_invisible(text).is_empty()
  claim if result is some(c) { without_invisible(text).first() == Int(c) }

  for c in text.chars {
    if not is_invisible(c) { return c }
  }

  none
}

// This only decodes the end of the text, however long that is.
pub fn last_char(text: Str) -> Char? { text.last_bytes(4).chars.last() }

pub fn is_letter_or_number(c: Char) -> Bool {
  if c == 'ʼ' { return false }  // Unicode calls this apostrophe a letter.

  unicode.is_letter(c) or unicode.category(c) is :decimal_number | :letter_number | :other_number
}

pub fn is_in_word(c: Char) -> Bool {
  is_letter_or_number(c)
    or unicode.category(c) is :nonspacing_mark | :spacing_mark | :enclosing_mark
}

// Closing punctuation attaches to the word before it.
pub fn is_closing(c: Char) -> Bool { c is '.' | ',' | ';' | ':' | '!' | '?' | ')' }

// An opening bracket attaches to the word after it.
pub fn is_opening(c: Char) -> Bool { c == '(' }

pub spec fn without_spaces(bytes: [u8]) -> [u8] {
  bytes.filter(b => b is not (' ' | '\t' | '\n' | '\r' | 12))
}

// Proofs take a text as a list of code points.
pub spec fn points(chars: [Char]) -> [Int] { chars.map(c => Int(u32(c))) }

pub spec fn shows(point: Int) -> Bool {
  u32.of(point) is some(number)
    and Char.of(number) is some(c)
    and not c.is_space()
    and not is_invisible(c)
}

// All but the spaces, line breaks and invisible characters.
pub spec fn visible(text: [u8]) -> [Int] { utf8_chars(text).filter(point => shows(point)) }

// All but the invisible characters.
pub spec fn without_invisible(text: [u8]) -> [Int] {
  utf8_chars(text).filter(point => {
    u32.of(point) is some(number) and Char.of(number) is some(c) and not is_invisible(c)
  })
}

pub spec fn visible_chars(chars: [Char]) -> [Int] { points(chars).filter(point => shows(point)) }

pub spec fn folded_point(point: Int) -> Int {
  if u32.of(point) is some(number) and Char.of(number) is some(c) {
    Int(u32(folded(c)))
  } else {
    point
  }
}

// What two texts that match have in common, given their visible characters.
pub spec fn spelling(shown: [Int]) -> [Int] {
  shown.map(point => folded_point(point)).filter(point => point != ' ')
}

// Appends `text` without the spaces and invisible characters that don't matter. A space separates
// it from what's already there.
pub fn append_tidied(edit chars: List<Char>, text: Str) {
  claim visible_chars(chars) == visible_chars(old chars) + visible(text)
  claim chars.size >= old chars.size
  claim if chars.size == old chars.size { chars == old chars }

  claim if every c in old chars { c == ' ' or shows(Int(c)) } {
    every c in chars { c == ' ' or shows(Int(c)) }
  }

  var is_after_space = true
  for c in text.chars {
    if is_invisible(c) { continue }
    if c.is_space() {
      is_after_space = true
      continue
    }

    if is_after_space
        and chars.last() is some(last)
        and not is_opening(last)
        and not is_closing(c) {
      chars.push(' ')
    }

    chars.push(c)
    is_after_space = false
  }
}

// Two texts match if their keys are equal.
pub fn key(text: Str) -> Text {
  claim utf8_chars(result).filter(point => point != ' ') == spelling(visible(text))

  var chars = List<Char>()
  append_tidied(edit chars, text)
  proof folding_keeps_spaces(chars)
  Text.from_chars(chars.map(folded))
}

proof fn folding_keeps_spaces(chars: [Char]) {
  require every c in chars { c == ' ' or shows(Int(c)) }
  claim points(chars.map(c => folded(c))).filter(point => point != ' ')
    == spelling(visible_chars(chars))

  if chars.last() is some(last) {
    before = chars[..chars.size - 1]
    folding_keeps_spaces(before)
    prove folded(' ') == ' ' and not shows(' ')
    prove folded_point(Int(last)) == Int(folded(last))
    prove chars == before + [last]
    prove points(chars.map(c => folded(c)))
      == points(before.map(c => folded(c))) + [Int(folded(last))]
    prove visible_chars(chars) == visible_chars(before) + visible_chars([last])
    spelling_joins(visible_chars(before), visible_chars([last]))
  }
}

pub proof fn spelling_joins(a: [Int], b: [Int]) {
  claim spelling(a + b) == spelling(a) + spelling(b)
}

expect key("  Très\u{a0} RAI\u{ad}DES : l’est ") == "très raides: l'est"
expect key("in accessible") != key("inaccessible")
expect key("1, 5 m") != key("1,5 m")
expect key("où") != key("ou")

test "a space is only ignored before closing punctuation, and after an opening bracket" {
  mark = each(".", ",", ";", ":", "!", "?", ")")
  expect key("a {mark}") == key("a{mark}") and key("{mark} a") != key("{mark}a")
  expect key("a {each("(", "-", "%")}").contains(" ")
  expect key("( a") == "(a" and key("{each("[", "«", "\"")} a").contains(" ")
}

// The editions' capitals have to be recognized when they're read back.
test "a capital matches its small letter, except for the Turkish dotless i" {
  var exceptions = List<Char>()
  for number in 0..0x2_0000 {
    c = Char.of(u32(number)) else continue
    if folded(unicode.title_char(c)) != folded(c) { exceptions.push(c) }
  }

  expect exceptions == ['ı']
}

expect is_in_word('\u{301}') and not is_in_word(each('\'', '’', '‘', 'ʼ', '-'))

test "a word is made of letters, marks and numbers, in any script" {
  var exceptions = List<Char>()
  for number in 0..0x2_0000 {
    c = Char.of(u32(number)) else continue
    if is_in_word(c) != (unicode.category(c).label[0] is 'L' | 'M' | 'N') { exceptions.push(c) }
  }

  expect exceptions == ['ʼ']
}
