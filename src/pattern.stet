// A pattern is the wording of a sentence or an option in one language, such as
// "Die Gefahr {trend.1} {when} {trend.2}." or, for an option that's split, "steigt | an".
import ./letters

pub type Piece =
  | words(Text)
  | gap  // a space, which is dropped if the choices around it leave it nothing to separate
  | slot(slot: Int, part: Int)  // both count from 0

spec fn bytes_of(piece: Piece) -> [u8] {
  if piece is :words(words) { words.bytes } else { [] }
}

pub spec fn words_in(pieces: [Piece]) -> [u8] {
  letters.without_spaces(pieces.flat_map(piece => bytes_of(piece)))
}

pub spec fn visible_in(pieces: [Piece]) -> [Int] {
  pieces.flat_map(piece => letters.visible(bytes_of(piece)))
}

// An option that's split has a part for each of its positions. Anything else has one part.
pub data Pattern { parts: List<List<Piece>> }

pub table Mistake | message: Str {
  blank           | "a wording is blank; write \{} if it's meant to have no words"
  unbalanced      | "the braces don't pair up"
  bad_slot        | "a slot is written as \{name}, \{name.2} or \{name#label}"
}

const name_bytes = ascii_set_where(c => c is 'a'..='z' | 'A'..='Z' | '0'..='9' | '_' | '-')

pub fn is_name(text: Str) -> Bool {
  not text.is_empty() and text.bytes.all(b => name_bytes.has(b))
}

// A label, as in "aspect#from", lets a pattern make the same choice more than once.
pub fn choice_name(slot_name: Str) -> Str { slot_name.cut('#').0 }

// The languages of one sentence or option share `slot_names`, so that they number their slots
// alike, whatever their word order. New names are added to it.
pub fn parse(text: Str, edit slot_names: List<Text>) -> Pattern {
  var parts = List<List<Piece>>()
  for part in text.split('|') { parts.push(parse_part(part.trim(), edit slot_names)) }
  Pattern { parts }
}

fn parse_part(text: Str, edit slot_names: List<Text>) -> List<Piece> {
  if text.char_list().all(c => c.is_space() or letters.is_invisible(c)) { fail Mistake.blank }

  var pieces = List<Piece>(), rest = text
  loop {
    (before, after_brace) = rest.cut('{')
    if before.has('}') { fail Mistake.unbalanced }
    push_words(edit pieces, before)

    opened = after_brace else return pieces
    (inside, some(after)) = opened.cut('}') else fail Mistake.unbalanced
    if not inside.is_empty() { pieces.push(parse_slot(inside, edit slot_names)) }
    rest = after
  }
}

fn push_words(edit pieces: List<Piece>, text: Str) {
  words = text.words().list().join(" ")
  first = words.char_list().first() else {
    if not text.is_empty() { pieces.push(:gap) }
    return
  }

  if text.trim_start().size == text.size {
    pieces.push(:words(words))
  } else if letters.is_closing(first) {
    // A gap would be dropped here, but the translator wants this space, as in French " :".
    pieces.push(:words(" {words}"))
  } else {
    pieces.push(:gap)
    pieces.push(:words(words))
  }

  if text.trim_end().size < text.size { pieces.push(:gap) }
}

fn parse_slot(text: Str, edit slot_names: List<Text>) -> Piece {
  (name, digits) = text.cut('.')
  (choice, label) = name.cut('#')
  part = (digits else "1").parse_digits(10) else fail Mistake.bad_slot
  if not is_name(choice) or (label is some(given) and not is_name(given)) or part < 1 {
    fail Mistake.bad_slot
  }

  slot_names.push_unique(name)
  slot = slot_names.find_where(each_name => each_name == name) else panic("it was just added")
  :slot(slot, part - 1)
}
