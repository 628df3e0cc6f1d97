// A pattern is the wording of a sentence or an option in one language, such as
// "Die Gefahr {trend.1} {when} {trend.2}." or, for an option that's split, "steigt | an".
part proofs/marks

import ./hashes
import ./letters

// A run of words has no plain space at either end. Any that the translator wrote there is a gap.
pub type Piece =
  | words(Text)
  | gap(Gap)
  | slot(slot: Int, part: Int)  // both count from 0

// Whether a gap becomes a space depends on the choices around it. It also matters if the translator
// wrote it right beside punctuation that otherwise takes none, as in "( {c}" or French "{c} :".
pub type Gap = plain | after_opening | before_closing

spec fn bytes_of(piece: Piece) -> [u8] {
  if piece is :words(words) { words.bytes } else { [] }
}

pub spec fn words_in(pieces: [Piece]) -> [u8] {
  letters.without_spaces(pieces.flat_map(piece => bytes_of(piece)))
}

pub spec fn visible_in(pieces: [Piece]) -> [Int] {
  pieces.flat_map(piece => letters.visible(bytes_of(piece)))
}

// An option that's split has a part for each of its positions. Anything else has one part. `line`
// is where it's written in the catalog.
pub data Pattern { line: Int, parts: List<List<Piece>> }

pub table Mistake | message: Str {
  blank           | "a wording is blank; write \{} if it's meant to have no words"
  unbalanced      | "the braces don't pair up"
  bad_slot        | "a slot is written as \{name}, \{name.2} or \{name#label}"
  remark          | "a comment needs its own line; in a wording, # has to be followed by a digit or \{"
}

const name_bytes = ascii_set_where(c => c is 'a'..='z' | 'A'..='Z' | '0'..='9' | '_' | '-')

pub fn is_name(text: Str) -> Bool {
  not text.is_empty() and text.bytes.all(b => name_bytes.has(b))
}

// A label, as in "aspect#from", lets a pattern make the same choice more than once.
pub fn choice_name(slot_name: Str) -> Str { slot_name.cut('#').0 }

// What a wording says, apart from its spaces: a byte of a word, or a slot by its name and its part.
pub spec type Mark = byte(u8) | slot(name: [u8], part: Int)

pub spec fn marks_of_words(words: [u8]) -> [Mark] {
  letters.without_spaces(words).map(b => Mark.byte(b))
}

pub spec fn mark_of_slot(inside: [u8]) -> Mark {
  (name, digits) = inside.cut('.')
  Mark.slot(name, (digits else "1".bytes).parse_digits(10) else 0)
}

pub spec fn marks_of_text(text: [u8]) -> [Mark] {
  decreases text.size

  (words, some(opened)) = text.cut('{') else return marks_of_words(text)
  (inside, some(rest)) = opened.cut('}') else return marks_of_words(text)
  marks_of_words(words)
    + (if inside.size == 0 { [] } else { [mark_of_slot(inside)] })
    + marks_of_text(rest)
}

pub spec fn marks_of_piece(piece: Piece, slot_names: [Text]) -> [Mark] {
  match piece {
    :words(words) => marks_of_words(words.bytes)
    :gap(_) => []
    :slot(slot, part) => if slot_names.get(slot) is some(name) {
      [Mark.slot(name.bytes, part + 1)]
    } else {
      []
    }
  }
}

pub spec fn says(pieces: [Piece], slot_names: [Text], marks: [Mark]) -> Bool {
  (every piece in pieces {
    if piece is :slot(slot, _) { 0 <= slot < slot_names.size }
  }) and pieces.flat_map(piece => marks_of_piece(piece, slot_names)) == marks
}

// Outside a slot's braces, each # is followed directly by a digit or by a brace.
pub spec fn has_no_remark(text: [u8]) -> Bool {
  decreases text.size

  (words, opened) = text.cut('{')
  (every at in 0..words.size {
    if text[at] == '#' { text.get(at + 1) is some('0'..='9' | '{') }
  })
    and (if opened is some(slot) and slot.cut('}').1 is some(rest) {
      has_no_remark(rest)
    } else {
      true
    })
}

// Each part has the words and the slots of that part of `text`, in order, and nothing else. None of
// those words is a remark.
pub spec fn Pattern.is_read_from(self, text: [u8], slot_names: [Text]) -> Bool {
  @parts.size == text.parts('|').size
    and (every at, pieces in @parts {
      says(pieces, slot_names, marks_of_text(text.parts('|')[at].trim()))
    })
    and (every part in text.parts('|') { has_no_remark(part.trim()) })
}

// The languages of one sentence or option share `slot_names`, so that they number their slots
// alike, whatever their word order. New names are added to it.
pub fn parse(text: Str, line: Int, edit slot_names: List<Text>) -> Pattern {
  claim if succeeds {
    result.is_read_from(text, slot_names) and (old slot_names).is_prefix_of(slot_names)
  }

  var parts = List<List<Piece>>()
  texts = text.split('|').list()
  for part in texts {
    spec names_before = slot_names
    pieces = parse_part(part.trim(), edit slot_names)
    prove every done, earlier in parts {
      says(earlier, slot_names, marks_of_text(texts[done].trim()))
    } by {
      more_names(earlier, names_before, slot_names, marks_of_text(texts[done].trim()))
    }

    parts.push(pieces)
  }

  Pattern { line, parts }
}

fn parse_part(text: Str, edit slot_names: List<Text>) -> List<Piece> {
  claim if succeeds {
    says(result, slot_names, marks_of_text(text)) and (old slot_names).is_prefix_of(slot_names)
  }

  claim if succeeds { has_no_remark(text) }

  if text.char_list().all(c => c.is_space() or letters.is_invisible(c)) { fail Mistake.blank }

  var pieces = List<Piece>(), rest = text
  spec var marks: [Mark] = []
  loop {
    invariant says(pieces, slot_names, marks) and marks + marks_of_text(rest) == marks_of_text(text)
    invariant has_no_remark(rest) == has_no_remark(text)

    (before, after_brace) = rest.cut('{')
    if any at in 0..before.size { hashes.begins_remark(rest, at) } { fail Mistake.remark }
    if before.has('}') { fail Mistake.unbalanced }
    words = parse_words(before)
    proof only_words(words, slot_names)
    pieces.append(words)
    spec marks += marks_of_words(before)

    opened = after_brace else return pieces
    (inside, some(after)) = opened.cut('}') else fail Mistake.unbalanced
    if not inside.is_empty() {
      spec names_before = slot_names
      slot = parse_slot(inside, edit slot_names)
      proof more_names(pieces, names_before, slot_names, marks)
      pieces.push(slot)
      spec marks += [mark_of_slot(inside)]
    }

    rest = after
  }
}

// Returns the pieces for the text between two slots.
fn parse_words(text: Str) -> List<Piece> {
  claim every piece in result { piece is not :slot(_, _) }
  claim words_in(result) == letters.without_spaces(text)

  words = text.words().list().join(" ")
  proof rejoined_words(text)
  first = words.char_list().first() else return if text.is_empty() { [] } else { [:gap(:plain)] }

  var pieces = List<Piece>()
  if text.trim_start().size < text.size {
    pieces.push(:gap(if letters.is_closing(first) { :before_closing } else { :plain }))
  }

  pieces.push(:words(words))
  if text.trim_end().size < text.size {
    is_after_opening = letters.last_char(words) is some(last) and letters.is_opening(last)
    pieces.push(:gap(if is_after_opening { :after_opening } else { :plain }))
  }

  pieces
}

fn parse_slot(text: Str, edit slot_names: List<Text>) -> Piece {
  claim if succeeds {
    says([result], slot_names, [mark_of_slot(text)]) and (old slot_names).is_prefix_of(slot_names)
  }

  (name, digits) = text.cut('.')
  (choice, label) = name.cut('#')
  part = (digits else "1").parse_digits(10) else fail Mistake.bad_slot
  if not is_name(choice) or (label is some(given) and not is_name(given)) or part < 1 {
    fail Mistake.bad_slot
  }

  slot_names.push_unique(name)
  slot = slot_names.find_where(each_name => each_name == name) else panic("it was just added")
  :slot(slot, part - 1)
}
