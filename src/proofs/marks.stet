// Lemmas for the proof that a pattern says what its wording does.
part of pattern

proof fn only_words(pieces: [Piece], names: [Text]) {
  require every piece in pieces { piece is not :slot(_, _) }
  claim pieces.flat_map(piece => marks_of_piece(piece, names))
    == words_in(pieces).map(b => Mark.byte(b))

  if pieces.size > 0 { only_words(pieces[..pieces.size - 1], names) }
}

// A slot keeps its number when later wordings add names.
proof fn more_names(pieces: [Piece], names: [Text], longer: [Text], marks: [Mark]) {
  require says(pieces, names, marks), names.is_prefix_of(longer)
  claim says(pieces, longer, marks)
}

pub proof fn Pattern.survives_more_names(self, text: [u8], names: [Text], longer: [Text]) {
  require @is_read_from(text, names), names.is_prefix_of(longer)
  claim @is_read_from(text, longer)

  prove every at, pieces in @parts {
    says(pieces, longer, marks_of_text(text.parts('|')[at].trim()))
  } by {
    more_names(pieces, names, longer, marks_of_text(text.parts('|')[at].trim()))
  }
}

proof fn rejoined_words(text: [u8]) {
  claim letters.without_spaces(text.word_list().join(" ".bytes)) == letters.without_spaces(text)

  splitting_drops_spaces(text)
}

proof fn splitting_drops_spaces(text: [u8]) {
  decreases text.size
  claim text.word_list().flat_map(word => letters.without_spaces(word))
    == letters.without_spaces(text)

  start = text.word_start(0)
  prove letters.without_spaces(text[..start]).size == 0
  if start < text.size {
    end = text.word_end(start + 1)
    splitting_drops_spaces(text[end..])
  }
}
