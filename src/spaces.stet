// Decides which of the gaps between an edition's words become spaces.
import ./letters { without_spaces }
import ./pattern { Piece, words_in }

// Writes out the pieces of a finished reading. A gap at the end leaves no space.
pub fn join(pieces: [Piece]) -> Text {
  // Apart from spaces, nothing is added, lost or moved.
  claim without_spaces(result.bytes) == words_in(pieces)
  claim letters.visible(result) == pattern.visible_in(pieces)

  var text = "", gaps_start = 0
  for at, piece in pieces {
    invariant without_spaces(text.bytes) == words_in(pieces[..at])
    invariant letters.visible(text) == pattern.visible_in(pieces[..at])

    match piece {
      :gap(_) => {}
      :words(words) => {
        if is_spaced(text, pieces[gaps_start..at], words, pieces[at + 1..]) { text.push(' ') }

        prove letters.visible(text) == pattern.visible_in(pieces[..at])
        proof utf8_chars_join(text, words)
        text.add(words)
        gaps_start = at + 1
      }
      :slot(_, _) => panic("a reading is finished before it's written")
    }
  }

  text
}

// Returns true if the `gaps` between the text so far and the next `words` leave a space.
fn is_spaced(text: Str, gaps: [Piece], words: Str, later: [Piece]) -> Bool {
  [.., :gap(last_gap)] = gaps else return false
  before = letters.last_char(text)
  after = words.chars.first() else panic("a run of words isn't empty")

  // Punctuation is attached to its word, unless the translator wrote a space right beside it.
  if before is some(c) and letters.is_opening(c) and gaps[0] is not :gap(:after_opening) {
    return false
  }

  if letters.is_closing(after) and not begins_fraction(words, later) {
    return last_gap is :before_closing
  }

  // There's none at the start, or beside a space that a wording has itself, such as a no-break one.
  before is some(c) and not c.is_space() and not after.is_space()
}

// A number such as ".5" is spaced like any word. Its digit may be in a later piece.
fn begins_fraction(words: Str, later: [Piece]) -> Bool {
  if words.get(0) is not some('.' | ',') { return false }
  if letters.first_char(words[1..]) is some(next) { return next.is_digit() }

  for piece in later {
    :words(more) = piece else break
    if letters.first_char(more) is some(next) { return next.is_digit() }
  }

  false
}

// These stand for text that isn't known yet. No wording has a brace.
const unknown_word = Piece.words("\{}")
const unknown_number = Piece.words("0\{}")

// Writes out pieces whose empty slots and surroundings aren't known yet, so that two readings with
// the same sketches will be spaced alike.
//
// One sketch is usually enough. But the options `{} {}.` and `.` are spaced alike before a word,
// and differ before a digit, as in "3 .5" and "3.5". So pieces with a gap before such a mark are
// also sketched before a digit. Doing that for all of them would slow down the search.
pub fn add_sketches(edit sketches: List<Text>, pieces: [Piece]) {
  sketches.push(join_among(pieces, unknown_word))
  if could_have_spaced_fraction(pieces) { sketches.push(join_among(pieces, unknown_number)) }
}

// Puts `unknown` in the empty slots, and at the ends, where `join` would otherwise drop the gaps.
fn join_among(pieces: [Piece], unknown: Piece) -> Text {
  join(
    [unknown] + pieces.map(piece => if piece is :slot(_, _) { unknown } else { piece }) + [unknown]
  )
}

fn could_have_spaced_fraction(pieces: [Piece]) -> Bool {
  any at in 1..pieces.size {
    pieces[at - 1] is :gap(_)
      and pieces[at] is :words(words)
      and begins_fraction(words, [unknown_number])
  }
}
