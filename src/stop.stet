// Where matching stopped, and what could come next there.
import ./letters
import ./typed { Paragraph }

pub type Next = words(Text) | space | no_space | new_line

// The sentence that begins at `start` matched as far as `at`, which is never inside a word.
// `heading_end` is the furthest that a whole heading got, if it ended a line that it didn't begin.
pub data Stop { start: Int, at: Int, next: Set<Next> = Set(), heading_end: Int = 0 }

// Notes that a pattern wanted `rest` at `at`, after a space if `wants_space`, and that something
// else was typed. If `rest` is empty, the pattern was finished, but a sentence can't end here.
pub fn Stop.note(edit self, paragraph: Paragraph, at: Int, wants_space: Bool, rest: Str) {
  // Only the attempts that got furthest are kept.
  claim @at >= old @at

  here = paragraph.start_after(at)
  if here < @at { return }

  wanted = rest.chars.first()
  wants_word = not wants_space and wanted is some(c) and letters.is_in_word(c)
  wants_what_follows = wanted.map(letters.folded) == paragraph.chars.get(here).map(letters.folded)
  follows_word = at > @start and paragraph.is_in_word(at - 1)
  if follows_word and (wants_word or paragraph.is_in_word(at)) {
    var word_start = at
    while word_start > @start and paragraph.is_in_word(word_start - 1) { word_start -= 1 }

    space = if wants_space and not rest.is_empty() { " " } else { "" }
    @add(word_start, :words("{paragraph.text(word_start, at)}{space}{rest}"))
  } else if rest.is_empty() {
    @add(here, if paragraph.follows_full_stop(at) { :space } else { :new_line })
  } else if wants_space and (paragraph.is_in_word(at) or wants_what_follows) {
    @add(here, :space)
  } else if paragraph.is_space(at) and (wants_word or wants_what_follows) {
    @add(here, :no_space)
  } else {
    @add(here, :words(rest))
  }
}

// Keeps the stop that got further. If they got equally far, either one's offers can come next.
pub fn Stop.merge(edit self, take other: Stop) {
  @heading_end = max(@heading_end, other.heading_end)
  if other.at > @at {
    self = Stop { ..other, heading_end: @heading_end }
  } else if other.at == @at {
    @start = min(@start, other.start)
    @next.add_all(other.next)
  }
}

fn Stop.add(edit self, at: Int, take next: Next) {
  if at > @at { self = Stop { start: @start, at, heading_end: @heading_end } }
  if at == @at { _ = @next.add(next) }
}
