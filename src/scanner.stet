// Compares a pattern's words and numbers with the typed text, and keeps the furthest place where
// they differ.
import unicode
import ./letters
import ./number { Form, Numeral, Spacing, Values }
import ./stop { Stop }
import ./typed { Paragraph }

// `has_gap` says that the pattern wants a space before its next word. `cut_number` is set while
// it's inside a typed number of which a slot took only the start.
pub data Cursor { at: Int, has_gap: Bool = false, cut_number: Spacing? = none }

// It reads the sentence that begins at `start`.
pub data Scanner { paragraph: read Paragraph, start: Int, stop: Stop }

// Returns the cursor after `words`, if they were typed at `cursor`.
pub fn Scanner.match_words(edit self, words: Str, cursor: Cursor) -> Cursor? {
  var at = cursor.at, has_gap = cursor.has_gap
  for (offset, c) in unicode.char_indices(words) {
    if letters.is_invisible(c) { continue }
    if c.is_space() {
      has_gap = true
      continue
    }

    if has_gap and not letters.is_closing(c) and @can_have_space(at) {
      if not @paragraph.is_space(at) {
        @offer_words(cursor, at, wants_space: true, rest: words[offset..])
        return none
      }

      at += 1
    }

    if @paragraph.chars.get(at).map(letters.folded) != letters.folded(c) {
      @offer_words(cursor, at, wants_space: false, rest: words[offset..])
      return none
    }

    at += 1
    has_gap = false
  }

  Cursor {
    at,
    has_gap,
    cut_number: if @cuts_number(cursor, at) { cursor.cut_number } else { none },
  }
}

// Returns each value that the text at `cursor` begins with, and the cursor after it. There can be
// several, since a pattern may go on with a digit or a mark.
pub fn Scanner.match_number(
  edit self,
  values: Values,
  form: Form,
  cursor: Cursor,
) -> List<(Numeral, Cursor)> {
  wants_space = cursor.has_gap and @can_have_space(cursor.at)
  lacks_space = wants_space and not @paragraph.is_space(cursor.at)
  at = if wants_space { @paragraph.start_after(cursor.at) } else { cursor.at }
  if not @cuts_number(cursor, at) {
    @stop.offer_number(@paragraph, at, lacks_space, values, form)
  }

  if lacks_space { return [] }

  @stop.add_number_start(@paragraph, at, form.spacing())
  var found = List<(Numeral, Cursor)>()
  for end in at + 1..=min(at + number.max_chars, @paragraph.chars.size) {
    numeral = form.read(@paragraph.chars[at..end]) else continue
    if not values.has(numeral.value) { continue }

    is_cut = @paragraph.is_inside_number(at + 1, end, form.spacing())
    found.push(
      (numeral, Cursor { at: end, cut_number: if is_cut { form.spacing() } else { none } })
    )
  }

  found
}

// Returns true if the sentence can end at `cursor`, and otherwise records why not.
pub fn Scanner.match_end(edit self, cursor: Cursor) -> Bool {
  at = cursor.at
  is_misplaced_heading = not @paragraph.follows_full_stop(at) and not @paragraph.begins_line(@start)
  if @paragraph.can_end_sentence(at) {
    if not is_misplaced_heading { return true }
    @stop.heading_end = max(@stop.heading_end, at)
  } else if not is_misplaced_heading {
    @offer_words(cursor, at, wants_space: true, rest: "")
  }

  false
}

// Records a fault at `at`, in a pattern that went on from `cursor`.
fn Scanner.offer_words(edit self, cursor: Cursor, at: Int, wants_space: Bool, rest: Str) {
  if not @cuts_number(cursor, at) { @stop.offer_words(@paragraph, at, wants_space, rest) }
}

// Returns true if `at` is still inside the typed number that was cut at `cursor`. A fault there is
// that whole number's, and its slot has already been offered.
fn Scanner.cuts_number(self, cursor: Cursor, at: Int) -> Bool {
  cursor.cut_number is some(spacing) and @paragraph.is_inside_number(cursor.at, at, spacing)
}

fn Scanner.can_have_space(self, at: Int) -> Bool {
  at > @start and not @paragraph.follows_opening(at)
}
