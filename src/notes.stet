// A note is a line of the bulletin that begins with #, but not as "#3" does. Notes are taken out
// before anything else looks at the text, so that they can't change an edition or a pick code.
import ./letters

const byte_order_mark = "\u{feff}"

// `text` is the bulletin without its notes' lines. For each of its lines, `typed_lines` has the
// number that an editor shows.
pub data Stripped { text: Text, typed_lines: List<Int> }

// The note on this line goes on after a line break that isn't LF.
pub data HiddenText { line: Int }

spec fn begins_note(line: [u8]) -> Bool {
  letters.visible(line).first() == '#'
    and line.cut('#').1 is some(after)
    and letters.without_invisible(after).first() is not some('0'..='9')
}

// The lines that aren't notes, byte for byte and with their endings.
spec fn other_lines(text: [u8]) -> [u8] {
  decreases text.size

  if text.is_empty() { return [] }

  end = min(text.find_or_end('\n') + 1, text.size)
  (if begins_note(text[..end]) { [] } else { text[..end] }) + other_lines(text[end..])
}

spec fn first_line_start(text: [u8]) -> Int {
  if text.starts_with("\u{feff}") { 3 } else { 0 }
}

pub spec fn without_notes(text: [u8]) -> [u8] {
  start = first_line_start(text)
  text[..start] + other_lines(text[start..])
}

// An editor may show some of this text on a later line than its start.
spec fn spans_lines(text: [u8]) -> Bool {
  points = utf8_chars(text)
  points.find_where(point => point is 0xb | 0xc | 0xd | 0x85 | 0x2028 | 0x2029) is some(at)
    and points[at..].any(point => letters.shows(point))
}

spec fn any_note_spans_lines(text: [u8]) -> Bool {
  decreases text.size

  if text.is_empty() { return false }

  end = min(text.find_or_end('\n') + 1, text.size)
  (begins_note(text[..end]) and text[..end].cut('#').1 is some(note) and spans_lines(note))
    or any_note_spans_lines(text[end..])
}

// Taking the notes out would also take out something that an editor may show below one.
pub spec fn hides_text(text: [u8]) -> Bool { any_note_spans_lines(text[first_line_start(text)..]) }

// Putting a note's line in, or taking it out, changes nothing. Rewording is one and then the other.
pub proof fn note_is_ignored(before: [u8], note: [u8], after: [u8]) {
  require begins_note(note), not note[..note.size - 1].has('\n')
  require note.last() == '\n' or after.is_empty()

  // It goes at the start of a line, and after any byte order mark.
  require before.last() == '\n'
    or before == "\u{feff}"
    or (before.is_empty()
      and not note.starts_with("\u{feff}")
      and not after.starts_with("\u{feff}"))

  claim without_notes(before + note + after) == without_notes(before + after)

  start = if before.starts_with("\u{feff}") { 3 } else { 0 }
  lines_join(before[start..], note + after)
  lines_join(before[start..], after)
  prove other_lines(note) == []
}

proof fn lines_join(a: [u8], b: [u8]) {
  require a.is_empty() or a.last() == '\n' or b.is_empty()
  decreases a.size
  claim other_lines(a + b) == other_lines(a) + other_lines(b)

  if not a.is_empty() and not b.is_empty() {
    end = a.find_or_end('\n') + 1
    lines_join(a[end..], b)
  }
}

pub fn strip(typed: Str) -> Stripped {
  claim fails == hides_text(typed)
  claim if succeeds { result.text.bytes == without_notes(typed) }

  // A byte order mark belongs to the file, so it stays even if the first line goes.
  var rest = typed.trim_prefix(byte_order_mark)
  var text = Text(typed[..typed.size - rest.size]), typed_lines = List<Int>(), line_number = 0
  while not rest.is_empty() {
    invariant text.bytes + other_lines(rest) == without_notes(typed)
    invariant any_note_spans_lines(rest) == hides_text(typed)

    line = rest[..min(rest.bytes.find_or_end('\n') + 1, rest.size)]
    rest = rest[line.size..]
    line_number += 1
    if note_in(line) is some(note) {
      if goes_on_after_break(note) { fail HiddenText { line: line_number } }
      continue
    }

    text.add(line)
    typed_lines.push(line_number)
  }

  Stripped { text, typed_lines }
}

// Returns what follows the #, if the line is a note.
fn note_in(line: Str) -> Str? {
  claim (result is not none) == begins_note(line)
  claim if result is some(note) { line.bytes.cut('#').1 == note.bytes }

  if not begins_with_hash(line) { return none }

  after = try line.cut('#').1
  if letters.first_char(after) is some('0'..='9') { none } else { after }
}

fn begins_with_hash(line: Str) -> Bool {
  claim result == (letters.visible(line).first() == '#')

  for c in line.chars {
    if not c.is_space() and not letters.is_invisible(c) { return c == '#' }
  }

  false
}

fn goes_on_after_break(note: Str) -> Bool {
  claim result == spans_lines(note)

  var is_after_break = false
  for c in note.chars {
    invariant spans_lines(note)
      == if is_after_break {
        utf8_chars(_rest).any(point => letters.shows(point))
      } else {
        spans_lines(_rest)
      }

    if is_after_break and not c.is_space() and not letters.is_invisible(c) { return true }
    if letters.is_other_line_break(c) { is_after_break = true }
  }

  false
}

// Both line numbers count from 1.
pub fn Stripped.typed_line(self, line: Int) -> Int { @typed_lines[line - 1] }
