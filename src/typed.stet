// The bulletin as it was typed. Only the catalog can tell a full stop from the dot in "St. Gallen",
// or a heading from a wrapped line, so this just says where a sentence might end.
import unicode
import ./letters { visible, visible_chars }
import ./number { Spacing }

pub type Paragraph {
  pub readonly chars: List<Char> = [],
  lines: List<Int> = [],      // the line number of each character
  is_final: List<Bool> = [],  // whether each is a full stop, or a quote or a bracket after one
}

// Blank lines separate paragraphs. None of them is empty.
pub fn paragraphs(text: Str) -> List<Paragraph> {
  claim result.flat_map(paragraph => visible_chars(paragraph.chars))
    == visible(unicode.nfc_spec(text))

  var found = List<Paragraph>(), current = Paragraph {}
  composed = unicode.nfc(text)
  lines = composed.lines()
  proof utf8_chars_lines(composed, point => letters.shows(point))
  for index, line in lines {
    invariant found.flat_map(paragraph => visible_chars(paragraph.chars))
        + visible_chars(current.chars)
      == lines[..index].flat_map(done => visible(done))

    size_before = current.chars.size
    letters.append_tidied(edit current.chars, line)
    current.lines.grow_to(current.chars.size, index + 1)
    mark_final(current.chars, edit current.is_final)

    is_blank = current.chars.size == size_before
    if is_blank and size_before > 0 { found.push(replace(edit current, Paragraph {})) }
  }

  if not current.chars.is_empty() { found.push(current) }
  found
}

pub fn Paragraph.text(self, from: Int, to: Int) -> Text {
  claim 0 <= from <= to <= @chars.size
  claim visible(result) == visible_chars(@chars[from..to])

  untrimmed = Text.from_chars(@chars[from..to])
  proof utf8_chars_trimmed(untrimmed, point => letters.shows(point))
  untrimmed.trim()
}

pub fn Paragraph.line_at(self, at: Int) -> Int { @lines[at] }

pub fn Paragraph.is_space(self, at: Int) -> Bool { @chars.get(at) == ' ' }

pub fn Paragraph.is_in_word(self, at: Int) -> Bool {
  @chars.get(at) is some(c) and letters.is_in_word(c)
}

// Returns true if one typed number begins before `from` and goes on after `to`. It needn't be well
// formed, so "24,00" is one.
pub fn Paragraph.is_inside_number(self, from: Int, to: Int, spacing: Spacing) -> Bool {
  every at in from..=to {
    @is_in_number(at, spacing) and (@is_in_number(at - 1, spacing) or @chars.get(at - 1) == '-')
  }
}

// Returns true for a digit, or for a mark that joins two.
fn Paragraph.is_in_number(self, at: Int, spacing: Spacing) -> Bool {
  match @chars.get(at).map(letters.folded) {
    some('0'..='9') => true
    some('.' | ',' | '\'') => @has_digits(at - 1, at) and @has_digits(at + 1, at + 2)
    some(' ') if spacing is :spaced =>
      @has_digits(at - 1, at) and not @has_digits(at - 4, at) and @has_digits(at + 1, at + 4)
    else => false
  }
}

fn Paragraph.has_digits(self, from: Int, to: Int) -> Bool {
  every at in from..to { @chars.get(at) is some('0'..='9') }
}

pub fn Paragraph.follows_opening(self, at: Int) -> Bool {
  @chars.get(at - 1) is some(c) and letters.is_opening(c)
}

// Returns true where a space was typed, or may have been: those before closing punctuation, and
// after an opening bracket, are gone.
fn Paragraph.is_break(self, at: Int) -> Bool {
  at > 0
    and @chars.get(at) is some(c)
    and (c == ' ' or letters.is_closing(c) or @follows_opening(at))
}

pub fn Paragraph.is_line_break(self, at: Int) -> Bool {
  @is_break(at) and @lines[at] != @lines[at - 1]
}

pub fn Paragraph.begins_line(self, start: Int) -> Bool {
  start == 0 or @is_line_break(if @is_space(start - 1) { start - 1 } else { start })
}

// Returns true if any of the text from `from` to `to` is on a line that begins like "#3".
pub fn Paragraph.has_numbered_line(self, from: Int, to: Int) -> Bool {
  line_start = @start_after(@lines.partition_point(line => line < @lines[from]))
  @has_hash_and_digit(line_start)
    or (any at in from..to { @has_hash_and_digit(at) and @begins_line(at) })
}

fn Paragraph.has_hash_and_digit(self, at: Int) -> Bool {
  @chars[at] == '#' and @has_digits(at + 1, at + 2)
}

// Returns true after a sentence's final punctuation, and any quotes or brackets.
pub fn Paragraph.follows_full_stop(self, at: Int) -> Bool { at > 0 and @is_final[at - 1] }

// Extends `is_final` to all of `chars`.
fn mark_final(chars: [Char], edit is_final: List<Bool>) {
  for at in is_final.size..chars.size {
    is_after_space = chars.get(at - 1) == ' '
    before = if is_after_space { at - 2 } else { at - 1 }
    is_final.push(is_final_char(chars[at], is_after_space, before >= 0 and is_final[before]))
  }
}

// `follows_final` is the answer for the visible character before `c`.
pub fn is_final_char(c: Char, is_after_space: Bool, follows_final: Bool) -> Bool {
  c is '.' | '!' | '?' | ':' | '…'
    or (follows_final and is_quote_or_bracket(c) and (not is_after_space or c is ')' | '»' | '›'))
}

fn is_quote_or_bracket(c: Char) -> Bool {
  letters.folded(c) is ')' | ']' | '"' | '\'' | '”' | '“' | '»' | '«' | '›' | '‹'
}

pub fn Paragraph.can_end_sentence(self, at: Int) -> Bool {
  at == @chars.size or @is_line_break(at) or (@is_break(at) and @follows_full_stop(at))
}

// No other text is on the lines where the text from `start` to `end` begins and ends.
pub spec fn Paragraph.has_own_lines(self, start: Int, end: Int) -> Bool {
  before = if @chars.get(start - 1) == ' ' { start - 1 } else { start }
  (start == 0 or @lines.get(before - 1) != @lines.get(before))
    and (end == @chars.size or @lines.get(end - 1) != @lines.get(end))
}

// Returns where the next sentence or word begins, if one ends at `end`.
pub fn Paragraph.start_after(self, end: Int) -> Int {
  if @is_space(end) { end + 1 } else { end }
}

// Going on from one sentence to the next passes over no visible character.
pub proof fn Paragraph.skips_nothing(self, from: Int, middle: Int, end: Int) {
  require 0 <= from <= middle <= end <= @chars.size
  claim end <= @start_after(end) <= @chars.size
  claim visible_chars(@chars[from..@start_after(end)])
    == visible_chars(@chars[from..middle]) + visible_chars(@chars[middle..end])
}

test "blank lines separate paragraphs, and other line breaks are spaces" {
  found = paragraphs("\u{feff}\n One\r\ntwo .\n \u{200b}\n\ne\u{301}")
  expect found.map(each_one => each_one.text(0, each_one.chars.size)) == ["One two.", "é"]
  expect (found[0].line_at(0), found[0].line_at(4), found[1].line_at(0)) == (2, 3, 6)
  expect paragraphs(" \n").is_empty()
}

test "a sentence can end at a line break, or where a space may follow a full stop" {
  paragraph = paragraphs("a b\n1.5 (c.) d")[0]
  expect List.filled_by(15, at => at).filter(at => paragraph.can_end_sentence(at))
    == [3, 11, 12, 14]
}

test "each final mark can end a sentence, with or without a quote after it" {
  mark = each(".", "!", "?", ":", "…")
  quote = each("", "\"", "'", "’", "”", "“", "»", "«", "›", "‹", ")", "]", " »", " ›")
  paragraph = paragraphs("a{mark}{quote} b")[0]
  expect paragraph.can_end_sentence(paragraph.chars.size - 2)
}

expect not paragraphs("a{each(",", ";", ")", "»")} b")[0].can_end_sentence(2)
