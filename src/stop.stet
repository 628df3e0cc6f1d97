// Where matching stopped, and what could come next there.
import ./letters
import ./number { Form, Spacing, Values }
import ./typed { Paragraph }

pub type Next = words(Text) | number(NumberOffer) | space | no_space | new_line

// Two or more values, as the bulletin's language writes them. If they're joined to a word, `before`
// is the part of it that comes first.
pub data NumberOffer { before: Text, from: Text, to: Text, step: Text }

// The sentence that begins at `start` matched as far as `at`, which is never inside a word.
// `heading_end` is the furthest that a whole heading got, if it ended a line that it didn't begin.
// A typed number counts as one word if a slot could begin there too. Those are the `number_starts`.
pub data Stop {
  start: Int,
  at: Int,
  next: Set<Next> = Set(),
  heading_end: Int = 0,
  number_starts: List<(Int, Spacing)> = [],
}

// Returns a stop for another search of the same sentence, which knows its numbers in advance.
pub fn Stop.restarted(self) -> Stop {
  Stop { start: @start, at: @start, number_starts: @number_starts }
}

// Records that a number slot begins at `at`, in case a typed number does too.
pub fn Stop.add_number_start(edit self, paragraph: Paragraph, at: Int, spacing: Spacing) {
  if paragraph.chars.get(at) is some('0'..='9' | '-') { @number_starts.push_unique((at, spacing)) }
}

pub fn Stop.is_inside_number(self, paragraph: Paragraph, at: Int) -> Bool {
  @number_starts.any(
    ((from, spacing)) => from < at and paragraph.is_inside_number(from + 1, at, spacing)
  )
}

// Records that a pattern wanted `rest` at `at`, after a space if `wants_space`, and that something
// else was typed. If `rest` is empty, the pattern was finished, but a sentence can't end here.
pub fn Stop.offer_words(edit self, paragraph: Paragraph, at: Int, wants_space: Bool, rest: Str) {
  // Only the attempts that got furthest are kept.
  claim @at >= old @at

  @offer(paragraph, at, wants_space, rest, before => :words(before + rest))
}

// Records that any of `values` could come at `at`, after a space if `wants_space`.
pub fn Stop.offer_number(
  edit self,
  paragraph: Paragraph,
  at: Int,
  wants_space: Bool,
  values: Values,
  form: Form,
) {
  claim @at >= old @at

  // Unless its sign was typed, a number wants a digit, and it doesn't matter which.
  has_sign = values.from < 0 and paragraph.chars.get(paragraph.start_after(at)) == '-'
  @offer(paragraph, at, wants_space, if has_sign { "-" } else { "0" }, before => {
    from = form.write(values.from)
    if values.from == values.to { return :words("{before}{from}") }

    :number(NumberOffer { before, from, to: form.write(values.to), step: form.write(values.step) })
  })
}

// Works out which mistake was made at `at`, and so where to stop and what to offer there.
// `with_prefix` makes what was wanted, which begins as `rest` does, after the text that it's given.
fn Stop.offer(
  edit self,
  paragraph: Paragraph,
  at: Int,
  wants_space: Bool,
  rest: Str,
  with_prefix: fn(Str) -> Next,
) {
  here = paragraph.start_after(at)
  if here < @at { return }

  wanted = rest.chars.first()
  wants_word = not wants_space and wanted is some(c) and letters.is_in_word(c)
  wants_what_follows = wanted.map(letters.folded) == paragraph.chars.get(here).map(letters.folded)
  follows_word = at > @start and paragraph.is_in_word(at - 1)
  if (follows_word and (wants_word or paragraph.is_in_word(at)))
      or @is_inside_number(paragraph, at) {
    // A word or a number goes wrong partway, as "suny" does for "sunny". It's offered whole.
    word_start = @start_of_word(paragraph, at - 1)
    if word_start < @at { return }

    var before = paragraph.text(word_start, at)
    if (wants_space and wanted is not none) or paragraph.is_space(at - 1) { before.push(' ') }
    @add(word_start, with_prefix(before))
  } else if wanted is none {
    // The sentence is finished, but runs into more text, as in "Stay home.Snow" or "Outlook Snow".
    @add(here, if paragraph.follows_full_stop(at) { :space } else { :new_line })
  } else if wants_space and (paragraph.is_in_word(at) or wants_what_follows) {
    // A space is missing beside punctuation, as in "High(4)" for "High (4)".
    @add(here, :space)
  } else if paragraph.is_space(at) and (wants_word or wants_what_follows) {
    // There's an extra space beside punctuation, as in "north -facing" for "north-facing".
    @add(here, :no_space)
  } else {
    // Another word or mark was typed, or the text ends too soon.
    @add(here, with_prefix(""))
  }
}

// Returns where the word or the typed number begins that has the character at `within`.
fn Stop.start_of_word(self, paragraph: Paragraph, within: Int) -> Int {
  var at = within
  while at > @start {
    is_inside_word = paragraph.is_in_word(at - 1) and paragraph.is_in_word(at)
    if not is_inside_word and not @is_inside_number(paragraph, at) { break }
    at -= 1
  }

  at
}

fn Stop.add(edit self, at: Int, take next: Next) {
  if at > @at {
    @at = at
    @next = Set()
  }

  if at == @at { _ = @next.add(next) }
}

// The stop that got furthest, over all the ways to divide some text into sentences. `passage_start`
// is the last place, up to the stop's start, where they all begin a sentence.
pub type Furthest { pub readonly stop: Stop, passage_start: Int }

pub fn Furthest.new(start: Int) -> Furthest {
  Furthest { stop: Stop { start, at: start }, passage_start: start }
}

// Keeps the stop that got further. If they got equally far, either one's offers can come next.
pub fn Furthest.merge(edit self, take other: Stop, passage_start: Int) {
  @stop.heading_end = max(@stop.heading_end, other.heading_end)
  if other.at > @stop.at {
    @stop = Stop { ..other, heading_end: @stop.heading_end }
    @passage_start = passage_start
  } else if other.at == @stop.at {
    // One may begin in the middle of a sentence that the other follows.
    if other.start != @stop.start { @stop.start = @passage_start }
    @stop.next.add_all(other.next)
  }
}
