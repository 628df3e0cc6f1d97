// A number matches as a choice with an option for each value would. But the value is read from the
// typed text, so it doesn't matter how many there are.
part of matcher

fn Search.fill_number(edit self, outer: Candidate, slot: Int, id: NumberId) -> List<Candidate> {
  form = @matcher.catalog.numbers[id].forms[@matcher.source]
  values = outer.reading.values_for(@matcher.catalog, slot)
    else panic("a pair can be met, and its first value leaves room for the second")

  var candidates = @match_number(values, form, outer.cursor).map(((numeral, cursor)) => {
    var filled = Candidate { ..outer, cursor }
    filled.reading.fillers[slot] = :number(id, numeral)
    filled
  })

  // The number is offered even if a value matched, so a scout always follows that offer too.
  if @is_scout { candidates.push(@pass_fault(outer, :number(values, form))) }
  candidates
}

// Returns each value that the text at `cursor` begins with, and the cursor after it. There can be
// several, since a pattern may go on with a digit or a mark.
fn Search.match_number(
  edit self,
  values: Values,
  form: Form,
  cursor: Cursor,
) -> List<(Numeral, Cursor)> {
  if cursor.past_fault is not none { return [] }

  var at = cursor.at
  if cursor.has_gap and @can_have_space(at) {
    if not @paragraph.is_space(at) {
      @stop.note_number(@paragraph, at, wants_space: true, values: values, form: form)
      return []
    }

    at += 1
  }

  @stop.note_number(@paragraph, at, wants_space: false, values: values, form: form)

  var found = List<(Numeral, Cursor)>()
  for end in at + 1..=min(at + number.max_chars, @paragraph.chars.size) {
    if form.read(@paragraph.chars[at..end]) is some(numeral) and values.has(numeral.value) {
      found.push((numeral, Cursor { at: end }))
    }
  }

  found
}
