// A number matches as a choice with an option for each value would. But the value is read from the
// typed text, so it doesn't matter how many there are.
part of matcher

fn Search.fill_number(edit self, outer: Candidate, slot: Int, id: NumberId) -> List<Candidate> {
  proved require outer.reading.fits(@matcher.catalog)
  proved require @matcher.catalog.phrases[outer.reading.phrase].slots.get(slot)?.kind == :number(id)
  claim identical(self, Search { ..old self, stop: @stop, faults: @faults })
  claim @matcher.all_fit(result, [outer.reading.phrase])

  form = @matcher.catalog.numbers[id].forms[@matcher.source]
  values = outer.reading.values_for(@matcher.catalog, slot)
    else panic("a pair can be met, and its first value leaves room for the second")

  var candidates = @match_number(values, form, outer.cursor).map(((numeral, cursor)) => {
    var filled = Candidate { ..outer, cursor }
    filled.reading.fillers[slot] = :number(id, numeral)
    filled
  })

  // The number is offered even if a value matched, so a scout always follows that offer too.
  if @is_scout { candidates.push(@pass_fault(outer, :number(values, form))) }
  candidates
}

// Returns each value that the text at `cursor` begins with, and the cursor after it. There can be
// several, since a pattern may go on with a digit or a mark.
fn Search.match_number(
  edit self,
  values: Values,
  form: Form,
  cursor: Cursor,
) -> List<(Numeral, Cursor)> {
  if cursor.past_fault is not none { return [] }

  wants_space = cursor.has_gap and @can_have_space(cursor.at)
  lacks_space = wants_space and not @paragraph.is_space(cursor.at)
  at = if wants_space { @paragraph.start_after(cursor.at) } else { cursor.at }
  if not @cuts_number(cursor, at) {
    @stop.offer_number(@paragraph, at, lacks_space, values, form)
  }

  if lacks_space { return [] }

  @stop.add_number_start(@paragraph, at, form.spacing())
  var found = List<(Numeral, Cursor)>()
  for end in at + 1..=min(at + number.max_chars, @paragraph.chars.size) {
    numeral = form.read(@paragraph.chars[at..end]) else continue
    if not values.has(numeral.value) { continue }

    is_cut = @paragraph.is_inside_number(at + 1, end, form.spacing())
    found.push(
      (numeral, Cursor { at: end, cut_number: if is_cut { form.spacing() } else { none } })
    )
  }

  found
}

// Returns true if `at` is still inside the typed number that was cut at `cursor`. A fault there is
// that whole number's, and its slot has already been offered.
fn Search.cuts_number(self, cursor: Cursor, at: Int) -> Bool {
  cursor.cut_number is some(spacing) and @paragraph.is_inside_number(cursor.at, at, spacing)
}

// A wording's own digits may stop inside a typed number, before the search finds that a slot could
// begin there too. Then it takes a second search to see what can come in that number's place.
fn Matcher.outside_numbers(self, paragraph: Paragraph, take stop: Stop) -> Stop {
  if not stop.is_inside_number(paragraph, stop.at) { return stop }

  var search = @search_again(paragraph, stop)
  _ = search.match_sentences()
  search.stop
}
