// A number matches as a choice with an option for each value would. But the value is read from the
// typed text, so it doesn't matter how many there are.
part of matcher

fn Search.fill_number(edit self, outer: Candidate, slot: Int, id: NumberId) -> List<Candidate> {
  proved require outer.reading.fits(@matcher.catalog)
  proved require @matcher.catalog.phrases[outer.reading.phrase].slots.get(slot)?.kind == :number(id)
  claim identical(self, Search { ..old self, scanner: @scanner })
  claim identical(@scanner, Scanner { ..old @scanner, stop: @scanner.stop })
  claim @matcher.all_fit(result, [outer.reading.phrase])

  form = @matcher.catalog.numbers[id].forms[@matcher.source]
  values = outer.reading.values_for(@matcher.catalog, slot)
    else panic("a pair can be met, and its first value leaves room for the second")

  @scanner.match_number(values, form, outer.cursor).map(((numeral, cursor)) => {
    var filled = Candidate { ..outer, cursor }
    filled.reading.fillers[slot] = :number(id, numeral)
    filled
  })
}

// A wording's own digits may stop inside a typed number, before the search finds that a slot could
// begin there too. Then it takes a second search to see what can come in that number's place.
fn Matcher.outside_numbers(self, paragraph: Paragraph, take stop: Stop) -> Stop {
  if not stop.is_inside_number(paragraph, stop.at) { return stop }

  var search = @search_again(paragraph, stop)
  _ = search.match_sentences()
  search.scanner.stop
}
