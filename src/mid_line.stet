// What can come next in a sentence that doesn't begin its line, and so has to end with a full stop.
part of matcher

// Returns the stop of an attempt, without the patterns and options that only lead to a heading
// where there can't be one.
pub fn Matcher.without_headings(self, paragraph: Paragraph, take stop: Stop) -> Stop {
  if paragraph.begins_line(stop.start) { return stop }

  var search = @search_again(paragraph, stop)
  if not (copy search).could_offer_heading(stop.at) { return stop }

  var ahead = Scout(@catalog, @source, search.scanner)
  for id in @catalog.sentences {
    if @has_own_full_stop(id) {
      search.record_offers([id])
    } else {
      ahead.record_offers(id, edit search.scanner)
    }
  }

  search.scanner.stop
}

// Returns true if a sentence that could be a heading gets as far as `at`.
fn Search.could_offer_heading(take self, at: Int) -> Bool {
  proved require @is_sound()

  @record_offers(@matcher.catalog.sentences.filter(id => not @matcher.has_own_full_stop(id)))
  @scanner.stop.at >= at and not @scanner.stop.next.is_empty()
}

// Matches these sentences, just to see where they stop.
fn Search.record_offers(edit self, sentences: [PhraseId]) {
  proved require @is_sound()
  claim @is_sound()

  for candidate in @match_phrases(sentences, 0, Cursor { at: @scanner.start }) {
    _ = @scanner.match_end(candidate.cursor)
  }
}

// Most sentences can't be headings, whatever is chosen, and so they need no scout.
fn Matcher.has_own_full_stop(self, sentence: PhraseId) -> Bool {
  @catalog.phrases[sentence].patterns[@source].parts[0].last() is some(:words(words))
    and scout.ends_with_full_stop(words)
}
