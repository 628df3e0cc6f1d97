// The search's invariants, and lemmas about joining two matches.
part of matcher

// Each candidate is one of these phrases, with its slots filled from their own choices.
spec fn Matcher.all_fit(self, candidates: [Candidate], ids: [PhraseId]) -> Bool {
  every candidate in candidates {
    ids.has(candidate.reading.phrase) and candidate.reading.fits(@catalog)
  }
}

// What's remembered for a choice is made of that choice's options.
spec fn Search.is_sound(self) -> Bool {
  every key, candidates in @known {
    @matcher.catalog.choices.get(Int(key.0)) is some(choice)
      and @matcher.all_fit(candidates, choice.options)
  }
}

pub proof fn Matcher.joining_spells(
  self,
  first: Match,
  separator: Str,
  second: Match,
  both: Match,
  paragraph: Paragraph,
  start: Int,
) {
  require @covers(first, paragraph, start),
    @covers(second, paragraph, paragraph.start_after(first.end))
  require both.joins(first, separator, second)
  claim @covers(both, paragraph, start)

  middle = paragraph.start_after(first.end)
  a = letters.visible_chars(paragraph.chars[start..first.end])
  b = letters.visible_chars(paragraph.chars[middle..second.end])
  prove letters.visible_chars(paragraph.chars[start..second.end]) == a + b
  prove letters.spelling(a + b) == letters.spelling(a) + letters.spelling(b)
}

pub proof fn Matcher.joining_is_faithful(
  self,
  first: Match,
  separator: Str,
  second: Match,
  both: Match,
) {
  require @are_faithful(first.versions), @are_faithful(second.versions)
  require without_spaces(separator.bytes).size == 0
  require both.joins(first, separator, second)
  claim @are_faithful(both.versions)
}
