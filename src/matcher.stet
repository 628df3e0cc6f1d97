// Finds the readings of the sentence that starts at some position in a paragraph.
//
// A pattern is matched piece by piece, and all the candidates advance together. A split choice is
// only made at its last part, among the options that fit the text that its other parts took. So
// options that begin alike don't multiply the candidates.
//
// Each slot can double the number of readings, so the search merges candidates that translate
// alike, and keeps only a few of those that differ. It never loses a match that way, and it looks
// again with more room if what it left out could hide an ambiguity.
part mid_line, number_slots, proofs/search

import ./catalog { Catalog, ChoiceId, Language, NumberId, PhraseId }
import ./letters { without_spaces }
import ./number { Value }
import ./reading { Reading }
import ./scanner { Cursor, Scanner }
import ./scout { Scout }
import ./spaces
import ./stop { Stop }
import ./typed { Paragraph }
import ./version { Version }

// It takes two readings to show that a sentence is ambiguous.
pub type Limit = Int where it >= 2

// `limit` is how many different readings of a sentence are worth finding.
pub data Matcher { catalog: read Catalog, source: Language, limit: Limit }

// A sentence that ends at `end`. No two of its versions translate alike. `may_have_more` is only
// true if there are already several.
pub data Match { end: Int, versions: List<Version>, may_have_more: Bool }

pub fn Match.limited_to(take self, limit: Limit) -> Match {
  // An ambiguous sentence stays ambiguous.
  claim (result.versions.size > 1) == ((old @versions).size > 1)
  claim result.may_have_more == (old @may_have_more or result.versions.size < (old @versions).size)
  claim result.end == old @end and (every kept in result.versions { (old @versions).has(kept) })

  if @versions.size > limit {
    @versions.truncate(limit)
    @may_have_more = true
  }

  self
}

// Each version is one of the first match's, followed by one of the second's.
pub spec fn Match.joins(self, first: Match, separator: Str, second: Match) -> Bool {
  @end == second.end
    and (every both in @versions {
      any a in first.versions {
        any b in second.versions { both.joins(a, separator, b) }
      }
    })
}

// Pairs each version of this sentence with each version of the next.
pub fn Match.followed_by(self, separator: Str, next: Match) -> Match {
  claim result.joins(self, separator, next)

  // An ambiguity on either side isn't lost.
  claim result.may_have_more == (@may_have_more or next.may_have_more)
  claim every first in @versions {
    every second in next.versions {
      version.has_alike(result.versions, first.followed_by(separator, second))
    }
  }

  joined = @versions.flat_map(first => {
    next.versions.map(second => first.followed_by(separator, second))
  })

  Match {
    end: next.end,
    versions: version.distinct(joined),
    may_have_more: @may_have_more or next.may_have_more,
  }
}

// `matches` has one for each position where the sentence can end. `stop` is where the patterns that
// didn't match got furthest, and has to go through `without_headings` before it's shown.
pub data Attempt { matches: List<Match>, stop: Stop }

// The text that one part of a split choice took.
data Span { slot: Int, part: Int, from: Cursor, to: Cursor }

// `has_rivals` says that it stands in for candidates that were left out, and may translate
// otherwise.
data Candidate {
  reading: Reading,
  cursor: Cursor,
  parts_left: Int,         // of its own phrase
  spans: List<Span> = [],  // of the slots that have parts still to come
  has_rivals: Bool = false,
}

type Search {
  matcher: read Matcher,
  scanner: Scanner,
  room: Int,  // for candidates that will match the same text from here on
  known: Map<(ChoiceId, List<Span>, Int, Cursor), List<Candidate>> = Map(),  // from match_choice
}

// The targets are the catalog's languages in order, without the source.
pub spec fn Matcher.language_of(self, target: Int) -> Int {
  if target < @source { target } else { target + 1 }
}

// Returns every language but the source.
pub fn Matcher.targets(self) -> List<Language> {
  require 0 <= @source < @catalog.languages.size
  claim result.size == @catalog.languages.size - 1
  claim every target, language in result { language == @language_of(target) }

  List.filled_by(@catalog.languages.size - 1, target => {
    if target < @source { target } else { target + 1 }
  })
}

// The version's readings are sentences of the catalog, and each of its translations is made from
// them, in that target's language.
pub spec fn Matcher.is_faithful(self, found: Version) -> Bool {
  (every sentence in found.readings {
    @catalog.sentences.has(sentence.phrase) and sentence.fits(@catalog)
  })
    and found.translations.size == @catalog.languages.size - 1
    and (every target, text in found.translations {
      version.is_translation(text, found.readings, @catalog, @language_of(target))
    })
}

pub spec fn Matcher.are_faithful(self, versions: [Version]) -> Bool {
  every each_one in versions { @is_faithful(each_one) }
}

// In the source language, each version's readings spell all of `shown`, and nothing more.
pub spec fn Matcher.all_spell(self, versions: [Version], shown: [Int]) -> Bool {
  every each_one in versions {
    each_one.readings.flat_map(found => found.spelling(@catalog, @source))
      == letters.spelling(shown)
  }
}

// Each version of the match spells the paragraph from `start` to the match's end.
pub spec fn Matcher.covers(self, found: Match, paragraph: Paragraph, start: Int) -> Bool {
  0 <= start <= found.end <= paragraph.chars.size
    and @all_spell(found.versions, letters.visible_chars(paragraph.chars[start..found.end]))
}

pub fn Matcher.find(self, paragraph: Paragraph, start: Int) -> Attempt {
  claim every found in result.matches { found.versions.size > 1 or not found.may_have_more }
  claim every found in result.matches { @are_faithful(found.versions) }
  claim every found in result.matches { @covers(found, paragraph, start) }

  // Text that shares a line with another sentence is never taken for a heading.
  claim every found in result.matches {
    paragraph.follows_full_stop(found.end) or paragraph.has_own_lines(start, found.end)
  }

  var room: Int = @limit
  loop {
    var search = Search {
      matcher: self,
      scanner: Scanner { paragraph, start, stop: Stop { start, at: start } },
      room,
    }

    var matches = List<Match>()
    for end, candidates in search.match_sentences().group_by(candidate => candidate.cursor.at) {
      typed_text = paragraph.text(start, end)
      for candidate in candidates { @check_spelling(candidate.reading, typed_text) }

      spec shown = letters.visible_chars(paragraph.chars[start..end])
      prove every candidate in candidates {
        candidate.reading.spelling(@catalog, @source) == letters.spelling(shown)
      }

      found = @match_of(end, candidates)
      matches.push(found)
    }

    if matches.all(each_one => each_one.versions.size > 1 or not each_one.may_have_more) {
      return Attempt { matches, stop: @outside_numbers(paragraph, search.scanner.stop) }
    }

    room *= 2
  }
}

// Begins another search of the sentence that got as far as `stop`.
fn Matcher.search_again(self, paragraph: Paragraph, stop: Stop) -> Search {
  restarted = Scanner { paragraph, start: stop.start, stop: stop.restarted() }
  Search { matcher: self, scanner: restarted, room: @limit }
}

fn Matcher.match_of(self, end: Int, candidates: [Candidate]) -> Match {
  proved require @all_fit(candidates, @catalog.sentences)
  claim @are_faithful(result.versions)
  claim result.end == end
  claim result.may_have_more == (any candidate in candidates { candidate.has_rivals })

  // No reading's translation is lost.
  claim every candidate in candidates {
    any kept in result.versions {
      every target, text in kept.translations {
        text == candidate.reading.translate(@catalog, @language_of(target))
      }
    }
  }

  claim every each_one in result.versions {
    any candidate in candidates { each_one.readings == [candidate.reading] }
  }

  versions = candidates.map(candidate => Version {
    readings: [candidate.reading],
    translations: @targets().map(language => candidate.reading.translate(@catalog, language)),
  })

  may_have_more = candidates.any(candidate => candidate.has_rivals)
  Match { end, versions: version.distinct(versions), may_have_more }
}

// A bug in the search must never lead to the translation of something that wasn't typed.
fn Matcher.check_spelling(self, found: Reading, typed_text: Str) {
  claim found.spelling(@catalog, @source) == letters.spelling(letters.visible(typed_text))

  spelled = spaces.join(found.expand(@catalog, @source, 0, :typed))
  if letters.key(spelled) != letters.key(typed_text) { panic("a reading spells what was typed") }
}

fn Search.match_sentences(edit self) -> List<Candidate> {
  proved require @is_sound()
  claim (old @matcher).all_fit(result, (old @matcher).catalog.sentences)
  claim every candidate in result {
    (old @scanner.paragraph).follows_full_stop(candidate.cursor.at)
      or (old @scanner.paragraph).has_own_lines(old @scanner.start, candidate.cursor.at)
  }

  var ended = List<Candidate>()
  for candidate in @match_phrases(@matcher.catalog.sentences, 0, Cursor { at: @scanner.start }) {
    if @scanner.match_end(candidate.cursor) { ended.push(candidate) }
  }

  ended
}

// Matches one part of each option whose other parts so far took the `earlier` spans.
fn Search.match_choice(
  edit self,
  choice: ChoiceId,
  earlier: [Span],
  part: Int,
  cursor: Cursor,
) -> List<Candidate> {
  proved require @is_sound()
  claim @is_sound() and identical(@matcher, old @matcher)
  claim @matcher.catalog.choices.get(Int(choice)) is some(own)
    and @matcher.all_fit(result, own.options)

  key = (choice, copy earlier, part, cursor)
  if @known.get(key) is some(candidates) { return candidates }

  var found = List<Candidate>()
  if earlier.last() is some(last) {
    for begun in @match_choice(choice, earlier[..earlier.size - 1], last.part, last.from) {
      if begun.cursor == last.to {
        found.append(@match_part(Candidate { ..begun, cursor }, part))
      }
    }
  } else {
    found = @match_phrases(@matcher.catalog.choices[choice].options, part, cursor)
  }

  candidates = @thinned(found)
  @known[key] = candidates
  candidates
}

fn Search.match_phrases(edit self, ids: [PhraseId], part: Int, cursor: Cursor) -> List<Candidate> {
  proved require @is_sound()
  claim @is_sound() and identical(@matcher, old @matcher)
  claim @matcher.all_fit(result, ids)

  var candidates = List<Candidate>()
  for id in ids {
    phrase = @matcher.catalog.phrases[id]
    begun = Candidate {
      reading: Reading(@matcher.catalog, id),
      cursor,
      parts_left: phrase.patterns[@matcher.source].parts.size,
    }

    candidates.append(@match_part(begun, part))
  }

  candidates
}

fn Search.match_part(edit self, take begun: Candidate, part: Int) -> List<Candidate> {
  proved require begun.reading.fits(@matcher.catalog)
  proved require @is_sound()
  claim @is_sound() and identical(@matcher, old @matcher)
  claim @matcher.all_fit(result, [(old begun).reading.phrase])

  pieces = @matcher.catalog.phrases[begun.reading.phrase].patterns[@matcher.source].parts[part]
  var candidates: List<Candidate> = [begun]
  for piece in pieces {
    if candidates.is_empty() { break }

    match piece {
      :gap(_) => for edit candidate in candidates { candidate.cursor.has_gap = true }
      :words(words) => {
        var advanced = List<Candidate>()
        for candidate in take candidates {
          if @scanner.match_words(words, candidate.cursor) is some(after) {
            advanced.push(Candidate { ..candidate, cursor: after })
          }
        }

        candidates = advanced
      }
      :slot(slot, inner_part) => {
        var advanced = List<Candidate>()
        for candidate in take candidates {
          advanced.append(@fill_slot(candidate, slot, inner_part))
        }

        candidates = @thinned(advanced)
      }
    }
  }

  for edit candidate in candidates { candidate.parts_left -= 1 }
  candidates
}

fn Search.fill_slot(edit self, outer: Candidate, slot: Int, part: Int) -> List<Candidate> {
  proved require outer.reading.fits(@matcher.catalog)
  proved require @is_sound()
  claim @is_sound() and identical(@matcher, old @matcher)
  claim @matcher.all_fit(result, [outer.reading.phrase])

  choice = match @matcher.catalog.phrases[outer.reading.phrase].slots[slot].kind {
    :choice(id) => id
    :number(id) => return @fill_number(outer, slot, id)
  }

  fillers = @match_choice(choice, outer.spans.filter(span => span.slot == slot), part, outer.cursor)
  if fillers.any(filler => filler.parts_left > 0) {
    ends = Set.of(fillers.map(filler => filler.cursor))
    return ends.keys().map(to => {
      span = Span { slot, part, from: outer.cursor, to }
      Candidate { ..outer, cursor: to, spans: outer.spans + [span] }
    })
  }

  fillers.map(filler => {
    var filled = Candidate { ..outer, cursor: filler.cursor }
    filled.spans.retain(span => span.slot != slot)
    if filler.has_rivals { filled.has_rivals = true }
    filled.reading.fillers[slot] = :option(Frozen.of(filler.reading))
    filled
  })
}

// Candidates with the same prospects will match the same text from here on, with the same options.
fn Candidate.prospects(self, catalog: Catalog) -> (Cursor, PhraseId?, List<Span>, Value?) {
  unfinished: PhraseId? = if @parts_left > 0 { @reading.phrase } else { none }
  (@cursor, unfinished, @spans, @reading.unpaired_value(catalog))
}

// Among candidates with the same prospects, any one can stand in for the rest.
fn Search.thinned(self, take candidates: List<Candidate>) -> List<Candidate> {
  claim every kept in result {
    any given in old candidates { kept.reading == given.reading }
  }

  if candidates.size < 2 { return candidates }

  var kept = List<Candidate>()
  for _, group in candidates.group_by(each_one => each_one.prospects(@matcher.catalog)) {
    first = kept.size
    var seen = Set<List<Text>>()
    for candidate in group {
      is_new = group.size == 1 or seen.add(@matcher.sketches(candidate.reading))
      is_kept = is_new and seen.size <= @room
      if is_kept { kept.push(candidate) }
      if candidate.has_rivals or (is_new and not is_kept) { kept[first].has_rivals = true }
    }
  }

  kept
}

fn Matcher.sketches(self, begun: Reading) -> List<Text> {
  @targets().flat_map(language => begun.sketch(@catalog, language))
}
