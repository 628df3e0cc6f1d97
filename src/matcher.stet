// Finds the readings of the sentence that starts at some position in a paragraph.
//
// A pattern is matched piece by piece, and all the candidates advance together. When a later part
// of a split option comes up, it's matched against the option that the candidate has already
// chosen.
import ./catalog { Catalog, ChoiceId, Language, PhraseId }
import ./letters
import ./reading { Reading }
import ./typed { Paragraph }

pub data Matcher { catalog: read Catalog, source: Language }

// A sentence that ends at `end`.
pub data Match { end: Int, readings: List<Reading> }

// `has_gap` says that the pattern wants a space before its next word.
data Cursor { at: Int, has_gap: Bool = false }
data Candidate { reading: Reading, cursor: Cursor }

type Search {
  matcher: read Matcher,
  paragraph: read Paragraph,
  start: Int,
  known: Map<(ChoiceId, Int, Cursor), List<Candidate>> = Map(),  // by choice, part and position
}

// Returns a Match for each position where a sentence from `start` can end.
pub fn Matcher.find(self, paragraph: Paragraph, start: Int) -> List<Match> {
  var search = Search { matcher: self, paragraph, start }
  var matches = List<Match>()
  for end, candidates in search.match_sentences().group_by(candidate => candidate.cursor.at) {
    readings = candidates.map(candidate => candidate.reading)
    for found in readings { @check_spelling(found, paragraph.text(start, end)) }
    matches.push(Match { end, readings })
  }

  matches
}

// A bug in the search must never lead to the translation of something that wasn't typed.
fn Matcher.check_spelling(self, found: Reading, typed_text: Str) {
  spelled = reading.join(found.expand(@catalog, @source, 0))
  if letters.key(spelled) != letters.key(typed_text) { panic("a reading spells what was typed") }
}

fn Search.match_sentences(edit self) -> List<Candidate> {
  var found = @match_phrases(@matcher.catalog.sentences, 0, Cursor { at: @start })
  found.retain(candidate => @paragraph.can_end_sentence(candidate.cursor.at))
  found
}

fn Search.match_choice(edit self, choice: ChoiceId, part: Int, cursor: Cursor) -> List<Candidate> {
  if @known.get((choice, part, cursor)) is some(candidates) { return candidates }

  candidates = @match_phrases(@matcher.catalog.choices[choice].options, part, cursor)
  @known[(choice, part, cursor)] = candidates
  candidates
}

fn Search.match_phrases(edit self, ids: [PhraseId], part: Int, cursor: Cursor) -> List<Candidate> {
  var candidates = List<Candidate>()
  for id in ids {
    phrase = @matcher.catalog.phrases[id]
    begun = Reading {
      phrase: id,
      fillers: List.filled(phrase.slots.size, none),
      parts_left: phrase.patterns[@matcher.source].parts.size,
    }

    candidates.append(@match_part(begun, part, cursor))
  }

  candidates
}

fn Search.match_part(edit self, take begun: Reading, part: Int, cursor: Cursor) -> List<Candidate> {
  pieces = @matcher.catalog.phrases[begun.phrase].patterns[@matcher.source].parts[part]
  var candidates: List<Candidate> = [Candidate { reading: begun, cursor }]
  for piece in pieces {
    if candidates.is_empty() { break }

    var advanced = List<Candidate>()
    for candidate in take candidates {
      match piece {
        :gap => {
          advanced.push(Candidate {
            ..candidate,
            cursor: Cursor { at: candidate.cursor.at, has_gap: true },
          })
        }
        :words(words) => if @match_words(words, candidate.cursor) is some(after) {
          advanced.push(Candidate { ..candidate, cursor: after })
        }
        :slot(slot, inner_part) => advanced.append(@fill_slot(candidate, slot, inner_part))
      }
    }

    candidates = advanced
  }

  for edit candidate in candidates { candidate.reading.parts_left -= 1 }
  candidates
}

fn Search.fill_slot(edit self, outer: Candidate, slot: Int, part: Int) -> List<Candidate> {
  fillers = if outer.reading.fillers[slot] is some(begun) {
    @match_part(begun.value, part, outer.cursor)
  } else {
    choice = @matcher.catalog.phrases[outer.reading.phrase].slots[slot].choice
    @match_choice(choice, part, outer.cursor)
  }

  fillers.map(filler => {
    var filled = Candidate { ..outer, cursor: filler.cursor }
    filled.reading.fillers[slot] = Frozen.of(filler.reading)
    filled
  })
}

fn Search.match_words(self, words: Str, cursor: Cursor) -> Cursor? {
  var at = cursor.at, has_gap = cursor.has_gap
  for c in words.chars {
    if letters.is_invisible(c) { continue }
    if c.is_space() {
      has_gap = true
      continue
    }

    if has_gap and at > @start and not letters.is_closing(c) {
      if not @paragraph.is_space(at) { return none }
      at += 1
    }

    if @paragraph.chars.get(at).map(letters.folded) != letters.folded(c) { return none }
    at += 1
    has_gap = false
  }

  Cursor { at, has_gap }
}
