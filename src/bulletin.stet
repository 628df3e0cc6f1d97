// Divides a typed bulletin into sentences, and decides what becomes of each.
import unicode
import ./letters { visible, visible_chars }
import ./matcher { Match, Matcher }
import ./stop { Furthest, Next, Stop }
import ./typed { Paragraph }
import ./version { Version }

// If the catalog can divide some text into sentences in several ways, all of it is one Sentence.
// `separator` is the space, line break or blank line that comes before it.
pub data Sentence { line: Int, separator: Text, text: Text, outcome: Outcome }

pub type Outcome =
  | translated(Version)
  | ambiguous(versions: List<Version>, may_have_more: Bool)
  | unmatched(Miss)

pub spec fn Outcome.versions(self) -> [Version] {
  match self {
    :translated(only) => [only]
    :ambiguous(versions, _) => versions
    :unmatched(_) => []
  }
}

// Matching stopped on `line`, between `matched` and `rest`. `has_heading` says that a whole heading
// ends a line there that it didn't begin. `has_numbered_line` says that one of its lines begins
// like "#3", which isn't a note, but may have been meant as one.
pub data Miss {
  line: Int,
  matched: Text,
  rest: Text,
  next: List<Next>,
  has_heading: Bool,
  has_numbered_line: Bool,
}

pub spec fn typed_in(sentences: [Sentence]) -> [Int] {
  sentences.flat_map(sentence => visible(sentence.text))
}

pub proof fn same_texts(a: [Sentence], b: [Sentence]) {
  require a.size == b.size, every at, sentence in b { a[at].text == sentence.text }
  claim typed_in(a) == typed_in(b)
}

pub fn read_sentences(matcher: Matcher, text: Str) -> List<Sentence> {
  // Each visible character that was typed is in one sentence, and they're in order.
  claim typed_in(result) == visible(unicode.nfc_spec(text))

  // Sentences are only set apart by spaces and line breaks.
  claim every sentence in result { sentence.separator is "" | " " | "\n" | "\n\n" }
  claim every sentence in result { matcher.are_faithful(sentence.outcome.versions()) }
  claim every sentence in result {
    matcher.all_spell(sentence.outcome.versions(), visible(sentence.text))
  }

  abbreviations = abbreviations_in(matcher)
  var sentences = List<Sentence>()
  paragraphs = typed.paragraphs(text)
  for index, paragraph in paragraphs {
    invariant typed_in(sentences) == paragraphs[..index].flat_map(done => visible_chars(done.chars))

    spec earlier = typed_in(sentences)
    var start = 0, separator = if sentences.is_empty() { "" } else { "\n\n" }

    // This is kept from one sentence to the next, since a faulty sentence may begin with a whole
    // shorter one, such as a heading. Once it's been reported, it starts afresh.
    var furthest = Furthest(start)
    while start < paragraph.chars.size {
      invariant typed_in(sentences) == earlier + visible_chars(paragraph.chars[..start])

      (end, outcome) = if match_passage(matcher, paragraph, start, edit furthest) is some(found) {
        (found.end, outcome_of(found))
      } else {
        resume = end_of_unmatched(matcher, paragraph, furthest.stop, abbreviations)
        (resume, Outcome.unmatched(miss_at(matcher, paragraph, furthest.stop, start, resume)))
      }

      line = paragraph.line_at(start)
      sentences.push(Sentence { line, separator, text: paragraph.text(start, end), outcome })
      separator = separator_at(paragraph, end)
      proof paragraph.skips_nothing(0, start, end)
      start = paragraph.start_after(end)
      if outcome is :unmatched(_) { furthest = Furthest(start) }
    }
  }

  sentences
}

fn separator_at(paragraph: Paragraph, at: Int) -> Text {
  if paragraph.is_line_break(at) { "\n" } else { " " }
}

fn outcome_of(found: Match) -> Outcome {
  claim result.versions() == found.versions

  // A sentence is only translated if all the versions that were found agree with the translation,
  // and the search left none out.
  claim if result is :translated(chosen) {
    found.versions.has(chosen)
      and not found.may_have_more
      and (every other in found.versions { other.translations == chosen.translations })
  }

  if found.versions is [only] and not found.may_have_more {
    :translated(only)
  } else {
    :ambiguous(found.versions, found.may_have_more)
  }
}

// Follows every way of dividing the text from `start` into sentences, until just one end is left.
// Returns none if no sentence begins there.
fn match_passage(
  matcher: Matcher,
  paragraph: Paragraph,
  start: Int,
  edit furthest: Furthest,
) -> Match? {
  claim if result is some(found) { matcher.are_faithful(found.versions) }
  claim if result is some(found) { matcher.covers(found, paragraph, start) }

  var open = find(matcher, paragraph, start, start, edit furthest)
  loop {
    invariant every found in open { matcher.are_faithful(found.versions) }
    invariant every found in open { matcher.covers(found, paragraph, start) }

    shortest = open.remove(try open.find_min_by(found => found.end)).limited_to(matcher.limit)
    if open.is_empty() { return shortest }

    separator = separator_at(paragraph, shortest.end)
    for next in find(
      matcher,
      paragraph,
      start,
      paragraph.start_after(shortest.end),
      edit furthest,
    ) {
      longer = shortest.followed_by(separator, next)
      prove matcher.are_faithful(longer.versions) by {
        matcher.joining_is_faithful(shortest, separator, next, longer)
      }

      proof matcher.joining_spells(shortest, separator, next, longer, paragraph, start)
      add_match(edit open, longer)
    }
  }
}

// Merges `added` with any match that ends at the same place.
fn add_match(edit open: List<Match>, take added: Match) {
  // No translation is lost, and nor is the warning that there may be more.
  claim every given in old open + [old added] {
    any found in open {
      found.end == given.end
        and (found.may_have_more or not given.may_have_more)
        and (every each_one in given.versions { version.has_alike(found.versions, each_one) })
    }
  }

  claim every found in open {
    any given in old open + [old added] { given.end == found.end }
  }

  claim every found in open {
    every each_one in found.versions {
      any given in old open + [old added] {
        given.end == found.end and given.versions.has(each_one)
      }
    }
  }

  if open.find_where(found => found.end == added.end) is some(at) {
    edit same = open[at]
    same.versions = version.distinct(same.versions + added.versions)
    same.may_have_more = same.may_have_more or added.may_have_more
  } else {
    open.push(added)
  }
}

fn find(
  matcher: Matcher,
  paragraph: Paragraph,
  passage_start: Int,
  start: Int,
  edit furthest: Furthest,
) -> List<Match> {
  attempt = matcher.find(paragraph, start)

  // A stop inside a sentence that matched is never reported, so it isn't worth working out.
  if attempt.matches.all(found => found.end <= max(attempt.stop.at, attempt.stop.heading_end)) {
    furthest.merge(matcher.without_headings(paragraph, attempt.stop), passage_start)
  }

  attempt.matches
}

fn miss_at(matcher: Matcher, paragraph: Paragraph, stop: Stop, start: Int, end: Int) -> Miss {
  at = min(stop.at, end)  // A sentence that's cut short stops beyond the space that ends it.
  Miss {
    line: paragraph.line_at(if at == end { end - 1 } else { at }),
    matched: paragraph.text(stop.start, at),
    rest: paragraph.text(at, end),
    next: stop.next.keys(),
    has_heading: stop.heading_end > start and not is_wrapped(matcher, paragraph, stop),
    has_numbered_line: paragraph.has_numbered_line(start, end),
  }
}

// A heading's words were only the start of a wrapped sentence if matching went on into the next
// line, and no other sentence begins there.
fn is_wrapped(matcher: Matcher, paragraph: Paragraph, stop: Stop) -> Bool {
  next_line = paragraph.start_after(stop.heading_end)
  stop.at > next_line and matcher.find(paragraph, next_line).matches.is_empty()
}

// Guesses where an unmatched sentence ends, so that the ones after it can be checked too.
fn end_of_unmatched(
  matcher: Matcher,
  paragraph: Paragraph,
  stop: Stop,
  abbreviations: Set<Text>,
) -> Int {
  if stop.at < stop.heading_end { return stop.heading_end }

  earliest = if paragraph.is_space(stop.at - 1) { stop.at - 1 } else { stop.at }
  for at in max(stop.start, earliest)..paragraph.chars.size {
    if not paragraph.can_end_sentence(at) { continue }

    if at >= stop.at and looks_final(paragraph, at, abbreviations) { return at }

    attempt = matcher.find(paragraph, paragraph.start_after(at))
    if not attempt.matches.is_empty() or attempt.stop.heading_end > at { return at }
  }

  paragraph.chars.size
}

fn looks_final(paragraph: Paragraph, at: Int, abbreviations: Set<Text>) -> Bool {
  if not paragraph.is_space(at) or not paragraph.follows_full_stop(at) { return false }

  word_start = paragraph.chars[..at].find_last_where(c => c == ' ') else 0
  word = word_key(paragraph.text(word_start, at))
  not word.ends_with(":") and not abbreviations.has(word)
}

// An opening bracket isn't part of the word, since there may have been a space after it.
fn word_key(word: Str) -> Text { letters.key(word.cut_last('(').1 else word) }

// Returns the keys of the words that end with a dot but don't end their pattern, such as "St.".
fn abbreviations_in(matcher: Matcher) -> Set<Text> {
  var found = Set<Text>()
  for phrase in matcher.catalog.phrases {
    for pieces in phrase.patterns[matcher.source].parts {
      for index, piece in pieces {
        :words(text) = piece else continue
        var words = text.words().list()
        if index == pieces.size - 1 { _ = words.pop() }
        found.extend(words.filter(word => word.ends_with(".")).map(word => word_key(word)))
      }
    }
  }

  found
}
