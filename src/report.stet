// What the forecaster is told about the sentences that hold back the editions, and, on request,
// about the choices that make up the others.
import ./bulletin { Miss, Sentence }
import ./letters
import ./matcher { Matcher }
import ./notes { Stripped }
import ./picks { Picks }
import ./reading { Reading }
import ./spaces
import ./stop { Next }
import ./version { Version }

// `stripped` and `file_name` are the bulletin's.
pub data Reporter {
  matcher: read Matcher,
  picks: read Picks,
  stripped: read Stripped,
  file_name: Text,
  explains: Bool,
}

// Returns the lines about one sentence, if there's anything to say.
pub fn Reporter.describe(self, position: Int, sentence: Sentence) -> List<Text> {
  match sentence.outcome {
    :translated(_) if not @explains => []
    :translated(version) =>
      ["{@place(sentence.line)}: {sentence.text}"] + @describe_choices(version, "  ")
    :ambiguous(versions, may_have_more) =>
      @describe_versions(position, sentence, versions, may_have_more)
    :unmatched(miss) => @describe_miss(miss)
  }
}

pub fn summary(sentences: [Sentence]) -> Text {
  unmatched = sentences.count(sentence => sentence.outcome is :unmatched(_))
  ambiguous = sentences.count(sentence => sentence.outcome is :ambiguous(_, _))
  "no edition was written: {unmatched} unmatched, {ambiguous} ambiguous"
}

// A sentence's `line` doesn't count the notes before it, but the forecaster's editor does.
fn Reporter.place(self, line: Int) -> Text { "{@file_name}:{@stripped.typed_line(line)}" }

fn Reporter.describe_miss(self, miss: Miss) -> List<Text> {
  var lines: List<Text> = [
    "{@place(miss.line)}: unmatched sentence",
    "  matched:    {if miss.matched.is_empty() { "(nothing)" } else { miss.matched }}",
    "  stopped at: {if miss.rest.is_empty() { "(the end)" } else { miss.rest }}",
    "  could come next:",
  ]

  if miss.next.is_empty() { lines.push("    (nothing on this line)") }

  typed_key = letters.key(miss.rest)
  offers = Set.of(miss.next.map(as_offered)).keys()
  likeliest_first = offers.sorted_by(next => -likeness(next, typed_key))
  for next in likeliest_first.first_items(@matcher.limit) { lines.push("    {label(next)}") }
  if offers.size > @matcher.limit {
    lines.push("    (and {offers.size - @matcher.limit} more, which a higher --limit shows)")
  }

  if miss.has_heading { lines.push("  a heading needs a line of its own") }
  if miss.has_numbered_line { lines.push("  a note needs a space before the digit") }

  lines
}

fn as_offered(next: Next) -> Next {
  if next is :words(words) { :words(without_direction_marks(words)) } else { next }
}

// Matching ignores these, but standard error would spell them out, as it does control characters.
fn without_direction_marks(text: Str) -> Text {
  Text.from_chars(text.chars.filter(c => not is_direction_mark(c)))
}

fn is_direction_mark(c: Char) -> Bool {
  c is '\u{61c}' | '\u{200e}' | '\u{200f}' | '\u{202a}'..='\u{202e}' | '\u{2066}'..='\u{2069}'
}

const number_bytes = ascii_set("0123456789-.,' ")

// Returns how many bytes of what was typed this agrees with. A number agrees with any other.
fn likeness(next: Next, typed_key: Str) -> Int {
  match next {
    :words(words) => letters.key(words).common_prefix(typed_key).size
    :number(offer) => {
      before = letters.key(offer.before)
      rest = typed_key.strip_prefix(before) else return before.common_prefix(typed_key).size
      begins_number = rest.trim_prefix("-").get(0) is some('0'..='9')
      before.size + (if begins_number { rest.skip(0, number_bytes) } else { 0 })
    }
    :space | :no_space => typed_key.size
    :new_line => 0
  }
}

fn label(next: Next) -> Text {
  match next {
    :words(words) => words
    :number(offer) =>
      "{offer.before}(a number from {offer.from} to {offer.to} in steps of {offer.step})"
    :space => "(a space)"
    :no_space => "(no space here)"
    :new_line => "(a new line)"
  }
}

fn Reporter.describe_versions(
  self,
  position: Int,
  sentence: Sentence,
  versions: [Version],
  may_have_more: Bool,
) -> List<Text> {
  var lines: List<Text> = ["{@place(sentence.line)}: ambiguous sentence", "  {sentence.text}"]
  for index, version in versions {
    lines.push("  reading {index + 1}, chosen by --pick {@picks.code(position, version)}")
    for target, language in @matcher.targets() {
      translation = version.translations[target]
      if versions.all(other => other.translations[target] == translation) { continue }

      shown = without_direction_marks(translation).replace("\n", "\n      ")
      lines.push("    {@matcher.catalog.languages[language]}: {shown}")
    }

    if @explains { lines.append(@describe_choices(version, "    ")) }
  }

  if may_have_more {
    lines.push("  (there may be more readings, which a higher --limit shows)")
  }

  lines
}

fn Reporter.describe_choices(self, version: Version, indent: Str) -> List<Text> {
  var lines = List<Text>()
  for sentence in version.readings {
    phrase = @matcher.catalog.phrases[sentence.phrase]
    lines.push("{indent}sentence {phrase.name} (catalog line {phrase.line})")
    @add_fillers(edit lines, sentence, "{indent}  ")
  }

  lines
}

fn Reporter.add_fillers(self, edit lines: List<Text>, outer: Reading, indent: Str) {
  catalog = @matcher.catalog
  for index, slot in catalog.phrases[outer.phrase].slots {
    filler = outer.fillers[index] else panic("a matched sentence has every slot filled")
    match filler {
      :option(inner) => {
        option = catalog.phrases[inner.phrase]
        parts = List.filled_by(option.patterns[@matcher.source].parts.size, part => {
          words = spaces.join(inner.expand(catalog, @matcher.source, part))
          if words.is_empty() { "\{}" } else { words }
        })

        lines.push("{indent}{slot.name}: {parts.join(" | ")} (line {option.line})")
        @add_fillers(edit lines, inner.value, "{indent}  ")
      }
      :number(id, numeral) => {
        value = catalog.numbers[id].forms[@matcher.source].write(numeral.value)
        lines.push("{indent}{slot.name}: {value} (line {catalog.numbers[id].line})")
      }
    }
  }
}
