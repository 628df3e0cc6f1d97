// Makes up a small catalog, and writes out all that it can say by plain substitution. It uses so
// few words that many of its sentences are ambiguous. It calls none of the program's code.
import random

pub const languages: List<Text> = ["x", "y", "z"]

// Some text for each part, in each language.
type Wordings = List<List<Text>>

data Choice { part_counts: List<Int>, expansions: List<Wordings> }

// Each row is one reading, in each language.
pub data Model { catalog_text: Text, rows: List<List<Text>> }

// In `words`, "_" stands for a space that the translator put before closing punctuation.
pub data Style { words: List<Text>, max_parts: Int, endings: List<Text> }

pub const plain = Style { words: ["a", "a", "b", ","], max_parts: 2, endings: ["."] }

// A sentence with no ending is a heading.
pub const realistic = Style {
  words: [
    "a",
    "A",
    "e",
    "é",
    "É",
    "l'",
    "l’",
    "St.",
    "1,5",
    "-",
    "(",
    "(",
    ")",
    "_)",
    ",",
    "_:",
    "\u{a0}!",
    "«\u{a0}a.\u{a0}»",
  ],
  max_parts: 3,
  endings: [".", ".", "\u{a0}!", "", ""],
}

// Brackets and the spaces around them meet slots and empty options in every way.
pub const bracketed = Style {
  words: ["a", "(", "(", "(", ")", "_)", "_:", "\u{a0}!"],
  max_parts: 2,
  endings: [".", ""],
}

pub fn made_up(edit rng: random.Rng, style: Style) -> Model {
  var text = "languages: {languages.join(" ")}\n", choices = List<Choice>()
  for number in 0..4 {
    text.add("choice c{number}\n")
    var choice = Choice {
      part_counts: List.filled_by(3, _ => 1 + rng.below(style.max_parts)),
      expansions: [],
    }

    for _ in 0..=rng.below(3) {
      text.add("- ")
      choice.expansions.append(
        add_phrase(edit text, edit rng, style, choices, choice.part_counts, false)
      )
    }

    choices.push(choice)
  }

  var rows = List<List<Text>>()
  for number in 0..2 {
    text.add("sentence s{number}\n")
    for wordings in add_phrase(edit text, edit rng, style, choices, [1, 1, 1], true) {
      rows.push(wordings.map(parts => tidied(parts[0])))
    }
  }

  Model { catalog_text: text, rows }
}

// Adds a phrase to the catalog's text, and returns all that it can expand to.
fn add_phrase(
  edit text: Text,
  edit rng: random.Rng,
  style: Style,
  choices: [Choice],
  part_counts: [Int],
  is_sentence: Bool,
) -> List<Wordings> {
  var slots = List<(Text, Choice)>(), count = 1
  for label in 0..min(choices.size, if is_sentence { 3 } else { rng.below(3) }) {
    number = rng.below(choices.size)
    count *= choices[number].expansions.size
    if count > (if is_sentence { 200 } else { 12 }) { break }
    slots.push(("c{number}#{label}", choices[number]))
  }

  var patterns = Wordings()
  for language, name in languages {
    var items = slots.flat_map(((slot, choice)) => {
      List.filled_by(choice.part_counts[language], part => "\{{slot}.{part + 1}}")
    })

    for _ in 0..rng.below(3) { items.push(one_of(edit rng, style.words)) }
    if is_sentence { items.push("a") }
    rng.shuffle(edit items)

    var parts = List.filled(part_counts[language], Text("\{}"))
    for item in items {
      space = if item is "," | ")" | "\u{a0}!" or rng.below(5) == 0 { "" } else { " " }
      parts[rng.below(parts.size)].add("{space}{item}")
    }

    if is_sentence { parts[0].add(one_of(edit rng, style.endings)) }
    text.add("{name}: {parts.join(" | ").replace("_", " ")}\n")
    marked = parts.map(part => part.replace("( ", "(~ ").replace("(_", "(~_"))
    patterns.push(marked.map(part => part.replace("\{}", "")))
  }

  var expansions: List<Wordings> = [patterns]
  for (slot, choice) in slots {
    expansions =
      expansions.flat_map(outer => choice.expansions.map(inner => filled(outer, slot, inner)))
  }

  expansions
}

pub fn one_of(edit rng: random.Rng, texts: [Text]) -> Text { texts[rng.below(texts.size)] }

fn filled(take outer: Wordings, slot: Str, inner: Wordings) -> Wordings {
  for language, parts in inner {
    for part, words in parts {
      for edit text in outer[language] { text = text.replace("\{{slot}.{part + 1}}", words) }
    }
  }

  outer
}

// A "~" after a bracket says that the translator wrote a space right there, in the same wording.
pub fn tidied(text: Str) -> Text {
  var tidy = text.words().list().join(" ")
  for attached in [",", ".", ")", "_", "\u{a0}"] { tidy = tidy.replace(" {attached}", attached) }
  tidy.replace("_", " ").replace("( ", "(").replace("~", "")
}

// Returns the one spelling that stands for all those that match `text`.
pub fn key(text: Str) -> Text {
  var simple = text.lower_ascii().replace("É", "é").replace("\u{a0}", " ")
  for apostrophe in ["’", "‘", "ʼ"] { simple = simple.replace(apostrophe, "'") }
  without_space_before_marks(simple.words().list().join(" ")).replace("( ", "(")
}

pub fn without_space_before_marks(text: Str) -> Text {
  text
    .replace(" ,", ",")
    .replace(" .", ".")
    .replace(" :", ":")
    .replace(" !", "!")
    .replace(" )", ")")
}

pub fn is_in_word(c: Char) -> Bool { c is 'a'..='z' | 'A'..='Z' | '0'..='9' | 'é' | 'É' }

pub fn ends_with_full_stop(text: Str) -> Bool {
  var bare = text.replace("\n", " ").replace(" »", "").replace(" )", "")
  for quote in ["'", "«", "»", ")"] { bare = bare.replace(quote, "") }
  bare.bytes.last() is some('.' | '!' | ':')
}

fn capitalized(text: Str) -> Text {
  var chars = text.char_list()
  first = chars.find_where(is_in_word) else panic("a sentence has a letter")
  chars[first] = if chars[first] == 'é' { 'É' } else { chars[first].upper_ascii() }
  Text.from_chars(chars)
}

// Returns the different ways in which each sentence, by its key, translates from `source` to the
// other languages.
pub fn Model.translations(self, source: Int) -> Map<Text, Set<List<Text>>> {
  var found = Map<Text, Set<List<Text>>>()
  for row in @rows {
    others = (row[..source] + row[source + 1..]).map(words => capitalized(words))
    _ = found.get_or_insert(key(row[source]), Set()).add(others)
  }

  found
}

// Tries every way of dividing `text` into sentences, and returns each different set of editions.
// `text` is spelled as a key is, except for its line breaks.
pub fn editions(
  translations: Map<Text, Set<List<Text>>>,
  text: Str,
  begins_line: Bool = true,
) -> Set<List<Text>> {
  var found = Set<List<Text>>()
  for end in 1..=text.size {
    sentence = text.slice(0, end) else continue
    if sentence.contains("\n\n") { break }
    if not begins_line and not ends_with_full_stop(sentence) { continue }

    firsts = translations.get(key(sentence)) else continue
    if end == text.size { found.add_all(firsts) }

    separator = separator_between(sentence, text[end..]) else continue
    for later in editions(translations, text[end..].trim_start(), separator != " ") {
      for first in firsts {
        _ = found.add(List.filled_by(first.size, at => "{first[at]}{separator}{later[at]}"))
      }
    }
  }

  found
}

// Returns none if a sentence can't end there.
fn separator_between(sentence: Str, rest: Str) -> Text? {
  if sentence.bytes.last() is some(' ' | '\n') { return none }
  if rest.starts_with("\n\n") { return "\n\n" }
  if rest.starts_with("\n") { return "\n" }
  if rest.bytes.first() is some(' ' | ',' | '.' | ':' | '!' | ')')
      and ends_with_full_stop(sentence) {
    " "
  } else {
    none
  }
}
