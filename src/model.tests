// Makes up a small catalog, and writes out all that it can say by plain substitution. It uses so
// few words that many of its sentences are ambiguous. It calls none of the program's code.
import random

pub const languages: List<Text> = ["x", "y", "z"]

// Some text for each part, in each language.
type Wordings = List<List<Text>>

data Choice { part_counts: List<Int>, expansions: List<Wordings> }

// Each row is one reading, in each language.
pub data Model { catalog_text: Text, rows: List<List<Text>> }

pub fn made_up(edit rng: random.Rng) -> Model {
  var text = "languages: {languages.join(" ")}\n", choices = List<Choice>()
  for number in 0..4 {
    text.add("choice c{number}\n")
    var choice = Choice { part_counts: List.filled_by(3, _ => 1 + rng.below(2)), expansions: [] }
    for _ in 0..=rng.below(3) {
      text.add("- ")
      choice.expansions.append(add_phrase(edit text, edit rng, choices, choice.part_counts, false))
    }

    choices.push(choice)
  }

  var rows = List<List<Text>>()
  for number in 0..2 {
    text.add("sentence s{number}\n")
    for wordings in add_phrase(edit text, edit rng, choices, [1, 1, 1], true) {
      rows.push(wordings.map(parts => tidied(parts[0])))
    }
  }

  Model { catalog_text: text, rows }
}

// Adds a phrase to the catalog's text, and returns all that it can expand to.
fn add_phrase(
  edit text: Text,
  edit rng: random.Rng,
  choices: [Choice],
  part_counts: [Int],
  is_sentence: Bool,
) -> List<Wordings> {
  var slots = List<(Text, Choice)>(), count = 1
  for label in 0..min(choices.size, if is_sentence { 3 } else { rng.below(3) }) {
    number = rng.below(choices.size)
    count *= choices[number].expansions.size
    if count > (if is_sentence { 200 } else { 12 }) { break }
    slots.push(("c{number}#{label}", choices[number]))
  }

  var patterns = Wordings()
  for language, name in languages {
    var items = slots.flat_map(((slot, choice)) => {
      List.filled_by(choice.part_counts[language], part => "\{{slot}.{part + 1}}")
    })

    for _ in 0..rng.below(3) { items.push(["a", "a", "b", ","][rng.below(4)]) }
    if is_sentence { items.push("a") }
    rng.shuffle(edit items)

    var parts = List.filled(part_counts[language], Text("\{}"))
    for item in items {
      space = if item == "," or rng.below(5) == 0 { "" } else { " " }
      parts[rng.below(parts.size)].add("{space}{item}")
    }

    if is_sentence { parts[0].add(".") }
    text.add("{name}: {parts.join(" | ")}\n")
    patterns.push(parts.map(part => part.replace("\{}", "")))
  }

  var expansions: List<Wordings> = [patterns]
  for (slot, choice) in slots {
    expansions =
      expansions.flat_map(outer => choice.expansions.map(inner => filled(outer, slot, inner)))
  }

  expansions
}

fn filled(take outer: Wordings, slot: Str, inner: Wordings) -> Wordings {
  for language, parts in inner {
    for part, words in parts {
      for edit text in outer[language] { text = text.replace("\{{slot}.{part + 1}}", words) }
    }
  }

  outer
}

pub fn tidied(text: Str) -> Text {
  text.words().list().join(" ").replace(" ,", ",").replace(" .", ".")
}

// Returns the different ways in which `text` translates from `source` to the other languages.
pub fn Model.translations(self, source: Int, text: Str) -> Set<List<Text>> {
  Set.of(@rows.filter(row => row[source] == text).map(row => {
    (row[..source] + row[source + 1..]).map(words => {
      first = words.bytes.find_where(b => b.is_letter()) else panic("a sentence has a letter")
      words[..first + 1].upper_ascii() + words[first + 1..]
    })
  }))
}
