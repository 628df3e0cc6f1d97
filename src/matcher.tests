import ./samples

const en = 0
const de = 1
const fr = 2

// Returns the translation of each reading that covers all of `text`.
fn translations(text: Str, from: Language, to: Language) -> List<Text> {
  sample = samples.sample()
  paragraph = typed.paragraphs(text)[0]
  matches = Matcher { catalog: sample, source: from }.find(paragraph, 0)
  whole = matches.first_where(found => found.end == paragraph.chars.size) else return []
  whole.readings.map(found => found.translate(sample, to))
}

test "a choice is split in the translation" {
  expect translations("The danger rises quickly today.", en, de)
    == ["Die Gefahr steigt heute rasch an."]
  expect translations("The danger eases.", en, fr) == ["Le danger diminue !"]
}

test "the halves of a split choice come from one option" {
  expect translations("Die Gefahr nimmt heute ab.", de, en) == ["The danger eases today."]
  expect translations("Die Gefahr nimmt heute zu.", de, en) == ["The danger grows today."]
  expect translations("Die Gefahr steigt heute ab.", de, en) == []
}

test "a choice can be part of a word, or begin with punctuation" {
  expect translations("Meide Nordosthänge, bitte.", de, en)
    == ["Avoid northeast-facing slopes, please."]
  expect translations(each("Meide Nord hänge.", "MeideNordhänge.", "Meide Nordhänge"), de, en) == []
}

test "case, spacing and apostrophes may differ from the catalog's" {
  expect translations("AUJOURD’HUI  le\ndanger croi\u{302}t!", fr, en)
    == ["The danger grows today."]
}

test "every reading is found" {
  expect translations("They are large.", en, fr)
    == ["Elles sont de grande taille.", "Ils sont de grande taille."]
}
