import ./testing/catalogs { de, en, fr, sample, small }
import ./testing/summaries { translations }

test "a choice is split in the translation" {
  expect translations(sample(), "The danger rises quickly today.", en, de)
    == ["Die Gefahr steigt heute rasch an."]
  expect translations(sample(), "The danger eases.", en, fr) == ["Le danger diminue !"]
}

test "the halves of a split choice come from one option" {
  expect translations(sample(), "Die Gefahr nimmt heute ab.", de, en) == ["The danger eases today."]
  expect translations(sample(), "Die Gefahr nimmt heute zu.", de, en) == ["The danger grows today."]
  expect translations(sample(), "Die Gefahr steigt heute ab.", de, en) == []
}

test "a choice can be part of a word, or begin with punctuation" {
  expect translations(sample(), "Meide Nordosthänge, bitte.", de, en)
    == ["Avoid northeast-facing slopes, please."]
  expect translations(
    sample(),
    each("Meide Nord hänge.", "MeideNordhänge.", "Meide Nordhänge"),
    de,
    en,
  ) == []
}

test "case, spacing and apostrophes may differ from the catalog's" {
  expect translations(sample(), "AUJOURD’HUI  le\ndanger croi\u{302}t!", fr, en)
    == ["The danger grows today."]
  expect translations(sample(), "AUJOURD’HUI  le dan\u{ad}ger\ncroi\u{302}t!\n", fr, de)
    == ["Die Gefahr nimmt heute zu."]
}

test "a catalog's invisible characters needn't be typed, and stay in the edition" {
  sentence = "sentence s; en: ava\u{ad}lanche; de: La\u{ad}wine"
  expect translations(small(sentence), each("avalanche", "aval\u{ad}anche")) == ["La\u{ad}wine"]
}
