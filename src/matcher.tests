import ./testing/catalogs { de, en, fr, sample, small }
import ./testing/summaries { translations }

test "a choice is split in the translation" {
  expect translations(sample(), "The danger rises quickly today.", en, de)
    == ["Die Gefahr steigt heute rasch an."]
  expect translations(sample(), "The danger eases.", en, fr) == ["Le danger diminue !"]
}

test "the halves of a split choice come from one option" {
  expect translations(sample(), "Die Gefahr nimmt heute ab.", de, en) == ["The danger eases today."]
  expect translations(sample(), "Die Gefahr nimmt heute zu.", de, en) == ["The danger grows today."]
  expect translations(sample(), "Die Gefahr steigt heute ab.", de, en) == []
}

test "a choice can be part of a word, or begin with punctuation" {
  expect translations(sample(), "Meide Nordosthänge, bitte.", de, en)
    == ["Avoid northeast-facing slopes, please."]
  expect translations(
    sample(),
    each("Meide Nord hänge.", "MeideNordhänge.", "Meide Nordhänge"),
    de,
    en,
  ) == []
}

test "case, spacing and apostrophes may differ from the catalog's" {
  expect translations(sample(), "AUJOURD’HUI  le\ndanger croi\u{302}t!", fr, en)
    == ["The danger grows today."]
}

test "a catalog's invisible characters needn't be typed, and stay in the edition" {
  sentence = "sentence s; en: ava\u{ad}lanche; de: La\u{ad}wine"
  expect translations(small(sentence), each("avalanche", "aval\u{ad}anche")) == ["La\u{ad}wine"]
}

const any_number = "number n from -9999 to 9999 by 0.5; en: 1,234.5; de: 1.234,5;"

test "a number can be joined to a word, to digits or to another number" {
  expect translations(small(any_number + `sentence s; en: a{n}00m; de: {n}er`), "A2400M")
    == ["24er"]

  pair = `sentence s; de: {n#a}/{n#b}; en: `
  expect translations(small(any_number + pair + `{n#a}{n#b}`), "123") == ["1/23", "12/3"]
  expect translations(small(any_number + pair + `{n#a},{n#b}`), "1,200,300") == ["1.200/300"]
  expect translations(small(any_number + pair + `{n#a}-{n#b}`), "-2--1.5") == ["-2/-1,5"]
}

test "readings aren't merged while their values leave different room for the rest of a pair" {
  sentence = `sentence s; en: {n#a}{n#x} {n#b}; de: {n#a}/{n#x}/{n#b}; where n#b < n#a`
  expect translations(small(any_number + sentence), "12345 1000") == ["1.234/5/1.000"]
}
