import ./testing/catalogs { of_pairs, sample, small }
import ./testing/summaries { misses }

const en = 0
const de = 1
const fr = 2

// Returns the translation of each reading that covers all of `text`.
fn translations(text: Str, from: Language, to: Language) -> List<Text> {
  phrases = catalog.parse(sample())
  paragraph = typed.paragraphs(text)[0]
  matches = Matcher { catalog: phrases, source: from, limit: 2 }.find(paragraph, 0).matches
  whole = matches.first_where(found => found.end == paragraph.chars.size) else return []
  whole.versions.map(found => found.readings[0].translate(phrases, to))
}

test "a choice is split in the translation" {
  expect translations("The danger rises quickly today.", en, de)
    == ["Die Gefahr steigt heute rasch an."]
  expect translations("The danger eases.", en, fr) == ["Le danger diminue !"]
}

test "the halves of a split choice come from one option" {
  expect translations("Die Gefahr nimmt heute ab.", de, en) == ["The danger eases today."]
  expect translations("Die Gefahr nimmt heute zu.", de, en) == ["The danger grows today."]
  expect translations("Die Gefahr steigt heute ab.", de, en) == []
}

test "a choice can be part of a word, or begin with punctuation" {
  expect translations("Meide Nordosthänge, bitte.", de, en)
    == ["Avoid northeast-facing slopes, please."]
  expect translations(each("Meide Nord hänge.", "MeideNordhänge.", "Meide Nordhänge"), de, en) == []
}

test "case, spacing and apostrophes may differ from the catalog's" {
  expect translations("AUJOURD’HUI  le\ndanger croi\u{302}t!", fr, en)
    == ["The danger grows today."]
}

test "every reading is found" {
  expect translations("They are large.", en, fr)
    == ["Elles sont de grande taille.", "Ils sont de grande taille."]
}

// Matches `count` words "x" against a sentence of 40 slots, each with these options.
fn match_forty_slots(options: Str, count: Int) -> List<Match> {
  slots = List.filled_by(40, n => "\{c#{n}}").join(" ")
  forty = catalog.parse(small("sentence s; en: a {slots}; de: b {slots}; choice c; {options}"))
  paragraph = typed.paragraphs("a" + " x".repeat(count))[0]
  Matcher { catalog: forty, source: en, limit: 2 }.find(paragraph, 0).matches
}

test "a trillion readings that differ don't have to be listed" {
  options = "- en: x; de: y; - en: x; de: z"
  expect match_forty_slots(options, 40) is [found]
    and found.versions.size == 2
    and found.may_have_more
  expect match_forty_slots(options, 41).is_empty()
}

test "billions of readings that translate alike count as one" {
  options = `- en: x; de: y; - en: {}; de: {}`
  expect match_forty_slots(options, 20) is [found] and found.versions.size == 1
}

test "a reading that differs isn't lost behind others that only seemed to" {
  crowded = catalog.parse(small(`
    sentence s
      en: {c}
      de: {c.1} {c.2}
    choice c
      - en: x
        de: a b | {}
      - en: x
        de: a | b
      - en: x
        de: {} | a b
      - en: x
        de: b | a
    `))
  matcher = Matcher { catalog: crowded, source: en, limit: 2 }
  matches = matcher.find(typed.paragraphs("x")[0], 0).matches
  expect matches[0].versions.map(found => found.translations) == [["A b"], ["B a"]]
}

test "matching stops before the first word that doesn't fit" {
  expect misses(sample(), "Snow.") == ["|Snow. > The danger / Avoid / they are"]
  expect misses(sample(), "The danger rises slowly.")
    == ["The danger rises|slowly. > quickly / today / ."]
  expect misses(sample(), "The danger eases today") == ["The danger eases today| > ."]
  expect misses(sample(), "The danger ease today.")
    == ["The danger|ease today. > eases / rises / grows / (a new line)"]
}

test "only the second halves that fit the first are offered" {
  expect misses(sample(), "Die Gefahr nimmt heute an.", de)
    == ["Die Gefahr nimmt heute|an. > ab / zu"]
}

test "a word that's made of several pieces is offered whole" {
  expect misses(sample(), "Meide Nordwesthänge.", de)
    == ["Meide|Nordwesthänge. > Nordost / Nordhänge"]
  expect misses(sample(), "Meide Nord hänge.", de) == ["Meide|Nord hänge. > Nordost / Nordhänge"]
}

test "a missing or an extra space is pointed out" {
  expect misses(sample(), "They arelarge.") == ["They|arelarge. > are large."]
  expect misses(sample(), "They are large.They") == ["They are large.|They > (a space)"]
  expect misses(sample(), "Aujourd' hui le danger", fr)
    == ["Aujourd'|hui le danger > (no space here)"]
}

test "a missing or an extra space is pointed out before punctuation too" {
  expect misses(sample(), "Avoid north -facing slopes.")
    == ["Avoid north|-facing slopes. > (no space here)"]
  expect misses(of_pairs([("High (4).", "x")]), "High(4).") == ["High|(4). > (a space)"]
}

test "where matching stops doesn't depend on the style of an apostrophe" {
  apostrophe = each("'", "’", "‘", "ʼ")
  expect misses(sample(), "Aujourd{apostrophe}huy le danger", fr)
    == ["Aujourd{apostrophe}|huy le danger > hui"]
}

test "a space isn't offered after a heading, which needs a new line" {
  expect misses(of_pairs([("Danger (north)", "x")]), "Danger (north)High.")
    == ["Danger (north)|High. > (a new line)"]
}

test "options that differ only by a space at their edge translate differently" {
  options = `choice c; - en: x; de: a; - en: x; de: {} a`
  expect versions_of(`sentence s; en: {c}; de: in{c};` + options, "x") == ["Ina", "In a"]
}

fn versions_of(body: Str, text: Str) -> List<Text> {
  phrases = catalog.parse(small(body))
  matcher = Matcher { catalog: phrases, source: en, limit: 2 }
  matcher.find(typed.paragraphs(text)[0], 0).matches
    .flat_map(found => found.versions.map(each_one => each_one.translations[0]))
}

test "options that differ only by a space at their end translate differently" {
  options = `choice c; - en: x; de: a; - en: x; de: a {}`
  expect versions_of(`sentence s; en: {c}; de: {c}in;` + options, "x") == ["Ain", "A in"]
}

test "options that differ only by a space before a point translate differently before a digit" {
  options = "choice c; - en: x; de: {each(`{} {}.`, `{} .`)}; - en: x; de: ."
  expect versions_of(`sentence s; en: {c}; de: 3{c}5;` + options, "x") == ["3 .5", "3.5"]
}

test "readings that put a word on different sides of a later slot translate differently" {
  sentence = `sentence s; en: {c#1} {c#2} {last}; de: o {c#1} {last} {c#2} o;`
  choices = `choice c; - en: x; de: a; - en: {}; de: {}; choice last; - en: y; de: b`
  expect versions_of(sentence + choices, "x y") == ["O a b o", "O b a o"]
}

test "a catalog's invisible characters needn't be typed, and stay in the edition" {
  sentence = "sentence s; en: ava\u{ad}lanche; de: La\u{ad}wine"
  expect versions_of(sentence, each("avalanche", "aval\u{ad}anche")) == ["La\u{ad}wine"]
}

test "options aren't merged if a slot that's still to be matched tells them apart" {
  sentence = `sentence s; en: {c} {last}; de: o {c.1} {last} {c.2} o;`
  choices = `choice c; - en: x; de: a | {}; - en: x; de: {} | a; choice last; - en: y; de: b`
  expect versions_of(sentence + choices, "x y") == ["O a b o", "O b a o"]
}

const any_number = "number n from -9999 to 9999 by 0.5; en: 1,234.5; de: 1.234,5;"

test "a number can be joined to a word, to digits or to another number" {
  expect versions_of(any_number + `sentence s; en: a{n}00m; de: {n}er`, "A2400M") == ["24er"]

  pair = `sentence s; de: {n#a}/{n#b}; en: `
  expect versions_of(any_number + pair + `{n#a}{n#b}`, "123") == ["1/23", "12/3"]
  expect versions_of(any_number + pair + `{n#a},{n#b}`, "1,200,300") == ["1.200/300"]
  expect versions_of(any_number + pair + `{n#a}-{n#b}`, "-2--1.5") == ["-2/-1,5"]
}

test "readings aren't merged while their values leave different room for the rest of a pair" {
  sentence = `sentence s; en: {n#a}{n#x} {n#b}; de: {n#a}/{n#x}/{n#b}; where n#b < n#a`
  expect versions_of(any_number + sentence, "12345 1000") == ["1.234/5/1.000"]
}
