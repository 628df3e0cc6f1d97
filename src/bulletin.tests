import random
import unicode
import ./catalog
import ./testing/catalogs { of_pairs, sample }
import ./testing/model
import ./testing/summaries { outcomes }
import ./testing/typos { Typo }

test "the catalog tells headings, wrapped lines and abbreviations from the ends of sentences" {
  text = "The danger\nThe danger\neases. Avoid north-facing slopes near St.\nMoritz."
  expect outcomes(sample(), text)
    == ["1 Die Gefahr", "2 Die Gefahr nimmt ab.", "3 Meide Nordhänge bei St. Moritz."]
}

test "each unmatched sentence is reported once, and those around it are still matched" {
  text = "Avoid west slopes near St. Moritz. Note: snow.\nOutlook\nThe danger\nThe danger eases\nThe danger grows."
  expect outcomes(sample(), text) == [
    "1 Avoid|west slopes near St. Moritz.",
    "1 |Note: snow.",
    "2 |Outlook",
    "3 Die Gefahr",
    "4 The danger eases|",
    "5 Die Gefahr nimmt zu.",
  ]
}

test "an unmatched line with no full stop runs on into an unmatched line after it" {
  expect outcomes(sample(), "Outlook\nThe danger eases\nThe danger grows.")
    == ["1 |Outlook The danger eases", "3 Die Gefahr nimmt zu."]
}

test "a longer sentence gives way if nothing can follow it" {
  phrases = of_pairs([("a.", "A."), ("a. b.", "C."), ("b. c.", "D.")])
  expect outcomes(phrases, "a. b. c.") == ["1 A. D."]
}

test "a sentence that ends with a quote can be followed on the same line" {
  (wording, typed_as) = each(
    ("Say 'no.'", "Say ‘no.‘"),
    ("Say 'no.'", "Say ʼno.ʼ"),
    ("Dis «\u{a0}non.\u{a0}»", "Dis « non. »"),
    ("Di ‹no.›", "Di ‹no.›"),
    ("[None.]", "[None.]"),
  )
  expect outcomes(of_pairs([(wording, "A.")]), "{typed_as} {typed_as}") == ["1 A.", "1 A."]
}

test "a sentence that begins with closing punctuation can follow another" {
  phrases = of_pairs([("Danger", "G"), ("High.", "H."), ("... and rising.", "S.")])
  expect outcomes(phrases, "Danger\n... and rising.") == ["1 G", "2 S."]
  expect outcomes(phrases, "High. ... and rising.") == ["1 H.", "1 S."]
  expect outcomes(phrases, "Low... High.") == ["1 |Low...", "1 H."]
}

test "an unmatched sentence keeps the punctuation that matched, even if another could begin there" {
  expect outcomes(of_pairs([("a..b", "A"), (".c", "C")]), "a..c") == ["1 a..|c"]
}

test "sentences, with and without typos, are read as the model reads them" (seed: Int) {
  var rng = random.new(seed)
  made_up = model.made_up(edit rng, model.plain)
  phrases = catalog.parse(made_up.catalog_text)
  translations = List.filled_by(3, source => made_up.translations(source))
  for _ in 0..20 {
    source = rng.below(3)
    var text = copy made_up.rows[rng.below(made_up.rows.size)][source]
    if rng.below(2) == 0 {
      at = rng.below(text.size)
      removed = if at < text.size - 1 { rng.below(2) } else { 0 }
      text.replace_range(at, at + removed, ["", " ", "a", "b", ","][rng.below(5)])
    }

    [sentence] = read_sentences(Matcher { catalog: phrases, source, limit: 2 }, text) else {
      panic("one full stop makes one sentence")
    }

    tidy = model.tidied(text)
    expected = translations[source].get(tidy) else Set<List<Text>>()
    match sentence.outcome {
      :translated(only) => expect expected.keys() == [only.translations]
      :ambiguous(versions, may_have_more) => {
        found = Set.of(versions.map(each_one => each_one.translations))
        expect found.size == 2 and expected.has_all(found)
        expect may_have_more or found == expected
      }
      :unmatched(miss) => {
        expect expected.is_empty() and not miss.next.is_empty()
        expect tidy.starts_with(miss.matched) and tidy.ends_with(miss.rest)

        typo = Typo { text: tidy, miss, possible: translations[source].keys() }
        expect typo.stops_at_wrong_word()
        expect typo.offers_only_what_can_follow() and typo.offers_every_word()
      }
    }
  }
}

table Fragment | text: Str {
  heading      | "The danger"
  ending       | " eases."
  unfinished   | "Avoid north-facing slopes near St."
  ambiguous    | "They are large."
  stop         | "."
  quote        | "»"
  space        | " "
  line_break   | "\n"
}

test "nothing that was typed is left out of the sentences" (
  fragments: List<Fragment>,
  noise: Text,
) {
  text = fragments.map(fragment => fragment.text).join("") + noise
  phrases = catalog.parse(sample())
  sentences = read_sentences(Matcher { catalog: phrases, source: 0, limit: 2 }, text)
  rejoined = sentences.map(sentence => "{sentence.separator}{sentence.text}").join("")
  expect letters.key(rejoined) == letters.key(unicode.nfc(text))
}

test "a damaged catalog is refused, or can be used without a panic" (position: u16, new_byte: u8?) {
  var bytes = copy sample().bytes
  index = Int(position) % bytes.size
  if new_byte is some(byte) { bytes[index] = byte } else { _ = bytes.remove(index) }

  damaged = bytes.utf8_lossy()
  _ = catalog.parse(damaged) catch _ { return }
  text = "The danger rises quickly today. Avoid north-facing slopes, please. They are large."
  expect not outcomes(damaged, text).is_empty()
}

test "a line can wrap, or a heading end, after an opening bracket" {
  phrases = of_pairs([("a ( b).", "A."), ("c (", "C"), ("d", "D")])
  expect outcomes(phrases, "a (\nb). a (b).\nc (\nd") == ["1 A.", "2 A.", "3 C", "4 D"]
  expect outcomes(phrases, "c ( d") == ["1 c (|d"]
}

test "an abbreviation after an opening bracket doesn't end an unmatched sentence" {
  phrases = of_pairs([(each("a ( St. b).", "a (St. b)."), "A.")])
  expect outcomes(phrases, each("x ( St. b).", "x (St. b).")) == ["1 |x (St. b)."]
}
