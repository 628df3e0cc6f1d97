// Where matching stops, and what's offered there (rule 5). number_offers.tests has the numbers.
import random
import ./bulletin { read_sentences }
import ./catalog
import ./matcher { Matcher }
import ./testing/catalogs { de, fr, of_pairs, sample }
import ./testing/model
import ./testing/summaries { misses, outcomes }
import ./testing/typos

test "matching stops before the first word that doesn't fit" {
  expect misses(sample(), "Snow.") == ["|Snow. > The danger / Avoid / they are"]
  expect misses(sample(), "The danger rises slowly.")
    == ["The danger rises|slowly. > quickly / today / ."]
  expect misses(sample(), "The danger eases today") == ["The danger eases today| > ."]
  expect misses(sample(), "The danger ease today.")
    == ["The danger|ease today. > eases / rises / grows / (a new line)"]
}

test "only the second halves that fit the first are offered" {
  expect misses(sample(), "Die Gefahr nimmt heute an.", de)
    == ["Die Gefahr nimmt heute|an. > ab / zu"]
  expect misses(sample(), "Die Gefahr nimmt ab. Die Gefahr steigt heute ab.\n", de)
    == ["Die Gefahr steigt heute|ab. > an / rasch"]
}

test "a word that's made of several pieces is offered whole" {
  expect misses(sample(), "Meide Nordwesthänge.", de)
    == ["Meide|Nordwesthänge. > Nordost / Nordhänge"]
  expect misses(sample(), "Meide Nord hänge.", de) == ["Meide|Nord hänge. > Nordost / Nordhänge"]
}

test "a missing or an extra space is pointed out" {
  expect misses(sample(), "They arelarge.") == ["They|arelarge. > are large."]
  expect misses(sample(), "They are large.They") == ["They are large.|They > (a space)"]
  expect misses(sample(), "Aujourd' hui le danger", fr)
    == ["Aujourd'|hui le danger > (no space here)"]
}

test "a missing or an extra space is pointed out before punctuation too" {
  expect misses(sample(), "Avoid north -facing slopes.")
    == ["Avoid north|-facing slopes. > (no space here)"]
  expect misses(of_pairs([("High (4).", "x")]), "High(4).") == ["High|(4). > (a space)"]
}

test "where matching stops doesn't depend on the style of an apostrophe" {
  apostrophe = each("'", "’", "‘", "ʼ")
  expect misses(sample(), "Aujourd{apostrophe}huy le danger", fr)
    == ["Aujourd{apostrophe}|huy le danger > hui"]
}

test "matching doesn't stop inside a word that has a vowel sign" {
  expect outcomes(of_pairs([("हिमस्खलन का खतरा", "A")]), "हिमस्खलन की खतरा") == ["1 हिमस्खलन|की खतरा"]
}

test "a faulty sentence that begins like a heading stops at its fault" {
  expect outcomes(sample(), "The danger\nrises\nslowly.").last() == "3 The danger rises|slowly."
}

test "a fault just after what could be a heading still offers the rest of the sentence" {
  phrases = catalog.parse(sample())
  matcher = Matcher { catalog: phrases, source: 0, limit: 2 }
  expect read_sentences(matcher, "The danger\nrizes.").last()?.outcome is some(:unmatched(miss))
    and (miss.line, miss.matched, miss.rest) == (2, "The danger", "rizes.")
    and miss.next.has(:words("rises"))
    and miss.next.has(:words("Avoid"))
}

test "offers from two ways to divide the text follow the words from where those part" {
  phrases = of_pairs([("a.", "A."), ("a. b.", "B."), ("b. c d.", "D."), ("c e.", "E.")])
  expect misses(phrases, "c e. a. b. c x.") == ["a. b. c|x. > d. / e."]
}

test "with realistic wordings, matching stops and offers what the model does" (seed: Int) {
  for typo in typos.drawn(seed, model.realistic, :first_on_line) {
    expect typo.stops_at_wrong_word()
    expect typo.offers_only_what_can_follow() and typo.offers_every_word()
    expect typo.offers_only_changes()
  }
}

test "a fault later in a paragraph is offered all that any way to divide it allows" (seed: Int) {
  var rng = random.new(seed)
  sentences = List.filled_by(4, _ => {
    List.filled_by(1 + rng.below(3), _ => model.one_of(edit rng, ["a", "b", "c."]))
  })

  wordings = sentences.map(words => words.join(" "))
  phrases = catalog.parse(of_pairs(wordings.map(wording => (wording[..], wording[..]))))
  for _ in 0..20 {
    var words = List<Text>()
    for _ in 0..=rng.below(3) { words.extend(sentences[rng.below(4)]) }
    words[rng.below(words.size)] = "x"

    spaced = words.map(word => word + model.one_of(edit rng, [" ", "\n"]))
    offers = read_sentences(Matcher { catalog: phrases, source: 0, limit: 2 }, spaced.join(""))
      .filter_map(found => if found.outcome is :unmatched(miss) { miss.next } else { none })
    expect Set.of(offers[0]) == furthest_offers(sentences, spaced)
  }
}

// Tries each sentence wherever one can begin, and returns what those that got furthest want next.
// Each of the `spaced` words ends with a space or a line break.
fn furthest_offers(sentences: [List<Text>], spaced: [Text]) -> Set<Next> {
  var starts = Set.of([0]), offers = List.filled(spaced.size + 1, Set<Next>())
  for start in 0..spaced.size {
    if not starts.has(start) { continue }

    begins_line = start == 0 or spaced[start - 1].ends_with("\n")
    for words in sentences {
      if not begins_line and not words[words.size - 1].ends_with(".") { continue }

      var count = 0
      while count < words.size and spaced.get(start + count)?.trim() == words[count] { count += 1 }

      end = start + count
      if count < words.size {
        _ = offers[end].add(:words(words[count..].join(" ")))
      } else if spaced[end - 1].ends_with("\n") or spaced[end - 1].ends_with(". ") {
        _ = starts.add(end)
      } else {
        _ = offers[end].add(:new_line)
      }
    }
  }

  offers.last_where(next => not next.is_empty()) else panic("the text has a fault")
}

test "no words are in two reports, and each one's offers can follow its own matched words" (
  seed: Int,
) {
  var rng = random.new(seed)
  wordings = List.filled_by(4, _ => {
    List.filled_by(1 + rng.below(3), _ => model.one_of(edit rng, ["a", "b", "c.", "d:"])).join(" ")
  })

  phrases = catalog.parse(of_pairs(wordings.map(wording => (wording[..], wording[..]))))
  for _ in 0..20 {
    // Any of the sentences may be cut short.
    var text = ""
    for _ in 0..=rng.below(5) {
      sentence = model.one_of(edit rng, wordings + ["x", "x."])
      for word in sentence.words().list().first_items(1 + rng.below(3)) {
        text.add(word + model.one_of(edit rng, [" ", " ", "\n"]))
      }
    }

    var unreported = ""
    for sentence in read_sentences(Matcher { catalog: phrases, source: 0, limit: 2 }, text) {
      unreported.add(" {sentence.text}")
      :unmatched(miss) = sentence.outcome else continue
      expect unreported.ends_with("{miss.matched} {miss.rest}".trim())
      unreported.clear()
      for next in miss.next {
        offered = if next is :words(words) { words } else { "" }
        expect is_made_of(wordings, "{miss.matched} {offered}".trim())
      }
    }
  }
}

fn is_made_of(wordings: [Text], text: Str) -> Bool {
  wordings.any(wording => {
    text == wording
      or (text.strip_prefix("{wording} ") is some(rest) and is_made_of(wordings, rest))
  })
}
