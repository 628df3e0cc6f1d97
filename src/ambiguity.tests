// A sentence whose readings translate differently is flagged, and no other is (rule 3).
import server/scenarios { CommandResult }
import ./bulletin
import ./catalog
import ./main { codes_in, run_tool, with_tool }
import ./matcher { Match, Matcher }
import ./testing/catalogs { en, fr, of_pairs, sample, small }
import ./testing/summaries { outcomes, translations }
import ./typed

test "every reading is found" {
  expect translations(sample(), "They are large.", en, fr)
    == ["Elles sont de grande taille.", "Ils sont de grande taille."]
}

test "an ambiguous sentence shows the translations that differ" with scenarios {
  with_tool(() => {
    expect run_tool(sample(), "", "They are large.") == CommandResult {
      exit_code: 1,
      stderr: """
        standard input:1: ambiguous sentence
          They are large.
          reading 1, chosen by --pick dfdde11f
            fr: Elles sont de grande taille.
          reading 2, chosen by --pick cdc5e4cd
            fr: Ils sont de grande taille.

        bulletin: no edition was written: 0 unmatched, 1 ambiguous

        """,
    }
  })
}

test "a report shows each language in which any reading differs, and says if there are more"
    with scenarios {
  with_tool(() => {
    options = ["a; fr: a", "a; fr: b", "b; fr: b", "c; fr: c"].map(rest => "; - en: x; de: {rest}")
    phrases =
      small(`sentence s; en: {c}; de: {c}; fr: {c}; choice c` + options.join(""), "en de fr")
    report_lines = run_tool(phrases, "--limit 3", "x").stderr
      .lines()
      .filter(line => line.starts_with("    ") or line.starts_with("  ("))
    expect report_lines.map(line => line.trim()).join(", ")
      == "de: A, fr: A, de: A, fr: B, de: B, fr: B, (there may be more readings, which a higher --limit shows)"
  })
}

test "no more versions than the limit are listed" {
  phrases = of_pairs([("a.", "A."), ("a.", "B."), ("a.", "C."), ("a.", "D.")])
  expect outcomes(phrases, "a.") == ["1 A. or B. or C. or more"]
}

// Matches `count` words "x" against a sentence of 40 slots, each with these options.
fn match_forty_slots(options: Str, count: Int) -> List<Match> {
  slots = List.filled_by(40, n => "\{c#{n}}").join(" ")
  forty = catalog.parse(small("sentence s; en: a {slots}; de: b {slots}; choice c; {options}"))
  paragraph = typed.paragraphs("a" + " x".repeat(count))[0]
  Matcher { catalog: forty, source: en, limit: 2 }.find(paragraph, 0).matches
}

test "a trillion readings that differ don't have to be listed" {
  options = "- en: x; de: y; - en: x; de: z"
  expect match_forty_slots(options, 40) is [found]
    and found.versions.size == 2
    and found.may_have_more
  expect match_forty_slots(options, 41).is_empty()
}

test "billions of readings that translate alike count as one" {
  options = `- en: x; de: y; - en: {}; de: {}`
  expect match_forty_slots(options, 20) is [found] and found.versions.size == 1
}

test "a reading that differs isn't lost behind others that only seemed to" {
  crowded = small(`
    sentence s
      en: {c}
      de: {c.1} {c.2}
    choice c
      - en: x
        de: a b | {}
      - en: x
        de: a | b
      - en: x
        de: {} | a b
      - en: x
        de: b | a
    `)
  expect translations(crowded, "x") == ["A b", "B a"]
}

test "options that differ only by a space at their edge translate differently" {
  options = `choice c; - en: x; de: a; - en: x; de: {} a`
  expect translations(small(`sentence s; en: {c}; de: in{c};` + options), "x") == ["Ina", "In a"]
}

test "options that differ only by a space at their end translate differently" {
  options = `choice c; - en: x; de: a; - en: x; de: a {}`
  expect translations(small(`sentence s; en: {c}; de: {c}in;` + options), "x") == ["Ain", "A in"]
}

test "options that differ only by a space before a point translate differently before a digit" {
  options = "choice c; - en: x; de: {each(`{} {}.`, `{} .`)}; - en: x; de: ."
  expect translations(small(`sentence s; en: {c}; de: 3{c}5;` + options), "x") == ["3 .5", "3.5"]
  expect outcomes(small(`sentence s; en: Zone {c}.; de: Zone 3{c}5 m.;` + options), "Zone x.")
    == ["1 Zone 3 .5 m. or Zone 3.5 m."]
}

test "readings that put a word on different sides of a later slot translate differently" {
  sentence = `sentence s; en: {c#1} {c#2} {last}; de: o {c#1} {last} {c#2} o;`
  choices = `choice c; - en: x; de: a; - en: {}; de: {}; choice last; - en: y; de: b`
  expect translations(small(sentence + choices), "x y") == ["O a b o", "O b a o"]
}

test "options aren't merged if a slot that's still to be matched tells them apart" {
  sentence = `sentence s; en: {c} {last}; de: o {c.1} {last} {c.2} o;`
  choices = `choice c; - en: x; de: a | {}; - en: x; de: {} | a; choice last; - en: y; de: b`
  expect translations(small(sentence + choices), "x y") == ["O a b o", "O b a o"]
}

test "text that can be divided in two ways is ambiguous if they translate differently" {
  phrases = of_pairs([("a.", "A."), ("b.", "B."), ("a. b.", "C."), ("b. a.", "B. A.")])
  expect outcomes(phrases, "a. b.\n\nb. a.") == ["1 C. or A. B.", "3 B. A."]
}

test "two sentences that the catalog also has as one hold back the editions" with scenarios {
  with_tool(() => {
    phrases = of_pairs([
      ("Snow falls.", "Es schneit."),
      ("Stay home.", "Bleiben Sie daheim."),
      ("Snow falls. Stay home.", "Bleiben Sie bei Schneefall daheim."),
    ])
    result = run_tool(phrases, "", "Snow falls. Stay home.\n")
    expect result.exit_code == 1 and result.stdout == "" and result.stderr.contains("Schneefall")
  })
}

// Each sentence of this catalog is its English, and then its German.
const overlapping: List<(Str, Str)> = [
  ("a.", "A."),
  ("b.", "B."),
  ("a. b.", "A. B."),
  ("b. b.", "E."),
  ("b. c.", "F."),
  ("c. a. a.", "G."),
]

// Tries every way of dividing `text`, in which each sentence is followed by a space.
fn all_translations(text: Str) -> List<Text> {
  if text.is_empty() { return [""] }

  overlapping.flat_map(((english, german)) => {
    rest = text.strip_prefix("{english} ") else return []
    all_translations(rest).map(after => "{german} {after}")
  })
}

type Word = a | b | c

test "a paragraph is translated only if all the ways to divide it agree" (words: List<Word>) {
  text = words.first_items(10).map(word => "{word.name}. ").join("")
  phrases = catalog.parse(of_pairs(overlapping))
  matcher = Matcher { catalog: phrases, source: 0, limit: 2 }
  sentences = bulletin.read_sentences(matcher, text)
  translations = sentences.filter_map(sentence => {
    if sentence.outcome is :translated(only) { "{only.translations[0]} " } else { none }
  })

  match Set.of(all_translations(text)).keys() {
    [] => expect sentences.any(sentence => sentence.outcome is :unmatched(_))
    [only] => expect translations.size == sentences.size and translations.join("") == only
    else => {
      expect sentences.any(sentence => sentence.outcome is :ambiguous(_, _))
      expect sentences.all(sentence => sentence.outcome is not :unmatched(_))
    }
  }
}

test "a value that an option spells too is ambiguous, until one is picked" with scenarios {
  with_tool(() => {
    rivals = small(`
      number depth from 1 to 300
        en: 1,234.5
        de: 1'234,5
      sentence snow
        en: Expect {amount}.
        de: Erwartet: {amount}.
      choice amount
        - en: {depth} cm
          de: {depth} cm
        - en: 100 cm
          de: ein Meter
      `)
    input = "Expect 99 cm. Expect 100 cm.\n"
    result = run_tool(rivals, "--to de", input)
    expect result.exit_code == 1 and result.stdout == "" and result.stderr.contains("Meter")
    expect codes_in(result).map(pick => run_tool(rivals, "--to de {pick}", input).stdout)
      == ["Erwartet: 99 cm. Erwartet: 100 cm.\n", "Erwartet: 99 cm. Erwartet: ein Meter.\n"]
  })
}
