import ./testing/catalogs { mistake_in }

test "sentences and options are read with their lines" {
  outline = parse("""
    \u{feff}# A comment
    languages: en de\r

    sentence outlook
      en: Outlook: \{trend}
      de: Ausblick: \{trend}
    choice trend
      - en: rising
        de: steigend
      - de: sinkend
        en: falling
    """)
  expect outline.languages == ["en", "de"]
  expect outline.entries.map(entry => (entry.kind, entry.name, entry.line))
    == [(:sentence, "outlook", 4), (:choice, "trend", 7)]
  expect outline.entries[0].phrases[0].slot_names == ["trend"]
  expect outline.entries[1].phrases.map(phrase => phrase.line) == [8, 10]
  expect outline.entries[1].phrases[1].patterns.get("en")
    == Pattern { line: 11, parts: [[:words("falling")]] }
}

test "the languages come first" {
  text = each("sentence a", "languages: en", "languages: en en", "languages: en, de")
  expect parse(text) fails CatalogError {
    line: 1,
    message: `expected two or more languages, as in "languages: en de"`,
  }
}

test "a line that's out of place is refused" {
  expect mistake_in("en: a") == `2: expected "sentence NAME" or "choice NAME" first`
  expect mistake_in("choise a")
    == `2: expected "sentence NAME", "choice NAME", "number NAME …", "where …" or "LANGUAGE: …"`
  expect mistake_in("choice a.b") == "2: a name may only have A to Z, a to z, digits, _ and -"
  expect mistake_in("choice a; en: a") == `3: each option begins with "-"`
  expect mistake_in("choice a; - fr: a") == `3: "fr" isn't one of the catalog's languages`
  expect mistake_in("choice a; - en: a; en: b") == "4: en is given twice"
  expect mistake_in("sentence a; - en: a") == "3: only a choice has options"
  expect mistake_in("sentence a; en:")
    == `3: a wording is blank; write {} if it's meant to have no words`
}

test "a comment can't get into a wording, or hide one, behind another kind of line break" {
  line_break = each("\r", "\u{b}", "\u{c}", "\u{85}", "\u{2028}", "\u{2029}")
  lines = each("de: b{line_break}# ask Anna", "# ask Anna{line_break}de: b")
  expect mistake_in("sentence s; en: a; {lines}") == "4: a line has to end with LF or CR LF"
}
