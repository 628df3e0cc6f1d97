// Reads the lines of a catalog. The catalog module checks that what they say fits together.
part proofs/lines

import unicode
import ./number { Form, Values }
import ./pattern { Pattern }
import ./letters

// `line` is none if the mistake concerns the whole file.
pub data CatalogError { line: Int?, message: Text }

pub data Outline { languages: List<Text>, entries: List<Entry> }

pub type EntryKind =
  | sentence
  | choice
  | number(values: Values, forms: Map<Text, Form>)  // by language

// A sentence has one phrase, a choice has one for each of its options, and a number has none.
pub data Entry { kind: EntryKind, name: Text, line: Int, phrases: List<DraftPhrase> = [] }

pub data DraftPhrase {
  line: Int,
  slot_names: List<Text> = [],
  patterns: Map<Text, Pattern> = Map(),  // by language
  pair: DraftPair? = none,
}

// The line "where low < high".
pub data DraftPair { line: Int, low: Text, high: Text }

const misplaced_pair = `"where" goes after all the wordings of a sentence or an option`

pub fn lines_of(text: Str) -> List<Text> {
  spec raw_lines = unicode.nfc(text).lines()
  claim result.size == raw_lines.size
  claim every at, line in result { line == unicode.trim(raw_lines[at]) }

  unicode.nfc(text).lines().map(line => Text(unicode.trim(line)))
}

// A line such as "sentence NAME", "choice NAME" or "number NAME …", or an option's first.
pub spec fn is_boundary(line: [u8]) -> Bool {
  line.starts_with("-")
    or (line.word_list() is [keyword, _] and (keyword == "sentence" or keyword == "choice"))
    or (line.word_list() is [first, ..] and first == "number" and not line.has(':'))
}

// The line is "LANGUAGE: wording", perhaps after a "-".
pub spec fn gives(line: [u8], language: [u8], wording: Pattern, slot_names: [Text]) -> Bool {
  (label, some(text)) = line.cut(':') else return false
  (label.strip_prefix("-") else label).trim() == language and wording.is_read_from(text, slot_names)
}

// The phrase that begins on line `first` has a line with this wording for `language`, before the
// next phrase begins.
pub spec fn is_approved(
  lines: [Text],
  first: Int,
  language: Str,
  wording: Pattern,
  slot_names: [Text],
) -> Bool {
  first >= 1
    and (any at in first - 1..lines.size {
      gives(lines[at].bytes, language.bytes, wording, slot_names)
        and has_no_boundary(lines, first, at + 1)
    })
}

pub spec fn has_no_boundary(lines: [Text], from: Int, to: Int) -> Bool {
  1 <= from <= to <= lines.size and (every at in from..to { not is_boundary(lines[at].bytes) })
}

pub spec fn DraftPhrase.is_from(self, lines: [Text]) -> Bool {
  every language, wording in @patterns { is_approved(lines, @line, language, wording, @slot_names) }
}

pub spec fn Entry.is_from(self, lines: [Text]) -> Bool {
  every phrase in @phrases { phrase.is_from(lines) }
}

pub fn parse(text: Str) -> Outline {
  claim if succeeds {
    every entry in result.entries { entry.is_from(lines_of(text)) }
  }

  var outline = Outline { languages: [], entries: [] }
  lines = lines_of(text)
  for index, content in lines {
    // The phrases so far come from their own lines, and the last one may still get more.
    invariant outline.has_read(lines, index)
    invariant outline.entries.is_empty() or not outline.languages.is_empty()

    // An editor may show these as the end of the line, so what follows isn't part of a wording.
    if content.chars.any(letters.is_other_line_break) {
      fail CatalogError { line: index + 1, message: "a line has to end with LF or CR LF" }
    }

    if content.is_empty() or content.starts_with("#") { continue }

    if outline.languages.is_empty() {
      outline.languages = parse_languages(content, index + 1)
    } else {
      outline.add_line(lines, index + 1)
    }
  }

  outline
}

fn parse_languages(content: Str, line: Int) -> List<Text> {
  listed = content.strip_prefix("languages:") else ""
  languages: List<Text> = listed.words().map(word => "{word}")
  is_distinct = Set.of(languages).size == languages.size
  if languages.size < 2 or not is_distinct or not languages.all(name => pattern.is_name(name)) {
    fail CatalogError { line, message: `expected two or more languages, as in "languages: en de"` }
  }

  languages
}

fn Outline.add_line(edit self, lines: [Text], line: Int) {
  require 1 <= line <= lines.size
  proved require @has_read(lines, line - 1)
  claim if succeeds { @has_read(lines, line) and @languages == old @languages }

  content = lines[line - 1]
  if parse_header(content, line) is some((kind, name)) {
    @add_entry(kind, name, line)
  } else if content.cut(':') is (label, some(text)) {
    language = @language_in(label, line)
    edit entry = @entries.last()
      else fail CatalogError { line, message: `expected "sentence NAME" or "choice NAME" first` }

    if label.starts_with("-") { entry.add_option(line) }
    entry.add_text(language, text, line, proof_only(lines))
  } else if content.words().first() == "where" {
    @add_pair(content.trim_prefix("where"), line)
  } else {
    fail CatalogError {
      line,
      message: `expected "sentence NAME", "choice NAME", "number NAME …", "where …" or "LANGUAGE: …"`,
    }
  }
}

// Returns the kind and the name of the entry that this line begins, if it begins one.
fn parse_header(content: Str, line: Int) -> (EntryKind, Text)? {
  (name, from, to, step) = match content.words().list() {
    ["sentence", name] => return (:sentence, name)
    ["choice", name] => return (:choice, name)
    _ if content.has(':') => return none  // A language may be called "number".
    ["number", name, "from", from, "to", to] => (name, from, to, "1")
    ["number", name, "from", from, "to", to, "by", step] => (name, from, to, step)
    ["number", ..] => fail CatalogError {
      line,
      message: `expected "number NAME from VALUE to VALUE", and perhaps "by STEP"`,
    }
    else => return none
  }

  values = number.parse_values(from, to, step) catch mistake {
    fail CatalogError { line, message: mistake.message }
  }

  (:number(values, Map()), name)
}

fn Outline.add_entry(edit self, take kind: EntryKind, name: Str, line: Int) {
  if not pattern.is_name(name) {
    fail CatalogError { line, message: "a name may only have A to Z, a to z, digits, _ and -" }
  }

  phrases: List<DraftPhrase> = if kind is :sentence { [DraftPhrase { line }] } else { [] }
  @entries.push(Entry { kind, name, line, phrases })
}

// `label` is what comes before a line's colon, such as "en" or "- en".
fn Outline.language_in(self, label: Str, line: Int) -> Text {
  language = label.trim_prefix("-").trim()
  if not @languages.any(known => known == language) {
    fail CatalogError { line, message: "\"{language}\" isn't one of the catalog's languages" }
  }

  language
}

fn Entry.add_option(edit self, line: Int) {
  if @kind is not :choice {
    fail CatalogError { line, message: "only a choice has options" }
  }

  @phrases.push(DraftPhrase { line })
}

// What follows a language's name is a form under a number, and otherwise a wording.
fn Entry.add_text(edit self, language: Str, text: Str, line: Int, lines: ProofOnly<[Text]>) {
  proved require @is_from(lines), @is_open(lines, line), is_labelled(lines, line, language, text)
  claim if succeeds { @is_from(lines) and @is_open(lines, line) }

  if edit @kind is :number(_, forms) {
    add_form(edit forms, language, text, line)
  } else {
    edit phrase = @phrases.last()
      else fail CatalogError { line, message: `each option begins with "-"` }

    spec before = phrase
    phrase.add_wording(language, text, line)
    proof wording_added(lines, line, before, phrase, language, text)
  }
}

fn add_form(edit forms: Map<Text, Form>, language: Str, text: Str, line: Int) {
  if forms.has(language) {
    fail CatalogError { line, message: "{language} is given twice" }
  }

  forms[language] = number.parse_form(text.trim()) catch mistake {
    fail CatalogError { line, message: mistake.message }
  }
}

fn DraftPhrase.add_wording(edit self, language: Str, wording: Str, line: Int) {
  claim if succeeds { @extends(old self, language, wording) }

  if @patterns.has(language) {
    fail CatalogError { line, message: "{language} is given twice" }
  }

  if @pair is some(early) {
    fail CatalogError { line: early.line, message: misplaced_pair }
  }

  parsed = pattern.parse(wording, line, edit @slot_names) catch mistake {
    fail CatalogError { line, message: mistake.message }
  }

  @patterns[language] = parsed
}

fn Outline.add_pair(edit self, comparison: Str, line: Int) {
  edit entry = @entries.last() else fail CatalogError { line, message: misplaced_pair }
  edit phrase = entry.phrases.last() else fail CatalogError { line, message: misplaced_pair }
  if phrase.pair is not none {
    fail CatalogError { line, message: `"where" is given twice` }
  }

  [[low], [high]] = comparison.split('<').map(side => side.words().list())
    else fail CatalogError { line, message: `expected two slots, as in "where n#low < n#high"` }

  phrase.pair = DraftPair { line, low, high }
}
