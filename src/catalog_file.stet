// Reads the lines of a catalog. The catalog module checks that what they say fits together.
import unicode
import ./pattern { Pattern }

// `line` is none if the mistake concerns the whole file.
pub data CatalogError { line: Int?, message: Text }

pub data Outline { languages: List<Text>, entries: List<Entry> }

pub type EntryKind = sentence | choice

// A sentence has one phrase, and a choice has one for each of its options.
pub data Entry { kind: EntryKind, name: Text, line: Int, phrases: List<DraftPhrase> = [] }

pub data DraftPhrase {
  line: Int,
  slot_names: List<Text> = [],
  patterns: Map<Text, Pattern> = Map(),  // by language
}

pub fn parse(text: Str) -> Outline {
  var outline = Outline { languages: [], entries: [] }
  for index, raw_line in unicode.nfc(text).lines() {
    content = unicode.trim(raw_line)

    // An editor may show these as the end of the line, so what follows isn't part of a wording.
    if content.chars.any(c => c is '\r' | '\u{b}' | '\u{c}' | '\u{85}' | '\u{2028}' | '\u{2029}') {
      fail CatalogError { line: index + 1, message: "a line has to end with LF or CR LF" }
    }

    if content.is_empty() or content.starts_with("#") { continue }

    if outline.languages.is_empty() {
      outline.languages = parse_languages(content, index + 1)
    } else {
      outline.add_line(content, index + 1)
    }
  }

  outline
}

fn parse_languages(content: Str, line: Int) -> List<Text> {
  listed = content.strip_prefix("languages:") else ""
  languages: List<Text> = listed.words().map(word => "{word}")
  is_distinct = Set.of(languages).size == languages.size
  if languages.size < 2 or not is_distinct or not languages.all(name => pattern.is_name(name)) {
    fail CatalogError { line, message: `expected two or more languages, as in "languages: en de"` }
  }

  languages
}

fn Outline.add_line(edit self, content: Str, line: Int) {
  if content.words().list() is [keyword, name] and EntryKind.from_name(keyword) is some(kind) {
    if not pattern.is_name(name) {
      fail CatalogError { line, message: "a name may only have A to Z, a to z, digits, _ and -" }
    }

    phrases: List<DraftPhrase> = if kind is :sentence { [DraftPhrase { line }] } else { [] }
    @entries.push(Entry { kind, name, line, phrases })
    return
  }

  (before_colon, some(wording)) = content.cut(':') else fail CatalogError {
    line,
    message: `expected "sentence NAME", "choice NAME" or "LANGUAGE: …"`,
  }

  language = before_colon.trim_prefix("-").trim()
  if not @languages.any(known => known == language) {
    fail CatalogError { line, message: "\"{language}\" isn't one of the catalog's languages" }
  }

  edit entry = @entries.last()
    else fail CatalogError { line, message: `expected "sentence NAME" or "choice NAME" first` }

  entry.add_wording(content.starts_with("-"), language, wording, line)
}

fn Entry.add_wording(edit self, starts_option: Bool, language: Str, wording: Str, line: Int) {
  if starts_option {
    if @kind is :sentence {
      fail CatalogError { line, message: "only a choice has options" }
    }

    @phrases.push(DraftPhrase { line })
  }

  edit phrase = @phrases.last()
    else fail CatalogError { line, message: `each option begins with "-"` }

  if phrase.patterns.has(language) {
    fail CatalogError { line, message: "{language} is given twice" }
  }

  parsed = pattern.parse(wording, edit phrase.slot_names) catch mistake {
    fail CatalogError { line, message: mistake.message }
  }

  phrase.patterns[language] = parsed
}
