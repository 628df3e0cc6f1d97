// The text of the catalogs that tests share, and of the small ones that they make for themselves.
import /src/catalog

const sample_file: [u8] = embed "../../test/sample.catalog"
const forecast_file: [u8] = embed "../../test/forecast.catalog"

// The languages of both shared catalogs.
pub const en = 0
pub const de = 1
pub const fr = 2

// It has split, nested and empty options, a heading and an ambiguous sentence, in three languages.
pub fn sample() -> Text { sample_file.utf8() else panic("the sample is UTF-8") }

// It has two headings, three numbers, a range and an ambiguous sentence, in three languages.
pub fn forecast() -> Text { forecast_file.utf8() else panic("the forecast is UTF-8") }

// The lines that follow a number's first, in a small catalog.
pub const forms = "; en: 1,234.5; de: 1.234,5"

// Each ";" in `body` starts a new line, and its first line is the catalog's second.
pub fn small(body: Str, languages: Str = "en de") -> Text {
  "languages: {languages}\n{body.replace(";", "\n")}\n"
}

// It has a sentence for each pair of an English and a German wording.
pub fn of_pairs(pairs: [(Str, Str)]) -> Text {
  var body = ""
  for number, (english, german) in pairs {
    body.add("sentence s{number}; en: {english}; de: {german};")
  }

  small(body)
}

// Returns the line and the message with which a small catalog is refused, or else "none".
pub fn mistake_in(body: Str) -> Text {
  _ = catalog.parse(small(body)) catch e { return "{e.line else 0}: {e.message}" }
  "none"
}
