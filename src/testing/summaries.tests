// Reads a bulletin, and sums up in one line what becomes of each sentence.
import /src/bulletin { Miss }
import /src/catalog { Language }
import /src/matcher { Matcher }
import /src/notes
import /src/picks { Picks }
import /src/report { Reporter }
import /src/typed

// Returns each sentence's line, and then its first translation or where it stopped.
pub fn outcomes(catalog_text: Str, text: Str) -> List<Text> {
  phrases = catalog.parse(catalog_text)
  bulletin.read_sentences(Matcher { catalog: phrases, source: 0, limit: 3 }, text).map(sentence => {
    match sentence.outcome {
      :translated(only) => "{sentence.line} {only.translations[0]}"
      :ambiguous(versions, may_have_more) => {
        more = if may_have_more { " or more" } else { "" }
        "{sentence.line} {versions.map(each_one => each_one.translations[0]).join(" or ")}{more}"
      }
      :unmatched(miss) => "{miss.line} {with_bar(miss)}"
    }
  })
}

// Returns each translation of the sentence that `text` begins with.
pub fn translations(
  catalog_text: Str,
  text: Str,
  from: Language = 0,
  to: Language = 1,
) -> List<Text> {
  phrases = catalog.parse(catalog_text)
  matcher = Matcher { catalog: phrases, source: from, limit: 2 }
  target = matcher.targets().find(to) else panic("the languages differ")
  matcher.find(typed.paragraphs(text)[0], 0).matches
    .flat_map(found => found.versions.map(version => version.translations[target]))
}

// Returns where each unmatched sentence stopped, and then the offers and hints in its report.
pub fn misses(catalog_text: Str, text: Str, source: Language = 0) -> List<Text> {
  phrases = catalog.parse(catalog_text)
  matcher = Matcher { catalog: phrases, source, limit: 12 }
  no_picks = Picks(text, [])
  stripped = notes.strip(text)
  reporter = Reporter { matcher, picks: no_picks, stripped, file_name: "", explains: false }
  bulletin.read_sentences(matcher, stripped.text).filter_map(sentence => {
    :unmatched(miss) = sentence.outcome else return none
    lines = reporter.describe(0, sentence)
    first_offer = (lines.find("  could come next:") else panic("a report has offers")) + 1
    "{with_bar(miss)} > {lines[first_offer..].map(line => line.trim()).join(" / ")}"
  })
}

fn with_bar(miss: Miss) -> Text { "{miss.matched}|{miss.rest}" }
