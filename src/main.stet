// The command line. This is the only module that reads or prints anything.
import cli
import io
import unicode
import ./bulletin { Sentence }
import ./catalog { Catalog, Language }
import ./catalog_file
import ./edition
import ./letters
import ./matcher { Limit, Matcher }
import ./notes { Stripped }
import ./picks { Picks }
import ./report { Reporter }

// Nothing but editions goes to standard output, and they're made from all of the sentences that
// were read, which print_editions requires to be translated.
claim never uses Stdout except [print_editions, cli.read, cli.report]

claim before print_editions(_, sentences, _) {
  any bulletin.read_sentences(_, _) returned found {
    any Picks.apply(_, given) returned settled { given == found and settled == sentences }
  }
}

// Translates an avalanche bulletin, using only the approved phrases in CATALOG. It reads standard
// input if there's no BULLETIN, and prints nothing unless every sentence can be translated.
data Options {
  catalog: cli.File,
  bulletin: cli.File?,
  from: Text?,        // the bulletin's language, if it isn't the catalog's first
  to: Text?,          // print only this edition, with no heading
  pick: List<Text>,   // settle an ambiguous sentence, by the code that its report gave
  explain: Bool,      // show the choices that make up each sentence, on standard error
  limit: Limit = 12,  // how many readings or next phrases to list for a sentence
}

Options is cli.Cli {
  catalog as "CATALOG",
  bulletin as "BULLETIN",
  from as "--from LANGUAGE",
  to as "--to LANGUAGE",
  pick as "--pick CODE"
}

const exit_incomplete: u8 = 1
const exit_bad_input: u8 = 2
const exit_output_lost: u8 = 3

data Failure { exit_code: u8 = exit_bad_input, message: Text }

fn read_text(file: cli.File?) -> Text {
  claim if succeeds {
    any io.Reader.read_all returned contents { result.bytes == contents }
  }

  bytes = io.reader_or_stdin(file?.path()).read_all() catch e {
    fail Failure { message: "{e.unquoted()}" }
  }

  bytes.into_text() else fail Failure { message: "{name_of(file)}: it isn't UTF-8 text" }
}

fn name_of(file: cli.File?) -> Text { file?.text() else "standard input" }

fn read_catalog(file: cli.File) -> Catalog {
  text = read_text(file)
  catalog.parse(text) catch e {
    place = if e.line is some(line) { "{file.text()}:{line}" } else { "{file.text()}" }
    fail Failure { message: "{place}: {e.message}" }
  }
}

fn read_bulletin(file: cli.File?) -> Stripped {
  text = read_text(file)
  notes.strip(text) catch e {
    place = "{name_of(file)}:{e.line}"
    fail Failure {
      message: "{place}: this note goes on after a line break; end its line with LF or CR LF",
    }
  }
}

fn language_named(phrases: Catalog, name: Str) -> Language {
  phrases.find_language(name) else fail Failure {
    message: "the catalog has no language {name}, only {phrases.languages.join(", ")}",
  }
}

// Returns a position in the matcher's targets.
fn target_named(matcher: Matcher, name: Str) -> Int {
  matcher.targets().find(language_named(matcher.catalog, name))
    else fail Failure { message: "the bulletin is already in {name}; --from names its language" }
}

fn print_editions(matcher: Matcher, sentences: [Sentence], only: Int?) {
  proved require every sentence in sentences {
    sentence.outcome is :translated(version)
      and matcher.is_faithful(version)
      and matcher.all_spell([version], letters.visible(sentence.text))
  }

  proved require matcher.catalog.is_complete()
  claim if succeeds { io.printed() == edition.output(matcher, sentences, only) }

  io.write_stdout(edition.write_output(matcher, sentences, only)) catch e {
    fail Failure {
      exit_code: exit_output_lost,
      message: "the output is incomplete: {e.unquoted()}",
    }
  }
}

fn run(options: Options) {
  // --to gives the edition in that language, and without it they're all printed.
  claim before print_editions(matcher, _, only) {
    if options.to is some(name) {
      only is some(target) and matcher.catalog.languages.get(matcher.language_of(target)) == name
    } else {
      only is none
    }
  }

  // The bulletin is read in the language that --from names, and settled only by the codes given.
  claim before bulletin.read_sentences(matcher, _) {
    if options.from is some(name) {
      matcher.catalog.languages.get(matcher.source) == name
    } else {
      matcher.source == 0
    }
  }

  claim before Picks.apply(picks, _) { picks.codes == options.pick }

  // The wordings come from the catalog that was named.
  claim before print_editions(matcher, _, _) {
    any read_text(file) returned text {
      identical(file, some(options.catalog))
        and matcher.catalog.is_from(catalog_file.lines_of(text))
    }
  }

  // The sentences and the pick codes are made from the bulletin without its notes.
  claim before bulletin.read_sentences(_, given) {
    any read_text(file) returned text {
      identical(file, options.bulletin) and given.bytes == notes.without_notes(text)
    }
  }

  claim before Picks.new(given, _) {
    any bulletin.read_sentences(_, text) returned _ { given == text }
  }

  // The sentences that are printed cover all of the bulletin that was named, except for its notes.
  claim before print_editions(_, sentences, _) {
    any read_text(file) returned text {
      identical(file, options.bulletin)
        and bulletin.typed_in(sentences)
          == letters.visible(unicode.nfc_spec(notes.without_notes(text)))
    }
  }

  // Nothing that an editor may show below a note is left out with it.
  claim before print_editions(_, _, _) {
    any read_text(file) returned text {
      identical(file, options.bulletin) and not notes.hides_text(text)
    }
  }

  // It only reports success once the editions are out.
  claim if succeeds { print_editions returned _ }

  // They're printed once, and nothing is found to be wrong after that.
  claim print_editions.calls.size <= 1
  claim if print_editions returned _ { succeeds }

  phrases = read_catalog(options.catalog)
  source = if options.from is some(name) { language_named(phrases, name) } else { 0 }
  matcher = Matcher { catalog: phrases, source, limit: options.limit }
  only = options.to.map(name => target_named(matcher, name))

  stripped = read_bulletin(options.bulletin)
  found = bulletin.read_sentences(matcher, stripped.text)
  if found.is_empty() {
    fail Failure { message: "{name_of(options.bulletin)}: it's empty" }
  }

  given = Picks(stripped.text, options.pick)
  sentences = given.apply(found)
  prove bulletin.typed_in(sentences) == bulletin.typed_in(found) by {
    bulletin.same_texts(sentences, found)
  }

  reporter = Reporter {
    matcher,
    picks: given,
    stripped,
    file_name: name_of(options.bulletin),
    explains: options.explain,
  }

  for position, sentence in sentences {
    lines = reporter.describe(position, sentence)
    if not lines.is_empty() { io.print_error("{lines.join("\n")}\n") }
  }

  if given.unused(found).first() is some(code) {
    fail Failure {
      message: "--pick {code} settles nothing; give one code for a sentence, from a report on this exact text with the same --limit",
    }
  }

  if not edition.is_complete(sentences) {
    fail Failure { exit_code: exit_incomplete, message: report.summary(sentences) }
  }

  print_editions(matcher, sentences, only)
}

fn main() -> u8 {
  options = cli.read<Options>("bulletin") catch e { return cli.report(e) }
  run(options) catch failure {
    io.print_error("bulletin: {failure.message}")
    return failure.exit_code
  }

  0
}
