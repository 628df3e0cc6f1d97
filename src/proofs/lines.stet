// Invariants and lemmas for the proof that each pattern comes from its own line of the catalog.
part of catalog_file

// Its last phrase is still the current one after `done` lines.
spec fn Entry.is_open(self, lines: [Text], done: Int) -> Bool {
  if @phrases.last() is some(phrase) { has_no_boundary(lines, phrase.line, done) } else { true }
}

spec fn Outline.has_read(self, lines: [Text], done: Int) -> Bool {
  (every entry in @entries { entry.is_from(lines) })
    and (if @entries.last() is some(entry) { entry.is_open(lines, done) } else { true })
}

// The line is "LANGUAGE: text", perhaps after a "-".
spec fn is_labelled(lines: [Text], line: Int, language: Str, text: Str) -> Bool {
  1 <= line <= lines.size
    and lines[line - 1].bytes.cut(':') is (label, some(rest))
    and rest == text.bytes
    and (label.strip_prefix("-") else label).trim() == language.bytes
}

spec fn DraftPhrase.extends(self, before: DraftPhrase, language: Str, text: Str) -> Bool {
  @line == before.line
    and before.slot_names.is_prefix_of(@slot_names)
    and (every name, wording in @patterns {
      if name == language {
        wording.is_read_from(text, @slot_names)
      } else {
        before.patterns.get(name) == wording
      }
    })
}

proof fn wording_added(
  lines: [Text],
  line: Int,
  before: DraftPhrase,
  after: DraftPhrase,
  language: Str,
  text: Str,
) {
  require before.is_from(lines),
    after.extends(before, language, text),
    has_no_boundary(lines, before.line, line)
  require is_labelled(lines, line, language, text)
  claim after.is_from(lines)

  prove every name, wording in after.patterns {
    is_approved(lines, after.line, name, wording, after.slot_names)
  } by {
    if name != language {
      still_approved(lines, before.line, name, wording, before.slot_names, after.slot_names)
    }
  }
}

proof fn still_approved(
  lines: [Text],
  first: Int,
  language: Str,
  wording: Pattern,
  names: [Text],
  longer: [Text],
) {
  require is_approved(lines, first, language, wording, names), names.is_prefix_of(longer)
  claim is_approved(lines, first, language, wording, longer)

  prove every at in 0..lines.size {
    if gives(lines[at].bytes, language.bytes, wording, names) {
      gives(lines[at].bytes, language.bytes, wording, longer)
    }
  } by {
    wording.survives_more_names(lines[at].bytes.cut(':').1 else [], names, longer)
  }
}
