// Only a digit may follow a wording's #, as in "gully #3" or "gully #{number}". Otherwise a remark
// after a wording would be published, and approved text would be taken for a note wherever its #
// began a line of a bulletin.
//
// `begins_remark` checks a wording as it's read, but has to let "#{" through. `check_catalog` sees
// to those, once the whole catalog is known.
import ./catalog { Catalog, ChoiceId, Language, PhraseId }
import ./catalog_file { CatalogError }
import ./letters
import ./pattern { Piece }
import ./reading { Reading }

// `at` is a position in a wording, outside any slot's braces.
pub fn begins_remark(text: Str, at: Int) -> Bool {
  text[at] == '#' and not (text.get(at + 1) is some(next) and (next.is_digit() or next == '{'))
}

// How some pieces can begin, whatever is chosen. Each case allows more than the one before.
type Start = digit | digit_or_nothing | anything

// How each part of a choice's options can begin, in each language.
type Starts { catalog: read Catalog, of_choices: Map<(ChoiceId, Language, Int), Start> = Map() }

// Refuses the catalog if any "#{" can lead to something other than a digit.
pub fn check_catalog(catalog: Catalog, innermost_first: [ChoiceId]) {
  var starts = Starts { catalog }
  for choice in innermost_first { starts.add_choice(choice) }

  for index, phrase in catalog.phrases {
    for language, wording in phrase.patterns {
      for pieces in wording.parts {
        for at, piece in pieces {
          if piece is :words(words) and words.ends_with("#") {
            starts.check_after_hash(PhraseId.at(catalog.phrases, index), language, pieces[at + 1..])
          }
        }
      }
    }
  }
}

fn Starts.check_after_hash(self, id: PhraseId, language: Language, rest: [Piece]) {
  phrase = @catalog.phrases[id]
  line = phrase.patterns[language].line
  if rest is [:slot(slot, _), ..] and @start_of(id, language, rest[..1]) is not :digit {
    message = "\{{phrase.slots[slot].name}} follows #, so it always has to begin with a digit"
    fail CatalogError { line, message }
  }

  if @start_of(id, language, rest) is not :digit {
    fail CatalogError { line, message: "#\{} has to be followed by a digit" }
  }
}

// The choices that it contains have to be added first.
fn Starts.add_choice(edit self, choice: ChoiceId) {
  for id in @catalog.choices[choice].options {
    for language, wording in @catalog.phrases[id].patterns {
      for part, pieces in wording.parts {
        start = @start_of(id, language, pieces)
        edit widest = @of_choices.get_or_insert((choice, language, part), start)
        if Int(start) > Int(widest) { widest = start }
      }
    }
  }
}

// The `pieces` are from the phrase's wording in `language`.
fn Starts.start_of(self, id: PhraseId, language: Language, pieces: [Piece]) -> Start {
  for piece in pieces {
    start: Start = match piece {
      :gap(_) => :anything
      :words(words) => match letters.first_char(words) {
        some('0'..='9') => :digit
        none => :digit_or_nothing
        else => :anything
      }
      :slot(slot, part) => match @catalog.phrases[id].slots[slot].kind {
        :choice(inner) =>
          @of_choices.get((inner, language, part)) else panic("inner choices come first")
        :number(_) => if can_be_negative(@catalog, id, slot) { :anything } else { :digit }
      }
    }

    if start is not :digit_or_nothing { return start }
  }

  :digit_or_nothing
}

fn can_be_negative(catalog: Catalog, id: PhraseId, slot: Int) -> Bool {
  Reading(catalog, id).values_for(catalog, slot) is some(values) and values.from < 0
}
