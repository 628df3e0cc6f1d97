// Checks that only a digit can follow a wording's #. Otherwise approved text would be taken for a
// note, wherever that # began a line.
part of catalog

// How some pieces can begin, whatever is chosen. Each case allows more than the one before.
type Start = digit | digit_or_nothing | anything

// How each part of a choice's options can begin, in each language.
type Starts = Map<(ChoiceId, Language, Int), Start>

fn Catalog.check_hashes(self, innermost_first: [ChoiceId]) {
  starts = @starts_of_choices(innermost_first)
  for phrase in @phrases {
    for language, wording in phrase.patterns {
      for pieces in wording.parts {
        for at, piece in pieces {
          if piece is :words(words) and words.ends_with("#") {
            @check_after_hash(phrase, language, pieces[at + 1..], starts)
          }
        }
      }
    }
  }
}

// A # inside a run of words was checked as the wording was read. That leaves a slot or {} after it.
fn Catalog.check_after_hash(
  self,
  phrase: Phrase,
  language: Language,
  rest: [Piece],
  starts: Starts,
) {
  line = phrase.patterns[language].line
  if rest is [:slot(slot, _), ..] and @start_of(phrase, language, rest[..1], starts) is not :digit {
    message = "\{{phrase.slots[slot].name}} follows #, so it always has to begin with a digit"
    fail CatalogError { line, message }
  }

  if @start_of(phrase, language, rest, starts) is not :digit {
    fail CatalogError { line, message: "#\{} has to be followed by a digit" }
  }
}

fn Catalog.starts_of_choices(self, innermost_first: [ChoiceId]) -> Starts {
  var starts: Starts = Map()
  for choice in innermost_first {
    for id in @choices[choice].options {
      option = @phrases[id]
      for language, wording in option.patterns {
        for part, pieces in wording.parts {
          start = @start_of(option, language, pieces, starts)
          edit widest = starts.get_or_insert((choice, language, part), start)
          if Int(start) > Int(widest) { widest = start }
        }
      }
    }
  }

  starts
}

// The `pieces` are from the phrase's wording in `language`.
fn Catalog.start_of(
  self,
  phrase: Phrase,
  language: Language,
  pieces: [Piece],
  starts: Starts,
) -> Start {
  for piece in pieces {
    start: Start = match piece {
      :gap(_) => :anything
      :words(words) => match letters.first_char(words) {
        some('0'..='9') => :digit
        none => :digit_or_nothing
        else => :anything
      }
      :slot(slot, part) => match phrase.slots[slot].kind {
        :choice(id) => starts.get((id, language, part)) else panic("inner choices come first")
        :number(id) => if @can_be_negative(phrase, slot, id) { :anything } else { :digit }
      }
    }

    if start is not :digit_or_nothing { return start }
  }

  :digit_or_nothing
}

// A "where" may rule out all of a number's negative values.
fn Catalog.can_be_negative(self, phrase: Phrase, slot: Int, id: NumberId) -> Bool {
  own = @numbers[id].values
  if phrase.pair is some(pair)
      and slot == pair.high
      and @values_of(phrase.slots[pair.low]) is some(low) {
    own.above(low.from) is some(left) and left.from < 0
  } else {
    own.from < 0
  }
}
