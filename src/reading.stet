// A reading is a sentence with an option or a value for each of its slots. It's the same in every
// language, so translating is only a matter of spelling it in another.
part ranges, proofs/left_out, proofs/values

import ./capitals { capitalized, is_capitalized }
import ./catalog { Catalog, Language, NumberId, Pair, PhraseId }
import ./letters { without_spaces }
import ./number { Numeral, Value, Values }
import ./pattern { Piece, words_in }
import ./spaces

// While it's being matched, a slot has no filler until its last part is reached.
pub data Reading { phrase: PhraseId, fillers: List<Filler?> }
pub type Filler = option(Frozen<Reading>) | number(NumberId, Numeral)

// Whether values have the group marks that their forms call for, or just those that were typed.
pub type Grouping = approved | typed

// Returns a reading of the phrase in which no slot is filled yet.
pub fn Reading.new(catalog: Catalog, phrase: PhraseId) -> Reading {
  Reading { phrase, fillers: List.filled(catalog.phrases[phrase].slots.size, none) }
}

// Returns a finished reading of a sentence as it's printed in `language`.
pub fn Reading.translate(self, catalog: Catalog, language: Language) -> Text {
  // It's the words of the chosen options, all of them and in order, with one capital letter.
  claim any plain: Text {
    without_spaces(plain.bytes) == words_in(@chosen(catalog, language, 0))
      and is_capitalized(result, plain)
  }

  claim every piece in @chosen(catalog, language, 0) { piece is not :slot(_, _) }

  capitalized(spaces.join(@expand(catalog, language, 0)))
}

pub fn Reading.value_in(self, slot: Int) -> Value? {
  if 0 <= slot < @fillers.size and @fillers[slot] is some(:number(_, numeral)) {
    numeral.value
  } else {
    none
  }
}

// Returns each part as far as it's known. Readings with the same sketch will translate alike, if
// their empty slots are filled alike, whatever surrounds them.
pub fn Reading.sketch(self, catalog: Catalog, language: Language) -> List<Text> {
  var sketches = List<Text>()
  for part in 0..catalog.phrases[@phrase].patterns[language].parts.size {
    spaces.add_sketches(edit sketches, @expand(catalog, language, part))
  }

  sketches
}

// A value in its number's form for `language`. It has the form's group mark, unless `grouping` asks
// for it as it was typed, and it was typed without one.
pub spec fn digits(
  catalog: Catalog,
  language: Language,
  id: NumberId,
  numeral: Numeral,
  grouping: Grouping,
) -> [Piece] {
  approved = catalog.numbers.get(Int(id)) else return []
  form = approved.forms.get(language) else return []
  [:words(form.write(numeral.value, grouping is :approved or numeral.is_grouped))]
}

// This is only here to show that the recursions below end.
pub spec fn Reading.phrase_count(self) -> Int {
  claim result > 0
  claim every filler in @fillers {
    if filler is some(:option(inner)) { inner.phrase_count() < result }
  }

  1 + @fillers.sum(filler => if filler is some(:option(inner)) { inner.phrase_count() } else { 0 })
}

// The pattern of the phrase that was chosen, with each filled slot replaced by the option or the
// value that was chosen for it, and so on down.
pub spec fn Reading.chosen(self, catalog: Catalog, language: Language, part: Int) -> [Piece] {
  @filled(catalog, language, catalog.pieces(@phrase, language, part), :approved)
}

pub spec fn Reading.filled(
  self,
  catalog: Catalog,
  language: Language,
  pieces: [Piece],
  grouping: Grouping,
) -> [Piece] {
  decreases (@phrase_count(), pieces.size)

  last = pieces.last() else return []
  before = @filled(catalog, language, pieces[..pieces.size - 1], grouping)
  if last is :slot(slot, part) and 0 <= slot < @fillers.size and @fillers[slot] is some(filler) {
    match filler {
      :option(inner) => before
        + inner.filled(catalog, language, catalog.pieces(inner.phrase, language, part), grouping)
      :number(id, numeral) => before + digits(catalog, language, id, numeral, grouping)
    }
  } else {
    before + [last]
  }
}

spec fn Reading.breaks(self, pair: Pair) -> Bool {
  @value_in(pair.low) is some(low) and @value_in(pair.high) is some(high) and low >= high
}

// Each filled slot has one of its own choice's options or its own number's values, and no pair
// breaks its "where", and so on down.
pub spec fn Reading.fits(self, catalog: Catalog) -> Bool {
  decreases @phrase_count()

  phrase = catalog.phrases.get(Int(@phrase)) else return false
  @fillers.size == phrase.slots.size
    and not (phrase.pair is some(pair) and @breaks(pair))
    and (every index, filler in @fillers {
      match filler {
        none => true
        some(:option(inner)) =>
          catalog.options_of(phrase.slots[index]).has(inner.phrase) and inner.fits(catalog)
        some(:number(id, numeral)) => phrase.slots[index].kind == :number(id)
          and catalog.numbers.get(Int(id)) is some(own)
          and own.values.has(numeral.value)
      }
    })
}

// What has to be typed for this sentence, apart from spaces.
pub spec fn Reading.spelling(self, catalog: Catalog, language: Language) -> [Int] {
  pieces = @filled(catalog, language, catalog.pieces(@phrase, language, 0), :typed)
  letters.spelling(pattern.visible_in(pieces))
}

// Returns one part of the phrase's pattern, with each slot that has a filler replaced by it.
pub fn Reading.expand(
  self,
  catalog: Catalog,
  language: Language,
  part: Int,
  grouping: Grouping = :approved,
) -> List<Piece> {
  claim result == @filled(catalog, language, catalog.pieces(@phrase, language, part), grouping)

  var pieces = List<Piece>()
  for piece in catalog.phrases[@phrase].patterns[language].parts[part] {
    if piece is :slot(slot, inner_part) and @fillers[slot] is some(filler) {
      match filler {
        :option(inner) => pieces.append(inner.expand(catalog, language, inner_part, grouping))
        :number(id, numeral) => {
          form = catalog.numbers[id].forms[language]
          pieces.push(
            :words(form.write(numeral.value, grouping is :approved or numeral.is_grouped))
          )
        }
      }
    } else {
      pieces.push(piece)
    }
  }

  pieces
}
