// Proves that a translation leaves out no option that was chosen.
part of reading

// Follows `path` from slot to slot, to an option that was chosen at any depth.
pub spec fn Reading.nested(self, path: [Int]) -> Reading? {
  decreases path.size

  slot = path.first() else return self
  if 0 <= slot < @fillers.size and @fillers[slot] is some(:option(filler)) {
    filler.nested(path[1..])
  } else {
    none
  }
}

pub spec fn is_inside(run: [Piece], whole: [Piece]) -> Bool {
  any at in 0..=whole.size - run.size { whole[at..at + run.size] == run }
}

// No place, slope or condition is left out: each part of each option that was chosen, at any depth,
// comes out whole in every language.
pub proof fn nothing_is_left_out(
  catalog: Catalog,
  language: Language,
  outer: Reading,
  path: [Int],
  option: Reading,
  part: Int,
) {
  require catalog.is_complete(), 0 <= language < catalog.languages.size, outer.fits(catalog)
  require outer.nested(path) == option, 0 <= part < catalog.parts_of(option.phrase, language)
  decreases path.size
  claim any outer_part in 0..catalog.parts_of(outer.phrase, language) {
    is_inside(option.chosen(catalog, language, part), outer.chosen(catalog, language, outer_part))
  }

  run = option.chosen(catalog, language, part)
  if path.first() is some(slot) and outer.fillers[slot] is some(:option(filler)) {
    nothing_is_left_out(catalog, language, filler.value, path[1..], option, part)
    prove every inner_part in 0..catalog.parts_of(filler.phrase, language) {
      if is_inside(run, filler.chosen(catalog, language, inner_part)) {
        any outer_part in 0..catalog.parts_of(outer.phrase, language) {
          is_inside(run, outer.chosen(catalog, language, outer_part))
        }
      }
    } by {
      phrase = catalog.phrases[outer.phrase]
      if phrase.patterns[language].parts.find_where(pieces => pieces.has(:slot(slot, inner_part)))
          is some(outer_part) {
        slot_keeps_run(
          catalog,
          language,
          outer,
          catalog.pieces(outer.phrase, language, outer_part),
          slot,
          inner_part,
          run,
        )
      }
    }
  }
}

spec fn Filler.chosen(self, catalog: Catalog, language: Language, part: Int) -> [Piece] {
  match self {
    :option(inner) => inner.chosen(catalog, language, part)
    :number(id, numeral) => digits(catalog, language, id, numeral, :approved)
  }
}

proof fn slot_keeps_run(
  catalog: Catalog,
  language: Language,
  outer: Reading,
  pieces: [Piece],
  slot: Int,
  part: Int,
  run: [Piece],
) {
  require 0 <= slot < outer.fillers.size, pieces.size > 0
  require any piece in pieces { piece is :slot(s, p) and s == slot and p == part }
  require outer.fillers[slot] is some(filler)
    and is_inside(run, filler.chosen(catalog, language, part))
  decreases pieces.size
  claim is_inside(run, outer.filled(catalog, language, pieces, :approved))

  before = pieces[..pieces.size - 1]
  last = pieces[pieces.size - 1]
  if not (last is :slot(s, p) and s == slot and p == part) {
    slot_keeps_run(catalog, language, outer, before, slot, part, run)
  }

  if last is :slot(s, p) and 0 <= s < outer.fillers.size and outer.fillers[s] is some(filler) {
    inside_either(
      run,
      outer.filled(catalog, language, before, :approved),
      filler.chosen(catalog, language, p),
    )
  }
}

proof fn inside_either(run: [Piece], a: [Piece], b: [Piece]) {
  claim if is_inside(run, a) or is_inside(run, b) { is_inside(run, a + b) }
}
