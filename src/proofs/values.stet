// Proves that the values in a translation are allowed, in order, and not left out.
part of reading

// At any depth, a value is one that the catalog allows in its slot, and it's written in its phrase
// in the language's own form. That phrase comes out whole, by `nothing_is_left_out`.
pub proof fn value_is_written(
  catalog: Catalog,
  language: Language,
  sentence: Reading,
  path: [Int],
  inner: Reading,
  slot: Int,
  id: NumberId,
  numeral: Numeral,
) {
  require catalog.is_complete(), 0 <= language < catalog.languages.size
  require sentence.fits(catalog), sentence.nested(path) == inner
  require 0 <= slot < inner.fillers.size, inner.fillers[slot] == Filler.number(id, numeral)
  claim catalog.allows(inner.phrase, slot, numeral.value)
  claim any part in 0..catalog.parts_of(inner.phrase, language) {
    is_inside(
      digits(catalog, language, id, numeral, :approved),
      inner.chosen(catalog, language, part),
    )
  }

  nested_fits(catalog, sentence, path, inner)
  run = digits(catalog, language, id, numeral, :approved)
  parts = catalog.phrases[inner.phrase].patterns[language].parts
  if parts.find_where(pieces => pieces.has(:slot(slot, 0))) is some(part) {
    slot_keeps_run(
      catalog,
      language,
      inner,
      catalog.pieces(inner.phrase, language, part),
      slot,
      0,
      run,
    )
  }
}

// No range runs backward or is empty, however deep it's nested.
pub proof fn pair_is_in_order(catalog: Catalog, sentence: Reading, path: [Int], inner: Reading) {
  require sentence.fits(catalog), sentence.nested(path) == inner
  claim if catalog.phrases.get(Int(inner.phrase))?.pair is some(pair) {
    if inner.value_in(pair.low) is some(low) and inner.value_in(pair.high) is some(high) {
      low < high
    }
  }
}

proof fn nested_fits(catalog: Catalog, outer: Reading, path: [Int], inner: Reading) {
  require outer.fits(catalog), outer.nested(path) == inner
  decreases path.size
  claim inner.fits(catalog)

  if path.first() is some(slot) and outer.fillers[slot] is some(:option(filler)) {
    nested_fits(catalog, filler.value, path[1..], inner)
  }
}
