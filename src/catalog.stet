// The approved sentences, choices and numbers. A Catalog only comes from `parse`, which checks that
// every phrase is worded in every language, and that no wording leaves out or repeats a slot.
import graph
import ./catalog_file { CatalogError, DraftPair, DraftPhrase, Entry }
import ./hashes
import ./letters
import ./number { Form, Value, Values }
import ./pattern { Pattern, Piece }

pub type Catalog {
  pub readonly languages: List<Text>,
  pub readonly phrases: List<Phrase>,
  pub readonly choices: List<Choice>,
  pub readonly numbers: List<Number>,
  pub readonly sentences: List<PhraseId>,
}

// A position in the catalog's languages.
pub type Language = Int
pub type PhraseId = index of Catalog.phrases
pub type ChoiceId = index of Catalog.choices
pub type NumberId = index of Catalog.numbers

// A sentence, or one option of a choice. It has that sentence's or that choice's name.
pub data Phrase {
  name: Text,
  line: Int,
  slots: List<Slot>,
  patterns: List<Pattern>,
  pair: Pair? = none,
}

pub data Slot { name: Text, kind: SlotKind }
pub type SlotKind = choice(ChoiceId) | number(NumberId)
pub data Choice { name: Text, line: Int, options: List<PhraseId> }
pub data Number { line: Int, values: Values, forms: List<Form> }

// The two number slots of a phrase's "where". The value in `low` has to be less than that in
// `high`.
pub data Pair { low: Int, high: Int } where low != high

pub fn Catalog.find_language(self, name: Str) -> Language? {
  @languages.find_where(known => known == name)
}

// Returns none if the slot is for a choice.
pub fn Catalog.values_of(self, slot: Slot) -> Values? {
  :number(id) = slot.kind else return none
  @numbers.get(Int(id))?.values
}

pub spec fn Catalog.allows(self, id: PhraseId, slot: Int, value: Value) -> Bool {
  @phrases.get(Int(id)) is some(phrase)
    and phrase.slots.get(slot) is some(own)
    and @values_of(own) is some(values)
    and values.has(value)
}

// One part of a phrase's wording, or nothing if there's no such part.
pub spec fn Catalog.pieces(self, id: PhraseId, language: Language, part: Int) -> [Piece] {
  phrase = @phrases.get(Int(id)) else return []
  wording = phrase.patterns.get(language) else return []
  wording.parts.get(part) else []
}

// How many parts a phrase's wording has.
pub spec fn Catalog.parts_of(self, id: PhraseId, language: Language) -> Int {
  phrase = @phrases.get(Int(id)) else return 0
  wording = phrase.patterns.get(language) else return 0
  wording.parts.size
}

pub spec fn Catalog.options_of(self, slot: Slot) -> [PhraseId] {
  :choice(id) = slot.kind else return []
  choice = @choices.get(Int(id)) else return []
  choice.options
}

// Whatever fills one of the phrase's slots, its wording has a place for each part of it.
pub spec fn Catalog.places_slots(self, phrase: Phrase, language: Language) -> Bool {
  0 <= language < phrase.patterns.size
    and (every index, slot in phrase.slots {
      @places(phrase.patterns[language], index, slot, language)
    })
}

pub spec fn Catalog.places(
  self,
  wording: Pattern,
  index: Int,
  slot: Slot,
  language: Language,
) -> Bool {
  if slot.kind is :number(_) { return has_places(wording, index, 1) }

  every option in @options_of(slot) { has_places(wording, index, @parts_of(option, language)) }
}

pub spec fn has_places(wording: Pattern, slot: Int, part_count: Int) -> Bool {
  every part in 0..part_count {
    any pieces in wording.parts { pieces.has(:slot(slot, part)) }
  }
}

// In every language, each phrase has a wording that places its slots, and no sentence is split.
pub spec fn Catalog.is_complete(self) -> Bool {
  every language in 0..@languages.size {
    (every phrase in @phrases { @places_slots(phrase, language) })
      and (every id in @sentences { @parts_of(id, language) <= 1 })
  }
}

// Each of the phrase's patterns was read from one of its own lines, which names that language.
pub spec fn Phrase.is_from(self, lines: [Text], languages: [Text]) -> Bool {
  @patterns.size == languages.size
    and (every language, wording in @patterns {
      catalog_file.is_approved(
        lines,
        @line,
        languages[language],
        wording,
        @slots.map(slot => slot.name),
      )
    })
}

pub spec fn Catalog.is_from(self, lines: [Text]) -> Bool {
  every phrase in @phrases { phrase.is_from(lines, @languages) }
}

pub fn parse(text: Str) -> Catalog {
  claim if succeeds { result.is_complete() }
  claim if succeeds { result.is_from(catalog_file.lines_of(text)) }

  outline = catalog_file.parse(text)
  var catalog = Catalog {
    languages: outline.languages,
    phrases: [],
    choices: [],
    numbers: [],
    sentences: [],
  }

  // A slot may name a choice or a number that comes later, so those are all added first.
  var kinds = Map<Text, SlotKind>(), names = Set<(Bool, Text)>()
  for entry in outline.entries {
    // Choices and numbers share their names, since a slot can be either.
    if not names.add((entry.kind is :sentence, entry.name)) {
      fail CatalogError { line: entry.line, message: "{entry.name} is defined twice" }
    }

    match entry.kind {
      :sentence => {}
      :choice => {
        catalog.choices.push(Choice { name: entry.name, line: entry.line, options: [] })
        kinds[entry.name] = :choice(ChoiceId.at(catalog.choices, catalog.choices.size - 1))
      }
      :number(values, given) => {
        forms = forms_in_order(given, catalog.languages, entry.line)
        catalog.numbers.push(Number { line: entry.line, values, forms })
        kinds[entry.name] = :number(NumberId.at(catalog.numbers, catalog.numbers.size - 1))
      }
    }
  }

  spec lines = catalog_file.lines_of(text)
  for entry in outline.entries { catalog.add_phrases(entry, kinds, proof_only(lines)) }

  if catalog.sentences.is_empty() {
    fail CatalogError { line: none, message: "it has no sentences" }
  }

  catalog.check_splits()
  for phrase in catalog.phrases { catalog.check_slots(phrase) }
  innermost_first = catalog.innermost_first()
  catalog.check_sentences_have_words(innermost_first)
  hashes.check_catalog(catalog, innermost_first)
  catalog
}

fn forms_in_order(forms: Map<Text, Form>, languages: [Text], line: Int) -> List<Form> {
  languages.map(language => {
    forms.get(language)
      else fail CatalogError { line, message: "the form in {language} is missing" }
  })
}

fn Catalog.add_phrases(
  edit self,
  entry: Entry,
  kinds: Map<Text, SlotKind>,
  lines: ProofOnly<List<Text>>,
) {
  proved require @is_from(lines), entry.is_from(lines)
  claim if succeeds { @is_from(lines) }

  if entry.kind is :choice and entry.phrases.is_empty() {
    fail CatalogError { line: entry.line, message: "{entry.name} has no options" }
  }

  for draft in entry.phrases {
    var phrase = resolve(entry.name, draft, @languages, kinds)
    if draft.pair is some(pair) { phrase.pair = @resolve_pair(pair, phrase.slots) }
    @phrases.push(phrase)
    id = PhraseId.at(@phrases, @phrases.size - 1)
    if entry.kind is :sentence {
      @sentences.push(id)
    } else {
      some(:choice(choice)) = kinds.get(entry.name) else panic("it was added")
      @choices[choice].options.push(id)
    }
  }
}

fn resolve(name: Str, draft: DraftPhrase, languages: [Text], kinds: Map<Text, SlotKind>) -> Phrase {
  claim if succeeds {
    result.line == draft.line
      and result.slots.map(slot => slot.name) == draft.slot_names
      and result.patterns.size == languages.size
      and (every at, language in languages { draft.patterns.get(language) == result.patterns[at] })
  }

  line = draft.line
  var phrase = Phrase { name, line, slots: [], patterns: [] }
  for language in languages {
    wording = draft.patterns.get(language)
      else fail CatalogError { line, message: "the wording in {language} is missing" }

    phrase.patterns.push(wording)
  }

  for slot_name in draft.slot_names {
    choice_name = pattern.choice_name(slot_name)
    kind = kinds.get(choice_name)
      else fail CatalogError { line, message: "there's no choice named {choice_name}" }

    phrase.slots.push(Slot { name: slot_name, kind })
  }

  phrase
}

fn Catalog.resolve_pair(self, draft: DraftPair, slots: [Slot]) -> Pair {
  line = draft.line
  (low, low_values) = @number_slot(slots, draft.low, line)
  (high, high_values) = @number_slot(slots, draft.high, line)
  if low == high {
    fail CatalogError { line, message: `"where" needs two different slots` }
  }

  if low_values.from >= high_values.to {
    fail CatalogError { line, message: "{draft.low} can never be less than {draft.high}" }
  }

  Pair { low, high }
}

fn Catalog.number_slot(self, slots: [Slot], name: Str, line: Int) -> (Int, Values) {
  if slots.find_where(slot => slot.name == name) is some(index)
      and @values_of(slots[index]) is some(values) {
    return (index, values)
  }

  fail CatalogError { line, message: "{name} isn't a number slot of this sentence or option" }
}

fn Catalog.part_count(self, choice: Choice, language: Language) -> Int {
  @phrases[choice.options[0]].patterns[language].parts.size
}

fn Catalog.slot_part_count(self, slot: Slot, language: Language) -> Int {
  match slot.kind {
    :choice(id) => @part_count(@choices[id], language)
    :number(_) => 1
  }
}

spec fn Catalog.is_split_alike(self, choice: Choice, language: Language) -> Bool {
  every id in choice.options {
    @parts_of(id, language) == @parts_of(choice.options[0], language)
  }
}

spec fn Catalog.has_even_splits(self, language: Language) -> Bool {
  (every id in @sentences { @parts_of(id, language) <= 1 })
    and (every choice in @choices { @is_split_alike(choice, language) })
}

fn Catalog.check_splits(self) {
  claim if succeeds {
    every language in 0..@languages.size { @has_even_splits(language) }
  }

  for language, language_name in @languages {
    for id in @sentences {
      if @phrases[id].patterns[language].parts.size > 1 {
        fail CatalogError { line: @phrases[id].line, message: "only an option can be split by |" }
      }
    }

    for at, choice in @choices {
      invariant every done in @choices[..at] { @is_split_alike(done, language) }

      expected = @part_count(choice, language)
      for id in choice.options {
        if @phrases[id].patterns[language].parts.size != expected {
          parts = expected.with_noun("part", "parts")
          message =
            "in {language_name}, each option of {choice.name} needs {parts}, as the first has"
          fail CatalogError { line: @phrases[id].line, message }
        }
      }
    }
  }
}

// Each language has to place each part of each slot exactly once.
fn Catalog.check_slots(self, phrase: Phrase) {
  proved require every language in 0..@languages.size { @has_even_splits(language) }
  claim if succeeds {
    every language in 0..@languages.size { @places_slots(phrase, language) }
  }

  for language, language_name in @languages {
    parts = phrase.patterns[language].parts
    pieces = parts.flat_map(part => copy part)
    for index, slot in phrase.slots {
      invariant every done in 0..index {
        @places(phrase.patterns[language], done, phrase.slots[done], language)
      }

      part_count = @slot_part_count(slot, language)
      uses = pieces.count(piece => piece is :slot(used, _) and used == index)
      has_every_part = every part in 0..part_count { parts.any(own => own.has(:slot(index, part))) }
      if uses == part_count and has_every_part { continue }

      wanted = if part_count == 1 {
        "\{{slot.name}}"
      } else {
        "each of \{{slot.name}.1} to \{{slot.name}.{part_count}}"
      }

      message = "the wording in {language_name} has to have {wanted} exactly once"
      fail CatalogError { line: phrase.line, message }
    }
  }
}

// Orders the choices so that each comes after those that it contains.
fn Catalog.innermost_first(self) -> List<ChoiceId> {
  inner = @choices.map(choice => {
    choice.options.flat_map(id => @phrases[id].slots.filter_map(slot => {
      if slot.kind is :choice(nested) { Int(nested) } else { none }
    }))
  })

  order = graph.Graph.of_lists(inner).reverse_toposort() catch cycle {
    first = @choices[Int(cycle.nodes[0])]
    path = cycle.nodes.map(node => @choices[Int(node)].name).join(" > ")
    message = "a choice can't contain itself: {path} > {first.name}"
    fail CatalogError { line: first.line, message }
  }

  order.map(node => ChoiceId.at(@choices, node))
}

// A sentence that could come out with no words would vanish from that language's edition.
fn Catalog.check_sentences_have_words(self, innermost_first: [ChoiceId]) {
  for language, language_name in @languages {
    var wordless = Set<ChoiceId>()
    for choice in innermost_first {
      options = @choices[choice].options
      if options.any(id => @phrases[id].can_be_wordless(language, wordless)) {
        _ = wordless.add(choice)
      }
    }

    for id in @sentences {
      if @phrases[id].can_be_wordless(language, wordless) {
        message = "in {language_name}, this sentence can come out with no words"
        fail CatalogError { line: @phrases[id].line, message }
      }
    }
  }
}

fn Phrase.can_be_wordless(self, language: Language, wordless: Set<ChoiceId>) -> Bool {
  @slots.all(slot => slot.kind is :choice(id) and wordless.has(id))
    and not @patterns[language].parts.any(part => part.any(has_word))
}

fn has_word(piece: Piece) -> Bool {
  piece is :words(text)
    and text.char_list().any(c => letters.is_letter_or_number(c) and not letters.is_invisible(c))
}
