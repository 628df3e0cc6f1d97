// Makes up a small catalog, and writes out all that it can say by plain substitution. It uses so
// few words that many of its sentences are ambiguous. It calls none of the program's code.
import random

pub const languages: List<Text> = ["x", "y", "z"]

// These markers carry what plain substitution would lose. None is in a catalog or an edition.
const kept_space = "_"      // is a space that the translator put before closing punctuation
const spaced_bracket = "~"  // follows a "(" that has a space right after it, in the same wording
const slot_end = "^"        // follows a slot that follows a #, so that an empty one can be seen
const fraction = "="        // comes before a number's mark, so that it's spaced like any word
const untyped_start = "<"   // comes before a group mark that's in the editions, but isn't typed
const untyped_end = ">"     // follows that group mark

// Some text for each part, in each language.
type Wordings = List<List<Text>>

// A number is a choice that has a value for each of its expansions.
data Choice { part_counts: List<Int>, expansions: List<Wordings>, values: List<Int> = [] }

// A number's step and all of its values, as one language writes them.
pub data Scale { step: Text, values: List<Text> }

// Each row is one reading, in each language. Each number has a scale for each language.
// On each of the `stray_hashes` lines, a slot after a # can be empty or begin with no digit.
// On the `doubtful_hashes` lines, it could if each part of a split choice came from any option.
pub data Model {
  catalog_text: Text,
  rows: List<List<Text>>,
  scales: List<List<Scale>>,
  stray_hashes: List<Int>,
  doubtful_hashes: List<Int>,
}

pub data Style {
  words: List<Text>,
  max_parts: Int,
  endings: List<Text>,
  numbers: Int = 0,
  has_hashed_slots: Bool = false,
}

pub const plain = Style { words: ["a", "a", "b", ","], max_parts: 2, endings: ["."] }

// A sentence with no ending is a heading.
pub const realistic = Style {
  words: [
    "a",
    "A",
    "e",
    "é",
    "É",
    "l'",
    "l’",
    "St.",
    "1,5",
    "-",
    "(",
    "(",
    ")",
    "{kept_space})",
    ",",
    "{kept_space}:",
    "\u{a0}!",
    "«\u{a0}a.\u{a0}»",
  ],
  max_parts: 3,
  endings: [".", ".", "\u{a0}!", "", ""],
}

// Brackets and the spaces around them meet slots and empty options in every way.
pub const bracketed = Style {
  words: ["a", "(", "(", "(", ")", "{kept_space})", "{kept_space}:", "\u{a0}!"],
  max_parts: 2,
  endings: [".", ""],
}

// Numbers run into each other, and into digits and marks that could be their own.
pub const numeric = Style {
  words: ["a", "a", "0", "5", "000", "-", ",", ".", "1,5", "("],
  max_parts: 2,
  endings: [".", ".", ""],
  numbers: 2,
}

// Marks meet digits, in their own wording or in another, with and without spaces between them.
pub const fractional = Style {
  words: ["5", "5", ".", ",", ".5", ",5", "{kept_space}.", "("],
  max_parts: 2,
  endings: [".", ""],
}

// A # can begin a sentence, or a line where one is wrapped.
pub const hashed = Style { words: ["a", "5", "#0", "#9", "("], max_parts: 2, endings: [".", ""] }

// Some slots follow a #, whatever can fill them. So many of these catalogs have to be refused.
pub const hashed_slots = Style {
  words: ["0", "5", "5", "9", "9", "a"],
  max_parts: 2,
  endings: ["."],
  numbers: 1,
  has_hashed_slots: true,
}

// A catalog that's being made up. `choices` has its numbers too.
type Draft {
  style: Style,
  text: Text,
  choices: List<Choice> = [],
  stray_hashes: List<Int> = [],
  doubtful_hashes: List<Int> = [],
  openings: Map<(Int, Int, Int), Openings> = Map(),  // by choice, language and part
}

// An option has a count of parts for each language.
type PhraseKind = sentence | option(part_counts: List<Int>)

// `position` is its choice's, in the draft's `choices`.
data Slot { name: Text, position: Int, choice: Choice }

// Each character that some text can begin with, and "" if it can be empty.
type Openings = Set<Text>

// One way to fill a phrase's slots, with the value in each that's for a number.
data Expansion { wordings: Wordings, values: List<Int?> }

pub fn made_up(edit rng: random.Rng, style: Style) -> Model {
  var draft = Draft { style, text: "languages: {languages.join(" ")}\n" }
  var scales = List<List<Scale>>(), rows = List<List<Text>>()
  for _ in 0..style.numbers { scales.push(draft.add_number(edit rng)) }
  for _ in style.numbers..4 { draft.add_choice(edit rng) }
  for number in 0..2 {
    draft.text.add("sentence s{number}\n")
    for wordings in draft.add_phrase(edit rng, :sentence) {
      rows.push(wordings.map(parts => tidied(parts[0])))
    }
  }

  Model {
    catalog_text: draft.text,
    rows,
    scales,
    stray_hashes: draft.stray_hashes,
    doubtful_hashes: draft.doubtful_hashes,
  }
}

fn Draft.add_choice(edit self, edit rng: random.Rng) {
  @text.add("choice c{@choices.size}\n")
  part_counts = List.filled_by(languages.size, _ => 1 + rng.below(@style.max_parts))
  var expansions = List<Wordings>()
  for _ in 0..=rng.below(3) {
    @text.add("- ")
    expansions.append(@add_phrase(edit rng, :option(part_counts)))
  }

  @choices.push(Choice { part_counts, expansions })
}

const group_marks: List<Text> = ["", ",", ".", "'", "’", " ", "\u{a0}"]

// Adds a number to the catalog's text, and a choice with an option for each of its values.
fn Draft.add_number(edit self, edit rng: random.Rng) -> List<Scale> {
  from = [-100_000, -100, 0, 0, 100, 500, 99_950, 100_000][rng.below(8)]
  step = [5, 50, 100, 500, 1000, 50_000, 100_000][rng.below(7)]
  values = List.filled_by(1 + rng.below(4), steps => from + steps * step)
  bounds = [from, values[values.size - 1], step].map(value => written(value, "", "."))
  @text.add("number c{@choices.size} from {bounds[0]} to {bounds[1]} by {bounds[2]}\n")

  var forms = List<(Text, Text)>()
  for name in languages {
    point = one_of(edit rng, [".", ","])
    group = one_of(edit rng, group_marks.filter(mark => mark != point))
    @text.add("{name}: 1{group}234{point}5\n")
    forms.push((group, point))
  }

  var choice = Choice { part_counts: [1, 1, 1], expansions: [] }
  for value in values {
    for is_typed in [true, false] {
      if not is_typed and value.abs() < 100_000 { continue }

      choice.values.push(value)
      choice.expansions.push(forms.map(((group, point)) => {
        [
          written(
            value,
            if is_typed { group } else { "{untyped_start}{group}{untyped_end}" },
            point,
          ),
        ]
      }))
    }
  }

  @choices.push(choice)
  forms.map(((group, point)) => Scale {
    step: written(step, group, point),
    values: values.map(value => written(value, group, point)),
  })
}

pub fn written(hundredths: Int, group: Str, point: Str) -> Text {
  whole = (hundredths.abs() / 100).with_commas().replace(",", group)
  decimals = (hundredths.abs() % 100).zero_pad(2).trim_suffix("0").trim_suffix("0")
  "{if hundredths < 0 { "-" } else { "" }}{whole}{point}{decimals}".trim_suffix(point)
}

fn as_typed(text: Str) -> Text {
  text.split_text(untyped_end).map(piece => piece.cut_text(untyped_start).0).join("")
}

fn as_printed(text: Str) -> Text { text.replace(untyped_start, "").replace(untyped_end, "") }

// Adds a phrase to the catalog's text, and returns all that it can expand to.
fn Draft.add_phrase(edit self, edit rng: random.Rng, kind: PhraseKind) -> List<Wordings> {
  slots = @draw_slots(edit rng, kind)
  first_line = @text.count("\n") + 1
  var patterns = Wordings()
  for language, name in languages {
    parts = @draw_wording(edit rng, kind, slots, language)
    @text.add("{name}: {parts.join(" | ").replace(kept_space, " ").replace(slot_end, "")}\n")
    patterns.push(parts.map(part => with_brackets_marked(part).replace("\{}", "")))
  }

  kept = @add_where(edit rng, slots, expansions_of(patterns, slots))
  for language, parts in patterns {
    if kept.any(each_one => each_one.wordings[language].any(part => has_stray_hash(part))) {
      @stray_hashes.push(first_line + language)
    }

    fillers = @slot_openings(slots, kept, language)
    if parts.any(part => has_doubtful_hash(part, fillers)) {
      @doubtful_hashes.push(first_line + language)
    }

    if kind is :option(_) { @add_openings(language, parts, fillers) }
  }

  kept.map(
    each_one => each_one.wordings.map(parts => parts.map(part => part.replace(slot_end, "")))
  )
}

// It stops before there are too many expansions to write out.
fn Draft.draw_slots(self, edit rng: random.Rng, kind: PhraseKind) -> List<Slot> {
  (max_slots, max_expansions) = if kind is :sentence { (3, 200) } else { (rng.below(3), 12) }
  var slots = List<Slot>(), count = 1
  for label in 0..min(@choices.size, max_slots) {
    number = rng.below(@choices.size)
    count *= @choices[number].expansions.size
    if count > max_expansions { break }
    slots.push(Slot { name: "c{number}#{label}", position: number, choice: @choices[number] })
  }

  slots
}

// Returns the parts of one wording, which have each part of each slot and a few words.
fn Draft.draw_wording(
  self,
  edit rng: random.Rng,
  kind: PhraseKind,
  slots: [Slot],
  language: Int,
) -> List<Text> {
  var items = slots.flat_map(slot => {
    List.filled_by(slot.choice.part_counts[language], part => "\{{slot.name}.{part + 1}}")
  })

  for edit item in items {
    if @style.has_hashed_slots and rng.below(8) == 0 { item = "#{item}{slot_end}" }
  }

  for _ in 0..rng.below(3) { items.push(one_of(edit rng, @style.words)) }
  if kind is :sentence { items.push("a") }
  rng.shuffle(edit items)

  part_count = if kind is :option(part_counts) { part_counts[language] } else { 1 }
  var parts = List.filled(part_count, Text("\{}"))
  for item in items {
    space = if item is "," | "." | ")" | "\u{a0}!" or rng.below(5) == 0 { "" } else { " " }
    edit part = parts[rng.below(parts.size)]
    part.add(if @style.has_hashed_slots and part == "\{}" { item } else { "{space}{item}" })
  }

  if kind is :sentence { parts[0].add(one_of(edit rng, @style.endings)) }
  parts
}

fn with_brackets_marked(part: Str) -> Text {
  part.replace("( ", "({spaced_bracket} ").replace("({kept_space}", "({spaced_bracket}{kept_space}")
}

fn expansions_of(patterns: Wordings, slots: [Slot]) -> List<Expansion> {
  var expansions: List<Expansion> = [Expansion { wordings: patterns, values: [] }]
  for slot in slots {
    expansions = expansions.flat_map(outer => {
      List.filled_by(slot.choice.expansions.size, at => Expansion {
        wordings: filled(outer.wordings, slot.name, slot.choice.expansions[at]),
        values: outer.values + [slot.choice.values.get(at)],
      })
    })
  }

  expansions
}

// Adds a "where" on two number slots, if some of the expansions meet it. Returns those that are
// left.
fn Draft.add_where(
  edit self,
  edit rng: random.Rng,
  slots: [Slot],
  take expansions: List<Expansion>,
) -> List<Expansion> {
  var numbered = List.filled_by(slots.size, at => at).filter(at => slots[at].choice.values.size > 0)
  rng.shuffle(edit numbered)
  [low, high, ..] = numbered else return expansions
  ordered = expansions.filter(each_one => {
    each_one.values[low] is some(a) and each_one.values[high] is some(b) and a < b
  })

  if ordered.is_empty() { return expansions }

  @text.add("where {slots[low].name} < {slots[high].name}\n")
  ordered
}

fn has_stray_hash(text: Str) -> Bool {
  any at in 0..text.size { text[at] == '#' and text.get(at + 1) is not some('0'..='9') }
}

// Returns the openings of each part of each slot, by how that's written in a wording.
fn Draft.slot_openings(
  self,
  slots: [Slot],
  kept: [Expansion],
  language: Int,
) -> Map<Text, Openings> {
  var fillers = Map<Text, Openings>()
  for at, slot in slots {
    values = kept.filter_map(each_one => each_one.values[at])
    for part in 0..slot.choice.part_counts[language] {
      fillers["\{{slot.name}.{part + 1}}"] = @openings.get((slot.position, language, part))
        else Set.of(values.map(value => Text("{value}"[..1])))
    }
  }

  fillers
}

// The `parts` are an option's, of the choice that's being added.
fn Draft.add_openings(edit self, language: Int, parts: [Text], fillers: Map<Text, Openings>) {
  for part, text in parts {
    @openings.get_or_insert((@choices.size, language, part), Set())
      .add_all(openings_of(text, fillers))
  }
}

fn openings_of(text: Str, fillers: Map<Text, Openings>) -> Openings {
  for slot, own in fillers {
    rest = text.strip_prefix(slot) else continue
    return Set.of(own.keys().flat_map(first => if first.is_empty() {
      openings_of(rest, fillers).keys()
    } else {
      [first]
    }))
  }

  Set.of([Text(text.first_bytes(1))])
}

fn has_doubtful_hash(text: Str, fillers: Map<Text, Openings>) -> Bool {
  fillers.any((slot, own) => text.contains("#{slot}") and own.any(first => first.to_int() is none))
}

pub fn one_of(edit rng: random.Rng, texts: [Text]) -> Text { texts[rng.below(texts.size)] }

fn filled(take outer: Wordings, slot: Str, inner: Wordings) -> Wordings {
  for language, parts in inner {
    for part, words in parts {
      for edit text in outer[language] { text = text.replace("\{{slot}.{part + 1}}", words) }
    }
  }

  outer
}

// Spaces a sentence as an edition does.
pub fn tidied(text: Str) -> Text {
  var marked = ""
  for c in text.chars {
    if c.is_digit() and marked.bytes.last() is some('.' | ',') {
      marked.insert(marked.size - 1, fraction)
    }

    marked.push_char(c)
  }

  var tidy = marked.replace("{kept_space}{fraction}", " {fraction}").words().list().join(" ")
  for attached in [",", ".", ")", kept_space, "\u{a0}"] {
    tidy = tidy.replace(" {attached}", attached)
  }

  tidy.replace(kept_space, " ").replace("( ", "(").replace(spaced_bracket, "").replace(fraction, "")
}

// Returns the one spelling that stands for all those that match `text`.
pub fn key(text: Str) -> Text {
  var simple = text.lower_ascii().replace("É", "é").replace("\u{a0}", " ")
  for apostrophe in ["’", "‘", "ʼ"] { simple = simple.replace(apostrophe, "'") }
  without_space_before_marks(simple.words().list().join(" ")).replace("( ", "(")
}

pub fn without_space_before_marks(text: Str) -> Text {
  text
    .replace(" ,", ",")
    .replace(" .", ".")
    .replace(" :", ":")
    .replace(" !", "!")
    .replace(" )", ")")
}

pub fn is_in_word(c: Char) -> Bool { c is 'a'..='z' | 'A'..='Z' | '0'..='9' | 'é' | 'É' }

pub fn ends_with_full_stop(text: Str) -> Bool {
  var bare = text.replace("\n", " ").replace(" »", "").replace(" )", "")
  for quote in ["'", "«", "»", ")"] { bare = bare.replace(quote, "") }
  bare.bytes.last() is some('.' | '!' | ':')
}

fn capitalized(text: Str) -> Text {
  var chars = text.char_list()
  first = chars.find_where(is_in_word) else panic("a sentence has a letter")
  chars[first] = if chars[first] == 'é' { 'É' } else { chars[first].upper_ascii() }
  Text.from_chars(chars)
}

// Returns the different ways in which each sentence, by its key, translates from `source` to the
// other languages.
pub fn Model.translations(self, source: Int) -> Map<Text, Set<List<Text>>> {
  var found = Map<Text, Set<List<Text>>>()
  for row in @rows {
    others = (row[..source] + row[source + 1..]).map(words => capitalized(as_printed(words)))
    _ = found.get_or_insert(key(as_typed(row[source])), Set()).add(others)
  }

  found
}

// Also leaves out the blank lines that then divide nothing.
pub fn without_notes(text: Str) -> Text {
  paragraphs = text.split_text("\n\n").map(paragraph => {
    paragraph.lines()
      .filter(line => not line.starts_with("#") or line.get(1) is some('0'..='9'))
      .join("\n")
  })

  paragraphs.filter(paragraph => not paragraph.is_empty()).join("\n\n")
}

// Tries every way of dividing `text` into sentences, and returns each different set of editions.
// `text` is spelled as a key is, except for its line breaks.
pub fn editions(
  translations: Map<Text, Set<List<Text>>>,
  text: Str,
  begins_line: Bool = true,
) -> Set<List<Text>> {
  var found = Set<List<Text>>()
  for end in 1..=text.size {
    sentence = text.slice(0, end) else continue
    if sentence.contains("\n\n") { break }
    if not begins_line and not ends_with_full_stop(sentence) { continue }

    firsts = translations.get(key(sentence)) else continue
    if end == text.size { found.add_all(firsts) }

    separator = separator_between(sentence, text[end..]) else continue
    for later in editions(translations, text[end..].trim_start(), separator != " ") {
      for first in firsts {
        _ = found.add(List.filled_by(first.size, at => "{first[at]}{separator}{later[at]}"))
      }
    }
  }

  found
}

// Returns none if a sentence can't end there.
fn separator_between(sentence: Str, rest: Str) -> Text? {
  if sentence.bytes.last() is some(' ' | '\n') { return none }
  if rest.starts_with("\n\n") { return "\n\n" }
  if rest.starts_with("\n") { return "\n" }
  if rest.bytes.first() is some(' ' | ',' | '.' | ':' | '!' | ')')
      and ends_with_full_stop(sentence) {
    " "
  } else {
    none
  }
}
