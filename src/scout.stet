// Finds the offers that can lead to a full stop, which can depend on options that come long after
// the fault. So the scout goes on from each fault as if the rest of the pattern had been typed, and
// sees how it can end.
//
// It goes through slots and split choices as the matcher does. But it follows patterns that have
// failed, and has no use for translations, so it doesn't keep the options that it chose.
import ./catalog { Catalog, ChoiceId, Language, NumberId, PhraseId }
import ./letters
import ./number { Form, Value, Values }
import ./reading { Reading }
import ./scanner { Cursor, Scanner }
import ./typed

// How a pattern's words end so far. A gap only matters after a full stop.
type Ending = no_full_stop | full_stop | full_stop_and_gap

fn Ending.after_gap(self) -> Ending {
  if self is :full_stop { :full_stop_and_gap } else { self }
}

fn Ending.after(self, words: Str) -> Ending {
  var ending = self
  for c in words.chars {
    if letters.is_invisible(c) { continue }

    ending = if c.is_space() {
      ending.after_gap()
    } else if typed.is_final_char(
      c,
      is_after_space: ending is :full_stop_and_gap,
      follows_final: ending is not :no_full_stop,
    ) {
      :full_stop
    } else {
      :no_full_stop
    }
  }

  ending
}

// Returns true if a sentence that ends with these words is never a heading.
pub fn ends_with_full_stop(words: Str) -> Bool {
  Ending.no_full_stop.after(words) is not :no_full_stop
}

// Past a fault, there's no typed text to follow.
type Place = in_text(Cursor) | past_fault(Ending)

// What a pattern wanted, and wasn't typed at `cursor`.
data Fault { cursor: Cursor, wanted: Wanted }
type Wanted = words(Text) | number(Values, Form)

// Where one part of a split choice began and ended.
data Span { slot: Int, part: Int, from: Place, to: Place }

// One way through a phrase. Only the number slots of its reading are filled, for its "where".
data Trail {
  reading: Reading,
  place: Place,
  parts_left: Int,         // of its own phrase
  spans: List<Span> = [],  // of the slots that have parts still to come
  fault: Int? = none,      // in the scout's `faults`
}

pub type Scout {
  catalog: read Catalog,
  source: Language,
  scanner: Scanner,  // Its stop has every offer, and so is never shown.
  known: Map<(ChoiceId, List<Span>, Int, Place), List<Trail>> = Map(),  // from follow_choice
  faults: List<Fault> = [],
}

pub fn Scout.new(catalog: Catalog, source: Language, take scanner: Scanner) -> Scout {
  Scout { catalog, source, scanner }
}

// Records where the sentence stops in `shown`, but leaves out the offers that only lead to a
// heading.
pub fn Scout.record_offers(edit self, sentence: PhraseId, edit shown: Scanner) {
  for trail in @follow_phrase(sentence, 0, :in_text(Cursor { at: @scanner.start })) {
    match trail.place {
      :in_text(cursor) => _ = shown.match_end(cursor)
      :past_fault(:no_full_stop) => {}
      :past_fault(:full_stop | :full_stop_and_gap) => {
        // Matching it again records its offer.
        fault = @faults[trail.fault else panic("a finished trail knows its fault")]
        match fault.wanted {
          :words(words) => _ = shown.match_words(words, fault.cursor)
          :number(values, form) => _ = shown.match_number(values, form, fault.cursor)
        }
      }
    }
  }
}

fn Scout.follow_phrase(edit self, id: PhraseId, part: Int, place: Place) -> List<Trail> {
  parts_left = @catalog.phrases[id].patterns[@source].parts.size
  @follow_part(Trail { reading: Reading(@catalog, id), place, parts_left }, part)
}

fn Scout.follow_part(edit self, take begun: Trail, part: Int) -> List<Trail> {
  phrase = @catalog.phrases[begun.reading.phrase]
  var trails: List<Trail> = [begun]
  for piece in phrase.patterns[@source].parts[part] {
    match piece {
      :gap(_) => for edit trail in trails { trail.place = trail.place.after_gap() }
      :words(words) => for edit trail in trails { @follow_words(edit trail, words) }
      :slot(slot, inner_part) => {
        var advanced = List<Trail>()
        for trail in trails {
          advanced.append(match phrase.slots[slot].kind {
            :choice(id) => @follow_slot(trail, slot, id, inner_part)
            :number(id) => @follow_number(trail, slot, id)
          })
        }

        trails = @distinct(advanced)
      }
    }
  }

  for edit trail in trails { trail.parts_left -= 1 }
  trails
}

fn Place.after_gap(self) -> Place {
  match self {
    :in_text(cursor) => :in_text(Cursor { ..cursor, has_gap: true })
    :past_fault(ending) => :past_fault(ending.after_gap())
  }
}

fn Scout.follow_words(edit self, edit trail: Trail, words: Str) {
  match trail.place {
    :past_fault(ending) => trail.place = :past_fault(ending.after(words))
    :in_text(cursor) => if @scanner.match_words(words, cursor) is some(after) {
      trail.place = :in_text(after)
    } else {
      trail.fault = @add_fault(cursor, :words(words))
      trail.place = :past_fault(@ending_at(cursor).after(words))
    }
  }
}

fn Scout.follow_number(edit self, outer: Trail, slot: Int, id: NumberId) -> List<Trail> {
  // Every value ends with a digit.
  var passed = Trail { ..outer, place: :past_fault(:no_full_stop) }
  :in_text(cursor) = outer.place else return [passed]

  form = @catalog.numbers[id].forms[@source]
  values = outer.reading.values_for(@catalog, slot)
    else panic("a pair can be met, and its first value leaves room for the second")

  var trails = @scanner.match_number(values, form, cursor).map(((numeral, after)) => {
    var filled = Trail { ..outer, place: :in_text(after) }
    filled.reading.fillers[slot] = :number(id, numeral)
    filled
  })

  // The number is offered even if a value matched, so that offer is always followed too.
  passed.fault = @add_fault(cursor, :number(values, form))
  trails.push(passed)
  trails
}

fn Scout.add_fault(edit self, cursor: Cursor, take wanted: Wanted) -> Int {
  @faults.push(Fault { cursor, wanted })
  @faults.size - 1
}

// Returns how the text that matched ends.
fn Scout.ending_at(self, cursor: Cursor) -> Ending {
  if not @scanner.paragraph.follows_full_stop(cursor.at) { return :no_full_stop }
  if cursor.has_gap { :full_stop_and_gap } else { :full_stop }
}

// A split choice is only made at its last part, so a fault in an earlier one isn't known until
// then.
fn Scout.follow_slot(
  edit self,
  outer: Trail,
  slot: Int,
  choice: ChoiceId,
  part: Int,
) -> List<Trail> {
  options = @follow_choice(choice, outer.spans.filter(span => span.slot == slot), part, outer.place)
  if options.any(option => option.parts_left > 0) {
    return Set.of(options.map(option => option.place)).keys().map(to => {
      Trail {
        ..outer,
        place: to,
        spans: outer.spans + [Span { slot, part, from: outer.place, to }],
      }
    })
  }

  options.map(option => {
    var filled = Trail { ..outer, place: option.place, fault: option.fault else outer.fault }
    filled.spans.retain(span => span.slot != slot)
    filled
  })
}

// Follows one part of each option whose other parts so far took the `earlier` spans.
fn Scout.follow_choice(
  edit self,
  choice: ChoiceId,
  earlier: [Span],
  part: Int,
  place: Place,
) -> List<Trail> {
  key = (choice, copy earlier, part, place)
  if @known.get(key) is some(trails) { return trails }

  var found = List<Trail>()
  if earlier.last() is some(last) {
    for begun in @follow_choice(choice, earlier[..earlier.size - 1], last.part, last.from) {
      if begun.place == last.to { found.append(@follow_part(Trail { ..begun, place }, part)) }
    }
  } else {
    for id in @catalog.choices[choice].options { found.append(@follow_phrase(id, part, place)) }
  }

  trails = @distinct(found)
  @known[key] = trails
  trails
}

// Keeps the first of the trails that have the same fault, and will go the same way from here on.
fn Scout.distinct(self, take trails: List<Trail>) -> List<Trail> {
  if trails.size < 2 { return trails }

  var seen = Set<(Place, PhraseId?, List<Span>, Int?, Value?)>()
  trails.retain(trail => {
    unfinished: PhraseId? = if trail.parts_left > 0 { trail.reading.phrase } else { none }
    seen.add(
      (trail.place, unfinished, trail.spans, trail.fault, trail.reading.unpaired_value(@catalog))
    )
  })

  trails
}
