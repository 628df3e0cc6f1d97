// Mistypes the model's sentences, and judges each report by all that the catalog can produce.
import random
import /src/bulletin { Miss }
import /src/catalog
import /src/matcher { Matcher }
import /src/stop { Next }
import ./forecaster
import ./model

// `text` was unmatched. It's spelled as a key is, and so are the sentences that were `possible` in
// its place. The `scales` are those of the catalog's numbers, in its language.
pub data Typo { text: Text, miss: Miss, possible: List<Text>, scales: List<model.Scale> = [] }

// `before` is what's typed on the line before the mistyped sentence.
pub table Position | before: Str {
  first_on_line    | ""
  mid_line         | "o. "
}

// Makes up a catalog, and returns some typos in each of its languages.
pub fn drawn(seed: Int, style: model.Style, position: Position) -> List<Typo> {
  var rng = random.new(seed), typos = List<Typo>()
  made_up = model.made_up(edit rng, style)
  phrases = catalog.parse(made_up.catalog_text + "sentence first\nx: o.\ny: o.\nz: o.")
  for source in 0..model.languages.size {
    matcher = Matcher { catalog: phrases, source, limit: 2 }
    scales = made_up.scales.map(own => own[source])
    sentences = made_up.translations(source).keys() + ["o."]
    possible =
      sentences.filter(other => position is :first_on_line or model.ends_with_full_stop(other))
    for _ in 0..12 {
      text = forecaster.with_typo(edit rng, model.one_of(edit rng, sentences))
      typed = forecaster.disguised(edit rng, "{position.before}{text}")
      found = bulletin.read_sentences(matcher, typed).get(if position is :mid_line { 1 } else { 0 })
      :unmatched(miss) = found?.outcome else continue
      expect not possible.has(text)
      typos.push(Typo { text, miss, possible, scales })
    }
  }

  typos
}

pub fn Typo.offers_only_what_can_follow(self) -> Bool {
  matched = @matched()
  endings = @endings()
  @offers().all(next => endings.any(ending => begins(ending, next, matched)))
}

// Nothing has to be offered for an ending that goes on with the last word that matched.
pub fn Typo.offers_every_word(self) -> Bool {
  matched = @matched()
  ends_in_word = matched.chars.last() is some(last) and model.is_in_word(last)
  @endings().all(ending => {
    (ends_in_word and begins_word(ending)) or @miss.next.any(next => begins(ending, next, matched))
  })
}

// The same for a catalog with numbers, where a typed number counts as one word.
pub fn Typo.offers_every_word_and_value(self) -> Bool {
  matched = @matched()
  offers = @offers()

  // A value is only offered with its group mark.
  unmarked =
    offers.filter_map(next => if next is :words(words) { without_marks(words) } else { none })
  @endings().all(ending => {
    // A number that's joined to a word is part of it, even if it has a sign.
    unsigned = if ending.bytes is ['-', '0'..='9', ..] { ending[1..] } else { ending[..] }
    goes_on(matched, unsigned)
      or offers.any(next => begins(ending, next, matched))
      or unmarked.any(words => words.size >= 4 and without_marks(ending).starts_with(words))
  })
}

// Taking an offer changes the text: its words aren't the ones that are already there.
pub fn Typo.offers_only_changes(self) -> Bool {
  rest = model.key(@miss.rest)
  @miss.next.all(next => {
    :words(words) = next else return true
    after = rest.strip_prefix(model.key(words)) else return true
    words.chars.last() is some(last) and model.is_in_word(last) and begins_word(after)
  })
}

// No sentence agrees with the text beyond the word where matching stopped.
pub fn Typo.stops_at_wrong_word(self) -> Bool {
  var rest = @unmatched()
  while begins_word(rest) { _ = rest.next_char() }
  @differs_before(rest)
}

// The same for a catalog with numbers. A sentence may also agree with a mark or a sign, with which
// a longer number would have gone on.
pub fn Typo.stops_at_wrong_word_or_value(self) -> Bool {
  var rest = @unmatched()
  _ = rest.next_char()
  while goes_on(@text[..@text.size - rest.size], rest) { _ = rest.next_char() }
  if rest.bytes is ['.' | ',' | '\'' | ' ' | '-', ..] { _ = rest.next_char() }
  @differs_before(rest)
}

fn Typo.matched(self) -> Text { model.key(@miss.matched) }

fn Typo.unmatched(self) -> Str {
  (@text.strip_prefix(@matched()) else panic("what matched was typed")).trim()
}

// Returns true if no possible sentence agrees with any of the `rest` that the text ends with.
fn Typo.differs_before(self, rest: Str) -> Bool {
  @possible.all(other => other.common_prefix(@text).size <= @text.size - rest.size)
}

// Returns each way in which the matched words can go on.
fn Typo.endings(self) -> List<Text> {
  matched = @matched()
  @possible.filter_map(other => other.strip_prefix(matched).map(ending => Text(ending)))
}

// Returns the offers, with one for each value of an offered number.
fn Typo.offers(self) -> List<Next> { @miss.next.flat_map(next => spelled_out(next, @scales)) }

fn spelled_out(next: Next, scales: [model.Scale]) -> List<Next> {
  :number(offer) = next else return [next]
  for scale in scales {
    if scale.step == offer.step
        and scale.values.find(offer.from) is some(first)
        and scale.values.find(offer.to) is some(last)
        and first < last {
      return scale.values[first..=last].map(value => :words(offer.before + value))
    }
  }

  panic("an offer is two or more of one number's values")
}

fn begins(ending: Str, next: Next, matched: Str) -> Bool {
  match next {
    :words(words) => ending.trim().starts_with(model.key(words))
    :number(_) => panic("a number's values are spelled out first")
    :space => ending.starts_with(" ") or (ending.is_empty() and model.ends_with_full_stop(matched))
    :no_space => ending.bytes.first() is some(b) and b is not (' ' | ',' | '.' | ':' | '!' | ')')
    :new_line => ending.is_empty()
  }
}

fn begins_word(text: Str) -> Bool { text.chars.first() is some(c) and model.is_in_word(c) }

// Returns true if `rest` could go on with the word or the number that `text` ends with.
fn goes_on(text: Str, rest: Str) -> Bool {
  last = text.chars.last() else return false
  (model.is_in_word(last) and begins_word(rest))
    or (last.is_digit() and rest.bytes is ['.' | ',' | '\'' | ' ', '0'..='9', ..])
    or (text.bytes is [.., '-'] | [.., '0'..='9', '.' | ',' | '\'' | ' ']
      and rest.bytes is ['0'..='9', ..])
}

fn without_marks(text: Str) -> Text {
  Text.from_chars(model.key(text).char_list().filter(c => c is not ('.' | ',' | '\'' | ' ')))
}
