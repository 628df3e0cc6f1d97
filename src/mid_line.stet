// What can come next in a sentence that doesn't begin its line, and so has to end with a full stop.
//
// That can depend on options that come long after the fault. So a second search, the scout, goes on
// from each fault as if the rest of the pattern had been typed, and sees how it can end.
part of matcher

type Ending = full_stop | no_full_stop

// What a pattern wanted, and wasn't typed at `cursor`.
data Fault { cursor: Cursor, wanted: Wanted }
type Wanted = words(Text) | number(Values, Form)

// Returns the stop of an attempt, without the patterns and options that only lead to a heading
// where there can't be one.
pub fn Matcher.without_headings(self, paragraph: Paragraph, take stop: Stop) -> Stop {
  start = stop.start
  if paragraph.begins_line(start) { return stop }

  var search = @search_again(paragraph, stop)
  if not (copy search).could_offer_heading(stop.at) { return stop }

  var scout = Search { ..search, is_scout: true }
  for id in @catalog.sentences {
    candidates = if @has_own_full_stop(id) {
      search.match_phrases([id], 0, Cursor { at: start })
    } else {
      scout.match_phrases([id], 0, Cursor { at: start })
    }

    // These calls record what could come next in the search's stop. The scout's own is thrown away.
    for candidate in candidates {
      if candidate.fault is some(index) {
        fault = scout.faults[index]
        if candidate.cursor.past_fault == :full_stop {
          match fault.wanted {
            :words(words) => _ = search.match_words(words, fault.cursor)
            :number(values, form) => _ = search.match_number(values, form, fault.cursor)
          }
        }
      } else {
        _ = search.match_end(candidate.cursor)
      }
    }
  }

  search.stop
}

// Returns true if a sentence that could be a heading gets as far as `at`.
fn Search.could_offer_heading(take self, at: Int) -> Bool {
  proved require @is_sound()

  unsure = @matcher.catalog.sentences.filter(id => not @matcher.has_own_full_stop(id))
  for candidate in @match_phrases(unsure, 0, Cursor { at: @start }) {
    _ = @match_end(candidate.cursor)
  }

  @stop.at >= at and not @stop.next.is_empty()
}

// Most sentences can't be headings, whatever is chosen, and so they need no scout.
fn Matcher.has_own_full_stop(self, sentence: PhraseId) -> Bool {
  @catalog.phrases[sentence].patterns[@source].parts[0].last() is some(:words(words))
    and cursor_after(words, false, false).past_fault == :full_stop
}

// Goes on as if what was wanted had been typed.
fn Search.pass_fault(edit self, take candidate: Candidate, take wanted: Wanted) -> Candidate {
  cursor = candidate.cursor
  follows_final = if cursor.past_fault is some(ending) {
    ending == :full_stop
  } else {
    @paragraph.follows_full_stop(cursor.at)
  }

  candidate.cursor = match wanted {
    :words(words) => cursor_after(words, cursor.has_gap, follows_final)
    // Every value ends with a digit, so one can stand for them all.
    :number(values, form) => cursor_after(form.write(values.from), cursor.has_gap, follows_final)
  }

  if cursor.past_fault is none {
    candidate.fault = @faults.size
    @faults.push(Fault { cursor, wanted })
  }

  candidate
}

// Returns the cursor past a fault, once `words` have been added.
fn cursor_after(words: Str, follows_gap: Bool, follows_final: Bool) -> Cursor {
  var has_gap = follows_gap, is_final = follows_final
  for c in words.chars {
    if letters.is_invisible(c) { continue }
    if not c.is_space() { is_final = typed.is_final_char(c, has_gap, is_final) }
    has_gap = c.is_space()
  }

  // A gap only matters after a full stop, so it mustn't keep other candidates from being merged.
  if not is_final {
    return Cursor { at: 0, has_gap: true, past_fault: :no_full_stop }
  }

  Cursor { at: 0, has_gap, past_fault: :full_stop }
}
