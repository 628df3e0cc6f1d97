# Notes

## Open questions
- Should `#{c}` be allowed where `c` is `{d.1}{d.2}`, and `d` has the options `{} | 1` and `2 | b`? Only a
  digit could follow that `#`, but the catalog is refused, since each part of a split choice is judged as if
  it could come from any option.

## Rules that must always hold
1. Every word of an edition was approved in the catalog, for that language.
2. No edition is printed while any sentence is unmatched, and a printed one has every sentence, in
   the order that I typed them.
3. If my sentence can be read in two ways that translate differently, I'm told, and the program never
   chooses for me.
4. A sentence is only translated by choices that spell what I typed. Both halves of a split choice
   come from the same option.
5. Any sentence that the catalog can produce is recognized, wherever I wrap it. For any other, I see where
   matching stopped, and what's offered next really can come next. That goes for every value of an offered
   number.
6. No translation leaves out a place, a slope or a condition because the catalog forgot it.
7. Text that shares a line with another sentence is never published as a heading.
8. A catalog never gives an edition if any of its wordings, used or not, has a `#` outside a slot's
   braces that could be followed directly by anything but a digit from 0 to 9.
9. A number in an edition has exactly the value that I typed, is one that the catalog allows, and is in
   that language's approved form.
10. No edition has a pair that breaks its `where`.
11. No word of a note is ever published, and adding, rewording or removing a note changes no edition and no
    pick code. The one way that a note can hold back an edition is by having anything visible after a line
    break that isn't LF.

## Other rules that a user would notice

### Files and catalogs
- Both files are UTF-8, and their lines end with LF or CR LF. Any other line break is a space in a
  bulletin, outside its notes, and is refused inside a catalog's line.
- A wording can't contain `{`, `}` or `|`, or be only spaces and invisible characters. A catalog is also
  refused if a sentence can come out with no words.
- A choice can't contain itself, so a catalog spells out lists of one, two or three places, and so on.
  Otherwise nesting has no limit.
- A sentence may have a number's name, and a language may be called `number` or `where`. The spaces around
  the `<` of a `where` are optional.
- A slot after a wording's `#` can't be empty, even if a digit comes next, as in `#{slot}5`. Its options may
  have invisible characters before their digit, but the `#` can't have one right after it in its own wording.
  A number with negative values is allowed there if its `where` rules them all out.
- Only a catalog's first mistake is reported. A missing form is reported at its `number`, and a `where` that
  comes before a wording at the `where`.

### Matching
- Case is matched letter for letter, alike in every language, so `SS` doesn't match `ß`, nor `I` the dotless
  `ı`. A combining accent has to follow its letter directly, and in a catalog, in the same wording.
- A sentence may be wrapped over lines, but not over a blank line. Wherever the catalog lets it, it ends at
  the end of a line, or at a space after a final mark and any of the quotes and brackets that README.md lists.
  If the next one begins with closing punctuation, that space is optional.
- Where a form groups by a space, any space or a wrapped line can be typed for it, and where it groups by an
  apostrophe, any apostrophe. A form's no-break space is U+00A0 or the narrow U+202F.
- A slot can take just part of a run of digits, if the wording goes on with the rest, as in `{n}00` or
  `{a},{b}`.

### Notes and headings
- Invisible characters don't count in telling whether a line is a note, either before its `#` or between that
  and a digit. The digits are 0 to 9. If any of an unmatched sentence is on a line that begins like `#3`, its
  report says that a note needs a space before the digit. For a pick code, a note's line is taken out with
  its own ending. The ending of the line before it stays, and so does a byte order mark at the file's start.
- Whether a sentence is a heading depends on how it ends as typed, and other marks such as `。` aren't final.
  After another sentence on the same line, nothing is offered that only leads to a heading, and a new line is
  only offered after a whole heading that began its line. Where a whole heading ends a line that it didn't
  begin, the report says that it needs a line of its own, unless the words go on into the next line as a
  longer sentence and none begins there.

### Editions
- Editions keep paragraphs and the line breaks between sentences, but not those inside one.
- A sentence's first letter isn't capitalized if a number or an apostrophe comes before it, as in `½ m` or
  `'s nachts`. A single quote counts as an apostrophe.
- The space beside a slot is dropped in three places:
  - Before closing punctuation, which is `. , ; : ! ? )`, if that comes from an option or follows an empty
    one. A `.` or `,` that's followed directly by a digit is spaced like any word instead. That digit may come
    from another option or a number, or follow invisible characters.
  - After a `(` that comes from an option, or where only empty options or `{}` stand between the `(` and that
    space. A space that's written right after `(`, in the same wording, stays.
  - Beside a no-break space, which editions keep, unless it ends a line of the catalog.

### Ambiguous sentences
- Readings are compared in all the other languages, even if `--to` names just one, and those that translate
  alike count as one. A difference in a line break or a direction mark is enough. Dividing the text into
  sentences in another way, or a run of digits among slots, gives another reading too.
- A pick that settles nothing is refused. So are two picks for one sentence. If a list of readings
  is cut short, a pick needs the same `--limit` as the report that showed it.

### Reports
- Where an unmatched sentence ends is a guess: at its next full stop that isn't one of the catalog's
  abbreviations, where a sentence matches again, or at either end of a heading that shares its line.
  So two in a row may be reported as one, or one as two, but no words are shown as matched twice.
- A report only offers what can follow its own matched words. If its offers come from two ways to divide the
  text into sentences, those words go back to where the two ways part.
- What could come next is listed with the most like the typed text first, and then in catalog order. An
  offered number is like any that was typed. If it's joined to the word before it, it's offered with that
  word, as in `A(a number from 1 to 9 in steps of 1)`.
- Where a number could begin, matching never stops inside a typed one. That's an optional `-`, and digits
  with any single `.`, `,` or apostrophe between them. If the form groups by a space, a space counts too,
  after one to three digits and before three or more. Elsewhere, digits are matched like any other word.
- Direction marks are left out of offers and of the readings' translations, and offers that are then alike
  are listed once. Editions keep them. Other control characters are spelled out, and so are direction marks
  in the options that `--explain` shows.
- `--explain` shows a value in the form of the bulletin's language, however it was typed.
