# Notes

## Open questions
- Should `#{slot}5` be allowed if the slot is either empty or begins with a digit? Only a digit could follow
  that `#`, but the catalog is refused, since the rule is also that `#{slot}` can't be empty.

## Rules that must always hold
1. Every word of an edition was approved in the catalog, for that language.
2. No edition is printed while any sentence is unmatched, and a printed one has every sentence, in
   the order that I typed them.
3. If my sentence can be read in two ways that translate differently, I'm told, and the program never
   chooses for me.
4. A sentence is only translated by choices that spell what I typed. Both halves of a split choice
   come from the same option.
5. Any sentence that the catalog can produce is recognized, wherever I wrap it. For any other, I see where
   matching stopped, and what's offered next really can come next. That goes for every value of an offered
   number.
6. No translation leaves out a place, a slope or a condition because the catalog forgot it.
7. Text that shares a line with another sentence is never published as a heading.
8. A catalog never gives an edition if any of its wordings, used or not, has a `#` outside a slot's
   braces that could be followed directly by anything but a digit from 0 to 9.
9. A number in an edition has exactly the value that I typed, is one that the catalog allows, and is in
   that language's approved form.
10. No edition has a pair that breaks its `where`.
11. No word of a note is ever published.
12. Adding, rewording or removing a note changes no edition and no pick code. The one way that a note can hold
    back an edition is by having anything visible after a line break that isn't LF.

## Other rules that a user would notice
- Matching ignores case, the style of apostrophes, invisible characters, how accents are encoded, the
  amount of space, and any space before `. , ; : ! ? )` or after `(`. Accents and all other punctuation
  count. A combining accent has to follow its letter directly, and in a catalog, in the same wording.
- Case is handled letter for letter, alike in every language. So `SS` doesn't match `ß`, nor `I` the
  dotless `ı`, and a sentence that begins with `i` gets a plain `I`.
- A sentence may be wrapped over lines, but not over a blank line. It ends at the end of a line, or at
  a space after `. ! ? : …` and any quotes or brackets, wherever the catalog lets it. If the next one
  begins with closing punctuation, that space is optional.
- A bulletin's line is a note if its first visible character is `#`, so any spaces or invisible characters
  may come before that. It isn't one if a digit from 0 to 9 follows that `#`, with nothing but invisible
  characters between them. It runs to the next LF.
- A report says that a note needs a space before the digit if any of the unmatched sentence is on a line
  that begins like `#3`.
- For a pick code, a note's line is taken out with its own line ending. The ending of the line before it
  stays, and so does a byte order mark at the start of the file. A line break that's added to the last line
  may change the codes, even if it's only there to put a note below.
- Any sentence that, as typed, doesn't end with those marks is a heading, even if it ends with another
  such as `。`. It has to begin its line as well as end it, but may be indented or wrapped.
- After another sentence on the same line, nothing is offered that only leads to a heading. A new line
  is only offered after a whole heading that began its line.
- Where a whole heading ends a line that it didn't begin, the report says that it needs a line of its
  own. It doesn't if the words go on into the next line as a longer sentence, and none begins there.
- An ambiguous sentence holds back the editions, until it's reworded or a reading is picked. There are
  no drafts or partial editions.
- Text that the catalog can divide into sentences in two ways is ambiguous too, if they translate
  differently.
- Readings are compared in all the other languages, even if `--to` names just one. Those that
  translate alike count as one. Those whose translations differ only by a line break are ambiguous.
- Place names come from the catalog like any other word, and a number's value is written afresh in each
  language. Nothing typed is passed through.
- A form's no-break space is U+00A0 or the narrow U+202F. Where a form groups by a space, any space or a
  wrapped line can be typed for it, and where it groups by an apostrophe, any apostrophe.
- A slot can take just part of a run of digits, if the wording goes on with the rest, as in `{n}00` or
  `{a},{b}`. If the run can be divided in two ways that translate differently, it's ambiguous.
- Where a number could begin, matching never stops inside a typed one. That's an optional `-`, and digits
  with any single `.`, `,` or apostrophe between them. If the form groups by a space, a space counts too,
  after one to three digits and before three or more. Elsewhere, digits are matched like any other word.
- A number that's joined to the word before it is offered with that word, as in
  `A(a number from 1 to 9 in steps of 1)`. In the order of offers, a number is like any that was typed.
- `--explain` shows a value in the form of the bulletin's language, however it was typed.
- A missing form is reported at its `number`, and a `where` that comes before a wording at the `where`.
  The spaces around `<` are optional. A sentence may have a number's name, and a language may still be
  called `number` or `where`.
- Editions keep paragraphs and the line breaks between sentences, but not those inside one.
- A sentence's first letter is capitalized, unless a number or an apostrophe comes before it, as in
  `½ m` or `'s nachts`. A single quote counts as an apostrophe.
- The space beside a slot is dropped before closing punctuation that comes from an option, or that
  follows an empty one. It's also dropped beside a no-break space, which editions keep, unless it ends a
  line of the catalog.
- In an edition, a `.` or `,` that's followed directly by a digit isn't closing punctuation, and is spaced
  like any word. The digit may come from another option or a number, or follow invisible characters.
  Matching still ignores the space before that mark.
- The space beside a slot is dropped after a `(` that comes from an option, or where only empty options
  or `{}` stand between the `(` and that space. A space that's written right after `(`, in the same
  wording, stays. Quotes and other brackets drop no space.
- What could come next is listed with the most like the typed text first, and then in catalog order.
- Direction marks are left out of offers, and of the readings' translations in a report. Offers that are
  then alike are listed once, but such readings are still ambiguous, since editions keep the marks. Other
  control characters are spelled out, and so are direction marks in the options that `--explain` shows.
- Where an unmatched sentence ends is a guess: at its next full stop that isn't one of the catalog's
  abbreviations, where a sentence matches again, or at either end of a heading that shares its line.
  So two in a row may be reported as one, or one as two, but no words are shown as matched twice.
- A report only offers what can follow its own matched words. If its offers come from two ways to divide the
  text into sentences, those words go back to where the two ways part.
- A pick that settles nothing is refused. So are two picks for one sentence. If a list of readings
  is cut short, a pick needs the same `--limit` as the report that showed it.
- A bulletin with nothing but notes and blank lines is refused as empty. A catalog is refused if a
  sentence can come out with no words.
- A choice can't contain itself, so a catalog spells out lists of one, two or three places, and so on.
  Otherwise nesting has no limit.
- Both files are UTF-8, and their lines end with LF or CR LF. Any other line break is a space in a
  bulletin, outside its notes, and is refused inside a catalog's line.
- A slot after a wording's `#` can't be empty, even if a digit comes next. Its options may have invisible
  characters before their digit, but the `#` can't have one right after it in its own wording. A number with
  negative values is allowed there if its `where` rules them all out.
- A wording can't contain `{`, `}` or `|`, or be only spaces and invisible characters. Only a catalog's
  first mistake is reported.
