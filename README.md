# bulletin

Avalanche forecasters have to publish in several languages, with no time to wait for a translator. This
command matches a typed bulletin against a catalog of sentences that were translated beforehand, and prints
an edition in each of the catalog's other languages. Every word of an edition comes from the catalog. If any
sentence is unmatched, or could be translated in two ways, it prints no edition, and says why.

## Translating a bulletin

Build the command with `stet build`, which writes tmp/main. Then give it a catalog, and a bulletin on standard
input or in a file:

    $ echo 'The danger will increase quickly overnight.' | tmp/main example/alpine.catalog
    [de]
    Die Gefahr steigt in der Nacht rasch an.

    [fr]
    Le danger va augmenter rapidement pendant la nuit.

    [it]
    Durante la notte il pericolo aumenterà rapidamente.

    $ tmp/main example/alpine.catalog example/bulletin.txt --to de
    Lawinengefahr
    Im Wallis und rund um St. Moritz ist die Lawinengefahr erheblich.
    Schneebrettlawinen sind an sehr steilen Nordhängen oberhalb von 2.400 m möglich.

    Tendenz
    Es fallen 20 bis 40 cm Neuschnee. Die Gefahr steigt in der Nacht rasch an.

The example catalog is only a starting point, since no translator has approved its wordings.

| Option | What it does |
|-|-|
| `--from LANGUAGE` | Names the bulletin's language, if it isn't the catalog's first. |
| `--to LANGUAGE` | Prints only this edition, without its `[de]` heading. |
| `--pick CODE` | Settles an ambiguous sentence. Repeat it for each one. |
| `--explain` | Shows the choices and values behind each sentence, with their lines in the catalog. |
| `--limit N` | Lists up to N readings or next phrases for a sentence. The default is 12. |

Editions go to standard output, and all else to standard error. It exits with 0 if the editions are
complete, 1 if a sentence holds them back, 2 for a bad catalog, file, option or pick, and 3 if the
output couldn't be written.

## When a sentence holds back the editions

For a sentence that isn't in the catalog, the report shows where matching stopped and what could come next:

    $ echo 'Wet avalanches are possible on steep suny slopes.' | tmp/main example/alpine.catalog
    standard input:1: unmatched sentence
      matched:    Wet avalanches are possible on steep
      stopped at: suny slopes.
      could come next:
        sunny slopes
        south
        north
        east
        west

    bulletin: no edition was written: 1 unmatched, 0 ambiguous

A sentence is ambiguous if it has two readings that translate differently. The report gives each reading a
code, and you pick the one that you meant:

    $ echo 'They can be triggered by a single skier.' | tmp/main example/alpine.catalog
    standard input:1: ambiguous sentence
      They can be triggered by a single skier.
      reading 1, chosen by --pick 1e167b51
        fr: Elles peuvent être déclenchées par un seul skieur.
        it: Esse possono essere provocate da un singolo sciatore.
      reading 2, chosen by --pick 98fbae06
        fr: Ils peuvent être déclenchés par un seul skieur.
        it: Essi possono essere provocati da un singolo sciatore.

    bulletin: no edition was written: 0 unmatched, 1 ambiguous

    $ echo 'They can be triggered by a single skier.' | tmp/main example/alpine.catalog --to fr --pick 1e167b51
    Elles peuvent être déclenchées par un seul skieur.

A code only holds for that exact bulletin, apart from its notes, so mend the unmatched sentences before
you pick.

## Typing a bulletin

Matching ignores case, the style of apostrophes, invisible characters, how accents are encoded and the amount
of space. It also ignores any space before `. , ; : ! ? )` or after `(`, so a typed `3 .5` is read as 3.5
where a number allows that value. Accents and all other punctuation count.

### Headings

A sentence can share its line with others if it ends with a final mark, which is one of `. ! ? : …`. Any of
the quotes and brackets `) ] " ' ’ ‘ ʼ ” “ » « › ‹` may follow that mark directly, and `)`, `»` and `›` may
also follow it after a space. No others count.

Any other sentence is a heading. So `Outlook` and `[ Stay home. ]` are headings, but `[Stay home.]` and
`( Stay home. )` aren't. A heading needs a line of its own, though it may be indented or wrapped. A cut-off
sentence that's alone on its line and spells a heading can't be told from one, so it's published as that
heading.

### Notes

    # Check the wind at noon.
    Expect 20 to
      # was 30
    40 cm of new snow.

A line that begins with `#` is a note, unless a digit comes directly after the `#`. So `#3 is closed.` is read
like any other text, whatever the catalog, and `# 3 is closed.` is a note. A note may be indented, but a `#`
after other text on a line doesn't begin one.

A note can go anywhere, and is never translated, printed or reported. The bulletin reads as if that line
weren't there, so a note neither divides a paragraph nor joins two, and it changes no pick code. Reports and
`--explain` still count its line. A bulletin with only notes and blank lines is refused as empty.

A note runs to the next LF. Pasted text can have a lone CR, a vertical tab, a form feed, U+0085, U+2028 or
U+2029, which an editor may show as a new line. If anything visible follows one of those in a note, the
bulletin is refused, with exit 2 and the note's line.

If the bulletin's last line has no line break, adding one changes the pick codes, even if it's only to put
a note below. So end that line before you pick.

## Writing a catalog

A catalog names its languages, and then gives each sentence and each choice in all of them:

    # A line that begins with # is a comment. Indentation is only for the reader.
    languages: en de

    sentence trend
      en: The danger will {trend} overnight.
      de: Die Gefahr {trend.1} in der Nacht {trend.2}.

    choice trend
      - en: increase {pace}
        de: steigt | {pace} an
      - en: decrease {pace}
        de: nimmt | {pace} ab

    choice pace
      - en: {}
        de: {}
      - en: quickly
        de: rasch

- `{name}` is a slot for one of that choice's options, each of which begins with `-`. Options may have
  slots too, and a slot may be part of a word, as in `{aspect}hänge`.
- `|` splits an option across positions, which are then `{name.1}` and `{name.2}`. In one language,
  all of a choice's options have the same number of parts.
- `{}` means no words. `{region#first}` and `{region#second}` make the same choice twice.
- `{}` also keeps a space at a wording's edge. An empty option leaves no space in `({steep} north)`.
  Beside a quote or any other bracket, write `[{steep}north]` with the options `{}` and `steep {}`, so
  that the empty one leaves no space.
- A comment needs its own line. In a wording, outside a slot's braces, only a digit from 0 to 9 may directly
  follow `#`, as in `gully #3` or `gully #{number}`, so that approved text never looks like a note. Any other
  `#` refuses the catalog, and so does a slot after it that can be empty or begin with anything else, such as
  a letter or a minus. A remark that begins like `#3` is taken for wording, and published.
- A sentence's first letter is capitalized letter for letter, alike in every language. So a word such as
  Turkish `İleri` or Dutch `IJs` needs its capital written in the catalog.
- Only a pattern's first letter is capitalized, even if it holds two sentences.
- Every sentence and option needs every language, and each language has to place every slot, or every
  part of it, exactly once. A catalog that breaks a rule is refused, with the line.

### Numbers and ranges

A slot can also be for a number, and a `where` line keeps two of them in order:

    number depth from 5 to 200 by 5
      en: 1,234.5
      de: 1.234,5

    sentence snow
      en: Expect {depth#low} to {depth#high} cm.
      de: Es fallen {depth#low} bis {depth#high} cm.
      where depth#low < depth#high

- A number acts as an unsplit choice with an option for each value, however many there are. It can't
  have a choice's name.
- `from` and `to` are both included. The step is 1 without `by`, and has to land exactly on `to`. Each
  has an optional `-`, up to six digits, and up to two more after a point.
- Each language shows how it writes 1234.5. The decimal mark is `.` or `,`. The group mark is the other
  one, `'`, `’`, a plain or no-break space, or nothing.
- Type a value as your language writes it, with or without the group mark. With the English above, that's
  `2400` or `2,400`, but not `2.400`, `02400` or `2400.0`. Nothing is rounded.
- A soft hyphen is never a minus or a dash, even if your editor shows it as one. Matching ignores it, so what
  looks like `-5` is read as 5, and `10-20` as 1020.
- A sentence or an option may have one `where` after its wordings, on two of its own number slots. A pair
  that breaks it is no reading.

A report offers a number as one line, with the values that can still work:

    $ echo 'Expect 40 to 20 cm of new snow.' | tmp/main example/alpine.catalog
    standard input:1: unmatched sentence
      matched:    Expect 40 to
      stopped at: 20 cm of new snow.
      could come next:
        (a number from 45 to 200 in steps of 5)

    bulletin: no edition was written: 1 unmatched, 0 ambiguous

The example catalog shows all of these.

## What's proved, and what isn't

The figures in brackets refer to the rules in NOTES.md. A program that refused every bulletin would meet
these proofs, so it's the tests that show that good ones get through.

### Proved

These are proved, from the text that's read to the bytes that are printed:
- **Only approved words (1).** Apart from spaces and a capital at its start, a printed sentence is just the
  wordings and values that were chosen, in order. Each wording comes from a line in the catalog's file that
  names that language and belongs to that sentence or option. Where the spaces go, and that the capital is
  made, are only tested.
- **Complete editions (2).** Editions are only printed if every sentence is translated, and the sentences
  hold every visible character outside the notes, in order. Each edition is their translations, under its
  own language's name, or alone for `--to`. They're printed once, a bulletin is never refused after that,
  and nothing else but the help goes to standard output. Where the sentences, lines and paragraphs divide,
  and the exit codes, are only tested.
- **Nothing left out (4, 6).** A catalog is only accepted if each language has a place for every part of
  every slot. One option or value, of the slot's own choice or number, fills all its parts, and comes out
  whole, however deep it's nested.
- **No stray `#` (8).** Editions are only printed if every `#` in the catalog's wordings, used or not, is in
  a slot's braces or comes right before a digit or `{`. So a remark that begins like `#3` still gets through.
  That `#{` always leads to a digit is only tested.
- **Numbers and ranges (9, 10).** Each value in an edition is one that its number allows, and no pair
  breaks its `where`. It's written with that language's marks and no padding, and reads back as exactly
  that value. Which values the steps land on is only tested.
- **Notes (2, 11).** Matching and pick codes get the bulletin without its notes, and otherwise unchanged.
  Those are just the lines whose first visible character is a `#` with no digit directly after it. Adding,
  rewording or removing one changes nothing that they get, as long as the line before it already ends with a
  line break. The notes are refused just if one has anything visible after a line break that isn't LF, and
  then no edition is printed. That reports show no note, and all line numbers, are only tested.

These rely on the catalog being read rightly, and some of that is only tested: that no line is passed
over, which choice or number a slot's name finds, which choice an option belongs to, and the reading of
values, forms and `where` lines. So is which characters count as alike, or as invisible.

### Proved in part

Only a part of each of these is proved, so the rule as a whole rests on tests:
- **No guessing (3).** If the search ends with two different translations, comparing them, joining them to
  the next sentence or cutting the list to `--limit` never leaves just one. An ambiguous sentence is settled
  just when the code of exactly one of its readings was given, and then as that reading. That the search
  misses no translation, and making the codes, are only tested.
- **Headings (7).** Each sentence that the search finds either ends with a final mark, or has its first
  and last lines to itself. Which marks are final, which line a character is on, and that the search is
  only started where a sentence can begin, are only tested.
- **Offered numbers (5).** The values that are worked out for a slot are exactly those that its number
  allows and that can still meet its `where`. Recognizing them in the text, and the line that offers them,
  are only tested.

### Checked on every run

The program checks that the options and values which it chose spell what was typed, so that a number has the
value that was typed (4, 9). If they didn't, it would stop with no edition. It's proved that no printed
sentence escapes this check, though the proof leaves out its spaces.

### Only tested

Only tests show that every sentence is recognized, that matching stops and offers what it should (5), and that
ambiguous sentences are flagged and no others. A model writes out every sentence of small random catalogs, and
tries every way of dividing a bulletin. The catalogs have headings, capitals, accents, apostrophes,
abbreviations, brackets, no-break spaces, numbers, ranges, words such as `#3` and `.5`, and options in up to
three parts. The bulletins have wrapped lines, typos and other spellings, and go through the whole command,
with and without notes. The catalog's error messages, the reports' layout, leaving out direction marks and
stopping before a whole number are tested by examples.

To check all of this, run `stet prove --thorough` and then `stet test --thorough --scripts`. The tests of each
rule are together in src/, in files such as notes.tests and headings.tests. The model and the helpers that
they share are in src/testing/, and the scripts in test/ run the built command, mostly on very large input.

## Speed and limits

With 200 sentences and 20,000 options, the catalog loads in about 50 ms, and a sentence takes about 2 ms. It
doesn't matter how many values a number has: 20,000 ranges over 200 million values take about 0.1 s.

Some unusual catalogs take much more time or memory:
- **Many split choices in a row** slow matching down, if each could take the same repeated word. Sixteen of
  them take half a second, and each one more doubles that.
- **A full stop that comes from an option** slows down the report on a sentence that doesn't begin its line.
  That takes about 40 ms with the 20,000 options above. The time doubles for each open split choice whose
  early parts only sometimes end with a full stop, and 16 of those take a second. If many sentences also share
  a split choice with thousands of options, one typo can take a minute to report.
- **Many phrases that could come next** are all kept until the report is printed. Each unmatched sentence
  takes 1 MB for 10,000 of them.
- **Choices that are nested tens of thousands deep** overflow the stack. The command then exits with 101, and
  prints no edition.
