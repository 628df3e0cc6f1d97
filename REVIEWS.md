# Reviews

## 2027-01-07, at 8e0dc03

One bug, in a report. I found no wrong edition, apart from the known gaps below, and no panic.

### What I tried
- Well over 100,000 drawn bulletins on small drawn catalogs, against a separate model that writes out
  every sentence. They had split and nested choices, numbers, `where`, headings, brackets, wrapped lines,
  notes and typos. What's recognized, the editions' words, and that readings which differ are flagged all
  agreed. Checking the offers found the bug.
- 6,676 of the example's sentences, into each language and back, also rewrapped with a note after each line.
- Misspelled numbers, the ends of ranges, byte order marks, CR LF, bad UTF-8, bad options, and a full or
  closed standard output.
- Up to 200,000 lines of good, unmatched or ambiguous text, a million digits, lists of 40 places, and a
  catalog of 100,000 sentences. None took over 1.5 s.

### Bug: a report offers words that can't come next
It takes a sentence that breaks off after one of its own dots or colons, with a heading on the rest of the line.

    $ echo 'Around St. Outlook' | tmp/main example/alpine.catalog
    standard input:1: unmatched sentence
      matched:    Around St.
      stopped at: (the end)
      could come next:
        Moritz

    standard input:1: unmatched sentence
      matched:    Around St.
      stopped at: Outlook
      could come next:
        Moritz
        in Valais
        in Ticino
        around St. Moritz
        wet avalanches
        slab avalanches
        Expect
        The danger will
        they
      a heading needs a line of its own

    bulletin: no edition was written: 2 unmatched, 0 ambiguous

Only `Moritz` can follow `Around St.`, so nothing else should be offered there: rule 5 in NOTES.md says
that what's offered really can come next. The program reports the same words twice, and the second time
offers the start of every sentence too. Taking one of those, as in
`Around St. In Valais the avalanche danger is low.`, is unmatched at the same place. If `Outlook` gets a
report of its own, that should say `matched: (nothing)`, and not offer `Moritz`.

`Danger: Outlook` does the same, given the sentence `Danger: {level}.` and the heading `Outlook`.

### Known gaps, for the owner to decide
README.md or NOTES.md names each of these, so I don't count them as bugs. I saw each one, and all but the
last exit with 0 and no warning.
1. **An approved sentence that begins with `#` is left out.** Given `en: #{n} is closed.`, the bulletin
   `The road is open.⏎#3 is closed.` is published as just `Die Strasse ist offen.` The program's own
   English edition loses that line too, when it's piped back in. Should such a line, or a catalog that can
   produce one, be warned of?
2. **A note swallows what follows a line break that isn't LF.**
   `printf 'Outlook\n# x\rExpect 20 to 40 cm of new snow.\n'` is published as just `Tendenz`. So it goes
   with a vertical tab or U+2028, which pasted text can have. An editor may show the sentence on its own
   line. A catalog is refused for these characters. Should a note be too?
3. **A remark that begins like `#2` is published.** `de: Die Strasse ist offen. #2 ask Anna` comes out
   whole. The owner has accepted this.
4. **A cut-off sentence that spells a heading is published.** Given the heading `The danger`,
   `The danger eases.⏎The danger` gives `Die Gefahr sinkt.⏎Die Gefahr`. The owner has accepted this.
5. **A note below a last line that has no line break changes the pick codes.** With the example,
   `printf 'They can be triggered by a single skier.'` offers `0183d603`. Add `\n# why`, and that code is
   refused with exit 2. The ticket says that a note changes no code, but also that today's codes stay.
   Which should give way?

## 2027-01-07, at d3b9800

Two bugs, both in reports, and both need an unusual catalog. I found no wrong edition, apart from the gaps
below, and no panic. The code hasn't changed since the review above, so I looked where that one didn't.

### What I tried
- Picks, `--limit`, `--explain` and `--from`, on about 30,000 drawn catalogs in three languages, against a
  separate model. Full lists of up to 12 readings agreed with it, a list that was cut short always said so,
  and about 200,000 picks each gave one of the model's editions. Comparing those with the readings that
  were shown found bug 2.
- Half of those catalogs had Chinese, Korean, Greek, Russian, Hindi, Persian and Hebrew words, emoji, odd
  spaces and invisible characters.
- About 90,000 damaged or cut copies of the example catalog, and 180,000 bulletins with a typo.
- Folders and pipes as files, the same content twice, and a full or closed standard error.
- One large split choice that many sentences share, which found bug 1.

### Bug 1: one typo takes over a minute to report
It takes a typo in a sentence that doesn't begin its line, full stops that come from an option, and a large
choice that's split in the bulletin's language. This catalog has 200 sentences and 5,002 options:

    awk 'BEGIN {
      print "languages: en de\nchoice end\n- en: .\nde: .\n- en: !\nde: !\nchoice place"
      for (i = 0; i < 5000; i++) print "- en: the | Valley" i "\nde: Tal" i
      for (i = 0; i < 200; i++) {
        print "sentence s" i
        print "en: From {place#a.1} upper {place#a.2} to {place#b.1} lower {place#b.2} risk" i "{end}"
        print "de: Von {place#a} bis {place#b} Risiko" i "{end}"
      }
    }' > big.catalog
    good='From the upper Valley3 to the lower Valley4 risk1.'
    typo='From the upper Valey3 to the lower Valley4 risk1.'
    echo "$good $typo" | tmp/main big.catalog

The report is right, but it takes **78 s**. With 500 places it takes 1.4 s, and with 2,000 it takes 13 s.
It should take well under a second. The same report takes 0.06 s if the typo's sentence begins its own line,
and README.md gives about 40 ms for such a report with 200 sentences and 20,000 options. The slow cases
that README.md names need many split choices to be open at once, and here there's only ever one.

A heading does it too. With 20,000 places, and just one heading that names two of them, an unmatched
sentence in the middle of a line takes 11 s.

### Bug 2: a report spells out an invisible direction mark, so its offer can't be typed
This wording has a left-to-right mark (U+200E) after the name, as a pasted name can:

    $ printf 'languages: en de\nsentence s\nen: Avoid Val Ferret\342\200\216.\nde: Val Ferret meiden.\n' > c
    $ echo Avoid | tmp/main c
    standard input:1: unmatched sentence
      matched:    Avoid
      stopped at: (the end)
      could come next:
        Val Ferret\xe2\x80\x8e.

The offer should read `Val Ferret.`, since rule 5 says that what's offered really can come next. The program
prints those backslashes and letters, and the sentence is unmatched if they're typed or pasted.
`Avoid Val Ferret.` is accepted. So it goes with U+200F, U+061C, U+202A, U+2066 and U+2069, which Hebrew and
Arabic wordings can have on purpose. The readings of an ambiguous sentence are garbled in the same way, but
editions aren't.

### Known gaps, for the owner to decide
These follow from rules in NOTES.md or README.md, so I don't count them as bugs. I saw each one, and all but
the last exit with 0 and no warning.
1. **A soft hyphen in or before a number is ignored.** Some editors and terminals show U+00AD as a hyphen.
   Given `It is {n} degrees.`, `printf 'It is \302\2555 degrees.'` may look like -5, and is published as
   `Es hat 5 Grad.` What looks like `10-20` is published as `1.020`. Should that be unmatched?
2. **An option that begins with a point joins the number before it.** Given `en: In zone {n} {p} m fell.`
   and the option `en: .5`, `de: 0,5`, the German `In Zone 3 fielen 0,5 m.` is published as
   `In zone 3.5 m fell.` Should the space stay if a digit follows the point?
3. **Paragraphs are merged if their line breaks aren't LF.** Sentences with two CRs or a U+2029 between
   them are published on one line. Should a bulletin be refused for these, as a catalog is?
4. **A catalog that's cut short in its last wording is accepted.** Without its last 12 bytes, the example
   publishes `Esse possono essere provocate da forti so.` The only sign is that the file doesn't end with a
   line break. Should it have to?
5. **A space before the closing bracket can make a sentence a heading.** The approved `[ Stay home. ]` or
   `“ Stop. ”` is unmatched if it shares a line, and so is `「Stop!」`. But `( Stay home. )`, `« Stop. »` and
   `[Stop.]` are accepted. README.md says "any quotes or brackets". Should they all count?
