# Reviews

## 2027-01-07, at 8e0dc03

One bug, in a report. I found no wrong edition, apart from the known gaps below, and no panic.

### What I tried
- Well over 100,000 drawn bulletins on small drawn catalogs, against a separate model that writes out
  every sentence. They had split and nested choices, numbers, `where`, headings, brackets, wrapped lines,
  notes and typos. What's recognized, the editions' words, and that readings which differ are flagged all
  agreed. Checking the offers found the bug.
- 6,676 of the example's sentences, into each language and back, also rewrapped with a note after each line.
- Misspelled numbers, the ends of ranges, byte order marks, CR LF, bad UTF-8, bad options, and a full or
  closed standard output.
- Up to 200,000 lines of good, unmatched or ambiguous text, a million digits, lists of 40 places, and a
  catalog of 100,000 sentences. None took over 1.5 s.

### Bug: a report offers words that can't come next
It takes a sentence that breaks off after one of its own dots or colons, with a heading on the rest of the line.

    $ echo 'Around St. Outlook' | tmp/main example/alpine.catalog
    standard input:1: unmatched sentence
      matched:    Around St.
      stopped at: (the end)
      could come next:
        Moritz

    standard input:1: unmatched sentence
      matched:    Around St.
      stopped at: Outlook
      could come next:
        Moritz
        in Valais
        in Ticino
        around St. Moritz
        wet avalanches
        slab avalanches
        Expect
        The danger will
        they
      a heading needs a line of its own

    bulletin: no edition was written: 2 unmatched, 0 ambiguous

Only `Moritz` can follow `Around St.`, so nothing else should be offered there: rule 5 in NOTES.md says
that what's offered really can come next. The program reports the same words twice, and the second time
offers the start of every sentence too. Taking one of those, as in
`Around St. In Valais the avalanche danger is low.`, is unmatched at the same place. If `Outlook` gets a
report of its own, that should say `matched: (nothing)`, and not offer `Moritz`.

`Danger: Outlook` does the same, given the sentence `Danger: {level}.` and the heading `Outlook`.

### Known gaps, for the owner to decide
README.md or NOTES.md names each of these, so I don't count them as bugs. I saw each one, and all but the
last exit with 0 and no warning.
1. **An approved sentence that begins with `#` is left out.** Given `en: #{n} is closed.`, the bulletin
   `The road is open.⏎#3 is closed.` is published as just `Die Strasse ist offen.` The program's own
   English edition loses that line too, when it's piped back in. Should such a line, or a catalog that can
   produce one, be warned of?
2. **A note swallows what follows a line break that isn't LF.**
   `printf 'Outlook\n# x\rExpect 20 to 40 cm of new snow.\n'` is published as just `Tendenz`. So it goes
   with a vertical tab or U+2028, which pasted text can have. An editor may show the sentence on its own
   line. A catalog is refused for these characters. Should a note be too?
3. **A remark that begins like `#2` is published.** `de: Die Strasse ist offen. #2 ask Anna` comes out
   whole. The owner has accepted this.
4. **A cut-off sentence that spells a heading is published.** Given the heading `The danger`,
   `The danger eases.⏎The danger` gives `Die Gefahr sinkt.⏎Die Gefahr`. The owner has accepted this.
5. **A note below a last line that has no line break changes the pick codes.** With the example,
   `printf 'They can be triggered by a single skier.'` offers `0183d603`. Add `\n# why`, and that code is
   refused with exit 2. The ticket says that a note changes no code, but also that today's codes stay.
   Which should give way?
