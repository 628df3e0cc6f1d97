import unicode
import server/scenarios { CommandResult, write_file }
import ./main { run_tool, with_tool }
import ./testing/catalogs { forecast, of_pairs, sample, small }
import ./testing/summaries { misses }

test "an unmatched sentence shows where it stopped, and the likeliest next words first"
    with scenarios {
  with_tool(() => {
    write_file("today", "The danger eases. The danger\nrises todai.\n\nAvoid north-facing slopes")
    expect run_tool(sample(), "today --limit 2") == CommandResult {
      exit_code: 1,
      stderr: """
        today:2: unmatched sentence
          matched:    The danger rises
          stopped at: todai.
          could come next:
            today
            quickly
            (and 1 more, which a higher --limit shows)

        today:4: unmatched sentence
          matched:    Avoid north-facing slopes
          stopped at: (the end)
          could come next:
            near St. Moritz
            , please
            (and 1 more, which a higher --limit shows)

        bulletin: no edition was written: 2 unmatched, 0 ambiguous

        """,
    }
  })
}

test "a space or a line break that could come next is named" with scenarios {
  with_tool(() => {
    (input, offered) = each(
      ("Le danger Le danger", "(a new line)"),
      ("Le danger diminue !Le danger", "(a space)"),
      ("Aujourd' hui le danger diminue !", "(no space here)"),
    )
    expect run_tool(sample(), "--from fr", input).stderr.contains("\n    {offered}\n")
  })
}

test "--explain shows the choices that produce each sentence and each reading" with scenarios {
  with_tool(() => {
    expect run_tool(sample(), "--from de --to en --explain", "Die Gefahr steigt rasch an.")
      == CommandResult {
        stdout: "The danger rises quickly.\n",
        stderr: """
          standard input:1: Die Gefahr steigt rasch an.
            sentence trend (catalog line 4)
              trend: steigt | rasch an (line 25)
                pace: rasch (line 39)
              when: \{} (line 44)


          """,
      }

    expect run_tool(sample(), "--explain", "They are large.").stderr.contains(
      "Ils sont de grande taille.\n    sentence size (catalog line 14)\n      they: they are (line 74)"
    )
  })
}

test "--explain shows a value and the line of its number" with scenarios {
  with_tool(() => {
    expect run_tool(forecast(), "--explain", "Avoid slopes above 2400 m.").stderr
      .ends_with("  sentence above (catalog line 40)\n    height: 2,400 (line 5)\n\n")
  })
}

test "an offer has no direction marks, though an edition keeps them" with scenarios {
  with_tool(() => {
    marked = of_pairs([("Avoid Val Ferret\u{200e}.", "Val Ferret\u{200e} meiden.")])
    result = run_tool(marked, "--to de", "Avoid\n")
    expect result.exit_code == 1 and result.stdout == ""
    expect result.stderr.contains("next:\n    Val Ferret.\n\n")
    expect run_tool(marked, "--to de", "Avoid Val Ferret.\n").stdout
      == "Val Ferret\u{200e} meiden.\n"
  })
}

test "offers that differ only by direction marks are listed once" {
  expect misses(
    of_pairs([("a b\u{200e}.", "c"), ("a b.", "c"), ("a \u{2066}b\u{2069}.", "c")]),
    "a x.",
  ) == ["a|x. > b."]
}

test "a report keeps other invisible characters, and spells out control characters" with scenarios {
  with_tool(() => {
    word = "b\u{200c}c\u{7}"
    phrases = of_pairs([("a {word}", "A {word}"), ("a {word}", "d")])
    expect run_tool(phrases, "--to de", "a").stderr.contains("next:\n    b\u{200c}c\\x07\n")
    expect run_tool(phrases, "--to de", "a {word}").stderr.contains("de: A b\u{200c}c\\x07\n")
  })
}

fn invisible_chars() -> List<Char> {
  List
    .filled_by(0xe_1000, number => u32(number))
    .filter_map(number => Char.of(number))
    .filter(unicode.is_default_ignorable)
}

test "no invisible character is spelled out in an offer or a reading" with scenarios {
  with_tool(() => {
    hidden = Text.from_chars(invisible_chars())
    sentence = "sentence s; en: a b{hidden}c.; de: d{hidden}e."
    phrases = small(sentence)
    offers = run_tool(phrases, "--to de", "a").stderr
      .lines()
      .filter_map(line => line.strip_prefix("    ").map(offer => Text(offer)))
    expect offers is [pasted]
      and run_tool(phrases, "--to de", "a {pasted}").stdout == "D{hidden}e.\n"

    result = run_tool(small("{sentence}; sentence t; en: a bc.; de: f."), "--to de", "a bc.")
    expect result.stderr.contains("de: D") and not result.stderr.has('\\')
  })
}
