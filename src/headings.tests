// A heading needs a line of its own, and isn't offered where it can't have one (rule 7).
import server/scenarios { CommandResult }
import ./main { run_tool, with_tool }
import ./testing/catalogs { forecast, of_pairs, small }
import ./testing/model
import ./testing/summaries { misses, outcomes }
import ./testing/typos

test "a heading may be indented or wrapped" with scenarios {
  with_tool(() => {
    input = "The danger\nThe danger eases. The danger\nrises.\n  Outlook\n\nThe\ndanger\n"
    expect run_tool(forecast(), "--to de", input) == CommandResult {
      stdout: "Die Gefahr\nDie Gefahr sinkt. Die Gefahr steigt.\nTendenz\n\nDie Gefahr\n",
    }
  })
}

test "a sentence that's cut off after another isn't published as a heading" with scenarios {
  with_tool(() => {
    expect run_tool(forecast(), "--to de", "The danger eases. The danger\n") == CommandResult {
      exit_code: 1,
      stderr: """
        standard input:1: unmatched sentence
          matched:    The danger
          stopped at: (the end)
          could come next:
            eases
            rises
          a heading needs a line of its own

        bulletin: no edition was written: 1 unmatched, 0 ambiguous

        """,
    }
  })
}

test "a heading that ends a line that it didn't begin needs a line of its own" with scenarios {
  with_tool(() => {
    result = run_tool(forecast(), "--to de", "The danger eases. Outlook\nThe danger rises.\n")
    expect result.exit_code == 1 and result.stdout == ""
    expect result.stderr.contains("a line of its own") and not result.stderr.contains("new line")
    expect result.stderr.contains(" 1 unmatched")
  })
}

test "if the catalog has only headings, nothing can follow a full stop on its line" with scenarios {
  with_tool(() => {
    result = run_tool(of_pairs([("Outlook", "Tendenz")]), "--to de", "Snow. Outlook")
    expect result.stderr.contains("next:\n    (nothing on this line)\n  a heading needs a line")
  })
}

test "a sentence is a heading if its full stop has any other quote or bracket after it" {
  wording = each("[ Stay home. ]", "“ Stay home. ”", "「Stay home!」")
  phrases = of_pairs([("Snow falls.", "Es schneit."), (wording, "Daheim bleiben.")])
  expect misses(phrases, "Snow falls. {wording}\n")
    == ["|{wording} > Snow falls. / a heading needs a line of its own"]
  expect outcomes(phrases, "Snow falls.\n{wording}\n") == ["1 Es schneit.", "2 Daheim bleiben."]
}

test "a heading isn't a rival reading for the end of a sentence" {
  phrases = of_pairs([("a.", "A."), ("b", "B"), ("a. b", "C")])
  expect outcomes(phrases, "a. b") == ["1 C"]
}

test "a heading that ends a line that it didn't begin is pointed out, whatever is around it" {
  phrases = of_pairs([
    ("a.", "A."),
    ("b", "B"),
    ("b c d.", "C."),
    ("c e.", "E."),
    ("f. g", "F"),
    (", h", "H"),
  ])
  expect misses(phrases, "a. b\na. x.")
    == ["b| > c d. / a heading needs a line of its own", "|x. > a. / b c d. / c e."]
  expect misses(phrases, "a. b\nc e.") == ["b c|e. > d. / a heading needs a line of its own"]
  expect misses(phrases, "a. b\nc x.") == ["b c|x. > d."]
  expect misses(phrases, "a. f.\ng")
    == ["|f. g > a. / b c d. / c e. / a heading needs a line of its own"]
  expect misses(phrases, "a. f. g\nx.").size == 2
  expect misses(phrases, "a., h")
    == ["|, h > a. / b c d. / c e. / a heading needs a line of its own"]
  expect misses(phrases, "x: b").last() == "b| > c d. / a heading needs a line of its own"
}

test "a sentence that breaks off before a heading isn't reported again with it" {
  (begun, rest) = each(("Around St.", "Moritz."), ("Danger:", "high."))
  whole = "{begun} {rest}"
  expect misses(of_pairs([(whole, "A."), ("Outlook", "B")]), "{begun} Outlook")
    == ["{begun}| > {rest}", "|Outlook > {whole} / a heading needs a line of its own"]
}

test "a new line is only offered after a heading that begins its line" {
  phrases = of_pairs([("a.", "A."), ("b", "B")])
  expect misses(phrases, "b a.") == ["b|a. > (a new line)"]
  expect misses(phrases, "a. b a.") == ["|b a. > a."]
}

test "a space isn't offered after a heading, which needs a new line" {
  expect misses(of_pairs([("Danger (north)", "x")]), "Danger (north)High.")
    == ["Danger (north)|High. > (a new line)"]
}

test "after another sentence, an option isn't offered if its later part makes a heading" {
  phrases = small(`
    sentence s
      en: {c.1} x {c.2}
      de: s {c}
    choice c
      - en: a | b.
        de: {}
      - en: c | d
        de: {}
    `)
  expect misses(phrases, "y") == ["|y > a / c"]
  expect misses(phrases, "a x b. y") == ["|y > a"]
  expect misses(phrases, "a x b. c y") == ["|c y > a"]
}

test "after another sentence, an option is offered if invisible characters follow its full stop" {
  phrases =
    small("sentence s; en: a \{c}; de: s \{c}; choice c; - en: b.\u{200b}; de: b; - en: c; de: c")
  expect misses(phrases, "a b. a x") == ["a|x > b.\u{200b}"]
}

test "after another sentence on its line, nothing is offered that only leads to a heading" (
  seed: Int,
) {
  for typo in typos.drawn(seed, model.realistic, :mid_line) {
    expect typo.stops_at_wrong_word()
    expect typo.offers_only_what_can_follow() and typo.offers_every_word()
    expect typo.offers_only_changes()
  }
}
