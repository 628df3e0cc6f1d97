// Which lines of a bulletin are notes, and that they change nothing (rule 11).
import random
import server/scenarios { CommandResult, write_file }
import ./main { codes_in, refused, run_tool, with_tool }
import ./testing/catalogs { forecast, small }
import ./testing/forecaster
import ./testing/model

test "a note's line goes with its ending, and the other lines keep their numbers" {
  expect strip("#\na\r\n# b\r\n\n## c\nd\n#e")
    == Stripped { text: "a\r\n\nd\n", typed_lines: [2, 4, 6] }
}

test "a note may be indented by anything that doesn't show" {
  indent = each("  ", "\t", "\u{a0}", "\u{3000}", "\u{200b}", "\u{feff}", " \u{ad} ", "\u{c}")
  expect strip("a\n{indent}# b\nc").text == "a\nc"
}

test "only a digit from 0 to 9, right after the #, keeps a line from being a note" {
  start = each("#", " \u{200b}#", "#\u{200b}\u{ad}")
  text = start + each("0", "9 a")
  expect strip(text).text == text
  expect strip(start + each("", " 3", "\u{a0}3", "#3", "-3", "a3", "٣", "²")).text == ""
}

test "another line break can't have anything visible after it in a note, or let one begin" {
  other = each("\r", "\u{b}", "\u{c}", "\u{85}", "\u{2028}", "\u{2029}")
  expect strip(
    "#\na\n#{each("", " a")}{other}{each("b", " \u{200b}b\n", "# b", "3")}"
  ) fails HiddenText { line: 3 }
  expect strip("{other}# a b{other} \u{200b}\r\nc{other}# d\ne # f").text == "c{other}# d\ne # f"
}

expect strip("\u{feff}# a\nb") == Stripped { text: "\u{feff}b", typed_lines: [2] }

test "a note isn't translated, even if it spells an approved sentence" with scenarios {
  with_tool(() => {
    input = """
      # draft of 7 January
      Outlook
        #check the wind at noon
      Expect 20 to 40 cm.
      # Avoid steep slopes.

      """
    expect run_tool(forecast(), "", input) == CommandResult {
      stdout: "[de]\nTendenz\nEs fallen 20 bis 40 cm.\n\n[fr]\nTendance\n20 à 40 cm sont attendus.\n",
    }
  })
}

test "a note can go between the lines of a wrapped sentence" with scenarios {
  with_tool(() => {
    input = "Expect 20 to\n# was 30. Ask again at 15:00!\n40 cm. Avoid steep slopes.\n"
    expect run_tool(forecast(), "--to de", input)
      == CommandResult { stdout: "Es fallen 20 bis 40 cm. Steile Hänge meiden.\n" }
  })
}

test "a note neither divides a paragraph nor joins two" with scenarios {
  with_tool(() => {
    input = "Steile Hänge meiden.\r\n#\r\n\r\n# für morgen\r\n\r\nTendenz\r\n\t## prüfen\r\nEs fallen 5 bis 10 cm.\r\n# Ende"
    expect run_tool(forecast(), "--from de --to en", input)
      == CommandResult { stdout: "Avoid steep slopes.\n\nOutlook\nExpect 5 to 10 cm.\n" }
  })
}

test "a report counts the notes' lines, but doesn't show them" with scenarios {
  with_tool(() => {
    write_file(
      "bulletin",
      "# first note\nOutlook\n# second note\n# third note\nAvoid steap slopes.\n",
    )
    result = run_tool(forecast(), "bulletin")
    expect result.exit_code == 1 and result.stdout == ""
    expect result.stderr.starts_with("bulletin:5: unmatched") and not result.stderr.contains("note")
  })
}

test "--explain, ambiguous sentences and wrapped ones count the notes' lines too" with scenarios {
  with_tool(() => {
    input = "#\nOutlook\n#\n\nThey are\n#\nlarge. Expect 20 to\n#\n10 cm."
    places = run_tool(forecast(), "--explain", input).stderr
      .lines()
      .filter_map(line => line.strip_prefix("standard input:").map(rest => Text(rest)))
    expect places == ["2: Outlook", "5: ambiguous sentence", "9: unmatched sentence"]
  })
}

test "a pick code is the one that the bulletin has without its notes" with scenarios {
  with_tool(() => {
    note = each("", "# \"they\" are the snowdrifts, so reading 2\n")
    expect run_tool(
      forecast(),
      "--to fr --pick e5ec2424",
      "Avoid steep slopes.\n{note}They are large.\n",
    ) == CommandResult { stdout: "Évitez les pentes raides.\nIls sont grands.\n" }
  })
}

test "a bulletin with only notes and blank lines is empty" with scenarios {
  with_tool(() => {
    input = each("# nothing yet\n\n  # Avoid steep slopes.\n", "#", "\u{feff}# nothing yet")
    expect run_tool(forecast(), "", input) == refused("standard input: it's empty")
  })
}

test "a # after other text on a line doesn't begin a note" with scenarios {
  with_tool(() => {
    result = run_tool(forecast(), "", "Avoid steep slopes. # check at noon\n")
    expect result.exit_code == 1 and result.stdout == ""
    expect result.stderr.contains("unmatched sentence")
      and result.stderr.contains("# check at noon")
  })
}

const gullies = small(`
  number g from 1 to 9
    en: 1,234.5
    de: 1.234,5
  sentence closed
    en: Gully #{g} is closed.
    de: Rinne #{g} ist gesperrt.
  sentence closed2
    en: #{g} is closed.
    de: #{g} ist gesperrt.
  sentence avoid
    en: Avoid gullies #1 {more} above 2400 m.
    de: Meiden Sie die Rinnen #1 {more} über 2400 m.
  choice more
    - en: {}
      de: {}
    - en: #2
      de: #2
  sentence wind
    en: The wind is strong.
    de: Der Wind ist stark.
  `)

test "a line that begins with # and a digit isn't a note" with scenarios {
  with_tool(() => {
    input =
      "The wind is strong.\n#3 is closed.\n# #4 is closed.\n#check at noon\r\r\n# 5 is closed.\n"
    expect run_tool(gullies, "--to de", input)
      == CommandResult { stdout: "Der Wind ist stark.\n#3 ist gesperrt.\n" }
  })
}

test "a sentence can be wrapped just before its #" with scenarios {
  with_tool(() => {
    input = "Avoid gullies #1\n  #2\n# was 2200\nabove 2400 m. Gully\n#\u{200b}5 is closed.\n"
    expect run_tool(gullies, "--to de", input) == CommandResult {
      stdout: "Meiden Sie die Rinnen #1 #2 über 2400 m. Rinne #5 ist gesperrt.\n",
    }
  })
}

test "an unmatched line that begins with # and a digit is told how to be a note" with scenarios {
  with_tool(() => {
    write_file("bulletin", "The wind is strong.\n# a note\n#3 is clsed.\n")
    expect run_tool(gullies, "bulletin") == CommandResult {
      exit_code: 1,
      stderr: """
        bulletin:3: unmatched sentence
          matched:    #3 is
          stopped at: clsed.
          could come next:
            closed.
          a note needs a space before the digit

        bulletin: no edition was written: 1 unmatched, 0 ambiguous

        """,
    }
  })
}

test "notes are only mentioned if the unmatched text is on such a line" with scenarios {
  with_tool(() => {
    (phrases, input, is_mentioned) = each(
      (forecast(), each("#3 ask Anna", "Outlook\n \u{200b}#\u{200b}3\nOutlook"), true),
      (forecast(), "{each("Expect", "Expct")} 20 to\n#30 before\n40 cm.", true),
      (gullies, "The wind is strong.\n#3 is closed. Ask Anna.", true),
      (gullies, each("Gully #3 is clsed.", "The wind is strong. #3 is clsed."), false),
      (gullies, "The wnd.\n#3 is closed.\nThe wnd.", false),
    )
    result = run_tool(phrases, "--to de", input)
    expect result.exit_code == 1 and result.stderr.contains("a note needs") == is_mentioned
  })
}

test "a bulletin is refused if a note goes on after another kind of line break" with scenarios {
  with_tool(() => {
    line_break = each("\r", "\u{b}", "\u{c}", "\u{85}", "\u{2028}", "\u{2029}")
    write_file("bulletin", "The wind is strong.\n# x{line_break}Gully #3 is closed.\n")
    expect run_tool(gullies, "bulletin")
      == refused("bulletin:2: this note goes on after a line break; end its line with LF or CR LF")
  })
}

test "notes change nothing that's printed, except for line numbers" (seed: Int) with scenarios {
  var rng = random.new(seed)
  made_up = model.made_up(edit rng, each(model.realistic, model.numeric, model.hashed))
  with_tool(() => {
    phrases = made_up.catalog_text
    for source, from in model.languages {
      possible = made_up.translations(source).keys()
      text = forecaster.disguised(edit rng, forecaster.bulletin(edit rng, possible))
        + model.one_of(edit rng, ["", "\n"])
      (noted, numbers) = forecaster.with_notes(edit rng, text.split_inclusive('\n'), possible)
      mark = model.one_of(edit rng, ["", "\u{feff}"])

      explaining = "--from {from} --explain"
      picks = codes_in(run_tool(phrases, explaining, mark + text)).first() else ""
      for arguments in [explaining, "{explaining} {picks}"] {
        plain = run_tool(phrases, arguments, mark + text)
        expect run_tool(phrases, arguments, mark + noted)
          == CommandResult { ..plain, stderr: renumbered(plain.stderr, numbers) }
      }
    }
  })
}

fn renumbered(messages: Str, numbers: [Int]) -> Text {
  messages.split_inclusive('\n')
    .map(line => {
      after_name = line.strip_prefix("standard input:") else return Text(line)
      (digits, some(rest)) = after_name.cut(':') else panic("a place ends with a colon")
      "standard input:{numbers[(digits.to_int() else panic("it's a line number")) - 1]}:{rest}"
    })
    .join("")
}
