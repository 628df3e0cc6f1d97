// Tests of the command as a whole, and the helpers with which any test can run the real main on a
// simulated machine.
import random
import server/scenarios { CommandResult, run_command, start_command, write_file }
import ./testing/catalogs { sample, small }
import ./testing/forecaster
import ./testing/model

pub fn with_tool(scene: fn()) { scenarios.run(main, autostart: false, scene) }

// Saves the catalog as the file "catalog", and runs the command on it.
pub fn run_tool(catalog_text: Str, arguments: Str, input: [u8] = []) -> CommandResult {
  write_file("catalog", catalog_text)
  run_command("catalog {arguments}", input: input)
}

pub fn refused(message: Str) -> CommandResult {
  CommandResult { exit_code: 2, stderr: "bulletin: {message}\n" }
}

// Returns each "--pick CODE" that the reports give.
pub fn codes_in(result: CommandResult) -> List<Text> {
  result.stderr.lines().filter_map(line => line.cut_text("chosen by ").1.map(code => Text(code)))
}

test "the other editions keep the bulletin's headings and paragraphs" with scenarios {
  with_tool(() => {
    write_file(
      "today",
      "The danger\nThe danger eases. The danger\ngrows today.\n\n\nAvoid north-facing slopes.\n",
    )
    expect run_tool(sample(), "today") == CommandResult {
      stdout: """
        [de]
        Die Gefahr
        Die Gefahr nimmt ab. Die Gefahr nimmt heute zu.

        Meide Nordhänge.

        [fr]
        Le danger
        Le danger diminue ! Aujourd'hui le danger croît !

        Évitez les pentes nord.

        """,
    }
  })
}

test "any language can be the source, and one edition can be printed alone" with scenarios {
  with_tool(() => {
    expect run_tool(sample(), "--from de --to en", "Die Gefahr steigt heute rasch an.")
      == CommandResult { stdout: "The danger rises quickly today.\n" }
  })
}

test "a split choice is read with the choices inside it, and written in each language"
    with scenarios {
  with_tool(() => {
    input = "Die Gefahr steigt heute rasch an. Die Gefahr nimmt ab.\n"
    result = run_tool(sample(), "--from de --explain", input)
    expect result.exit_code == 0 and result.stderr.contains("pace: rasch")
    expect result.stdout == """
      [en]
      The danger rises quickly today. The danger eases.

      [fr]
      Aujourd'hui le danger augmente vite ! Le danger diminue !

      """
  })
}

test "one unmatched or ambiguous sentence holds back every edition" with scenarios {
  with_tool(() => {
    faulty = each("Snow.", "They are large.", "The danger eases")
    input = each("{faulty}\n\nThe danger eases.", "The danger eases. {faulty}")
    result = run_tool(sample(), each("", "--to de"), input)
    expect result.exit_code == 1 and result.stdout == ""
  })
}

test "input that can't be used is refused" with scenarios {
  with_tool(() => {
    write_file("blank", "")
    expect run_tool(small("sentence s; en: a"), "")
      == refused("catalog:2: the wording in de is missing")
    expect run_tool("", "") == refused("catalog: it has no sentences")
    expect run_tool(sample(), "x") == refused("x: no such file or folder")
    expect run_tool(sample(), "blank") == refused("blank: it's empty")
    expect run_tool(sample(), "", [0xe4]) == refused("standard input: it isn't UTF-8 text")
    expect run_tool(sample(), "--from it")
      == refused("the catalog has no language it, only en, de, fr")
    expect run_tool(sample(), "--to en")
      == refused("the bulletin is already in en; --from names its language")
    expect run_tool(sample(), "--limit 1").exit_code == 2
  })
}

test "editions that can't be printed aren't reported as written" with scenarios {
  with_tool(() => {
    write_file("today", "The danger eases.")
    write_file("catalog", sample())
    process = start_command("catalog today")
    process.close_output()
    expect process.wait_for_exit(1m) == 3
  })
}

test "a bulletin on a realistic catalog comes out as the model says" (seed: Int) with scenarios {
  var rng = random.new(seed)
  made_up = model.made_up(
    edit rng,
    each(model.realistic, model.bracketed, model.numeric, model.fractional, model.hashed),
  )
  with_tool(() => {
    phrases = made_up.catalog_text
    for source, from in model.languages {
      translations = made_up.translations(source)
      targets = model.languages.filter(language => language != from)
      for _ in 0..4 {
        text = forecaster.bulletin(edit rng, translations.keys())
        write_file("today", forecaster.disguised(edit rng, text))
        arguments = "today --from {from}"
        kept = model.without_notes(text)  // A typo after a # can make one.
        if kept.is_empty() {
          expect run_tool(phrases, arguments) == refused("today: it's empty")
        } else {
          check_run(phrases, arguments, targets, model.editions(translations, kept).keys())
        }
      }
    }
  })
}

// `expected` has an edition for each target, for each way to understand the bulletin.
fn check_run(phrases: Str, arguments: Str, targets: [Text], expected: [List<Text>]) {
  outputs: List<Text> = expected.map(editions => {
    "[{targets[0]}]\n{editions[0]}\n\n[{targets[1]}]\n{editions[1]}\n"
  })

  result = run_tool(phrases, arguments)
  if expected is [editions] {
    expect result == CommandResult { stdout: outputs[0] }
    for at, target in targets {
      expect run_tool(phrases, "{arguments} --to {target}")
        == CommandResult { stdout: "{editions[at]}\n" }
    }

    return
  }

  expect result.exit_code == 1 and result.stdout == ""
  expect result.stderr.contains(": unmatched sentence") == expected.is_empty()
  if expected.is_empty() { return }

  // The first reading of each ambiguous sentence gives one set of editions, and the second another.
  picked = [1, 2].map(number => {
    picks =
      result.stderr.lines().filter_map(line => line.strip_prefix("  reading {number}, chosen by "))
    run_tool(phrases, "{arguments} {picks.join(" ")}")
  })

  expect picked.all(each_one => each_one.exit_code == 0 and outputs.has(each_one.stdout))
  expect picked[0].stdout != picked[1].stdout
}
