// Where matching stops among numbers, and which values are offered there (rule 5).
import server/scenarios { CommandResult }
import ./main { run_tool, with_tool }
import ./testing/catalogs { forecast, small }
import ./testing/model
import ./testing/summaries { misses }
import ./testing/typos

const numbers = """
  number n from 5 to 200 by 5; en: 1,234.5; de: 1 234,5
  number wide from -3000 to 3000 by 0.5; en: 1,234.5; de: 1 234,5
  number twin from 5 to 200 by 5; en: 1234,5; de: 1234,5
  """

const any_n = "(a number from 5 to 200 in steps of 5)"
const any_wide = "(a number from -3,000 to 3,000 in steps of 0.5)"

// Each of the `sentences` is a wording for both languages, and then any more lines.
fn with_numbers(sentences: [Str]) -> Text {
  var body = copy numbers
  for index, sentence in sentences {
    body.add("; sentence s{index}; en: {sentence.cut(';').0}; de: {sentence}")
  }

  small(body)
}

const range = `Expect {n#low} to {n#high} cm.; where n#low < n#high`

test "a value that isn't allowed is reported with those that are" with scenarios {
  with_tool(() => {
    expect run_tool(forecast(), "--to de", "Avoid slopes above 2450 m.\nExpect 40 to 20 cm.\n")
      == CommandResult {
        exit_code: 1,
        stderr: """
          standard input:1: unmatched sentence
            matched:    Avoid slopes above
            stopped at: 2450 m.
            could come next:
              (a number from 400 to 4,800 in steps of 100)

          standard input:2: unmatched sentence
            matched:    Expect 40 to
            stopped at: 20 cm.
            could come next:
              (a number from 45 to 200 in steps of 5)

          bulletin: no edition was written: 2 unmatched, 0 ambiguous

          """,
      }
  })
}

test "a number is offered as one line, in the form of the bulletin's language" {
  expect misses(with_numbers([`a {wide}.`]), "a x.") == ["a|x. > {any_wide}"]
  expect misses(with_numbers([`a {wide}.`]), "a", 1)
    == ["a| > (a number from -3 000 to 3 000 in steps of 0,5)"]
}

test "identical lines are listed once" {
  expect misses(with_numbers([`a {n}.`, `a {n} b.`, `a {twin}.`, `a {wide}.`]), "a x.")
    == ["a|x. > {any_n} / {any_wide}"]
}

test "a where narrows an offer to the values that can still work" {
  expect misses(with_numbers([range]), "Expect")
    == ["Expect| > (a number from 5 to 195 in steps of 5)"]
  expect misses(with_numbers([range]), "Expect 40 to")
    == ["Expect 40 to| > (a number from 45 to 200 in steps of 5)"]

  mixed = `{wide} over {n}.; where n < wide`
  expect misses(with_numbers([mixed]), "x") == ["|x > (a number from 5.5 to 3,000 in steps of 0.5)"]
  expect misses(with_numbers([mixed]), "17.5 over")
    == ["17.5 over| > (a number from 5 to 15 in steps of 5)"]
}

test "a last value is offered as itself" {
  expect misses(with_numbers([range, "Expect 195 to 200"]), "Expect 195 to x")
    == ["Expect 195 to|x > 200"]
}

test "a number that's part of a word is offered with the word's start" {
  expect misses(with_numbers([`On A{n}.`]), "On A7.") == ["On|A7. > A{any_n}"]
  expect misses(with_numbers([`On A{n}.`]), "On A 5.") == ["On|A 5. > A{any_n}"]
}

test "a missing or an extra space before a number is pointed out" {
  expect misses(with_numbers([`At {n}.`]), "At5.") == ["|At5. > At {any_n}"]
  expect misses(with_numbers([`At {wide}.`]), "At-5.") == ["At|-5. > (a space)"]
  expect misses(with_numbers([`At #{n}.`]), "At # 5.") == ["At #|5. > (no space here)"]
}

test "a number is listed first just if one was typed" {
  sentences: List<Str> = ["a 71 m.", "a (about).", `a {n}.`]
  expect misses(with_numbers(sentences), "a 72.") == ["a|72. > {any_n} / 71 m. / (about)."]
  expect misses(with_numbers(sentences), "a x.") == ["a|x. > 71 m. / (about). / {any_n}"]
}

test "after another sentence, a number isn't offered if it only leads to a heading" {
  ending = `; choice end; - en: .; de: .; - en: {}; de: {}`
  sentences: List<Str> = ["o.", `a {wide}`, `a {n}{end}` + ending]
  expect misses(with_numbers(sentences), "a x") == ["a|x > {any_wide} / {any_n}"]
  expect misses(with_numbers(sentences), "o. a x") == ["a|x > {any_n}"]
  expect misses(with_numbers(sentences), "o. a 7")
    == ["a|7 > {any_n} / a heading needs a line of its own"]
}

test "matching stops before all of a number that can't work" {
  typed = each("5.5", "200", "5,5", "5,000", "5'000", "50.0", "05", "-5", "5.5.5", "5000000000000")
  expect misses(with_numbers([range]), "Expect {typed} to 300 cm.")
    == ["Expect|{typed} to 300 cm. > (a number from 5 to 195 in steps of 5)"]
}

test "a number's own mark isn't taken for the punctuation after its slot" {
  typed = each("5.5.", "5,10.")
  expect misses(with_numbers([`a {n}.`, `a {n#1}, {n#2}.`]), each("a {typed}", "a 5. a {typed}"))
    == ["a|{typed} > {any_n}"]
}

test "a space is only part of a typed number where it could be a group mark" {
  typed = each("5 000", "5 0000")
  expect misses(with_numbers([`a {n} m.`]), "a {typed} m.", 1) == ["a|{typed} m. > {any_n}"]
  expect misses(with_numbers([`a {n} m.`]), "a {typed} m.") == ["a 5|{typed[2..]} m. > m."]
  expect misses(with_numbers([`a {n#1} {n#2}.`]), "a 5 17.", 1) == ["a 5|17. > {any_n}"]
  expect misses(with_numbers([`a {wide} {n}.`]), "a 2000 999.", 1) == ["a 2000|999. > {any_n}"]
}

test "a number that runs into a word is offered back whole" {
  typed = each("-5", "2.5", "2,400")
  expect misses(with_numbers([`a {wide} m.`]), "a {typed}m.")
    == ["a|{typed}m. > {any_wide} / {typed} m."]
}

test "a wording's own digits don't stop inside a number, if a slot could begin there too" {
  sentences: List<Str> = each(["a 7 m.", `a {n} m.`], [`a {n} m.`, "a 7 m."])
  (typed, source) = each(("7.5", 0), ("7 500", 1))
  text = each("a {typed} m.", "a 7 m. a {typed} m.")
  expect misses(with_numbers(sentences + [`a {twin}`]), text, source)
    == ["a|{typed} m. > {any_n} / 7 m."]
  expect misses(with_numbers(["a 7 m."]), "a 7.5 m.") == ["a 7|.5 m. > m."]
}

test "a typed number begins at its sign, even right after a word" {
  expect misses(with_numbers(["a-b.", "a.", `a{n}.`]), "a-5.") == ["a|-5. > -b. / ."]
}

test "a typed number doesn't begin at a mark, even if a slot does" {
  expect misses(with_numbers(["a 5.", `a 5{n}.`, `a 5 {n}.`]), "a 5 999.", 1)
    == ["a 5|999. > {any_n} / ."]
}

test "a typed number goes on as far as any slot that begins inside it could" {
  sentences: List<Str> = ["a 55 m.", `a {twin}{n}.`]
  expect misses(with_numbers(sentences), "a 55 000.", 1)
    == ["a|55 000. > {any_n} / 55 m. / 55{any_n}"]
}

test "a value that spans two typed numbers hides no fault after it" {
  expect misses(with_numbers([`a 555{wide} m.`]), "a 5551 010 000.", 1) == ["a 5551 010|000. > m."]
}

test "a long run of digits and marks is reported like a short one" {
  typed = "5" + each("5", ".5", " 555").repeat(2000)
  expect misses(with_numbers([`a {n} m.`]), "a {typed} m.", 1) == ["a|{typed} m. > {any_n}"]
}

test "every value that's offered can come next, and every one that can is offered" (seed: Int) {
  for position in typos.Position.all {
    for typo in typos.drawn(seed, model.numeric, position) {
      expect typo.stops_at_wrong_word_or_value()
      expect typo.offers_only_what_can_follow() and typo.offers_every_word_and_value()
    }
  }
}
