import ./catalog

const numbers = """
  languages: en de
  number n from 5 to 200 by 5; en: 1,234.5; de: 1 234,5
  number wide from -3000 to 3000 by 0.5; en: 1,234.5; de: 1 234,5
  number twin from 5 to 200 by 5; en: 1234,5; de: 1234,5
  """

const any_n = "(a number from 5 to 200 in steps of 5)"
const any_wide = "(a number from -3,000 to 3,000 in steps of 0.5)"

// Returns the last sentence of `text` with a bar where matching stopped, and then what's offered.
// Each of the `sentences` is a wording for both languages, and then any more lines, each after a
// ";".
fn offers(sentences: [Str], text: Str, source: Int = 0) -> Text {
  var file = copy numbers
  for index, sentence in sentences {
    file.add("; sentence s{index}; en: {sentence.cut(';').0}; de: {sentence}")
  }

  phrases = catalog.parse(file.replace(";", "\n"))
  matcher = Matcher { catalog: phrases, source, limit: 12 }
  found = bulletin.read_sentences(matcher, text)
  :unmatched(miss) = found.last()?.outcome else return "matched"
  given = Picks(text, [])
  lines = Reporter { matcher, picks: given, file_name: "", explains: false }.describe_miss(miss)
  "{miss.matched}|{miss.rest} > {lines[4..].map(line => line.trim()).join(" / ")}"
}

const range = `Expect {n#low} to {n#high} cm.; where n#low < n#high`

test "a number is offered as one line, in the form of the bulletin's language" {
  expect offers([`a {wide}.`], "a x.") == "a|x. > {any_wide}"
  expect offers([`a {wide}.`], "a", 1) == "a| > (a number from -3 000 to 3 000 in steps of 0,5)"
}

test "identical lines are listed once" {
  expect offers([`a {n}.`, `a {n} b.`, `a {twin}.`, `a {wide}.`], "a x.")
    == "a|x. > {any_n} / {any_wide}"
}

test "a where narrows an offer to the values that can still work" {
  expect offers([range], "Expect") == "Expect| > (a number from 5 to 195 in steps of 5)"
  expect offers([range], "Expect 40 to")
    == "Expect 40 to| > (a number from 45 to 200 in steps of 5)"

  mixed = `{wide} over {n}.; where n < wide`
  expect offers([mixed], "x") == "|x > (a number from 5.5 to 3,000 in steps of 0.5)"
  expect offers([mixed], "17.5 over") == "17.5 over| > (a number from 5 to 15 in steps of 5)"
}

test "a last value is offered as itself" {
  expect offers([range, "Expect 195 to 200"], "Expect 195 to x") == "Expect 195 to|x > 200"
}

test "a number that's part of a word is offered with the word's start" {
  expect offers([`On A{n}.`], "On A7.") == "On|A7. > A{any_n}"
  expect offers([`On A{n}.`], "On A 5.") == "On|A 5. > A{any_n}"
}

test "a missing or an extra space before a number is pointed out" {
  expect offers([`At {n}.`], "At5.") == "|At5. > At {any_n}"
  expect offers([`At {wide}.`], "At-5.") == "At|-5. > (a space)"
  expect offers([`At #{n}.`], "At # 5.") == "At #|5. > (no space here)"
}

test "a number is listed first just if one was typed" {
  sentences: List<Str> = ["a 71 m.", "a (about).", `a {n}.`]
  expect offers(sentences, "a 72.") == "a|72. > {any_n} / 71 m. / (about)."
  expect offers(sentences, "a x.") == "a|x. > 71 m. / (about). / {any_n}"
}

test "after another sentence, a number isn't offered if it only leads to a heading" {
  ending = `; choice end; - en: .; de: .; - en: {}; de: {}`
  sentences: List<Str> = ["o.", `a {wide}`, `a {n}{end}` + ending]
  expect offers(sentences, "a x") == "a|x > {any_wide} / {any_n}"
  expect offers(sentences, "o. a x") == "a|x > {any_n}"
  expect offers(sentences, "o. a 7") == "a|7 > {any_n} / a heading needs a line of its own"
}
