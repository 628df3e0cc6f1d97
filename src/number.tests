// Which values a number has, and how they're typed and written (rule 9).
import server/scenarios { CommandResult }
import ./catalog
import ./main { refused, run_tool, with_tool }
import ./testing/catalogs { forecast, forms, mistake_in, small }
import ./testing/model
import ./testing/summaries { translations }

test parse_value {
  "0"          => 0
  "-0"         => 0
  "007"        => 700
  "-0.5"       => -50
  "1.05"       => 105
  "1.50"       => 150
  "-999999.99" => -99_999_999
}

expect parse_value(each("", "-", "--1", "+1", "1.", ".5", "1.234", "1.-5", "1,5", "1e3")) is none
expect parse_value(each("1000000", "0000001", "1.2.3", "٣")) is none

test "the step has to lead from the first value to the last" {
  expect parse_values("0", "0.9", "0.3") == Values { from: 0, to: 90, step: 30 }
  expect parse_values("-7", "-7", "3") == Values { from: -700, to: -700, step: 300 }
  expect parse_values("0", "1", each("0.3", "2")) fails :uneven_step
  expect parse_values("1", "1", each("0", "-0", "-1")) fails :bad_step
  expect parse_values("1", "0.99", "0.01") fails :backward
}

test "the steps are counted from the first value" {
  values = parse_values("-0.04", "0.05", "0.03")
  expect List.filled_by(21, n => n - 10).filter(value => values.has(value)) == [-4, -1, 2, 5]
}

test "just the values on one side of a limit are kept, even if it's between two steps" {
  values = Values { from: -4, to: 5, step: 3 }
  limit: Value = each(-6..8)
  for value in -10..10 {
    expect (values.below(limit)?.has(value) else false) == (values.has(value) and value < limit)
    expect (values.above(limit)?.has(value) else false) == (values.has(value) and value > limit)
  }
}

fn any_form() -> Text {
  each("1,234.5", "1.234,5", "1{each("", "'", "’", " ", "\u{a0}", "\u{202f}")}234{each(".", ",")}5")
}

test "a form writes 1234.5 just as it was shown" {
  shown = any_form()
  expect parse_form(shown).write(123_450) == shown
}

test "any other form is refused" {
  expect parse_form(
    each("", "1234", "1,234", "1,234,5", "1.234.5", "1234'5", "1 234 5")
  ) fails :bad_form
  expect parse_form(
    each("1  234,5", "1\t234,5", "1_234.5", "1‘234.5", "12,34.5", "1,234.50")
  ) fails :bad_form
}

test "a value is written with no plus sign and no padding" {
  values: List<Value> = [0, -50, 5, 200, 99_999, 100_000, 240_000, 100_510, -99_999_999]
  form = parse_form("1.234,5")
  expect values.map(value => form.write(value)).join(" ")
    == "0 -0,5 0,05 2 999,99 1.000 2.400 1.005,1 -999.999,99"
}

test "any value is written as the model writes it" (value: Value) {
  expect parse_form("1’234,5").write(value) == model.written(value, "’", ",")
  expect parse_form("1234.5").write(value) == model.written(value, "", ".")
}

fn value_in(form: Str, typed: Str) -> Value? { parse_form(form).read(typed.char_list())?.value }

test "a value is typed as its language writes it, with or without the group mark" {
  expect value_in("1,234.5", each("2400", "2,400")) == 240_000
  expect value_in("1’234.5", each("2'400", "2‘400")) == 240_000
  expect value_in("1\u{a0}234,5", "2 400") == 240_000
}

test "nothing else is taken for a value" {
  expect value_in("1,234.5", each("2.400", "24,00", "02400", "2400.0", "2 400", ",400")) is none
  expect value_in("1,234.5", each("-0", "+1", ".5", "1.", "1.50", "0.125", "1,000,000")) is none
}

test "any value reads back as itself" (value: Value, is_grouped: Bool) {
  form = any_form()
  written = parse_form(form).write(value, is_grouped)
  expect value_in(form, letters.key(written)) == value and written.char_count() <= max_chars
}

const plain = "; sentence s; en: a; de: b"

test "a number has its values, and a form for each language" {
  (header, step) = each(("number n from -1 to 2", 100), ("number  n from -1 to 2 by 0.25", 25))
  text = small("{header}; de: 1.234,5; en: 1234.5{plain}")
  [only] = catalog.parse(text).numbers else panic("there's one")
  expect (only.line, only.values.from, only.values.to, only.values.step) == (2, -100, 200, step)
  expect only.forms.map(form => form.write(123_450)) == ["1234.5", "1.234,5"]
}

test "a number with bad values is refused, even if it's unused" {
  (header, mistake) = each(
    (each("number", "number n", "number n from 1", "number n from 1 to 2 by"), `expected "number`),
    ("number n.1 from 1 to 2", "a name may only"),
    ("number n from {each("1,000 to 2000", "1 to 1000000", "1 to 2 by 0.001")}", "a value has"),
    ("number n from 2 to 1", `"to" is below "from"`),
    ("number n from 1 to 2 by 0", "the step has to be above zero"),
    ("number n from 0 to {each("1 by 0.3", "1.5")}", "the step has to land"),
  )
  expect mistake_in(header + forms + plain).starts_with("2: {mistake}")
}

test "a number needs one good form for each language" {
  top = "number n from 1 to 2; en: 1,234.5"
  expect mistake_in(top + plain) == "2: the form in de is missing"
  expect mistake_in("{top}; de:{each("", " 1.234.5", " 1.234,5 # ok")}").starts_with("4: a form")
  expect mistake_in("{top}; en: 1234.5") == "4: en is given twice"
  expect mistake_in("{top}; - de: 1234,5") == "4: only a choice has options"
}

test "each language places a number once and whole, and it counts as a word" {
  top = "number n from 1 to 2{forms}; sentence s; en: \{n}; de: "
  expect mistake_in(top + each(`{n}`, `{n.1}`)) == "none"
  expect mistake_in(top + each("a", `{n} {n}`, `{n.2}`, `{n.1} {n.2}`))
    == `5: the wording in de has to have {n} exactly once`
}

test "a catalog with a bad number is refused, even if it's unused" with scenarios {
  with_tool(() => {
    top = "sentence s; en: Avoid gullies.; de: Rinnen meiden."
    expect run_tool(
      small("{top}; number spare from 0 to 1 by 0.3{forms}"),
      "--to de",
      "Avoid gullies.\n",
    ) == refused(`catalog:5: the step has to land exactly on "to"`)
  })
}

test "each edition writes a value in its own form" with scenarios {
  with_tool(() => {
    input = """
      Avoid slopes above 2400 m. Avoid slopes above 4,800 m.
      Expect 95 to 100 cm. It is -0.3°C. It is 0°C.
      """
    expect run_tool(forecast(), "", input) == CommandResult {
      stdout: """
        [de]
        Hänge über 2.400 m meiden. Hänge über 4.800 m meiden.
        Es fallen 95 bis 100 cm. Es hat -0,3 Grad. Es hat 0 Grad.

        [fr]
        Évitez les pentes au-dessus de 2\u{a0}400 m. Évitez les pentes au-dessus de 4\u{a0}800 m.
        95 à 100 cm sont attendus. Il fait -0,3 °C. Il fait 0 °C.

        """,
    }
  })
}

test "a value is typed in the form of the bulletin's language" with scenarios {
  with_tool(() => {
    space = each(" ", "\u{a0}", "\n", "")
    input = """
      Évitez les pentes au-dessus de 1{space}000 m. 5 à 200 cm sont attendus.
      Évitez les pentes au-dessus de 400 m. Il fait -12,5 °C.
      """
    expect run_tool(forecast(), "--from fr --to en", input) == CommandResult {
      stdout: """
        Avoid slopes above 1,000 m. Expect 5 to 200 cm.
        Avoid slopes above 400 m. It is -12.5°C.

        """,
    }
  })
}

test "a number can be joined to a word, to digits or to another number" {
  any_number = "number n from -9999 to 9999 by 0.5{forms};"
  expect translations(small(any_number + `sentence s; en: a{n}00m; de: {n}er`), "A2400M")
    == ["24er"]

  pair = any_number + `sentence s; de: {n#a}/{n#b}; en: `
  expect translations(small(pair + `{n#a}{n#b}`), "123") == ["1/23", "12/3"]
  expect translations(small(pair + `{n#a},{n#b}`), "1,200,300") == ["1.200/300"]
  expect translations(small(pair + `{n#a}-{n#b}`), "-2--1.5") == ["-2/-1,5"]
}

test "a space before a decimal mark is ignored, as it is before any closing punctuation" {
  phrases = small("number n from 1 to 9 by 0.5{forms}; " + `sentence s; en: {n} m.; de: {n} m.`)
  expect translations(phrases, "3 .5 m.") == ["3,5 m."]
}
