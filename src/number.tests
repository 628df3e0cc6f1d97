import ./testing/model

test parse_value {
  "0"          => 0
  "-0"         => 0
  "007"        => 700
  "-0.5"       => -50
  "1.05"       => 105
  "1.50"       => 150
  "-999999.99" => -99_999_999
}

expect parse_value(each("", "-", "--1", "+1", "1.", ".5", "1.234", "1.-5", "1,5", "1e3")) is none
expect parse_value(each("1000000", "0000001", "1.2.3", "٣")) is none

test "the step has to lead from the first value to the last" {
  expect parse_values("0", "0.9", "0.3") == Values { from: 0, to: 90, step: 30 }
  expect parse_values("-7", "-7", "3") == Values { from: -700, to: -700, step: 300 }
  expect parse_values("0", "1", each("0.3", "2")) fails :uneven_step
  expect parse_values("1", "1", each("0", "-0", "-1")) fails :bad_step
  expect parse_values("1", "0.99", "0.01") fails :backward
}

test "the steps are counted from the first value" {
  values = parse_values("-0.04", "0.05", "0.03")
  expect List.filled_by(21, n => n - 10).filter(value => values.has(value)) == [-4, -1, 2, 5]
}

test "just the values on one side of a limit are kept, even if it's between two steps" {
  values = Values { from: -4, to: 5, step: 3 }
  limit: Value = each(-6..8)
  for value in -10..10 {
    expect (values.below(limit)?.has(value) else false) == (values.has(value) and value < limit)
    expect (values.above(limit)?.has(value) else false) == (values.has(value) and value > limit)
  }
}

fn any_form() -> Text {
  each("1,234.5", "1.234,5", "1{each("", "'", "’", " ", "\u{a0}", "\u{202f}")}234{each(".", ",")}5")
}

test "a form writes 1234.5 just as it was shown" {
  shown = any_form()
  expect parse_form(shown).write(123_450) == shown
}

test "any other form is refused" {
  expect parse_form(
    each("", "1234", "1,234", "1,234,5", "1.234.5", "1234'5", "1 234 5")
  ) fails :bad_form
  expect parse_form(
    each("1  234,5", "1\t234,5", "1_234.5", "1‘234.5", "12,34.5", "1,234.50")
  ) fails :bad_form
}

test "a value is written with no plus sign and no padding" {
  values: List<Value> = [0, -50, 5, 200, 99_999, 100_000, 240_000, 100_510, -99_999_999]
  form = parse_form("1.234,5")
  expect values.map(value => form.write(value)).join(" ")
    == "0 -0,5 0,05 2 999,99 1.000 2.400 1.005,1 -999.999,99"
}

test "any value is written as the model writes it" (value: Value) {
  expect parse_form("1’234,5").write(value) == model.written(value, "’", ",")
  expect parse_form("1234.5").write(value) == model.written(value, "", ".")
}

fn value_in(form: Str, typed: Str) -> Value? { parse_form(form).read(typed.char_list())?.value }

test "a value is typed as its language writes it, with or without the group mark" {
  expect value_in("1,234.5", each("2400", "2,400")) == 240_000
  expect value_in("1’234.5", each("2'400", "2‘400")) == 240_000
  expect value_in("1\u{a0}234,5", "2 400") == 240_000
}

test "nothing else is taken for a value" {
  expect value_in("1,234.5", each("2.400", "24,00", "02400", "2400.0", "2 400", ",400")) is none
  expect value_in("1,234.5", each("-0", "+1", ".5", "1.", "1.50", "0.125", "1,000,000")) is none
}

test "any value reads back as itself" (value: Value, is_grouped: Bool) {
  form = any_form()
  written = parse_form(form).write(value, is_grouped)
  expect value_in(form, letters.key(written)) == value and written.char_count() <= max_chars
}
