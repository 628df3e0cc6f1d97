// The values that a number can have, and how each language writes them.
import ./letters

// A value counts hundredths, so arithmetic is exact. It has up to six digits before the point.
pub type Value = Int where -99_999_999 <= it <= 99_999_999

// No value takes more characters than "-999,999.99".
pub const max_chars = 11

pub table Mistake | message: Str {
  bad_value       | "a value has an optional -, one to six digits, and perhaps a point and one or two more"
  backward        | `"to" is below "from"`
  bad_step        | "the step has to be above zero"
  uneven_step     | `the step has to land exactly on "to"`
  bad_form        | "a form shows how to write 1234.5, as in 1,234.5 or 1.234,5 or 1'234.5 or 1 234,5"
}

// Reads a value as the catalog gives it, such as "-12.5".
fn parse_value(text: Str) -> Value? {
  (whole, fraction) = text.trim_prefix("-").cut('.')
  decimals = fraction else "0"
  if whole.size > 6 or decimals.size > 2 { return none }

  hundredths = (try decimals.parse_digits(10)) * (if decimals.size == 1 { 10 } else { 1 })
  amount = (try whole.parse_digits(10)) * 100 + hundredths
  Value.of(if text.starts_with("-") { -amount } else { amount })
}

pub type Values { pub readonly from: Value, pub readonly to: Value, pub readonly step: Value }
  claim @step > 0 and @from <= @to and (@to - @from) % @step == 0

pub fn parse_values(from_text: Str, to_text: Str, step_text: Str) -> Values {
  from = parse_value(from_text) else fail Mistake.bad_value
  to = parse_value(to_text) else fail Mistake.bad_value
  step = parse_value(step_text) else fail Mistake.bad_value
  if to < from { fail Mistake.backward }
  if step <= 0 { fail Mistake.bad_step }
  if (to - from) % step != 0 { fail Mistake.uneven_step }

  Values { from, to, step }
}

pub fn Values.has(self, value: Value) -> Bool {
  @from <= value <= @to and (value - @from) % @step == 0
}

// Returns the values that are less than `limit`, if there are any.
pub fn Values.below(self, limit: Value) -> Values? {
  if limit <= @from { return none }
  if limit > @to { return self }

  Values { ..self, to: @from + (limit - 1 - @from) / @step * @step }
}

// Returns the values that are greater than `limit`, if there are any.
pub fn Values.above(self, limit: Value) -> Values? {
  if limit >= @to { return none }
  if limit < @from { return self }

  Values { ..self, from: @to - (@to - limit - 1) / @step * @step }
}

pub data Form { group_mark: Char?, decimal_mark: Char }

// Reads the way that a language writes 1234.5.
pub fn parse_form(text: Str) -> Form {
  form = match text.char_list() {
    ['1', '2', '3', '4', decimal_mark, '5'] => Form { group_mark: none, decimal_mark }
    ['1', group_mark, '2', '3', '4', decimal_mark, '5'] => Form { group_mark, decimal_mark }
    else => fail Mistake.bad_form
  }

  has_known_marks = form.decimal_mark is '.' | ','
    and form.group_mark is none | some(',' | '.' | '\'' | '’' | ' ' | '\u{a0}' | '\u{202f}')
  if not has_known_marks or form.group_mark == form.decimal_mark { fail Mistake.bad_form }

  form
}

// Whether a space can be part of a typed number.
pub type Spacing = spaced | unspaced

pub fn Form.spacing(self) -> Spacing {
  if @group_mark is some(mark) and mark.is_space() { :spaced } else { :unspaced }
}

pub fn Form.write(self, value: Value, is_grouped: Bool = true) -> Text {
  whole = value.abs() / 100
  hundredths = value.abs() % 100
  var text = if value < 0 { "-" } else { "" }
  if whole >= 1000 and is_grouped and @group_mark is some(mark) {
    text.add("{whole / 1000}{mark}{(whole % 1000).zero_pad(3)}")
  } else {
    text.add_int(whole)
  }

  if hundredths > 0 { text.add("{@decimal_mark}{hundredths / 10}") }
  if hundredths % 10 > 0 { text.add_int(hundredths % 10) }
  text
}

// A value as it was typed, which may be without its group mark.
pub data Numeral { value: Value, is_grouped: Bool }

// Returns the value that all of `typed` spells in this form. Its spaces are already tidied.
pub fn Form.read(self, typed: [Char]) -> Numeral? {
  if typed.last() is not some('0'..='9') { return none }

  var plain = ""
  for c in typed {
    if c is '0'..='9' | '-' { plain.push_char(c) }
    if c == @decimal_mark { plain.push('.') }
  }

  // That's the only value that it could be, and writing it shows whether it is.
  value = try parse_value(plain)
  for is_grouped in [true, false] {
    if letters.key(@write(value, is_grouped)) == Text.from_chars(typed.map(letters.folded)) {
      return Numeral { value, is_grouped }
    }
  }

  none
}
