// The values that a number can have, and how each language writes them.
part proofs/digits

import ./letters

// A value counts hundredths, so arithmetic is exact. It has up to six digits before the point.
pub type Value = Int where -99_999_999 <= it <= 99_999_999

// No value takes more characters than "-999,999.99".
pub const max_chars = 11

pub table Mistake | message: Str {
  bad_value       | "a value has an optional -, one to six digits, and perhaps a point and one or two more"
  backward        | `"to" is below "from"`
  bad_step        | "the step has to be above zero"
  uneven_step     | `the step has to land exactly on "to"`
  bad_form        | "a form shows how to write 1234.5, as in 1,234.5 or 1.234,5 or 1'234.5 or 1 234,5"
}

// Reads a value as the catalog gives it, such as "-12.5".
fn parse_value(text: Str) -> Value? {
  (whole, fraction) = text.trim_prefix("-").cut('.')
  decimals = fraction else "0"
  if whole.size > 6 or decimals.size > 2 { return none }

  hundredths = (try decimals.parse_digits(10)) * (if decimals.size == 1 { 10 } else { 1 })
  amount = (try whole.parse_digits(10)) * 100 + hundredths
  Value.of(if text.starts_with("-") { -amount } else { amount })
}

pub type Values { pub readonly from: Value, pub readonly to: Value, pub readonly step: Value }
  claim @step > 0 and @from <= @to and (@to - @from) % @step == 0

pub fn parse_values(from_text: Str, to_text: Str, step_text: Str) -> Values {
  from = parse_value(from_text) else fail Mistake.bad_value
  to = parse_value(to_text) else fail Mistake.bad_value
  step = parse_value(step_text) else fail Mistake.bad_value
  if to < from { fail Mistake.backward }
  if step <= 0 { fail Mistake.bad_step }
  if (to - from) % step != 0 { fail Mistake.uneven_step }

  Values { from, to, step }
}

pub fn Values.has(self, value: Value) -> Bool {
  @from <= value <= @to and (value - @from) % @step == 0
}

// Returns the values that are less than `limit`, if there are any.
pub fn Values.below(self, limit: Value) -> Values? {
  claim every value: Value {
    (result is some(kept) and kept.has(value)) == (@has(value) and value < limit)
  }

  if limit <= @from { return none }
  if limit > @to { return self }

  Values { ..self, to: @from + (limit - 1 - @from) / @step * @step }
}

// Returns the values that are greater than `limit`, if there are any.
pub fn Values.above(self, limit: Value) -> Values? {
  claim every value: Value {
    (result is some(kept) and kept.has(value)) == (@has(value) and value > limit)
  }

  if limit >= @to { return none }
  if limit < @from { return self }

  Values { ..self, from: @to - (@to - limit - 1) / @step * @step }
}

pub type Form { group_mark: Char?, decimal_mark: Char }
  claim are_marks(@group_mark, @decimal_mark)

fn are_marks(group_mark: Char?, decimal_mark: Char) -> Bool {
  decimal_mark is '.' | ','
    and group_mark is none | some(',' | '.' | '\'' | '’' | ' ' | '\u{a0}' | '\u{202f}')
    and group_mark != decimal_mark
}

// Reads the way that a language writes 1234.5.
pub fn parse_form(text: Str) -> Form {
  marks: (Char?, Char) = match text.char_list() {
    ['1', group, '2', '3', '4', point, '5'] => (group, point)
    ['1', '2', '3', '4', point, '5'] => (none, point)
    else => fail Mistake.bad_form
  }

  (group_mark, decimal_mark) = marks
  if not are_marks(group_mark, decimal_mark) { fail Mistake.bad_form }

  Form { group_mark, decimal_mark }
}

// Whether a space can be part of a typed number.
pub type Spacing = spaced | unspaced

pub fn Form.spacing(self) -> Spacing {
  if @group_mark is some(mark) and mark.is_space() { :spaced } else { :unspaced }
}

spec fn Form.whole_part(self, amount: Int, is_grouped: Bool) -> [u8] {
  require amount >= 0

  if amount >= 100_000 and is_grouped and @group_mark is some(mark) {
    decimal(amount / 100_000) + utf8_of(Int(mark)) + zero_padded(amount % 100_000 / 100, 3)
  } else {
    decimal(amount / 100)
  }
}

// The digits after the decimal mark, up to the last that isn't 0.
spec fn decimals_of(amount: Int) -> [u8] {
  require amount >= 0

  if amount % 100 == 0 { return [] }
  decimal(amount / 10 % 10) + (if amount % 10 == 0 { [] } else { decimal(amount % 10) })
}

// `text` has this form's marks, and no plus sign or padding.
pub spec fn Form.shows(self, text: [u8], value: Int, is_grouped: Bool) -> Bool {
  amount = if value < 0 { -value } else { value }
  decimals = decimals_of(amount)
  text
    == (if value < 0 { "-".bytes } else { [] })
      + @whole_part(amount, is_grouped)
      + (if decimals.size == 0 { [] } else { utf8_of(Int(@decimal_mark)) + decimals })
}

pub fn Form.write(self, value: Value, is_grouped: Bool = true) -> Text {
  claim @shows(result.bytes, value, is_grouped)

  whole = value.abs() / 100
  hundredths = value.abs() % 100
  var text = if value < 0 { "-" } else { "" }
  if whole >= 1000 and is_grouped and @group_mark is some(mark) {
    text.add("{whole / 1000}{mark}{(whole % 1000).zero_pad(3)}")
  } else {
    text.add_int(whole)
  }

  if hundredths > 0 { text.add("{@decimal_mark}{hundredths / 10}") }
  if hundredths % 10 > 0 { text.add_int(hundredths % 10) }
  text
}

// A value as it was typed, which may be without its group mark.
pub data Numeral { value: Value, is_grouped: Bool }

// Returns the value that all of `typed` spells in this form. Its spaces are already tidied.
pub fn Form.read(self, typed: [Char]) -> Numeral? {
  if typed.last() is not some('0'..='9') { return none }

  var plain = ""
  for c in typed {
    if c is '0'..='9' | '-' { plain.push_char(c) }
    if c == @decimal_mark { plain.push('.') }
  }

  // That's the only value that it could be, and writing it shows whether it is.
  value = try parse_value(plain)
  for is_grouped in [true, false] {
    if letters.key(@write(value, is_grouped)) == Text.from_chars(typed.map(letters.folded)) {
      return Numeral { value, is_grouped }
    }
  }

  none
}
