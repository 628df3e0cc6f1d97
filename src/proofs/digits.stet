// Proves that no value is written so that it could be taken for another.
part of number

spec fn digits_in(text: [u8]) -> [u8] { text.filter(b => '0' <= b <= '9') }

// What a reader who knows the decimal mark takes `text` to mean, in hundredths.
pub spec fn Form.meaning(self, text: [u8]) -> Int? {
  (whole, fraction) = text.cut(if @decimal_mark == '.' { '.' } else { ',' })
  decimals = fraction else []
  if decimals.size > 2 { return none }

  amount = value_of_digits(digits_in(whole), 10) * 100
    + value_of_digits(decimals, 10) * (if decimals.size == 1 { 10 } else { 1 })
  if whole.first() == '-' { -amount } else { amount }
}

pub proof fn value_is_kept(form: Form, text: [u8], value: Value, is_grouped: Bool) {
  require form.shows(text, value, is_grouped)
  claim form.meaning(text) == value

  amount: Int = value.abs()
  point: u8 = if form.decimal_mark == '.' { '.' } else { ',' }
  unsigned = form.whole_part(amount, is_grouped)
  whole = (if value < 0 { "-".bytes } else { [] }) + unsigned
  decimals = decimals_of(amount)
  whole_is_kept(form, amount, is_grouped, point)
  decimals_are_kept(amount)
  prove digits_in(whole) == digits_in(unsigned)
  prove text.cut(point).0 == whole and (text.cut(point).1 else []) == decimals
}

proof fn decimals_are_kept(amount: Int) {
  require amount >= 0

  spec decimals = decimals_of(amount)
  claim decimals.size <= 2
  claim value_of_digits(decimals, 10) * (if decimals.size == 1 { 10 } else { 1 }) == amount % 100
}

proof fn whole_is_kept(form: Form, amount: Int, is_grouped: Bool, point: u8) {
  require 0 <= amount <= 99_999_999, Int(point) == Int(form.decimal_mark)

  spec text = form.whole_part(amount, is_grouped)
  claim value_of_digits(digits_in(text), 10) == amount / 100
  claim not text.has(point) and text.first() is some('0'..='9')

  if amount >= 100_000 and is_grouped and form.group_mark is some(mark) {
    thousands = decimal(amount / 100_000)
    rest = zero_padded(amount % 100_000 / 100, 3)
    number_reads_back(amount % 100_000 / 100, 3)
    prove digits_in(utf8_of(Int(mark))).size == 0 and not utf8_of(Int(mark)).has(point)
    prove digits_in(text) == thousands + rest
    three_more_digits(thousands, rest)
  }
}

proof fn three_more_digits(thousands: [u8], rest: [u8]) {
  require rest.size == 3
  claim value_of_digits(thousands + rest, 10)
    == value_of_digits(thousands, 10) * 1000 + value_of_digits(rest, 10)
}
