import random
import ./testing/catalogs { forms, mistake_in, small }
import ./testing/model

const trend = "; choice trend; - en: rises; de: steigt | an"

test "a slot finds its choice, even one that's defined later" {
  catalog = parse(small(`sentence s; de: Sie {trend.1} {trend.2}; en: It {trend}` + trend))
  sentence = catalog.phrases[catalog.sentences[0]]
  expect sentence.slots[0].kind is :choice(id) and catalog.choices[id].name == "trend"
  expect catalog.find_language("en") == 0 and catalog.find_language("fr") is none
  expect sentence.patterns[0].parts == [[:words("It"), :gap(:plain), :slot(0, 0)]]
}

test "nothing may be missing or defined twice" {
  expect mistake_in("") == "0: it has no sentences"
  expect mistake_in("sentence s; en: a") == "2: the wording in de is missing"
  expect mistake_in(`sentence s; en: {x}; de: {x}`) == "2: there's no choice named x"
  expect mistake_in("sentence s; en: a; de: b; choice x") == "5: x has no options"
  expect mistake_in("sentence s; en: a; de: b" + trend + trend) == "8: trend is defined twice"
}

test "no language may leave out or repeat a slot, or a part of one" {
  en = each("It", `{trend} {trend}`, `{trend.2}`, `{trend.1} {trend.2}`)
  expect mistake_in("sentence s; en: {en}; " + `de: {trend.1} {trend.2}` + trend)
    == `2: the wording in en has to have {trend} exactly once`

  de = each("Sie", `{trend}`, `{trend.2} {trend.2}`, `{trend.1} {trend.2} {trend.3}`)
  expect mistake_in("sentence s; de: {de}; " + `en: {trend}` + trend)
    == `2: the wording in de has to have each of {trend.1} to {trend.2} exactly once`
}

test "the options of a choice are split alike, and a sentence isn't split" {
  expect mistake_in("sentence s; en: a | b; de: c") == "2: only an option can be split by |"
  expect mistake_in("sentence s; en: a; de: b" + trend + "; - en: falls; de: sinkt")
    == "8: in de, each option of trend needs 2 parts, as the first has"
}

test "a choice can't contain itself" {
  choices = `choice a; - en: x {b}; de: {b}; choice b; - en: {a}; de: {a}`
  expect mistake_in("sentence s; en: a; de: b;" + choices)
    == "5: a choice can't contain itself: a > b > a"
}

test "a sentence can't vanish from an edition" {
  choices = `choice a; - en: {b}; de: {b}; choice b; - en: x; de: y; - en: z; de: {}`
  expect mistake_in(`sentence s; en: {a}.; de: {a}.;` + choices)
    == "2: in de, this sentence can come out with no words"
  expect mistake_in(`sentence s; en: {a}.; de: Es {a}.;` + choices) == "none"
}

test "an invisible letter isn't a word" {
  expect mistake_in("sentence s; en: a.; de: \u{3164}.")
    == "2: in de, this sentence can come out with no words"
}

test "a number can share its name with a sentence, but not with a choice or a number" {
  numbered = "number trend from 1 to 2" + forms
  expect mistake_in(numbered + each(trend, ";{numbered}")) == "5: trend is defined twice"
  expect mistake_in("{trend};{numbered}") == "6: trend is defined twice"
  expect mistake_in(numbered + "; sentence trend; en: a; de: b") == "none"
}

test "a language may be called number or where" {
  text = small("sentence s; number : from 1 to 2; where : a < b", "number where")
  expect parse(text).phrases[0].patterns.map(wording => wording.parts)
    == [[[:words("from 1 to 2")]], [[:words("a < b")]]]
}

table Fragment | text: Str {
  hash         | "#"
  digit        | "0"
  last_digit   | "9"
  other_digit  | "٣"
  letter       | "a"
  space        | " "
  invisible    | "\u{200b}"
  nothing      | "\{}"
  labelled     | "\{n#a}"
  split        | "|b"
}

test "a catalog is refused for a remark just where a # isn't before a digit or a brace" (
  fragments: List<Fragment>,
) {
  drawn = fragments.first_items(6)
  wording = "b" + drawn.map(fragment => fragment.text).join("")
  has_remark = any at in 0..drawn.size {
    drawn[at] is :hash
      and drawn.get(at + 1) is not some(:digit | :last_digit | :nothing | :labelled)
  }

  var lines: List<Text> = ["sentence s", "en: b", "de: b", "choice unused", "- en: b", "de: b"]
  index = each(1, 2, 4, 5)
  lines[index] = lines[index].replace("b", wording)
  mistake = mistake_in(lines.join(";") + ";choice n;- en: 1;de: 1")
  expect mistake.starts_with("{index + 2}: a comment needs its own line") == has_remark
}

test "a catalog is refused just if a slot after a # can come out without a digit first" (
  seed: Int,
) {
  var rng = random.new(seed)
  for _ in 0..10 {
    made_up = model.made_up(edit rng, model.hashed_slots)
    var refused_at: Int? = none
    _ = parse(made_up.catalog_text) catch e { refused_at = e.line }
    expect refused_at == made_up.stray_hashes.first()
  }
}

// The wording is on line 4, and `option` is the one option of its choice c.
fn mistake_with(wording: Str, option: Str) -> Text {
  mistake_in("sentence s; de: a \{c}; en: a {wording}; choice c; - de: b; en: {option}")
}

test "a slot after a # can't be empty, even before a digit, or begin with anything else" {
  option = each(`{}`, "\u{200b}\{}", `{} 3`, "\u{a0}3", "A", "-3", ".5", "#3", "٣")
  expect mistake_with(each(`#{c}`, `#{c}5`, `#{}{c}`), option)
    == `4: {c} follows #, so it always has to begin with a digit`
}

test "only the part that follows a # has to begin with a digit, after any invisible characters" {
  expect mistake_with(`{c.1} #{c.2}`, each("b | 3b", `b | {}3`, "b | \u{200e}3")) == "none"
}

test "empty braces after a # don't stand in for a digit" {
  expect mistake_with(`{c} #{}` + each("", " 3", "b"), "b")
    == `4: #{} has to be followed by a digit`
  expect mistake_with(`{c} #{}3`, "b") == "none"
}

test "a number can only follow a # if it's never negative there" {
  (from, wording, is_refused) = each(
    (0, `#{n#a} #{n#b}`, false),
    (-1, `#{n#a} {n#b}`, true),
    (-1, `{n#a} #{n#b}`, false),
    (-2, `{n#a} #{n#b}`, true),
  )
  sentence = "sentence s; en: {wording}; " + `de: {n#a} {n#b}; where n#a < n#b`
  expect mistake_in("{sentence}; number n from {from} to 9{forms}")
    .starts_with(if is_refused { "3: " } else { "none" })
}
