import ./testing/catalogs { forms, mistake_in, small }

const trend = "; choice trend; - en: rises; de: steigt | an"

test "a slot finds its choice, even one that's defined later" {
  catalog = parse(small(`sentence s; de: Sie {trend.1} {trend.2}; en: It {trend}` + trend))
  sentence = catalog.phrases[catalog.sentences[0]]
  expect sentence.slots[0].kind is :choice(id) and catalog.choices[id].name == "trend"
  expect catalog.find_language("en") == 0 and catalog.find_language("fr") is none
  expect sentence.patterns[0].parts == [[:words("It"), :gap(:plain), :slot(0, 0)]]
}

test "nothing may be missing or defined twice" {
  expect mistake_in("") == "0: it has no sentences"
  expect mistake_in("sentence s; en: a") == "2: the wording in de is missing"
  expect mistake_in(`sentence s; en: {x}; de: {x}`) == "2: there's no choice named x"
  expect mistake_in("sentence s; en: a; de: b; choice x") == "5: x has no options"
  expect mistake_in("sentence s; en: a; de: b" + trend + trend) == "8: trend is defined twice"
}

test "no language may leave out or repeat a slot, or a part of one" {
  en = each("It", `{trend} {trend}`, `{trend.2}`, `{trend.1} {trend.2}`)
  expect mistake_in("sentence s; en: {en}; " + `de: {trend.1} {trend.2}` + trend)
    == `2: the wording in en has to have {trend} exactly once`

  de = each("Sie", `{trend}`, `{trend.2} {trend.2}`, `{trend.1} {trend.2} {trend.3}`)
  expect mistake_in("sentence s; de: {de}; " + `en: {trend}` + trend)
    == `2: the wording in de has to have each of {trend.1} to {trend.2} exactly once`
}

test "the options of a choice are split alike, and a sentence isn't split" {
  expect mistake_in("sentence s; en: a | b; de: c") == "2: only an option can be split by |"
  expect mistake_in("sentence s; en: a; de: b" + trend + "; - en: falls; de: sinkt")
    == "8: in de, each option of trend needs 2 parts, as the first has"
}

test "a choice can't contain itself" {
  choices = `choice a; - en: x {b}; de: {b}; choice b; - en: {a}; de: {a}`
  expect mistake_in("sentence s; en: a; de: b;" + choices)
    == "5: a choice can't contain itself: a > b > a"
}

test "a sentence can't vanish from an edition" {
  choices = `choice a; - en: {b}; de: {b}; choice b; - en: x; de: y; - en: z; de: {}`
  expect mistake_in(`sentence s; en: {a}.; de: {a}.;` + choices)
    == "2: in de, this sentence can come out with no words"
  expect mistake_in(`sentence s; en: {a}.; de: Es {a}.;` + choices) == "none"
}

test "an invisible letter isn't a word" {
  expect mistake_in("sentence s; en: a.; de: \u{3164}.")
    == "2: in de, this sentence can come out with no words"
}

test "a number can share its name with a sentence, but not with a choice or a number" {
  numbered = "number trend from 1 to 2" + forms
  expect mistake_in(numbered + each(trend, ";{numbered}")) == "5: trend is defined twice"
  expect mistake_in("{trend};{numbered}") == "6: trend is defined twice"
  expect mistake_in(numbered + "; sentence trend; en: a; de: b") == "none"
}

test "a language may be called number or where" {
  text = small("sentence s; number : from 1 to 2; where : a < b", "number where")
  expect parse(text).phrases[0].patterns.map(wording => wording.parts)
    == [[[:words("from 1 to 2")]], [[:words("a < b")]]]
}
