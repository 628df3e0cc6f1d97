import ./testing/catalogs { small }

expect join([:gap, :words("a"), :gap, :gap, :words("b"), :words("c"), :gap]) == "a bc"
expect join([:words("a"), :gap, :words(", b"), :gap, :words("!")]) == "a, b!"
expect join([:words("a"), :gap, :words(" : b")]) == "a : b"
expect join([:words("a"), :gap, :words("\u{a0}!")]) == "a\u{a0}!"
expect join([:words("«\u{202f}"), :gap, :words("a")]) == "«\u{202f}a"

test "a split option's halves go to their own positions, with the choices inside them" {
  catalog = catalog.parse(small(`
    sentence s
      en: the danger {trend} today.
      de: die Gefahr {trend.1} heute {trend.2}.
    choice trend
      - en: rises {pace}
        de: steigt | {pace} an
    choice pace
      - en: quickly
        de: rasch
    `))
  pace = Reading { phrase: catalog.choices[1].options[0], fillers: [] }
  trend = Reading { phrase: catalog.choices[0].options[0], fillers: [:option(Frozen.of(pace))] }
  sentence = Reading { phrase: catalog.sentences[0], fillers: [:option(Frozen.of(trend))] }
  expect sentence.translate(catalog, 0) == "The danger rises quickly today."
  expect sentence.translate(catalog, 1) == "Die Gefahr steigt heute rasch an."
}

// Returns the sentence `wording` with `option` in its slot.
fn written_with(wording: Str, option: Str) -> Text {
  catalog =
    catalog.parse(small("sentence s; en: a \{c}; de: {wording}; choice c; - en: b; de: {option}"))
  filler = Reading { phrase: catalog.choices[0].options[0], fillers: [] }
  Reading { phrase: catalog.sentences[0], fillers: [:option(Frozen.of(filler))] }.translate(
    catalog,
    1,
  )
}

test "a space beside a slot is dropped after an opening bracket, and after no other" {
  expect written_with(each(`A ({c} b)`, `A ({c}b)`), each(`{}`, `{} {}`)) == "A (b)"
  expect written_with(`A {c} b)`, "(") == "A (b)"
  expect written_with(`A ({c})`, `{} b`) == "A (b)"
  expect written_with(`A ({c} )`, `{}`) == "A ()"
  expect written_with(`A [{c} b]`, `{}`) == "A [ b]"
}

test "a space that's written right after an opening bracket is like any other" {
  expect written_with(`A ( {c} b)`, `{}`) == "A ( b)"
  expect written_with(`A {c}b)`, `( {}`) == "A ( b)"
  expect written_with(`A ( {c} )`, `{}`) == "A ( )"
  expect written_with(`A ( {c})`, `{}`) == "A ()"
  expect written_with(`A ( {c}`, `{}`) == "A ("
}

test "a mark keeps its space just if a digit follows directly, wherever that digit comes from" {
  mark = each(".", ",") + each("", "\u{200b}")
  expect written_with(`3 {c}`, "{mark}5") == "3 {mark}5"
  expect written_with(each(`3 {c}5`, `3 {c}{}5`), mark) == "3 {mark}5"
  expect written_with(`3 {c} 5`, mark) == "3{mark} 5"
  expect written_with(`3 {c}٥`, mark) == "3{mark}٥"
  expect written_with(`3 {c}`, ":5") == "3:5"
}

test "a fraction after an empty option is spaced like any word" {
  (before, printed) = each(("", ""), ("3", "3 "), ("3 ", "3 "), ("(", "("), ("3\u{a0}", "3\u{a0}"))
  expect written_with("{before}\{c} .5", `{}`) == "{printed}.5"
}
