fn parts_of(text: Str) -> List<List<Piece>> {
  var slot_names = List<Text>()
  parse(text, 1, edit slot_names).parts
}

expect parts_of("very \t steep") == [[:words("very steep")]]

expect parts_of(`on {aspect}hänge {x}.`) == [
  [
    :words("on"),
    :gap(:plain),
    :slot(0, 0),
    :words("hänge"),
    :gap(:plain),
    :slot(1, 0),
    :words("."),
  ],
]

expect parts_of(`{a} {b} : x`)
  == [[:slot(0, 0), :gap(:plain), :slot(1, 0), :gap(:before_closing), :words(": x")]]

expect parts_of("steigt | an") == [[:words("steigt")], [:words("an")]]
expect parts_of(`sinkt | {}`) == [[:words("sinkt")], []]

test "languages number their slots alike" {
  var names = List<Text>()
  _ = parse(`{a#from} {a#to} {b}`, 1, edit names)
  expect parse(`{b.2}{a#to}{b.1}`, 1, edit names).parts == [[:slot(2, 1), :slot(1, 0), :slot(2, 0)]]
  expect names == ["a#from", "a#to", "b"]
}

test "a malformed pattern is refused" {
  expect parts_of(each("", "a |", "| a")) fails :blank
  expect parts_of(each(`{a`, `a}`, `{a | b}`)) fails :unbalanced
  expect parts_of(each(`{a b}`, `{a.0}`, `{a.}`, `{a#}`, `{.1}`, `{{a}}`)) fails :bad_slot
}

test "a wording that only looks blank is refused too" {
  nothing = each("\u{200b}", "\u{a0}", "\u{ad} \u{202f}")
  expect parts_of(each(nothing, "{nothing}| an")) fails :blank
}
