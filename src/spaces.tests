import server/scenarios { CommandResult }
import ./main { run_tool, with_tool }
import ./testing/catalogs { small }
import ./testing/summaries { translations }

const gap = Piece.gap(:plain)

expect join([gap, :words("a"), gap, gap, :words("b"), :words("c"), gap]) == "a bc"
expect join([:words("a"), gap, :words(", b"), gap, :words("!")]) == "a, b!"
expect join([:words("a"), gap, :gap(:before_closing), :words(": b")]) == "a : b"
expect join([:words("a"), gap, :words("\u{a0}!")]) == "a\u{a0}!"
expect join([:words("«\u{202f}"), gap, :words("a")]) == "«\u{202f}a"

// Returns the sentence `wording` with `option` in its slot.
fn written_with(wording: Str, option: Str) -> Text {
  phrases = small("sentence s; en: a \{c}; de: {wording}; choice c; - en: b; de: {option}")
  [only] = translations(phrases, "a b") else panic("it has one reading")
  only
}

test "a space beside a slot is dropped after an opening bracket, and after no other" {
  expect written_with(each(`A ({c} b)`, `A ({c}b)`), each(`{}`, `{} {}`)) == "A (b)"
  expect written_with(`A {c} b)`, "(") == "A (b)"
  expect written_with(`A ({c})`, `{} b`) == "A (b)"
  expect written_with(`A ({c} )`, `{}`) == "A ()"
  expect written_with(`A [{c} b]`, `{}`) == "A [ b]"
}

test "a space that's written right after an opening bracket is like any other" {
  expect written_with(`A ( {c} b)`, `{}`) == "A ( b)"
  expect written_with(`A {c}b)`, `( {}`) == "A ( b)"
  expect written_with(`A ( {c} )`, `{}`) == "A ( )"
  expect written_with(`A ( {c})`, `{}`) == "A ()"
  expect written_with(`A ( {c}`, `{}`) == "A ("
}

test "an empty option leaves no space inside a bracket, and none has to be typed" with scenarios {
  with_tool(() => {
    bracketed = small(`
      sentence s
        en: Avoid gullies ({steep} {aspect}).
        de: Rinnen meiden ({steep} {aspect}).
      choice steep
        - en: {}
          de: {}
        - en: steep
          de: steil
      choice aspect
        - en: north
          de: Nord
      `)
    input = "Avoid gullies (north). Avoid gullies ( north).\nAvoid gullies (\nsteep north ).\n"
    expect run_tool(bracketed, "--to de", input) == CommandResult {
      stdout: "Rinnen meiden (Nord). Rinnen meiden (Nord).\nRinnen meiden (steil Nord).\n",
    }
  })
}

test "a space after a bracket only stays if the translator wrote it there" with scenarios {
  with_tool(() => {
    phrases = small(
      `
        sentence s
          en: Avoid gullies {open} {steep} north).
          de: Rinnen meiden {open} {steep} Nord).
          fr: Évitez les couloirs ( {open} {steep} nord ).
        choice open
          - en: ( only
            de: (
            fr: {}
        choice steep
          - en: {}
            de: {}
            fr: {}
          - en: steep
            de: steil
            fr: raides
        `,
      "en de fr",
    )
    input = "Avoid gullies (only north). Avoid gullies (only steep north).\n"
    expect run_tool(phrases, "", input) == CommandResult {
      stdout: """
        [de]
        Rinnen meiden (Nord). Rinnen meiden (steil Nord).

        [fr]
        Évitez les couloirs ( nord ). Évitez les couloirs ( raides nord ).

        """,
    }
  })
}

test "a mark keeps its space just if a digit follows directly, wherever that digit comes from" {
  mark = each(".", ",") + each("", "\u{200b}")
  expect written_with(`3 {c}`, "{mark}5") == "3 {mark}5"
  expect written_with(each(`3 {c}5`, `3 {c}{}5`), mark) == "3 {mark}5"
  expect written_with(`3 {c} 5`, mark) == "3{mark} 5"
  expect written_with(`3 {c}٥`, mark) == "3{mark}٥"
  expect written_with(`3 {c}`, ":5") == "3:5"
}

test "a fraction after an empty option is spaced like any word" {
  (before, printed) = each(("", ""), ("3", "3 "), ("3 ", "3 "), ("(", "("), ("3\u{a0}", "3\u{a0}"))
  expect written_with("{before}\{c} .5", `{}`) == "{printed}.5"
}

test "the space stays before a point or a comma that begins a number" with scenarios {
  with_tool(() => {
    phrases = small(`
      number n from 1 to 9
        en: 1,234.5
        de: 1.234,5
      sentence zone
        en: In zone {n} {p} m fell {end}
        de: In Zone {n} fielen {p} m {end}
      sentence expect
        en: Expect {p} m.
        de: Es fallen {p} m.
      choice p
        - en: .5
          de: 0,5
      choice end
        - en: .
          de: .
        - en: , 2 days ago.
          de: , vor 2 Tagen.
      `)
    german = "In Zone 3 fielen 0,5 m. Es fallen 0,5 m.\nIn Zone 4 fielen 0,5 m, vor 2 Tagen.\n"
    english = "In zone 3 .5 m fell. Expect .5 m.\nIn zone 4 .5 m fell, 2 days ago.\n"
    expect run_tool(phrases, "--from de --to en", german) == CommandResult { stdout: english }

    // Matching ignores that space.
    expect run_tool(phrases, "--to de", each(english, english.replace(" .5", ".5")))
      == CommandResult { stdout: german }
  })
}
