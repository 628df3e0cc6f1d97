// What may follow a wording's # (rule 8).
import random
import server/scenarios { CommandResult }
import ./main { refused, run_tool, with_tool }
import ./testing/catalogs { forms, mistake_in, small }
import ./testing/model

test "a # may come before a digit or a slot, or label a slot" with scenarios {
  with_tool(() => {
    numbered = small(`
      # A whole line is still a comment.
      sentence s
        en: Avoid gully #3, #{n#first} and #{n#second}.
        de: Rinne #3, #{n#first} und #{n#second} meiden.
      choice n
        - en: 4
          de: 4
        - en: 5
          de: 5
      `)
    expect run_tool(numbered, "--to de", "Avoid gully #3, #5 and #4.\n")
      == CommandResult { stdout: "Rinne #3, #5 und #4 meiden.\n" }
  })
}

test "a catalog with a remark after a wording is refused, even in an unused option" with scenarios {
  with_tool(() => {
    (rest, line) =
      each((" # ask the translator", 4), ("; choice spare; - en: north#check; de: Nord", 6))
    remarked = small("sentence s; en: Avoid gullies.; de: Rinnen meiden.{rest}")
    expect run_tool(remarked, "--to de", "Avoid gullies.\n") == refused(
      "catalog:{line}: a comment needs its own line; in a wording, # has to be followed by a digit or \{"
    )
  })
}

table Fragment | text: Str {
  hash         | "#"
  digit        | "0"
  last_digit   | "9"
  other_digit  | "٣"
  letter       | "a"
  space        | " "
  invisible    | "\u{200b}"
  nothing      | "\{}"
  labelled     | "\{n#a}"
  split        | "|b"
}

test "a catalog is refused for a remark just where a # isn't before a digit or a brace" (
  fragments: List<Fragment>,
) {
  drawn = fragments.first_items(6)
  wording = "b" + drawn.map(fragment => fragment.text).join("")
  has_remark = any at in 0..drawn.size {
    drawn[at] is :hash
      and drawn.get(at + 1) is not some(:digit | :last_digit | :nothing | :labelled)
  }

  var lines: List<Text> = ["sentence s", "en: b", "de: b", "choice unused", "- en: b", "de: b"]
  index = each(1, 2, 4, 5)
  lines[index] = lines[index].replace("b", wording)
  mistake = mistake_in(lines.join(";") + ";choice n;- en: 1;de: 1")
  expect mistake.starts_with("{index + 2}: a comment needs its own line") == has_remark
}

test "a catalog is refused if a slot could make its text look like a note" with scenarios {
  with_tool(() => {
    (body, line) = each(
      (
        `sentence wind; en: The wind is strong.; de: Der Wind ist stark.;`
          + `sentence closed; en: Gully #{name} is closed.; de: Rinne {name} ist gesperrt.;`
          + `choice name; - en: 1; de: 1; - en: A; de: A`,
        6,
      ),
      (
        `sentence closed; en: Gully {name} is closed.; de: Rinne #{name} ist gesperrt.;`
          + `choice name; - en: one; de: 1; - en: {other}; de: {other};`
          + `choice other; - en: two; de: 2; - en: {}; de: {}`,
        4,
      ),
      (
        `sentence s; en: Gully #{name}5 is closed.; de: Rinne {name}5 ist gesperrt.;`
          + `choice name; - en: {}; de: {}; - en: 1; de: 1`,
        3,
      ),
    )
    expect run_tool(small(body), "--to de", "The wind is strong.\n#A\n")
      == refused("catalog:{line}: \{name} follows #, so it always has to begin with a digit")
  })
}

test "a catalog is refused just if a slot after a # can come out without a digit first" (
  seed: Int,
) {
  var rng = random.new(seed)
  for _ in 0..10 {
    made_up = model.made_up(edit rng, model.hashed_slots)
    var refused_at: Int? = none
    _ = catalog.parse(made_up.catalog_text) catch e { refused_at = e.line }
    expect refused_at == made_up.doubtful_hashes.first()

    // Writing out every sentence finds no stray # that the rule lets through.
    if made_up.stray_hashes.first() is some(line) { expect made_up.doubtful_hashes.has(line) }
  }
}

// The wording is on line 4, and `option` is the one option of its choice c.
fn mistake_with(wording: Str, option: Str) -> Text {
  mistake_in("sentence s; de: a \{c}; en: a {wording}; choice c; - de: b; en: {option}")
}

test "a slot after a # can't be empty, even before a digit, or begin with anything else" {
  option = each(`{}`, "\u{200b}\{}", `{} 3`, "\u{a0}3", "A", "-3", ".5", "#3", "٣")
  expect mistake_with(each(`#{c}`, `#{c}5`, `#{}{c}`), option)
    == `4: {c} follows #, so it always has to begin with a digit`
}

test "only the part that follows a # has to begin with a digit, after any invisible characters" {
  expect mistake_with(`{c.1} #{c.2}`, each("b | 3b", `b | {}3`, "b | \u{200e}3")) == "none"
}

// Both options give a digit first here. See the open question in NOTES.md.
test "the parts of a split choice after a # are judged as if they came from any options" {
  sentence = `sentence s; en: a #{c}; de: a {c}; choice c; - en: {d.1}{d.2}; de: {d};`
  expect mistake_in(sentence + `choice d; - en: {} | 1; de: 1; - en: 2 | b; de: 2`)
    == `3: {c} follows #, so it always has to begin with a digit`
}

test "empty braces after a # don't stand in for a digit" {
  expect mistake_with(`{c} #{}` + each("", " 3", "b"), "b")
    == `4: #{} has to be followed by a digit`
  expect mistake_with(`{c} #{}3`, "b") == "none"
}

test "a number can only follow a # if it's never negative there" {
  (from, wording, is_refused) = each(
    (0, `#{n#a} #{n#b}`, false),
    (-1, `#{n#a} {n#b}`, true),
    (-1, `{n#a} #{n#b}`, false),
    (-2, `{n#a} #{n#b}`, true),
  )
  sentence = "sentence s; en: {wording}; " + `de: {n#a} {n#b}; where n#a < n#b`
  expect mistake_in("{sentence}; number n from {from} to 9{forms}")
    .starts_with(if is_refused { "3: " } else { "none" })
}
