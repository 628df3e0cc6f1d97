// A pair that breaks its "where" is no reading (rule 10).
import server/scenarios { CommandResult }
import ./main { run_tool, with_tool }
import ./testing/catalogs { forms, mistake_in, small }
import ./testing/summaries { translations }

// The sentence's wordings are on lines 12 and 13.
const paired = "number n from 1 to 2{forms}; number m from 2 to 3{forms}"
  + "; choice trend; - en: rises; de: steigt | an; sentence s"
  + `; en: {n#a} {n#b} {m} {trend}; de: {trend.1} {m} {n#b} {n#a} {trend.2}`

test "a where compares two of its own number slots, which some pair of values can meet" {
  (comparison, mistake) = each(
    (each("n#a < n#b", "n#b<n#a", "n#a < m"), "none"),
    ("m < n#a", "14: m can never be less than n#a"),
    ("n#a < n#a", `14: "where" needs two different slots`),
    ("n < m", "14: n isn't a number slot of this sentence or option"),
    ("m < trend", "14: trend isn't a number slot of this sentence or option"),
    ("n#a < m; where n#b < m", `15: "where" is given twice`),
    (
      each("", "n#a <", "m > n#a", "n#a <= m", "n#a < n#b < m", "n#a < m # ok"),
      `14: expected two slots, as in "where n#low < n#high"`,
    ),
  )
  expect mistake_in("{paired}; where {comparison}") == mistake
}

test "a where only goes after the wordings of a sentence or an option" {
  (before, after) = each(
    (each(";;", "number n from 1 to 2{forms}", ";;choice c"), ""),
    (";;sentence s", "en: a; de: b"),
    (";sentence s; en: a", "de: b"),
  )
  expect mistake_in("{before}; where n#a < n#b; {after}")
    == `5: "where" goes after all the wordings of a sentence or an option`
}

test "a pair that breaks its where is no reading, so it's no rival either" with scenarios {
  with_tool(() => {
    moving = small(`
      number height from 400 to 4800 by 100
        en: 1,234.5
        de: 1'234,5
      sentence line
        en: The snow line moves {move} today.
        de: Die Schneegrenze {move.1} heute {move.2}.
      choice move
        - en: from {height#old} to {height#new} m
          de: steigt auf {height#new} m, | noch {height#old} m
          where height#old < height#new
        - en: from {height#old} to {height#new} m
          de: sinkt auf {height#new} m, | noch {height#old} m
          where height#new < height#old
      `)
    input = """
      The snow line moves from 900 to 1800 m today.
      The snow line moves from 2,200 to 1500 m today.

      """
    german = """
      Die Schneegrenze steigt auf 1'800 m, heute noch 900 m.
      Die Schneegrenze sinkt auf 1'500 m, heute noch 2'200 m.

      """
    expect run_tool(moving, "--to de", input) == CommandResult { stdout: german }
    expect run_tool(moving, "--to de", input.replace("1800", "900")).exit_code == 1
    expect run_tool(moving, "--from de --to en", german).stdout == input.replace("to 1", "to 1,")
    expect run_tool(moving, "--from de", german.replace("sinkt", "steigt")).exit_code == 1
  })
}

test "a pair can have the widest range in the finest steps" with scenarios {
  with_tool(() => {
    widest = small(`
      number n from -999999.99 to 999999.99 by 0.01
        en: 1,234.5
        de: 1'234,5
      sentence s
        en: From {n#a} to {n#b}.
        de: Von {n#a} bis {n#b}.
        where n#a < n#b
      `)
    input = "From -999,999.99 to 999999.99. From -1.1 to -1.09. From 999.99 to 1000.\n"
    expect run_tool(widest, "--to de", input) == CommandResult {
      stdout: "Von -999'999,99 bis 999'999,99. Von -1,1 bis -1,09. Von 999,99 bis 1'000.\n",
    }
  })
}

test "readings aren't merged while their values leave different room for the rest of a pair" {
  any_number = "number n from -9999 to 9999 by 0.5{forms};"
  sentence = `sentence s; en: {n#a}{n#x} {n#b}; de: {n#a}/{n#x}/{n#b}; where n#b < n#a`
  expect translations(small(any_number + sentence), "12345 1000") == ["1.234/5/1.000"]
}
