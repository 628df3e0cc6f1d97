import server/scenarios { CommandResult, write_file }
import ./main { codes_in, run_tool, with_tool }
import ./testing/catalogs { of_pairs, sample }

test "each ambiguous sentence needs a pick of its own" with scenarios {
  with_tool(() => {
    write_file("today", "They are large. They are large.")
    [_, first_ils, second_elles, _] = codes_in(run_tool(sample(), "today")) else panic("four")

    partly = run_tool(sample(), "today {first_ils}")
    expect partly.exit_code == 1 and partly.stdout == "" and codes_in(partly).size == 2
    expect run_tool(sample(), "today --to fr {first_ils} {second_elles}")
      == CommandResult { stdout: "Ils sont de grande taille. Elles sont de grande taille.\n" }
  })
}

test "a pick is refused if it contradicts another, or the bulletin has changed" with scenarios {
  with_tool(() => {
    [elles, ils] = codes_in(run_tool(sample(), "", "They are large.")) else panic("two")
    (arguments, input) = each(
      ("{elles} {ils}", "They are large."),
      (elles, "They are large. The danger eases."),
      (elles, "The danger eases."),
    )
    result = run_tool(sample(), arguments, input)
    expect result.exit_code == 2 and result.stdout == ""
    expect result.stderr.contains("bulletin: {elles} settles nothing")
  })
}

test "a made-up code is refused, even if nothing is ambiguous" with scenarios {
  with_tool(() => {
    result = run_tool(sample(), "--pick 00000000", "The danger eases.\n")
    expect result.exit_code == 2 and result.stdout == ""
    expect result.stderr.starts_with("bulletin: --pick 00000000 settles nothing")
  })
}

test "a pick from a longer list needs its --limit, and the refusal says so" with scenarios {
  with_tool(() => {
    phrases = of_pairs([("x", "a"), ("x", "b"), ("x", "c")])
    [_, _, third] = codes_in(run_tool(phrases, "--limit 3", "x")) else panic("three")
    expect run_tool(phrases, "--limit 3 {third}", "x") == CommandResult { stdout: "[de]\nC\n" }

    result = run_tool(phrases, "--limit 2 {third}", "x")
    expect result.exit_code == 2 and result.stderr.ends_with("with the same --limit\n")
  })
}
