// Tests of `build`.
import server/scenarios { CommandResult, check_all_or_nothing, run_command }
import ../main { expect_unchanged, monday, name_of, trouble, with_tool }

test "build says what it made" with scenarios {
  with_tool(() => {
    expect run_command("build monday.csv --out other --edition 9")
      == CommandResult { stdout: "built {name_of(9, "other")}: 5 tags in 2 sections, 58 bytes\n" }
  })
}

test "a build that's refused changes no file" with scenarios {
  with_tool(() => {
    expect_unchanged(
      "build - -o holds",
      trouble("the register: 372000000000001 is listed as both held and clear"),
      input: monday + "\n372000000000001,held",
    )
    expect_unchanged(
      "build - -o holds",
      trouble("the register: line 7: a status has to be held or clear"),
      input: monday + "\n372000000000003,",
    )
    expect_unchanged("build x -o holds", trouble("x: no such file or folder"))
    expect_unchanged(
      "build monday.csv -o ./monday.csv",
      trouble("--out would overwrite the input monday.csv"),
    )
  })
}

test "a build that's interrupted leaves the old file or the new one" with scenarios {
  with_tool(() => check_all_or_nothing("build monday.csv -o holds --edition 2"))
}
