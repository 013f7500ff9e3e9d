// Tests of holding whole herds, and the list that `--herds` names.
import server/scenarios { CommandResult, check_concurrent, run_command, write_file }
import ../main {
  bytes_of, damage, effects_of, expect_lookup, expect_unchanged, monday, register_commands, trouble,
  tuesday, two_herds, with_herds, with_spares, with_tool, with_update,
}
import ../samples { body_start }

test "a held herd's calves are held, and its registered animals keep their status" with scenarios {
  with_herds(() => {
    expect_lookup(
      "holds",
      """
        826012345600001 clear
        826012345600002 held
        826012345600003 clear
        826012345600004 held
        826012345000000 held
        826012345999999 held
        826012344999999 unknown
        372123400000009 held
        372123500000000 unknown
        826054321000007 clear
        826054321000008 unknown
        """,
    )
  })
}

test "an update places and lifts holds, and follows the register" with scenarios {
  with_herds(() => {
    expect run_command("diff holds tomorrow.csv -o update --herds tomorrow-herds.csv --quiet")
      == CommandResult {}
    expect run_command("apply holds update --quiet") == CommandResult {}
    expect_lookup(
      "holds",
      """
        826012345600001 clear
        826012345600003 held
        826012345600004 clear
        826054321000007 held
        826054321000008 held
        826054322000000 unknown
        372123400000009 unknown
        """,
    )
  })
}

test "a build with just a list's header lifts every hold" with scenarios {
  with_herds(() => {
    write_file("herds.csv", "herd\n")
    expect run_command("build today.csv -o holds --herds herds.csv --quiet") == CommandResult {}
    expect_lookup("holds", "826012345000000 unknown")
  })
}

test "a list with just its header saves the same files as no list" with scenarios {
  with_update(() => {
    write_file("herds.csv", "herd\n")
    for command in ["build - -o holds", "diff holds - -o update"] {
      expect effects_of("{command} --herds herds.csv --herd-rows 0", tuesday)
        == effects_of(command, tuesday)
    }

    expect run_command("check holds monday.csv --herds herds.csv").stdout
      == "passed: 5 tags checked, 0 wrong, 0 cleared while held; 0 herds checked, 0 wrong\n"
  })
}

test "diff and check need --herds for an edition that holds a herd" with scenarios {
  with_herds(() => {
    if each(false, true) { damage("holds", :record_of("826012345")) }
    command = each("diff holds tomorrow.csv -o update", "check holds today.csv")
    expect_unchanged(command, trouble("the edition holds a herd, so give --herds"))
  })
}

test "a build without --herds doesn't lift a hold, whatever is damaged after the header"
    with scenarios {
  with_herds(() => {
    sound = bytes_of("holds")
    match each("sound", "section", "herd", "cut") {
      "section" => damage("holds", :filter_for(826012345600001))
      "herd" => damage("holds", :record_of("826012345"))
      "cut" => write_file("holds", sound[..body_start(sound)])
      else => {}
    }

    command = each("build today.csv -o holds", "build - -o ./holds --edition 2 --quiet")
    expect_unchanged(command, trouble("the edition holds a herd, so give --herds"), input: monday)
  })
}

test "a build without --herds leaves a yard's damaged edition as it was" with scenarios {
  with_spares(() => {
    expect_unchanged(
      "build register.csv -o yard --edition 17",
      trouble("the edition holds a herd, so give --herds"),
    )
    expect_lookup("yard", "724009233582305 damaged\n826862659309117 clear\n826862659309118 held")
  })
}

test "a build without --herds doesn't lift a hold that's placed while it runs" with scenarios {
  with_tool(() => {
    write_file("herds.csv", "herd\n8260\n")
    expect run_command("diff holds monday.csv -o update --herds herds.csv").exit_code == 0
    placing = each("apply holds update", "build monday.csv -o holds --herds herds.csv")
    check_concurrent("build monday.csv -o holds --edition 5", placing)
  })
}

test "a second --herds doesn't lift the first list's holds" with scenarios {
  with_herds(() => {
    write_file("bvd.csv", "herd\n3721234\n")
    command = each(
      "diff holds today.csv -o update --herds today-herds.csv --herds bvd.csv",
      "check holds today.csv --herds bvd.csv --herds=today-herds.csv",
    )

    expect_unchanged(command, trouble("--herds was given twice (see --help)"))
  })
}

test "a list that's refused changes no file" with scenarios {
  with_update(() => {
    (text, options, message) = each<(Str, Str, Str)>(
      (
        "herd\n826012345\n3721234\n82601234\n",
        "",
        "herd 826012345 begins with herd 82601234, so a digit was lost",
      ),
      ("", "--herd-rows 0", "the first line has to name the column herd"),
      ("826012345\n", "", "the first line has to name the column herd"),
      ("herd\n8260\n826\n", "", "line 3: a herd has to be 4 to 14 digits"),
      (
        "herd,note\n8260,\"\n8261,\"\n",
        "",
        "line 2: a cell has a line break in it, or a quote isn't closed",
      ),
      (two_herds, "--herd-rows 2", "expected 2 rows, but found 3"),
      (two_herds, "--herd-rows 0", "expected 0 rows, but found 3"),
      ("herd\n", "--herd-rows 1", "expected 1 row, but found 0"),
    )

    write_file("herds.csv", text)
    for command in register_commands {
      expect_unchanged(
        "{command} monday.csv --herds herds.csv {options}",
        trouble("the list of herds: {message}"),
      )
    }
  })
}

test "--herds has to name a file, and --herd-rows needs it" with scenarios {
  with_update(() => {
    write_file("herds.csv", "herd\n")
    (options, message) = each<(Text, Text)>(
      ("--herd-rows 0", "--herd-rows needs --herds (see --help)"),
      ("--herds herds.csv --herd-rows -1", "--herd-rows must be at least 0 (see --help)"),
      (
        "--herds -",
        "--herds: - isn't accepted in place of a file. For a file with that name, write ./- "
          + "(see --help)",
      ),
      ("--herds x", "x: no such file or folder"),
    )

    for command in register_commands {
      expect_unchanged("{command} monday.csv {options}", trouble(message))
    }
  })
}
