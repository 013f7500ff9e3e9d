// Tests of what `--out` may replace, and which mistake is reported first.
import server/scenarios { CommandResult, run_command, write_file }
import ../main {
  bytes_of, damage, expect_unchanged, monday, refusal, trouble, with_herds, with_spares, with_tool,
  yard_register,
}

test "diff doesn't overwrite its inputs" with scenarios {
  with_tool(() => {
    input = each("holds", "monday.csv")
    expect_unchanged(
      "diff holds monday.csv -o {input}",
      trouble("--out would overwrite the input {input}"),
    )
  })
}

test "--out doesn't overwrite the list" with scenarios {
  with_tool(() => {
    write_file("herds.csv", "herd\n8260\n")
    command = each("build", "diff holds")
    expect_unchanged(
      "{command} monday.csv --herds herds.csv -o ./herds.csv",
      trouble("--out would overwrite the input herds.csv"),
    )
  })
}

test "--out replaces just an empty file, or one that starts as its own kind does" (rest: List<u8>)
    with scenarios {
  with_tool(() => {
    (command, kind, own) =
      each(("build", "an edition", "TAGF"), ("diff holds", "an update", "TAGU"))
    expect run_command("{command} monday.csv -o fresh --quiet") == CommandResult {}
    for start in [
      "",
      "TAGF",
      "TAGF1",
      "TAGF2",
      "TAGF3",
      "TAGU",
      "TAGU1",
      "TAGU2",
      "tagu1",
      monday,
    ] {
      before = concat([start, rest])
      write_file("new", before)
      if before.is_empty() or before.starts_with("{own}1") or before.starts_with("{own}2") {
        expect run_command("{command} monday.csv -o new --quiet") == CommandResult {}
        expect bytes_of("new") == bytes_of("fresh")
      } else {
        message = "--out would overwrite new, which isn't {kind}"
        expect_unchanged("{command} - -o new", trouble(message), input: monday)
      }
    }
  })
}

test "a mistaken --out leaves the register, an edition or an update as it was" with scenarios {
  with_spares(() => {
    expect run_command("diff spare register.csv -o update --herds herds.csv").exit_code == 0
    (command, out, kind) = each(
      ("build -", "register.csv", "an edition"),
      ("build -", "update", "an edition"),
      ("diff spare -", "yard", "an update"),
    )

    expect_unchanged(
      "{command} -o {out} --herds herds.csv",
      trouble("--out would overwrite {out}, which isn't {kind}"),
      input: yard_register,
    )
  })
}

test "an edition whose first five bytes are damaged has to be removed by hand" with scenarios {
  with_tool(() => {
    damage("holds", :byte(each(0..5)))
    expect_unchanged(
      "build monday.csv -o holds",
      trouble("--out would overwrite holds, which isn't an edition"),
    )
  })
}

test "a build replaces an edition that can't be read, or an empty file" with scenarios {
  with_herds(() => {
    match each("header", "longer", "empty") {
      "header" => damage("holds", :header)
      "longer" => write_file("holds", bytes_of("holds") + [0])
      else => write_file("holds", "")
    }

    for out in ["holds", "new"] {
      expect run_command("build today.csv -o {out} --quiet") == CommandResult {}
    }

    expect bytes_of("holds") == bytes_of("new")
  })
}

test "of several mistakes, build reports the one that it comes to first" with scenarios {
  with_herds(() => {
    write_file("bad.csv", "herd,tag,status\n1,1,held\n")
    (arguments, message) = each(
      ("bad.csv --herds bad.csv -o bad.csv", "--out would overwrite the input bad.csv"),
      (
        "today.csv --herds bad.csv -o today.csv",
        "the list of herds: line 2: a herd has to be 4 to 14 digits",
      ),
      ("bad.csv -o bad.csv", "--out would overwrite the input bad.csv"),
      ("bad.csv -o today.csv", "the register: line 2: a tag has to be 15 digits"),
      ("bad.csv -o holds", "the register: line 2: a tag has to be 15 digits"),
    )

    expect_unchanged("build {arguments}", trouble(message))
  })
}

test "of several mistakes, diff reports the one that it comes to first" with scenarios {
  with_herds(() => {
    write_file("bad.csv", "herd,tag,status\n1,1,held\n")
    (arguments, expected) = each(
      ("holds bad.csv --herds bad.csv -o holds", trouble("--out would overwrite the input holds")),
      ("x bad.csv --herds bad.csv -o bad.csv", trouble("x: no such file or folder")),
      (
        "holds today.csv --herds bad.csv -o today.csv",
        trouble("the list of herds: line 2: a herd has to be 4 to 14 digits"),
      ),
      ("holds bad.csv -o today.csv", trouble("the register: line 2: a tag has to be 15 digits")),
      ("holds today.csv -o bad.csv", trouble("the edition holds a herd, so give --herds")),
      (
        "bad.csv today.csv -o holds",
        refusal("the edition is damaged, or isn't one that this version can read"),
      ),
    )

    expect_unchanged("diff {arguments}", expected)
  })
}
