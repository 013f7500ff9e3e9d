// Tests of `diff` and `apply`.
import server/scenarios {
  CommandResult, check_all_or_nothing, check_concurrent, run_command, write_file,
}
import ../main {
  Animals, answers_for, bytes_of, csv_of, damage, expect_lookup, expect_unchanged, name_of, refusal,
  trouble, tuesday, with_tool, with_update, write_hex,
}

test "after an update, lookup agrees with the new register" (before: Animals, after: Animals)
    with scenarios {
  with_tool(() => {
    expect run_command("build - -o holds", input: csv_of(before)).exit_code == 0
    expect run_command("diff holds - -o update", input: csv_of(after)).exit_code == 0
    expect run_command("apply holds update").exit_code == 0
    expect_lookup("holds", answers_for(after))
  })
}

test "diff and apply name the editions, and an update applies only once" with scenarios {
  with_tool(() => {
    first = name_of(1, "holds")
    made = run_command("diff holds - -o update", input: tuesday)
    applied = run_command("apply holds update")
    second = name_of(2, "holds")
    size = bytes_of("update").size
    expect made
      == CommandResult { stdout: "made an update from {first} to {second}: {size} bytes\n" }
    expect applied == CommandResult { stdout: "updated to {second}\n" }
    expect run_command("lookup holds 826000000000011 826000000000020 826000000000030").stdout
      == "826000000000011 clear\n826000000000020 held\n826000000000030 held\n"

    expect_unchanged(
      "apply holds update",
      refusal("the update was already applied, and made this {second}"),
    )
  })
}

test "a day on which a tag, a section and two herds change, from build to scanner" with scenarios {
  with_tool(() => {
    write_file(
      "before.csv",
      "tag,status\n826012345600009,clear\n826012345600002,held\n826012345600001,clear\n",
    )
    write_file("before-herds.csv", "herd\n3721234\n")
    write_file(
      "after.csv",
      "tag,status\n826012345600001,held\n826012345600002,held\n826012345600009,clear\n"
        + "826054321000007,clear\n",
    )
    write_file("after-herds.csv", "herd\n826012345\n")
    (first, second) = ("edition 7 (8125e519120c)", "edition 8 (213d670e1276)")
    expect run_command("build before.csv -o holds --herds before-herds.csv --edition 7")
      == CommandResult { stdout: "built {first}: 3 tags in 1 section, 59 bytes\n" }
    expect run_command("diff holds after.csv -o update --herds after-herds.csv")
      == CommandResult { stdout: "made an update from {first} to {second}: 133 bytes\n" }
    expect run_command("info update") == CommandResult {
      stdout: "update from {first} to {second}: 1 tag flipped, 0 sections dropped, 1 added, "
        + "1 herd hold placed, 1 lifted, 133 bytes\n",
    }

    expect run_command("apply holds update") == CommandResult { stdout: "updated to {second}\n" }
    expect_unchanged(
      "apply holds update",
      refusal("the update was already applied, and made this {second}"),
    )
    expect run_command("info holds") == CommandResult {
      stdout: """
        {second}: 2 sections, 79 bytes
        826012345600001-826012345600009 held tags in a plain list, 1 flipped, 6 bytes
        826054321000007-826054321000007 held tags in a plain list, 0 flipped, 4 bytes
        herd 826012345 held, 1 tag clear

        """,
    }

    scans = "826 0123456 00009\r\n\n82601234560000\nUK123456700001\n826012345600005\n"
      + "372123400000009\n826054321000007"
    expect run_command("lookup --spare - holds", input: scans) == CommandResult {
      exit_code: 1,
      stdout: """
        826012345600009 clear
        \"82601234560000\" invalid
        \"UK123456700001\" invalid
        826012345600005 held
        372123400000009 unknown
        826054321000007 clear

        """,
    }
  })
}

test "an update leaves any other edition alone" with scenarios {
  with_update(() => {
    expect run_command("build - -o other", input: tuesday).exit_code == 0
    (wanted, found) = (name_of(1, "holds"), name_of(1, "other"))
    expect_unchanged(
      "apply other update",
      refusal("the update is for {wanted}, but this is {found}"),
    )
    expect_unchanged("apply x update", trouble("x: no such file or folder"))
  })
}

test "damage to either file stops an update, and changes nothing" with scenarios {
  with_update(() => {
    (path, what) = each(("holds", "edition"), ("update", "update"))
    damage(path, :last_byte)
    expect_unchanged(
      "apply holds update",
      refusal("the {what} is damaged, or isn't one that this version can read"),
    )
  })
}

test "an update that's interrupted leaves the old file or the new one" with scenarios {
  with_update(
    () => check_all_or_nothing(each("apply holds update", "diff holds monday.csv -o update"))
  )
}

test "two commands at once act as if one ran after the other" with scenarios {
  commands = [
    "apply holds update",
    "build monday.csv -o holds --edition 5",
    "lookup holds 826000000000020",
  ]
  with_update(() => check_concurrent(commands[each(0..3)], commands[each(0..3)]))
}

// Earlier releases made these from a register with no rows: an edition, and an update that drops
// the only section of the edition that has 826000000000010 as clear.
const empty_edition = "544147463112000000036a7c1201000000001e3d69db"

const emptying_update: Text =
  "544147553101000000d776124b76c9d0be4fed38063e58272a0c7e63c4f2e547c49812b9e78e8e05e902000000"
    + "602d1fa54619f69588210b0833262abdfed08c4002409c8e411206810d24134201026cef3ab2"

test "an edition with no sections still answers, and takes an update" (animals: Animals)
    with scenarios {
  with_tool(() => {
    write_hex("holds", empty_edition)
    expect run_command("info holds")
      == CommandResult { stdout: "edition 1 (b8f51fb80295): 0 sections, 22 bytes\n" }
    expect run_command("lookup holds 826000000000010")
      == CommandResult { exit_code: 1, stdout: "826000000000010 unknown\n" }
    expect run_command("check holds monday.csv").exit_code == 1
    expect run_command("diff holds - -o update", input: csv_of(animals)).exit_code == 0
    expect run_command("apply holds update").exit_code == 0
    expect_lookup("holds", answers_for(animals))
  })
}

test "an update that drops every section still applies" with scenarios {
  with_tool(() => {
    expect run_command("build - -o holds", input: "tag,status\n826000000000010,clear").exit_code
      == 0
    write_hex("update", emptying_update)
    expect run_command("apply holds update")
      == CommandResult { stdout: "updated to edition 2 (602d1fa54619)\n" }
  })
}
