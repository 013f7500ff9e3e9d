// Tests of `info`.
import server/scenarios { CommandResult, run_command, write_file }
import ../main { bytes_of, damage, expect_lookup, name_of, with_herds, with_spares, with_update }

test "info describes an update, and each section of an edition" with scenarios {
  with_update(() => {
    first = name_of(1, "holds")
    expect run_command("apply holds update").exit_code == 0
    expect run_command("info update") == CommandResult {
      stdout: "update from {first} to {name_of(2, "holds")}: "
        + "2 tags flipped, 0 sections dropped, 1 added, 102 bytes\n",
    }

    expect run_command("info holds").exit_code == 0
    damage("holds", :filter_for(826000000000030))
    expect run_command("info holds") == CommandResult {
      exit_code: 1,
      stdout: """
        {name_of(2, "holds")}: 3 sections, 71 bytes
        372000000000001-372000000000002 held tags in a plain list, 0 flipped, 5 bytes
        826000000000010-826000000000020 held tags in a plain list, 2 flipped, 7 bytes
        826000000000030-826000000000030 damaged

        """,
    }
  })
}

test "info lists the held herds after the sections" with scenarios {
  with_herds(() => {
    sound = run_command("info holds")
    expect sound.exit_code == 0
      and sound.stdout.lines()[1..] == [
        "826012345600001-826054321000007 held tags in a plain list, 0 flipped, 5 bytes",
        "herd 3721234 held, 0 tags clear",
        "herd 826012345 held, 2 tags clear",
      ]

    damage("holds", :record_of("826012345"))
    damaged = run_command("info holds")
    expect damaged.exit_code == 1
      and damaged.stdout.lines()[2..]
        == ["herd 3721234 held, 0 tags clear", "herd 826012345 damaged"]
    expect_lookup(
      "holds",
      """
        826012345600001 damaged
        826012345600004 damaged
        372123400000009 held
        826054321000007 clear
        """,
    )
  })
}

test "info says which sections and herds are damaged" with scenarios {
  with_spares(() => {
    expect run_command("info yard") == CommandResult {
      exit_code: 1,
      stdout: """
        edition 16 (a4ac3966898b): 2 sections, 85 bytes
        724009233582305-724009233582314 damaged
        826862659309005-826862659309117 held tags in a plain list, 0 flipped, 5 bytes
        herd 8268626593090 damaged
        herd 8268626593091 held, 1 tag clear

        """,
    }
  })
}

test "info says how many holds an update places and lifts, if any" with scenarios {
  with_herds(() => {
    (listed, counts) = each(
      ("826012345\n3721234", ""),
      ("826012345\n3721234\n5280", "1 herd hold placed, 0 lifted, "),
      ("", "0 herd holds placed, 2 lifted, "),
    )

    write_file("herds.csv", "herd\n{listed}")
    expect run_command("diff holds today.csv -o update --herds herds.csv").exit_code == 0
    size = bytes_of("update").size
    expect run_command("info update").stdout
      .ends_with(": 0 tags flipped, 0 sections dropped, 0 added, {counts}{size} bytes\n")
  })
}
