// Tests of `lookup --spare`.
import server/scenarios { CommandResult, check_concurrent, run_command, start_command, write_file }
import ../main {
  bytes_of, damage, expect_lookup, scan, trouble, with_spares, with_tool, yard_register,
}

const spare_in_use = "tagfilter: the file is damaged, so the spare is in use\n"

test "a spare settles a damaged section and a damaged herd, and says so once" with scenarios {
  with_spares(() => {
    lines = """
      724009233582305 clear
      724009233582311 held
      826862659309005 clear
      826862659309011 held
      826862659309006 held
      826862659309117 clear
      372123400000009 unknown
      """

    expect_lookup("--spare spare yard", lines, stderr: spare_in_use)
    all_clear = "826862659309117 clear\n724009233582314 clear\n826862659309005 clear"
    expect_lookup("--spare spare yard", all_clear, stderr: spare_in_use)
    expect_lookup("--spare spare yard", "826862659309117 clear")
  })
}

test "a spare that's damaged in the same place settles only the rest" with scenarios {
  with_spares(() => {
    unsettled = "724009233582305 damaged\n724009233582311 damaged"
    expect_lookup("--spare worn yard", unsettled)
    settled = "826862659309005 clear\n826862659309000 held"
    expect_lookup("--spare worn yard", "{unsettled}\n{settled}", stderr: spare_in_use)
  })
}

test "a section from one file and a herd from the other can hold a tag, but not clear it"
    with scenarios {
  with_spares(() => {
    damage("spare", :filter_for(826862659309005))
    (spare, file) = each(("spare", "yard"), ("yard", "spare"))
    expect run_command("lookup spare 826862659309005").stdout == "826862659309005 damaged\n"
    expect_lookup("--spare {spare} {file}", "826862659309005 damaged")
    expect_lookup(
      "--spare {spare} {file}",
      "826862659309005 damaged\n826862659309006 held",
      stderr: spare_in_use,
    )
  })
}

test "a spare from before a hold doesn't clear the animal, whatever its number" with scenarios {
  with_spares(() => {
    earlier = yard_register.replace("311,held", "311,clear")
    expect run_command("build - -o stale --edition {each(15, 16, 17)}", input: earlier).exit_code
      == 0
    expect run_command("lookup stale 724009233582311 826862659309006").exit_code == 0
    expect_lookup("--spare stale yard", "724009233582311 damaged\n826862659309006 damaged")

    // Its British section is still right, and the file's own hold lies over that.
    damage("worn", :filter_for(826862659309005))
    lines = "826862659309005 clear\n826862659309006 held"
    expect_lookup("--spare stale worn", lines, stderr: spare_in_use)
  })
}

test "a newer spare doesn't clear a calf that it holds" with scenarios {
  with_tool(() => {
    write_file(
      "register.csv",
      "tag,status\n826012345600001,clear\n826012345600002,held\n826012345600009,clear\n",
    )
    write_file("herds.csv", "herd\n826012345\n")
    expect run_command("build register.csv -o card").exit_code == 0
    sound = bytes_of("card")
    write_file("yard", sound[..sound.size - 1])
    expect run_command("diff card register.csv -o update --herds herds.csv").exit_code == 0
    expect run_command("apply card update").exit_code == 0
    expect run_command("apply yard update").exit_code == 1
    expect run_command("lookup card 826012345600005").stdout == "826012345600005 held\n"

    expect_lookup("--spare card yard", "826012345600005 damaged")
    expect_lookup(
      "--spare card yard",
      "826012345600001 clear\n826012345600002 held",
      stderr: spare_in_use,
    )
  })
}

test "a spare that holds one more herd still settles the other tags" with scenarios {
  with_spares(() => {
    write_file("tb.csv", "herd\n7240092335823\n8268626593090\n8268626593091\n")
    expect run_command("build register.csv -o card --herds tb.csv --edition 17").exit_code == 0
    lines = """
      724009233582306 damaged
      724009233582305 clear
      724009233582311 held
      826862659309005 clear
      826862659309006 held
      """

    expect_lookup("--spare card yard", lines, stderr: spare_in_use)
  })
}

test "a spare that's missing or unreadable changes nothing" with scenarios {
  with_spares(() => {
    write_file("empty", "")
    write_file("longer", bytes_of("spare") + [0])
    write_file("cut", bytes_of("spare")[..30])
    damage("spare", :header)
    lines = """
      724009233582305 damaged
      826862659309005 damaged
      826862659309117 clear
      826862659309118 held
      """

    spare = each("missing", "card/spare", ".", "register.csv", "empty", "longer", "cut", "spare")
    expect_lookup("--spare {spare} yard", lines)
  })
}

test "a spare doesn't stand in for a file that's missing or unreadable" with scenarios {
  with_spares(() => {
    expect run_command("lookup --spare spare missing 724009233582305")
      == trouble("missing: no such file or folder")
    damage("yard", :header)
    expect run_command("lookup --spare spare yard", input: "724009233582305\n")
      == trouble("yard: its header is damaged")
  })
}

test "an empty --spare, or a dash, counts as a missing spare" with scenarios {
  with_spares(() => {
    write_file("-", bytes_of("spare"))
    option = each("--spare ''", "--spare=", "--spare -", "--spare=-")
    expect run_command("lookup {option} spare 724009233582305")
      == CommandResult { stdout: "724009233582305 clear\n" }

    // Standard input is neither taken for the spare, nor robbed of its scans.
    expect run_command("lookup {option} yard 724009233582305", input: bytes_of("spare"))
      == CommandResult { exit_code: 1, stdout: "724009233582305 damaged\n" }
    scans = "826862659309117\n724009233582305\n826862659309118\n"
    expect run_command("lookup {option} yard", input: scans) == CommandResult {
      exit_code: 1,
      stdout: "826862659309117 clear\n724009233582305 damaged\n826862659309118 held\n",
    }
  })
}

// None of these can name a sound spare.
type NamePiece = dash | dot | slash | space | equals | letter

fn NamePiece.text(self) -> Str { ["-", ".", "/", " ", "=", "é"][Int(self)] }

test "whatever --spare is given, lookup answers as it would with no spare" (name: List<NamePiece>)
    with scenarios {
  with_spares(() => {
    option = "'--spare={name.map(piece => piece.text()).join("")}'"
    scans = "724009233582305\n826862659309117\n"
    for file in ["spare", "yard"] {
      expect run_command("lookup {option} {file}", input: scans)
        == run_command("lookup {file}", input: scans)
    }
  })
}

test "--spare after the file is taken as a tag" with scenarios {
  with_spares(() => {
    expect run_command("lookup yard --spare spare 724009233582305") == CommandResult {
      exit_code: 1,
      stdout: "\"--spare\" invalid\n\"spare\" invalid\n724009233582305 damaged\n",
    }
  })
}

test "a running scanner uses the spare as it is at each scan" with scenarios {
  with_spares(() => {
    scanner = start_command("lookup --spare card yard")
    expect scan(scanner, "724009233582305") == "724009233582305 damaged\n"
    expect scanner.stderr() == ""
    for (card, answer) in [("spare", "clear"), ("worn", "damaged"), ("spare", "clear")] {
      write_file("card", bytes_of(card))
      expect scan(scanner, "724009233582305") == "724009233582305 {answer}\n"
    }

    // A new edition arrives, and is damaged too. The card has been left behind.
    later = yard_register.replace("305,clear", "305,held")
    expect run_command("build - -o yard --herds herds.csv", input: later).exit_code == 0
    damage("yard", :filter_for(724009233582305))
    expect scan(scanner, "724009233582305") == "724009233582305 damaged\n"
    scanner.close_input()
    expect scanner.wait_for_exit(1s) == 1 and scanner.stderr() == spare_in_use
  })
}

test "a lookup sees a whole spare, even while that's being replaced" with scenarios {
  with_spares(() => {
    check_concurrent(
      "lookup --spare worn yard 724009233582305 826862659309005",
      "build register.csv -o worn --herds herds.csv",
    )
  })
}
