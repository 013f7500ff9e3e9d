// Tests of `check`.
import server/scenarios { CommandResult, run_command, write_file }
import ../main { damage, monday, with_herds, with_tool }

test "check passes an edition against its own register, and not against a later one"
    with scenarios {
  with_tool(() => {
    expect run_command("check holds monday.csv")
      == CommandResult { stdout: "passed: 5 tags checked, 0 wrong, 0 cleared while held\n" }

    later = monday.replace("20,clear", "20,held") + "\n826000000000021,clear"
    expect run_command("check holds -", input: later) == CommandResult {
      exit_code: 1,
      stdout: "826000000000020 is held, but reads as clear\n"
        + "826000000000021 is clear, but reads as unknown\n"
        + "FAILED: 6 tags checked, 2 wrong, 1 cleared while held\n",
    }
  })
}

test "check fails a damaged section, even if no registered tag is in it" with scenarios {
  with_tool(() => {
    damage("holds", :filter_for(826000000000010))
    expect run_command("check holds -", input: "tag,status\n372000000000001,clear")
      == CommandResult {
        exit_code: 1,
        stdout: "section 826000000000010-826000000000020 is damaged\n"
          + "FAILED: 1 tag checked, 0 wrong, 0 cleared while held\n",
      }
  })
}

test "check names the wrong herds after the wrong tags" with scenarios {
  with_herds(() => {
    expect run_command("check holds today.csv --herds today-herds.csv --herd-rows 3")
      == CommandResult {
        stdout: "passed: 4 tags checked, 0 wrong, 0 cleared while held; 2 herds checked, 0 wrong\n",
      }

    expect run_command("check holds tomorrow.csv --herds tomorrow-herds.csv") == CommandResult {
      exit_code: 1,
      stdout: """
        826012345600004 is clear, but reads as held
        826054321000007 is held, but reads as clear
        herd 3721234 is held, but isn't listed
        herd 826012345 isn't held in full
        herd 826054321 isn't held in full
        FAILED: 4 tags checked, 2 wrong, 1 cleared while held; 3 herds checked, 3 wrong

        """,
    }
  })
}

test "a wrong herd alone fails a check" with scenarios {
  with_tool(() => {
    write_file("herds.csv", "herd\n8260\n")
    expect run_command("check holds monday.csv --herds herds.csv") == CommandResult {
      exit_code: 1,
      stdout: "herd 8260 isn't held in full\n"
        + "FAILED: 5 tags checked, 0 wrong, 0 cleared while held; 1 herd checked, 1 wrong\n",
    }
  })
}
