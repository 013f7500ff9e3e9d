// Tests of how `build`, `diff` and `check` read the register, and `--rows`.
import server/scenarios { CommandResult, run_command, write_file }
import ../main { effects_of, expect_unchanged, register_commands, trouble, with_tool, with_update }
import ../samples { Animal, statuses }

// Expects each of them to refuse this register, as a file and on standard input.
fn expect_refused_by_all(text: Str, message: Str, options: Str = "") {
  write_file("register.csv", text)
  for command in register_commands {
    expect_unchanged("{command} register.csv {options}", trouble("the register: {message}"))
    expect_unchanged("{command} - {options}", trouble("the register: {message}"), input: text)
  }
}

test "a register with just its header is refused" with scenarios {
  with_update(() => expect_refused_by_all("tag,status\n\n", "it has no rows"))
}

test "a register that stops before its header ends is refused" with scenarios {
  with_update(
    () => expect_refused_by_all(
      each("", "tag,sta"),
      "it has no rows, and the first line has to name the columns tag and status",
    )
  )
}

test "stray quotes can't hide a row with two typos, or one after a lone CR" with scenarios {
  with_update(() => {
    hidden = each("\nUK826012345600002,Held,", "\r826012345600002,held,")
    text = "tag,status,note\n826012345600001,clear,\"{hidden}\"\n826012345600003,clear,x\n"
    expect_refused_by_all(text, "line 2: a cell has a line break in it, or a quote isn't closed")
  })
}

test "an address on two lines is refused at its first line" with scenarios {
  with_update(() => {
    text = "tag,status,address\n826012345600002,held,Low Farm\n"
      + "826012345600001,clear,\"Hill Farm\nKendal\"\n"
    expect_refused_by_all(text, "line 3: a cell has a line break in it, or a quote isn't closed")
  })
}

test "an export with CRLF, a quoted note, an empty line and a repeated row" with scenarios {
  with_update(() => {
    cut = "tag,status,note\r\n826012345600001,clear,\"Hill Farm, \"\"Top\"\" field\"\r\n"
      + "826012345600003,clear,\r\n"
    whole = cut + "\r\n826012345600003,clear,again\r\n826012345600002,held,TB\r\n"
    write_file("whole.csv", whole)
    expect run_command("build whole.csv -o holds --rows 4")
      == CommandResult { stdout: "built edition 1 (017884c47ef3): 3 tags in 1 section, 41 bytes\n" }
    expect run_command("check holds whole.csv --rows 4")
      == CommandResult { stdout: "passed: 3 tags checked, 0 wrong, 0 cleared while held\n" }

    expect_refused_by_all(cut, "expected 4 rows, but found 2", "--rows 4")
    expect_refused_by_all(whole, "expected 3 rows, but found 4", "--rows 3")
  })
}

test "an export that stopped before its held animal is refused" with scenarios {
  with_update(() => {
    cut = "tag,status\n826012345600001,clear\n826012345600003,clear\n"
    expect_refused_by_all(cut, "expected 3 rows, but found 2", "--rows 3")
  })
}

// A line of an export, after its header. A repeated row is the same as an earlier one.
type ExportLine = row(Animal) | repeated(earlier: u8) | empty
type Export = List<ExportLine> where it.size <= 8
type Miscount = Int where -3 <= it <= 3 and it != 0

// Returns the lines after the header, with no tag both held and clear.
fn lines_of(export: [ExportLine]) -> List<Text> {
  model = statuses(export.filter_map(line => if line is :row(animal) { animal } else { none }))
  var lines = List<Text>()
  for line in export {
    lines.push(match line {
      :row(animal) => "{animal.tag()},{model[animal.tag()].name}"
      :repeated(earlier) if not lines.is_empty() => copy lines[Int(earlier) % lines.size]
      else => ""
    })
  }

  lines
}

test "a register is used only if it has as many rows as --rows says" (
  export: Export,
  miscount: Miscount,
  ends_in_crlf: Bool,
) with scenarios {
  with_update(() => {
    lines = lines_of(export)
    text = (["tag,status"] + lines).join(if ends_in_crlf { "\r\n" } else { "\n" })
    found = lines.count(line => not line.is_empty())
    stated = if found + miscount >= 1 { found + miscount } else { found + 1 }
    if found == 0 {
      expect_refused_by_all(text, "it has no rows", "--rows {stated}")
    } else {
      message = "expected {stated.with_noun("row")}, but found {found}"
      expect_refused_by_all(text, message, "--rows {stated}")
    }
  })
}

test "the right --rows changes nothing" (first: Animal, rest: Export) with scenarios {
  with_update(() => {
    lines = lines_of([:row(first)] + rest)
    text = (["tag,status"] + lines).join("\n")
    rows = lines.count(line => not line.is_empty())
    write_file("register.csv", text)
    for command in ["build -o holds", "diff holds -o update", "check holds"] {
      plain = effects_of("{command} register.csv", "")
      expect plain.0.stderr == ""
      expect effects_of("{command} register.csv --rows {rows}", "") == plain
      expect effects_of("{command} - --rows {rows}", text) == plain
    }
  })
}

test "--rows takes only a whole number of 1 or more" with scenarios {
  with_tool(() => {
    (value, reason) = each(
      ("0", "must be at least 1"),
      ("-5", "must be at least 1"),
      ("5.0", "has to be an integer"),
      ("five", "has to be an integer"),
      ("''", "has to be an integer"),
      ("", "needs a value after it: N"),
    )

    for command in register_commands {
      expect run_command("{command} monday.csv --rows {value}")
        == trouble("--rows {reason} (see --help)")
    }
  })
}
