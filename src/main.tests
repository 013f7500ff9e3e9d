// These tests run the real main on a simulated machine.
import codec
import sha256
import server/scenarios {
  CommandResult, HostProcess, becomes_true, check_all_or_nothing, check_concurrent, main_host,
  read_file_bytes, run_command, write_file,
}
import ./edition_file { Part }
import ./samples { Animal, statuses }

pub const monday = """
  tag,status
  372000000000001,clear
  372000000000002,held
  826000000000010,clear
  826000000000011,held
  826000000000020,clear
  """

// Runs a test's commands on a machine that has Monday's register, and an edition built from it.
pub fn with_tool(scene: fn()) {
  scenarios.run(main, autostart: false, files: [("monday.csv", monday)], () => {
    expect run_command("build monday.csv -o holds").exit_code == 0
    scene()
  })
}

pub fn bytes_of(path: Str) -> List<u8> { read_file_bytes(path) else panic("{path} is missing") }

fn name_of(number: Int, path: Str) -> Text {
  "edition {number} ({codec.hex(sha256.sha256(bytes_of(path)))[..12]})"
}

// Flips a bit in that part of the file.
pub fn damage(path: Str, part: Part) {
  var bytes = bytes_of(path)
  at = part.byte_in(bytes)
  bytes[at] ^= 1
  write_file(path, bytes)
}

pub fn trouble(message: Str) -> CommandResult {
  CommandResult { exit_code: 2, stderr: "tagfilter: {message}\n" }
}

pub fn refusal(message: Str) -> CommandResult { CommandResult { ..trouble(message), exit_code: 1 } }

type Files = Map<Text, List<u8>>

fn all_files() -> Files { main_host().edit_disk(disk => copy disk.files) }

// Runs a command that has to give this result, and to leave every file as it was.
pub fn expect_unchanged(command: Str, expected: CommandResult, input: [u8] = []) {
  before = all_files()
  expect run_command(command, input: input) == expected
  expect all_files() == before
}

// A register has to have an animal.
pub type Animals = List<Animal> where not it.is_empty()

pub fn csv_of(animals: [Animal]) -> Text {
  "tag,status\n" + statuses(animals).map((tag, status) => "{tag},{status.name}\n").join("")
}

// The lines that `lookup` should print for these animals.
pub fn answers_for(animals: [Animal]) -> Text {
  statuses(animals).map((tag, status) => "{tag} {status.name}").join("\n")
}

// Looks up the tag that each line starts with, as arguments and then as scans. It expects just
// those lines, no change to any file, and exit code 0 only if each line says "clear".
pub fn expect_lookup(arguments: Str, lines: Str, stderr: Str = "") {
  asked = lines.lines().map(line => line[..15])
  is_all_clear = lines.lines().all(line => line.ends_with(" clear"))
  expected = CommandResult { exit_code: Int(not is_all_clear), stdout: lines + "\n", stderr }
  expect_unchanged("lookup {arguments} {asked.join(" ")}", expected)
  expect_unchanged("lookup {arguments}", expected, input: asked.join("\n"))
}

test "build says what it made" with scenarios {
  with_tool(() => {
    expect run_command("build monday.csv --out other --edition 9")
      == CommandResult { stdout: "built {name_of(9, "other")}: 5 tags in 2 sections, 58 bytes\n" }
  })
}

test "a build that's refused changes no file" with scenarios {
  with_tool(() => {
    expect_unchanged(
      "build - -o holds",
      trouble("the register: 372000000000001 is listed as both held and clear"),
      input: monday + "\n372000000000001,held",
    )
    expect_unchanged(
      "build - -o holds",
      trouble("the register: line 7: a status has to be held or clear"),
      input: monday + "\n372000000000003,",
    )
    expect_unchanged("build x -o holds", trouble("x: no such file or folder"))
    expect_unchanged(
      "build monday.csv -o ./monday.csv",
      trouble("--out would overwrite the input monday.csv"),
    )
  })
}

test "a build that's interrupted leaves the old file or the new one" with scenarios {
  with_tool(() => check_all_or_nothing("build monday.csv -o holds --edition 2"))
}

test "check passes an edition against its own register, and not against a later one"
    with scenarios {
  with_tool(() => {
    expect run_command("check holds monday.csv")
      == CommandResult { stdout: "passed: 5 tags checked, 0 wrong, 0 cleared while held\n" }

    later = monday.replace("20,clear", "20,held") + "\n826000000000021,clear"
    expect run_command("check holds -", input: later) == CommandResult {
      exit_code: 1,
      stdout: "826000000000020 is held, but reads as clear\n"
        + "826000000000021 is clear, but reads as unknown\n"
        + "FAILED: 6 tags checked, 2 wrong, 1 cleared while held\n",
    }
  })
}

test "check fails a damaged section, even if no registered tag is in it" with scenarios {
  with_tool(() => {
    damage("holds", :filter_for(826000000000010))
    expect run_command("check holds -", input: "tag,status\n372000000000001,clear")
      == CommandResult {
        exit_code: 1,
        stdout: "section 826000000000010-826000000000020 is damaged\n"
          + "FAILED: 1 tag checked, 0 wrong, 0 cleared while held\n",
      }
  })
}

// One hold is lifted, another begins, and a held calf is registered outside every range.
pub const tuesday: Text =
  monday.replace("11,held", "11,clear").replace("20,clear", "20,held") + "\n826000000000030,held"

pub fn with_update(scene: fn()) {
  with_tool(() => {
    expect run_command("diff holds - -o update", input: tuesday).exit_code == 0
    scene()
  })
}

test "after an update, lookup agrees with the new register" (before: Animals, after: Animals)
    with scenarios {
  with_tool(() => {
    expect run_command("build - -o holds", input: csv_of(before)).exit_code == 0
    expect run_command("diff holds - -o update", input: csv_of(after)).exit_code == 0
    expect run_command("apply holds update").exit_code == 0
    expect_lookup("holds", answers_for(after))
  })
}

test "diff and apply name the editions, and an update applies only once" with scenarios {
  with_tool(() => {
    first = name_of(1, "holds")
    made = run_command("diff holds - -o update", input: tuesday)
    applied = run_command("apply holds update")
    second = name_of(2, "holds")
    size = bytes_of("update").size
    expect made
      == CommandResult { stdout: "made an update from {first} to {second}: {size} bytes\n" }
    expect applied == CommandResult { stdout: "updated to {second}\n" }
    expect run_command("lookup holds 826000000000011 826000000000020 826000000000030").stdout
      == "826000000000011 clear\n826000000000020 held\n826000000000030 held\n"

    expect_unchanged(
      "apply holds update",
      refusal("the update was already applied, and made this {second}"),
    )
  })
}

// Gives a running `lookup` one line, and returns what it prints for it.
pub fn scan(scanner: HostProcess, line: Str) -> Text {
  seen = scanner.stdout().size
  scanner.type_text("{line}\n")
  expect becomes_true(1s, () => scanner.stdout().size > seen or scanner.exit_code() is not none)
  scanner.stdout()[seen..]
}

test "an update leaves any other edition alone" with scenarios {
  with_update(() => {
    expect run_command("build - -o other", input: tuesday).exit_code == 0
    (wanted, found) = (name_of(1, "holds"), name_of(1, "other"))
    expect_unchanged(
      "apply other update",
      refusal("the update is for {wanted}, but this is {found}"),
    )
    expect_unchanged("apply x update", trouble("x: no such file or folder"))
  })
}

test "damage to either file stops an update, and changes nothing" with scenarios {
  with_update(() => {
    (path, what) = each(("holds", "edition"), ("update", "update"))
    damage(path, :last_byte)
    expect_unchanged(
      "apply holds update",
      refusal("the {what} is damaged, or isn't one that this version can read"),
    )
  })
}

test "an update that's interrupted leaves the old file or the new one" with scenarios {
  with_update(
    () => check_all_or_nothing(each("apply holds update", "diff holds monday.csv -o update"))
  )
}

test "two commands at once act as if one ran after the other" with scenarios {
  commands = [
    "apply holds update",
    "build monday.csv -o holds --edition 5",
    "lookup holds 826000000000020",
  ]
  with_update(() => check_concurrent(commands[each(0..3)], commands[each(0..3)]))
}

test "info describes an update, and each section of an edition" with scenarios {
  with_update(() => {
    first = name_of(1, "holds")
    expect run_command("apply holds update").exit_code == 0
    expect run_command("info update") == CommandResult {
      stdout: "update from {first} to {name_of(2, "holds")}: "
        + "2 tags flipped, 0 sections dropped, 1 added, 102 bytes\n",
    }

    expect run_command("info holds").exit_code == 0
    damage("holds", :filter_for(826000000000030))
    expect run_command("info holds") == CommandResult {
      exit_code: 1,
      stdout: """
        {name_of(2, "holds")}: 3 sections, 71 bytes
        372000000000001-372000000000002 held tags in a plain list, 0 flipped, 5 bytes
        826000000000010-826000000000020 held tags in a plain list, 2 flipped, 7 bytes
        826000000000030-826000000000030 damaged

        """,
    }
  })
}

// Each command that reads a register, with an --out that exists and with one that doesn't.
pub const register_commands: List<Text> = [
  "build -o holds",
  "build -o new",
  "diff holds -o update",
  "diff holds -o new",
  "check holds",
]

// Earlier releases made these from a register with no rows: an edition, and an update that drops
// the only section of the edition that has 826000000000010 as clear.
const empty_edition = "544147463112000000036a7c1201000000001e3d69db"

const emptying_update: Text =
  "544147553101000000d776124b76c9d0be4fed38063e58272a0c7e63c4f2e547c49812b9e78e8e05e902000000"
    + "602d1fa54619f69588210b0833262abdfed08c4002409c8e411206810d24134201026cef3ab2"

fn write_hex(path: Str, hex: Str) { write_file(path, codec.from_hex(hex) else panic("not hex")) }

test "an edition with no sections still answers, and takes an update" (animals: Animals)
    with scenarios {
  with_tool(() => {
    write_hex("holds", empty_edition)
    expect run_command("info holds")
      == CommandResult { stdout: "edition 1 (b8f51fb80295): 0 sections, 22 bytes\n" }
    expect run_command("lookup holds 826000000000010")
      == CommandResult { exit_code: 1, stdout: "826000000000010 unknown\n" }
    expect run_command("check holds monday.csv").exit_code == 1
    expect run_command("diff holds - -o update", input: csv_of(animals)).exit_code == 0
    expect run_command("apply holds update").exit_code == 0
    expect_lookup("holds", answers_for(animals))
  })
}

test "an update that drops every section still applies" with scenarios {
  with_tool(() => {
    expect run_command("build - -o holds", input: "tag,status\n826000000000010,clear").exit_code
      == 0
    write_hex("update", emptying_update)
    expect run_command("apply holds update")
      == CommandResult { stdout: "updated to edition 2 (602d1fa54619)\n" }
  })
}

// What a command prints and saves, when it starts from the files of `with_update`.
pub fn effects_of(command: Str, input: Str) -> (CommandResult, List<List<u8>>) {
  paths = ["holds", "update"]
  before = paths.map(path => bytes_of(path))
  result = run_command(command, input: input)
  after = paths.map(path => bytes_of(path))
  for i, path in paths { write_file(path, before[i]) }
  (result, after)
}

test "--quiet drops the line on standard output, and nothing else" with scenarios {
  with_update(() => {
    (command, exit_code) = each(
      ("build - -o holds", 0),
      ("diff holds - -o update", 0),
      ("apply holds update", 0),
      ("build - -o holds --rows 9", 2),
      ("diff update - -o holds", 1),
      ("apply holds monday.csv", 1),
    )

    (loud, files) = effects_of(command, monday)
    expect loud.exit_code == exit_code and loud.stdout.is_empty() == (exit_code != 0)
    expect effects_of("{command} --quiet", monday) == (CommandResult { ..loud, stdout: "" }, files)
  })
}

pub const two_herds =
  "reason,herd\r\nTB,826012345\r\n\"import, untested\",372 1234\r\n\r\nagain,826012345\r\n"

// Runs a test's commands on a machine whose edition, `holds`, is built from today.csv and holds the
// two herds in today-herds.csv. It has tomorrow's register and list too.
pub fn with_herds(scene: fn()) {
  with_tool(() => {
    write_file(
      "today.csv",
      "tag,status\n826012345600001,clear\n826012345600002,held\n"
        + "826012345600003,clear\n826054321000007,clear\n",
    )
    write_file(
      "tomorrow.csv",
      "tag,status\n826012345600001,clear\n826012345600002,held\n"
        + "826012345600004,clear\n826054321000007,held\n",
    )
    write_file("today-herds.csv", two_herds)
    write_file("tomorrow-herds.csv", "herd\n826054321\n826012345\n")
    expect run_command(
      "build today.csv -o holds --rows 4 --herds today-herds.csv --herd-rows 3 --quiet"
    ) == CommandResult {}
    scene()
  })
}

test "check names the wrong herds after the wrong tags" with scenarios {
  with_herds(() => {
    expect run_command("check holds today.csv --herds today-herds.csv --herd-rows 3")
      == CommandResult {
        stdout: "passed: 4 tags checked, 0 wrong, 0 cleared while held; 2 herds checked, 0 wrong\n",
      }

    expect run_command("check holds tomorrow.csv --herds tomorrow-herds.csv") == CommandResult {
      exit_code: 1,
      stdout: """
        826012345600004 is clear, but reads as held
        826054321000007 is held, but reads as clear
        herd 3721234 is held, but isn't listed
        herd 826012345 isn't held in full
        herd 826054321 isn't held in full
        FAILED: 4 tags checked, 2 wrong, 1 cleared while held; 3 herds checked, 3 wrong

        """,
    }
  })
}

test "a wrong herd alone fails a check" with scenarios {
  with_tool(() => {
    write_file("herds.csv", "herd\n8260\n")
    expect run_command("check holds monday.csv --herds herds.csv") == CommandResult {
      exit_code: 1,
      stdout: "herd 8260 isn't held in full\n"
        + "FAILED: 5 tags checked, 0 wrong, 0 cleared while held; 1 herd checked, 1 wrong\n",
    }
  })
}

test "info lists the held herds after the sections" with scenarios {
  with_herds(() => {
    sound = run_command("info holds")
    expect sound.exit_code == 0
      and sound.stdout.lines()[1..] == [
        "826012345600001-826054321000007 held tags in a plain list, 0 flipped, 5 bytes",
        "herd 3721234 held, 0 tags clear",
        "herd 826012345 held, 2 tags clear",
      ]

    damage("holds", :record_of("826012345"))
    damaged = run_command("info holds")
    expect damaged.exit_code == 1
      and damaged.stdout.lines()[2..]
        == ["herd 3721234 held, 0 tags clear", "herd 826012345 damaged"]
    expect_lookup(
      "holds",
      """
        826012345600001 damaged
        826012345600004 damaged
        372123400000009 held
        826054321000007 clear
        """,
    )
  })
}

test "info says how many holds an update places and lifts, if any" with scenarios {
  with_herds(() => {
    (listed, counts) = each(
      ("826012345\n3721234", ""),
      ("826012345\n3721234\n5280", "1 herd hold placed, 0 lifted, "),
      ("", "0 herd holds placed, 2 lifted, "),
    )

    write_file("herds.csv", "herd\n{listed}")
    expect run_command("diff holds today.csv -o update --herds herds.csv").exit_code == 0
    size = bytes_of("update").size
    expect run_command("info update").stdout
      .ends_with(": 0 tags flipped, 0 sections dropped, 0 added, {counts}{size} bytes\n")
  })
}

pub const yard_register = """
  tag,status
  724009233582305,clear
  724009233582311,held
  724009233582314,clear
  826862659309005,clear
  826862659309011,held
  826862659309117,clear
  """

// Runs a test's commands on a machine with three copies of an edition. `spare` is sound. In `worn`
// the Spanish section is damaged, and in `yard` so is herd 8268626593090.
pub fn with_spares(scene: fn()) {
  with_tool(() => {
    write_file("register.csv", yard_register)
    write_file("herds.csv", "herd\n8268626593090\n8268626593091\n")
    expect run_command("build register.csv -o spare --herds herds.csv --edition 16 --quiet")
      == CommandResult {}
    header = "54414746324300000014786d261000000002e191bac9b8cfa40109051c13daace2899eefb6b1177005"
      + "1c13daac02c89bd8b8ef80bc01630231d7a8280063024c03723257084544"

    write_hex("yard", header + "0100010700010001060001040111")
    write_hex("worn", header + "0100010500010001060001050111")
    scene()
  })
}

// The ways to give an option a value.
fn spellings(option: Str, value: Str) -> List<Text> {
  long: List<Text> = ["{option} {value}", "{option}={value}"]
  if option == "--out" { long + ["-o {value}", "-o{value}"] } else { long }
}

test "an option is refused if it's given twice, in any spelling, even with the same value"
    with scenarios {
  with_update(() => {
    write_file("herds.csv", "herd\n")
    of_inputs: List<(Str, Str)> = [("--rows", "5"), ("--herds", "herds.csv"), ("--herd-rows", "0")]
    (command, operands, options) = each<(Str, Str, List<(Str, Str)>)>(
      ("build", "monday.csv", of_inputs + [("--out", "new"), ("--edition", "2")]),
      ("diff", "holds monday.csv", of_inputs + [("--out", "new")]),
      ("check", "holds monday.csv", of_inputs),
      ("lookup", "holds 826000000000010", [("--spare", "holds")]),
    )

    for (option, value) in options {
      others = options.filter(other => other.0 != option).map(other => "{other.0} {other.1}")
      for first in spellings(option, value) {
        for second in spellings(option, value) {
          expect_unchanged(
            "{command} {first} {others.join(" ")} {second} {operands}",
            trouble("{option} was given twice (see --help)"),
          )
        }
      }
    }
  })
}

test "a day on which a tag, a section and two herds change, from build to scanner" with scenarios {
  with_tool(() => {
    write_file(
      "before.csv",
      "tag,status\n826012345600009,clear\n826012345600002,held\n826012345600001,clear\n",
    )
    write_file("before-herds.csv", "herd\n3721234\n")
    write_file(
      "after.csv",
      "tag,status\n826012345600001,held\n826012345600002,held\n826012345600009,clear\n"
        + "826054321000007,clear\n",
    )
    write_file("after-herds.csv", "herd\n826012345\n")
    (first, second) = ("edition 7 (8125e519120c)", "edition 8 (213d670e1276)")
    expect run_command("build before.csv -o holds --herds before-herds.csv --edition 7")
      == CommandResult { stdout: "built {first}: 3 tags in 1 section, 59 bytes\n" }
    expect run_command("diff holds after.csv -o update --herds after-herds.csv")
      == CommandResult { stdout: "made an update from {first} to {second}: 133 bytes\n" }
    expect run_command("info update") == CommandResult {
      stdout: "update from {first} to {second}: 1 tag flipped, 0 sections dropped, 1 added, "
        + "1 herd hold placed, 1 lifted, 133 bytes\n",
    }

    expect run_command("apply holds update") == CommandResult { stdout: "updated to {second}\n" }
    expect_unchanged(
      "apply holds update",
      refusal("the update was already applied, and made this {second}"),
    )
    expect run_command("info holds") == CommandResult {
      stdout: """
        {second}: 2 sections, 79 bytes
        826012345600001-826012345600009 held tags in a plain list, 1 flipped, 6 bytes
        826054321000007-826054321000007 held tags in a plain list, 0 flipped, 4 bytes
        herd 826012345 held, 1 tag clear

        """,
    }

    scans = "826 0123456 00009\r\n\n82601234560000\nUK123456700001\n826012345600005\n"
      + "372123400000009\n826054321000007"
    expect run_command("lookup --spare - holds", input: scans) == CommandResult {
      exit_code: 1,
      stdout: """
        826012345600009 clear
        \"82601234560000\" invalid
        \"UK123456700001\" invalid
        826012345600005 held
        372123400000009 unknown
        826054321000007 clear

        """,
    }
  })
}

test "info says which sections and herds are damaged" with scenarios {
  with_spares(() => {
    expect run_command("info yard") == CommandResult {
      exit_code: 1,
      stdout: """
        edition 16 (a4ac3966898b): 2 sections, 85 bytes
        724009233582305-724009233582314 damaged
        826862659309005-826862659309117 held tags in a plain list, 0 flipped, 5 bytes
        herd 8268626593090 damaged
        herd 8268626593091 held, 1 tag clear

        """,
    }
  })
}
