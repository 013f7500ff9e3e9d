// The tests here and in commands/ run the real main on a simulated machine. This file has the
// machines and the helpers that they share, and then tests of options that several commands have.
import codec
import sha256
import server/scenarios {
  CommandResult, HostProcess, becomes_true, main_host, read_file_bytes, run_command, write_file,
}
import ./edition_file { Part }
import ./samples { Animal, statuses }

pub const monday = """
  tag,status
  372000000000001,clear
  372000000000002,held
  826000000000010,clear
  826000000000011,held
  826000000000020,clear
  """

// Runs a test's commands on a machine that has Monday's register, and an edition built from it.
pub fn with_tool(scene: fn()) {
  scenarios.run(main, autostart: false, files: [("monday.csv", monday)], () => {
    expect run_command("build monday.csv -o holds").exit_code == 0
    scene()
  })
}

// One hold is lifted, another begins, and a held calf is registered outside every range.
pub const tuesday: Text =
  monday.replace("11,held", "11,clear").replace("20,clear", "20,held") + "\n826000000000030,held"

pub fn with_update(scene: fn()) {
  with_tool(() => {
    expect run_command("diff holds - -o update", input: tuesday).exit_code == 0
    scene()
  })
}

pub const two_herds =
  "reason,herd\r\nTB,826012345\r\n\"import, untested\",372 1234\r\n\r\nagain,826012345\r\n"

// Runs a test's commands on a machine whose edition, `holds`, is built from today.csv and holds the
// two herds in today-herds.csv. It has tomorrow's register and list too.
pub fn with_herds(scene: fn()) {
  with_tool(() => {
    write_file(
      "today.csv",
      "tag,status\n826012345600001,clear\n826012345600002,held\n"
        + "826012345600003,clear\n826054321000007,clear\n",
    )
    write_file(
      "tomorrow.csv",
      "tag,status\n826012345600001,clear\n826012345600002,held\n"
        + "826012345600004,clear\n826054321000007,held\n",
    )
    write_file("today-herds.csv", two_herds)
    write_file("tomorrow-herds.csv", "herd\n826054321\n826012345\n")
    expect run_command(
      "build today.csv -o holds --rows 4 --herds today-herds.csv --herd-rows 3 --quiet"
    ) == CommandResult {}
    scene()
  })
}

pub const yard_register = """
  tag,status
  724009233582305,clear
  724009233582311,held
  724009233582314,clear
  826862659309005,clear
  826862659309011,held
  826862659309117,clear
  """

// Runs a test's commands on a machine with three copies of an edition. `spare` is sound. In `worn`
// the Spanish section is damaged, and in `yard` so is herd 8268626593090.
pub fn with_spares(scene: fn()) {
  with_tool(() => {
    write_file("register.csv", yard_register)
    write_file("herds.csv", "herd\n8268626593090\n8268626593091\n")
    expect run_command("build register.csv -o spare --herds herds.csv --edition 16 --quiet")
      == CommandResult {}
    header = "54414746324300000014786d261000000002e191bac9b8cfa40109051c13daace2899eefb6b1177005"
      + "1c13daac02c89bd8b8ef80bc01630231d7a8280063024c03723257084544"

    write_hex("yard", header + "0100010700010001060001040111")
    write_hex("worn", header + "0100010500010001060001050111")
    scene()
  })
}

// Each command that reads a register, with an --out that exists and with one that doesn't.
pub const register_commands: List<Text> = [
  "build -o holds",
  "build -o new",
  "diff holds -o update",
  "diff holds -o new",
  "check holds",
]

// A register has to have an animal.
pub type Animals = List<Animal> where not it.is_empty()

pub fn csv_of(animals: [Animal]) -> Text {
  "tag,status\n" + statuses(animals).map((tag, status) => "{tag},{status.name}\n").join("")
}

// The lines that `lookup` should print for these animals.
pub fn answers_for(animals: [Animal]) -> Text {
  statuses(animals).map((tag, status) => "{tag} {status.name}").join("\n")
}

pub fn bytes_of(path: Str) -> List<u8> { read_file_bytes(path) else panic("{path} is missing") }

pub fn write_hex(path: Str, hex: Str) {
  write_file(path, codec.from_hex(hex) else panic("not hex"))
}

pub fn name_of(number: Int, path: Str) -> Text {
  "edition {number} ({codec.hex(sha256.sha256(bytes_of(path)))[..12]})"
}

// Flips a bit in that part of the file.
pub fn damage(path: Str, part: Part) {
  var bytes = bytes_of(path)
  at = part.byte_in(bytes)
  bytes[at] ^= 1
  write_file(path, bytes)
}

pub fn trouble(message: Str) -> CommandResult {
  CommandResult { exit_code: 2, stderr: "tagfilter: {message}\n" }
}

pub fn refusal(message: Str) -> CommandResult { CommandResult { ..trouble(message), exit_code: 1 } }

type Files = Map<Text, List<u8>>

fn all_files() -> Files { main_host().edit_disk(disk => copy disk.files) }

// Runs a command that has to give this result, and to leave every file as it was.
pub fn expect_unchanged(command: Str, expected: CommandResult, input: [u8] = []) {
  before = all_files()
  expect run_command(command, input: input) == expected
  expect all_files() == before
}

// Looks up the tag that each line starts with, as arguments and then as scans. It expects just
// those lines, no change to any file, and exit code 0 only if each line says "clear".
pub fn expect_lookup(arguments: Str, lines: Str, stderr: Str = "") {
  asked = lines.lines().map(line => line[..15])
  is_all_clear = lines.lines().all(line => line.ends_with(" clear"))
  expected = CommandResult { exit_code: Int(not is_all_clear), stdout: lines + "\n", stderr }
  expect_unchanged("lookup {arguments} {asked.join(" ")}", expected)
  expect_unchanged("lookup {arguments}", expected, input: asked.join("\n"))
}

// What a command prints and saves, when it starts from the files of `with_update`.
pub fn effects_of(command: Str, input: Str) -> (CommandResult, List<List<u8>>) {
  paths = ["holds", "update"]
  before = paths.map(path => bytes_of(path))
  result = run_command(command, input: input)
  after = paths.map(path => bytes_of(path))
  for i, path in paths { write_file(path, before[i]) }
  (result, after)
}

// Gives a running `lookup` one line, and returns what it prints for it.
pub fn scan(scanner: HostProcess, line: Str) -> Text {
  seen = scanner.stdout().size
  scanner.type_text("{line}\n")
  expect becomes_true(1s, () => scanner.stdout().size > seen or scanner.exit_code() is not none)
  scanner.stdout()[seen..]
}

test "--quiet drops the line on standard output, and nothing else" with scenarios {
  with_update(() => {
    (command, exit_code) = each(
      ("build - -o holds", 0),
      ("diff holds - -o update", 0),
      ("apply holds update", 0),
      ("build - -o holds --rows 9", 2),
      ("diff update - -o holds", 1),
      ("apply holds monday.csv", 1),
    )

    (loud, files) = effects_of(command, monday)
    expect loud.exit_code == exit_code and loud.stdout.is_empty() == (exit_code != 0)
    expect effects_of("{command} --quiet", monday) == (CommandResult { ..loud, stdout: "" }, files)
  })
}

// The ways to give an option a value.
fn spellings(option: Str, value: Str) -> List<Text> {
  long: List<Text> = ["{option} {value}", "{option}={value}"]
  if option == "--out" { long + ["-o {value}", "-o{value}"] } else { long }
}

test "an option is refused if it's given twice, in any spelling, even with the same value"
    with scenarios {
  with_update(() => {
    write_file("herds.csv", "herd\n")
    of_inputs: List<(Str, Str)> = [("--rows", "5"), ("--herds", "herds.csv"), ("--herd-rows", "0")]
    (command, operands, options) = each<(Str, Str, List<(Str, Str)>)>(
      ("build", "monday.csv", of_inputs + [("--out", "new"), ("--edition", "2")]),
      ("diff", "holds monday.csv", of_inputs + [("--out", "new")]),
      ("check", "holds monday.csv", of_inputs),
      ("lookup", "holds 826000000000010", [("--spare", "holds")]),
    )

    for (option, value) in options {
      others = options.filter(other => other.0 != option).map(other => "{other.0} {other.1}")
      for first in spellings(option, value) {
        for second in spellings(option, value) {
          expect_unchanged(
            "{command} {first} {others.join(" ")} {second} {operands}",
            trouble("{option} was given twice (see --help)"),
          )
        }
      }
    }
  })
}
