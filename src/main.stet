// The command line: reads the arguments and files, and prints the results.
import cli
import io
import printf
import system
import ./checker
import ./describe { counted }
import ./edition_file
import ./editions { Edition }
import ./herds { HerdList }
import ./register { Register, RowCount }
import ./tags
import ./updates { Name }

// Tells offline readers which cattle tags are under a movement hold.
type Command =
  | build(register: cli.FileOrDash, Build)  // build an edition from the register's CSV
  | lookup(file: cli.File, tag: cli.Rest)  // look up tags, or each line of standard input
  | check(file: cli.File, register: cli.FileOrDash, Check)  // test an edition against the register
  | diff(file: cli.File, register: cli.FileOrDash, Diff)  // make the update that an edition needs
  | apply(file: cli.File, update: cli.File, Apply)  // turn an edition into the next, in place
  | info(file: cli.File)  // describe an edition or an update

data Build {
  out: cli.File,     // where to save the edition
  edition: u32 = 1,  // the edition's number
  rows: RowCount?,   // refuse the register unless it has this many animals' rows
  quiet: Bool,       // don't say what was built
}

data Check {
  rows: RowCount?,  // refuse the register unless it has this many animals' rows
}

data Diff {
  out: cli.File,    // where to save the update
  rows: RowCount?,  // refuse the register unless it has this many animals' rows
  quiet: Bool,      // don't say what was made
}

data Apply {
  quiet: Bool,  // don't say which edition the file has become
}

Command is cli.Cli

Build is cli.Cli {
  out as "-o --out FILE", edition as "--edition NUMBER", rows as "--rows N"
}

Check is cli.Cli { rows as "--rows N" }
Diff is cli.Cli { out as "-o --out FILE", rows as "--rows N" }

const exit_yes: u8 = 0
const exit_no: u8 = 1
const exit_trouble: u8 = 2

// The command couldn't do its job.
data Trouble { message: Text }

// A file is only ever replaced whole.
claim never uses files except [files.read, io.update]

// Nothing is saved as --out until that's known not to be the register, and then only bytes that
// have been checked against a register.
claim never uses io.update except [save, apply]

claim before save(out, bytes) {
  open_apart_from(out: out) returned _
    and (checker.encode_checked returned bytes or updates.make returned bytes)
}

// A refused register changes no file.
claim before io.update(_, _) {
  register.Parser.add_line never failed and register.Parser.finish never failed
}

// Every edition is right for a register with no animals, so nothing is built from one, updated to
// one or checked against one.
claim before Edition.build(register, _, _, _) { not register.entries.is_empty() }
claim before updates.make(_, register, _) { not register.entries.is_empty() }
claim before checker.check(_, register) { not register.entries.is_empty() }

// Nor is a register used until it has been compared with the command line's --rows.
claim before Edition.build(register, _, _, _) { has_stated_rows(register) }
claim before updates.make(_, register, _) { has_stated_rows(register) }
claim before checker.check(_, register) { has_stated_rows(register) }

spec fn has_stated_rows(used: Register) -> Bool {
  any cli.read<Command>(_, _, _, _, _) returned command {
    any register.Parser.finish(parser, _) returned read {
      read == used and if stated_rows(command) is some(rows) { parser.row_count() == rows }
    }
  }
}

spec fn stated_rows(command: Command) -> RowCount? {
  match command {
    :build(_, options) => options.rows
    :check(_, _, options) => options.rows
    :diff(_, _, options) => options.rows
    :lookup(_, _) | :apply(_, _, _) | :info(_) => none
  }
}

fn main() -> u8 {
  command = cli.read<Command>("tagfilter") catch e { return cli.report(e) }
  run(command) catch e {
    match e {
      Trouble(trouble) => report(exit_trouble, trouble.message)
      updates.Refusal(refusal) => report(exit_no, "{refusal}")
      editions.ListNeeded(_) => report(exit_trouble, "the edition holds a herd, so give --herds")
      io.Error(error) => report(exit_trouble, "{error.unquoted()}")
    }
  }
}

fn report(exit_code: u8, message: Str) -> u8 {
  io.report(exit_code, "tagfilter: {system.unquoted_line(message)}")
}

fn run(command: Command) -> u8 {
  match command {
    :build(source, options) =>
      build(source.path(), options.rows, options.out.path(), options.edition, options.quiet)
    :lookup(file, given) => lookup(file.path(), tags_among(given.texts()))
    :check(file, source, options) => check(file.path(), source.path(), options.rows)
    :diff(file, source, options) =>
      diff(file.path(), source.path(), options.rows, options.out.path(), options.quiet)
    :apply(file, update, options) => apply(file.path(), update.path(), options.quiet)
    :info(file) => info(file.path())
  }
}

// Options stop at the file, so that a scan of "-h" can't exit with 0. A careful script may still
// put "--" before its tags.
fn tags_among(arguments: [Text]) -> [Text] {
  if arguments is ["--", _, ..] { arguments[1..] } else { arguments }
}

fn build(source: Path?, rows: RowCount?, out: Path, number: u32, is_quiet: Bool) -> u8 {
  register = read_register(open_apart_from(out, source), rows)
  edition = Edition.build(register, number)
  bytes = checker.encode_checked(edition, register, HerdList.empty())
  save(out, bytes)
  if is_quiet { return exit_yes }
  Console.print(
    "built {Name.of(edition, bytes)}: {counted(register.entries.size, "tag")} in "
      + "{counted(edition.sections.size, "section")}, {counted(bytes.size, "byte")}"
  )

  exit_yes
}

// Succeeds only if every tag is clear, so that a script can use it as a gate.
fn lookup(file: Path, given: [Text]) -> u8 {
  claim never uses files except [files.read]

  // It gives 0 exactly when it has answered, and each answer was clear.
  claim if succeeds { print_answer called and (result == 0) == are_answers_clear() }

  are_all_clear = if given.is_empty() { answer_scans(file) } else { answer_each(file, given) }
  if are_all_clear { exit_yes } else { exit_no }
}

spec fn are_answers_clear() -> Bool {
  every print_answer(_, _) returned is_clear { is_clear }
}

// Returns whether every animal may travel.
fn answer_each(file: Path, given: [Text]) -> Bool {
  // The verdict covers every tag.
  claim if succeeds {
    any read_edition(path) returned edition {
      path == file and result == every text in given { is_cleared(edition, text) }
    }
  }

  edition = read_edition(file)
  var are_all_clear = true
  for text in given {
    if not print_answer(edition, text) { are_all_clear = false }
  }

  are_all_clear
}

// Answers each line of standard input, and returns whether every animal may travel.
fn answer_scans(file: Path) -> Bool {
  var edition = read_edition(file), input = io.stdin(), has_scanned = false, are_all_clear = true
  can_be_read_again = io.stat(file) is some(stat) and stat.kind == :file
  loop {
    // A scanner may stay open for days, so the file is read again whenever more input arrives.
    was_waiting = not input.buffered().has('\n')
    line = input.read_line() else break
    if was_waiting and can_be_read_again { edition = read_edition(file) }
    if line.trim().is_empty() { continue }
    has_scanned = true
    if not print_answer(edition, line) { are_all_clear = false }
  }

  if not has_scanned { fail Trouble { message: "no tag was given" } }
  are_all_clear
}

spec fn is_cleared(edition: Edition, text: [u8]) -> Bool {
  tags.parse(text) is some(tag) and edition.answer(tag) == :clear
}

// Returns whether the animal may travel.
fn print_answer(edition: Edition, text: [u8]) -> Bool {
  claim result == is_cleared(edition, text)

  // It prints one line, which has this tag and the edition's answer for it, or else says "invalid".
  claim Console.print.calls.size == 1
  claim before Console.print(line) {
    if tags.parse(text) is some(tag) {
      line == "{tags.show(tag)} {edition.answer(tag).name}"
    } else {
      line.starts_with("\"") and line.ends_with("\" invalid")
    }
  }

  tag = tags.parse(text) else {
    // The quotes keep input such as "826000000000010 clear" from looking like an answer.
    Console.print("\"{printf.replace_control_chars(text.utf8_lossy())}\" invalid")
    return false
  }

  answer = edition.answer(tag)
  Console.print("{tags.show(tag)} {answer.name}")
  answer == :clear
}

fn check(file: Path, source: Path?, rows: RowCount?) -> u8 {
  claim never uses files except [files.read]

  // It passes exactly when no section is damaged and every registered tag gets its status.
  claim if succeeds {
    any checker.check(edition, register) returned _ {
      (result == 0) == (edition.is_intact() and checker.is_exact(edition, register))
    }
  }

  edition = read_edition(file)
  register = read_register(io.reader_or_stdin(source), rows)
  for section in edition.sections {
    if section.filter is none { Console.print("section {section.range} is damaged") }
  }

  findings = checker.check(edition, register)
  for entry in findings.examples {
    answer = edition.answer(entry.tag())
    Console.print("{tags.show(entry.tag())} is {entry.status().name}, but reads as {answer.name}")
  }

  has_passed = findings.wrong_count == 0 and edition.is_intact()
  Console.print(
    "{if has_passed { "passed" } else { "FAILED" }}: "
      + "{counted(register.entries.size, "tag")} checked, "
      + "{findings.wrong_count.with_commas()} wrong, "
      + "{findings.cleared_count.with_commas()} cleared while held"
  )

  if has_passed { exit_yes } else { exit_no }
}

fn diff(file: Path, source: Path?, rows: RowCount?, out: Path, is_quiet: Bool) -> u8 {
  refuse_to_overwrite(file, out)
  bytes = updates.make(io.read(file), read_register(open_apart_from(out, source), rows))
  save(out, bytes)
  if is_quiet { return exit_yes }
  update = updates.decode(bytes)
  Console.print("made an update from {update.base} to {update.next}: {counted(bytes.size, "byte")}")
  exit_yes
}

fn apply(file: Path, update_path: Path, is_quiet: Bool) -> u8 {
  update = io.read(update_path)
  io.update(file, contents => updates.apply(update, contents else fail io.error(file, :missing)))
  if not is_quiet { Console.print("updated to {updates.decode(update).next}") }
  exit_yes
}

fn info(file: Path) -> u8 {
  claim never uses files except [files.read]

  bytes = io.read(file)
  if updates.has_magic(bytes) {
    Console.print(describe.update_line(updates.decode(bytes), bytes))
    return exit_yes
  }

  edition = decode_edition(bytes, file)
  for line in describe.edition_lines(edition, bytes) { Console.print(line) }
  if edition.is_intact() { exit_yes } else { exit_no }
}

fn read_register(take input: io.Reader, rows: RowCount?) -> Register {
  claim if succeeds { not result.entries.is_empty() }

  var parser = register.Parser()
  {
    input.each_line(line => parser.add_line(line))
    parser.finish(rows)
  } catch e {
    if e is io.Error(error) { fail error }
    fail Trouble { message: "the register: {e}" }
  }
}

fn read_edition(file: Path) -> Edition { decode_edition(io.read(file), file) }

fn decode_edition(bytes: [u8], file: Path) -> Edition {
  edition_file.decode(bytes) catch e { fail Trouble { message: "{file}: {e.message}" } }
}

// Unlike io.save, this waits for an `apply` to finish, and refuses a device such as /dev/stdout.
fn save(out: Path, bytes: [u8]) { io.update(out, _ => copy bytes) }

// Opens `source`, or standard input if there's none, unless saving to `out` would overwrite it.
fn open_apart_from(out: Path, source: Path?) -> io.Reader {
  if source is some(path) {
    refuse_to_overwrite(path, out)
    return io.reader(path)
  }

  redirected = io.open_stdin() else return io.stdin()
  if io.stat(out) is some(stat) and stat.is_same_file(redirected.stat()) {
    fail Trouble { message: "--out would overwrite standard input's file" }
  }

  redirected.into_reader()
}

fn refuse_to_overwrite(input: Path, out: Path) {
  if io.is_same_file(input, out) {
    fail Trouble { message: "--out would overwrite the input {input}" }
  }
}
