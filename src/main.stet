// The command line: reads the arguments, takes each command's steps, and chooses the exit code.
import cli
import io
import system { Stdout }
import ./checker { HerdReport }
import ./describe
import ./edition_file
import ./editions { Edition }
import ./failures { OutputLost, Trouble, flush_output }
import ./herds { HerdList, HerdRowCount }
import ./inputs
import ./lookups
import ./out_file
import ./register { Register, RowCount }
import ./updates

// Tells offline readers which cattle tags are under a movement hold.
type Command =
  | build(register: cli.FileOrDash, Build)  // build an edition from the register's CSV
  | lookup(file: cli.File, tag: cli.Rest, Lookup)  // look up tags, or each line of standard input
  | check(file: cli.File, register: cli.FileOrDash, Check)  // test an edition against the register
  | diff(file: cli.File, register: cli.FileOrDash, Diff)  // make the update that an edition needs
  | apply(file: cli.File, update: cli.File, Apply)  // turn an edition into the next, in place
  | info(file: cli.File)  // describe an edition or an update

data Build {
  out: cli.File,             // where to save the edition
  edition: u32 = 1,          // the edition's number
  rows: RowCount?,           // refuse the register unless it has this many animals' rows
  herds: cli.File?,          // a CSV file whose column "herd" lists every herd that's held
  herd_rows: HerdRowCount?,  // refuse that list unless it has this many herds' rows
  quiet: Bool,               // don't say what was built
} where herds is not none or herd_rows is none, "--herd-rows needs --herds"

data Lookup {
  spare: cli.Setting?,  // a copy of FILE, to turn to when a tag reads as damaged
}

data Check {
  rows: RowCount?,           // refuse the register unless it has this many animals' rows
  herds: cli.File?,          // a CSV file whose column "herd" lists every herd that's held
  herd_rows: HerdRowCount?,  // refuse that list unless it has this many herds' rows
} where herds is not none or herd_rows is none, "--herd-rows needs --herds"

data Diff {
  out: cli.File,             // where to save the update
  rows: RowCount?,           // refuse the register unless it has this many animals' rows
  herds: cli.File?,          // a CSV file whose column "herd" lists every herd that's held
  herd_rows: HerdRowCount?,  // refuse that list unless it has this many herds' rows
  quiet: Bool,               // don't say what was made
} where herds is not none or herd_rows is none, "--herd-rows needs --herds"

data Apply {
  quiet: Bool,  // don't say which edition the file has become
}

Command is cli.Cli

Build is cli.Cli {
  out as "-o --out FILE",
  edition as "--edition NUMBER",
  rows as "--rows N",
  herds as "--herds FILE",
  herd_rows as "--herd-rows N"
}

Lookup is cli.Cli { spare as "--spare SPARE" }

Check is cli.Cli {
  rows as "--rows N", herds as "--herds FILE", herd_rows as "--herd-rows N"
}

Diff is cli.Cli {
  out as "-o --out FILE", rows as "--rows N", herds as "--herds FILE", herd_rows as "--herd-rows N"
}

const exit_yes: u8 = 0
const exit_no: u8 = 1
const exit_trouble: u8 = 2
const exit_output_lost: u8 = 101
const exit_pipe_closed: u8 = 141

// A file is only ever replaced whole.
claim never uses files except [files.read, io.update]

// Nothing is saved as --out until that's known not to be the register, and then only bytes that
// have been checked against a register.
claim never uses io.update except [out_file.save, apply]

claim before out_file.save(out, bytes, _) {
  out_file.open_apart_from(out: out) returned _
    and (checker.encode_checked returned bytes or updates.make returned bytes)
}

// Nor until it's known not to be the list of herds.
claim before out_file.save(out, _, _) {
  every inputs.read_herds(source, _) returned _ {
    if source is some(path) { out_file.refuse_to_overwrite(path, out) returned _ }
  }
}

// A refused register changes no file, and nor does a refused list of herds.
claim before io.update(_, _) {
  register.Parser.add_line never failed and register.Parser.finish never failed
}

claim before io.update(_, _) {
  herds.Parser.add_line never failed and herds.Parser.finish never failed
}

// Every edition is right for a register with no animals, so nothing is built from one, updated to
// one or checked against one.
claim before Edition.build(register, _, _, _) { not register.entries.is_empty() }
claim before updates.make(_, register, _) { not register.entries.is_empty() }
claim before checker.check(_, register) { not register.entries.is_empty() }

// Nor is a register used until it has been compared with the command line's --rows.
claim before Edition.build(register, _, _, _) { has_stated_rows(register) }
claim before updates.make(_, register, _) { has_stated_rows(register) }
claim before checker.check(_, register) { has_stated_rows(register) }

spec fn has_stated_rows(used: Register) -> Bool {
  any cli.read<Command>(_, _, _, _, _) returned command {
    any register.Parser.finish(parser, _) returned read {
      read == used and if stated_rows(command) is some(rows) { parser.row_count() == rows }
    }
  }
}

spec fn stated_rows(command: Command) -> RowCount? {
  match command {
    :build(_, options) => options.rows
    :check(_, _, options) => options.rows
    :diff(_, _, options) => options.rows
    :lookup(_, _, _) | :apply(_, _, _) | :info(_) => none
  }
}

// The herds are those that were read from --herds, once they've been compared with --herd-rows.
claim before Edition.build(_, _, _, list) { is_stated_list_or_empty(list) }
claim before checker.check_herds(_, _, list) { is_stated_list_or_empty(list) }
claim before updates.make(_, _, given) { is_stated_list(given) }

spec fn is_stated_list_or_empty(used: HerdList) -> Bool {
  is_stated_list(used) or (is_stated_list(none) and used.herds.is_empty())
}

spec fn is_stated_list(used: HerdList?) -> Bool {
  any cli.read<Command>(_, _, _, _, _) returned command {
    (has_list, stated) = stated_list(command)
    if has_list {
      any herds.Parser.finish(parser, _) returned read {
        used == read and if stated is some(rows) { parser.row_count() == rows }
      }
    } else {
      used is none and stated is none
    }
  }
}

// Whether the command has --herds, and its --herd-rows.
spec fn stated_list(command: Command) -> (Bool, HerdRowCount?) {
  match command {
    :build(_, options) => (options.herds is not none, options.herd_rows)
    :check(_, _, options) => (options.herds is not none, options.herd_rows)
    :diff(_, _, options) => (options.herds is not none, options.herd_rows)
    :lookup(_, _, _) | :apply(_, _, _) | :info(_) => (false, none)
  }
}

fn main() -> u8 {
  // It finds out whether each line that it printed was written, and owns up if one wasn't.
  claim after Console.print(_) returned _ { Stdout.flush called }
  claim every Stdout.flush() returned outcome {
    if outcome is :failed(reason) {
      result == if reason == :closed { 141 } else { 101 }
    }
  }

  {
    exit_code = run_and_report()
    flush_output()
    exit_code
  } catch OutputLost { reason } {
    if reason == :closed { return exit_pipe_closed }
    report(exit_output_lost, "standard output was lost: {reason}")
  }
}

fn run_and_report() -> u8 {
  // If the last value won, a second --herds would lift the first list's holds.
  command = cli.read<Command>("tagfilter", reject_repeats: true) catch e { return cli.report(e) }
  run(command) catch e {
    match e {
      Trouble(trouble) => report(exit_trouble, trouble.message)
      updates.Refusal(refusal) => report(exit_no, "{refusal}")
      editions.ListNeeded(_) => report(exit_trouble, "the edition holds a herd, so give --herds")
      io.Error(error) => report(exit_trouble, "{error.unquoted()}")
      OutputLost(lost) => fail lost
    }
  }
}

fn report(exit_code: u8, message: Str) -> u8 {
  io.report(exit_code, "tagfilter: {system.unquoted_line(message)}")
}

fn run(command: Command) -> u8 {
  match command {
    :build(source, options) => build(source.path(), options)
    :lookup(file, rest, options) => lookup(file.path(), tags_among(rest.texts()), options)
    :check(file, source, options) => check(file.path(), source.path(), options)
    :diff(file, source, options) => diff(file.path(), source.path(), options)
    :apply(file, update, options) => apply(file.path(), update.path(), options.quiet)
    :info(file) => info(file.path())
  }
}

// Options stop at the file, so that a scan of "-h" can't exit with 0. A careful script may still
// put "--" before its tags.
fn tags_among(arguments: [Text]) -> [Text] {
  if arguments is ["--", _, ..] { arguments[1..] } else { arguments }
}

fn build(source: Path?, options: Build) -> u8 {
  // It only writes by `save`, which keeps an edition that holds a herd if there's no --herds.
  claim never uses io.update except [out_file.save]
  claim before out_file.save(_, _, given) { (given is none) == (options.herds is none) }

  (out, list_file) = (options.out.path(), options.herds?.path())
  if list_file is some(path) { out_file.refuse_to_overwrite(path, out) }
  given = inputs.read_herds(list_file, options.herd_rows)
  register = inputs.read_register(out_file.open_apart_from(out, source), options.rows)

  list: read HerdList = given else HerdList.empty()
  edition = Edition.build(register, options.edition, list: list)
  bytes = checker.encode_checked(edition, register, list)
  out_file.save(out, bytes, given)
  if not options.quiet { Console.print(describe.built_line(edition, register, bytes)) }
  exit_yes
}

// Succeeds only if every tag is clear, so that a script can use it as a gate.
fn lookup(file: Path, texts: [Text], options: Lookup) -> u8 {
  claim never uses files except [files.read]

  // It gives 0 exactly when it has answered, and each answer was clear.
  claim if succeeds {
    lookups.print_answer called and (result == 0) == lookups.are_answers_clear()
  }

  spare = options.spare_path()
  are_all_clear = {
    if texts.is_empty() {
      lookups.answer_scans(file, spare)
    } else {
      lookups.answer_each(file, spare, texts)
    }
  } catch edition_file.Unreadable(reason) {
    fail inputs.unreadable(file, reason)
  }

  if are_all_clear { exit_yes } else { exit_no }
}

// A script with no card to name may pass "" or "-", for which a cli.File would stop the command.
fn Lookup.spare_path(self) -> Path? {
  name = (try @spare).setting()
  if name == "" or name == "-" { none } else { "{name}" }
}

fn check(file: Path, source: Path?, options: Check) -> u8 {
  claim never uses files except [files.read]

  // It passes exactly when nothing is damaged, every registered tag gets its status, and just the
  // listed herds are held, each in full.
  claim if succeeds {
    any checker.check(edition, register) returned _ {
      any inputs.read_herds(_, _) returned given {
        (result == 0)
          == (edition.is_intact()
            and checker.is_exact(edition, register)
            and edition.holds_just(given else HerdList.empty(), register))
      }
    }
  }

  // Without a list, it only runs on an edition that holds no herd.
  claim before checker.check(edition, _) { options.herds is not none or edition.holds.is_empty() }

  edition = inputs.read_edition(file)
  given = inputs.read_herds(options.herds?.path(), options.herd_rows)
  edition.insist_on_list(given)
  register = inputs.read_register(io.reader_or_stdin(source), options.rows)

  of_tags = checker.check(edition, register)
  of_herds = checker.check_herds(edition, register, given else HerdList.empty())
  has_passed = of_tags.wrong_count == 0 and of_herds.wrong_count == 0 and edition.is_intact()
  for line in describe.fault_lines(edition, of_tags, of_herds) { Console.print(line) }
  of_list: HerdReport? = if given is none { none } else { of_herds }
  Console.print(describe.verdict_line(has_passed, register, of_tags, of_list))
  if has_passed { exit_yes } else { exit_no }
}

fn diff(file: Path, source: Path?, options: Diff) -> u8 {
  (out, list_file) = (options.out.path(), options.herds?.path())
  out_file.refuse_to_overwrite(file, out)
  edition = io.read(file)
  if list_file is some(path) { out_file.refuse_to_overwrite(path, out) }
  given = inputs.read_herds(list_file, options.herd_rows)
  register = inputs.read_register(out_file.open_apart_from(out, source), options.rows)

  bytes = updates.make(edition, register, given)
  out_file.save(out, bytes, given)
  if not options.quiet {
    Console.print(describe.made_line(updates.decode(bytes), bytes))
  }

  exit_yes
}

fn apply(file: Path, update_path: Path, is_quiet: Bool) -> u8 {
  update = io.read(update_path)
  io.update(file, contents => updates.apply(update, contents else fail io.error(file, :missing)))
  if not is_quiet { Console.print(describe.applied_line(updates.decode(update))) }
  exit_yes
}

fn info(file: Path) -> u8 {
  claim never uses files except [files.read]

  bytes = io.read(file)
  if updates.has_magic(bytes) {
    Console.print(describe.update_line(updates.decode(bytes), bytes))
    return exit_yes
  }

  edition = inputs.decode_edition(bytes, file)
  for line in describe.edition_lines(edition, bytes) { Console.print(line) }
  if edition.is_intact() { exit_yes } else { exit_no }
}
