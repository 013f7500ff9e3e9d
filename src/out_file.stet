// All that guards the file that `build` and `diff` save as --out. Its rules apply in this order:
//
// 1. It isn't one of the command's inputs. Each input is tested just before it's read.
// 2. It's missing, empty or of the kind that's being saved.
// 3. If it's an edition that holds a herd, the command was given a list of herds.
//
// The last two wait until `save`, so whatever is wrong with an input is reported before them.
import io
import ./edition_file
import ./failures { Trouble }
import ./herds { HerdList }
import ./updates

// An edition or an update is known by this many bytes at its start.
const magic_size = 5

// Rule 1, for an input that has a name.
pub fn refuse_to_overwrite(input: Path, out: Path) {
  if io.is_same_file(input, out) {
    fail Trouble { message: "--out would overwrite the input {input}" }
  }
}

// Rule 1, for the register. Opens `source`, or standard input if there's none.
pub fn open_apart_from(out: Path, source: Path?) -> io.Reader {
  if source is some(path) {
    refuse_to_overwrite(path, out)
    return io.reader(path)
  }

  redirected = io.open_stdin() else return io.stdin()
  if io.stat(out) is some(stat) and stat.is_same_file(redirected.stat()) {
    fail Trouble { message: "--out would overwrite standard input's file" }
  }

  redirected.into_reader()
}

// Saves the bytes if rules 2 and 3 allow it. `given` is the command's list of herds, if it had one.
pub fn save(out: Path, bytes: [u8], given: HerdList?) {
  // io.update reads the whole file, and one of another kind may be too large for memory.
  if io.stat(out)?.kind == :file and io.open(out).read_exact(0, magic_size) is some(start) {
    refuse_other_kind(out, start, bytes)
  }

  // Unlike io.save, this takes turns with `apply`, which therefore can't place a hold between these
  // tests and the save. It also refuses a device such as /dev/stdout.
  io.update(out, existing => {
    // Whatever the command's inputs were, no file of another kind is lost.
    claim if succeeds and existing is some(file) { file.is_empty() or are_of_a_kind(file, bytes) }

    claim fails
      == (existing is some(file)
        and not file.is_empty()
        and (not are_of_a_kind(file, bytes)
          or (given is none
            and edition_file.decode(file) returns edition
            and not edition.holds.is_empty())))

    if existing is some(file) {
      refuse_other_kind(out, file, bytes)
      refuse_to_lift_holds(file, given)
    }

    copy bytes
  })
}

// Rule 2.
fn refuse_other_kind(out: Path, file: [u8], bytes: [u8]) {
  if file.is_empty() { return }
  if edition_file.has_magic(file) and edition_file.has_magic(bytes) { return }
  if updates.has_magic(file) and updates.has_magic(bytes) { return }
  kind = if updates.has_magic(bytes) { "an update" } else { "an edition" }
  fail Trouble { message: "--out would overwrite {out}, which isn't {kind}" }
}

// Rule 3. An update, or an edition that can't be read, has no holds to lose.
fn refuse_to_lift_holds(file: [u8], given: HerdList?) {
  if given is not none { return }  // There's no need to take the time to decode it.
  edition = edition_file.decode(file) catch _ { return }
  edition.insist_on_list(given)
}

spec fn are_of_a_kind(one: [u8], other: [u8]) -> Bool {
  (starts_as_edition(one) and starts_as_edition(other))
    or (starts_as_update(one) and starts_as_update(other))
}

spec fn starts_as_edition(file: [u8]) -> Bool {
  file.starts_with("TAGF1") or file.starts_with("TAGF2")
}

spec fn starts_as_update(file: [u8]) -> Bool {
  file.starts_with("TAGU1") or file.starts_with("TAGU2")
}
