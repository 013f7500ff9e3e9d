// Update files, which turn one edition into the next. FORMAT.md has the layout.
import codec
import sha256 { sha256 }
import ./changes { Change }
import ./checker
import ./edition_file
import ./editions { Edition, stop_at_borders }
import ./herds { HerdList }
import ./hold_changes { HoldChanges }
import ./register { Register }
import ./wire { Malformed, sealed, u32_bytes }

const magic = "TAGU1"

// An update to or from an edition that holds a herd starts differently, so that a reader which
// knows nothing of herds refuses it.
const herds_magic = "TAGU2"

// Two builds can be given the same number, so an edition is also named by its file's SHA-256.
pub data Name { number: u32, fingerprint: [u8; 32] }

pub fn Name.of(edition: Edition, file: [u8]) -> Name {
  Name { number: edition.number, fingerprint: sha256(file) }
}

Name is Shown {
  fn text(self) -> Text { "edition {@number} ({codec.hex(@fingerprint[..6])})" }
}

// `changes_to_holds` is none if neither edition holds a herd.
pub data Update {
  base: Name,
  next: Name,
  changes: List<Change>,
  changes_to_holds: HoldChanges? = none,
}

pub type Refusal =
  | damaged_update
  | damaged_edition
  | already_applied(Name)
  | other_edition(wanted: Name, found: Name)
  | wrong_result
  | last_number

Refusal is Shown {
  fn text(self) -> Text {
    match self {
      :damaged_update => "the update is damaged, or isn't one that this version can read"
      :damaged_edition => "the edition is damaged, or isn't one that this version can read"
      :already_applied(name) => "the update was already applied, and made this {name}"
      :other_edition(wanted, found) => "the update is for {wanted}, but this is {found}"
      :wrong_result => "the update doesn't make the edition that it promises"
      :last_number => "the edition has the highest possible number"
    }
  }
}

// Returns the update that brings the edition in `file` up to date with the register and the list.
pub fn make(file: [u8], register: Register, given: HerdList? = none) -> List<u8> {
  // Any sound edition gets an update, until the numbers run out. One that holds a herd needs a
  // list.
  claim succeeds
    == (edition_file.decode(file) returns edition
      and edition.is_intact()
      and edition.number < u32.max_value()
      and (given is not none or edition.holds.is_empty()))

  // That edition accepts the update, and then every registered tag gets exactly the right answer.
  claim if succeeds {
    checker.is_exact(edition_file.decode(apply(result, file)), register)
  }

  // Just the listed herds are then held, and every other tag of theirs reads as held.
  claim if succeeds {
    edition_file.decode(apply(result, file)).holds_just(given else HerdList.empty(), register)
  }

  // The next sections depend on just these sections and the register, and not on any hold.
  claim if succeeds
      and edition_file.decode(file) returns edition
      and changes.plan(edition.sections, register) returns planned
      and changes.follow(edition.sections, planned) returns sections {
    edition_file.decode(apply(result, file)).sections == sections
  }

  // It starts as earlier releases expect exactly when no herd is held, before or after.
  claim if succeeds and edition_file.decode(file) returns edition {
    result.starts_with("TAGU1")
      == (edition.holds.is_empty() and (given else HerdList.empty()).herds.is_empty())
  }

  // The next edition has the next number, no damage, and no section without a registered tag. Its
  // ranges stop at borders, unless one already spanned two countries.
  claim if succeeds {
    edition = edition_file.decode(file)
    next = edition_file.decode(apply(result, file))
    next.number == edition.number + 1
      and next.is_intact()
      and every section in next.sections { section.range.has_any(register.entries) }
      and (stop_at_borders(next.sections) or not stop_at_borders(edition.sections))
  }

  // No section that it adds is larger than a plain list would make it.
  claim if succeeds {
    changes.add_compactly(decode(result).changes, register.entries)
  }

  // The tests below never fail.
  claim never panics except ["deep recursion", edition_file.header_is_too_large]
  claim terminates

  edition = decode_edition(file)
  edition.insist_on_list(given)
  if not edition.is_intact() { fail Refusal.damaged_edition }
  number = edition.number.checked_add(1) else fail Refusal.last_number
  planned = changes.plan(edition.sections, register)
  list = given else HerdList.empty()
  changes_to_holds = plan_holds(edition, list, register)
  next = follow(edition, planned, changes_to_holds, number) catch _ {
    panic("a plan fits its edition")
  }

  proof editions.holds_fit(next, list, register)
  next_file = checker.encode_checked(next, register, list)
  bytes = encode(Update {
    base: Name.of(edition, file),
    next: Name.of(next, next_file),
    changes: planned,
    changes_to_holds,
  })

  // Try it just as a reader will.
  applied = apply(bytes, file) catch _ { panic("a new update is refused") }
  if applied != next_file { panic("a new update makes the wrong edition") }
  bytes
}

fn plan_holds(edition: Edition, list: HerdList, register: Register) -> HoldChanges? {
  proved require edition.is_intact()

  if edition.holds.is_empty() and list.herds.is_empty() { return none }
  hold_changes.plan(edition.holds, list, register)
}

// Returns the next edition's file.
pub fn apply(update_file: [u8], file: [u8]) -> List<u8> fails Refusal {
  // It's applied only to the edition that it names, and gives only the one that it promises.
  claim if succeeds {
    update = decode(update_file)
    update.base.fingerprint == sha256(file)
      and update.base.number == edition_file.decode(file).number
      and update.next.fingerprint == sha256(result)
  }

  // It is applied if it names this edition, its changes fit, and they make what it promises.
  claim if decode(update_file) returns update
      and edition_file.decode(file) returns edition
      and update.base == Name { number: edition.number, fingerprint: sha256(file) }
      and update.next != update.base
      and edition.is_intact()
      and follow(edition, update.changes, update.changes_to_holds, update.next.number) returns next
      and edition_file.encode(next) returns next_file
      and update.next.fingerprint == sha256(next_file) {
    succeeds and result == next_file
  }

  // It can't make a damaged section or herd look sound.
  claim if succeeds { edition_file.decode(file).is_intact() }

  // No pair of files can crash it or hang it.
  claim never panics except ["deep recursion", edition_file.header_is_too_large]
  claim terminates

  update = decode(update_file)
  edition = decode_edition(file)
  if not edition.is_intact() { fail :damaged_edition }
  found = Name.of(edition, file)
  if found == update.next { fail :already_applied(found) }
  if found != update.base { fail :other_edition(update.base, found) }

  next = follow(edition, update.changes, update.changes_to_holds, update.next.number) catch _ {
    fail :wrong_result
  }

  next_file = edition_file.encode(next)
  if Name.of(next, next_file) != update.next { fail :wrong_result }
  next_file
}

fn follow(
  edition: Edition,
  planned: [Change],
  changes_to_holds: HoldChanges?,
  number: u32,
) -> Edition fails Malformed {
  proved require edition.is_intact()

  holds = if changes_to_holds is some(changed) {
    hold_changes.follow(edition.holds, changed)
  } else {
    edition.holds
  }

  Edition(number, changes.follow(edition.sections, planned), holds)
}

fn decode_edition(file: [u8]) -> Edition fails Refusal {
  edition_file.decode(file) catch _ { fail :damaged_edition }
}

spec fn name_bytes(name: Name) -> List<u8> { u32_bytes(name.number) + name.fingerprint }

// An update's file, without its seal.
spec fn body_bytes(update: Update) -> List<u8> {
  magic_of(update).bytes
    + name_bytes(update.base)
    + name_bytes(update.next)
    + changes.bytes_of(update.changes)
    + if update.changes_to_holds is some(changed) { changed.bytes() } else { [] }
}

fn magic_of(update: Update) -> Str {
  if update.changes_to_holds is none { magic } else { herds_magic }
}

fn encode(update: Update) -> List<u8> {
  claim result == sealed(body_bytes(update))
  claim result.starts_with("TAGU1") == (update.changes_to_holds is none)

  // An update reads back as it was written.
  claim decode(result) == update

  var out = copy magic_of(update).bytes
  for name in [update.base, update.next] {
    out.put_le32(name.number)
    out.extend(name.fingerprint)
  }

  changes.write(update.changes, edit out)
  if update.changes_to_holds is some(changed) { changed.write(edit out) }
  wire.seal(edit out)
  out
}

pub fn has_magic(bytes: [u8]) -> Bool { bytes.starts_with(magic) or bytes.starts_with(herds_magic) }

pub fn decode(bytes: [u8]) -> Update fails Refusal {
  claim every update: Update {
    if bytes == sealed(body_bytes(update)) { succeeds and result == update }
  }

  size = bytes.size - wire.seal_size
  if not has_magic(bytes) or not wire.is_sealed_at(bytes, size) { fail :damaged_update }
  read_update(bytes[..size]) catch Malformed {} { fail :damaged_update }
}

fn read_update(bytes: [u8]) -> Update fails Malformed {
  claim every update: Update {
    if bytes == body_bytes(update) { succeeds and result == update }
  }

  var input = wire.Reader(bytes)
  _ = input.bytes(magic.size)
  base = read_name(edit input)
  next = read_name(edit input)
  listed = changes.read(edit input)
  changes_to_holds: HoldChanges? = if bytes.starts_with(herds_magic) {
    HoldChanges.read(edit input)
  } else {
    none
  }

  input.expect_end()
  Update { base, next, changes: listed, changes_to_holds }
}

fn read_name(edit input: wire.Reader) -> Name fails Malformed {
  claim every name: Name {
    if (old input).rest().starts_with(name_bytes(name)) {
      succeeds and result == name and (old input).rest() == name_bytes(name) + input.rest()
    }
  }

  number = input.le32()
  var fingerprint = [u8(0); 32]
  fingerprint.copy_from(input.bytes(32))
  Name { number, fingerprint }
}
