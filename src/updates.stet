// Update files, which turn one edition into the next. FORMAT.md has the layout.
import codec
import sha256 { sha256 }
import ./changes { Change }
import ./checker
import ./edition_file
import ./editions { Edition }
import ./register { Register }
import ./wire { Malformed }

const magic = "TAGU1"

// Two builds can be given the same number, so an edition is also named by its file's SHA-256.
pub data Name { number: u32, fingerprint: [u8; 32] }

pub fn Name.of(edition: Edition, file: [u8]) -> Name {
  Name { number: edition.number, fingerprint: sha256(file) }
}

Name is Shown {
  fn text(self) -> Text { "edition {@number} ({codec.hex(@fingerprint[..6])})" }
}

pub data Update { base: Name, next: Name, changes: List<Change> }

pub type Refusal =
  | damaged_update
  | damaged_edition
  | already_applied(Name)
  | other_edition(wanted: Name, found: Name)
  | wrong_result
  | last_number

Refusal is Shown {
  fn text(self) -> Text {
    match self {
      :damaged_update => "the update is damaged, or isn't one that this version can read"
      :damaged_edition => "the edition is damaged, or isn't one that this version can read"
      :already_applied(name) => "the update was already applied, and made this {name}"
      :other_edition(wanted, found) => "the update is for {wanted}, but this is {found}"
      :wrong_result => "the update doesn't make the edition that it promises"
      :last_number => "the edition has the highest possible number"
    }
  }
}

// Returns the update that brings the edition in `file` up to date with the register.
pub fn make(file: [u8], register: Register) -> List<u8> fails Refusal {
  // After the update, every registered tag gets exactly the right answer.
  claim if succeeds {
    checker.is_exact(edition_file.decode(apply(result, file)), register)
  }

  edition = intact_edition(file)
  number = edition.number.checked_add(1) else fail :last_number
  planned = changes.plan(edition, register)
  next = changes.follow(edition, planned, number) catch _ { panic("a plan fits its edition") }
  next_file = checker.encode_checked(next, register)
  bytes = encode(Update {
    base: Name.of(edition, file),
    next: Name.of(next, next_file),
    changes: planned,
  })

  // Try it just as a reader will.
  applied = apply(bytes, file) catch _ { panic("a new update is refused") }
  if applied != next_file { panic("a new update makes the wrong edition") }
  bytes
}

// Returns the next edition's file.
pub fn apply(update_file: [u8], file: [u8]) -> List<u8> fails Refusal {
  // It's applied only to the edition that it names, and gives only the one that it promises.
  claim if succeeds {
    update = decode(update_file)
    update.base.fingerprint == sha256(file)
      and update.base.number == edition_file.decode(file).number
      and update.next.fingerprint == sha256(result)
  }

  // It can't make a damaged section look sound.
  claim if succeeds { edition_file.decode(file).is_intact() }

  update = decode(update_file)
  edition = intact_edition(file)
  found = Name.of(edition, file)
  if found == update.next { fail :already_applied(found) }
  if found != update.base { fail :other_edition(update.base, found) }

  next = changes.follow(edition, update.changes, update.next.number) catch _ { fail :wrong_result }
  next_file = edition_file.encode(next)
  if Name.of(next, next_file) != update.next { fail :wrong_result }
  next_file
}

fn intact_edition(file: [u8]) -> Edition fails Refusal {
  edition = edition_file.decode(file) catch _ { fail :damaged_edition }
  if not edition.is_intact() { fail :damaged_edition }
  edition
}

fn encode(update: Update) -> List<u8> {
  var out = copy magic.bytes
  for name in [update.base, update.next] {
    out.put_le32(name.number)
    out.extend(name.fingerprint)
  }

  changes.write(update.changes, edit out)
  wire.seal(edit out)
  out
}

pub fn has_magic(bytes: [u8]) -> Bool { bytes.starts_with(magic) }

pub fn decode(bytes: [u8]) -> Update fails Refusal {
  size = bytes.size - wire.seal_size
  if not has_magic(bytes) or not wire.is_sealed_at(bytes, size) { fail :damaged_update }
  read_update(bytes[..size]) catch Malformed {} { fail :damaged_update }
}

fn read_update(bytes: [u8]) -> Update fails Malformed {
  var input = wire.Reader(bytes)
  _ = input.bytes(magic.size)
  base = read_name(edit input)
  next = read_name(edit input)
  listed = changes.read(edit input)
  input.expect_end()
  Update { base, next, changes: listed }
}

fn read_name(edit input: wire.Reader) -> Name fails Malformed {
  number = input.le32()
  var fingerprint = [u8(0); 32]
  fingerprint.copy_from(input.bytes(32))
  Name { number, fingerprint }
}
