// Registers, herds and helpers that the tests of several modules use.
import random
import ./herds { Herd, HerdList }
import ./register { Entry, Register }
import ./tags { Status, Tag }
import ./wire

pub const uk = 826_000_000_000_000
pub const ireland = 372_000_000_000_000

// Returns `count` entries whose tags are `spacing` apart. About `held_percent` in 100 are held.
pub fn spaced_entries(first: Tag, count: Size, spacing: Int, held_percent: Int) -> List<Entry> {
  var rng = random.new(u64(first))
  List.filled_by(count, i => {
    Entry(first + i * spacing, if rng.below(100) < held_percent { :held } else { :clear })
  })
}

// Generated animals have few tags to choose from, so that ranges and registers overlap.
pub data Animal { is_irish: Bool, serial: Serial, status: Status }
pub type Serial = Int where 0 <= it < 40

pub fn Animal.tag(self) -> Tag {
  (if @is_irish { ireland } else { uk }) + @serial * 1_000_000
}

// If a tag is repeated, its last status counts.
pub fn statuses(animals: [Animal]) -> Map<Tag, Status> {
  Map.of(animals, animal => (animal.tag(), animal.status))
}

pub fn register_of(animals: [Animal]) -> Register {
  Register.of(statuses(animals).map((tag, status) => Entry(tag, status)))
}

pub fn herd_named(digits: Str) -> Herd { herds.parse(digits) else panic("{digits} isn't a herd") }

pub fn list_named(listed: [Text]) -> HerdList { HerdList.of(listed.map(one => herd_named(one))) }

// A generated herd is the start of an animal's tag. With 4 digits it has all of a country's
// animals, with 8 it has ten of them, and with more it has one.
pub data HerdOf { animal: Animal, length: Length }
pub type Length = four | eight | nine | fourteen

pub table digit_count(length: Length) -> Size {
  :four     => 4
  :eight    => 8
  :nine     => 9
  :fourteen => 14
}

// Returns the herds' digits, but for a herd that overlaps an earlier one.
pub fn digits_of(drawn: [HerdOf]) -> List<Text> {
  var listed = List<Text>()
  for one in drawn {
    digits = tags.show(one.animal.tag())[..digit_count(one.length)]
    if not listed.any(other => digits.starts_with(other) or other.starts_with(digits)) {
      listed.push(digits)
    }
  }

  listed
}

// Every tag that a generated animal can have, and those of calves on either side.
pub fn tags_to_try() -> List<Tag> {
  [ireland, uk].flat_map(country => {
    List.filled_by(41 * 4, i => Tag(country + i / 4 * 1_000_000 + [-1, 0, 9, 10][i % 4]))
  })
}

// A model of held herds that works on digits alone. `unheld` is the tag's answer had no herd ever
// been held.
pub fn expected_answer(
  tag: Tag,
  registered: Map<Tag, Status>,
  listed: [Text],
  unheld: Str,
) -> Text {
  if registered.get(tag) is some(status) { return status.name }
  if listed.any(digits => tags.show(tag).starts_with(digits)) { "held" } else { unheld }
}

// Where an edition's filters start. As FORMAT.md says, the u32 after its first five bytes has the
// position of the seal that ends its header.
pub fn body_start(file: [u8]) -> Int { Int(file.load_le32("TAGF1".size)) + wire.seal_size }
