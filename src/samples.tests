// Registers for the other tests to use.
import random
import ./register { Entry, Register }
import ./tags { Status, Tag }

pub const uk = 826_000_000_000_000
pub const ireland = 372_000_000_000_000

// Returns `count` tags that are `spacing` apart, of which about `held_percent` in 100 are held.
pub fn herd(first: Tag, count: Size, spacing: Int, held_percent: Int) -> List<Entry> {
  var rng = random.new(u64(first))
  List.filled_by(count, i => {
    Entry(first + i * spacing, if rng.below(100) < held_percent { :held } else { :clear })
  })
}

// Generated animals have few tags to choose from, so that ranges and registers overlap.
pub data Animal { is_irish: Bool, serial: Serial, status: Status }
pub type Serial = Int where 0 <= it < 40

pub fn Animal.tag(self) -> Tag {
  (if @is_irish { ireland } else { uk }) + @serial * 1_000_000
}

// If a tag is repeated, its last status counts.
pub fn statuses(animals: [Animal]) -> Map<Tag, Status> {
  Map.of(animals, animal => (animal.tag(), animal.status))
}

pub fn register_of(animals: [Animal]) -> Register {
  Register.of(statuses(animals).map((tag, status) => Entry(tag, status)))
}
