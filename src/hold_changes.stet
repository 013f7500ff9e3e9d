// The changes that bring an edition's holds up to date with the list of herds and the register.
import ./herds { Herd, HerdList, without }
import ./holds { Hold, are_in_order, are_intact }
import ./lists { Offset, PlainList, list_bytes }
import ./register { Register }
import ./sections { Range }
import ./wire { Malformed, number_bytes }

// A hold that doesn't change isn't mentioned. `flipped` has whole tags, each of which joins its
// herd's list of clear ones, or leaves it if it's there.
pub data HoldChanges { lifted: List<Herd>, placed: List<Herd>, flipped: PlainList }

pub fn plan(held: [Hold], list: HerdList, register: Register) -> HoldChanges {
  proved require are_in_order(held) and are_intact(held)

  // Then just the listed herds are held, and each lists just its registered clear tags.
  claim follow(held, result) returns next and holds.are_for(next, list, register)

  before = held.map(hold => hold.herd)
  wrong = list.herds.flat_map(herd => current(held, herd).wrong_tags(register))
  HoldChanges {
    lifted: without(before, list.herds),
    placed: without(list.herds, before),
    flipped: PlainList.of(wrong.map(tag => Offset(tag))),
  }
}

pub fn follow(held: [Hold], changes: HoldChanges) -> List<Hold> fails Malformed {
  proved require are_in_order(held) and are_intact(held)

  claim if succeeds { are_in_order(result) and are_intact(result) }

  kept = without(held.map(hold => hold.herd), changes.lifted)
  list = HerdList.of(kept + changes.placed) catch _ { fail Malformed {} }
  list.herds.map(herd => current(held, herd).with_flips(changes.flipped))
}

// The hold that a herd's flips start from. One that's newly placed starts with no clear tags.
fn current(held: [Hold], herd: Herd) -> Hold {
  proved require are_in_order(held) and are_intact(held)

  claim result.herd == herd and result.clear is not none

  if holds.find(held, herd.range.first) is some(hold) and hold.herd == herd {
    hold
  } else {
    Hold.placed(herd)
  }
}

pub spec fn HoldChanges.bytes(self) -> List<u8> {
  herds_bytes(@lifted) + herds_bytes(@placed) + list_bytes(@flipped.offsets)
}

spec fn herds_bytes(listed: [Herd]) -> List<u8> { number_bytes(listed.size) + range_bytes(listed) }

spec fn range_bytes(listed: [Herd]) -> List<u8> {
  claim result.size >= listed.size

  last = listed.last() else return []
  range_bytes(listed[..listed.size - 1]) + last.range.bytes(0)
}

proof fn ranges_only_grow(listed: [Herd], count: Int) {
  require 0 <= count <= listed.size

  claim range_bytes(listed).starts_with(range_bytes(listed[..count]))
}

pub fn HoldChanges.write(self, edit out: List<u8>) {
  claim out == old out + @bytes()

  write_herds(@lifted, edit out)
  write_herds(@placed, edit out)
  @flipped.write(edit out)
}

fn write_herds(listed: [Herd], edit out: List<u8>) {
  claim out == old out + herds_bytes(listed)

  wire.put_number(edit out, listed.size)
  for i, herd in listed {
    invariant out == old out + number_bytes(listed.size) + range_bytes(listed[..i])

    herd.range.write(edit out, floor: 0)
  }
}

pub fn HoldChanges.read(edit input: wire.Reader) -> HoldChanges fails Malformed {
  claim every changes: HoldChanges {
    if (old input).rest().starts_with(changes.bytes()) {
      succeeds and result == changes and (old input).rest() == changes.bytes() + input.rest()
    }
  }

  lifted = read_herds(edit input)
  placed = read_herds(edit input)
  HoldChanges { lifted, placed, flipped: PlainList.read(edit input) }
}

fn read_herds(edit input: wire.Reader) -> List<Herd> fails Malformed {
  claim every listed: List<Herd> {
    if (old input).rest().starts_with(herds_bytes(listed)) {
      succeeds and result == listed and (old input).rest() == herds_bytes(listed) + input.rest()
    }
  }

  count = input.count()
  var found = List<Herd>()
  for i in 0..count {
    invariant every listed: List<Herd> {
      if (old input).rest().starts_with(herds_bytes(listed)) {
        count == listed.size
          and found == listed[..i]
          and (old input).rest() == number_bytes(count) + range_bytes(found) + input.rest()
      }
    }

    prove every listed: List<Herd> {
      if (old input).rest().starts_with(herds_bytes(listed)) {
        input.rest().starts_with(listed[i].range.bytes(0))
      }
    } by {
      ranges_only_grow(listed, i + 1)
    }

    found.push(Herd.of(Range.read(edit input, floor: 0)) else fail Malformed {})
  }

  found
}
