// The changes that bring an edition's holds up to date with the list of herds and the register.
import ./herd_holds { Hold, are_intact }
import ./herds { Herd, HerdList, without }
import ./lists { Offset, PlainList, list_bytes }
import ./register { Entry, Register }
import ./sections { Range, are_in_order }
import ./tags { Tag }
import ./wire { Malformed, number_bytes }

// A hold that doesn't change isn't mentioned. `flipped` has whole tags, each of which joins its
// herd's list of clear ones, or leaves it if it's there.
pub data HoldChanges { lifted: List<Herd>, placed: List<Herd>, flipped: PlainList }

pub fn plan(holds: [Hold], list: HerdList, register: Register) -> HoldChanges {
  proved require are_in_order(holds) and are_intact(holds)

  // Then just the listed herds are held, and each lists just its registered clear tags.
  claim follow(holds, result) returns next and herd_holds.are_for(next, list, register)

  before = herd_holds.herds_of(holds)
  HoldChanges {
    lifted: without(before, list.herds),
    placed: without(list.herds, before),
    flipped: flips(holds, list, register),
  }
}

fn flips(holds: [Hold], list: HerdList, register: Register) -> PlainList {
  proved require are_in_order(holds) and are_intact(holds)

  claim every herd in list.herds {
    every tag: Tag {
      if herd.range.covers(tag) {
        result.has(tag)
          == (was_listed(holds, herd, tag) != register.entries.has(Entry(tag, :clear)))
      }
    }
  }

  var wrong = List<Offset>()
  for at, herd in list.herds {
    invariant every tag: Tag {
      wrong.has(tag) == any done in list.herds[..at] {
        done.range.covers(tag)
          and was_listed(holds, done, tag) != register.entries.has(Entry(tag, :clear))
      }
    }

    wrong.append(current(holds, herd).wrong_tags(register).map(tag => Offset(tag)))
  }

  PlainList.of(wrong)
}

pub fn follow(holds: [Hold], changes: HoldChanges) -> List<Hold> fails Malformed {
  proved require are_in_order(holds) and are_intact(holds)

  claim if succeeds { are_in_order(result) and are_intact(result) }

  // It holds the herds that are left or placed, unless two of them overlap.
  claim every list: HerdList {
    if every herd: Herd { list.herds.has(herd) == is_held_after(holds, changes, herd) } { succeeds }
  }

  claim if succeeds {
    every herd: Herd {
      is_held_after(holds, changes, herd) == any hold in result { hold.herd == herd }
    }
  }

  // Just the flipped tags join or leave a list.
  claim if succeeds {
    every hold in result {
      every tag: Tag {
        if hold.herd.range.covers(tag) {
          (hold.lists(tag) != was_listed(holds, hold.herd, tag)) == changes.flipped.has(tag)
        }
      }
    }
  }

  kept = without(herd_holds.herds_of(holds), changes.lifted)
  list = HerdList.of(kept + changes.placed) catch _ { fail Malformed {} }
  list.herds.map(herd => current(holds, herd).with_flips(changes.flipped))
}

spec fn is_held_after(holds: [Hold], changes: HoldChanges, herd: Herd) -> Bool {
  changes.placed.has(herd)
    or (not changes.lifted.has(herd) and any hold in holds { hold.herd == herd })
}

spec fn was_listed(holds: [Hold], herd: Herd, tag: Tag) -> Bool {
  any hold in holds { hold.herd == herd and hold.lists(tag) }
}

// The hold that a herd's flips start from. One that's newly placed starts with no clear tags.
fn current(holds: [Hold], herd: Herd) -> Hold {
  proved require are_in_order(holds) and are_intact(holds)

  claim result.herd == herd and result.clear is not none
  claim every tag: Tag { result.lists(tag) == was_listed(holds, herd, tag) }

  if herd_holds.find(holds, herd.range.first) is some(hold) and hold.herd == herd {
    hold
  } else {
    Hold.placed(herd)
  }
}

pub spec fn HoldChanges.bytes(self) -> List<u8> {
  herds_bytes(@lifted) + herds_bytes(@placed) + list_bytes(@flipped.offsets)
}

spec fn herds_bytes(listed: [Herd]) -> List<u8> { number_bytes(listed.size) + range_bytes(listed) }

spec fn range_bytes(listed: [Herd]) -> List<u8> {
  claim result.size >= listed.size

  last = listed.last() else return []
  range_bytes(listed[..listed.size - 1]) + last.range.bytes(0)
}

proof fn ranges_only_grow(listed: [Herd], count: Int) {
  require 0 <= count <= listed.size

  claim range_bytes(listed).starts_with(range_bytes(listed[..count]))
}

pub fn HoldChanges.write(self, edit out: List<u8>) {
  claim out == old out + @bytes()

  write_herds(@lifted, edit out)
  write_herds(@placed, edit out)
  @flipped.write(edit out)
}

fn write_herds(listed: [Herd], edit out: List<u8>) {
  claim out == old out + herds_bytes(listed)

  wire.put_number(edit out, listed.size)
  for i, herd in listed {
    invariant out == old out + number_bytes(listed.size) + range_bytes(listed[..i])

    herd.range.write(edit out, floor: 0)
  }
}

pub fn HoldChanges.read(edit input: wire.Reader) -> HoldChanges fails Malformed {
  claim every changes: HoldChanges {
    if (old input).rest().starts_with(changes.bytes()) {
      succeeds and result == changes and (old input).rest() == changes.bytes() + input.rest()
    }
  }

  lifted = read_herds(edit input)
  placed = read_herds(edit input)
  HoldChanges { lifted, placed, flipped: PlainList.read(edit input) }
}

fn read_herds(edit input: wire.Reader) -> List<Herd> fails Malformed {
  claim every listed: List<Herd> {
    if (old input).rest().starts_with(herds_bytes(listed)) {
      succeeds and result == listed and (old input).rest() == herds_bytes(listed) + input.rest()
    }
  }

  count = input.count()
  var found = List<Herd>()
  for i in 0..count {
    invariant every listed: List<Herd> {
      if (old input).rest().starts_with(herds_bytes(listed)) {
        count == listed.size
          and found == listed[..i]
          and (old input).rest() == number_bytes(count) + range_bytes(found) + input.rest()
      }
    }

    prove every listed: List<Herd> {
      if (old input).rest().starts_with(herds_bytes(listed)) {
        input.rest().starts_with(listed[i].range.bytes(0))
      }
    } by {
      ranges_only_grow(listed, i + 1)
    }

    found.push(Herd.of(Range.read(edit input, floor: 0)) else fail Malformed {})
  }

  found
}
