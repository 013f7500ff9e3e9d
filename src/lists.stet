// Plain lists of tags.
import ./tags
import ./wire { Malformed, number_bytes }

// A tag, counted from the first one in its section or its herd. `HoldChanges.flipped` spans many
// herds, so it counts from 0.
pub type Offset = Int where 0 <= it < tags.tag_count

pub type PlainList { pub readonly offsets: List<Offset> }
  claim every i in 0..@offsets.size {
    every j in i + 1..@offsets.size { @offsets[i] < @offsets[j] }
  }

pub spec fn are_rising(offsets: [Offset]) -> Bool {
  every i in 0..offsets.size {
    every j in i + 1..offsets.size { offsets[i] < offsets[j] }
  }
}

pub fn PlainList.of(offsets: [Offset]) -> PlainList {
  claim every offset: Offset { result.offsets.has(offset) == offsets.has(offset) }
  claim if are_rising(offsets) { result.offsets == offsets }

  var sorted = copy offsets
  sorted.sort()
  sorted.dedup()
  proof if are_rising(offsets) { same_members_sorted(sorted, offsets, (a, b) => a < b) }
  PlainList { offsets: sorted }
}

pub fn PlainList.has(self, offset: Offset) -> Bool {
  claim result == @offsets.has(offset)

  at = @offsets.partition_point(listed => listed < offset)
  at < @offsets.size and @offsets[at] == offset
}

// Returns the offsets that are in just one of the two lists.
pub fn PlainList.toggled(self, other: PlainList) -> PlainList {
  claim every offset: Offset {
    result.offsets.has(offset) == (@offsets.has(offset) != other.offsets.has(offset))
  }

  kept = @offsets.filter(offset => not other.has(offset))
  added = other.offsets.filter(offset => not @has(offset))
  PlainList.of(kept + added)
}

// Returns the offsets from `first` to `last`, counted from `first`.
pub fn PlainList.within(self, first: Offset, last: Offset) -> PlainList {
  claim every offset in result.offsets { first + offset <= last and @offsets.has(first + offset) }
  claim every offset in @offsets {
    if first <= offset <= last { result.offsets.has(offset - first) }
  }

  rest = @offsets[@offsets.partition_point(offset => offset < first)..]
  inside = rest[..rest.partition_point(offset => offset <= last)]
  PlainList { offsets: inside.map(offset => Offset(offset - first)) }
}

// A list is its count, and then how many offsets are skipped before each one.
pub spec fn list_bytes(offsets: [Int]) -> List<u8> {
  number_bytes(offsets.size) + gap_bytes(offsets)
}

spec fn gap_bytes(offsets: [Int]) -> List<u8> {
  claim result.size >= offsets.size

  last = offsets.last() else return []
  earlier = offsets[..offsets.size - 1]
  gap_bytes(earlier) + number_bytes(last - first_after(earlier))
}

spec fn first_after(offsets: [Int]) -> Int {
  if offsets.last() is some(last) { last + 1 } else { 0 }
}

proof fn gaps_only_grow(offsets: [Offset], count: Int) {
  require 0 <= count <= offsets.size

  claim gap_bytes(offsets).starts_with(gap_bytes(offsets[..count]))
}

pub fn PlainList.write(self, edit out: List<u8>) {
  claim out == old out + list_bytes(@offsets)

  wire.put_number(edit out, @offsets.size)
  for i, offset in @offsets {
    invariant out == old out + number_bytes(@offsets.size) + gap_bytes(@offsets[..i])

    wire.put_number(edit out, if i == 0 { offset } else { offset - @offsets[i - 1] - 1 })
  }
}

pub fn PlainList.read(edit input: wire.Reader) -> PlainList fails Malformed {
  claim every list: PlainList {
    if (old input).rest().starts_with(list_bytes(list.offsets)) {
      succeeds and result == list and (old input).rest() == list_bytes(list.offsets) + input.rest()
    }
  }

  count = input.count()
  var offsets = List<Offset>(), next = 0
  for i in 0..count {
    invariant next == first_after(offsets) and offsets.size == i
    invariant every list: PlainList {
      if (old input).rest().starts_with(list_bytes(list.offsets)) {
        count == list.offsets.size
          and offsets == list.offsets[..i]
          and (old input).rest() == number_bytes(count) + gap_bytes(offsets) + input.rest()
      }
    }

    prove every list: PlainList {
      if (old input).rest().starts_with(list_bytes(list.offsets)) {
        input.rest().starts_with(number_bytes(list.offsets[i] - next))
      }
    } by {
      gaps_only_grow(list.offsets, i + 1)
    }

    offset = next + input.number(0, tags.tag_count - 1 - next)
    offsets.push(offset)
    next = offset + 1
  }

  PlainList { offsets }
}

test "the format, worked by hand" {
  var bytes = List<u8>()
  PlainList.of([4, 3, 305, 3]).write(edit bytes)
  expect bytes == [3, 3, 0, 0xac, 0x02]
}

test "a list reads back as it was written" (offsets: List<Offset>) {
  list = PlainList.of(offsets)
  var bytes = List<u8>()
  list.write(edit bytes)
  var input = wire.Reader(bytes)
  expect PlainList.read(edit input) == list
  input.expect_end()
}

test "a list can't run past the last tag" {
  var bytes: List<u8> = [2]
  wire.put_number(edit bytes, tags.tag_count - 1)
  bytes.push(0)
  var input = wire.Reader(bytes)
  expect PlainList.read(edit input) fails Malformed {}
}
