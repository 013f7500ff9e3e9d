// A section answers for one range of tags.
import ./cascade { Cascade }
import ./lists { Offset, PlainList, are_rising, list_bytes }
import ./register { Entry, is_in_order }
import ./tags { Status, Tag }
import ./wire { Malformed, number_bytes }

pub data Range { first: Tag, last: Tag } where first <= last

pub fn Range.covers(self, tag: Tag) -> Bool { @first <= tag <= @last }

pub spec fn Range.has_any(self, entries: [Entry]) -> Bool {
  any entry in entries { @first <= entry.tag() <= @last }
}

// Whether the range starts at one of the entries, and ends at one.
pub spec fn Range.ends_at(self, entries: [Entry]) -> Bool {
  any entry in entries { entry.tag() == @first } and any entry in entries { entry.tag() == @last }
}

pub spec fn Range.is_in_one_country(self) -> Bool { tags.country(@first) == tags.country(@last) }

// Something that's about one range of tags, such as a section or a herd.
pub trait Ranged {
  spec covered(self) -> Range
}

// Whether the ranges rise and don't overlap.
pub spec fn are_in_order<T: Ranged>(items: [T]) -> Bool {
  every i in 0..items.size {
    every j in i + 1..items.size { items[i].covered().last < items[j].covered().first }
  }
}

Range is Shown {
  fn text(self) -> Text { "{tags.show(@first)}-{tags.show(@last)}" }
}

// In an edition's header, `floor` is the lowest tag that the range before has left free. In an
// update, it's 0.
pub spec fn Range.bytes(self, floor: Int) -> List<u8> {
  number_bytes(@first - floor) + number_bytes(@last - @first)
}

pub fn Range.write(self, edit out: List<u8>, floor: Size) {
  proved require floor <= @first

  claim out == old out + @bytes(floor)

  wire.put_number(edit out, @first - floor)
  wire.put_number(edit out, @last - @first)
}

pub fn Range.read(edit input: wire.Reader, floor: Size) -> Range fails Malformed {
  claim if succeeds { result.first >= floor }
  claim every range: Range {
    if (old input).rest().starts_with(range.bytes(floor)) and range.first >= floor {
      succeeds and result == range and (old input).rest() == range.bytes(floor) + input.rest()
    }
  }

  first = floor + input.number(0, tags.tag_count - 1 - floor)
  Range { first, last: first + input.number(0, tags.tag_count - 1 - first) }
}

// The cascade's members have the status `listed`, and all other tags have the opposite one.
// Updates leave the cascade alone, and collect in `flipped` the tags that it's now wrong about.
pub type Filter {
  pub readonly listed: Status,
  pub readonly cascade: Cascade,
  pub readonly flipped: PlainList = PlainList.of([]),
}
  claim @cascade.is_numbered_from(0)

pub fn Filter.status_at(self, offset: Offset) -> Status {
  if @cascade.has(offset) != @flipped.has(offset) { @listed } else { @listed.opposite() }
}

pub fn Filter.with_flips(self, flips: PlainList) -> Filter {
  // Just those tags change their status.
  claim every offset: Offset {
    (result.status_at(offset) != @status_at(offset)) == flips.has(offset)
  }

  Filter { ..self, flipped: @flipped.toggled(flips) }
}

// The size of a filter that's only a list of these offsets. The status, the count of layers and the
// empty list of flips take a byte each.
spec fn plain_size(offsets: [Int]) -> Int { 3 + list_bytes(offsets).size }

spec fn offsets_in(range: Range, status: Status, entries: [Entry]) -> List<Int> {
  entries
    .filter(entry => range.first <= entry.tag() <= range.last and entry.status() == status)
    .map(entry => entry.tag() - range.first)
}

// Whether the filter is no larger than a plain list of the range's held tags, or of its clear ones.
pub spec fn Filter.is_compact(self, range: Range, entries: [Entry]) -> Bool {
  @bytes().size <= plain_size(offsets_in(range, :held, entries))
    and @bytes().size <= plain_size(offsets_in(range, :clear, entries))
}

// Chooses the smaller of a cascade of the rarer status, and a plain list of the commoner one. The
// cascade is itself a plain list, if that's smaller.
fn Filter.of(held_offsets: [Offset], clear_offsets: [Offset]) -> Filter {
  proved require every offset in held_offsets { not clear_offsets.has(offset) }
  proved require are_rising(held_offsets) and are_rising(clear_offsets)

  claim every offset in held_offsets { result.status_at(offset) == :held }
  claim every offset in clear_offsets { result.status_at(offset) == :clear }
  claim result.bytes().size <= min(plain_size(held_offsets), plain_size(clear_offsets))

  rarer: Status = if held_offsets.size <= clear_offsets.size { :held } else { :clear }
  (few, many) = if rarer == :held {
    (held_offsets, clear_offsets)
  } else {
    (clear_offsets, held_offsets)
  }

  of_few = Cascade.of(few, many)
  of_many = Cascade.list(PlainList.of(many))
  if of_many.byte_count() < of_few.byte_count() {
    Filter { listed: rarer.opposite(), cascade: of_many }
  } else {
    Filter { listed: rarer, cascade: of_few }
  }
}

pub spec fn Filter.bytes(self) -> List<u8> {
  number_bytes(if @listed == :held { 1 } else { 0 })
    + @cascade.bytes()
    + list_bytes(@flipped.offsets)
}

pub fn Filter.encode(self) -> List<u8> {
  claim result == @bytes()

  var out = List<u8>()
  wire.put_number(edit out, Int(@listed == :held))
  @cascade.write(edit out)
  @flipped.write(edit out)
  out
}

pub fn Filter.decode(bytes: [u8]) -> Filter fails Malformed {
  claim every filter: Filter {
    if bytes == filter.bytes() { succeeds and result == filter }
  }

  var input = wire.Reader(bytes)
  listed: Status = if input.number(0, 1) == 1 { :held } else { :clear }
  cascade = Cascade.read(edit input)
  flipped = PlainList.read(edit input)
  input.expect_end()
  Filter { listed, cascade, flipped }
}

// A section that was damaged on its way to a reader keeps its range, and has no filter.
pub data Section { range: Range, filter: Filter? }

pub Section is Ranged {
  spec fn covered(self) -> Range { @range }
}

pub type Answer = clear | held | unknown | damaged

pub fn Answer.of(status: Status) -> Answer {
  claim (result == :clear) == (status == :clear) and (result == :held) == (status == :held)

  match status {
    :clear => :clear
    :held => :held
  }
}

pub fn Section.answer(self, tag: Tag) -> Answer {
  if not @range.covers(tag) { return :unknown }
  filter = @filter else return :damaged
  Answer.of(filter.status_at(tag - @range.first))
}

pub fn Section.of(entries: [Entry]) -> Section {
  require not entries.is_empty()
  proved require is_in_order(entries)

  claim result.range.first == entries[0].tag()
  claim result.range.last == entries[entries.size - 1].tag()
  claim result.filter is some(filter) and filter.is_compact(result.range, entries)
  claim every entry in entries { result.answer(entry.tag()) == Answer.of(entry.status()) }

  range = Range { first: entries[0].tag(), last: entries[entries.size - 1].tag() }
  held_offsets = offsets_with(:held, entries, range)
  clear_offsets = offsets_with(:clear, entries, range)
  Section { range, filter: Filter.of(held_offsets, clear_offsets) }
}

// The rest of the register has no tags in a range that ends at entries of one stretch of it.
pub proof fn compact_in_whole(
  filter: Filter,
  range: Range,
  entries: [Entry],
  start: Int,
  end: Int,
) {
  require is_in_order(entries), 0 <= start <= end <= entries.size
  require range.ends_at(entries[start..end]), filter.is_compact(range, entries[start..end])

  claim filter.is_compact(range, entries)

  prove every status: Status {
    offsets_in(range, status, entries) == offsets_in(range, status, entries[start..end])
  } by {
    prove offsets_in(range, status, entries[..start]) == []
    prove offsets_in(range, status, entries[end..]) == []
  }
}

pub fn offsets_with(status: Status, entries: [Entry], range: Range) -> List<Offset> {
  proved require every entry in entries { range.covers(entry.tag()) }
  proved require is_in_order(entries)

  claim are_rising(result) and result == offsets_in(range, status, entries)
  claim every entry in entries {
    if entry.status() == status { result.has(entry.tag() - range.first) }
  }

  claim every offset in result {
    any entry in entries {
      entry.status() == status and entry.tag() == range.first + offset
    }
  }

  entries.filter(entry => entry.status() == status).map(entry => Offset(entry.tag() - range.first))
}
