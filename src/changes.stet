// The changes that bring an edition's sections up to date with the register.
import ./editions {
  SectionSize, are_intact, build_sections, is_answered, stop_at_borders, tags_per_section,
}
import ./lists { Offset, PlainList, list_bytes }
import ./register { Entry, Register, is_in_order }
import ./sections { Answer, Filter, Range, Ranged, Section, are_in_order, compact_in_whole }
import ./tags
import ./wire { Malformed, number_bytes }

part proofs/pieces

// Changes go through the old edition's sections in order. Each but `add` uses up one of them.
pub type Change = keep | flip(PlainList) | drop | add(Range, Filter)

pub fn plan(
  sections: [Section],
  register: Register,
  section_size: SectionSize = tags_per_section,
) -> List<Change> {
  proved require are_in_order(sections) and are_intact(sections)

  // A plan fits its sections, so `follow` accepts it.
  claim fit(result, sections)

  // Then every registered tag gets exactly the right answer, a section that has no registered tags
  // left is gone, and no range has come to span two countries.
  claim if follow(sections, result) returns next {
    every entry in register.entries { is_answered(entry, next) }
      and every section in next { section.range.has_any(register.entries) }
      and (stop_at_borders(next) or not stop_at_borders(sections))
  }

  // No section that it adds is larger than a plain list would make it.
  claim add_compactly(result, register.entries)

  var changes = List<Change>(), rest = register.entries[..]
  spec var planned = register.entries[..0]
  for at, section in sections {
    spec done = sections[..at]
    spec floor = if at == 0 { 0 } else { sections[at - 1].range.last + 1 }

    invariant register.entries == planned + rest and is_in_order(rest)
    invariant every entry in rest { entry.tag() >= floor }
    invariant correct(changes, done, planned) and stay_between(changes, done, 0, floor)

    // No section that's been added so far is larger than a plain list.
    invariant add_compactly(changes, register.entries)

    spec (first, last) = (section.range.first, section.range.last)
    start = rest.partition_point(entry => entry.tag() < section.range.first)
    added = additions(rest[..start], section_size)
    proof plan_grows(changes, done, planned, added, [], rest[..start], floor, first)
    proof additions_stay_compact(added, register.entries, planned.size, planned.size + start)
    changes.append(added)
    spec planned = planned + rest[..start]
    rest = rest[start..]

    end = rest.partition_point(entry => entry.tag() <= section.range.last)
    revised = revise(section, rest[..end], section_size)
    proof plan_grows(changes, done, planned, revised, [section], rest[..end], first, last + 1)
    proof additions_stay_compact(revised, register.entries, planned.size, planned.size + end)
    changes.append(revised)
    spec planned = planned + rest[..end]
    rest = rest[end..]
  }

  beyond = additions(rest, section_size)
  spec top = if sections.last() is some(section) { section.range.last + 1 } else { 0 }
  proof plan_grows(changes, sections, planned, beyond, [], rest, top, tags.tag_count)
  proof additions_stay_compact(beyond, register.entries, planned.size, register.entries.size)
  changes + beyond
}

// Whether each added section runs from one entry to another, and is no larger than a plain list.
pub spec fn add_compactly(changes: [Change], entries: [Entry]) -> Bool {
  every change in changes {
    if change is :add(range, filter) {
      range.ends_at(entries) and filter.is_compact(range, entries)
    }
  }
}

// `entries` are outside every range that the next edition keeps.
fn additions(entries: [Entry], section_size: SectionSize) -> List<Change> {
  proved require is_in_order(entries)

  claim correct(result, [], entries) and add_compactly(result, entries)
  claim every piece in pieces_after([], result) { piece.section.range.ends_at(entries) }

  built = build_sections(entries, section_size)
  changes = built.map(section => addition(section))
  proof additions_are_pieces(changes, built)
  changes
}

// `entries` are those that the register now has in the section's range. After a mass change, such
// as a regional standstill, new sections are much smaller than a list of all that changed.
fn revise(section: Section, entries: [Entry], section_size: SectionSize) -> List<Change> {
  proved require is_in_order(entries) and section.filter is not none
  proved require every entry in entries { section.range.covers(entry.tag()) }

  claim correct(result, [section], entries) and add_compactly(result, entries)
  claim stay_between(result, [section], section.range.first, section.range.last + 1)

  if entries.is_empty() { return [:drop] }
  flips = wrong_offsets(section, entries)
  if flips.offsets.is_empty() { return [:keep] }

  flipping: List<Change> = [:flip(flips)]
  added = additions(entries, section_size)
  proof pieces_join([section], [:drop], [], added)
  replacing = [Change.drop] + added
  if byte_count(replacing) < byte_count(flipping) { replacing } else { flipping }
}

// This asks the section and not yesterday's register, so it also finds the new calves that the
// cascade happens to be wrong about.
fn wrong_offsets(section: Section, entries: [Entry]) -> PlainList {
  proved require is_in_order(entries)
  proved require every entry in entries { section.range.covers(entry.tag()) }

  claim every entry in entries {
    result.offsets.has(entry.tag() - section.range.first)
      == (section.answer(entry.tag()) != Answer.of(entry.status()))
  }

  wrong = entries.filter(entry => section.answer(entry.tag()) != Answer.of(entry.status()))
  PlainList.of(wrong.map(entry => Offset(entry.tag() - section.range.first)))
}

fn addition(section: Section) -> Change {
  proved require section.filter is not none

  :add(section.range, section.filter else panic("a new section is intact"))
}

// Whether the changes account for every section, and leave the ranges in order.
pub spec fn fit(changes: [Change], sections: [Section]) -> Bool {
  are_intact(sections)
    and used_by(changes) == sections.size
    and are_in_order(pieces_after(sections, changes))
}

pub fn follow(sections: [Section], changes: [Change]) -> List<Section> fails Malformed {
  spec pieces = pieces_after(sections, changes)

  claim succeeds == fit(changes, sections)
  claim if succeeds { are_intact(result) and are_in_order(result) }
  claim if succeeds {
    result.size == pieces.size and every i, piece in pieces { is_made_from(result[i], piece) }
  }

  var next = List<Section>(), used: Size = 0
  for at, change in changes {
    spec done = pieces_after(sections, changes[..at])

    invariant used == used_by(changes[..at]) and used <= sections.size
    invariant every i in 0..used { sections[i].filter is not none }
    invariant are_in_order(next)
    invariant next.size == done.size and every i, piece in done { is_made_from(next[i], piece) }

    proof pieces_only_grow(sections, changes, at + 1)
    prove pieces_after(sections, changes[..at + 1]) == done + pieces_of(change, sections.get(used))
    (range, filter) = match change {
      :keep => next_section(sections, edit used)
      :flip(flips) => {
        (same_range, before) = next_section(sections, edit used)
        (same_range, before.with_flips(flips))
      }
      :drop => {
        _ = next_section(sections, edit used)
        continue
      }
      :add(new_range, new_filter) => (new_range, new_filter)
    }

    if next.last() is some(last) and last.range.last >= range.first { fail Malformed {} }
    next.push(Section { range, filter })
  }

  if used != sections.size { fail Malformed {} }
  next
}

fn next_section(sections: [Section], edit used: Size) -> (Range, Filter) fails Malformed {
  section = sections.get(used) else fail Malformed {}
  used += 1
  (section.range, section.filter else fail Malformed {})
}

fn byte_count(changes: [Change]) -> Size {
  var bytes = List<u8>()
  write(changes, edit bytes)
  bytes.size
}

pub spec fn bytes_of(changes: [Change]) -> List<u8> {
  claim result.size >= changes.size by { each_change_takes_a_byte(changes) }

  number_bytes(changes.size) + changes.flat_map(change_bytes)
}

spec fn change_bytes(change: Change) -> List<u8> {
  claim result.size >= 1

  match change {
    :keep => number_bytes(0)
    :flip(flips) => number_bytes(1) + list_bytes(flips.offsets)
    :drop => number_bytes(2)
    :add(range, filter) => {
      number_bytes(3) + range.bytes(0) + number_bytes(filter.bytes().size) + filter.bytes()
    }
  }
}

proof fn each_change_takes_a_byte(changes: [Change]) {
  claim changes.flat_map(change_bytes).size >= changes.size

  if changes.size > 0 { each_change_takes_a_byte(changes[..changes.size - 1]) }
}

pub fn write(changes: [Change], edit out: List<u8>) {
  claim out == old out + bytes_of(changes)

  wire.put_number(edit out, changes.size)
  for i, change in changes {
    invariant out == old out + number_bytes(changes.size) + changes[..i].flat_map(change_bytes)

    change.write(edit out)
  }
}

fn Change.write(self, edit out: List<u8>) {
  claim out == old out + change_bytes(self)

  match self {
    :keep => wire.put_number(edit out, 0)
    :flip(flips) => {
      wire.put_number(edit out, 1)
      flips.write(edit out)
    }
    :drop => wire.put_number(edit out, 2)
    :add(range, filter) => {
      wire.put_number(edit out, 3)
      range.write(edit out, floor: 0)
      bytes = filter.encode()
      wire.put_number(edit out, bytes.size)
      out.extend(bytes)
    }
  }
}

pub fn read(edit input: wire.Reader) -> List<Change> fails Malformed {
  claim every changes: List<Change> {
    if (old input).rest().starts_with(bytes_of(changes)) {
      succeeds and result == changes and (old input).rest() == bytes_of(changes) + input.rest()
    }
  }

  count = input.count()
  var found = List<Change>()
  for i in 0..count {
    invariant every changes: List<Change> {
      if (old input).rest().starts_with(bytes_of(changes)) {
        count == changes.size
          and found == changes[..i]
          and (old input).rest()
            == number_bytes(count) + changes[..i].flat_map(change_bytes) + input.rest()
      }
    }

    found.push(Change.read(edit input))
  }

  found
}

fn Change.read(edit input: wire.Reader) -> Change fails Malformed {
  claim every change: Change {
    if (old input).rest().starts_with(change_bytes(change)) {
      succeeds and result == change and (old input).rest() == change_bytes(change) + input.rest()
    }
  }

  match input.number(0, 3) {
    0 => :keep
    1 => :flip(PlainList.read(edit input))
    2 => :drop
    else => {
      range = Range.read(edit input, floor: 0)
      size = input.count()
      :add(range, Filter.decode(input.bytes(size)))
    }
  }
}
