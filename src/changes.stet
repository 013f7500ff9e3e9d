// The changes that bring an edition up to date with the register.
import ./editions { Edition, SectionSize, are_in_order, build_sections, tags_per_section }
import ./lists { Offset, PlainList }
import ./register { Entry, Register, is_in_order }
import ./sections { Answer, Filter, Range, Section }
import ./wire { Malformed }

// Changes go through the old edition's sections in order. Each but `add` uses up one of them.
pub type Change = keep | flip(PlainList) | drop | add(Range, Filter)

pub fn plan(
  edition: Edition,
  register: Register,
  section_size: SectionSize = tags_per_section,
) -> List<Change> {
  require edition.is_intact()

  var changes = List<Change>(), rest = register.entries[..]
  for section in edition.sections {
    start = rest.partition_point(entry => entry.tag() < section.range.first)
    changes.append(build_sections(rest[..start], section_size).map(new => addition(new)))
    rest = rest[start..]

    end = rest.partition_point(entry => entry.tag() <= section.range.last)
    changes.append(revise(section, rest[..end]))
    rest = rest[end..]
  }

  changes + build_sections(rest, section_size).map(new => addition(new))
}

// `entries` are those that the register now has in the section's range. After a mass change, such
// as a regional standstill, a new section is much smaller than a list of all that changed.
fn revise(section: Section, entries: [Entry]) -> List<Change> {
  proved require is_in_order(entries)

  if entries.is_empty() { return [:drop] }
  flips = wrong_offsets(section, entries)
  if flips.offsets.is_empty() { return [:keep] }

  flipping: List<Change> = [:flip(flips)]
  replacing: List<Change> = [:drop, addition(Section.of(entries))]
  if byte_count(replacing) < byte_count(flipping) { replacing } else { flipping }
}

// This asks the section and not yesterday's register, so it also finds the new calves that the
// cascade happens to be wrong about.
fn wrong_offsets(section: Section, entries: [Entry]) -> PlainList {
  wrong = entries.filter(entry => section.answer(entry.tag()) != Answer.of(entry.status()))
  PlainList.of(wrong.map(entry => Offset(entry.tag() - section.range.first)))
}

fn addition(section: Section) -> Change {
  :add(section.range, section.filter else panic("a new section is intact"))
}

// Fails unless the changes account for every section, and leave the ranges in order.
pub fn follow(edition: Edition, changes: [Change], number: u32) -> Edition fails Malformed {
  claim if succeeds { result.is_intact() and result.number == number }

  var sections = List<Section>(), used: Size = 0
  for change in changes {
    (range, filter) = match change {
      :keep => next_section(edition, edit used)
      :flip(flips) => {
        (same_range, before) = next_section(edition, edit used)
        (same_range, before.with_flips(flips))
      }
      :drop => {
        _ = next_section(edition, edit used)
        continue
      }
      :add(new_range, new_filter) => (new_range, new_filter)
    }

    if sections.last() is some(last) and last.range.last >= range.first { fail Malformed {} }
    sections.push(Section { range, filter })
  }

  if used != edition.sections.size { fail Malformed {} }
  Edition(number, sections)
}

fn next_section(edition: Edition, edit used: Size) -> (Range, Filter) fails Malformed {
  section = edition.sections.get(used) else fail Malformed {}
  used += 1
  (section.range, section.filter else fail Malformed {})
}

fn byte_count(changes: [Change]) -> Size {
  var bytes = List<u8>()
  write(changes, edit bytes)
  bytes.size
}

pub fn write(changes: [Change], edit out: List<u8>) {
  wire.put_number(edit out, changes.size)
  for change in changes {
    match change {
      :keep => wire.put_number(edit out, 0)
      :flip(flips) => {
        wire.put_number(edit out, 1)
        flips.write(edit out)
      }
      :drop => wire.put_number(edit out, 2)
      :add(range, filter) => {
        wire.put_number(edit out, 3)
        range.write(edit out, floor: 0)
        bytes = filter.encode()
        wire.put_number(edit out, bytes.size)
        out.extend(bytes)
      }
    }
  }
}

pub fn read(edit input: wire.Reader) -> List<Change> fails Malformed {
  var changes = List<Change>()
  for _ in 0..input.count() {
    changes.push(match input.number(0, 3) {
      0 => :keep
      1 => :flip(PlainList.read(edit input))
      2 => :drop
      else => {
        range = Range.read(edit input, floor: 0)
        size = input.count()
        :add(range, Filter.decode(input.bytes(size)))
      }
    })
  }

  changes
}
