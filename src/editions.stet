// An edition is everything that a reader knows: sections, in the order of their ranges.
import ./register { Entry, Register, is_in_order }
import ./sections { Answer, Section, compact_in_whole }
import ./tags { Tag }

// Smaller sections lose fewer tags to one damaged byte, and larger ones waste less on headers.
pub const tags_per_section = 65_536

pub type SectionSize = Int where 1 <= it <= tags_per_section

pub spec fn are_in_order(sections: [Section]) -> Bool {
  every i in 0..sections.size {
    every j in i + 1..sections.size { sections[i].range.last < sections[j].range.first }
  }
}

pub spec fn are_intact(sections: [Section]) -> Bool {
  every section in sections { section.filter is not none }
}

// Whether no range spans two countries.
pub spec fn stop_at_borders(sections: [Section]) -> Bool {
  every section in sections { section.range.is_in_one_country() }
}

pub type Edition { pub readonly number: u32, pub readonly sections: List<Section> }
  claim are_in_order(@sections)

pub fn Edition.new(number: u32, take sections: List<Section>) -> Edition {
  proved require are_in_order(sections)

  Edition { number, sections }
}

pub fn Edition.is_intact(self) -> Bool {
  // Other claims rest on this, so it's tied to what a reader would see.
  claim result == every section in @sections { section.answer(section.range.first) != :damaged }

  @sections.all(section => section.filter is not none)
}

pub fn Edition.answer(self, tag: Tag) -> Answer {
  // A tag is unknown if it's outside every range, and otherwise its own section answers.
  claim (result == :unknown)
    == every section in @sections { tag < section.range.first or tag > section.range.last }
  claim every section in @sections {
    if section.range.covers(tag) { result == section.answer(tag) }
  }

  // Only a section that's intact can clear an animal.
  claim if result == :clear {
    any section in @sections { section.range.covers(tag) and section.filter is not none }
  }

  // The recursion is one call for each layer, and a file has at most 64.
  claim never panics except ["deep recursion"]

  at = @sections.partition_point(section => section.range.last < tag)
  if at < @sections.size { @sections[at].answer(tag) } else { :unknown }
}

pub fn Edition.build(
  register: Register,
  number: u32,
  section_size: SectionSize = tags_per_section,
) -> Edition {
  // Every registered tag gets exactly the right answer.
  claim every entry in register.entries { result.answer(entry.tag()) == Answer.of(entry.status()) }

  // Each range runs from one registered tag to another of the same country.
  claim stop_at_borders(result.sections)
  claim every section in result.sections { section.range.ends_at(register.entries) }

  // No section is larger than a plain list would make it.
  claim every section in result.sections {
    section.filter is some(filter) and filter.is_compact(section.range, register.entries)
  }

  // An animal from a country that has no tag in the register is unknown.
  claim every tag: Tag {
    if result.answer(tag) != :unknown {
      any entry in register.entries { tags.country(entry.tag()) == tags.country(tag) }
    }
  }

  // Every register gets an edition. The recursion is one call for each layer.
  claim never panics except ["deep recursion"]
  claim terminates

  Edition { number, sections: build_sections(register.entries, section_size) }
}

pub fn build_sections(entries: [Entry], section_size: SectionSize) -> List<Section> {
  proved require is_in_order(entries)

  claim are_in_order(result)
  claim every entry in entries { is_answered(entry, result) }
  claim every section in result { is_from(section, entries) }

  var built = List<Section>(), start = 0
  while start < entries.size {
    invariant if start < entries.size {
      every section in built { section.range.last < entries[start].tag() }
    }

    end = start + next_section_size(entries[start..], section_size)
    section = Section.of(entries[start..end])
    proof if section.filter is some(filter) {
      compact_in_whole(filter, section.range, entries, start, end)
    }

    built.push(section)
    start = end
  }

  built
}

pub spec fn is_answered(entry: Entry, sections: [Section]) -> Bool {
  any section in sections { section.answer(entry.tag()) == Answer.of(entry.status()) }
}

// Whether the section is compact, and runs from one of the entries to another in its country.
spec fn is_from(section: Section, entries: [Entry]) -> Bool {
  section.filter is some(filter)
    and filter.is_compact(section.range, entries)
    and section.range.is_in_one_country()
    and section.range.ends_at(entries)
}

// A section stops at a border, so that its range can't take in a country that lies between.
fn next_section_size(entries: [Entry], most: SectionSize) -> Size {
  require not entries.is_empty()

  claim 1 <= result <= entries.size
  claim tags.country(entries[result - 1].tag()) == tags.country(entries[0].tag())

  country = tags.country(entries[0].tag())
  entries.first_items(most).partition_point(entry => tags.country(entry.tag()) == country)
}
