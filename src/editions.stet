// An edition is everything that a reader knows: sections and held herds, in the order of their
// tags.
import ./herd_holds { Hold }
import ./herds { Herd, HerdList }
import ./register { Entry, Register, is_in_order }
import ./sections { Answer, Section, are_in_order, compact_in_whole }
import ./tags { Tag }

// Smaller sections lose fewer tags to one damaged byte, and larger ones waste less on headers.
pub const tags_per_section = 65_536

pub type SectionSize = Int where 1 <= it <= tags_per_section

pub spec fn are_intact(sections: [Section]) -> Bool {
  every section in sections { section.filter is not none }
}

// Whether no range spans two countries.
pub spec fn stop_at_borders(sections: [Section]) -> Bool {
  every section in sections { section.range.is_in_one_country() }
}

pub type Edition {
  pub readonly number: u32,
  pub readonly sections: List<Section>,
  pub readonly holds: List<Hold>,
}
  claim are_in_order(@sections) and are_in_order(@holds)

pub fn Edition.new(number: u32, take sections: List<Section>, take holds: List<Hold>) -> Edition {
  proved require are_in_order(sections) and are_in_order(holds)

  Edition { number, sections, holds }
}

pub fn Edition.is_intact(self) -> Bool {
  // Other claims rest on this, so it's tied to what a reader would see.
  claim result
    == (every section in @sections { section.answer(section.range.first) != :damaged }
      and every hold in @holds { hold.answer(hold.herd.range.first, :clear) != :damaged })

  @sections.all(section => section.filter is not none)
    and @holds.all(hold => hold.clear is not none)
}

pub spec fn Edition.is_in_held_herd(self, tag: Tag) -> Bool {
  any hold in @holds { hold.herd.range.covers(tag) }
}

// Whether the edition holds the herd, and each of its tags that isn't registered reads as held.
pub spec fn Edition.holds_in_full(self, herd: Herd, register: Register) -> Bool {
  any hold in @holds { hold.herd == herd } and every tag: Tag {
    if herd.range.covers(tag) and not register.has(tag) { @answer(tag) == :held }
  }
}

// Whether it holds every listed herd in full, and no other herd.
pub spec fn Edition.holds_just(self, list: HerdList, register: Register) -> Bool {
  every herd in list.herds { @holds_in_full(herd, register) }
    and every hold in @holds { list.herds.has(hold.herd) }
}

// The edition holds a herd, and no list of herds was given.
pub data ListNeeded {}

// Forgetting the list mustn't lift every hold.
pub fn Edition.insist_on_list(self, given: HerdList?) fails ListNeeded {
  if given is none and not @holds.is_empty() { fail ListNeeded {} }
}

pub fn Edition.answer(self, tag: Tag) -> Answer {
  // A tag is unknown if it's outside every range, and a held herd counts as one.
  claim (result == :unknown)
    == (not @is_in_held_herd(tag)
      and every section in @sections { tag < section.range.first or tag > section.range.last })

  // Outside the held herds, a tag's own section answers.
  claim every section in @sections {
    if section.range.covers(tag) and not @is_in_held_herd(tag) { result == section.answer(tag) }
  }

  // A tag reads as damaged exactly when its section is, or its herd's hold.
  claim (result == :damaged)
    == (any section in @sections { section.range.covers(tag) and section.filter is none }
      or any hold in @holds { hold.herd.range.covers(tag) and hold.clear is none })

  // Only a section that's intact can clear an animal, so a hold never does.
  claim if result == :clear {
    any section in @sections {
      section.range.covers(tag) and section.filter is not none and section.answer(tag) == :clear
    }
  }

  // The recursion is one call for each layer, and a file has at most 64.
  claim never panics except ["deep recursion"]

  by_section = answer_by(@sections, tag)
  if herd_holds.find(@holds, tag) is some(hold) { hold.answer(tag, by_section) } else { by_section }
}

// The answer that the tag gets if no herd is held.
pub fn answer_by(sections: [Section], tag: Tag) -> Answer {
  proved require are_in_order(sections)

  claim (result == :unknown) == every section in sections { not section.range.covers(tag) }
  claim every section in sections {
    if section.range.covers(tag) { result == section.answer(tag) }
  }

  at = sections.partition_point(section => section.range.last < tag)
  if at < sections.size { sections[at].answer(tag) } else { :unknown }
}

pub fn Edition.build(
  register: Register,
  number: u32,
  section_size: SectionSize = tags_per_section,
  list: HerdList = HerdList.empty(),
) -> Edition {
  // Every registered tag gets exactly the right answer, whichever herds are held.
  claim every entry in register.entries { result.answer(entry.tag()) == Answer.of(entry.status()) }

  // Just the listed herds are held, and every other tag of theirs reads as held.
  claim result.holds_just(list, register) and result.is_intact()

  // The sections don't depend on which herds are held.
  claim result.sections == build_sections(register.entries, section_size)

  // Each range runs from one registered tag to another of the same country.
  claim stop_at_borders(result.sections)
  claim every section in result.sections { section.range.ends_at(register.entries) }

  // No section is larger than a plain list would make it.
  claim every section in result.sections {
    section.filter is some(filter) and filter.is_compact(section.range, register.entries)
  }

  // An animal from a country that has no tag in the register is unknown, unless its herd is held.
  claim every tag: Tag {
    if result.answer(tag) != :unknown and not result.is_in_held_herd(tag) {
      any entry in register.entries { tags.country(entry.tag()) == tags.country(tag) }
    }
  }

  // Every register gets an edition. The recursion is one call for each layer.
  claim never panics except ["deep recursion"]
  claim terminates

  Edition {
    number,
    sections: build_sections(register.entries, section_size),
    holds: list.herds.map(herd => Hold.of(herd, register)),
  }
}

pub fn build_sections(entries: [Entry], section_size: SectionSize) -> List<Section> {
  proved require is_in_order(entries)

  claim are_in_order(result)
  claim every entry in entries { is_answered(entry, result) }
  claim every section in result { is_from(section, entries) }

  var built = List<Section>(), start = 0
  while start < entries.size {
    invariant if start < entries.size {
      every section in built { section.range.last < entries[start].tag() }
    }

    end = start + next_section_size(entries[start..], section_size)
    section = Section.of(entries[start..end])
    proof if section.filter is some(filter) {
      compact_in_whole(filter, section.range, entries, start, end)
    }

    built.push(section)
    start = end
  }

  built
}

// Holds that agree with the register leave its tags their answers, and hold all the others.
pub proof fn holds_fit(edition: Edition, list: HerdList, register: Register) {
  require edition.is_intact(), herd_holds.are_for(edition.holds, list, register)
  require every entry in register.entries { is_answered(entry, edition.sections) }

  claim every entry in register.entries { edition.answer(entry.tag()) == Answer.of(entry.status()) }
  claim edition.holds_just(list, register)
}

pub spec fn is_answered(entry: Entry, sections: [Section]) -> Bool {
  any section in sections { section.answer(entry.tag()) == Answer.of(entry.status()) }
}

// Whether the section is compact, and runs from one of the entries to another in its country.
spec fn is_from(section: Section, entries: [Entry]) -> Bool {
  section.filter is some(filter)
    and filter.is_compact(section.range, entries)
    and section.range.is_in_one_country()
    and section.range.ends_at(entries)
}

// A section stops at a border, so that its range can't take in a country that lies between.
fn next_section_size(entries: [Entry], most: SectionSize) -> Size {
  require not entries.is_empty()

  claim 1 <= result <= entries.size
  claim tags.country(entries[result - 1].tag()) == tags.country(entries[0].tag())

  country = tags.country(entries[0].tag())
  entries.first_items(most).partition_point(entry => tags.country(entry.tag()) == country)
}
