// Mends an edition's damaged sections and herds from a spare copy of its file.
part of edition_file

// Decodes a file, and takes each damaged section or herd from the spare, if that has its twin. A
// spare may have missed an update, so all that it can give is what the file's own header lists.
pub fn decode_with_spare(bytes: [u8], spare: [u8]) -> Edition fails Unreadable {
  claim never panics
  claim succeeds == (decode(bytes) succeeds and directory_of(spare) succeeds)
  claim if succeeds { is_mended(result, bytes, spare) }

  offered = directory_of(spare)
  (edition, listed) = (decode(bytes), directory_of(bytes))
  found = List.filled_by(edition.sections.size, i => {
    mend_section(edition.sections[i], listed.sections[i], spare, offered.sections)
  })

  holds = List.filled_by(edition.holds.size, i => {
    mend_hold(edition.holds[i], listed.herds[i], spare, offered.herds)
  })

  Edition(edition.number, found, holds)
}

fn mend_section(section: Section, listing: Listing, spare: [u8], offered: [Listing]) -> Section {
  proved require are_in_order(offered)

  claim is_section_mended(result, section, listing, spare, offered)

  if section.filter is not none { return section }
  twin = listing.twin_in(offered) else return section
  Section { range: section.range, filter: read_filter(spare, twin) }
}

fn mend_hold(hold: Hold, listing: Listing, spare: [u8], offered: [Listing]) -> Hold {
  proved require are_in_order(offered) and hold.herd.range == listing.range

  claim is_hold_mended(result, hold, listing, spare, offered)

  if hold.clear is not none { return hold }
  twin = listing.twin_in(offered) else return hold
  read_hold(spare, twin, hold.herd)
}

// A twin has the same range, size and checksum, though it may be elsewhere in its file.
fn Listing.twin_in(self, others: [Listing]) -> Listing? {
  proved require are_in_order(others)

  claim if result is some(twin) { others.has(twin) and @is_twin_of(twin) }
  claim every other in others {
    if @is_twin_of(other) { result == other }
  }

  other = try others.get(others.partition_point(one => one.range.last < @range.first))
  is_twin = other.range == @range
    and other.end - other.start == @end - @start
    and other.checksum == @checksum

  if is_twin { other } else { none }
}
