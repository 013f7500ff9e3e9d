// The bytes of an edition's file, as FORMAT.md gives them, and why they can be found again.
part of edition_file

spec fn filter_bytes(section: Section) -> List<u8> {
  if section.filter is some(filter) { filter.bytes() } else { [] }
}

spec fn all_filter_bytes(sections: [Section]) -> List<u8> { sections.flat_map(filter_bytes) }

spec fn floor_after(sections: [Section]) -> Int {
  if sections.last() is some(last) { last.range.last + 1 } else { 0 }
}

spec fn listing_bytes(section: Section, floor: Int) -> List<u8> {
  section.range.bytes(floor)
    + number_bytes(filter_bytes(section).size)
    + u32_bytes(crc.crc32_of(0, filter_bytes(section)))
}

spec fn all_listing_bytes(sections: [Section]) -> List<u8> {
  claim result.size >= sections.size

  last = sections.last() else return []
  earlier = sections[..sections.size - 1]
  all_listing_bytes(earlier) + listing_bytes(last, floor_after(earlier))
}

spec fn directory_bytes(edition: Edition) -> List<u8> {
  u32_bytes(edition.number)
    + number_bytes(edition.sections.size)
    + all_listing_bytes(edition.sections)
}

// The header, without its last seal.
spec fn header_bytes(edition: Edition) -> List<u8> {
  size = u32.of(directory_at + directory_bytes(edition).size) else 0
  sealed(magic.bytes + u32_bytes(size)) + directory_bytes(edition)
}

spec fn is_listing_next(rest: [u8], section: Section, floor: Int, start: Int) -> Bool {
  rest.starts_with(listing_bytes(section, floor))
    and section.range.first >= floor
    and start + filter_bytes(section).size <= max_file_size
}

spec fn Listing.describes(self, section: Section) -> Bool {
  @range == section.range
    and @end == @start + filter_bytes(section).size
    and @checksum == crc.crc32_of(0, filter_bytes(section))
}

// Whether the listing says where section `i` is, in a file whose filters begin at `start`.
spec fn Listing.is_for(self, sections: [Section], i: Int, start: Int) -> Bool {
  0 <= i < sections.size
    and @describes(sections[i])
    and @start == start + all_filter_bytes(sections[..i]).size
}

// Whether this is the header of the edition's file, and that file isn't too large to exist.
spec fn is_header_of(header: [u8], edition: Edition) -> Bool {
  header.size >= directory_at
    and header[directory_at..] == directory_bytes(edition)
    and header.size + seal_size + all_filter_bytes(edition.sections).size <= max_file_size
}

proof fn listings_only_grow(sections: [Section], count: Int) {
  require 0 <= count <= sections.size

  claim all_listing_bytes(sections).starts_with(all_listing_bytes(sections[..count]))
}

proof fn filter_is_in_place(sections: [Section], i: Int) {
  require 0 <= i < sections.size

  claim all_filter_bytes(sections[..i + 1])
    == all_filter_bytes(sections[..i]) + filter_bytes(sections[i])
  claim all_filter_bytes(sections).starts_with(all_filter_bytes(sections[..i + 1]))
}

// Each filter is found where its listing says, and passes its checksum.
proof fn filter_reads_back(bytes: [u8], edition: Edition, listing: Listing, i: Int) {
  require is_file_of(bytes, edition)
  require listing.is_for(edition.sections, i, header_bytes(edition).size + seal_size)

  claim read_filter(bytes, listing) == edition.sections[i].filter

  filter_is_in_place(edition.sections, i)
}

proof fn filters_read_back(bytes: [u8], listings: [Listing]) {
  claim every edition: Edition {
    every i, listing in listings {
      if is_file_of(bytes, edition)
          and listing.is_for(edition.sections, i, header_bytes(edition).size + seal_size) {
        read_filter(bytes, listing) == edition.sections[i].filter
      }
    }
  } by {
    // Without this the proof takes a long search.
    filter_reads_back(bytes, edition, listing, i)
  }
}
