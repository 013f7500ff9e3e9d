// The bytes of an edition's file, as FORMAT.md gives them, and why they can be found again.
part of edition_file

// A section's filter or a herd's record, with the range that the header lists it under.
spec data Block { range: Range, bytes: List<u8> }

spec fn section_block(section: Section) -> Block {
  Block {
    range: section.range,
    bytes: if section.filter is some(filter) { filter.bytes() } else { [] },
  }
}

spec fn hold_block(hold: Hold) -> Block { Block { range: hold.herd.range, bytes: hold.bytes() } }

spec fn section_blocks(sections: [Section]) -> List<Block> { sections.map(section_block) }
spec fn hold_blocks(holds: [Hold]) -> List<Block> { holds.map(hold_block) }

spec fn contents(blocks: [Block]) -> List<u8> { blocks.flat_map(block => block.bytes) }

spec fn filter_bytes(edition: Edition) -> List<u8> { contents(section_blocks(edition.sections)) }

// All that follows the header.
spec fn body_bytes(edition: Edition) -> List<u8> {
  filter_bytes(edition) + contents(hold_blocks(edition.holds))
}

spec fn floor_after(blocks: [Block]) -> Int {
  if blocks.last() is some(last) { last.range.last + 1 } else { 0 }
}

spec fn listing_bytes(block: Block, floor: Int) -> List<u8> {
  block.range.bytes(floor)
    + number_bytes(block.bytes.size)
    + u32_bytes(crc.crc32_of(0, block.bytes))
}

spec fn all_listing_bytes(blocks: [Block]) -> List<u8> {
  claim result.size >= blocks.size

  last = blocks.last() else return []
  earlier = blocks[..blocks.size - 1]
  all_listing_bytes(earlier) + listing_bytes(last, floor_after(earlier))
}

spec fn table_bytes(blocks: [Block]) -> List<u8> {
  number_bytes(blocks.size) + all_listing_bytes(blocks)
}

spec fn directory_bytes(edition: Edition) -> List<u8> {
  u32_bytes(edition.number)
    + table_bytes(section_blocks(edition.sections))
    + if edition.holds.is_empty() { [] } else { table_bytes(hold_blocks(edition.holds)) }
}

spec fn magic_bytes(edition: Edition) -> [u8] {
  if edition.holds.is_empty() { magic.bytes } else { herds_magic.bytes }
}

// The header, without its last seal.
spec fn header_bytes(edition: Edition) -> List<u8> {
  size = u32.of(directory_at + directory_bytes(edition).size) else 0
  sealed(magic_bytes(edition) + u32_bytes(size)) + directory_bytes(edition)
}

spec fn is_listing_next(rest: [u8], block: Block, floor: Int, start: Int) -> Bool {
  rest.starts_with(listing_bytes(block, floor))
    and block.range.first >= floor
    and start + block.bytes.size <= max_file_size
}

spec fn is_table_next(rest: [u8], blocks: [Block], start: Int) -> Bool {
  rest.starts_with(table_bytes(blocks))
    and every i in 1..blocks.size { blocks[i - 1].range.last < blocks[i].range.first }
    and start + contents(blocks).size <= max_file_size
}

spec fn Listing.describes(self, block: Block) -> Bool {
  @range == block.range
    and @end == @start + block.bytes.size
    and @checksum == crc.crc32_of(0, block.bytes)
}

// Whether the listing says where block `i` is, in a file where these blocks begin at `start`.
spec fn Listing.is_for(self, blocks: [Block], i: Int, start: Int) -> Bool {
  0 <= i < blocks.size and @describes(blocks[i]) and @start == start + contents(blocks[..i]).size
}

spec fn are_for(listings: [Listing], blocks: [Block], start: Int) -> Bool {
  listings.size == blocks.size and every i, listing in listings { listing.is_for(blocks, i, start) }
}

// Whether this is the header of the edition's file, and that file isn't too large to exist.
spec fn is_header_of(header: [u8], edition: Edition) -> Bool {
  header.size >= directory_at
    and header.starts_with(herds_magic.bytes) == not edition.holds.is_empty()
    and header[directory_at..] == directory_bytes(edition)
    and header.size + seal_size + body_bytes(edition).size <= max_file_size
}

proof fn listings_only_grow(blocks: [Block], count: Int) {
  require 0 <= count <= blocks.size

  claim all_listing_bytes(blocks).starts_with(all_listing_bytes(blocks[..count]))
}

proof fn block_is_in_place(blocks: [Block], i: Int) {
  require 0 <= i < blocks.size

  claim contents(blocks[..i + 1]) == contents(blocks[..i]) + blocks[i].bytes
  claim contents(blocks).starts_with(contents(blocks[..i + 1]))
}

// Each block is found where its listing says, and passes its checksum.
proof fn block_is_found(bytes: [u8], start: Int, blocks: [Block], listing: Listing, i: Int) {
  require 0 <= start <= bytes.size, bytes[start..].starts_with(contents(blocks))
  require listing.is_for(blocks, i, start)

  claim read_block(bytes, listing) is some(stored) and stored == blocks[i].bytes

  // The block starts where those before it end, which is where its listing points.
  block_is_in_place(blocks, i)
}

spec fn body_at(edition: Edition) -> Int { header_bytes(edition).size + seal_size }
spec fn records_at(edition: Edition) -> Int { body_at(edition) + filter_bytes(edition).size }

// In an edition's file, each section is read back from its listing.
proof fn sections_read_back(bytes: [u8], listings: [Listing]) {
  claim every edition: Edition {
    every i, listing in listings {
      if is_file_of(bytes, edition)
          and listing.is_for(section_blocks(edition.sections), i, body_at(edition)) {
        read_filter(bytes, listing) == edition.sections[i].filter
      }
    }
  } by {
    // The filters come straight after the header.
    block_is_found(bytes, body_at(edition), section_blocks(edition.sections), listing, i)
  }
}

// In an edition's file, each hold is read back from its listing.
proof fn holds_read_back(bytes: [u8], listings: [Listing]) {
  claim every edition: Edition {
    every i, listing in listings {
      if is_file_of(bytes, edition)
          and listing.is_for(hold_blocks(edition.holds), i, records_at(edition)) {
        read_hold(bytes, listing, edition.holds[i].herd) == edition.holds[i]
      }
    }
  } by {
    // The records come after the filters.
    block_is_found(bytes, records_at(edition), hold_blocks(edition.holds), listing, i)
  }
}
