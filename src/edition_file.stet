// The file that readers carry: a header that lists the sections, and then each section's filter.
// FORMAT.md has the layout.
import crc
import ./editions { Edition }
import ./sections { Filter, Range, Section }
import ./tags
import ./wire { Malformed, is_sealed_at, number_bytes, seal_size, sealed, u32_bytes }

part proofs/damage, proofs/layout

const magic = "TAGF1"

// The header's size has a seal of its own, so that damage to it can't move the header's seal.
const header_size_at = 5
const first_seal_at = 9
const directory_at = 13

const max_file_size = 1 << 48

pub table Unreadable | message: Str {
  wrong_kind         | "it isn't an edition file that this version can read"
  bad_header         | "its header is damaged"
  too_long           | "it's longer than its header says"
}

// What the header says of a section. The checksum is kept here and not beside the filter, so that
// a filter from another place or another edition doesn't pass for this one.
data Listing { range: Range, start: Size, end: Size, checksum: u32 }

data Directory { number: u32, listings: List<Listing>, file_size: Size }

pub spec fn is_file_of(bytes: [u8], edition: Edition) -> Bool {
  edition.is_intact()
    and directory_at + directory_bytes(edition).size <= u32.max_value()
    and bytes == sealed(header_bytes(edition)) + all_filter_bytes(edition.sections)
}

// An edition reads back as it was written.
pub proof fn reads_back(edition: Edition) {
  require edition.is_intact()

  claim if encode(edition) returns bytes { decode(bytes) == edition }
}

pub fn encode(edition: Edition) -> List<u8> {
  proved require edition.is_intact()

  claim is_file_of(result, edition)

  var directory = List<u8>(), filters = List<u8>(), floor = 0
  directory.put_le32(edition.number)
  wire.put_number(edit directory, edition.sections.size)
  spec heading = directory
  for i, section in edition.sections {
    spec done = edition.sections[..i]

    invariant directory == heading + all_listing_bytes(done) and floor == floor_after(done)
    invariant filters == all_filter_bytes(done)

    filter = section.filter else panic("only an intact edition is written")
    bytes = filter.encode()
    section.range.write(edit directory, floor)
    wire.put_number(edit directory, bytes.size)
    directory.put_le32(crc.crc32(0, bytes))
    filters.extend(bytes)
    floor = section.range.last + 1
  }

  var out = copy magic.bytes
  out.put_le32(u32.of(directory_at + directory.size) else header_is_too_large())
  wire.seal(edit out)
  out.extend(directory)
  wire.seal(edit out)
  out + filters
}

// The format's one limit, which takes over a hundred million sections to reach.
pub fn header_is_too_large() -> never { panic("an edition's header can't be over 4 GiB") }

// Damage to a section costs only that section. So does the loss of the file's end.
pub fn decode(bytes: [u8]) -> Edition fails Unreadable {
  claim never panics
  claim every edition: Edition {
    if is_file_of(bytes, edition) { succeeds and result == edition }
  }

  // Each section that the header lists is there, and has a filter only if its checksum is right.
  claim if succeeds {
    directory = read_directory(header_of(bytes))
    result.sections.size == directory.listings.size and every i, listing in directory.listings {
      result.sections[i].range == listing.range
        and result.sections[i].filter == read_filter(bytes, listing)
    }
  }

  directory = read_directory(header_of(bytes)) catch Malformed {} { fail :bad_header }
  if bytes.size > directory.file_size { fail :too_long }
  proof filters_read_back(bytes, directory.listings)
  Edition(
    directory.number,
    directory.listings.map(listing => Section {
      range: listing.range,
      filter: read_filter(bytes, listing),
    }),
    [],
  )
}

// Returns the header, without its last seal.
fn header_of(bytes: [u8]) -> [u8] fails Unreadable {
  claim every edition: Edition {
    if is_file_of(bytes, edition) { succeeds and result == header_bytes(edition) }
  }

  if not bytes.starts_with(magic) { fail :wrong_kind }
  if not is_sealed_at(bytes, first_seal_at) { fail :bad_header }
  size = Int(bytes.load_le32(header_size_at))
  if size < directory_at or not is_sealed_at(bytes, size) { fail :bad_header }
  bytes[..size]
}

fn read_directory(header: [u8]) -> Directory fails Malformed {
  spec filters_at = header.size + seal_size

  claim if succeeds { are_in_order(result.listings) }
  claim every edition: Edition {
    if is_header_of(header, edition) {
      succeeds
        and result.number == edition.number
        and result.file_size == filters_at + all_filter_bytes(edition.sections).size
        and result.listings.size == edition.sections.size
        and every i, listing in result.listings { listing.is_for(edition.sections, i, filters_at) }
    }
  }

  var input = wire.Reader(header)
  _ = input.bytes(directory_at)
  number = input.le32()
  var listings = List<Listing>(), floor: Size = 0, start: Size = header.size + seal_size
  count = input.count()
  spec listed = input.rest()
  for at in 0..count {
    invariant listings.size == at and every listing in listings { listing.range.last < floor }
    invariant every edition: Edition {
      if is_header_of(header, edition) {
        count == edition.sections.size
          and listed == all_listing_bytes(edition.sections)
          and listed == all_listing_bytes(edition.sections[..at]) + input.rest()
          and floor == floor_after(edition.sections[..at])
          and start == filters_at + all_filter_bytes(edition.sections[..at]).size
          and every i, listing in listings { listing.is_for(edition.sections, i, filters_at) }
      }
    }

    prove every edition: Edition {
      if is_header_of(header, edition) {
        is_listing_next(input.rest(), edition.sections[at], floor, start)
      }
    } by {
      listings_only_grow(edition.sections, at + 1)
      filter_is_in_place(edition.sections, at)
    }

    listing = read_listing(edit input, floor, start)
    (floor, start) = (listing.range.last + 1, listing.end)
    listings.push(listing)
  }

  input.expect_end()
  Directory { number, listings, file_size: start }
}

// `start` is where the filter before this one ends.
fn read_listing(edit input: wire.Reader, floor: Size, start: Size) -> Listing fails Malformed {
  claim if succeeds { result.range.first >= floor and result.start == start }
  claim every section: Section {
    if is_listing_next((old input).rest(), section, floor, start) {
      succeeds
        and result.describes(section)
        and (old input).rest() == listing_bytes(section, floor) + input.rest()
    }
  }

  range = Range.read(edit input, floor)
  end = start + input.number(0, max_file_size - start)
  Listing { range, start, end, checksum: input.le32() }
}

spec fn are_in_order(listings: [Listing]) -> Bool {
  every i in 0..listings.size {
    every j in i + 1..listings.size { listings[i].range.last < listings[j].range.first }
  }
}

fn read_filter(bytes: [u8], listing: Listing) -> Filter? {
  claim if result is not none {
    listing.start <= listing.end <= bytes.size
      and crc.crc32(0, bytes[listing.start..listing.end]) == listing.checksum
  }

  stored = try bytes.slice(listing.start, listing.end)
  if crc.crc32(0, stored) != listing.checksum { return none }
  Filter.decode(stored) catch Malformed {} { none }
}
