// The file that readers carry: a header that lists the sections and the held herds, and then each
// section's filter and each herd's record. FORMAT.md has the layout.
import crc
import ./editions { Edition }
import ./herd_holds { Hold }
import ./herds { Herd }
import ./sections { Filter, Range, Ranged, Section, are_in_order }
import ./tags
import ./wire { Malformed, is_sealed_at, number_bytes, seal_size, sealed, u32_bytes }

part mending, proofs/damage, proofs/layout, proofs/spare

const magic = "TAGF1"

// A file that holds a herd starts differently, so that a reader which knows nothing of herds
// refuses it.
const herds_magic = "TAGF2"

// The header's size has a seal of its own, so that damage to it can't move the header's seal.
const header_size_at = 5
const first_seal_at = 9
const directory_at = 13

const max_file_size = 1 << 48

pub table Unreadable | message: Str {
  wrong_kind         | "it isn't an edition file that this version can read"
  bad_header         | "its header is damaged"
  too_long           | "it's longer than its header says"
}

// What the header says of a section or a herd. The checksum is kept here and not beside the bytes,
// so that bytes from another place or another edition don't pass for these.
data Listing { range: Range, start: Size, end: Size, checksum: u32 }

Listing is Ranged {
  spec fn covered(self) -> Range { @range }
}

data Directory { number: u32, sections: List<Listing>, herds: List<Listing>, file_size: Size }

pub spec fn is_file_of(bytes: [u8], edition: Edition) -> Bool {
  edition.is_intact()
    and directory_at + directory_bytes(edition).size <= u32.max_value()
    and bytes == sealed(header_bytes(edition)) + body_bytes(edition)
}

// An edition reads back as it was written.
pub proof fn reads_back(edition: Edition) {
  require edition.is_intact()

  claim if encode(edition) returns bytes { decode(bytes) == edition }
}

pub fn encode(edition: Edition) -> List<u8> {
  proved require edition.is_intact()

  claim is_file_of(result, edition)

  // It starts as earlier releases expect exactly when no herd is held.
  claim result.starts_with("TAGF1") == edition.holds.is_empty()

  var directory = List<u8>(), body = List<u8>()
  directory.put_le32(edition.number)
  write_table(edition.sections, edit directory, edit body)
  if not edition.holds.is_empty() { write_table(edition.holds, edit directory, edit body) }

  var out = copy (if edition.holds.is_empty() { magic } else { herds_magic }).bytes
  out.put_le32(u32.of(directory_at + directory.size) else header_is_too_large())
  wire.seal(edit out)
  out.extend(directory)
  wire.seal(edit out)
  out + body
}

// A section or a held herd. The header lists it under its range, and the body has its bytes.
trait Stored {
  spec is_writable(self) -> Bool
  spec block(self) -> Block

  encode_block(self) -> (Range, List<u8>)
    proved require @is_writable()
    claim result.0 == @block().range and result.1 == @block().bytes
}

Section is Stored {
  spec fn is_writable(self) -> Bool { @filter is not none }
  spec fn block(self) -> Block { section_block(self) }

  fn encode_block(self) -> (Range, List<u8>) {
    filter = @filter else panic("only an intact edition is written")
    (@range, filter.encode())
  }
}

Hold is Stored {
  spec fn is_writable(self) -> Bool { @clear is not none }
  spec fn block(self) -> Block { hold_block(self) }

  fn encode_block(self) -> (Range, List<u8>) { (@herd.range, @encode()) }
}

fn write_table<T: Stored>(items: [T], edit directory: List<u8>, edit body: List<u8>) {
  spec blocks = items.map(item => item.block())

  proved require every item in items { item.is_writable() }
  proved require every i in 1..blocks.size { blocks[i - 1].range.last < blocks[i].range.first }

  claim directory == old directory + table_bytes(blocks) and body == old body + contents(blocks)

  wire.put_number(edit directory, items.size)
  var floor = 0
  for i, item in items {
    invariant directory
      == old directory + number_bytes(blocks.size) + all_listing_bytes(blocks[..i])
    invariant body == old body + contents(blocks[..i]) and floor == floor_after(blocks[..i])

    (range, bytes) = item.encode_block()
    write_block(range, bytes, floor, edit directory, edit body)
    floor = range.last + 1
  }
}

fn write_block(
  range: Range,
  bytes: [u8],
  floor: Size,
  edit directory: List<u8>,
  edit body: List<u8>,
) {
  proved require floor <= range.first

  claim directory == old directory + listing_bytes(Block { range, bytes }, floor)
  claim body == old body + bytes

  range.write(edit directory, floor)
  wire.put_number(edit directory, bytes.size)
  directory.put_le32(crc.crc32(0, bytes))
  body.extend(bytes)
}

// It takes over a hundred million sections and herds to reach this limit of the format's.
pub fn header_is_too_large() -> never { panic("an edition's header can't be over 4 GiB") }

// Damage to a section or a herd costs only that one. So does the loss of the file's end.
pub fn decode(bytes: [u8]) -> Edition fails Unreadable {
  claim never panics
  claim every edition: Edition {
    if is_file_of(bytes, edition) { succeeds and result == edition }
  }

  // Each section that the header lists is there, and has a filter only if its checksum is right.
  claim if succeeds {
    directory = read_directory(header_of(bytes))
    result.sections.size == directory.sections.size and every i, listing in directory.sections {
      result.sections[i].range == listing.range
        and result.sections[i].filter == read_filter(bytes, listing)
    }
  }

  // So is each herd, however its record has fared.
  claim if succeeds {
    directory = read_directory(header_of(bytes))
    result.holds.size == directory.herds.size
      and every i, listing in directory.herds { is_read_from(result.holds[i], bytes, listing) }
  }

  directory = directory_of(bytes)
  proof sections_read_back(bytes, directory.sections)
  proof holds_read_back(bytes, directory.herds)
  found = directory.sections.map(listing => Section {
    range: listing.range,
    filter: read_filter(bytes, listing),
  })

  Edition(directory.number, found, read_holds(bytes, directory.herds))
}

fn directory_of(bytes: [u8]) -> Directory fails Unreadable {
  directory = read_directory(header_of(bytes)) catch Malformed {} { fail :bad_header }
  if bytes.size > directory.file_size { fail :too_long }
  directory
}

// Returns the header, without its last seal.
fn header_of(bytes: [u8]) -> [u8] fails Unreadable {
  claim every edition: Edition {
    if is_file_of(bytes, edition) { succeeds and result == header_bytes(edition) }
  }

  size = header_size(bytes)
  if size < directory_at or not is_sealed_at(bytes, size) { fail :bad_header }
  bytes[..size]
}

pub fn has_magic(bytes: [u8]) -> Bool { bytes.starts_with(magic) or bytes.starts_with(herds_magic) }

fn header_size(bytes: [u8]) -> Int fails Unreadable {
  if not has_magic(bytes) { fail :wrong_kind }
  if not is_sealed_at(bytes, first_seal_at) { fail :bad_header }
  Int(bytes.load_le32(header_size_at))
}

fn read_directory(header: [u8]) -> Directory fails Malformed {
  spec start = header.size + seal_size

  claim if succeeds { are_in_order(result.sections) and are_in_order(result.herds) }
  claim every edition: Edition {
    if is_header_of(header, edition) {
      succeeds
        and result.number == edition.number
        and result.file_size == start + body_bytes(edition).size
        and are_for(result.sections, section_blocks(edition.sections), start)
        and are_for(result.herds, hold_blocks(edition.holds), start + filter_bytes(edition).size)
    }
  }

  var input = wire.Reader(header), end: Size = header.size + seal_size
  _ = input.bytes(directory_at)
  number = input.le32()
  of_sections = read_table(edit input, edit end)
  has_herds = header.starts_with(herds_magic)
  of_herds: List<Listing> = if has_herds { read_table(edit input, edit end) } else { [] }
  if has_herds and of_herds.is_empty() { fail Malformed {} }
  input.expect_end()
  Directory { number, sections: of_sections, herds: of_herds, file_size: end }
}

// Reads the sections' listings, or the herds'. `end` is where the bytes that are listed so far end.
fn read_table(edit input: wire.Reader, edit end: Size) -> List<Listing> fails Malformed {
  spec rest = (old input).rest()
  spec start = old end

  claim if succeeds { are_in_order(result) }
  claim every blocks: List<Block> {
    if is_table_next(rest, blocks, start) {
      succeeds
        and are_for(result, blocks, start)
        and end == start + contents(blocks).size
        and rest == table_bytes(blocks) + input.rest()
    }
  }

  var listings = List<Listing>(), floor: Size = 0
  count = input.count()
  for at in 0..count {
    invariant listings.size == at and every listing in listings { listing.range.last < floor }
    invariant every blocks: List<Block> {
      if is_table_next(rest, blocks, start) {
        count == blocks.size
          and rest == number_bytes(count) + all_listing_bytes(blocks[..at]) + input.rest()
          and floor == floor_after(blocks[..at])
          and end == start + contents(blocks[..at]).size
          and every i, listing in listings { listing.is_for(blocks, i, start) }
      }
    }

    prove every blocks: List<Block> {
      if is_table_next(rest, blocks, start) {
        is_listing_next(input.rest(), blocks[at], floor, end)
      }
    } by {
      listings_only_grow(blocks, at + 1)
      block_is_in_place(blocks, at)
    }

    listing = read_listing(edit input, floor, end)
    (floor, end) = (listing.range.last + 1, listing.end)
    listings.push(listing)
  }

  listings
}

// `start` is where the bytes of the listing before this one end.
fn read_listing(edit input: wire.Reader, floor: Size, start: Size) -> Listing fails Malformed {
  claim if succeeds { result.range.first >= floor and result.start == start }
  claim every block: Block {
    if is_listing_next((old input).rest(), block, floor, start) {
      succeeds
        and result.describes(block)
        and (old input).rest() == listing_bytes(block, floor) + input.rest()
    }
  }

  range = Range.read(edit input, floor)
  end = start + input.number(0, max_file_size - start)
  Listing { range, start, end, checksum: input.le32() }
}

spec fn Listing.is_sound_in(self, bytes: [u8]) -> Bool {
  @start <= @end <= bytes.size and crc.crc32(0, bytes[@start..@end]) == @checksum
}

fn read_filter(bytes: [u8], listing: Listing) -> Filter? {
  claim if result is not none { listing.is_sound_in(bytes) }

  Filter.decode(try read_block(bytes, listing)) catch Malformed {} { none }
}

fn read_holds(bytes: [u8], listings: [Listing]) -> List<Hold> fails Unreadable {
  claim succeeds == every listing in listings { Herd.of(listing.range) is not none }
  claim if succeeds {
    result.size == listings.size
      and every i, listing in listings { is_read_from(result[i], bytes, listing) }
  }

  var holds = List<Hold>()
  for listing in listings {
    holds.push(read_hold(bytes, listing, Herd.of(listing.range) else fail :bad_header))
  }

  holds
}

spec fn is_read_from(hold: Hold, bytes: [u8], listing: Listing) -> Bool {
  hold.herd.range == listing.range
    and read_hold(bytes, listing, hold.herd) returns _
    and read_hold(bytes, listing, hold.herd) == hold
}

fn read_hold(bytes: [u8], listing: Listing, herd: Herd) -> Hold {
  claim result.herd == herd
  claim if result.clear is not none { listing.is_sound_in(bytes) }

  stored = read_block(bytes, listing) else return Hold.damaged(herd)
  Hold.decode(herd, stored) catch Malformed {} { Hold.damaged(herd) }
}

fn read_block(bytes: [u8], listing: Listing) -> [u8]? {
  stored = try bytes.slice(listing.start, listing.end)
  if crc.crc32(0, stored) == listing.checksum { stored } else { none }
}

// Returns the size that a file should have, from just its header. `first_bytes` reads that many
// from the start of the file, and returns none if it's shorter.
pub fn stated_size<E>(first_bytes: fn(Int) -> List<u8>? fails E) -> Size fails E | Unreadable {
  start = first_bytes(directory_at) else fail Unreadable.bad_header
  header = first_bytes(header_size(start) + seal_size) else fail Unreadable.bad_header
  directory_of(header).file_size
}
