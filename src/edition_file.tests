import codec
import ./register { Entry, Register }
import ./samples {
  Animal, HerdOf, digits_of, herd_named, ireland, list_named, register_of, spaced_entries,
  tags_to_try, uk,
}

// Three sections: a plain list, and two cascades.
fn sample() -> Edition {
  Edition.build(
    Register.of(spaced_entries(ireland, 5, 1, 50) + spaced_entries(uk, 120, 1_000_000, 30)),
    7,
    60,
  )
}

// Which sections have lost their filters. All else has to be as it was.
fn lost_sections(read: Edition, original: Edition) -> List<Int> {
  expect read.number == original.number and read.sections.size == original.sections.size
  var lost = List<Int>()
  for i, section in read.sections {
    if section == original.sections[i] { continue }
    expect section == Section { range: original.sections[i].range, filter: none }
    lost.push(i)
  }

  lost
}

fn listings_of(bytes: [u8]) -> List<Listing> { read_directory(header_of(bytes)).sections }

// A part of a file for a test to damage. The last two suit an update as well as an edition.
pub type Part = header | filter_for(tags.Tag) | record_of(herd: Text) | last_byte | byte(at: Size)

// Returns the position of a byte in that part. A position past the end wraps around.
pub fn Part.byte_in(self, file: [u8]) -> Int {
  match self {
    :header => directory_at + 7  // It's in the first section's range.
    :filter_for(tag) => last_byte_for(tag, directory_of(file).sections)
    :record_of(digits) => last_byte_for(herd_named(digits).range.first, directory_of(file).herds)
    :last_byte => file.size - 1
    :byte(at) => at % file.size
  }
}

fn last_byte_for(tag: tags.Tag, listings: [Listing]) -> Int {
  listing = listings.first_where(one => one.range.covers(tag)) else panic("nothing covers {tag}")
  listing.end - 1
}

test "an edition reads back as it was written" (animals: List<Animal>, number: u32) {
  edition = Edition.build(register_of(animals), number, section_size: each(2, 100))
  expect decode(encode(edition)) == edition
}

test "a flipped bit costs the header or just its own section" {
  edition = sample()
  good = encode(edition)
  expect decode(good) == edition
  listings = listings_of(good)
  for bit in 0..8 * good.size {
    var bytes = copy good
    bytes[bit / 8] ^= u8(1) << (bit % 8)
    if listings.find_where(listing => listing.start <= bit / 8 < listing.end) is some(hit) {
      expect lost_sections(decode(bytes), edition) == [hit]
    } else if bit / 8 < magic.size {
      expect decode(bytes) fails :wrong_kind
    } else {
      expect decode(bytes) fails :bad_header
    }
  }
}

test "a file that's cut short, or ends in zeros, keeps the sections before that" {
  edition = sample()
  good = encode(edition)
  listings = listings_of(good)
  for size in magic.size..good.size {
    cut = good[..size]
    zeroed = cut + List.filled(good.size - size, u8(0))
    if size < listings[0].start {
      expect decode(cut) fails :bad_header
      expect decode(zeroed) fails :bad_header
      continue
    }

    expect lost_sections(decode(cut), edition) == [0, 1, 2].filter(i => listings[i].end > size)
    changed = [0, 1, 2].filter(i => {
      zeroed[listings[i].start..listings[i].end] != good[listings[i].start..listings[i].end]
    })

    expect lost_sections(decode(zeroed), edition) == changed
  }
}

test "a sound section from an older edition counts as damaged" {
  older = encode(Edition.build(Register.of([Entry(5, :clear)]), 1))
  newer = encode(Edition.build(Register.of([Entry(5, :held)]), 2))
  start = listings_of(newer)[0].start
  expect older.size == newer.size
  expect decode(newer[..start] + older[start..]).answer(5) == :damaged
}

test "other files are refused" {
  expect decode([]) fails :wrong_kind
  expect decode("tag,status\n") fails :wrong_kind
  expect decode(encode(sample()) + [0]) fails :too_long
}

// Readers in the field hold files that the first release wrote, like this one with its four layers.
// The proofs would still pass if the writer and the reader changed together.
test "a file from the first release keeps its meaning" {
  hex = "544147463123000000c7f5eb5a020100000180c0d6e4e1e7bb01c089911c1930ba125f218b9d0e"
    + "01040208d5cb207562c2f91c020332481501010b0201e80000"

  bytes = codec.from_hex(hex) else panic("it's hex")
  edition = decode(bytes)
  expect edition.number == 258 and encode(edition) == bytes
  for i in 0..60 {
    expect edition.answer(uk + i * 1_000_000) == if i % 3 == 0 { :held } else { :clear }
  }
}

// Returns a file with one section, for tags 5 and 6, and with the right seals and checksum.
fn file_around(filter: [u8], section_count: u8) -> List<u8> {
  require filter.size < 128

  var directory: List<u8> = [1, 0, 0, 0, section_count, 5, 1, u8(filter.size)]
  directory.put_le32(crc.crc32(0, filter))
  file_of(magic, directory, filter)
}

fn file_of(start: Str, directory: [u8], body: [u8]) -> List<u8> {
  var out = copy start.bytes
  out.put_le32(u32(directory_at + directory.size))
  wire.seal(edit out)
  out.extend(directory)
  wire.seal(edit out)
  out + body
}

test "a filter that passes its checksum but breaks the format is damaged" {
  expect decode(file_around([1, 0, 0, 0], 1)).answer(5) == :clear

  filter = each<List<u8>>([], [1, 0, 0], [1, 0, 0, 0, 0], [2, 0, 0, 0], [1, 65, 0, 0], [1, 0, 9, 0])
  expect decode(file_around(filter, 1)).answer(5) == :damaged
}

test "a header that passes its seal but miscounts its sections is refused" {
  expect decode(file_around([1, 0, 0, 0], each(0, 2, 255))) fails :bad_header
}

test "held herds read back as they were written" (animals: List<Animal>, drawn: List<HerdOf>) {
  edition = Edition.build(register_of(animals), 1, list: list_named(digits_of(drawn)))
  bytes = encode(edition)
  expect decode(bytes) == edition

  // Earlier releases refuse whatever doesn't start so.
  expect bytes.starts_with("TAGF1") == drawn.is_empty()
}

// Herd 3720 has no registered animal. The other has a clear one, a calf, a held one and a clear
// one.
fn with_herds() -> Edition {
  register = Register.of([Entry(uk + 1, :clear), Entry(uk + 3, :held), Entry(uk + 4, :clear)])
  Edition.build(register, 1, list: list_named(["3720", "82600000000000"]))
}

test "a flipped bit in a herd's record costs just that herd, and none lifts a hold" {
  edition = with_herds()
  good = encode(edition)
  directory = read_directory(header_of(good))
  for bit in 0..8 * good.size {
    var bytes = copy good, expected = copy edition.holds
    bytes[bit / 8] ^= u8(1) << (bit % 8)
    if bit / 8 < directory.sections[0].start {
      expect decode(bytes) fails :wrong_kind | :bad_header
    } else if directory.herds.find_where(one => one.start <= bit / 8 < one.end) is some(hit) {
      expected[hit] = Hold.damaged(expected[hit].herd)
      expect decode(bytes) == Edition(1, edition.sections, expected)
    } else {
      expect decode(bytes).holds == expected and decode(bytes).answer(uk + 2) == :damaged
    }
  }
}

test "a file that has lost its herds' records doesn't pass for one without them" {
  good = encode(with_herds())
  for size in listings_of(good)[0].start..good.size {
    expect decode(good[..size]).answer(uk + 2) == :damaged
  }

  var renamed = copy good
  renamed[4] = '1'
  expect decode(renamed) fails :bad_header
}

// Returns a file with no sections and one herd, and with the right seals and checksum.
fn file_holding(range: [u8], record: [u8]) -> List<u8> {
  var directory = [u8(1), 0, 0, 0, 0, 1] + range + [u8(record.size)]
  directory.put_le32(crc.crc32(0, record))
  file_of("TAGF2", directory, record)
}

test "a herd, worked by hand" {
  // Its tags run from 20 to 29, of which 21 and 29 are listed.
  bytes = file_holding([20, 9], [2, 1, 7])
  hold = Hold.of(herds.parse("00000000000002") else panic("it's a herd"), Register.of([
    Entry(21, :clear),
    Entry(29, :clear),
  ]))
  expect decode(bytes) == Edition(1, [], [hold]) and encode(decode(bytes)) == bytes
}

test "a herd that passes its checksums but breaks the format is damaged or refused" {
  record = each<List<u8>>([], [1], [0, 0], [1, 10])
  expect decode(file_holding([20, 9], record)).answer(20) == :damaged
  expect decode(file_holding(each<List<u8>>([20, 8], [21, 9], [20, 0]), [0])) fails :bad_header
  expect decode(file_of("TAGF2", [1, 0, 0, 0, 0, 0], [])) fails :bad_header
}

// Damages the blocks whose bits are set in `lost`. The lowest is the first section, and the herds
// follow the sections. After 64 blocks, the bits are used again.
fn with_damage(good: [u8], lost: u64) -> List<u8> {
  directory = directory_of(good)
  var bytes = copy good
  for i, listing in directory.sections + directory.herds {
    if ((lost >> (i % 64)) & 1) == 1 { bytes[listing.start] ^= 1 }
  }

  bytes
}

test "two copies of an edition lose only what's damaged in both" {
  good = encode(with_herds())
  (in_file, in_spare) = (u64(each(0..8)), u64(each(0..8)))
  expect decode_with_spare(with_damage(good, in_file), with_damage(good, in_spare))
    == decode(with_damage(good, in_file & in_spare))
}

test "a spare gives back the end of a file that's cut short" {
  good = encode(each(sample(), with_herds()))
  for size in listings_of(good)[0].start..good.size {
    expect decode_with_spare(good[..size], good) == decode(good)
  }
}

test "a spare from another edition gives just the sections and herds that are the same" {
  // In the spare, a British tag is clear, and another country's section comes before the rest.
  others = [Entry(ireland, :clear), Entry(uk + 1, :clear)]
  list = list_named(["3720", "8260"])
  edition = Edition.build(Register.of(others + [Entry(uk + 2, :held)]), 2, list: list)
  later = Register.of([Entry(5, :held)] + others + [Entry(uk + 2, :clear)])
  spare = encode(Edition.build(later, each(1, 2, 3), list: list))
  good = encode(edition)
  expect decode_with_spare(with_damage(good, 0b1111), spare) == decode(with_damage(good, 0b1010))
}

test "whatever edition the spare is, a tag keeps its answer or reads as damaged" (
  animals: List<Animal>,
  drawn: List<HerdOf>,
  changed: List<Animal>,
  other_drawn: List<HerdOf>?,
  lost: u64,
) {
  sound = Edition.build(register_of(animals), 1, 3, list_named(digits_of(drawn)))
  other_list = list_named(digits_of(other_drawn else drawn))
  spare = encode(Edition.build(register_of(animals + changed), 1, 3, other_list))
  bytes = with_damage(encode(sound), lost)
  (unmended, mended) = (decode(bytes), decode_with_spare(bytes, spare))
  for tag in tags_to_try() {
    expect mended.answer(tag) == sound.answer(tag)
      or (mended.answer(tag) == :damaged and unmended.answer(tag) == :damaged)
  }
}

test "a spare that can't be read as an edition is refused" {
  good = encode(sample())
  expect decode_with_spare(good, []) fails :wrong_kind
  expect decode_with_spare(good, good[..20]) fails :bad_header
  expect decode_with_spare(good, good + [0]) fails :too_long
}

test "the header alone gives a file's size" {
  good = encode(each(sample(), with_herds()))
  header_end = listings_of(good)[0].start
  expect stated_size(count => copy try good[..header_end].slice(0, count)) == good.size
  for size in 0..header_end {
    expect stated_size(count => copy try good[..size].slice(0, count)) fails :bad_header
  }
}
