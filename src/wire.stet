// Reads and writes the numbers and checksums that both kinds of file are made of.
//
// Each part of a file has a spec function that gives its bytes, as FORMAT.md does. Its writer
// claims to append those. Its reader claims that if they come next, it returns that part and moves
// past it.
import crc
import cursor
import leb128

// The bytes don't follow the format.
pub data Malformed {}

pub type Reader { input: cursor.Cursor }

pub fn Reader.new(bytes: [u8]) -> Reader { Reader { input: cursor.new(bytes) } }

// The bytes that haven't been read.
pub spec fn Reader.rest(self) -> [u8] { @input.rest }

pub spec fn number_bytes(number: Int) -> List<u8> {
  claim result.size >= 1

  leb128.encoding(max(number, 0))
}

pub spec fn u32_bytes(number: u32) -> List<u8> {
  [u8.wrap(number), u8.wrap(number >> 8), u8.wrap(number >> 16), u8.wrap(number >> 24)]
}

pub fn put_number(edit out: List<u8>, number: Size) {
  claim out == old out + number_bytes(number)

  leb128.put(edit out, u64(number))
}

// Reads a varint, which has to be between the limits.
pub fn Reader.number(edit self, least: Int, most: Int) -> Int fails Malformed {
  claim if succeeds { least <= result <= most }
  claim every number: Size {
    if (old self).rest().starts_with(number_bytes(number)) and least <= number <= most {
      succeeds and result == number and (old self).rest() == number_bytes(number) + @rest()
    }
  }

  raw = @input.varint() catch _ { fail Malformed {} }
  number = Int.of(raw) else fail Malformed {}
  if number < least or number > most { fail Malformed {} }
  number
}

// Reads how many items follow. Each takes a byte or more, so a false count can't fill the memory.
pub fn Reader.count(edit self) -> Size fails Malformed {
  claim every count: Size {
    if (old self).rest().starts_with(number_bytes(count)) and count <= (old self).rest().size {
      succeeds and result == count and (old self).rest() == number_bytes(count) + @rest()
    }
  }

  @number(0, @input.remaining())
}

pub fn Reader.bytes(edit self, count: Int) -> [u8] fails Malformed {
  claim succeeds == (0 <= count <= (old self).rest().size)
  claim if succeeds {
    result.size == count and (old self).rest() == result + @rest()
  }

  @input.bytes(count) catch _ { fail Malformed {} }
}

pub fn Reader.le32(edit self) -> u32 fails Malformed {
  claim every number: u32 {
    if (old self).rest().starts_with(u32_bytes(number)) {
      succeeds and result == number and (old self).rest() == u32_bytes(number) + @rest()
    }
  }

  @input.le32() catch _ { fail Malformed {} }
}

pub fn Reader.expect_end(self) fails Malformed {
  if not @input.is_at_end() { fail Malformed {} }
}

pub const seal_size = 4

// A seal is the checksum of all the bytes before it.
pub spec fn sealed(bytes: [u8]) -> List<u8> { bytes + u32_bytes(crc.crc32_of(0, bytes)) }

pub fn seal(edit out: List<u8>) {
  claim out == sealed(old out)

  out.put_le32(crc.crc32(0, out))
}

pub fn is_sealed_at(bytes: [u8], at: Int) -> Bool {
  claim if 0 <= at <= bytes.size and bytes.starts_with(sealed(bytes[..at])) { result }

  0 <= at <= bytes.size - seal_size and bytes.load_le32(at) == crc.crc32(0, bytes[..at])
}

test "a number reads back, unless it's out of range" (number: Size) {
  var bytes = List<u8>()
  put_number(edit bytes, number)
  var reader = Reader(bytes), too_high = Reader(bytes), too_low = Reader(bytes)
  expect reader.number(number, number) == number
  reader.expect_end()
  expect too_high.number(0, number - 1) fails Malformed {}
  expect too_low.number(number + 1, Int.max_value()) fails Malformed {}
}

test "a count can't be more than the bytes that are left" {
  var reader = Reader([9, 1, 1])
  expect reader.count() fails Malformed {}
}
