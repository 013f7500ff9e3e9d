// One layer of a cascade: a Bloom filter, which matches all of its members and a few other tags.
import splitmix
import ./lists { Offset }
import ./wire { Malformed, number_bytes }

// A layer's number and a probe's number are hashed with the tag's offset, and get six bits each.
pub const max_layers = 64
const max_probes = 64

pub type Depth = Int where 0 <= it < max_layers
type Probe = Int where 0 <= it < max_probes
type ProbeCount = Int where 1 <= it <= max_probes

// Each tag has one bit for each probe, and matches if all of them are set.
pub type Layer { pub readonly depth: Depth, probes: ProbeCount, bits: List<u8> } where bits.size > 0

// Makes a layer that's sized to tell `members` from `other_count` other tags.
pub fn Layer.of(members: [Offset], other_count: Size, depth: Depth) -> Layer {
  require members.size > 0

  // A layer never misses one of its members.
  claim every member in members { result.matches(member) }
  claim result.depth == depth

  probes = best_probe_count(members.size, other_count)
  var bits = List.filled(best_byte_count(members.size, probes), u8(0))
  for member in members {
    for probe in 0..probes {
      set_bit(edit bits, position(member, depth, probe, bits.size))
    }
  }

  Layer { depth, probes, bits }
}

pub fn Layer.matches(self, offset: Offset) -> Bool {
  for probe in 0..@probes {
    if not is_set(@bits, position(offset, @depth, probe, @bits.size)) { return false }
  }

  true
}

// Each probe halves the false matches. A cascade is smallest when a layer lets through about 0.7
// other tags for each member, and this is the nearest whole number of halvings.
fn best_probe_count(member_count: Size, other_count: Size) -> ProbeCount {
  require member_count > 0

  max(u64(other_count / member_count).bit_width(), 1)
}

// Half of the bits are set if there are 1 / ln 2 of them for each probe of each member. That's
// 0.18 bytes.
fn best_byte_count(member_count: Size, probes: ProbeCount) -> Size {
  (member_count * probes * 18).ceil_div(100)
}

// This is part of the file format, so it can't change without a new version.
fn position(offset: Offset, depth: Depth, probe: Probe, byte_count: Size) -> Int {
  require byte_count > 0

  claim 0 <= result < 8 * byte_count

  key = (offset * max_layers + depth) * max_probes + probe
  Int(splitmix.mix(u64(key) *% splitmix.increment) % u64(8 * byte_count))
}

fn is_set(bits: [u8], at: Int) -> Bool {
  require 0 <= at < 8 * bits.size

  (bits[at / 8] >> (at % 8)) & 1 == 1
}

fn set_bit(edit bits: [u8], at: Int) {
  require 0 <= at < 8 * bits.size

  claim is_set(bits, at)
  claim every other in 0..8 * bits.size {
    if is_set(old bits, other) { is_set(bits, other) }
  }

  bits[at / 8] |= u8(1) << (at % 8)
}

// The depth isn't written, since it's the layer's place in its cascade.
pub spec fn Layer.bytes(self) -> List<u8> {
  number_bytes(@probes) + number_bytes(@bits.size) + @bits
}

pub fn Layer.write(self, edit out: List<u8>) {
  claim out == old out + @bytes()

  wire.put_number(edit out, @probes)
  wire.put_number(edit out, @bits.size)
  out.extend(@bits)
}

pub fn Layer.read(edit input: wire.Reader, depth: Depth) -> Layer fails Malformed {
  claim if succeeds { result.depth == depth }
  claim every layer: Layer {
    if (old input).rest().starts_with(layer.bytes()) and layer.depth == depth {
      succeeds and result == layer and (old input).rest() == layer.bytes() + input.rest()
    }
  }

  probes = input.number(1, max_probes)
  byte_count = input.count()
  if byte_count == 0 { fail Malformed {} }
  Layer { depth, probes, bits: input.bytes(byte_count) }
}

test "a layer lets through about 0.7 other tags for each member" {
  spacing = each(3, 20, 100)
  members = List.filled_by(1000, i => Offset(i * spacing))
  others = List.filled_by(1000 * spacing, i => Offset(i)).filter(offset => offset % spacing != 0)
  layer = Layer.of(members, others.size, 0)
  expect members.all(member => layer.matches(member))
  expect 450 <= others.count(other => layer.matches(other)) <= 1100
}

test "a layer reads back as it was written" (first: Offset, rest: List<Offset>, depth: Depth) {
  layer = Layer.of([first] + rest, 1000, depth)
  var bytes = List<u8>()
  layer.write(edit bytes)
  var input = wire.Reader(bytes)
  expect Layer.read(edit input, depth) == layer
  input.expect_end()
}

test "a layer needs a probe and a byte" {
  bytes = each([0, 1, 255], [65, 1, 255], [1, 0, 255])
  var input = wire.Reader(bytes.map(byte => u8(byte)))
  expect Layer.read(edit input, 0) fails Malformed {}
}
