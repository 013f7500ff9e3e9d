// A cascade tells one known set of tags, its members, from another.
import ./bloom { Layer, max_layers }
import ./lists { Offset, PlainList }
import ./wire { Malformed }

// A layer matches every member, and some other tags too. What follows it is a cascade whose
// members are those false matches. It always ends in a plain list, which may be all that there is.
pub type Cascade = list(PlainList) | layer(Layer, Cascade)

type LayerCount = Int where 0 <= it <= max_layers

// What a cascade means.
pub spec fn Cascade.includes(self, offset: Offset) -> Bool {
  match self {
    :list(list) => list.offsets.has(offset)
    :layer(layer, false_matches) => layer.matches(offset) and not false_matches.includes(offset)
  }
}

pub fn Cascade.has(self, offset: Offset) -> Bool {
  claim result == @includes(offset)

  match self {
    :list(list) => list.has(offset)
    :layer(layer, false_matches) => layer.matches(offset) and not false_matches.has(offset)
  }
}

// `depth` is how many layers come before these.
pub fn Cascade.of(members: [Offset], others: [Offset], depth: LayerCount = 0) -> Cascade {
  proved require every member in members { not others.has(member) }

  claim every member in members { result.includes(member) }
  claim every other in others { not result.includes(other) }
  claim terminates
  decreases max_layers - depth

  plain = Cascade.list(PlainList.of(members))
  if members.is_empty() or depth == max_layers { return plain }

  layer = Layer.of(members, others.size, depth)
  false_matches = others.filter(other => layer.matches(other))
  layered = Cascade.layer(layer, Cascade.of(false_matches, members, depth + 1))
  if layered.byte_count() < plain.byte_count() { layered } else { plain }
}

pub fn Cascade.layer_count(self) -> Size {
  match self {
    :list(_) => 0
    :layer(_, rest) => 1 + rest.layer_count()
  }
}

pub fn Cascade.byte_count(self) -> Size {
  var bytes = List<u8>()
  @write(edit bytes)
  bytes.size
}

// Writes how many layers there are, then each layer, and then the list.
pub fn Cascade.write(self, edit out: List<u8>) {
  wire.put_number(edit out, @layer_count())
  @write_parts(edit out)
}

fn Cascade.write_parts(self, edit out: List<u8>) {
  match self {
    :list(list) => list.write(edit out)
    :layer(layer, rest) => {
      layer.write(edit out)
      rest.write_parts(edit out)
    }
  }
}

pub fn Cascade.read(edit input: wire.Reader) -> Cascade fails Malformed {
  var layers = List<Layer>()
  for depth in 0..input.number(0, max_layers) { layers.push(Layer.read(edit input, depth)) }

  var cascade = Cascade.list(PlainList.read(edit input))
  while layers.pop() is some(layer) { cascade = :layer(layer, cascade) }
  cascade
}
