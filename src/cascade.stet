// A cascade tells one known set of tags, its members, from another.
import ./bloom { Layer, max_layers }
import ./lists { Offset, PlainList, are_rising, list_bytes }
import ./wire { Malformed, number_bytes }

// A layer matches every member, and some other tags too. What follows it is a cascade whose
// members are those false matches. It always ends in a plain list, which may be all that there is.
pub type Cascade = list(PlainList) | layer(Layer, Cascade)

type LayerCount = Int where 0 <= it <= max_layers

// What a cascade means.
pub spec fn Cascade.includes(self, offset: Offset) -> Bool {
  match self {
    :list(list) => list.offsets.has(offset)
    :layer(layer, false_matches) => layer.matches(offset) and not false_matches.includes(offset)
  }
}

pub spec fn Cascade.layers(self) -> List<Layer> {
  match self {
    :list(_) => []
    :layer(layer, rest) => [layer] + rest.layers()
  }
}

pub spec fn Cascade.last_list(self) -> PlainList {
  match self {
    :list(list) => list
    :layer(_, rest) => rest.last_list()
  }
}

// A file doesn't record a layer's depth, so it can only hold layers that are numbered in order.
pub spec fn Cascade.is_numbered_from(self, depth: Int) -> Bool {
  depth + @layers().size <= max_layers and every i, layer in @layers() { layer.depth == depth + i }
}

pub fn Cascade.has(self, offset: Offset) -> Bool {
  claim result == @includes(offset)

  match self {
    :list(list) => list.has(offset)
    :layer(layer, false_matches) => layer.matches(offset) and not false_matches.has(offset)
  }
}

// `depth` is how many layers come before these.
pub fn Cascade.of(members: [Offset], others: [Offset], depth: LayerCount = 0) -> Cascade {
  proved require every member in members { not others.has(member) }

  claim every member in members { result.includes(member) }
  claim every other in others { not result.includes(other) }
  claim result.is_numbered_from(depth)
  claim if are_rising(members) { result.bytes().size <= 1 + list_bytes(members).size }
  claim terminates
  decreases max_layers - depth

  plain = Cascade.list(PlainList.of(members))
  if members.is_empty() or depth == max_layers { return plain }

  layer = Layer.of(members, others.size, depth)
  false_matches = others.filter(other => layer.matches(other))
  layered = Cascade.layer(layer, Cascade.of(false_matches, members, depth + 1))
  if layered.byte_count() < plain.byte_count() { layered } else { plain }
}

pub fn Cascade.layer_count(self) -> Size {
  proved require @layers().size <= max_layers

  claim result == @layers().size

  match self {
    :list(_) => 0
    :layer(_, rest) => 1 + rest.layer_count()
  }
}

pub fn Cascade.byte_count(self) -> Size {
  proved require @layers().size <= max_layers

  claim result == @bytes().size

  var bytes = List<u8>()
  @write(edit bytes)
  bytes.size
}

// A cascade is how many layers there are, then each layer, and then the list.
pub spec fn Cascade.bytes(self) -> List<u8> {
  number_bytes(@layers().size) + layer_bytes(@layers()) + list_bytes(@last_list().offsets)
}

spec fn layer_bytes(layers: [Layer]) -> List<u8> { layers.flat_map(layer => layer.bytes()) }

pub fn Cascade.write(self, edit out: List<u8>) {
  proved require @layers().size <= max_layers

  claim out == old out + @bytes()

  wire.put_number(edit out, @layer_count())
  @write_parts(edit out)
}

fn Cascade.write_parts(self, edit out: List<u8>) {
  claim out == old out + layer_bytes(@layers()) + list_bytes(@last_list().offsets)

  match self {
    :list(list) => list.write(edit out)
    :layer(layer, rest) => {
      layer.write(edit out)
      rest.write_parts(edit out)
    }
  }
}

pub fn Cascade.read(edit input: wire.Reader) -> Cascade fails Malformed {
  claim if succeeds { result.is_numbered_from(0) }
  claim every cascade: Cascade {
    if (old input).rest().starts_with(cascade.bytes()) and cascade.is_numbered_from(0) {
      succeeds and result == cascade and (old input).rest() == cascade.bytes() + input.rest()
    }
  }

  count = input.number(0, max_layers)
  var layers = List<Layer>()
  for depth in 0..count {
    invariant layers.size == depth and every i, layer in layers { layer.depth == i }
    invariant every cascade: Cascade {
      if (old input).rest().starts_with(cascade.bytes()) and cascade.is_numbered_from(0) {
        count == cascade.layers().size
          and layers == cascade.layers()[..depth]
          and (old input).rest() == number_bytes(count) + layer_bytes(layers) + input.rest()
      }
    }

    prove every cascade: Cascade {
      if (old input).rest().starts_with(cascade.bytes()) and cascade.is_numbered_from(0) {
        input.rest().starts_with(cascade.layers()[depth].bytes())
      }
    }

    spec (earlier, before) = (layers, input.rest())
    layers.push(Layer.read(edit input, depth))
    prove layer_bytes(layers) == layer_bytes(earlier) + layers[depth].bytes()
    prove every cascade: Cascade {
      if (old input).rest().starts_with(cascade.bytes()) and cascade.is_numbered_from(0) {
        layers[depth] == cascade.layers()[depth] and before == layers[depth].bytes() + input.rest()
      }
    }
  }

  stacked(layers, PlainList.read(edit input))
}

fn stacked(take layers: List<Layer>, take list: PlainList) -> Cascade {
  claim result.layers() == layers and result.last_list() == list

  var cascade = Cascade.list(list)
  while layers.pop() is some(layer) {
    // The cascade grows from its list upward.
    invariant old layers == layers + cascade.layers() and cascade.last_list() == old list

    cascade = :layer(layer, cascade)
  }

  cascade
}

proof fn parts_make_the_cascade(one: Cascade, other: Cascade) {
  about one.layers(), other.layers()
  claim if one.layers() == other.layers() and one.last_list() == other.last_list() { one == other }

  if one is :layer(_, rest) and other is :layer(_, other_rest) {
    parts_make_the_cascade(rest, other_rest)
  }
}
