import random

// Picks about one in `rarity` of `count` offsets, which are `spacing` apart, as members.
fn sample(count: Size, rarity: Int, spacing: Int) -> (List<Offset>, List<Offset>) {
  var rng = random.new(1), members = List<Offset>(), others = List<Offset>()
  for i in 0..count {
    if rng.below(rarity) == 0 { members.push(i * spacing) } else { others.push(i * spacing) }
  }

  (members, others)
}

fn read_back(cascade: Cascade) -> Cascade {
  var bytes = List<u8>()
  cascade.write(edit bytes)
  var input = wire.Reader(bytes)
  read = Cascade.read(edit input)
  input.expect_end()
  read
}

test "a cascade of many layers is exact, and reads back" {
  (members, others) = sample(5000, each(2, 10, 50), 1000)
  cascade = Cascade.of(members, others)
  expect cascade.layer_count() >= 2
  expect members.all(member => cascade.has(member))
  expect not others.any(other => cascade.has(other))
  expect read_back(cascade) == cascade
}

test "a small cascade reads back" (members: List<Offset>, rest: List<Offset>) {
  cascade = Cascade.of(members, rest.filter(offset => not members.has(offset)))
  expect read_back(cascade) == cascade
}

// Theory gives 1.44 * log2(others / members) + 4.2 bits, which is 10.3 here.
test "one member in twenty costs about 11 bits" {
  (members, others) = sample(20_000, 20, 1000)
  expect 8 * Cascade.of(members, others).byte_count() <= 11 * members.size
}

test "a few members among many are a plain list" {
  others = List.filled_by(5000, i => Offset(i + 3))
  expect Cascade.of([0, 1, 2], others) == :list(PlainList.of([0, 1, 2]))
}

test "the list finishes the job when the layers run out" {
  (members, others) = sample(2000, 10, 1_000_000_000)  // Wide gaps make a list costly.
  cascade = Cascade.of(members, others, depth: max_layers - 1)
  expect cascade.layer_count() == 1
  expect members.all(member => cascade.has(member))
  expect not others.any(other => cascade.has(other))
}
