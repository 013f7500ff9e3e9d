import ./samples {
  Animal, HerdOf, digits_of, herd_named, list_named, register_of, spaced_entries, uk,
}

fn holds_for(list: HerdList, register: Register) -> List<Hold> {
  list.herds.map(one => Hold.of(one, register))
}

test "a plan reads back, and makes the holds that a build would" (
  before: List<Animal>,
  after: List<Animal>,
  held_before: List<HerdOf>,
  held_after: List<HerdOf>,
) {
  holds = holds_for(list_named(digits_of(held_before)), register_of(before))
  list = list_named(digits_of(held_after + each<List<HerdOf>>([], held_before)))
  changes = plan(holds, list, register_of(after))
  expect follow(holds, changes) == holds_for(list, register_of(after))

  var bytes = List<u8>()
  changes.write(edit bytes)
  var input = wire.Reader(bytes)
  expect HoldChanges.read(edit input) == changes
  input.expect_end()
}

test "a plan names only what changed" {
  animals = spaced_entries(uk, 1000, 1, 0)
  holds = holds_for(list_named(["3720", "5280", "8260"]), Register.of(animals))
  today = Register.of(animals[1..] + [Entry(uk + 5000, :clear), Entry(uk + 5001, :held)])
  expect plan(holds, list_named(["2500", "5280", "8260"]), today) == HoldChanges {
    lifted: [herd_named("3720")],
    placed: [herd_named("2500")],
    flipped: PlainList.of([uk, uk + 5000]),
  }
}

test "a hold can't be placed inside another" {
  holds = [Hold.placed(herd_named("8260"))]
  inside = HoldChanges { lifted: [], placed: [herd_named("82601")], flipped: PlainList.of([]) }
  expect follow(holds, inside) fails Malformed {}
}
