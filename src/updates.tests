import ./lists { PlainList }
import ./register { Entry }
import ./samples {
  Animal, HerdOf, digits_of, expected_answer, herd_named, ireland, list_named, register_of,
  spaced_entries, statuses, tags_to_try, uk,
}
import ./sections { Filter, Range }

// Each day holds one more Irish animal, and registers one more British one.
fn register_on(day: Int) -> Register {
  irish = List.filled_by(9, i => Entry(ireland + i, if i < day { :held } else { :clear }))
  Register.of(irish + spaced_entries(uk, 60 + day, 1_000_000, 30))
}

fn built(day: Int, number: u32) -> List<u8> {
  edition_file.encode(Edition.build(register_on(day), number))
}

test "updates apply in their order, and only once" {
  first = built(1, 1)
  to_second = make(first, register_on(2))
  second = apply(to_second, first)
  to_third = make(second, register_on(3))
  third = apply(to_third, second)
  expect edition_file.decode(third).number == 3
  expect checker.check(edition_file.decode(third), register_on(3)).wrong_count == 0

  expect apply(to_third, first) fails :other_edition(Name { number: 2, .. }, Name { number: 1, .. })
  expect apply(to_second, second) fails :already_applied(Name { number: 2, .. })
  expect apply(to_second, third) fails :other_edition(_, _)
}

test "another build with the same number is another edition" {
  expect apply(make(built(1, 1), register_on(3)), built(2, 1)) fails :other_edition(_, _)
}

test "an old update isn't replayed when the holds return to what they were" {
  first = built(1, 1)
  to_second = make(first, register_on(2))
  second = apply(to_second, first)
  third = apply(make(second, register_on(1)), second)
  expect edition_file.decode(third).sections == edition_file.decode(first).sections
  expect apply(to_second, third) fails :other_edition(_, _)
}

test "any flipped bit or lost end, in either file, stops an update" {
  file = built(1, 1)
  update = make(file, register_on(2))
  for bit in 0..8 * update.size {
    expect apply(with_flipped(update, bit), file) fails :damaged_update
    expect apply(update[..bit / 8], file) fails :damaged_update
  }

  for bit in 0..8 * file.size {
    expect apply(update, with_flipped(file, bit)) fails :damaged_edition
    expect apply(update, file[..bit / 8]) fails :damaged_edition
  }
}

fn with_flipped(bytes: [u8], bit: Int) -> List<u8> {
  var changed = copy bytes
  changed[bit / 8] ^= u8(1) << (bit % 8)
  changed
}

test "an update that's altered and sealed again is refused" {
  file = built(1, 1)
  update = make(file, register_on(2))
  body = update[..update.size - wire.seal_size]
  for bit in 0..8 * body.size {
    var altered = with_flipped(body, bit)
    wire.seal(edit altered)
    expect apply(altered, file) fails :damaged_update | :other_edition(_, _) | :wrong_result
  }
}

test "edition numbers don't wrap" {
  expect make(built(1, u32.max_value()), register_on(2)) fails :last_number
}

// The proofs show that the writer and the reader agree. This shows that they follow FORMAT.md.
test "the format, worked by hand" {
  filter = [u8(1), 0, 1, 2, 0]  // Held tags are listed, with no layers. Offset 2 is the only one.
  update = Update {
    base: Name { number: 1, fingerprint: [0xaa; 32] },
    next: Name { number: 258, fingerprint: [0xbb; 32] },
    changes: [
      :keep,
      :flip(PlainList.of([3, 4])),
      :drop,
      :add(Range { first: 300, last: 305 }, Filter.decode(filter)),
    ],
  }

  base = "01000000" + "aa".repeat(32)
  next = "02010000" + "bb".repeat(32)
  listed = "04" + "00" + "01020300" + "02" + "03ac020505" + codec.hex(filter)
  expect codec.hex(encode(update)) == codec.hex("TAGU1") + base + next + listed + "13f8c351"
  expect decode(encode(update)) == update
}

test "the format of changes to holds, worked by hand" {
  update = Update {
    base: Name { number: 1, fingerprint: [0xaa; 32] },
    next: Name { number: 2, fingerprint: [0xbb; 32] },
    changes: [:keep],
    changes_to_holds: HoldChanges {
      lifted: [herd_named("00000000000002")],
      placed: [herd_named("00000000000003"), herd_named("0000000000001")],
      flipped: PlainList.of([31, 100]),
    },
  }

  names = "01000000" + "aa".repeat(32) + "02000000" + "bb".repeat(32)
  listed = "0100" + "011409" + "021e096463" + "021f44"
  bytes = encode(update)
  expect codec.hex(bytes[..bytes.size - wire.seal_size]) == codec.hex("TAGU2") + names + listed
  expect decode(bytes) == update
}

// Each day keeps most of the day before's animals and herds.
data Day { removed: Few, changed: List<Animal>, lifted: Few, placed: List<HerdOf> }
type Few = Int where 0 <= it <= 3
type Days = List<Day> where it.size <= 5

test "day after day, holds change just the answers of their herds' unregistered tags" (
  first: List<Animal>,
  days: Days,
) {
  var animals = copy first, drawn = List<HerdOf>()
  var file = edition_file.encode(Edition.build(register_of(animals), 1)), never_held = copy file
  for day in days {
    was_holding = not drawn.is_empty()
    animals = animals[min(day.removed, animals.size)..] + day.changed
    drawn = drawn[min(day.lifted, drawn.size)..] + day.placed
    (register, registered, listed) = (register_of(animals), statuses(animals), digits_of(drawn))
    update = make(file, register, list_named(listed))
    plain_update = make(never_held, register)
    file = apply(update, file)
    never_held = apply(plain_update, never_held)

    (edition, unheld) = (edition_file.decode(file), edition_file.decode(never_held))
    for tag in tags_to_try() {
      expect edition.answer(tag).name
        == expected_answer(tag, registered, listed, unheld.answer(tag).name)
    }

    expect (file == never_held) == listed.is_empty()
    expect if was_holding or not listed.is_empty() {
      update.starts_with("TAGU2")
    } else {
      update == plain_update
    }
  }
}

test "an update's size doesn't depend on how many herds are held" {
  sizes = [1, 1000].map(count => {
    listed = ["3720"] + List.filled_by(count - 1, i => "{826_000_000 + i}")
    file = edition_file.encode(Edition.build(register_on(1), 1, list: list_named(listed)))
    make(
      file,
      Register.of(register_on(2).entries.filter(entry => entry.tag() != uk + 61_000_000)),
      list_named(listed + ["9990"]),
    ).size
  })

  expect sizes[0] == sizes[1]
}

fn holding(listed: [Text]) -> List<u8> {
  edition_file.encode(Edition.build(register_on(1), 1, list: list_named(listed)))
}

test "an edition that holds a herd gets no update without a list" {
  expect make(holding(["3720"]), register_on(2)) fails editions.ListNeeded {}
}

test "damage to either file stops an update that changes holds" {
  file = holding(["3720", "5280"])
  list = list_named(["3720", "826000001"])
  update = make(file, register_on(2), list)
  for bit in 0..8 * file.size {
    expect apply(update, with_flipped(file, bit)) fails :damaged_edition
    expect make(with_flipped(file, bit), register_on(2), list) fails :damaged_edition
  }

  for bit in 0..8 * (update.size - wire.seal_size) {
    expect apply(with_flipped(update, bit), file) fails :damaged_update
    var altered = with_flipped(update[..update.size - wire.seal_size], bit)
    wire.seal(edit altered)
    expect apply(altered, file) fails :damaged_update | :other_edition(_, _) | :wrong_result
  }
}
