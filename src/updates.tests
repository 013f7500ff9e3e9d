import ./lists { PlainList }
import ./register { Entry }
import ./samples { herd, ireland, uk }
import ./sections { Filter, Range }

// Each day holds one more Irish animal, and registers one more British one.
fn register_on(day: Int) -> Register {
  irish = List.filled_by(9, i => Entry(ireland + i, if i < day { :held } else { :clear }))
  Register.of(irish + herd(uk, 60 + day, 1_000_000, 30))
}

fn built(day: Int, number: u32) -> List<u8> {
  edition_file.encode(Edition.build(register_on(day), number))
}

test "updates apply in their order, and only once" {
  first = built(1, 1)
  to_second = make(first, register_on(2))
  second = apply(to_second, first)
  to_third = make(second, register_on(3))
  third = apply(to_third, second)
  expect edition_file.decode(third).number == 3
  expect checker.check(edition_file.decode(third), register_on(3)).wrong_count == 0

  expect apply(to_third, first) fails :other_edition(Name { number: 2, .. }, Name { number: 1, .. })
  expect apply(to_second, second) fails :already_applied(Name { number: 2, .. })
  expect apply(to_second, third) fails :other_edition(_, _)
}

test "another build with the same number is another edition" {
  expect apply(make(built(1, 1), register_on(3)), built(2, 1)) fails :other_edition(_, _)
}

test "an old update isn't replayed when the holds return to what they were" {
  first = built(1, 1)
  to_second = make(first, register_on(2))
  second = apply(to_second, first)
  third = apply(make(second, register_on(1)), second)
  expect edition_file.decode(third).sections == edition_file.decode(first).sections
  expect apply(to_second, third) fails :other_edition(_, _)
}

test "any flipped bit or lost end, in either file, stops an update" {
  file = built(1, 1)
  update = make(file, register_on(2))
  for bit in 0..8 * update.size {
    expect apply(with_flipped(update, bit), file) fails :damaged_update
    expect apply(update[..bit / 8], file) fails :damaged_update
  }

  for bit in 0..8 * file.size {
    expect apply(update, with_flipped(file, bit)) fails :damaged_edition
    expect apply(update, file[..bit / 8]) fails :damaged_edition
  }
}

fn with_flipped(bytes: [u8], bit: Int) -> List<u8> {
  var changed = copy bytes
  changed[bit / 8] ^= u8(1) << (bit % 8)
  changed
}

test "an update that's altered and sealed again is refused" {
  file = built(1, 1)
  update = make(file, register_on(2))
  body = update[..update.size - wire.seal_size]
  for bit in 0..8 * body.size {
    var altered = with_flipped(body, bit)
    wire.seal(edit altered)
    expect apply(altered, file) fails :damaged_update | :other_edition(_, _) | :wrong_result
  }
}

test "edition numbers don't wrap" {
  expect make(built(1, u32.max_value()), register_on(2)) fails :last_number
}

// The proofs show that the writer and the reader agree. This shows that they follow FORMAT.md.
test "the format, worked by hand" {
  filter = [u8(1), 0, 1, 2, 0]  // Held tags are listed, with no layers. Offset 2 is the only one.
  update = Update {
    base: Name { number: 1, fingerprint: [0xaa; 32] },
    next: Name { number: 258, fingerprint: [0xbb; 32] },
    changes: [
      :keep,
      :flip(PlainList.of([3, 4])),
      :drop,
      :add(Range { first: 300, last: 305 }, Filter.decode(filter)),
    ],
  }

  base = "01000000" + "aa".repeat(32)
  next = "02010000" + "bb".repeat(32)
  listed = "04" + "00" + "01020300" + "02" + "03ac020505" + codec.hex(filter)
  expect codec.hex(encode(update)) == codec.hex("TAGU1") + base + next + listed + "13f8c351"
  expect decode(encode(update)) == update
}
