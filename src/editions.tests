import ./samples {
  Animal, HerdOf, digits_of, expected_answer, herd_named, ireland, list_named, register_of,
  spaced_entries, statuses, tags_to_try, uk,
}

test "every registered tag gets its status" (animals: List<Animal>) {
  edition = Edition.build(register_of(animals), 1, section_size: each(1, 3, 100))
  for tag, status in statuses(animals) { expect edition.answer(tag).name == status.name }
}

test "a section ends when it's full, or at a border" {
  edition = Edition.build(
    Register.of(spaced_entries(ireland, 2, 10, 0) + spaced_entries(uk, 4, 10, 0)),
    1,
    3,
  )
  expect edition.sections.map(section => (section.range.first, section.range.last))
    == [(ireland, ireland + 10), (uk, uk + 20), (uk + 30, uk + 30)]

  outside = [0, ireland - 1, ireland + 11, uk - 1, uk + 21, uk + 29, uk + 31, tags.tag_count - 1]
  expect outside.all(tag => edition.answer(tag) == :unknown)
}

test "an empty register knows no tag" (tag: Tag) {
  expect Edition.build(Register.of([]), 1).answer(tag) == :unknown
}

test "the lowest and highest tags" {
  highest = tags.tag_count - 1
  edition =
    Edition.build(Register.of([Entry(highest, :held), Entry(0, :held), Entry(1, :clear)]), 1)
  expect [0, 1, highest].map(tag => edition.answer(tag)) == [:held, :clear, :held]
}

test "holding herds changes the answers of just their unregistered tags" (
  animals: List<Animal>,
  drawn: List<HerdOf>,
) {
  (register, registered, listed) = (register_of(animals), statuses(animals), digits_of(drawn))
  section_size: SectionSize = each(2, 100)
  unheld = Edition.build(register, 1, section_size)
  edition = Edition.build(register, 1, section_size, list_named(listed))
  for tag in tags_to_try() {
    expect edition.answer(tag).name
      == expected_answer(tag, registered, listed, unheld.answer(tag).name)
  }
}

test "the lowest and highest herds, with no registered animal" {
  highest = tags.tag_count - 1
  edition = Edition.build(Register.of([]), 1, list: list_named(["0000", "99999999999999"]))
  expect [0, 99_999_999_999, highest - 9, highest].all(tag => edition.answer(tag) == :held)
  expect [100_000_000_000, highest - 10].all(tag => edition.answer(tag) == :unknown)
}

test "damage to a section or to a hold shows in a held herd" {
  sound = Edition.build(Register.of(spaced_entries(uk, 2, 2, 0)), 1, list: list_named(["8260"]))
  tried = [uk, uk + 1, uk + 3]
  expect tried.map(tag => sound.answer(tag)) == [:clear, :held, :held]

  no_section = Edition(1, [Section { ..sound.sections[0], filter: none }], sound.holds)
  expect tried.map(tag => no_section.answer(tag)) == [:damaged, :damaged, :held]

  no_hold = Edition(1, sound.sections, [Hold.damaged(herd_named("8260"))])
  expect tried.map(tag => no_hold.answer(tag)) == [:damaged, :damaged, :damaged]
  expect sound.is_intact() and not no_section.is_intact() and not no_hold.is_intact()
}
