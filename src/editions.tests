import ./samples { Animal, herd, ireland, register_of, statuses, uk }

test "every registered tag gets its status" (animals: List<Animal>) {
  edition = Edition.build(register_of(animals), 1, section_size: each(1, 3, 100))
  for tag, status in statuses(animals) { expect edition.answer(tag).name == status.name }
}

test "a section ends when it's full, or at a border" {
  edition = Edition.build(Register.of(herd(ireland, 2, 10, 0) + herd(uk, 4, 10, 0)), 1, 3)
  expect edition.sections.map(section => (section.range.first, section.range.last))
    == [(ireland, ireland + 10), (uk, uk + 20), (uk + 30, uk + 30)]

  outside = [0, ireland - 1, ireland + 11, uk - 1, uk + 21, uk + 29, uk + 31, tags.tag_count - 1]
  expect outside.all(tag => edition.answer(tag) == :unknown)
}

test "an empty register knows no tag" (tag: Tag) {
  expect Edition.build(Register.of([]), 1).answer(tag) == :unknown
}

test "the lowest and highest tags" {
  highest = tags.tag_count - 1
  edition =
    Edition.build(Register.of([Entry(highest, :held), Entry(0, :held), Entry(1, :clear)]), 1)
  expect [0, 1, highest].map(tag => edition.answer(tag)) == [:held, :clear, :held]
}
