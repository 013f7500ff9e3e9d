import ./editions { Edition }
import ./samples { Animal, ireland, register_of, spaced_entries, statuses, uk }

fn read_back(changes: [Change]) -> List<Change> {
  var bytes = List<u8>()
  write(changes, edit bytes)
  var input = wire.Reader(bytes)
  read_changes = read(edit input)
  input.expect_end()
  read_changes
}

fn followed(edition: Edition, changes: [Change], number: u32) -> Edition {
  Edition(number, follow(edition.sections, changes), [])
}

// Each day keeps most of the day before's animals, so that sections are flipped as well as rebuilt.
data Day { removed: Size, changed: List<Animal> }

test "day after day, every registered tag gets its status" (first: List<Animal>, days: List<Day>) {
  section_size: SectionSize = each(2, 100)
  var animals = copy first
  var edition = Edition.build(register_of(animals), 1, section_size)
  for day in days {
    animals = animals[min(day.removed, animals.size)..] + day.changed
    changes = plan(edition.sections, register_of(animals), section_size)
    expect read_back(changes) == changes
    edition = followed(edition, changes, 1)
    for tag, status in statuses(animals) { expect edition.answer(tag).name == status.name }
    expect plan(edition.sections, register_of(animals), section_size).all(change => change == :keep)
  }
}

test "no section that an update makes has too many tags" (
  before: List<Animal>,
  after: List<Animal>,
) {
  section_size: SectionSize = each(1, 2, 5)
  edition = Edition.build(register_of(before), 1)

  // A standstill is what gets sections replaced.
  is_standstill = each(false, true)
  today = register_of(after + if is_standstill { all_held() } else { [] })
  for change in plan(edition.sections, today, section_size) {
    :add(range, _) = change else continue
    expect today.entries.count(entry => range.covers(entry.tag())) <= section_size
  }
}

fn all_held() -> List<Animal> {
  List.filled_by(40, serial => Animal { is_irish: false, serial, status: :held })
}

test "one hold is one flip, and lifting it restores the edition" {
  var entries = spaced_entries(ireland, 10, 1, 0) + spaced_entries(uk, 1000, 1000, 10)
  entries[15] = Entry(uk + 5000, :clear)
  before = Register.of(entries)
  entries[15] = Entry(uk + 5000, :held)
  edition = Edition.build(before, 1)
  changes = plan(edition.sections, Register.of(entries))
  expect changes == [:keep, :flip(PlainList.of([5000]))]

  with_hold = followed(edition, changes, 2)
  expect followed(with_hold, plan(with_hold.sections, before), 1) == edition
}

test "calves born inside a range get their status" {
  cows = spaced_entries(uk, 2000, 1000, 10)
  calves = spaced_entries(uk + 1, 100, 1000, 10)
  edition = Edition.build(Register.of(cows), 1)
  changes = plan(edition.sections, Register.of(cows + calves))
  expect changes is [:flip(_)]

  updated = followed(edition, changes, 2)
  expect (cows + calves).all(entry => updated.answer(entry.tag()) == Answer.of(entry.status()))
}

test "a standstill replaces the section in a few bytes" {
  edition = Edition.build(Register.of(spaced_entries(uk, 2000, 1000, 1)), 1)
  changes = plan(edition.sections, Register.of(spaced_entries(uk, 2000, 1000, 100)))
  expect changes is [:drop, :add(_, _)] and byte_count(changes) <= 20
}

test "a section that's replaced is split as a build would split it" {
  pilot = Edition.build(Register.of(spaced_entries(uk, 2, 299, 0)), 1, section_size: 100)
  today = Register.of(spaced_entries(uk, 300, 1, 100))
  expect followed(pilot, plan(pilot.sections, today, section_size: 100), 2).sections
      .map(s => s.range.first)
    == [uk, uk + 100, uk + 200]
}

test "new tags get their own range, and a range with no tags left is forgotten" {
  edition =
    Edition.build(Register.of(spaced_entries(ireland, 2, 1, 0) + spaced_entries(uk, 2, 1, 0)), 1)
  today = Register.of(spaced_entries(uk, 2, 1, 0) + spaced_entries(uk + 10, 1, 1, 100))
  updated = followed(edition, plan(edition.sections, today), 2)
  expect [ireland, uk, uk + 2, uk + 9, uk + 10].map(tag => updated.answer(tag))
    == [:unknown, :clear, :unknown, :unknown, :held]
}

test "neighbors on either side of a border don't share a range" {
  edition = Edition.build(Register.of(spaced_entries(uk + 1, 1, 1, 0)), 1)
  updated =
    followed(edition, plan(edition.sections, Register.of(spaced_entries(uk - 2, 4, 1, 0))), 2)
  expect updated.sections.map(section => (section.range.first, section.range.last))
    == [(uk - 2, uk - 1), (uk, uk), (uk + 1, uk + 1)]
}

test "changes that don't fit the edition are refused" {
  edition = Edition.build(Register.of(spaced_entries(uk, 2, 1, 0)), 1)
  expect followed(edition, [], 2) fails Malformed {}
  expect followed(edition, [:keep, :keep], 2) fails Malformed {}
  expect followed(
    edition,
    [:keep, addition(Section.of(spaced_entries(uk + 1, 2, 1, 0)))],
    2,
  ) fails Malformed {}
}
