import ./samples { spaced_entries, uk }

fn filter_of(entries: [Entry]) -> Filter {
  require not entries.is_empty()
  proved require is_in_order(entries)

  Section.of(entries).filter else panic("a new section has a filter")
}

// Works out the size of a plain list's filter from the format, with none of the program's code.
fn list_size(entries: [Entry], status: Status) -> Int {
  listed = entries.filter(entry => entry.status() == status)
  var size = 3 + varint_size(listed.size), next = entries[0].tag()
  for entry in listed {
    size += varint_size(entry.tag() - next)
    next = entry.tag() + 1
  }

  size
}

fn varint_size(number: Int) -> Int {
  if number < 128 { 1 } else { 1 + varint_size(number / 128) }
}

test "a section is exact, reads back, and is no larger than either plain list" {
  entries = spaced_entries(uk, each(1, 12, 600), each(1, 1_000_000), each(0, 2, 50, 98, 100))
  section = Section.of(entries)
  expect entries.all(entry => section.answer(entry.tag()) == Answer.of(entry.status()))

  bytes = filter_of(entries).encode()
  expect Filter.decode(bytes) == section.filter
  expect bytes.size <= min(list_size(entries, :held), list_size(entries, :clear))
}

test "scattered holds use layers, and a standstill lists the few that are clear" {
  expect filter_of(spaced_entries(uk, 2000, 1000, 10))
    is Filter { listed: :held, cascade: :layer(_, _), .. }
  expect filter_of(spaced_entries(uk, 2000, 1000, 100))
    is Filter { listed: :clear, cascade: :list(_), .. }
}

// This only pays in tiny sections, where a layer's own header counts for much.
test "the commoner status is listed if that's smaller" {
  entries = spaced_entries(uk, 2, 1, 0) + spaced_entries(uk + 1_000_000_000, 1, 1, 100)
  expect filter_of(entries) == Filter { listed: :clear, cascade: :list(PlainList.of([0, 1])) }
}

test "a flip changes one tag, reads back, and leaves no trace once it's undone" {
  filter = filter_of(spaced_entries(uk, 100, 1000, 10))
  flips = PlainList.of([0, 7000])
  flipped = filter.with_flips(flips)
  changed = List
    .filled_by(100, i => Offset(i * 1000))
    .filter(offset => flipped.status_at(offset) != filter.status_at(offset))

  expect changed == [0, 7000]
  expect Filter.decode(flipped.encode()) == flipped
  expect flipped.with_flips(flips) == filter
}

test "a section that has lost its filter clears nothing" {
  section = Section { range: Range { first: 10, last: 12 }, filter: none }
  expect [9, 10, 12, 13].map(tag => section.answer(tag)) == [:unknown, :damaged, :damaged, :unknown]
}

test "any bytes are a filter or are refused" (bytes: List<u8>, offset: Offset) {
  filter = Filter.decode(bytes) catch _ { return }
  _ = filter.status_at(offset)
}
