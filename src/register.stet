// The national register, which says of each tag whether it's held, and the CSV that it's read from.
import csv
import ./rows
import ./tags { Status, Tag }

// A register can have hundreds of millions of entries, so each is one number: twice the tag, plus
// one if it's held.
pub type Entry { code: Code }
type Code = Int where 0 <= it < 2 * tags.tag_count

pub fn Entry.new(tag: Tag, status: Status) -> Entry {
  claim result.tag() == tag and result.status() == status

  Entry { code: 2 * tag + Int(status == :held) }
}

pub fn Entry.tag(self) -> Tag { @code / 2 }

pub fn Entry.status(self) -> Status {
  if @code % 2 == 1 { :held } else { :clear }
}

pub spec fn is_in_order(entries: [Entry]) -> Bool {
  every i in 0..entries.size {
    every j in i + 1..entries.size { entries[i].tag() < entries[j].tag() }
  }
}

pub type Register { pub readonly entries: List<Entry> }
  claim is_in_order(@entries)

pub fn Register.has(self, tag: Tag) -> Bool {
  claim result == any entry in @entries { entry.tag() == tag }

  at = @entries.partition_point(entry => entry.tag() < tag)
  at < @entries.size and @entries[at].tag() == tag
}

// It stops at the first gap, so it takes no more steps than the register has tags.
pub fn Register.has_all(self, first: Tag, last: Tag) -> Bool {
  claim result == every tag: Tag {
    if first <= tag <= last { @has(tag) }
  }

  for tag in first..last + 1 {
    if not @has(tag) { return false }
  }

  true
}

pub fn Register.between(self, first: Tag, last: Tag) -> [Entry] {
  claim is_in_order(result)
  claim every entry in result { @entries.has(entry) and first <= entry.tag() <= last }
  claim every entry in @entries {
    if first <= entry.tag() <= last { result.has(entry) }
  }

  rest = @entries[@entries.partition_point(entry => entry.tag() < first)..]
  rest[..rest.partition_point(entry => entry.tag() <= last)]
}

// How many rows an export says that it has. A repeated row counts each time.
pub type RowCount = Int where it >= 1

pub type Problem = no_header | no_rows | no_header_or_rows | conflict(Tag)

Problem is Shown {
  fn text(self) -> Text {
    match self {
      :no_header => "the first line has to name the columns tag and status"
      :no_rows => "it has no rows"
      :no_header_or_rows => "{Problem.no_rows}, and {Problem.no_header}"
      :conflict(tag) => "{tags.show(tag)} is listed as both held and clear"
    }
  }
}

// Takes entries in any order. One may be repeated, but not contradicted.
pub fn Register.of(take entries: List<Entry>) -> Register fails Problem {
  // It's refused only for a tag that really is listed as both held and clear.
  claim if fails problem {
    problem is :conflict(tag) and entries.has(Entry(tag, :held)) and entries.has(Entry(tag, :clear))
  }

  claim if succeeds {
    every entry in old entries { result.entries.has(entry) }
  }

  claim if succeeds {
    every entry in result.entries { (old entries).has(entry) }
  }

  entries.sort_by_int(entry => entry.code)
  entries.dedup()
  for i in 1..entries.size {
    if entries[i - 1].tag() == entries[i].tag() { fail :conflict(entries[i].tag()) }
  }

  Register { entries }
}

// Reads CSV a line at a time, so that only the entries are kept in memory.
pub type Parser { rows: csv.LineReader, entries: List<Entry> }

pub fn Parser.new() -> Parser { Parser { rows: csv.named_line_reader(','), entries: [] } }

// How many animals' rows it has read, counting a repeated one each time.
pub spec fn Parser.row_count(self) -> Int { @entries.size }

pub fn Parser.add_line(edit self, line: [u8]) {
  if rows.read_line(edit @rows, line) { @entries.push(read_entry(@rows)) }
}

pub fn Parser.finish(take self, expected_rows: RowCount?) -> Register {
  // It gives a register only if the count is right, and never blames a count that's right.
  spec is_count_right = if expected_rows is some(expected) { (old self).row_count() == expected }

  claim if succeeds { is_count_right and not result.entries.is_empty() }
  claim if fails problem and is_count_right and (old self).row_count() > 0 {
    problem is :conflict(_)
  }

  if @entries.is_empty() {
    has_header = @rows.names.has("tag") and @rows.names.has("status")
    fail if has_header { Problem.no_rows } else { Problem.no_header_or_rows }
  }

  rows.check_count(expected_rows, @entries.size)
  Register.of(take @entries)
}

fn read_entry(row: csv.LineReader) -> Entry {
  tag_cell = row.get("tag") else fail Problem.no_header
  status_cell = row.get("status") else fail Problem.no_header
  tag = tags.parse(tag_cell) else fail rows.Problem.bad_row(row.line, "a tag has to be 15 digits")
  status = Status.from_name(status_cell.trim())
    else fail rows.Problem.bad_row(row.line, "a status has to be held or clear")

  Entry(tag, status)
}
