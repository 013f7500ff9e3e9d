fn parse(text: Str) -> List<(Tag, Status)> {
  var parser = Parser()
  for line in text.lines() { parser.add_line(line) }
  parser.finish(none).entries.map(entry => (entry.tag(), entry.status()))
}

test "rows are sorted, and a repeated one counts once" {
  expect parse("tag,status\n000000000000009,held\n\n000000000000002,clear\n000000000000009,held")
    == [(2, :clear), (9, :held)]
}

test "columns are found by name, and others are ignored" {
  expect parse("keeper,status,tag\r\n\"Hill, J\", held ,000 000000000007\r\n") == [(7, :held)]
}

test "a register needs its header, and an animal's row" {
  expect parse(each("tag,status", "tag,status\n", "\ntag,status\r\n\r\n\n")) fails :no_rows
  expect parse(each("", "\n", "tag,sta", "000000000000007,held\n")) fails :no_header_or_rows
  expect parse("tag,state\n000000000000007,held\n") fails :no_header
}

test "a doubtful row is refused, and not skipped" {
  row = each(
    "00000000000007,held",
    "000000000000007,hel",
    "000000000000007,",
    "000000000000007",
    "000000000000007,clear,held",
    "000000000000007,\"held",
  )

  expect parse("tag,status\n000000000000001,held\n{row}\n") fails :bad_row(3, _)
}

test "stray quotes can't hide a held animal in another's row" {
  text = each(
    "tag,status,keeper\n000000000000001,clear,\"\n000000000000002,held,\"\n",
    "keeper,tag,status\n\",000000000000002,held\n\",000000000000001,clear\n",
    "tag,keeper,status\n000000000000002,\",held\n000000000000001,\",clear\n",
  )

  expect parse(text) fails :bad_row(2, _)
}

test "stray quotes can't hide a row that would have been refused" {
  text = "tag,status,keeper\n000000000000001,clear,\"\n000000000000002,Held,\"\n"
  expect parse(text) fails :bad_row(2, _)
}

test "stray quotes can't hide a row in the header" {
  expect parse("tag,status,\"\n000000000000002,held,\"\n") fails :bad_row(1, _)
}

test "an address has to be on one line" {
  text = "keeper,tag,status\n\"Hill Farm,\nheld by J Hill\",000000000000007,held\n"
  expect parse(text) fails :bad_row(2, _)
  expect parse(text.replace(",\n", ", ")) == [(7, :held)]
}

test "a note may name a tag or a status, on one line" {
  notes =
    each("\"dam:\n000000000000001\",x", "\"was\nheld\",x", "\"a\nb\",\"000000000000001,held\"")
  start = "tag,status,note,more\n000000000000007,clear,"
  expect parse(start + notes) fails :bad_row(2, _)
  expect parse(start + notes.replace("\n", " ")) == [(7, :clear)]
}

test "a line break is refused in a tag or a status, and without quotes" {
  row = each(
    "000000000000007,\"held\r\",x",
    "000000000000007,\"held\n\",x",
    "\"000000000000007\n\",held,x",
    "000000000000007,clear,x\r000000000000008,held,x",
    "000000000000007,held,x\r\r",
  )

  expect parse("tag,status,note\n{row}\n") fails :bad_row(2, _)
}

test "a tag can't be both held and clear" {
  expect parse(
    "tag,status\n000000000000007,held\n000000000000001,held\n000000000000007,clear"
  ) fails :conflict(7)
}

type Remark = plain | ditto | address | split_address
type Typo = in_tag | in_status | lost_cell

// A row has two columns of remarks, which the parser ignores.
data Row { status: Status, keeper: Remark, note: Remark }

table cell_of(remark: Remark) -> Str {
  :plain         => "J Hill"
  :ditto         => "\""
  :address       => "\"Hill Farm, Long Lane, held by J Hill, Ayr, KA7\""
  :split_address => "\"Hill Farm, Long Lane,\nheld by J Hill, Ayr, KA7\""
}

// The four columns can come in any order.
type Layout = [u8; 4]

fn line_of(cells: [Text], layout: Layout) -> Text {
  columns = List.filled_by(cells.size, i => i).sorted_by(i => layout[i])
  columns.map(i => cells[i]).join(",") + "\n"
}

test "a register is refused, or else every row counts" (
  rows: List<Row>,
  layout: Layout,
  mistake: (Typo, u8)?,
) {
  var text = line_of(["tag", "status", "keeper", "note"], layout)
  for i, row in rows {
    var cells: List<Text> = [tags.show(i), row.status.name, cell_of(row.keeper), cell_of(row.note)]
    if mistake is some((typo, at)) and Int(at) % rows.size == i {
      match typo {
        :in_tag => cells[0] = cells[0][1..]
        :in_status => cells[1] = cells[1].upper_ascii()
        :lost_cell => cells.truncate(3)
      }
    }

    text.add(line_of(cells, layout))
  }

  has_bad_remark =
    rows.any(row => [row.keeper, row.note].any(one => one is :ditto | :split_address))
  if rows.is_empty() {
    expect parse(text) fails :no_rows
  } else if has_bad_remark or mistake is not none {
    expect parse(text) fails :bad_row(_, _)
  } else {
    expect parse(text) == List.filled_by(rows.size, i => (Tag(i), rows[i].status))
  }
}

// What a note may be made of.
table Piece | text: Str {
  word      | "Hill"
  comma     | ","
  quote     | "\""
  lf        | "\n"
  cr        | "\r"
  held_row  | "000000000000099,held,"
  bad_row   | "UK000000000000099,Held,"
}

type Note = List<Piece> where it.size <= 4
type Notes = List<Note> where 1 <= it.size <= 4

fn text_of(note: Note) -> Text { note.map(piece => piece.text).join("") }

fn quoted(note: Note) -> Text { "\"" + text_of(note).replace("\"", "\"\"") + "\"" }

test "in a register that's accepted, each line is empty or an animal's row" (
  notes: Notes,
  is_quoted: Bool,
) {
  var body = ""
  for i, note in notes {
    body.add("{tags.show(i)},clear,{if is_quoted { quoted(note) } else { text_of(note) }}\n")
  }

  entries = parse("tag,status,note\n" + body) catch _ { return }

  // This takes the lines as a person would see them, and knows nothing of quotes.
  lines = body.split_in(ascii_set("\r\n")).filter(line => not line.is_empty())
  seen = lines.map(line => line.split(',').list().first_items(2).join(","))
  expect Set.of(entries.map(((tag, status)) => "{tags.show(tag)},{status.name}")) == Set.of(seen)
}

test "a quoted cell is refused exactly when it has a line break, at the line where its row starts" (
  heading: Note,
  notes: Notes,
  layout: Layout,
) {
  (ending, gap) = (each("\n", "\r\n"), each(0, 1))
  rows: List<List<Text>> = [["tag", "status", quoted(heading)]]
    + List.filled_by(notes.size, i => [tags.show(i), "held", quoted(notes[i])])
  text =
    rows.map(row => ending.repeat(gap) + line_of(row, layout).trim_suffix("\n") + ending).join("")

  if ([heading] + notes).find_where(note => note.has(:lf) or note.has(:cr)) is some(i) {
    expect parse(text) fails :bad_row(line, _) and line == (i + 1) * (gap + 1)
  } else {
    expect parse(text) == List.filled_by(notes.size, i => (Tag(i), Status.held))
  }
}
