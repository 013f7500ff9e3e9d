// Herds, and the CSV that lists those which are held.
import csv
import ./rows
import ./sections { Range, Ranged, are_in_order }
import ./tags

// All the tags that begin with the same 4 to 14 digits, whether or not they're registered.
pub type Herd { pub readonly range: Range }
  claim is_herd(@range)

pub Herd is Ranged {
  spec fn covered(self) -> Range { @range }
}

// How many tags a herd has, from one with 14 digits to one with 4.
const herd_sizes: List<Int> = List.filled_by(11, i => Int(10).pow(i + 1))

fn is_herd(range: Range) -> Bool {
  size = range.last - range.first + 1
  herd_sizes.has(size) and range.first % size == 0
}

pub fn Herd.of(range: Range) -> Herd? {
  claim if result is some(herd) { herd.range == range }
  claim every herd: Herd {
    if herd.range == range { result == herd }
  }

  if is_herd(range) { Herd { range } } else { none }
}

// Spaces are skipped, as in a tag.
pub fn parse(text: Str) -> Herd? {
  digits = text.replace(" ", "")
  first = try tags.parse(digits.pad_end(tags.tag_digits, '0'))
  last = try tags.parse(digits.pad_end(tags.tag_digits, '9'))
  Herd.of(Range { first, last })
}

pub Herd is Shown {
  fn text(self) -> Text {
    // Its first and last tags differ by a 9 in each digit that isn't the herd's.
    nines = "{@range.last - @range.first}"
    tags.show(@range.first).first_bytes(tags.tag_digits - nines.size)
  }
}

// Lower tags come first, and a herd comes before any that begins with it.
pub fn Herd.rank(self) -> (Int, Int) { (@range.first, -@range.last) }

pub fn without(all: [Herd], removed: [Herd]) -> List<Herd> {
  claim every herd: Herd {
    result.has(herd) == (all.has(herd) and not removed.has(herd))
  }

  gone = Set.of(removed)
  all.filter(herd => not gone.has(herd))
}

pub type HerdList { pub readonly herds: List<Herd> }
  claim are_in_order(@herds)

pub fn HerdList.empty() -> HerdList { HerdList { herds: [] } }

// How many rows a list says that it has. A repeated row counts each time.
pub type HerdRowCount = Int where it >= 0

pub type Problem = no_header | nested(outer: Herd, inner: Herd)

Problem is Shown {
  fn text(self) -> Text {
    match self {
      :no_header => "the first line has to name the column herd"
      :nested(outer, inner) => "herd {inner} begins with herd {outer}, so a digit was lost"
    }
  }
}

// Takes herds in any order. One may be repeated, but not be inside another.
pub fn HerdList.of(listed: [Herd]) -> HerdList fails Problem {
  // It's refused only for two of its herds that have a tag in common.
  claim if fails problem {
    problem is :nested(outer, inner)
      and listed.has(outer)
      and listed.has(inner)
      and outer != inner
      and outer.range.covers(inner.range.first)
  }

  claim if succeeds {
    every herd: Herd { result.herds.has(herd) == listed.has(herd) }
  }

  var herds = List<Herd>()
  sorted = listed.sorted_by(herd => herd.rank())
  for i, herd in sorted {
    invariant every one: Herd { herds.has(one) == sorted[..i].has(one) }

    if herds.last() is some(previous) {
      if previous == herd { continue }
      if previous.range.last >= herd.range.first { fail :nested(previous, herd) }
    }

    herds.push(herd)
  }

  HerdList { herds }
}

pub type Parser { rows: csv.LineReader, herds: List<Herd> }

pub fn Parser.new() -> Parser { Parser { rows: csv.named_line_reader(','), herds: [] } }

// How many herds' rows it has read, counting a repeated one each time.
pub spec fn Parser.row_count(self) -> Int { @herds.size }

pub fn Parser.add_line(edit self, line: [u8]) {
  if not rows.read_line(edit @rows, line) { return }
  cell = @rows.get("herd") else fail Problem.no_header
  herd = parse(cell) else fail rows.Problem.bad_row(@rows.line, "a herd has to be 4 to 14 digits")
  @herds.push(herd)
}

pub fn Parser.finish(take self, expected_rows: HerdRowCount?) -> HerdList {
  claim if succeeds and expected_rows is some(expected) { (old self).row_count() == expected }
  claim if succeeds {
    every herd: Herd { result.herds.has(herd) == (old @herds).has(herd) }
  }

  // A list with no rows lifts every hold, so an empty file or a lone herd mustn't pass for one.
  if not @rows.names.has("herd") { fail Problem.no_header }
  rows.check_count(expected_rows, @herds.size)
  HerdList.of(@herds)
}
