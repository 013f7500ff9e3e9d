// The rules for rows of CSV, which are the same for the register and for the list of held herds.
import csv

pub type Problem = wrong_count(expected: Int, found: Size) | bad_row(line: Int, reason: Text)

Problem is Shown {
  fn text(self) -> Text {
    match self {
      :wrong_count(expected, found) => {
        "expected {expected.with_noun("row")}, but found {found.with_commas()}"
      }
      :bad_row(line, reason) => "line {line}: {reason}"
    }
  }
}

// Returns whether the line is a row, which `reader` then has. The header and an empty line aren't.
pub fn read_line(edit reader: csv.LineReader, line: [u8]) -> Bool fails Problem {
  outcome = reader.add_line(line)
  if outcome is :invalid(kind) { fail :bad_row(reader.error_line(), "{kind.message()}") }

  // Two stray quotes, such as ditto marks, would make the lines between them into one valid cell. A
  // held animal or herd there would be left out, and could then read as clear.
  if reader.is_mid_row() or line.has('\r') {
    fail :bad_row(reader.line, "a cell has a line break in it, or a quote isn't closed")
  }

  outcome is :row
}

// A file that's cut off at the end of a row looks whole, so only its stated count can show it.
pub fn check_count(stated: Int?, found: Size) fails Problem {
  if stated is some(expected) and expected != found { fail :wrong_count(expected, found) }
}
