// Reads a command's inputs, and says which of them is at fault if one is refused.
import io
import ./edition_file
import ./editions { Edition }
import ./failures { Trouble }
import ./herds { HerdList, HerdRowCount }
import ./register { Register, RowCount }

pub fn read_register(take input: io.Reader, rows: RowCount?) -> Register {
  claim if succeeds { not result.entries.is_empty() }

  read_csv("the register", input, register.Parser(), register.Parser.add_line, p => p.finish(rows))
}

// Returns none if there's no list, which isn't the same as a list with no herds.
pub fn read_herds(source: Path?, rows: HerdRowCount?) -> HerdList? {
  claim if succeeds { (result is none) == (source is none) }

  input = io.reader(try source)
  read_csv("the list of herds", input, herds.Parser(), herds.Parser.add_line, p => p.finish(rows))
}

// Gives the parser each line. Whatever it refuses is reported under the input's name.
fn read_csv<Parser, Parsed, E: Shown>(
  name: Str,
  take input: io.Reader,
  take parser: Parser,
  add_line: fn(edit Parser, [u8]) fails E,
  finish: fn(take Parser) -> Parsed fails E,
) -> Parsed {
  {
    input.each_line(line => add_line(edit parser, line))
    finish(parser)
  } catch e {
    if e is io.Error(error) { fail error }
    fail Trouble { message: "{name}: {e}" }
  }
}

pub fn read_edition(file: Path) -> Edition { decode_edition(io.read(file), file) }

pub fn decode_edition(bytes: [u8], file: Path) -> Edition {
  edition_file.decode(bytes) catch reason { fail unreadable(file, reason) }
}

pub fn unreadable(file: Path, reason: edition_file.Unreadable) -> Trouble {
  Trouble { message: "{file}: {reason.message}" }
}
