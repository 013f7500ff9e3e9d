// Tests an edition against the register, by looking up every tag as a reader would.
import ./edition_file
import ./editions { Edition }
import ./register { Entry, Register }
import ./sections { Answer }

const max_examples = 10

pub data Report {
  wrong_count: Size,      // how many registered tags don't get their status as the answer
  examples: List<Entry>,  // the first few of those
  cleared_count: Size,    // how many of them are held animals that would be cleared to travel
}

// Whether the edition gives every registered tag its status.
pub spec fn is_exact(edition: Edition, register: Register) -> Bool {
  every entry in register.entries { edition.answer(entry.tag()) == Answer.of(entry.status()) }
}

pub fn check(edition: Edition, register: Register) -> Report {
  spec wrong =
    register.entries.filter(entry => { edition.answer(entry.tag()) != Answer.of(entry.status()) })

  claim (result.wrong_count == 0) == is_exact(edition, register)

  // It counts every wrong answer, and names the first ten.
  claim result.wrong_count == wrong.size
  claim result.examples == wrong[..min(wrong.size, 10)]

  // It counts every held animal that would be let through, and no others.
  claim result.cleared_count == register.entries.count(entry => {
    entry.status() == :held and edition.answer(entry.tag()) == :clear
  })

  var report = Report { wrong_count: 0, examples: [], cleared_count: 0 }
  for entry in register.entries {
    answer = edition.answer(entry.tag())
    if answer == Answer.of(entry.status()) { continue }
    report.wrong_count += 1
    if answer == :clear { report.cleared_count += 1 }
    if report.examples.size < max_examples { report.examples.push(entry) }
  }

  report
}

// Reads the bytes back and tests them before anyone can save them. Encoding is proved, so this is a
// second line of defense, as against a fault in the machine that builds a file for every reader.
pub fn encode_checked(edition: Edition, register: Register) -> List<u8> {
  proved require edition.is_intact() and is_exact(edition, register)

  claim edition_file.is_file_of(result, edition)
  claim is_exact(edition_file.decode(result), register)

  // The tests below never fail.
  claim never panics except ["deep recursion", edition_file.header_is_too_large]
  claim terminates

  bytes = edition_file.encode(edition)
  read = edition_file.decode(bytes) catch _ { panic("a new edition can't be read back") }
  if check(read, register).wrong_count > 0 { panic("a new edition disagrees with its register") }
  bytes
}
