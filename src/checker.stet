// Tests an edition against the register, by looking up every tag as a reader would, and against the
// list of held herds.
import ./edition_file
import ./editions { Edition }
import ./herd_holds
import ./herds { Herd, HerdList }
import ./register { Entry, Register }
import ./sections { Answer, Range, Section, are_in_order }

const max_examples = 10

pub data Report {
  wrong_count: Size,      // how many registered tags don't get their status as the answer
  examples: List<Entry>,  // the first few of those
  cleared_count: Size,    // how many of them are held animals that would be cleared to travel
}

// Whether the edition gives every registered tag its status.
pub spec fn is_exact(edition: Edition, register: Register) -> Bool {
  every entry in register.entries { edition.answer(entry.tag()) == Answer.of(entry.status()) }
}

pub fn check(edition: Edition, register: Register) -> Report {
  spec wrong =
    register.entries.filter(entry => { edition.answer(entry.tag()) != Answer.of(entry.status()) })

  claim (result.wrong_count == 0) == is_exact(edition, register)

  // It counts every wrong answer, and names the first ten.
  claim result.wrong_count == wrong.size
  claim result.examples == wrong[..min(wrong.size, 10)]

  // It counts every held animal that would be let through, and no others.
  claim result.cleared_count == register.entries.count(entry => {
    entry.status() == :held and edition.answer(entry.tag()) == :clear
  })

  var report = Report { wrong_count: 0, examples: [], cleared_count: 0 }
  for entry in register.entries {
    answer = edition.answer(entry.tag())
    if answer == Answer.of(entry.status()) { continue }
    report.wrong_count += 1
    if answer == :clear { report.cleared_count += 1 }
    if report.examples.size < max_examples { report.examples.push(entry) }
  }

  report
}

pub data WrongHerd { herd: Herd, fault: Fault }

pub table Fault | text: Str {
  not_in_full   | "isn't held in full"
  not_listed    | "is held, but isn't listed"
}

pub data HerdReport {
  checked_count: Int,         // how many herds are listed or held
  wrong_count: Size,          // how many of them are wrong
  examples: List<WrongHerd>,  // the first few of those
}

pub fn check_herds(edition: Edition, register: Register, list: HerdList) -> HerdReport {
  claim (result.wrong_count == 0) == edition.holds_just(list, register)

  // Each herd that it names has the fault that it's named for.
  claim every example in result.examples {
    match example.fault {
      :not_in_full =>
        list.herds.has(example.herd) and not edition.holds_in_full(example.herd, register)
      :not_listed => not list.herds.has(example.herd)
        and any hold in edition.holds { hold.herd == example.herd }
    }
  }

  partial = list.herds.filter(herd => not is_held_in_full(edition, herd, register))
  unlisted = herds.without(herd_holds.herds_of(edition.holds), list.herds)
  var wrong = partial.map(herd => WrongHerd { herd, fault: :not_in_full })
    + unlisted.map(herd => WrongHerd { herd, fault: :not_listed })

  wrong.sort_by(one => one.herd.rank())
  HerdReport {
    checked_count: list.herds.size + unlisted.size,
    wrong_count: wrong.size,
    examples: wrong.first_items(max_examples),
  }
}

// A herd can have too many tags to look up each. But one only fails to read as held if the hold
// lists it, or if the hold or its section is damaged.
fn is_held_in_full(edition: Edition, herd: Herd, register: Register) -> Bool {
  claim result == edition.holds_in_full(herd, register)

  (first, last) = (herd.range.first, herd.range.last)
  hold = herd_holds.find(edition.holds, first) else return false
  if hold.herd != herd { return false }
  clear = hold.clear else return register.has_all(first, last)
  for offset in clear.offsets {
    tag = first + offset
    if not register.has(tag) and edition.answer(tag) != :held { return false }
  }

  overlapping(edition.sections, herd.range).all(section => {
    section.filter is not none
      or register.has_all(max(first, section.range.first), min(last, section.range.last))
  })
}

fn overlapping(all: [Section], range: Range) -> [Section] {
  proved require are_in_order(all)

  claim every section in result { all.has(section) }
  claim every section in all {
    if section.range.last >= range.first and section.range.first <= range.last {
      result.has(section)
    }
  }

  rest = all[all.partition_point(section => section.range.last < range.first)..]
  rest[..rest.partition_point(section => section.range.first <= range.last)]
}

// Reads the bytes back and tests them before anyone can save them. Encoding is proved, so this only
// guards against a fault in the machine, which would otherwise reach every reader.
pub fn encode_checked(edition: Edition, register: Register, list: HerdList) -> List<u8> {
  proved require edition.is_intact() and is_exact(edition, register)
  proved require edition.holds_just(list, register)

  claim edition_file.is_file_of(result, edition)
  claim is_exact(edition_file.decode(result), register)
  claim edition_file.decode(result).holds_just(list, register)

  // The tests below never fail.
  claim never panics except ["deep recursion", edition_file.header_is_too_large]
  claim terminates

  bytes = edition_file.encode(edition)
  read = edition_file.decode(bytes) catch _ { panic("a new edition can't be read back") }
  if check(read, register).wrong_count > 0 { panic("a new edition disagrees with its register") }
  if check_herds(read, register, list).wrong_count > 0 {
    panic("a new edition disagrees with its list of herds")
  }

  bytes
}
