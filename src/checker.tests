import ./herd_holds { Hold }
import ./samples { ireland, list_named, spaced_entries, uk }
import ./tags { Status }

test "wrong answers are counted, and the first ten are named" {
  edition =
    Edition.build(Register.of(spaced_entries(uk, 30, 1, 0) + spaced_entries(uk + 30, 5, 1, 100)), 1)
  unknown = spaced_entries(ireland, 2, 1, 0)
  newly_held = spaced_entries(uk, 20, 1, 100)
  today = Register.of(unknown + newly_held + spaced_entries(uk + 20, 13, 1, 0))
  expect check(edition, today)
    == Report { wrong_count: 2 + 20 + 3, examples: unknown + newly_held[..8], cleared_count: 20 }
}

fn lines_of(report: HerdReport) -> List<Text> {
  report.examples.map(wrong => "{wrong.herd} {wrong.fault.name}")
}

test "wrong herds are counted, and the ten with the lowest tags are named" {
  register = Register.of([])
  edition = Edition.build(register, 1, list: list_named(["1000", "20000", "3000", "5000", "9000"]))
  listed: List<Text> = ["10000", "2000", "3000"] + List.filled_by(8, i => "400{i}")
  report = check_herds(edition, register, list_named(listed))
  expect report.checked_count == 15 and report.wrong_count == 14
  expect lines_of(report)
    == ["1000 not_listed", "10000 not_in_full", "2000 not_in_full", "20000 not_listed"]
      + List.filled_by(6, i => "400{i} not_in_full")
}

// The first 30 tags make three herds, which are small enough to be full, and to look up every tag.
type Pen = [Status?; 30]

fn pen_register(pen: Pen) -> Register {
  Register.of(List.filled_by(30, i => i).filter_map(i => pen[i].map(status => Entry(i, status))))
}

fn pen_list(is_in: [Bool; 3]) -> HerdList {
  list_named([0, 1, 2].filter(i => is_in[i]).map(i => i.zero_pad(14)))
}

test "a listed herd is right exactly when each of its unregistered tags reads as held" (
  before: Pen,
  changed: Pen,
  is_held: [Bool; 3],
  is_listed: [Bool; 3],
  lost_sections: List<u8>,
  lost_hold: u8?,
) {
  built = Edition.build(pen_register(before), 1, 4, pen_list(is_held))
  var sections = copy built.sections, holds = copy built.holds
  for at in lost_sections {
    if not sections.is_empty() { sections[Int(at) % sections.size].filter = none }
  }

  if lost_hold is some(at) and not holds.is_empty() {
    holds[Int(at) % holds.size] = Hold.damaged(holds[Int(at) % holds.size].herd)
  }

  edition = Edition(1, sections, holds)
  today = each(before, changed, [some(Status.held); 30])
  expected = [0, 1, 2].filter_map(i => {
    is_full = is_held[i]
      and List
        .filled_by(10, j => 10 * i + j)
        .all(tag => today[tag] is not none or edition.answer(tag) == :held)
    if is_listed[i] and not is_full { return "{i.zero_pad(14)} not_in_full" }
    if is_held[i] and not is_listed[i] { "{i.zero_pad(14)} not_listed" } else { none }
  })

  report = check_herds(edition, pen_register(today), pen_list(is_listed))
  expect lines_of(report) == expected and report.wrong_count == expected.size
  expect report.checked_count == [0, 1, 2].count(i => is_held[i] or is_listed[i])
}
