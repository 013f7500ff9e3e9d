// Says in words what a command made, what's in an edition or an update, and what a check found.
import ./checker { HerdReport, Report }
import ./editions { Edition }
import ./herd_holds { Hold }
import ./register { Register }
import ./sections { Filter, Section }
import ./tags
import ./updates { Name, Update }

fn counted(count: Int, noun: Str) -> Text {
  "{count.with_commas()} {noun}{if count == 1 { "" } else { "s" }}"
}

pub fn built_line(edition: Edition, register: Register, file: [u8]) -> Text {
  "built {Name.of(edition, file)}: {counted(register.entries.size, "tag")} in "
    + "{counted(edition.sections.size, "section")}, {counted(file.size, "byte")}"
}

pub fn made_line(update: Update, file: [u8]) -> Text {
  "made an update from {update.base} to {update.next}: {counted(file.size, "byte")}"
}

pub fn applied_line(update: Update) -> Text { "updated to {update.next}" }

pub fn edition_lines(edition: Edition, file: [u8]) -> List<Text> {
  heading = "{Name.of(edition, file)}: {counted(edition.sections.size, "section")}, "
    + counted(file.size, "byte")

  [heading] + edition.sections.map(section_line) + edition.holds.map(hold_line)
}

fn section_line(section: Section) -> Text {
  filter = section.filter else return "{section.range} damaged"
  "{section.range} {filter_text(filter)}"
}

fn hold_line(hold: Hold) -> Text {
  clear = hold.clear else return "herd {hold.herd} damaged"
  "herd {hold.herd} held, {counted(clear.offsets.size, "tag")} clear"
}

fn filter_text(filter: Filter) -> Text {
  layer_count = filter.cascade.layer_count()
  form: Text = if layer_count == 0 { "a plain list" } else { counted(layer_count, "layer") }
  "{filter.listed.name} tags in {form}, {filter.flipped.offsets.size.with_commas()} flipped, "
    + counted(filter.encode().size, "byte")
}

pub fn update_line(update: Update, file: [u8]) -> Text {
  flips = update.changes.sum(change => if change is :flip(list) { list.offsets.size } else { 0 })
  dropped = update.changes.count(change => change is :drop)
  added = update.changes.count(change => change is :add(_, _))
  "update from {update.base} to {update.next}: {counted(flips, "tag")} flipped, "
    + "{counted(dropped, "section")} dropped, {added.with_commas()} added, "
    + holds_text(update)
    + counted(file.size, "byte")
}

fn holds_text(update: Update) -> Text {
  changes = update.changes_to_holds else return ""
  if changes.placed.is_empty() and changes.lifted.is_empty() { return "" }
  "{counted(changes.placed.size, "herd hold")} placed, {changes.lifted.size.with_commas()} lifted, "
}

// A check names the damaged sections, then the first wrong tags, and then the first wrong herds.
pub fn fault_lines(edition: Edition, of_tags: Report, of_herds: HerdReport) -> List<Text> {
  var lines = List<Text>()
  for section in edition.sections {
    if section.filter is none { lines.push("section {section.range} is damaged") }
  }

  for entry in of_tags.examples {
    answer = edition.answer(entry.tag())
    lines.push("{tags.show(entry.tag())} is {entry.status().name}, but reads as {answer.name}")
  }

  for wrong in of_herds.examples { lines.push("herd {wrong.herd} {wrong.fault.text}") }

  lines
}

// A check's last line. `of_herds` is none if it had no list of herds.
pub fn verdict_line(
  has_passed: Bool,
  register: Register,
  of_tags: Report,
  of_herds: HerdReport?,
) -> Text {
  "{if has_passed { "passed" } else { "FAILED" }}: "
    + "{counted(register.entries.size, "tag")} checked, "
    + "{of_tags.wrong_count.with_commas()} wrong, "
    + "{of_tags.cleared_count.with_commas()} cleared while held"
    + if of_herds is some(report) { herd_counts(report) } else { "" }
}

fn herd_counts(report: HerdReport) -> Text {
  "; {counted(report.checked_count, "herd")} checked, {report.wrong_count.with_commas()} wrong"
}
