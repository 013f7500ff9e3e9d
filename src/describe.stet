// Says in words what's in an edition or an update, and what a check found.
import ./checker { HerdReport }
import ./editions { Edition }
import ./holds { Hold }
import ./sections { Filter, Section }
import ./updates { Name, Update }

pub fn counted(count: Int, noun: Str) -> Text {
  "{count.with_commas()} {noun}{if count == 1 { "" } else { "s" }}"
}

pub fn edition_lines(edition: Edition, file: [u8]) -> List<Text> {
  heading = "{Name.of(edition, file)}: {counted(edition.sections.size, "section")}, {counted(file.size, "byte")}"
  [heading] + edition.sections.map(section_line) + edition.holds.map(hold_line)
}

fn section_line(section: Section) -> Text {
  filter = section.filter else return "{section.range} damaged"
  "{section.range} {filter_text(filter)}"
}

fn hold_line(hold: Hold) -> Text {
  clear = hold.clear else return "herd {hold.herd} damaged"
  "herd {hold.herd} held, {counted(clear.offsets.size, "tag")} clear"
}

fn filter_text(filter: Filter) -> Text {
  layer_count = filter.cascade.layer_count()
  form: Text = if layer_count == 0 { "a plain list" } else { counted(layer_count, "layer") }
  "{filter.listed.name} tags in {form}, {filter.flipped.offsets.size.with_commas()} flipped, "
    + counted(filter.encode().size, "byte")
}

pub fn update_line(update: Update, file: [u8]) -> Text {
  flips = update.changes.sum(change => if change is :flip(list) { list.offsets.size } else { 0 })
  dropped = update.changes.count(change => change is :drop)
  added = update.changes.count(change => change is :add(_, _))
  "update from {update.base} to {update.next}: {counted(flips, "tag")} flipped, "
    + "{counted(dropped, "section")} dropped, {added.with_commas()} added, "
    + holds_text(update)
    + counted(file.size, "byte")
}

fn holds_text(update: Update) -> Text {
  changes = update.holds else return ""
  if changes.placed.is_empty() and changes.lifted.is_empty() { return "" }
  "{counted(changes.placed.size, "herd hold")} placed, {changes.lifted.size.with_commas()} lifted, "
}

// The ending of a check's last line.
pub fn herd_counts(report: HerdReport) -> Text {
  "; {counted(report.checked_count, "herd")} checked, {report.wrong_count.with_commas()} wrong"
}
