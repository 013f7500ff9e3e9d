// What a list of changes means, and why a plan's changes are the right ones.
part of changes

// A section of the next edition: an old or added one, and the offsets to flip in it.
spec data Piece { section: Section, flips: List<Offset> }

Piece is Ranged {
  spec fn covered(self) -> Range { @section.range }
}

// How many of the old sections the changes use up.
spec fn used_by(changes: [Change]) -> Int { changes.count(change => change is not :add(_, _)) }

// What one change leaves, if `next` is the next old section.
spec fn pieces_of(change: Change, next: Section?) -> List<Piece> {
  match (change, next) {
    (:keep, some(section)) => [Piece { section, flips: [] }]
    (:flip(list), some(section)) => [Piece { section, flips: list.offsets }]
    (:add(range, filter), _) => [Piece { section: Section { range, filter }, flips: [] }]
    else => []
  }
}

spec fn pieces_after(sections: [Section], changes: [Change]) -> List<Piece> {
  last = changes.last() else return []
  earlier = changes[..changes.size - 1]
  pieces_after(sections, earlier) + pieces_of(last, sections.get(used_by(earlier)))
}

// Whether `section` has the piece's range, and gives its answers but for the flipped ones.
spec fn is_made_from(section: Section, piece: Piece) -> Bool {
  section.range == piece.section.range
    and section.filter is some(after)
    and piece.section.filter is some(before)
    and every offset: Offset {
      (after.status_at(offset) != before.status_at(offset)) == piece.flips.has(offset)
    }
}

spec fn Piece.is_right_about(self, entry: Entry) -> Bool {
  @section.range.covers(entry.tag())
    and (@section.answer(entry.tag()) == Answer.of(entry.status()))
      != @flips.has(entry.tag() - @section.range.first)
}

// Whether the changes use up these sections, and leave ones that are right for these entries.
spec fn correct(changes: [Change], sections: [Section], entries: [Entry]) -> Bool {
  pieces = pieces_after(sections, changes)
  used_by(changes) == sections.size
    and are_in_order(pieces)
    and every entry in entries {
      any piece in pieces { piece.is_right_about(entry) }
    }
    and every piece in pieces { piece.section.range.has_any(entries) }
    and (not stop_at_borders(sections)
      or every piece in pieces { piece.section.range.is_in_one_country() })
}

// Whether all that the changes leave lies from `low` up to just before `high`.
spec fn stay_between(changes: [Change], sections: [Section], low: Int, high: Int) -> Bool {
  every piece in pieces_after(sections, changes) {
    low <= piece.section.range.first and piece.section.range.last < high
  }
}

// Later changes only add pieces, and use up more sections.
proof fn pieces_only_grow(sections: [Section], changes: [Change], count: Int) {
  require 0 <= count <= changes.size

  claim pieces_after(sections, changes[..count]).is_prefix_of(pieces_after(sections, changes))
  claim used_by(changes[..count]) <= used_by(changes)
}

proof fn unused_sections_are_ignored(sections: [Section], unused: [Section], changes: [Change]) {
  require used_by(changes) <= sections.size

  claim pieces_after(sections + unused, changes) == pieces_after(sections, changes)
}

proof fn pieces_join(sections: [Section], changes: [Change], later: [Section], more: [Change]) {
  require used_by(changes) == sections.size

  claim pieces_after(sections + later, changes + more)
    == pieces_after(sections, changes) + pieces_after(later, more)

  if more.size == 0 {
    unused_sections_are_ignored(sections, later, changes)
  } else {
    pieces_join(sections, changes, later, more[..more.size - 1])
  }
}

// A plan is made a stretch of tags at a time. The next stretch runs from `low` to `high`.
proof fn plan_grows(
  changes: [Change],
  sections: [Section],
  entries: [Entry],
  more: [Change],
  more_sections: [Section],
  more_entries: [Entry],
  low: Int,
  high: Int,
) {
  require 0 <= low <= high
  require correct(changes, sections, entries), stay_between(changes, sections, 0, low)
  require correct(more, more_sections, more_entries), stay_between(more, more_sections, low, high)

  claim correct(changes + more, sections + more_sections, entries + more_entries)
  claim stay_between(changes + more, sections + more_sections, 0, high)

  pieces_join(sections, changes, more_sections, more)
}

proof fn additions_are_pieces(changes: [Change], added: [Section]) {
  require changes.size == added.size
  require every i, change in changes {
    change is :add(range, filter) and added[i] == Section { range, filter }
  }

  claim used_by(changes) == 0 and pieces_after([], changes).size == added.size
  claim every i, section in added { pieces_after([], changes)[i] == Piece { section, flips: [] } }

  if changes.size > 0 {
    additions_are_pieces(changes[..changes.size - 1], added[..added.size - 1])
  }
}

proof fn additions_stay_compact(changes: [Change], entries: [Entry], start: Int, end: Int) {
  require is_in_order(entries), 0 <= start <= end <= entries.size
  require add_compactly(changes, entries[start..end])

  claim add_compactly(changes, entries)

  prove every change in changes {
    if change is :add(range, filter) { filter.is_compact(range, entries) }
  } by {
    if change is :add(range, filter) { compact_in_whole(filter, range, entries, start, end) }
  }
}
