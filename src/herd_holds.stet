// A hold on a whole herd lies over the sections, which are the same with it or without it.
import ./herds { Herd, HerdList }
import ./lists { PlainList, list_bytes }
import ./register { Entry, Register }
import ./sections { Answer, Range, Ranged, are_in_order }
import ./tags { Tag }
import ./wire { Malformed }

// `clear` has the herd's tags that are registered as clear, counted from its first. It's a plain
// list, since a cascade would also match some tags that aren't registered. A hold that was damaged
// on its way to a reader keeps its herd, and has no list.
pub type Hold { pub readonly herd: Herd, pub readonly clear: PlainList? }
  claim if @clear is some(clear) {
    every offset in clear.offsets { @herd.range.first + offset <= @herd.range.last }
  }

pub fn Hold.placed(herd: Herd) -> Hold { Hold { herd, clear: PlainList.of([]) } }
pub fn Hold.damaged(herd: Herd) -> Hold { Hold { herd, clear: none } }

pub Hold is Ranged {
  spec fn covered(self) -> Range { @herd.range }
}

pub spec fn are_intact(holds: [Hold]) -> Bool {
  every hold in holds { hold.clear is not none }
}

pub fn Hold.lists(self, tag: Tag) -> Bool {
  @herd.range.covers(tag) and @clear is some(clear) and clear.has(tag - @herd.range.first)
}

// Whether the hold is intact, and lists just the tags of its herd that are registered as clear.
pub spec fn Hold.is_for(self, register: Register) -> Bool {
  @clear is not none and every tag: Tag {
    @lists(tag) == (@herd.range.covers(tag) and register.entries.has(Entry(tag, :clear)))
  }
}

pub spec fn are_for(holds: [Hold], list: HerdList, register: Register) -> Bool {
  every herd in list.herds {
    any hold in holds { hold.herd == herd }
  } and every hold in holds { list.herds.has(hold.herd) and hold.is_for(register) }
}

pub fn Hold.of(herd: Herd, register: Register) -> Hold {
  claim result.herd == herd and result.is_for(register)

  entries = register.between(herd.range.first, herd.range.last)
  Hold { herd, clear: PlainList.of(sections.offsets_with(:clear, entries, herd.range)) }
}

// Returns the tags that have to join the list or leave it, for it to agree with the register.
pub fn Hold.wrong_tags(self, register: Register) -> List<Tag> {
  proved require @clear is not none

  claim every tag: Tag {
    result.has(tag)
      == (@herd.range.covers(tag) and @lists(tag) != register.entries.has(Entry(tag, :clear)))
  }

  wrong = @list().toggled(Hold.of(@herd, register).list())
  wrong.offsets.map(offset => Tag(@herd.range.first + offset))
}

// `flipped` has whole tags, and those of other herds are ignored.
pub fn Hold.with_flips(self, flipped: PlainList) -> Hold {
  proved require @clear is not none

  claim result.herd == @herd and result.clear is not none
  claim every tag: Tag {
    if @herd.range.covers(tag) { (result.lists(tag) != @lists(tag)) == flipped.has(tag) }
  }

  Hold { herd: @herd, clear: @list().toggled(flipped.within(@herd.range.first, @herd.range.last)) }
}

fn Hold.list(self) -> read PlainList {
  proved require @clear is not none

  @clear else panic("the hold is intact")
}

pub fn herds_of(holds: [Hold]) -> List<Herd> {
  claim every herd: Herd {
    result.has(herd) == any hold in holds { hold.herd == herd }
  }

  holds.map(hold => hold.herd)
}

// Returns the hold on the tag's herd.
pub fn find(holds: [Hold], tag: Tag) -> read Hold? {
  proved require are_in_order(holds)

  claim if result is some(hold) { holds.has(hold) and hold.herd.range.covers(tag) }
  claim every hold in holds {
    if hold.herd.range.covers(tag) { result == hold }
  }

  at = holds.partition_point(hold => hold.herd.range.last < tag)
  if at < holds.size and holds[at].herd.range.covers(tag) { holds[at] } else { none }
}

// `by_section` is the answer that the tag would get if its herd weren't held.
pub fn Hold.answer(self, tag: Tag, by_section: Answer) -> Answer {
  proved require @herd.range.covers(tag)

  if @clear is none { return :damaged }
  match by_section {
    :damaged => :damaged
    :clear if @lists(tag) => :clear
    :clear | :held | :unknown => :held
  }
}

// A hold's record in a file is just its list.
pub spec fn Hold.bytes(self) -> List<u8> {
  if @clear is some(clear) { list_bytes(clear.offsets) } else { [] }
}

pub fn Hold.encode(self) -> List<u8> {
  proved require @clear is not none

  claim result == @bytes()

  var out = List<u8>()
  @list().write(edit out)
  out
}

pub fn Hold.decode(herd: Herd, bytes: [u8]) -> Hold fails Malformed {
  claim if succeeds { result.herd == herd and result.clear is not none }
  claim every hold: Hold {
    if hold.herd == herd and hold.clear is not none and bytes == hold.bytes() {
      succeeds and result == hold
    }
  }

  var input = wire.Reader(bytes)
  clear = PlainList.read(edit input)
  input.expect_end()
  if clear.offsets.last() is some(last) and herd.range.first + last > herd.range.last {
    fail Malformed {}
  }

  Hold { herd, clear }
}
