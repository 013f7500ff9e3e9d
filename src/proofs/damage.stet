// Why damage to a byte of a file can't give a wrong answer.
part of edition_file

// Whichever byte of a sound file is changed, the file is refused, or else each tag is reported as
// damaged or keeps its answer.
pub proof fn a_changed_byte_never_misleads(good: [u8], bad: [u8], at: Int, tag: tags.Tag) {
  require differ_only_at(good, bad, at)

  claim if decode(good) returns sound and sound.is_intact() and decode(bad) returns harmed {
    harmed.answer(tag) == :damaged or harmed.answer(tag) == sound.answer(tag)
  }

  if decode(good) returns sound and sound.is_intact() and decode(bad) returns harmed {
    header_is_unchanged(good, bad, at)
    directory = read_directory(header_of(good))
    prove every i in 0..directory.sections.size {
      harmed.sections[i].range == sound.sections[i].range
        and (harmed.sections[i].filter is none
          or harmed.sections[i].filter == sound.sections[i].filter)
    } by {
      block_is_lost_or_unchanged(good, bad, at, directory.sections[i])
    }

    prove every i in 0..directory.herds.size {
      harmed.holds[i].herd == sound.holds[i].herd
        and (harmed.holds[i].clear is none or harmed.holds[i] == sound.holds[i])
    } by {
      // A herd's record is guarded just as a filter is.
      block_is_lost_or_unchanged(good, bad, at, directory.herds[i])
    }
  }
}

spec fn differ_only_at(good: [u8], bad: [u8], at: Int) -> Bool {
  0 <= at < good.size
    and bad.size == good.size
    and bad[at] != good[at]
    and every i in 0..good.size { i == at or bad[i] == good[i] }
}

proof fn checksum_shows_change(good: [u8], bad: [u8], at: Int, start: Int, end: Int) {
  require differ_only_at(good, bad, at), 0 <= start <= end <= good.size

  claim if start <= at < end {
    crc.crc32_of(0, good[start..end]) != crc.crc32_of(0, bad[start..end])
  } else {
    good[start..end] == bad[start..end]
  }

  if start <= at < end {
    crc.crc32_shows_change(0, good[start..end], at - start, bad[at])
  }
}

proof fn seal_shows_change(good: [u8], bad: [u8], at: Int, seal_at: Int) {
  require differ_only_at(good, bad, at)

  claim if is_sealed_at(good, seal_at) and is_sealed_at(bad, seal_at) { at >= seal_at + seal_size }

  if 0 <= seal_at <= good.size { checksum_shows_change(good, bad, at, 0, seal_at) }
}

proof fn header_is_unchanged(good: [u8], bad: [u8], at: Int) {
  require differ_only_at(good, bad, at)

  claim if header_of(good) returns one and header_of(bad) returns other { one == other }

  // The first seal fixes the header's size, and then the second fixes its contents.
  seal_shows_change(good, bad, at, first_seal_at)
  if header_of(good) returns header { seal_shows_change(good, bad, at, header.size) }
}

proof fn block_is_lost_or_unchanged(good: [u8], bad: [u8], at: Int, listing: Listing) {
  require differ_only_at(good, bad, at)

  claim if listing.is_sound_in(good) and listing.is_sound_in(bad) {
    read_block(bad, listing) == read_block(good, listing)
  }

  if listing.start <= listing.end <= good.size {
    checksum_shows_change(good, bad, at, listing.start, listing.end)
  }
}
