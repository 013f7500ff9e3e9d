// Why a spare can't give a wrong answer, whichever edition it is.
part of edition_file

// A spare changes no answer but "damaged".
pub proof fn a_spare_keeps_other_answers(bytes: [u8], spare: [u8], tag: tags.Tag) {
  claim if decode(bytes) returns unmended and decode_with_spare(bytes, spare) returns mended {
    unmended.answer(tag) == :damaged or mended.answer(tag) == unmended.answer(tag)
  }
}

// `bad` is the sound file `good`, with any damage after its header. Whatever the spare holds, each
// tag reads as damaged or gets the sound file's answer, unless a checksum matches by chance.
pub proof fn a_spare_never_misleads(good: [u8], bad: [u8], spare: [u8], tag: tags.Tag) {
  require share_a_header(good, bad), checksums_tell_apart(good, bad)
  require checksums_tell_apart(good, spare)

  claim if decode(good) returns sound
      and sound.is_intact()
      and decode_with_spare(bad, spare) returns mended {
    mended.answer(tag) == :damaged or mended.answer(tag) == sound.answer(tag)
  }

  if decode(good) returns sound
      and sound.is_intact()
      and decode_with_spare(bad, spare) returns mended {
    (listed, offered) = (directory_of(good), directory_of(spare))
    prove directory_of(bad) == listed
    prove every i in 0..listed.sections.size {
      mended.sections[i].range == sound.sections[i].range
        and (mended.sections[i].filter is none
          or mended.sections[i].filter == sound.sections[i].filter)
    } by {
      twins_read_alike(good, listed.sections, bad, listed.sections, i)
      twins_read_alike(good, listed.sections, spare, offered.sections, i)
    }

    prove every i in 0..listed.herds.size {
      mended.holds[i].herd == sound.holds[i].herd
        and (mended.holds[i].clear is none or mended.holds[i] == sound.holds[i])
    } by {
      unmended = decode(bad).holds[i]
      prove is_hold_mended(mended.holds[i], unmended, listed.herds[i], spare, offered.herds)
      holds_agree(good, listed.herds, bad, listed.herds, i, i, sound.holds[i], unmended)

      // A record that the file has lost comes from its twin in the spare, which agrees with it too.
      if unmended.clear is none
          and offered.herds.find_where(one => listed.herds[i].is_twin_of(one)) is some(at) {
        holds_agree(
          good,
          listed.herds,
          spare,
          offered.herds,
          i,
          at,
          sound.holds[i],
          mended.holds[i],
        )
      }
    }
  }
}

// A sound copy leaves no tag damaged.
pub proof fn a_sound_spare_mends_all(good: [u8], bad: [u8]) {
  require share_a_header(good, bad)

  claim if decode(good) returns sound and sound.is_intact() and decode(bad) succeeds {
    decode_with_spare(bad, good).is_intact()
  }

  if decode(good) returns sound and sound.is_intact() and decode(bad) succeeds {
    listed = directory_of(good)
    prove directory_of(bad) == listed
    mended = decode_with_spare(bad, good)
    prove every i in 0..listed.sections.size { mended.sections[i].filter is not none } by {
      is_its_own_twin(listed.sections, i)
    }

    prove every i in 0..listed.herds.size { mended.holds[i].clear is not none } by {
      is_its_own_twin(listed.herds, i)
    }
  }
}

proof fn is_its_own_twin(listings: [Listing], i: Int) {
  require are_in_order(listings), 0 <= i < listings.size

  claim listings.find_where(one => listings[i].is_twin_of(one)) == i
}

proof fn twins_read_alike(one: [u8], first: [Listing], other: [u8], second: [Listing], i: Int) {
  require twins_agree(one, first, other, second), 0 <= i < first.size

  claim every twin in second {
    if first[i].is_twin_of(twin) and first[i].is_sound_in(one) and twin.is_sound_in(other) {
      read_block(other, twin) == read_block(one, first[i])
    }
  }
}

proof fn holds_agree(
  one: [u8],
  first: [Listing],
  other: [u8],
  second: [Listing],
  i: Int,
  at: Int,
  sound: Hold,
  found: Hold,
) {
  require twins_agree(one, first, other, second), 0 <= i < first.size, 0 <= at < second.size
  require first[i].is_twin_of(second[at]), sound.clear is not none
  require is_read_from(sound, one, first[i]), is_read_from(found, other, second[at])

  claim found.herd == sound.herd and (found.clear is none or found == sound)
}

spec fn share_a_header(one: [u8], other: [u8]) -> Bool {
  header_of(one) returns first and header_of(other) returns second and first == second
}

// Whether blocks of the two files that have the same range, size and checksum have the same bytes.
spec fn checksums_tell_apart(one: [u8], other: [u8]) -> Bool {
  if directory_of(one) returns first and directory_of(other) returns second {
    twins_agree(one, first.sections, other, second.sections)
      and twins_agree(one, first.herds, other, second.herds)
  }
}

spec fn twins_agree(one: [u8], first: [Listing], other: [u8], second: [Listing]) -> Bool {
  every listing in first {
    every twin in second {
      if listing.is_twin_of(twin) and listing.is_sound_in(one) and twin.is_sound_in(other) {
        one[listing.start..listing.end] == other[twin.start..twin.end]
      }
    }
  }
}

spec fn Listing.is_twin_of(self, other: Listing) -> Bool {
  @range == other.range and @checksum == other.checksum and @end - @start == other.end - other.start
}

// Whether `mended` is the file's edition, with each damaged block read from its twin in the spare.
spec fn is_mended(mended: Edition, bytes: [u8], spare: [u8]) -> Bool {
  decode(bytes) returns unmended
    and directory_of(bytes) returns listed
    and directory_of(spare) returns offered
    and mended.sections.size == unmended.sections.size == listed.sections.size
    and mended.holds.size == unmended.holds.size == listed.herds.size
    and every i, section in mended.sections {
      is_section_mended(section, unmended.sections[i], listed.sections[i], spare, offered.sections)
    }
    and every i, hold in mended.holds {
      is_hold_mended(hold, unmended.holds[i], listed.herds[i], spare, offered.herds)
    }
}

spec fn is_section_mended(
  mended: Section,
  unmended: Section,
  listing: Listing,
  spare: [u8],
  offered: [Listing],
) -> Bool {
  mended.range == unmended.range
    and if unmended.filter is none
        and offered.find_where(one => listing.is_twin_of(one)) is some(at) {
          read_filter(spare, offered[at]) returns _
            and read_filter(spare, offered[at]) == mended.filter
        } else {
          mended == unmended
        }
}

spec fn is_hold_mended(
  mended: Hold,
  unmended: Hold,
  listing: Listing,
  spare: [u8],
  offered: [Listing],
) -> Bool {
  mended.herd == unmended.herd
    and if unmended.clear is none
        and offered.find_where(one => listing.is_twin_of(one)) is some(at) {
          is_read_from(mended, spare, offered[at])
        } else {
          mended == unmended
        }
}
