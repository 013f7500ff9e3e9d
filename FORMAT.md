# File formats

A *number* is an unsigned LEB128 varint, a *u32* is four bytes with the lowest first, and a
*checksum* is gzip's CRC-32, as a u32. A *seal* is the checksum of every byte of the file before it.

A *range* is two numbers: its first tag minus the floor, and its last tag minus its first. The floor
starts at 0, and after each range it's that range's last tag plus one.

An *offset* is a tag minus the first tag of its section's range. A *list* of offsets is a number
that counts them, and then for each, in rising order, the number of offsets skipped before it.

## An edition

| Part | Contents |
|-|-|
| Start | `TAGF1`, a u32 with the position of the second seal, and a seal |
| Directory | A u32 with the edition's number, and the number of sections |
| | For each section: its range, the number of bytes in its filter, and the filter's checksum |
| | A seal |
| Filters | Each section's filter, in order, with nothing between or after them |

A filter is:

1. A number for the *listed* status: 1 for held, or 0 for clear.
2. The number of layers, from 0 to 64.
3. Each layer: its number of probes (1 to 64), its number of bytes (1 or more), and those bytes.
4. The list that ends the cascade.
5. A list of the offsets that updates have *flipped*.

## An edition that holds herds

An edition that holds one herd or more starts with `TAGF2`, and any other with `TAGF1`. A reader that
doesn't know of herds has to refuse `TAGF2`, or it would clear their calves. The sections are the
same as they would be with no herd held, and two parts are added.

| Part | Where | Contents |
|-|-|-|
| Herds | In the directory, before its seal | The number of held herds, which is 1 or more |
| | | For each herd: its range, the number of bytes in its record, and the record's checksum |
| Records | After the filters | Each herd's record, in order, with nothing between or after them |

The floor starts at 0 again for the first herd. A herd's range runs from its digits followed by
zeros to its digits followed by nines, so herd 826012345 is 826012345000000 to 826012345999999. A
herd has 4 to 14 digits, and a file is refused if it has a range that isn't a herd's.

A *record* is a list of the herd's tags that are registered as clear, as offsets from the first tag
of the herd's range. One that runs past the range is damaged.

## Looking up a tag

1. If either seal is wrong, refuse the file.
2. If no section's range covers the tag, it's **unknown**.
3. If the section's filter is cut short or fails its checksum, the tag is **damaged**.
4. Count how many of the layers, and then their list, match the tag's offset before the first that
   doesn't. If the count is odd, the tag has the listed status, and otherwise it has the other one.
5. If the offset is among the flipped ones, reverse that answer.

That's the sections' answer. It stands unless a held herd's range covers the tag, and then:

1. If that answer is damaged, or the herd's record is cut short or fails its checksum, the tag is
   **damaged**.
2. If that answer is clear, and the tag is in the herd's record, it's **clear**.
3. Otherwise it's **held**, even if no section covers it.

Layer `d` matches if its bit `position` is set for every probe `p`. Both count from 0, and bit `n` is
`bytes[n / 8] >> (n % 8) & 1`. With arithmetic that wraps at 64 bits, this is SplitMix64:

    x = ((offset * 64 + d) * 64 + p) * 0x9e3779b97f4a7c15
    x = (x ^ (x >> 30)) * 0xbf58476d1ce4e5b9
    x = (x ^ (x >> 27)) * 0x94d049bb133111eb
    position = (x ^ (x >> 31)) % (8 * number of bytes)

## Using a spare

A damaged filter or record may be taken from another edition's file, if that file's header lists one
of the same kind with the same range, number of bytes and checksum, and its bytes pass that checksum.
The tag is then looked up as above, but if that gives clear, it stays **damaged** unless a lookup in
just the spare gives clear too. The spare's number doesn't count.

## An update

| Part | Contents |
|-|-|
| Start | `TAGU1` |
| Base | The edition that it applies to: a u32 with its number, and the SHA-256 of its file |
| Next | The edition that it makes, in the same form |
| Changes | The number of changes, and each change |
| End | A seal |

The changes go through the base's sections in order, and each but *add* uses up one of them.

| Number | Change | Followed by |
|-|-|-|
| 0 | Keep the section | |
| 1 | Flip tags: each offset joins the section's flipped list, or leaves it if it's there | A list |
| 2 | Drop the section | |
| 3 | Add a section | Its range, with a floor of 0, the number of bytes in its filter, and the filter |

The next edition is written with every number in its shortest form, and has to have the promised
SHA-256.

## An update to holds

If the base or the next edition holds a herd, the update starts with `TAGU2`, and has three more
parts between its changes and its seal. Any of them may have a count of 0.

| Part | Contents |
|-|-|
| Lifted | The number of herds that are no longer held, and each one's range, with a floor of 0 |
| Placed | The number of herds that are newly held, and each one's range, with a floor of 0 |
| Flipped | A list of whole tags, that is, of offsets from 0 |

The next edition holds the base's herds, less those that are lifted, and with those that are placed,
in the order of their ranges. A placed herd starts with an empty record, and the others keep theirs.
Then each flipped tag joins its herd's record, or leaves it if it's there. If no herd is left, the
next edition starts with `TAGF1`.
