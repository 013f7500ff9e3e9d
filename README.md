# tagfilter

Builds a tiny file that tells offline readers which registered cattle tags are under a movement
hold. Each range of tags gets a cascade of Bloom filters, or a plain list where that's smaller.
[FORMAT.md](FORMAT.md) has what you need to write another reader.

Ten million tags, with one in a hundred held, take 179 KB and about 4 seconds to build. A day with
5,000 changes is a 17 KB update, and the edition grows by about as much until a new `build` is
handed out. Building takes 16 bytes of memory for each tag.

## Using it

Build it with `stet build -o tmp/tagfilter`, and put that on your PATH. The register is a CSV file
with the columns `tag` (15 digits) and `status` (`held` or `clear`), or `-` for standard input.

No cell may contain a line feed or a carriage return, even in the header or a column that's ignored,
so export each address on one line. Otherwise two stray quotes could hide a row. Rows may end in LF
or CRLF, and a quoted cell may hold commas and doubled quotes.

Give `build`, `diff` and `check` the export's own count of its rows, as `--rows N`, and they refuse
a register that has fewer or more. The header and empty lines don't count, and a repeated row counts
each time. **Without `--rows`, a register that's cut off at the end of a row can't be detected,**
and the held animals that it lost may read as clear. One with no rows is always refused.

```console
$ printf 'tag,status\n826012345600001,clear\n826012345600002,held\n' > monday.csv
$ tagfilter build monday.csv --rows 2 -o holds.tags
built edition 1 (a22de8e988bd): 2 tags in 1 section, 41 bytes
$ tagfilter lookup holds.tags 826012345600001 826012345600002 372000000000001
826012345600001 clear
826012345600002 held
372000000000001 unknown
```

The next day, the office makes an update. Every reader applies it, and so does the office, to the
copy from which it will make the next one.

```console
$ printf 'tag,status\n826012345600001,held\n826012345600002,held\n' > tuesday.csv
$ tagfilter diff holds.tags tuesday.csv --rows 2 -o tuesday.update
made an update from edition 1 (a22de8e988bd) to edition 2 (c55965541b98): 85 bytes
$ tagfilter apply holds.tags tuesday.update
updated to edition 2 (c55965541b98)
$ tagfilter check holds.tags tuesday.csv --rows 2
passed: 2 tags checked, 0 wrong, 0 cleared while held
$ tagfilter info holds.tags
edition 2 (c55965541b98): 1 section, 42 bytes
826012345600001-826012345600002 held tags in a plain list, 1 flipped, 6 bytes
```

Updates stay small, so an edition may grow, even past the size of plain lists. When the office wants
a smaller file, it hands out a fresh build in place of that day's update. `build` numbers an edition
1 by default, so give `--edition` the number after the one that `info` shows.

```console
$ tagfilter build tuesday.csv --rows 2 --edition 3 -o holds.tags
built edition 3 (7a8ebad73ce4): 2 tags in 1 section, 40 bytes
```

With no tags, `lookup` answers each line of standard input as it arrives, as from a scanner. It can
be left running, since each answer comes from the file as it is after that scan.

| Answer | Meaning |
|-|-|
| `clear` | Not under a hold. This is the only answer that lets an animal travel |
| `held` | Under a hold |
| `unknown` | Outside the file's ranges |
| `damaged` | This tag's section is damaged, so get a new copy of the file |
| `invalid` | Not 15 digits |

**The answers are exact only for registered tags.** An unregistered tag that falls inside a range
may read as either clear or held, and if holds are rare, nearly always as clear. That includes a
calf that's newer than the reader's edition.

- **A tag is 15 digits,** as on an electronic ear tag (ISO 11784). A printed number with letters,
  such as UK123456700001, isn't one.
- **Files aren't signed.** Their checksums and fingerprints catch accidents, and not forgery.
- **Editions don't expire.** A reader that has missed its updates goes on giving the old answers.

| Exit code | Meaning |
|-|-|
| 0 | Success, which for `lookup` means that every tag is clear |
| 1 | A tag isn't clear, a check fails, `diff` or `apply` refuses its edition or update, or `info` finds a damaged section or update |
| 2 | Other trouble, such as a missing file or a bad register |
| 101, 141 | What it printed was lost, to a full disk or a closed pipe. It may have saved its file. A panic also gives 101 |

## How sure it is

The proofs run from a register's entries to a file's bytes, and from those bytes to an answer. They
assume that memory doesn't run out, and that there's stack for 64 layers.

**Proved of `build`, `diff` and `check`**
- They don't use a register in which no row was read, or with `--rows N`, one in which more or fewer
  than N were read. Finding the rows in the CSV is only tested, and so is that the right `--rows`
  changes nothing.
- Nothing is saved once the register has been refused.

**Proved of a build**
- Every register that's accepted gets an edition, and its bytes read back as the same edition. That
  gives every registered tag exactly the right answer.
- Each range runs from one registered tag to another of the same country. So every tag from a
  country that the register doesn't have is unknown.
- No section's filter is larger than a plain list of its held tags, or of its clear ones.
- A register keeps just the entries that it's made from. Those are refused only if a tag is both
  held and clear.

**Proved of a lookup**
- A text is a tag exactly when it has 15 digits and nothing else but spaces, and a tag that's
  printed reads back as the same tag.
- A tag is unknown exactly when it's outside every recorded range.
- A section that's cut short or fails its checksum never clears an animal.
- If any one byte of a sound file is changed, the file is refused, or else each tag reads as damaged
  or keeps its answer. Wider damage relies on CRC-32, which misses about one case in four billion.
- Decoding any bytes as an edition and looking up a tag can't crash.
- Each tag that's answered gets one line, with the edition's answer or `invalid`.
- A `lookup` that runs to its end gives exit code 0 exactly when it has answered at least one tag,
  and every answer was `clear`.

**Proved of an update**
- `diff` makes an update for any sound edition and any register, until the edition numbers run out.
  That edition accepts it, and then gives every registered tag exactly the right answer.
- The next edition has the next number, and no section without a registered tag. If no range spanned
  two countries before, none does after.
- No section that it adds or replaces is larger than a plain list. One that only has tags flipped
  may grow past that.
- An update is accepted only for the edition whose number and SHA-256 it names, and only if the
  result has the SHA-256 that it promises. It is accepted if both match, the two editions differ,
  neither file is damaged, and its changes fit the edition's sections.

**Proved of the checker.** Its counts of wrong answers and of animals cleared while held are exact,
and its examples are the first ten wrong tags. It passes an edition exactly when no answer is wrong
and no section is damaged.

Building an edition, making an update and applying any bytes as one are proved to end without a
panic, but for one limit: an edition's header can't be over 4 GiB, which takes more than a hundred
million sections. The compiler checks that `lookup`, `check` and `info` write no file, and that the
other commands only write by the calls that replace a whole file.

**Also checked on every run.** Before it saves, `build` reads its own bytes back and looks up every
registered tag. `diff` applies its own update, and does the same with the result. These checks are
proved to pass, and stay in case the machine is at fault. `--out` is proved to get its bytes only
from the two functions that make these checks.

**Only tested**
- Reading the CSV into entries: that a cell with a line break is refused, and that every line after
  the header is either empty or one animal's row.
- That the bytes are the ones FORMAT.md describes. An edition is compared with a second reader and
  with a file from the first release, and an update with one that was worked by hand.
- That sections have the intended number of tags, and that a cascade or an update is as small as the
  figures above say.
- That damage to one section leaves the others readable.
- That each command reads and saves the files that it's given, and that a refused update changes
  nothing. `--out` is proved to be saved only after the test for whether it's the register, but that
  test itself isn't proved.
- That `lookup` answers every argument and every scan, from the file as it then is.
- What's printed and the exit codes, apart from the answers and the verdict of `lookup` and the
  verdict of `check`, which are proved.
- That a crash, or two commands at once, leave a whole file.
