# tagfilter

A cattle yard has to know whether an animal is under a movement hold before it may travel. But many
yards have no signal, and their tag readers are too small for the national register. tagfilter turns
that register into one tiny file, which gives the right answer for every registered tag with no
connection at all.

The office that keeps the register builds that file, which is called an *edition*, and hands it to
each yard. After that it sends a small *update* each day, which turns one edition into the next. An
edition is made of *sections*, each of which answers for one range of tags, so damage to one section
leaves the others working. An edition can also hold whole herds.

## Building an edition and looking up tags

Build the command with `stet build -o tmp/tagfilter`, and put that on your PATH. The examples on
this page run as shown, one after another, in an empty folder.

The register is a CSV file with the columns `tag`, which has 15 digits, and `status`, which is
`held` or `clear`. This builds an edition from a register of two animals, and looks up three tags.

```console
$ printf 'tag,status\n826012345600001,clear\n826012345600002,held\n' > monday.csv
$ tagfilter build monday.csv --rows 2 -o holds.tags
built edition 1 (a22de8e988bd): 2 tags in 1 section, 41 bytes
$ tagfilter lookup holds.tags 826012345600001 826012345600002 372000000000001
826012345600001 clear
826012345600002 held
372000000000001 unknown
```

An edition is named by its number and the start of its fingerprint. Each answer is one of these:

| Answer | Meaning |
|-|-|
| `clear` | The animal isn't under a hold. This is the only answer that lets it travel. |
| `held` | The animal is under a hold. |
| `unknown` | The tag is outside the file's ranges and its held herds. |
| `damaged` | This tag's section or held herd is damaged, and no spare has settled it, so get a new copy of the file. |
| `invalid` | What was given isn't 15 digits. |

**The answers are exact only for registered tags and in held herds.** Read [Limits](#limits) before
you rely on them.

With no tags, `lookup` answers each line of standard input as it arrives, as from a scanner. It can
be left running, since each answer comes from the file as it is after that scan.

## Sending a daily update

The next day, the office makes an update with `diff`. Every reader applies it, and so does the
office, to the copy from which it will make the next one. `check` tests an edition against the
register, and `info` describes an edition or an update.

```console
$ printf 'tag,status\n826012345600001,held\n826012345600002,held\n' > tuesday.csv
$ tagfilter diff holds.tags tuesday.csv --rows 2 -o tuesday.update
made an update from edition 1 (a22de8e988bd) to edition 2 (c55965541b98): 85 bytes
$ tagfilter apply holds.tags tuesday.update
updated to edition 2 (c55965541b98)
$ tagfilter check holds.tags tuesday.csv --rows 2
passed: 2 tags checked, 0 wrong, 0 cleared while held
$ tagfilter info holds.tags
edition 2 (c55965541b98): 1 section, 42 bytes
826012345600001-826012345600002 held tags in a plain list, 1 flipped, 6 bytes
```

The last line describes the edition's only section. A section stores its tags as a plain list, or as
a cascade of Bloom filters where that's smaller. A Bloom filter is a compact table of bits that
matches a few tags by mistake, and each layer of a cascade corrects the one before. A *flipped* tag
is one whose answer an update has reversed.

Updates stay small, so an edition may grow, even past the size of plain lists. When the office wants
a smaller file, it hands out a fresh build in place of that day's update. `build` numbers an edition
1 by default, so give `--edition` the number after the one that `info` shows.

```console
$ tagfilter build tuesday.csv --rows 2 --edition 3 -o holds.tags
built edition 3 (7a8ebad73ce4): 2 tags in 1 section, 40 bytes
```

## Holding whole herds

A herd is the 4 to 14 digits with which its tags begin. To hold herds, give `build`, `diff` and
`check` the option `--herds FILE`, which names a CSV file whose column `herd` lists every herd now
held. A registered tag keeps its register's status, and every other tag of a held herd reads `held`,
such as a calf born since the register was exported. This places a hold:

```console
$ printf 'tag,status\n826012345600001,clear\n826012345600002,held\n' > register.csv
$ printf 'herd,reason\n826012345,TB\n' > herds.csv
$ tagfilter diff holds.tags register.csv --herds herds.csv --herd-rows 1 -o place.update --quiet
$ tagfilter apply holds.tags place.update
updated to edition 4 (2828e0014c3b)
$ tagfilter lookup holds.tags 826012345600001 826012345600003
826012345600001 clear
826012345600003 held
$ tagfilter check holds.tags register.csv --herds herds.csv --herd-rows 1
passed: 2 tags checked, 0 wrong, 0 cleared while held; 1 herd checked, 0 wrong
$ tagfilter info holds.tags
edition 4 (2828e0014c3b): 1 section, 62 bytes
826012345600001-826012345600002 clear tags in a plain list, 1 flipped, 5 bytes
herd 826012345 held, 1 tag clear
```

A hold is lifted by leaving its herd off the list, and a list with just its header lifts them all.

```console
$ printf 'herd,reason\n' > herds.csv
$ tagfilter diff holds.tags register.csv --herds herds.csv --herd-rows 0 -o lift.update --quiet
$ tagfilter info lift.update
update from edition 4 (2828e0014c3b) to edition 5 (c7fc8a7f6297): 0 tags flipped, 0 sections dropped, 0 added, 0 herd holds placed, 1 lifted, 97 bytes
$ tagfilter apply holds.tags lift.update --quiet
$ tagfilter lookup holds.tags 826012345600001 826012345600003
826012345600001 clear
826012345600003 unknown
```

`check` prints the first ten wrong herds after the wrong tags, as `herd 826012345 isn't held in
full` or `herd 3721234 is held, but isn't listed`, and fails for any of them.

**A fresh `build` needs `--herds` too,** or it holds no herd. Without it, `build` refuses to replace
an edition that holds one, and `diff` and `check` refuse to run on one.

## Keeping a spare copy

A yard can keep a second copy of its edition, as on a memory card. Give `lookup` the option
`--spare SPARE`, before the file, and it turns to that copy for a tag that would read `damaged`. The
first time that the spare settles a tag, it says so on standard error.

```console
$ mkdir card && cp holds.tags card/holds.tags
$ truncate -s -1 holds.tags
$ tagfilter lookup holds.tags 826012345600001
826012345600001 damaged
$ tagfilter lookup --spare card/holds.tags holds.tags 826012345600001
tagfilter: the file is damaged, so the spare is in use
826012345600001 clear
```

The tag still reads `damaged` if the spare is missing, unreadable or damaged in the same place.
`--spare ""` and `--spare -` count as a missing spare. The card can be put in while `lookup` is
running, and neither file is ever changed.

**Keep the spare up to date,** by applying each update to it too. One that has missed an update
could clear an animal that's now held, so a spare from another edition is only used for the sections
and herds that are the same in both. For the rest, the tag still reads `damaged`.

A spare settles a tag as `clear` only if the spare, looked up by itself, reads `clear` too. So a
calf stays `damaged` if the spare holds its herd and the file has missed that update.

## Inputs, options and exit codes

**The register** can be given as `-`, for standard input. Columns other than `tag` and `status` are
ignored. Rows may end in LF or CRLF, and a quoted cell may hold commas and doubled quotes. No cell
may contain a line feed or a carriage return, even in the header or a column that's ignored, so
export each address on one line. Otherwise two stray quotes could hide a row.

**`--rows N`** gives `build`, `diff` or `check` the export's own count of its rows, and they refuse
a register that has fewer or more. The header and empty lines don't count, and a repeated row counts
each time. A register with no rows is always refused.

**The list of herds** follows the register's rules for rows, and `--herd-rows N` guards it as
`--rows` does, but N may be 0. It's refused if one herd begins with another, since then a digit was
lost.

**`--out`,** or `-o`, replaces only an empty file, or one that starts as the kind being saved does.
That's `TAGF1` or `TAGF2` for `build`, and `TAGU1` or `TAGU2` for `diff`. Damage after those five
bytes doesn't stop it.

**`--quiet`** drops the line that `build`, `diff` or `apply` prints on standard output, and nothing
else. An option that's given twice is refused, even with the same value, so all held herds go in one
list.

| Exit code | Meaning |
|-|-|
| 0 | The command succeeded, which for `lookup` means that every tag is clear. |
| 1 | A tag isn't clear, a check fails, `diff` or `apply` refuses its edition or update, or `info` finds a damaged section, herd or update. |
| 2 | There was other trouble, such as a missing file, a bad register or list of herds, a forgotten `--herds`, a repeated option, or an `--out` of another kind. |
| 101 | Some of its standard output was lost, as to a full disk, whatever the answers were. It says so, and a running `lookup` stops. It may have saved its file. A panic also gives 101. |
| 141 | Its standard output was a pipe that had been closed. It may have saved its file. |

## Limits

**An animal that should be held can read `clear` in these ways.**
- A tag that isn't registered, and isn't in a held herd, may read as either clear or held if it
  falls inside a section's range. If holds are rare, it nearly always reads `clear`. That includes a
  calf that's newer than the reader's edition.
- For the same reason, a held animal's tag with a mistyped digit may read `clear`.
- A herd that has lost a digit, such as a leading zero that a spreadsheet dropped, is accepted as
  another herd. The real herd's calves may then read `clear`.
- Without `--rows`, a register that's cut off at the end of a row can't be detected, and the held
  animals that it lost may read `clear`. The same goes for a list of herds without `--herd-rows`.
- A `build` without `--herds` holds no herd. Nothing warns you of that if `--out` is a new name, or
  a file that starts as an edition but can't be read as one.
- Editions don't expire. A reader that has missed its updates goes on giving the old answers.
- Releases from before herds could be held refuse an edition that holds one, and an update to or
  from one. Such a reader keeps its last edition and those old answers, until it gets this release
  and catches up. Where no herd is held, before or after, the files are byte for byte what those
  releases made.
- Files aren't signed. Their checksums and fingerprints catch accidents, and not forgery.
- It takes a CRC-32 checksum to notice damage to more than one byte, or that a spare's section or
  herd isn't the file's. That misses about one case in four billion, and a tag may then get a wrong
  answer.

**Some input isn't accepted.**
- A tag is 15 digits, as on an electronic ear tag (ISO 11784). A printed number with letters, such
  as UK123456700001, isn't one.
- A column that's ignored can still get a register refused, for bytes that aren't UTF-8, a quote in
  an unquoted cell, or a name that's repeated in the header.
- A carriage return alone doesn't end a scan, so set the scanner to send a line feed.

**Some damage needs a person.**
- A spare is no help if the file itself is missing or unreadable, as it is when its header is
  damaged. `lookup` then stops as it would without a spare.
- An edition whose first five bytes are damaged must be removed by hand before `build` can save
  under its name.

**`info` leaves something out.** It doesn't count an update's changes to a held herd's clear
animals, so an update that frees a calf can show no change at all.

**Size and speed grow with the register and the herds.**
- Ten million tags, with one in a hundred held, take 179 KB and about 4 seconds to build. A day with
  5,000 changes is a 17 KB update, and the edition grows by about as much until a new `build` is
  handed out.
- Building takes 16 bytes of memory for each tag. A held herd adds about 10 bytes to the file. Each
  of its clear animals adds a byte or more, and takes up to about 30 bytes of memory.
- Long lists of scans are slower with many herds held. With 100,000 held, ten million scans took 10
  seconds, against 2 seconds with none.
- An edition's header can't be over 4 GiB, which takes more than a hundred million sections and
  herds.

## How sure it is

The rules that matter most to a yard are *proved*, which means that the compiler has checked them
for every possible input, and not just for examples. In an undamaged file, every animal that was
read from the register gets the right answer, after a build and after each update, and a calf that
isn't registered yet reads as held if its herd is. An update applies only to the edition that it was
made for. A part of the file that's found to be damaged never clears an animal, and a spare clears
only those that it would clear by itself.

Other things are *only tested*, on many examples. The main ones are reading the register and the
list of herds from CSV, the wording of what's printed, and that a crash leaves a whole file. Nothing
can show that the register itself is right, and the [limits](#limits) above still apply.

The rest of this section is the full account, for programmers.

### What is proved

The proofs run from the tags and herds that were read to a file's bytes, and from those bytes to an
answer. They assume that memory doesn't run out, and that there's stack for 64 layers. They leave
out the case in which a checksum matches by chance. A *sound* file is one with no damage.

**Proved of `build`, `diff` and `check`**
- They don't use a register in which no row was read, or with `--rows N`, one in which more or fewer
  than N were read.
- With `--herds`, they use just the herds that were read, and with `--herd-rows N`, only if N rows
  were read.
- Nothing is saved once the register or the list has been refused.
- `--out` replaces only an empty file, or one that starts as the kind being saved does.
- Without `--herds`, `diff` and `check` don't work on an edition that holds a herd, and `build`
  refuses to replace one. `build` doesn't ask for `--herds` for any other file, even an edition that
  held a herd before its header was damaged or bytes were added to its end.

**Proved of held herds,** after a build and after every update
- Just the listed herds are held, and each of their unregistered tags reads as held.
- Every registered tag gets its status, whichever herds are held.
- The sections don't depend on which herds are held, and they alone answer for a tag in no held
  herd.
- An edition starts with `TAGF1` exactly when it holds no herd, and an update with `TAGU1` exactly
  when neither of its editions does.

**Proved of a build**
- Every register that's accepted gets an edition, and its bytes read back as the same edition. That
  gives every registered tag exactly the right answer.
- Each range runs from one registered tag to another of the same country. So every tag from a
  country that the register doesn't have is unknown, unless its herd is held.
- No section's filter is larger than a plain list of its held tags, or of its clear ones.
- Sorting the rows that were read loses no animal and adds none. It refuses them only if a tag is
  both held and clear.

**Proved of a lookup**
- A text is a tag exactly when it has 15 digits and nothing else but spaces, and a tag that's
  printed reads back as the same tag.
- A tag is unknown exactly when it's outside every recorded range and every held herd.
- If a section or a herd's record is cut short or fails its checksum, all its tags read as damaged,
  unless a spare settles them.
- If any one byte of a sound file is changed, the file is refused, or else each tag reads as damaged
  or keeps its answer.
- Decoding any bytes as an edition and looking up a tag can't crash.
- Each tag that's answered gets one line, with the file's answer, the one that a spare settles, or
  `invalid`.
- A `lookup` that runs to its end and loses no output gives exit code 0 exactly when it has answered
  at least one tag, and every answer was `clear`.
- It asks for more scans only once its answers so far have been written.

**Proved of a spare**
- It changes no answer but `damaged`.
- Each tag reads as damaged, or gets the answer that the file would give if it were sound. That's so
  whichever edition the spare is, and whatever is damaged after the file's header.
- It settles a tag as `clear` only if the spare, as it was read, would clear that tag by itself.
- A sound copy of the file can settle every damaged tag. That `lookup` really uses it is only
  tested.
- A tag still gets its answer if reading the spare for it fails. That a bad spare can't stop
  `lookup` in some other way is only tested.

**Proved of an update**
- `diff` makes an update for any sound edition, register and list of herds, until the edition
  numbers run out. That edition accepts it, and then gives every registered tag exactly the right
  answer.
- The next edition has the next number, and no section without a registered tag. If no range spanned
  two countries before, none does after.
- No section that it adds or replaces is larger than a plain list. One that only has tags flipped
  may grow past that.
- An update is accepted only for the edition whose number and SHA-256 it names, and only if the
  result has the SHA-256 that it promises. It is accepted if both match, the two editions differ,
  neither file is damaged, and its changes fit the edition's sections and herds.

**Proved of every command.** After it has printed, it asks the system whether its standard output
was written, and if not, it exits with 101, or with 141 for a closed pipe. The message is only
tested, and so is `--help`.

**Proved of the checker.** Its counts of wrong answers and of animals cleared while held are exact,
and its examples are the first ten wrong tags. Each herd that it names is wrong in the way that it
says. It passes an edition exactly when no answer is wrong, nothing is damaged, and just the listed
herds are held, each in full.

Building an edition, making an update and applying any bytes as one are proved to end without a
panic, unless the edition's header would be over its limit of 4 GiB. The compiler checks that
`lookup`, `check` and `info` write no file, and that the other commands only write by the calls that
replace a whole file.

**Also checked on every run.** Before it saves, `build` reads its own bytes back, looks up every
registered tag and checks every herd. `diff` applies its own update, and does the same with the
result. These checks are proved to pass, and stay in case the machine is at fault. `--out` is proved
to get its bytes only from the two functions that make these checks.

### What is only tested

Tests check each of these, and no proof does:
- A cell with a line break is refused, every line after the register's header is either empty or one
  animal's row, and the right `--rows` changes nothing.
- The list of herds is read correctly, and a herd's digits stand for just the tags that begin with
  them.
- An update's size doesn't depend on the holds that didn't change.
- The checker's counts of herds are right, and it names the ten with the lowest tags.
- The bytes are the ones that FORMAT.md describes. An edition is compared with a second reader and
  with a file from the first release, and an update with one that was worked by hand.
- Sections have the intended number of tags, and a cascade or an update is as small as the figures
  above say.
- Damage to one section or herd leaves the others readable.
- Each command reads and saves the files that it's given, and a refused update changes nothing.
  `--out` is proved to be saved only after the test for whether it's the register or the list, but
  that test itself isn't proved.
- An `--out` of the right kind does get replaced, and a huge one of another kind is refused without
  being read.
- An option that's given twice is refused.
- `lookup` answers every argument and every scan, from the file and the spare as they then are.
- A spare that's a pipe, a device or a huge file doesn't hold up a lookup, and the line about the
  spare is printed once in a run.
- What's printed and the exit codes are as this page says. Of those, only the answers and the
  verdict of `lookup`, the verdict of `check` and the codes for lost output are proved.
- A crash, or two commands at once, leave a whole file.

## Working on it

[NOTES.md](NOTES.md) has the rules that must always hold, and [FORMAT.md](FORMAT.md) has what you
need to write another reader. Run `stet prove` for the proofs, and `stet test --scripts` for the
tests.

| Where | What it has |
|-|-|
| src/main.stet | The command line, each command's steps, and the claims about a whole run |
| `inputs`, `out_file`, `lookups`, `readers` | Reading the inputs, guarding `--out`, answering scans, and using a spare |
| `register`, `herds`, `rows`, `tags` | The register and the list of herds, and their CSV |
| `editions`, `sections`, `herd_holds`, `cascade`, `bloom`, `lists` | An edition, and how it answers |
| `updates`, `changes`, `hold_changes` | Making an update and applying it |
| `edition_file`, `mending`, `wire` | An edition's bytes, and mending them from a spare |
| `checker`, `describe`, `failures` | Checking an edition, wording the results, and the ways to fail |
| src/proofs/ | The longer proofs |
| src/commands/ | Tests of each command on a simulated machine, with their helpers in src/main.tests |
| test/ | Scripts that run the built program, including on ten million tags |
