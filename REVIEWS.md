# Reviews

## 2027-01-09, at 91162c4
One bug, which costs time and gives no wrong answer.

### Bug: a long list of scans takes minutes when many herds are held
Input: a register of ten million tags, with 1% held and a hundred in each herd, and a list that
holds all 100,000 herds, as in a national standstill. test/national.py builds one of the same shape.

```sh
python3 - <<'END'
tags = [826 * 10**12 + a // 100 * 100_000 + a % 100 * 3 for a in range(10**7)]
rows = (f"{tag},{'clear' if a % 100 else 'held'}\n" for a, tag in enumerate(tags))
open("register.csv", "w").writelines(["tag,status\n", *rows])
open("herds.csv", "w").writelines(["herd\n", *(f"{8260000000 + h}\n" for h in range(10**5))])
open("scans", "w").writelines(f"{tag}\n" for tag in tags)
END
tagfilter build register.csv -o holds.tags --herds herds.csv
head -c 5500000 holds.tags > cut.tags
time tagfilter lookup holds.tags < scans > answers
time tagfilter lookup --spare holds.tags cut.tags < scans > answers
```

It should take a few seconds. No file changes during the run, `check` looks up the same tags in the
same edition in 2 s, and with no herd held the same scans take under 2 s, with a spare or without.

The first lookup took 48 s, and the second 117 s. It's much the same with just herd 8260 held.
Scans from a pipe are as slow. One scan by itself takes 40 ms, so a yard's scanner wouldn't notice.

### For the owner to decide
These follow README.md or NOTES.md, but could hurt a user. Each was tried. The examples' register
has 826012345600001 and 826012345600009 clear, and 826012345600002 held.

1. **A newer spare can clear a calf that the spare itself holds.** Build the register, copy it to
   the card, and cut the last byte off the yard's file. Then apply an update that holds herd
   826012345 to both, as README.md advises. The card takes it, and the damaged file refuses it. Calf
   826012345600005 now reads `damaged` from the file and `held` from the card, but `lookup --spare`
   says `clear`, with exit code 0. That's rule 20, and the notice doesn't say that the spare is
   newer. A damaged file takes no updates, so a yard that lives on its spare falls further behind
   each day. Should such a tag stay `damaged`, or should `lookup` warn that the spare is newer?
2. **`build` without `--herds` lifts every hold, unwarned, if the old file is unreadable.** One
   changed byte in its header is enough, and so is one newline added to an otherwise sound file. The
   calf then reads `clear`. The same goes for a new `--out`. Should a file that starts with `TAGF2`
   need `--herds` even so?
3. **`diff -o` replaces any other edition with the update,** even one that holds a herd, with exit
   code 0. So `diff holds.tags register.csv -o card/holds.tags` destroys the spare, and `lookup`
   says nothing of a spare that can't help.
4. **`lookup --spare ""` stops with exit code 2,** even if the file is sound, and so does
   `--spare -`. A script that finds the card's path gives the first when no card is in. The ticket
   says that a bad spare never stops the command.
5. **The counts of rows are optional.** Without `--rows`, the register cut off before its held row
   builds, and that animal reads `clear`. Without `--herd-rows`, a list cut off after its header
   lifts every hold. Even with it, a last row cut from 826012345 to 8260 passes, and holds far more.
6. **A stale spare is told from a good one by size and CRC-32 alone.** Of tags 826012345600000 to
   826012345600999, hold those at offsets 1, 56, 99, 179, 223, 255 and 293 in the spare, and 20,
   106, 198, 225, 277, 310 and 397 in the file. With the file's last byte cut, all seven of its held
   animals read `clear`. That pair took a search, and by chance it's one in four billion.
7. **A column that's ignored can still get a register refused:** for a farm's name in Latin-1, an
   unquoted `5" horn`, or two columns named `note`. The message is clear and no file changes, but
   that day's holds wait for a new export. README.md doesn't give these rules.

### Tried, and found right
- About 1,900 random registers against a model, each through four updates with herds placed and
  lifted. Then damaged and cut files with sound, damaged, older and newer spares, and `build`
  without `--herds` over each.
- About 50 odd registers and lists: byte-order marks, line endings, stray quotes, repeated columns,
  two exports joined, and herds that are nested, too short or too long.
- Spares that are a link, a device, the file itself or a bad path. A card that's put in, swapped and
  emptied, and a file that's rebuilt, cut and removed, while `lookup` runs.
- 300 races of `apply` against `build`, a killed `apply` and `build`, links as `--out`, closed and
  full streams, the last edition number, and every example in README.md.
- `build`, `diff`, `apply` and `check` on ten million tags with 100,000 herds held: 3 s or less each.

### What's called proved
Two sentences on the spare said more than their claims. In a scratch copy, every claim was still
proved when `lookup` read the spare and then ignored it, and when it stopped at the start for a
missing spare. The real program does neither, and README.md now says which parts are only tested.

## 2027-01-09, a second review, at 6bfd51e
Two bugs. Neither makes `lookup` print a wrong answer. The code hasn't changed since the review
above, so its bug and its seven gaps are still open. Both scripts start from these files:

```sh
printf 'tag,status\n826012345600001,clear\n826012345600002,held\n' > register.csv
tagfilter build register.csv -o holds.tags
```

### Bug 1: on a full disk, `lookup` loses its answers without a word, if any tag isn't clear
```sh
{ yes 826012345600001 | head -100; echo 826012345600002; } > scans
tagfilter lookup holds.tags < scans > /dev/full
(ulimit -f 1; tagfilter lookup holds.tags < scans > answers)  # a disk that fills part of the way
```

Each should exit with 101, which README.md gives for "what it printed was lost, to a full disk".
Without the held tag it does, and says so on standard error.

Each exited with 1 and printed no message, just as a run that worked would. In bash, `answers` had
46 whole lines of the 101, all `clear`, and not the held animal's. So whoever picks out the animals
to keep back from that list misses it. It's the same with tags as arguments, a `check` that fails,
and `info` on a damaged file. A running `lookup` goes on taking scans whose answers are all lost.

### Bug 2: `--out` overwrites a register that comes by `< FILE`, once its first line has been read
Here an export has its count of rows on its first line, and the script has the wrong name for `-o`.

```sh
{ echo 2; cat register.csv; } > export.csv
{ read -r n; tagfilter build - --rows "$n" -o export.csv; } < export.csv
```

It should exit with 2 and leave export.csv alone. NOTES.md says that `--out` never replaces an
input, "whether it's named or comes by `< FILE`", and excepts only a pipe. It does refuse without
the `read`, or with `/dev/stdin` for `-`.

It exited with 0 and replaced the register with the 41-byte edition. `diff` does the same, and so
does `build - -o register.csv <> register.csv`.

### For the owner to decide
Each was tried, and is numbered on from the list above. The examples' register has 826012345600001
and 826012345600009 clear, and 826012345600002 held. The calf is 826012345600005.

8. **A second `--herds` silently drops the first list, and lifts its holds.** With herd 826012345
   held and listed in tb.csv, `diff … --herds tb.csv --herds bvd.csv` exits with 0. After that
   update the calf reads `clear`, and `check` with the same options passes. A `--herd-rows` for each
   list doesn't catch it, and the first file needn't even exist. The last of a repeated option wins
   in many commands, and does for `--rows` and `--spare` too. Should a repeat be refused?
9. **A herd that has lost a digit holds other animals, unwarned.** A spreadsheet turns herd
   040123456 into 40123456. `build` and `check` both pass, and its calf 040123456000005, between two
   registered tags, reads `clear`. Should they name a listed herd that has no registered tag?
10. **A held animal's tag with one digit misread usually reads `clear`.** In a register of ten
    million with 1% held, 53,832 such slips gave a tag that isn't registered. 69% of them read
    `clear`, and 31% `unknown`. README.md warns of calves, and not of tags that are typed in.
11. **`info` can show no change in an update that frees an animal.** Hold herd 826012345, and then
    register the calf as clear. The update turns it from `held` to `clear`, and FORMAT.md calls that
    a flipped tag. `info` says `0 tags flipped, 0 sections dropped, 0 added`, as for an idle day.
12. **A sound spare is no help with a damaged header, or a read error in the file.** `lookup` stops
    with exit code 2, as the ticket says. But the header is 36 of the 41 bytes of README.md's first
    edition, and 8% of a national one with 100,000 herds held. A running `lookup` also stops for
    good if a scan comes while `cp` is putting a new copy in place.
13. **One held herd cuts off every yard that has the earlier release.** It refuses that day's whole
    update, so a registered animal that the same update holds still reads `clear` there, with exit
    code 0. No lookup shows its edition's age.
14. **A scanner that ends each tag with just a carriage return gets no answer,** through a pipe or a
    raw serial line, and its scans end up as one `invalid` line. An ordinary terminal works.
15. **`cat register.csv | tagfilter build - -o register.csv` destroys the register,** with exit code
    0, as NOTES.md allows. Should `--out` only replace an edition or an update?

### Tried, and found right
- Three registers of up to 300,000 tags, each through 365 daily updates with births, deaths,
  standstills and holds on herds. A reader written from FORMAT.md alone applied every update, and
  made the same bytes. The release at a2b756e made the same sections, and the same files where no
  herd was held, and refused the others.
- 18,000 registers and lists with bytes added, changed or lost, against a strict CSV reader. None
  lost a row or gave a wrong answer.
- About 2,000 runs of five commands, each with one system call failed or killed. Each left the old
  file or the new one, and a spare that failed never stopped `lookup`. If the last sync fails, the
  exit code is 2 though the new file is in place, and a second `apply` says so.
- Scans in pieces, from a terminal, a socket and a pipe that doesn't block, and with a slow reader
  of the answers. 240,000 scans while `build` kept replacing the file. Odd numbers and names as
  arguments, and `apply` through a link.
- Ten million tags in other shapes: shuffled, reversed, all alike, half held, over 1,000 countries,
  and in three million held herds. No `build`, `diff`, `apply` or `check` took over 6 s. README.md's
  figures for size and memory hold for herds of a hundred.
