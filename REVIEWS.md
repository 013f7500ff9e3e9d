# Reviews

## 2027-01-09, at 91162c4
One bug, which costs time and gives no wrong answer.

### Bug: a long list of scans takes minutes when many herds are held
Input: a register of ten million tags, with 1% held and a hundred in each herd, and a list that
holds all 100,000 herds, as in a national standstill. test/national.py builds one of the same shape.

```sh
python3 - <<'END'
tags = [826 * 10**12 + a // 100 * 100_000 + a % 100 * 3 for a in range(10**7)]
rows = (f"{tag},{'clear' if a % 100 else 'held'}\n" for a, tag in enumerate(tags))
open("register.csv", "w").writelines(["tag,status\n", *rows])
open("herds.csv", "w").writelines(["herd\n", *(f"{8260000000 + h}\n" for h in range(10**5))])
open("scans", "w").writelines(f"{tag}\n" for tag in tags)
END
tagfilter build register.csv -o holds.tags --herds herds.csv
head -c 5500000 holds.tags > cut.tags
time tagfilter lookup holds.tags < scans > answers
time tagfilter lookup --spare holds.tags cut.tags < scans > answers
```

It should take a few seconds. No file changes during the run, `check` looks up the same tags in the
same edition in 2 s, and with no herd held the same scans take under 2 s, with a spare or without.

The first lookup took 48 s, and the second 117 s. It's much the same with just herd 8260 held.
Scans from a pipe are as slow. One scan by itself takes 40 ms, so a yard's scanner wouldn't notice.

### For the owner to decide
These follow README.md or NOTES.md, but could hurt a user. Each was tried. The examples' register
has 826012345600001 and 826012345600009 clear, and 826012345600002 held.

1. **A newer spare can clear a calf that the spare itself holds.** Build the register, copy it to
   the card, and cut the last byte off the yard's file. Then apply an update that holds herd
   826012345 to both, as README.md advises. The card takes it, and the damaged file refuses it. Calf
   826012345600005 now reads `damaged` from the file and `held` from the card, but `lookup --spare`
   says `clear`, with exit code 0. That's rule 20, and the notice doesn't say that the spare is
   newer. A damaged file takes no updates, so a yard that lives on its spare falls further behind
   each day. Should such a tag stay `damaged`, or should `lookup` warn that the spare is newer?
2. **`build` without `--herds` lifts every hold, unwarned, if the old file is unreadable.** One
   changed byte in its header is enough, and so is one newline added to an otherwise sound file. The
   calf then reads `clear`. The same goes for a new `--out`. Should a file that starts with `TAGF2`
   need `--herds` even so?
3. **`diff -o` replaces any other edition with the update,** even one that holds a herd, with exit
   code 0. So `diff holds.tags register.csv -o card/holds.tags` destroys the spare, and `lookup`
   says nothing of a spare that can't help.
4. **`lookup --spare ""` stops with exit code 2,** even if the file is sound, and so does
   `--spare -`. A script that finds the card's path gives the first when no card is in. The ticket
   says that a bad spare never stops the command.
5. **The counts of rows are optional.** Without `--rows`, the register cut off before its held row
   builds, and that animal reads `clear`. Without `--herd-rows`, a list cut off after its header
   lifts every hold. Even with it, a last row cut from 826012345 to 8260 passes, and holds far more.
6. **A stale spare is told from a good one by size and CRC-32 alone.** Of tags 826012345600000 to
   826012345600999, hold those at offsets 1, 56, 99, 179, 223, 255 and 293 in the spare, and 20,
   106, 198, 225, 277, 310 and 397 in the file. With the file's last byte cut, all seven of its held
   animals read `clear`. That pair took a search, and by chance it's one in four billion.
7. **A column that's ignored can still get a register refused:** for a farm's name in Latin-1, an
   unquoted `5" horn`, or two columns named `note`. The message is clear and no file changes, but
   that day's holds wait for a new export. README.md doesn't give these rules.

### Tried, and found right
- About 1,900 random registers against a model, each through four updates with herds placed and
  lifted. Then damaged and cut files with sound, damaged, older and newer spares, and `build`
  without `--herds` over each.
- About 50 odd registers and lists: byte-order marks, line endings, stray quotes, repeated columns,
  two exports joined, and herds that are nested, too short or too long.
- Spares that are a link, a device, the file itself or a bad path. A card that's put in, swapped and
  emptied, and a file that's rebuilt, cut and removed, while `lookup` runs.
- 300 races of `apply` against `build`, a killed `apply` and `build`, links as `--out`, closed and
  full streams, the last edition number, and every example in README.md.
- `build`, `diff`, `apply` and `check` on ten million tags with 100,000 herds held: 3 s or less each.

### What's called proved
Two sentences on the spare said more than their claims. In a scratch copy, every claim was still
proved when `lookup` read the spare and then ignored it, and when it stopped at the start for a
missing spare. The real program does neither, and README.md now says which parts are only tested.
