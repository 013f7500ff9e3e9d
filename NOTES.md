# Notes

## Open questions for the owner
None.

## Rules that must always hold
1. After a build and after every update, each tag of the register that it was made from gets its
   status, held or clear, whichever herds are held.
2. Each unregistered tag of a held herd then reads as held. In a sound file, a tag in no held herd
   gets the answer that it would get had no herd ever been held.
3. A tag outside the file's recorded ranges is unknown. A held herd counts as a recorded range.
4. A damaged section never clears an animal to travel, and no damage clears an unregistered tag of a
   held herd.
5. An update applies only to the edition that it names, and otherwise changes nothing.
6. A section is never built larger than a plain list would make it.
7. A crash leaves the old file or the new one, never a part.
8. In a register that's accepted, every line after the header is either empty or one animal's row.
9. With `--rows N` or `--herd-rows N`, nothing is saved and no check passes unless that register or
   list has exactly N rows.
10. A command that's given an option twice is refused. Then it changes no file, and nor does one
    whose register or list of herds is refused.
11. Without `--herds`, `diff` and `check` don't run on an edition that holds a herd, and `build`
    leaves one as it was, even if it has a damaged section or herd.
12. `--out` never replaces a file of another kind, unless it's empty.
13. A spare changes no answer but `damaged`. A tag that it settles gets the answer that the file
    would give if it were sound, and is never cleared unless the spare alone would clear it.
14. `lookup` changes neither its file nor the spare, and a bad spare never stops it.
15. A command that has lost any of its standard output never exits with 0 or 1.
16. Where no herd is held, before or after, the saved files are as they were before herds could be
    held. The releases from then refuse every other file.

## Other rules
**The register and the list of herds**
- Rows can be in any order, and spaces in a tag or a herd are skipped. A repeated row is one tag or
  one herd in what's printed. Zeros at the start of a herd count as digits.
- One bad row, or a tag that's both held and clear, stops the command.
- An empty register is refused as having `no rows`. That, or a bad row, is reported before a wrong
  count.
- A list with no `herd` in its header is refused even if it has no rows, and so is an empty file.
  The list can't be `-`.

**Editions and updates**
- A section has up to 65,536 tags when it's first built. An update adds sections for new tags
  outside the ranges.
- An update replaces a section where that takes fewer bytes than listing its changes, and splits it
  as a build would. A section that isn't replaced keeps its range, however many tags join it, so it
  can come to have more than 65,536.
- `diff` takes the whole register and the whole list, and not just the day's changes. Updates have
  to be applied in order, and applying one twice is refused.
- The same register, list of herds and number always give the same file.
- A damaged header, or extra bytes at the end, makes the whole file unreadable. A file with a
  damaged section or herd takes no updates.

**`--out`**
- It's refused if the command can tell that it's one of its inputs, even if it's of the right kind.
  Its kind is tested later, so a bad register, list or edition is reported first.
- It can't be a pipe or a device, such as /dev/stdout or /dev/null.

**`check`**
- It counts a herd once if it's both listed and held. A listed herd isn't held in full if the
  edition only holds a wider one, or if one of its unregistered tags reads as damaged. Of two wrong
  herds that start at the same tag, the one with fewer digits is printed first.

**`lookup`**
- With no tag at all it fails, so that it can't pass for "all clear". For the same reason, each
  argument after its file is taken as a tag, even `-h`, but for a `--` before the first.
- If it's left running, it stops with exit code 2 at its next scan once its file has gone or is
  unreadable.
- A spare stands in for a damaged section or herd only if it has a sound one with the range, size
  and checksum that the file's header lists, whatever its edition's number. A tag may be settled as
  held with its section from one file and its herd from the other, even if each alone reads it as
  damaged.
- A spare has to be an ordinary file, so a pipe or a device counts as unreadable. It's only read
  when a tag reads as damaged, and nothing is said of one that can't help.
- The line that says that the spare is in use is printed once in a run, even if a file changes.

**Every command**
- Lost output gives 101 even if there's other trouble too. A closed pipe's 141 has no message.
