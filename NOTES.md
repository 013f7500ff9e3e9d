# Notes

## Open questions for the owner
None.

## Rules that must always hold
1. Every tag in the register that a file was built from gets the right answer, held or clear.
2. A tag outside the file's recorded ranges is unknown. A held herd counts as a recorded range.
3. A damaged section never clears an animal to travel.
4. An update applies only to the edition that it names, and otherwise changes nothing.
5. After an update, every tag in the register that it was made from gets the right answer.
6. A section is never built larger than a plain list would make it.
7. A crash leaves the old file or the new one, never a part.
8. With `--rows N`, nothing is saved and no check passes unless the register has exactly N rows.
9. A refused register or list of herds changes no file.
10. In a register that's accepted, every line after the header is either empty or one animal's row,
    and that animal gets the right answer.
11. Every unregistered tag of a held herd reads as held, after a build and after every update, and
    damage never clears it.
12. Every registered tag gets its register's status, whichever herds are held.
13. In a sound file, a tag in no held herd gets the answer that it would get had no herd ever been
    held.
14. With `--herd-rows N`, nothing is saved and no check passes unless the list has exactly N rows.
15. `diff` and `check` don't run without `--herds` on an edition that holds a herd.
16. Where no herd is held, before or after, the saved files are as they were before herds could be
    held. The releases from then refuse every other file.
17. A `build` without `--herds` leaves an edition that holds a herd as it was, even one with a
    damaged section or herd.
18. A spare changes no answer but `damaged`, and a bad one never stops `lookup`.
19. `lookup` changes neither its file nor the spare.
20. A tag that the spare settles gets the answer that the file would give if it were sound.
21. A command that's given an option twice is refused, and changes no file.
22. A spare never clears an animal that the spare alone wouldn't clear.
23. A command that has lost any of its standard output never exits with 0 or 1.
24. `--out` never replaces a file of another kind, unless it's empty.

## Other rules
- The register's rows can be in any order, and other columns are ignored. Spaces in a tag are
  skipped. A repeated row is one tag in what's printed, though `--rows` counts it each time. One bad
  row, or a tag that's both held and clear, stops the command.
- An empty file is refused as having `no rows`. That, or a bad row, is reported before a wrong
  count.
- The list of herds follows the same rules, and a repeated herd is one herd. Zeros at the start of a
  herd count as digits. A list with no `herd` in its header is refused even if it has no rows, and
  so is an empty file. It can't be `-`.
- `diff` takes the whole register and the whole list, and not just the day's changes.
- An update's size doesn't depend on the held herds that didn't change.
- `check` counts a herd once if it's both listed and held. A listed herd isn't held in full if the
  edition only holds a wider one, or if one of its unregistered tags reads as damaged. Of two wrong
  herds that start at the same tag, the one with fewer digits is printed first.
- A section has up to 65,536 tags when it's first built, and its range runs from its first
  registered tag to its last, and never spans two countries. An update adds sections for new tags
  outside the ranges, and drops a section that has no registered tags left.
- An update replaces a section where that takes fewer bytes than listing its changes, and splits it
  as a build would. A section that isn't replaced keeps its range, however many tags join it, so it
  can come to have more than 65,536.
- `build` numbers an edition 1 unless `--edition` is given, and each update adds 1. The same
  register and number always give the same file.
- Updates have to be applied in order, and applying one twice is refused.
- A damaged header, or extra bytes at the end, makes the whole file unreadable. A file with a
  damaged section or herd still answers for the others, but takes no updates. Every tag of a damaged
  herd reads as damaged, even a registered one.
- `lookup` with no tag at all fails, so that it can't pass for "all clear". For the same reason,
  each argument after its file is taken as a tag, even `-h`, but for a `--` before the first.
- A running `lookup` stops with exit code 2 at its next scan if its file has gone or is unreadable.
- Lost output gives 101 even if there's other trouble too. A closed pipe's 141 has no message.
- A spare stands in for a damaged section or herd only if it has a sound one with the range, size
  and checksum that the file's header lists, whatever its edition's number. A tag may be settled as
  held with its section from one file and its herd from the other, even if each alone reads it as
  damaged.
- A spare has to be an ordinary file, so a pipe or a device counts as unreadable. It's only read
  when a tag reads as damaged, and nothing is said of one that can't help.
- The line that says that the spare is in use is printed once in a run, even if a file changes.
- `--out` is refused if the command can tell that it's one of its inputs, even if it's of the right
  kind. Its kind is tested last, so a bad register, list or edition is reported first.
- `build` replaces a file that starts as an edition but can't be read as one without asking for
  `--herds`, even if it held a herd before its header was damaged.
- `--out` can't be a pipe or a device, such as /dev/stdout or /dev/null.
