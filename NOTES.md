# Notes

## Open questions for the owner
None.

## Rules that must always hold
1. Every tag in the register that a file was built from gets the right answer, held or clear.
2. A tag outside the file's recorded ranges is unknown.
3. A damaged section never clears an animal to travel.
4. An update applies only to the edition that it names, and otherwise changes nothing.
5. After an update, every tag in the register that it was made from gets the right answer.
6. A section is never built larger than a plain list would make it.
7. A crash leaves the old file or the new one, never a part.
8. With `--rows N`, nothing is saved and no check passes unless the register has exactly N rows.
9. A refused register changes no file.
10. In a register that's accepted, every line after the header is either empty or one animal's row,
    and that animal gets the right answer.

## Other rules
- The register's rows can be in any order, and other columns are ignored. Spaces in a tag are
  skipped. A repeated row is one tag in what's printed, though `--rows` counts it each time. One bad
  row, or a tag that's both held and clear, stops the command.
- An empty file is refused as having `no rows`. That, or a bad row, is reported before a wrong
  count.
- `diff` takes the whole register, and not just the day's changes.
- A section has up to 65,536 tags when it's first built, and its range runs from its first
  registered tag to its last, and never spans two countries. An update adds sections for new tags
  outside the ranges, and drops a section that has no registered tags left.
- An update replaces a section where that takes fewer bytes than listing its changes, and splits it
  as a build would. A section that isn't replaced keeps its range, however many tags join it, so it
  can come to have more than 65,536.
- `build` numbers an edition 1 unless `--edition` is given, and each update adds 1. The same
  register and number always give the same file.
- Updates have to be applied in order, and applying one twice is refused.
- A damaged header, or extra bytes at the end, makes the whole file unreadable. A file with a
  damaged section still answers for the others, but takes no updates.
- `lookup` with no tag at all fails, so that it can't pass for "all clear". For the same reason,
  each argument after its file is taken as a tag, even `-h`, but for a `--` before the first.
- A running `lookup` stops with exit code 2 at its next scan if its file has gone or is unreadable.
- `--out` replaces an existing file, unless that's one of the command's inputs, whether it's named
  or comes by `< FILE`. The command can't tell which file is behind a pipe.
- `--out` can't be a pipe or a device, such as /dev/stdout or /dev/null.
