# Notes

## Open questions for the owner
- **An unregistered tag inside a recorded range may read as clear.** The file doesn't hold the
  register, so it can't tell such a tag from a registered one, and gives it either answer. That
  includes a calf that's newer than the reader's edition, and a tag that has left the register. To
  narrow this, a range never spans two countries. Is that enough?
- **What is a tag?** The spec doesn't say. Here it's the 15 digits of an electronic ear tag (ISO
  11784). Printed numbers with letters, such as UK123456700001, are refused.
- **Must files be signed?** Checksums and fingerprints catch accidents, and not forgery.

## Rules that must always hold
1. Every tag in the register that a file was built from gets the right answer, held or clear.
2. A tag outside the file's recorded ranges is unknown.
3. A damaged section never clears an animal to travel.
4. An update applies only to the edition that it names, and otherwise changes nothing.
5. After an update, every tag in the register that it was made from gets the right answer.
6. A section is never built larger than a plain list would make it.
7. A crash leaves the old file or the new one, never a part.
