import ./samples { herd, ireland, uk }

test "wrong answers are counted, and the first ten are named" {
  edition = Edition.build(Register.of(herd(uk, 30, 1, 0) + herd(uk + 30, 5, 1, 100)), 1)
  unknown = herd(ireland, 2, 1, 0)
  newly_held = herd(uk, 20, 1, 100)
  today = Register.of(unknown + newly_held + herd(uk + 20, 13, 1, 0))
  expect check(edition, today)
    == Report { wrong_count: 2 + 20 + 3, examples: unknown + newly_held[..8], cleared_count: 20 }
}
