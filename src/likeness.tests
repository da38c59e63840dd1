fn read_alike(one: Str, other: Str) -> Bool {
  of(lines.read_line(one)) == of(lines.read_line(other))
}

test "entries are alike if they have the same name, bells and steps, however those are spelled" {
  bob = "Bob | 6 | x16x16x16,12"
  expect read_alike(bob, each("Bob|Minor|-1-1-1,2", "Bob | 6 | x16x16x16x16x16x12"))
  expect not read_alike(
    bob,
    each(
      "bob | 6 | x16x16x16,12",
      "Bob | 8 | x16x16x16,12",
      "Bob | 6 | x16x16x16,14",
      "Bob | 6 | 12x16x16x16x16x16x",
      "Bob | 6 | x16x16x16,12,x16x16x16,12",
      "Bob | 6 | ?",
    ),
  )
  expect not read_alike("Swap | 4 | x", "Swap | 5 | 5")
}

test "entries that can't be read are alike only if they're written the same" {
  expect read_alike("Bob | 6 | ?", "Bob | 6 | ?")
  expect not read_alike("Bob | 6 | ?", "Bob | Minor | ?") and not read_alike("smudge", "blot")
}
