import ./notation

fn are_duplicates(a: Str, b: Str, bells: methods.Bells) -> Bool {
  fingerprint(notation.read(a, bells)) == fingerprint(notation.read(b, bells))
}

test "a method begun at another step is a duplicate" {
  expect are_duplicates("x16x16x16,12", "12x16x16x16x16x16x", 6)
  expect are_duplicates("3,1.5.1.5.1", "5.1.5.1.5.1.5.1.3.1", 5)
}

test "a method whose steps are written out twice is a duplicate" {
  expect are_duplicates("x16", "16x16x16x", 6)
}

test "other steps, another order or another number of bells make another method" {
  expect not are_duplicates("x16x16x16,12", "x16x16x16,56", 6)
  expect not are_duplicates("x.12.14.16", "16.14.12.x", 6)
  expect not are_duplicates("x16", "x16x", 6)

  // Both swap only the first two bells.
  expect fingerprint(notation.read("3", 3)) != fingerprint(notation.read("34", 4))
}

test "saved fingerprints stay valid" {
  expect fingerprint(notation.read("x14", 4))
    == "b6c745a54697b50abe8dec5f5727f829ffe5464547630adf18f3ec00e2207dec"
}

// Repeating both for ever gives the same steps, if the first is begun somewhere else.
fn ring_alike(a: [Step], b: [Step]) -> Bool {
  any start in 0..a.size {
    every i in 0..a.size * b.size { a[(start + i) % a.size] == b[i % b.size] }
  }
}

test "short methods have the same fingerprint exactly if they ring alike" {
  // These are the 363 lists of one to five steps that three bells can ring.
  var lists: List<List<Step>> = [[0], [1], [2]]
  for i in 0..120 {
    for step in 0..3 { lists.push(lists[i] + [Step(u32(step))]) }
  }

  fingerprints = lists.map(steps => fingerprint(Method { bells: 3, steps }))
  for i, a in lists {
    for j, b in lists {
      expect (fingerprints[i] == fingerprints[j]) == ring_alike(a, b)
    }
  }
}
