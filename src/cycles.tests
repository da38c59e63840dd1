import ./notation

fn are_duplicates(a: Str, b: Str, bells: methods.Bells) -> Bool {
  fingerprint(notation.read(a, bells)) == fingerprint(notation.read(b, bells))
}

test "a method begun at another step is a duplicate" {
  expect are_duplicates("x16x16x16,12", "12x16x16x16x16x16x", 6)
  expect are_duplicates("3,1.5.1.5.1", "5.1.5.1.5.1.5.1.3.1", 5)
}

test "a method whose steps are written out twice is a duplicate" {
  expect are_duplicates("x16", "16x16x16x", 6)
}

test "other steps, another order or another number of bells make another method" {
  expect not are_duplicates("x16x16x16,12", "x16x16x16,56", 6)
  expect not are_duplicates("x.12.14.16", "16.14.12.x", 6)
  expect not are_duplicates("x16", "x16x", 6)

  // Both swap only the first two bells.
  expect fingerprint(notation.read("3", 3)) != fingerprint(notation.read("34", 4))
}

test "saved fingerprints stay valid" {
  expect fingerprint(notation.read("x14", 4))
    == "b6c745a54697b50abe8dec5f5727f829ffe5464547630adf18f3ec00e2207dec"
}

// Repeating both for ever gives the same steps, if the first is begun somewhere else.
fn ring_alike(a: [Step], b: [Step]) -> Bool {
  any start in 0..a.size {
    every i in 0..a.size * b.size { a[(start + i) % a.size] == b[i % b.size] }
  }
}

test "short methods have the same fingerprint exactly if they ring alike" {
  // These are the 363 lists of one to five steps that three bells can ring.
  var lists: List<List<Step>> = [[0], [1], [2]]
  for i in 0..120 {
    for step in 0..3 { lists.push(lists[i] + [Step(u32(step))]) }
  }

  fingerprints = lists.map(steps => fingerprint(Method { bells: 3, steps }))
  for i, a in lists {
    for j, b in lists {
      expect (fingerprints[i] == fingerprints[j]) == ring_alike(a, b)
    }
  }
}

type Few = Int where 0 <= it <= 3
type Picks = List<Few> where 1 <= it.size <= 6

// Both methods draw on the same four steps, so that they're often alike or nearly so.
test "on any bells, methods have the same fingerprint exactly if they ring alike" (
  bells: methods.Bells,
  bits: [u32; 4],
  first: Picks,
  second: Picks,
  start: u8,
  copies: Few,
) {
  known = bits.map(each => notation.any_step(each, bells))
  a = first.map(pick => known[pick])
  repeated = List.filled_by(a.size * (copies + 1), i => a[(start + i) % a.size])
  var altered = copy repeated
  altered[start % altered.size] = known[second[0]]

  own = fingerprint(Method { bells, steps: a })
  expect fingerprint(Method { bells, steps: repeated }) == own
  for b in [altered, second.map(pick => known[pick])] {
    expect (fingerprint(Method { bells, steps: b }) == own) == ring_alike(a, b)
  }

  if bells < 33 {
    expect fingerprint(Method { bells: bells + 1, steps: a }) != own
  }
}

test "each of the 32 pairs that can swap has its own fingerprint" {
  swapping = List.filled_by(32, pair => fingerprint(Method { bells: 33, steps: [1 << pair] }))
  expect Set.of(swapping).size == 32
}
