import ./methods { row_text }

// Steps on four bells, named by the positions that stay put.
const cross = 0b101
const stay_14 = 0b010
const stay_12 = 0b100

fn written(method: Method) -> Text { expand(method).rows.map(row => row_text(row)).join(" ") }

fn repeat_in(method: Method) -> Repeat? { first_repeat(expand(method).rows) }

test "plain hunt on four bells" {
  hunt = Method { bells: 4, steps: [cross, stay_14] }
  expect written(hunt) == "1234 2143 2413 4231 4321 3412 3142 1324 1234"
  expect repeat_in(hunt) is none
}

test "Plain Bob Minimus rings all 24 orders once" {
  steps: List<methods.Step> = [cross, stay_14, cross, stay_14, cross, stay_14, cross, stay_12]
  bob = Method { bells: 4, steps }
  expect expand(bob).rows.size == 25
  expect repeat_in(bob) is none
}

test "the starting order in the middle of a repetition is a repeat, and not the end" {
  method = Method { bells: 4, steps: [cross, cross, stay_14] }
  expect written(method) == "1234 2143 1234 1324 3142 1324 1234"
  expect repeat_in(method) == Repeat { first: 0, again: 2 }
}

test "a row just before the return can be a repeat" {
  method = Method { bells: 4, steps: [cross, 0, cross] }
  expect repeat_in(method) == Repeat { first: 1, again: 2 }
}

test "a course may have exactly the most changes" {
  longest = Method { bells: 2, steps: List.filled(max_changes, 1) }
  expect expand(longest).is_complete
  expect not expand(Method { bells: 2, steps: List.filled(max_changes + 1, 1) }).is_complete
}

test "the last of 33 bells can swap" {
  rows = written(Method { bells: 33, steps: [1 << 31] })
  expect rows.split(' ').get(1) == "1234567890ETABCDFGHJKLMNPQRSUVWZY"
}

test "of several repeats, the one that's rung first is named" {
  method = Method { bells: 4, steps: [cross, stay_14, stay_14, cross, stay_12] }
  expect repeat_in(method) == Repeat { first: 1, again: 3 }  // Row 4 repeats row 0 too.
}
