// Expands a method into its rows, which ringers call its plain course.
import ./methods { is_change, Method, ring, rounds, Row }

// The longest course that's expanded. Ringing every order of eight bells takes 40,320 changes.
pub const max_changes = 100_000

// A complete course has the starting order as both its first row and its last.
pub data Course { rows: List<Row>, is_complete: Bool }

// Two rows that are the same, by their numbers. The starting row is number 0.
pub data Repeat { first: Int, again: Int }

// `after` is what step number `change` of the endlessly repeated method makes of `before`.
pub spec fn follows(method: Method, change: Int, before: [u8], after: [u8]) -> Bool {
  change >= 0
    and before.size == method.bells
    and is_change(method.steps[change % method.steps.size], before, after)
}

// The rows begin in the starting order and follow the method's steps. The starting order isn't back
// at the end of any repetition before the last row.
pub spec fn begins_course(method: Method, rows: [Row]) -> Bool {
  rows.size > 0
    and rows[0] == rounds(method.bells)
    and every i in 1..rows.size { follows(method, i - 1, rows[i - 1], rows[i]) }
    and every i in 1..rows.size - 1 { not (i % method.steps.size == 0 and rows[i] == rows[0]) }
}

// The last row ends a repetition, and is the starting order again.
pub spec fn comes_round(method: Method, rows: [Row]) -> Bool {
  rows.size > 1 and (rows.size - 1) % method.steps.size == 0 and rows[rows.size - 1] == rows[0]
}

// Each bell is in the row exactly once.
pub spec fn has_each_bell_once(row: [u8], bells: Int) -> Bool {
  row.size == bells and every i in 0..bells {
    row[i] < bells and every j in 0..i { row[j] != row[i] }
  }
}

// A bell that's in both rows has moved by one position at most.
pub spec fn no_bell_jumps(before: [u8], after: [u8]) -> Bool {
  every from in 0..before.size {
    every to in 0..after.size {
      if before[from] == after[to] { -1 <= to - from <= 1 }
    }
  }
}

// Rings the method until the starting order is back at the end of a repetition, or for
// `max_changes` if that takes longer.
pub fn expand(method: Method) -> Course {
  claim begins_course(method, result.rows)
  claim result.is_complete == comes_round(method, result.rows)
  claim if result.is_complete { result.rows.size <= 100_001 } else { result.rows.size == 100_001 }
  claim every row in result.rows { has_each_bell_once(row, method.bells) }
  claim every i in 1..result.rows.size { no_bell_jumps(result.rows[i - 1], result.rows[i]) }

  var rows: List<Row> = [rounds(method.bells)]
  for change in 0..max_changes {
    step = method.steps[change % method.steps.size]
    rows.push(ring(rows[change], step, method.bells))
    if (change + 1) % method.steps.size == 0 and rows[change + 1] == rows[0] {
      return Course { rows, is_complete: true }
    }
  }

  Course { rows, is_complete: false }
}

// No two of the first `count` rows are the same.
pub spec fn all_differ(rows: [Row], count: Int) -> Bool {
  count <= rows.size and every j in 0..count {
    every i in 0..j { rows[i] != rows[j] }
  }
}

// The two rows are the same, the later isn't the final return, and no row is repeated before it.
pub spec fn is_earliest_repeat(rows: [Row], repeat: Repeat) -> Bool {
  0 <= repeat.first < repeat.again < rows.size - 1
    and rows[repeat.first] == rows[repeat.again]
    and all_differ(rows, repeat.again)
}

// Returns the earliest row that was rung before, leaving out the final return to the start.
pub fn first_repeat(rows: [Row]) -> Repeat? {
  claim if result is none { all_differ(rows, rows.size - 1) }
  claim if result is some(repeat) { is_earliest_repeat(rows, repeat) }

  var seen = Map<Row, Int>()
  for again in 0..rows.size - 1 {
    if seen.get(rows[again]) is some(first) { return Repeat { first, again } }
    seen[rows[again]] = again
  }

  none
}
