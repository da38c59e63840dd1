// Steps and methods, and what one step does to a row. Positions and bells count from 0 here, though
// ringers count them from 1.

// Ringers write a bell or a position as one of these, which is what limits the number of bells.
pub const symbols = "1234567890ETABCDFGHJKLMNPQRSUVWYZ"

pub type Bells = Int where 2 <= it <= 33

// The bell at each position.
pub type Row = List<u8>

// Bit n is set if the bells at positions n and n + 1 swap. No two pairs overlap, and every way of
// writing a step gives the same bits.
pub type Step = u32 where (it & (it >> 1)) == 0

// `steps` is one repetition, which ringers call a lead.
pub data Method { bells: Bells, steps: List<Step> }
  where steps.size > 0 and steps.all(step => fits(step, bells))

// Returns whether the step only swaps positions that this many bells have.
pub fn fits(step: Step, bells: Bells) -> Bool { u64(step) >> (bells - 1) == 0 }

// Returns whether the bells at `position` and the next position swap.
pub fn swaps(step: Step, position: Int) -> Bool {
  0 <= position < 32 and ((step >> position) & 1) == 1
}

// Returns the position that this one trades bells with, which is itself if its bell stays put.
pub fn partner(step: Step, bells: Bells, position: Int) -> Int {
  require fits(step, bells), 0 <= position < bells
  claim 0 <= result < bells

  if swaps(step, position) { return position + 1 }
  if swaps(step, position - 1) { return position - 1 }
  position
}

// The starting order.
pub fn rounds(bells: Bells) -> Row {
  claim result.size == bells and every position in 0..bells { result[position] == position }

  List.filled_by(bells, position => u8(position))
}

// Returns the row that follows `row`.
pub fn ring(row: [u8], step: Step, bells: Bells) -> Row {
  require row.size == bells, fits(step, bells)
  claim result.size == bells
  claim every position in 0..bells { result[position] == row[partner(step, bells, position)] }

  List.filled_by(bells, position => row[partner(step, bells, position)])
}

pub fn row_text(row: [u8]) -> Text {
  var text = ""
  for bell in row { text.push_char(Char(symbols[bell])) }
  text
}
