// Steps and methods, and what one step does to a row. Positions and bells count from 0 here, though
// ringers count them from 1.

// Ringers write a bell or a position as one of these, which is what limits the number of bells.
pub const symbols = "1234567890ETABCDFGHJKLMNPQRSUVWYZ"

pub proof fn no_symbol_is_shared(a: Int, b: Int) {
  require 0 <= a < b < 33
  claim symbols[a] != symbols[b]
}

pub type Bells = Int where 2 <= it <= 33

// The bell at each position.
pub type Row = List<u8>

// Bit n is set if the bells at positions n and n + 1 swap. No two pairs overlap, and every way of
// writing a step gives the same bits.
pub type Step = u32 where (it & (it >> 1)) == 0

// `steps` is one repetition, which ringers call a lead.
pub data Method { bells: Bells, steps: List<Step> }
  where steps.size > 0 and steps.all(step => fits(step, bells))

// Returns whether the step only swaps positions that this many bells have.
pub fn fits(step: Step, bells: Bells) -> Bool { u64(step) >> (bells - 1) == 0 }

// Returns whether the bells at `position` and the next position swap.
pub fn swaps(step: Step, position: Int) -> Bool {
  0 <= position < 32 and ((step >> position) & 1) == 1
}

// The step swaps the pair of bells that begins at this position. Claims use this and not `swaps`,
// so that a slip in the code can't change both.
pub spec fn has_pair_at(step: Step, position: Int) -> Bool {
  0 <= position < 32 and (step & (1 << position)) != 0
}

// Claims share `fits` with the code, so this says what it means.
pub proof fn fits_if_every_pair_does(step: Step, bells: Bells) {
  claim fits(step, bells) == every position in 0..32 {
    if has_pair_at(step, position) { position + 1 < bells }
  }
}

pub spec fn stays_put(step: Step, position: Int) -> Bool {
  not has_pair_at(step, position) and not has_pair_at(step, position - 1)
}

// The step's pairs have swapped, and the other bells are where they were.
pub spec fn is_change(step: Step, before: [u8], after: [u8]) -> Bool {
  before.size == after.size and every position in 0..before.size {
    (if stays_put(step, position) { after[position] == before[position] })
      and if has_pair_at(step, position) {
        position + 1 < before.size
          and after[position] == before[position + 1]
          and after[position + 1] == before[position]
      }
  }
}

// Returns the position that this one trades bells with, which is itself if its bell stays put.
pub fn partner(step: Step, bells: Bells, position: Int) -> Int {
  require fits(step, bells), 0 <= position < bells
  claim 0 <= result < bells
  claim (result == position) == stays_put(step, position)
  claim (result == position + 1) == has_pair_at(step, position)
  claim (result == position - 1) == has_pair_at(step, position - 1)

  if swaps(step, position) { return position + 1 }
  if swaps(step, position - 1) { return position - 1 }
  position
}

// The starting order.
pub fn rounds(bells: Bells) -> Row {
  claim result.size == bells and every position in 0..bells { result[position] == position }

  List.filled_by(bells, position => u8(position))
}

// Returns the row that follows `row`.
pub fn ring(row: [u8], step: Step, bells: Bells) -> Row {
  require row.size == bells, fits(step, bells)
  claim result.size == bells
  claim every position in 0..bells { result[position] == row[partner(step, bells, position)] }
  claim is_change(step, row, result)

  List.filled_by(bells, position => row[partner(step, bells, position)])
}

// The text has each bell's symbol, in the row's order.
pub spec fn spells(text: Str, row: [u8]) -> Bool {
  text.size == row.size
    and every position in 0..row.size { symbols.get(row[position]) == some(text[position]) }
}

pub fn row_text(row: [u8]) -> Text {
  claim spells(result, row)

  var text = ""
  for bell in row { text.push_char(Char(symbols[bell])) }
  text
}
