// What place notation means, for the claims in notation.stet. Nothing here runs. So that one slip
// can't change both, it shares only `fits` with the reader, and that has a proof of its own.
import ./methods { Bells, fits, has_pair_at, stays_put, Step }

// Every step that the parts between the commas stand for, as it was written.
pub spec fn written_out(parts: [List<Char>]) -> [[Char]] {
  mirrors_all = parts.size > 1 and every part in parts { not is_marked(part) }
  parts.flat_map(part => part_in_full(part, mirrors_all))
}

// A part's steps, followed by its mirror image if it has a `&`, or if all parts are mirrored.
pub spec fn part_in_full(part: [Char], mirrors_all: Bool) -> [[Char]] {
  listed = steps_in(if is_marked(part) { part[1..] } else { part })
  if listed.size > 0 and (mirrors_all or part.first() == some('&')) {
    listed + listed[..listed.size - 1].reversed()
  } else {
    listed
  }
}

spec fn is_marked(part: [Char]) -> Bool { part.first() is some('&' | '+') }

// Cuts a text into its steps: each cross by itself, and each run of other symbols up to a gap.
pub spec fn steps_in(text: [Char]) -> [[Char]] {
  last = text.last() else return []
  earlier = steps_in(text[..text.size - 1])
  if is_gap(last) { return earlier }
  if is_place(last)
      and text.size > 1
      and is_place(text[text.size - 2])
      and earlier.last() is some(run) {
    return earlier[..earlier.size - 1] + [run + [last]]
  }

  earlier + [[last]]
}

pub spec fn is_cross(symbol: Char) -> Bool { is_x(symbol) or is_dash(symbol) }

spec fn is_x(symbol: Char) -> Bool { ['x', 'X', '×'].has(symbol) }

spec fn is_dash(symbol: Char) -> Bool {
  ['-', '\u{2212}'].has(symbol) or 0x2010 <= Int(symbol) <= 0x2015
}

// Someone who writes a cross as an x may mean something else by a dash, and the text can't say
// what.
pub spec fn is_ambiguous(notation: [Char]) -> Bool {
  notation.any(symbol => is_x(symbol)) and notation.any(symbol => is_dash(symbol))
}

spec fn is_gap(symbol: Char) -> Bool { symbol == '.' or symbol.is_space() }

pub spec fn is_place(symbol: Char) -> Bool { not is_cross(symbol) and not is_gap(symbol) }

pub spec fn all_stand_for(written: [[Char]], steps: [Step], bells: Bells) -> Bool {
  written.size == steps.size
    and every i in 0..steps.size { stands_for(written[i], steps[i], bells) }
}

spec fn stands_for(written: [Char], step: Step, bells: Bells) -> Bool {
  if written.size == 1 and is_cross(written[0]) {
    fits(step, bells) and every position in 0..bells { not stays_put(step, position) }
  } else {
    is_in_order(written, bells) and keeps_places(step, bells, written)
  }
}

// The written positions stay put, and no others do but perhaps the first and the last.
pub spec fn keeps_places(step: Step, bells: Bells, written: [Char]) -> Bool {
  fits(step, bells) and every position in 0..bells {
    if is_named(written, position) {
      stays_put(step, position)
    } else {
      position == 0 or position == bells - 1 or not stays_put(step, position)
    }
  }
}

// Each symbol names one of the positions, and a later symbol names a later position.
pub spec fn is_in_order(written: [Char], bells: Bells) -> Bool {
  every j in 0..written.size {
    0 <= place_of(written[j]) < bells
      and (j == 0 or place_of(written[j - 1]) < place_of(written[j]))
  }
}

pub spec fn is_named(written: [Char], position: Int) -> Bool {
  any i in 0..written.size { place_of(written[i]) == position }
}

// The position that a symbol stands for, as README.md gives it, or -1 if it isn't one.
pub spec fn place_of(symbol: Char) -> Int {
  code = Int(symbol)
  capital = if symbol is 'a'..='z' { code - 32 } else { code }
  "1234567890ETABCDFGHJKLMNPQRSUVWYZ".bytes.find_where(known => known == capital) else -1
}

// The written positions settle whether the first and the last stay put.
pub proof fn ends_follow_from_places(step: Step, bells: Bells, written: [Char]) {
  require written.size > 0, is_in_order(written, bells), keeps_places(step, bells, written)

  spec first = place_of(written[0])
  spec last = place_of(written[written.size - 1])
  claim stays_put(step, 0) == (first == 0 or first % 2 == 1)
  claim stays_put(step, bells - 1) == (last == bells - 1 or (bells - 1 - last) % 2 == 1)

  prove every j in 0..written.size { first <= place_of(written[j]) <= last }
  if first > 0 {
    pairs_fill(step, if stays_put(step, 0) { 1 } else { 0 }, first)
  }

  if last < bells - 1 {
    pairs_fill(step, last + 1, if stays_put(step, bells - 1) { bells - 1 } else { bells })
  }
}

// Between two positions that no pair straddles, the bells that all move are even in number.
proof fn pairs_fill(step: Step, from: Int, to: Int) {
  require 0 <= from <= to <= 33, not has_pair_at(step, from - 1), not has_pair_at(step, to - 1)
  require every position in from..to { not stays_put(step, position) }
  claim (to - from) % 2 == 0
  decreases to - from

  if from < to { pairs_fill(step, from + 2, to) }
}
