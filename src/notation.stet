// Reads and writes place notation, in which each step names the positions that stay put. README.md
// lists the ways of writing it.
import ./methods { Bells, fits, has_pair_at, Method, partner, stays_put, Step, symbols }

pub type Mistake =
  | no_steps
  | unknown_symbol(Text)
  | no_such_position(step: Text)
  | out_of_order(step: Text)
  | unpaired(step: Text)

pub fn Mistake.message(self) -> Text {
  match self {
    :no_steps => "The notation, or a part of it beside a comma, has no steps."
    :unknown_symbol(symbol) => "\"{symbol}\" isn't a symbol of place notation."
    :no_such_position(step) => "The step \"{step}\" names a position beyond the last bell."
    :out_of_order(step) =>
      "The positions in the step \"{step}\" aren't in rising order. A dot may be missing."
    :unpaired(step) => "The step \"{step}\" leaves a bell with no neighbor to swap with."
  }
}

pub fn read(notation: Str, bells: Bells) -> Method {
  parts = notation.split(',').map(part => part.trim())

  // A comma mirrors the parts on both sides of it, unless the writer marks which to mirror.
  mirrors_all = parts.size > 1 and not parts.any(part => mark_of(part) is not none)

  var steps = List<Step>()
  for part in parts {
    mark = mark_of(part)
    listed = read_steps(if mark is none { part } else { part[1..] }, bells)
    if listed.is_empty() { fail Mistake.no_steps }
    steps.extend(listed)
    if mirrors_all or mark == :mirrored { steps.extend(listed[..listed.size - 1].reversed()) }
  }

  Method { bells, steps }
}

type Mark = mirrored | as_written

fn mark_of(part: Str) -> Mark? {
  if part.starts_with("&") { :mirrored } else if part.starts_with("+") { :as_written } else { none }
}

fn read_steps(part: Str, bells: Bells) -> List<Step> {
  var steps = List<Step>(), places = List<Char>()
  for symbol in (part + ".").chars {
    is_cross = symbol is 'x' | 'X' | '×' | '-' | '–' | '—'
    if not (is_cross or symbol == '.' or symbol.is_space()) {
      places.push(symbol)
      continue
    }

    if not places.is_empty() { steps.push(read_places(places, bells)) }
    places.clear()
    if is_cross {
      steps.push(
        step_keeping(List.filled(bells, false), bells) else fail Mistake.unpaired("{symbol}")
      )
    }
  }

  steps
}

// The position that a symbol stands for, as README.md gives it, or -1 if it isn't one.
spec fn place_of(symbol: Char) -> Int {
  code = Int(symbol)
  capital = if symbol is 'a'..='z' { code - 32 } else { code }
  "1234567890ETABCDFGHJKLMNPQRSUVWYZ".bytes.find_where(known => known == capital) else -1
}

spec fn is_named(written: [Char], position: Int) -> Bool {
  any i in 0..written.size { place_of(written[i]) == position }
}

// The written positions stay put, and no others do but perhaps the first and the last.
spec fn keeps_places(step: Step, bells: Bells, written: [Char]) -> Bool {
  fits(step, bells) and every position in 0..bells {
    if is_named(written, position) {
      stays_put(step, position)
    } else {
      position == 0 or position == bells - 1 or not stays_put(step, position)
    }
  }
}

// Each symbol names one of the positions, and a later symbol names a later position.
spec fn is_in_order(written: [Char], bells: Bells) -> Bool {
  every j in 0..written.size {
    0 <= place_of(written[j]) < bells
      and (j == 0 or place_of(written[j - 1]) < place_of(written[j]))
  }
}

// Reads a step that names at least one position.
fn read_places(written: [Char], bells: Bells) -> Step {
  require written.size > 0
  claim if succeeds {
    is_in_order(written, bells) and keeps_places(result, bells, written)
  }

  claim every step: Step {
    if is_in_order(written, bells) and keeps_places(step, bells, written) { succeeds }
  }

  places = written.map(symbol => position_of(symbol))
  prove every i in 0..places.size { places[i] == place_of(written[i]) }
  if places.any(place => place >= bells) { fail Mistake.no_such_position(Text.from_chars(written)) }
  for i in 1..places.size {
    if places[i - 1] >= places[i] { fail Mistake.out_of_order(Text.from_chars(written)) }
  }

  var stays = List.filled(bells, false)
  for done, place in places {
    invariant stays.size == bells
    invariant every position in 0..bells {
      stays[position] == any i in 0..done { places[i] == position }
    }

    stays[place] = true
  }

  prove every position in 0..bells { stays[position] == is_named(written, position) }

  // Ringers leave out the first or last position where its bell has nobody left to swap with.
  if places[0] % 2 == 1 { stays[0] = true }
  if (bells - 1 - places[places.size - 1]) % 2 == 1 { stays[bells - 1] = true }

  prove is_in_order(written, bells)
  prove every step: Step {
    if keeps_places(step, bells, written) { keeps_just(step, bells, stays) }
  } by {
    ends_follow_from_places(step, bells, written)
  }

  step_keeping(stays, bells) else fail Mistake.unpaired(Text.from_chars(written))
}

proof fn ends_follow_from_places(step: Step, bells: Bells, written: [Char]) {
  require written.size > 0, is_in_order(written, bells), keeps_places(step, bells, written)

  spec first = place_of(written[0])
  spec last = place_of(written[written.size - 1])
  claim stays_put(step, 0) == (first == 0 or first % 2 == 1)
  claim stays_put(step, bells - 1) == (last == bells - 1 or (bells - 1 - last) % 2 == 1)

  prove every j in 0..written.size { first <= place_of(written[j]) <= last }
  prove stays_put(step, first) and stays_put(step, last)
  prove not has_pair_at(step, bells - 1)
  if first > 0 {
    pairs_fill(step, if stays_put(step, 0) { 1 } else { 0 }, first)
  }

  if last < bells - 1 {
    pairs_fill(step, last + 1, if stays_put(step, bells - 1) { bells - 1 } else { bells })
  }
}

// Between two positions that no pair straddles, the bells that all move are even in number.
proof fn pairs_fill(step: Step, from: Int, to: Int) {
  require 0 <= from <= to <= 33, not has_pair_at(step, from - 1), not has_pair_at(step, to - 1)
  require every position in from..to { not stays_put(step, position) }
  claim (to - from) % 2 == 0
  decreases to - from

  if from < to {
    prove has_pair_at(step, from) and not has_pair_at(step, from + 1)
    pairs_fill(step, from + 2, to)
  }
}

fn position_of(symbol: Char) -> Int {
  claim if place_of(symbol) >= 0 { succeeds and result == place_of(symbol) } else { fails }

  symbols.char_list().find_where(known => known.lower_ascii() == symbol.lower_ascii())
    else fail Mistake.unknown_symbol("{symbol}")
}

spec fn keeps_just(step: Step, bells: Bells, stays: [Bool]) -> Bool {
  fits(step, bells)
    and stays.size == bells
    and every position in 0..bells { stays_put(step, position) == stays[position] }
}

// Returns the step in which just these positions stay put, or none if the others don't pair up.
fn step_keeping(stays: [Bool], bells: Bells) -> Step? {
  require stays.size == bells
  claim if result is some(step) { keeps_just(step, bells, stays) }
  claim every step: Step {
    if keeps_just(step, bells, stays) { result is not none }
  }

  var pairs: u32 = 0, position = 0
  while position < bells {
    invariant 0 <= position <= bells and u64(pairs) >> max(position - 1, 0) == 0
    invariant (pairs & (pairs >> 1)) == 0
    invariant every earlier in 0..position { stays_put(pairs, earlier) == stays[earlier] }
    invariant every step: Step {
      if keeps_just(step, bells, stays) { not has_pair_at(step, position - 1) }
    }

    if stays[position] {
      position += 1
    } else {
      if position + 1 == bells or stays[position + 1] { return none }
      pairs |= 1 << position
      position += 2
    }
  }

  pairs
}

// Writes out every step, with every position that stays put.
pub fn write(method: Method) -> Text {
  var text = "", needs_dot = false
  for step in method.steps {
    places = places_text(step, method.bells)
    if places.is_empty() {
      text.add("x")
    } else {
      if needs_dot { text.add(".") }
      text.add(places)
    }

    needs_dot = not places.is_empty()
  }

  text
}

fn places_text(step: Step, bells: Bells) -> Text {
  var text = ""
  for position in 0..bells {
    if partner(step, bells, position) == position { text.push_char(Char(symbols[position])) }
  }

  text
}
