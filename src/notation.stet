// Reads and writes place notation, in which each step names the positions that stay put. README.md
// lists the ways of writing it.
import ./methods { Bells, fits, Method, partner, Step, symbols }

pub type Mistake =
  | no_steps
  | unknown_symbol(Text)
  | no_such_position(step: Text)
  | out_of_order(step: Text)
  | unpaired(step: Text)

pub fn Mistake.message(self) -> Text {
  match self {
    :no_steps => "The notation, or a part of it beside a comma, has no steps."
    :unknown_symbol(symbol) => "\"{symbol}\" isn't a symbol of place notation."
    :no_such_position(step) => "The step \"{step}\" names a position beyond the last bell."
    :out_of_order(step) =>
      "The positions in the step \"{step}\" aren't in rising order. A dot may be missing."
    :unpaired(step) => "The step \"{step}\" leaves a bell with no neighbor to swap with."
  }
}

pub fn read(notation: Str, bells: Bells) -> Method {
  parts = notation.split(',').map(part => part.trim())

  // A comma mirrors the parts on both sides of it, unless the writer marks which to mirror.
  mirrors_all = parts.size > 1 and not parts.any(part => mark_of(part) is not none)

  var steps = List<Step>()
  for part in parts {
    mark = mark_of(part)
    listed = read_steps(if mark is none { part } else { part[1..] }, bells)
    if listed.is_empty() { fail Mistake.no_steps }
    steps.extend(listed)
    if mirrors_all or mark == :mirrored { steps.extend(listed[..listed.size - 1].reversed()) }
  }

  Method { bells, steps }
}

type Mark = mirrored | as_written

fn mark_of(part: Str) -> Mark? {
  if part.starts_with("&") { :mirrored } else if part.starts_with("+") { :as_written } else { none }
}

fn read_steps(part: Str, bells: Bells) -> List<Step> {
  var steps = List<Step>(), places = ""
  for symbol in (part + ".").chars {
    is_cross = symbol is 'x' | 'X' | '×' | '-' | '–' | '—'
    if not (is_cross or symbol == '.' or symbol.is_space()) {
      places.push_char(symbol)
      continue
    }

    if not places.is_empty() { steps.push(read_places(places, bells)) }
    places.clear()
    if is_cross {
      steps.push(
        step_keeping(List.filled(bells, false), bells) else fail Mistake.unpaired("{symbol}")
      )
    }
  }

  steps
}

// Reads a step that names at least one position.
fn read_places(written: Str, bells: Bells) -> Step {
  places = written.char_list().map(symbol => position_of(symbol))
  if places.any(place => place >= bells) { fail Mistake.no_such_position(written) }
  for i in 1..places.size {
    if places[i - 1] >= places[i] { fail Mistake.out_of_order(written) }
  }

  var stays = List.filled(bells, false)
  for place in places { stays[place] = true }

  // Ringers leave out the first or last position where its bell has nobody left to swap with.
  if places[0] % 2 == 1 { stays[0] = true }
  if (bells - 1 - places[places.size - 1]) % 2 == 1 { stays[bells - 1] = true }

  step_keeping(stays, bells) else fail Mistake.unpaired(written)
}

fn position_of(symbol: Char) -> Int {
  symbols.char_list().find_where(known => known.lower_ascii() == symbol.lower_ascii())
    else fail Mistake.unknown_symbol("{symbol}")
}

// Returns the step in which just these positions stay put, or none if the others don't pair up.
fn step_keeping(stays: [Bool], bells: Bells) -> Step? {
  require stays.size == bells

  var pairs: u32 = 0, position = 0
  while position < bells {
    if stays[position] {
      position += 1
    } else {
      if position + 1 == bells or stays[position + 1] { return none }
      pairs |= 1 << position
      position += 2
    }
  }

  pairs
}

// Writes out every step, with every position that stays put.
pub fn write(method: Method) -> Text {
  var text = "", needs_dot = false
  for step in method.steps {
    places = places_text(step, method.bells)
    if places.is_empty() {
      text.add("x")
    } else {
      if needs_dot { text.add(".") }
      text.add(places)
    }

    needs_dot = not places.is_empty()
  }

  text
}

fn places_text(step: Step, bells: Bells) -> Text {
  var text = ""
  for position in 0..bells {
    if partner(step, bells, position) == position { text.push_char(Char(symbols[position])) }
  }

  text
}
