// Reads and writes place notation, in which each step names the positions that stay put. README.md
// lists the ways of writing it.
import unicode
import ./grammar {
  all_stand_for, ends_follow_from_places, is_ambiguous, is_cross, is_in_order, is_named, is_place,
  keeps_places, part_in_full, place_of, steps_in, written_out,
}
import ./methods { Bells, fits, has_pair_at, Method, partner, stays_put, Step, symbols }

pub type Mistake =
  | no_steps
  | unknown_symbol(Text)
  | no_such_position(step: Text)
  | out_of_order(step: Text)
  | unpaired(step: Text)
  | mixed_crosses

pub fn Mistake.message(self) -> Text {
  match self {
    :no_steps => "The notation, or a part of it beside a comma, has no steps."
    :unknown_symbol(symbol) => "\"{symbol}\" isn't a symbol of place notation."
    :no_such_position(step) => "The step \"{step}\" names a position beyond the last bell."
    :out_of_order(step) =>
      "The positions in the step \"{step}\" aren't in rising order. A dot may be missing."
    :unpaired(step) => "The step \"{step}\" leaves a bell with no neighbor to swap with."
    :mixed_crosses => "The notation has both a dash and an x. "
      + "Write every cross the same way, and put a comma before the lead's last step."
  }
}

pub fn read(notation: Str, bells: Bells) -> Method {
  claim if succeeds {
    result.bells == bells and all_stand_for(written_out(parts_of(notation)), result.steps, bells)
  }

  claim if is_ambiguous(notation.char_list()) { fails }

  // Some ringers write a dash for a cross, and others to set off the lead's last step.
  written = notation.char_list()
  if written.any(symbol => is_x(symbol)) and written.any(symbol => is_dash(symbol)) {
    fail Mistake.mixed_crosses
  }

  parts = parts_of(notation)

  // A comma mirrors the parts on both sides of it, unless the writer marks which to mirror.
  mirrors_all = parts.size > 1 and not parts.any(part => mark_of(part) is not none)

  var steps = List<Step>()
  for at, part in parts {
    invariant all_stand_for(
      parts[..at].flat_map(each => part_in_full(each, mirrors_all)),
      steps,
      bells,
    )

    steps.append(read_part(part, mirrors_all, bells))
  }

  Method { bells, steps }
}

fn is_x(symbol: Char) -> Bool { symbol is 'x' | 'X' | '×' }

// These include Unicode's hyphens and dashes, and its minus sign.
fn is_dash(symbol: Char) -> Bool { symbol is '-' | '\u{2010}'..='\u{2015}' | '\u{2212}' }

fn parts_of(notation: Str) -> List<List<Char>> {
  notation.split(',').map(part => unicode.trim(part).char_list())
}

fn read_part(part: [Char], mirrors_all: Bool, bells: Bells) -> List<Step> {
  claim if succeeds {
    all_stand_for(part_in_full(part, mirrors_all), result, bells)
  }

  mark = mark_of(part)
  listed = read_steps(if mark is none { part } else { part[1..] }, bells)
  if listed.is_empty() { fail Mistake.no_steps }
  if mirrors_all or mark == :mirrored {
    listed + listed[..listed.size - 1].reversed()
  } else {
    listed
  }
}

type Mark = mirrored | as_written

fn mark_of(part: [Char]) -> Mark? {
  match try part.first() {
    '&' => :mirrored
    '+' => :as_written
    else => none
  }
}

fn read_steps(part: [Char], bells: Bells) -> List<Step> {
  claim if succeeds { all_stand_for(steps_in(part), result, bells) }

  text = part + ['.']
  var steps = List<Step>(), places = List<Char>()
  spec var done: [[Char]] = []
  for at, symbol in text {
    invariant all_stand_for(done, steps, bells)
    invariant steps_in(text[..at]) == if places.is_empty() { done } else { done + [places] }
    invariant places.is_empty() == (at == 0 or not is_place(text[at - 1]))

    swaps_all = is_x(symbol) or is_dash(symbol)
    if not (swaps_all or symbol == '.' or symbol.is_space()) {
      places.push(symbol)
      continue
    }

    if not places.is_empty() {
      steps.push(read_places(places, bells))
      spec done = done + [places]
    }

    places.clear()
    if swaps_all {
      steps.push(
        step_keeping(List.filled(bells, false), bells) else fail Mistake.unpaired("{symbol}")
      )
      spec done = done + [[symbol]]
    }
  }

  steps
}

// Reads a step that names at least one position.
fn read_places(written: [Char], bells: Bells) -> Step {
  require written.size > 0
  claim if succeeds {
    is_in_order(written, bells) and keeps_places(result, bells, written)
  }

  claim every step: Step {
    if is_in_order(written, bells) and keeps_places(step, bells, written) { succeeds }
  }

  places = written.map(symbol => position_of(symbol))
  prove every i in 0..places.size { places[i] == place_of(written[i]) }
  if places.any(place => place >= bells) { fail Mistake.no_such_position(Text.from_chars(written)) }
  for i in 1..places.size {
    if places[i - 1] >= places[i] { fail Mistake.out_of_order(Text.from_chars(written)) }
  }

  var stays = List.filled(bells, false)
  for place in places {
    invariant stays.size == bells

    stays[place] = true
  }

  prove every position in 0..bells { stays[position] == is_named(written, position) }

  // Ringers leave out the first or last position where its bell has nobody left to swap with.
  if places[0] % 2 == 1 { stays[0] = true }
  if (bells - 1 - places[places.size - 1]) % 2 == 1 { stays[bells - 1] = true }

  prove every step: Step {
    if keeps_places(step, bells, written) { keeps_just(step, bells, stays) }
  } by {
    ends_follow_from_places(step, bells, written)
  }

  step_keeping(stays, bells) else fail Mistake.unpaired(Text.from_chars(written))
}

fn position_of(symbol: Char) -> Int {
  claim if place_of(symbol) >= 0 { succeeds and result == place_of(symbol) } else { fails }

  symbols.char_list().find_where(known => known.lower_ascii() == symbol.lower_ascii())
    else fail Mistake.unknown_symbol("{symbol}")
}

spec fn keeps_just(step: Step, bells: Bells, stays: [Bool]) -> Bool {
  fits(step, bells)
    and stays.size == bells
    and every position in 0..bells { stays_put(step, position) == stays[position] }
}

// Returns the step in which just these positions stay put, or none if the others don't pair up.
fn step_keeping(stays: [Bool], bells: Bells) -> Step? {
  require stays.size == bells
  claim if result is some(step) { keeps_just(step, bells, stays) }
  claim every step: Step {
    if keeps_just(step, bells, stays) { result is not none }
  }

  var pairs: u32 = 0, position = 0
  while position < bells {
    invariant 0 <= position <= bells and u64(pairs) >> max(position - 1, 0) == 0

    // The positions so far are right, and no step that would do has a pair across this point.
    invariant every earlier in 0..position { stays_put(pairs, earlier) == stays[earlier] }
    invariant every step: Step {
      if keeps_just(step, bells, stays) { not has_pair_at(step, position - 1) }
    }

    if stays[position] {
      position += 1
    } else {
      if position + 1 == bells or stays[position + 1] { return none }
      pairs |= 1 << position
      position += 2
    }
  }

  pairs
}

// Writes out every step, with every position that stays put.
pub fn write(method: Method) -> Text {
  var text = "", needs_dot = false
  for step in method.steps {
    places = places_text(step, method.bells)
    if places.is_empty() {
      text.add("x")
    } else {
      if needs_dot { text.add(".") }
      text.add(places)
    }

    needs_dot = not places.is_empty()
  }

  text
}

fn places_text(step: Step, bells: Bells) -> Text {
  var text = ""
  for position in 0..bells {
    if partner(step, bells, position) == position { text.push_char(Char(symbols[position])) }
  }

  text
}
