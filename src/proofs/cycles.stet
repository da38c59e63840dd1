// Lemmas about rotating and repeating a list of steps.
part of cycles

proof fn reduces_like_its_cycle(method: Method, cycle: List<Step>) {
  require has_cycle(method, cycle)
  claim cycle_of(method.steps) == cycle_of(cycle)

  spec steps = method.steps
  prove every start in 0..steps.size {
    if is_repetition(begun_at(steps, start), cycle) { cycle_of(steps) == cycle_of(cycle) }
  } by {
    least_from_any_start(steps, start)
    least_rotation_repeats(begun_at(steps, start), cycle, least_rotation(steps))
    same_shortest_unit(least_rotation(steps), least_rotation(cycle))
  }
}

proof fn least_from_any_start(steps: [Step], start: Int) {
  require 0 <= start < steps.size
  claim is_least_rotation(begun_at(steps, start), least_rotation(steps))

  // Each list is a rotation of the other, so neither has a rotation that the other lacks.
  spec turned = begun_at(steps, start)
  prove every k in 0..steps.size { not (begun_at(turned, k) < least_rotation(steps)) } by {
    none_sorts_earlier(steps, start, k)
  }

  prove every k in 0..steps.size {
    if least_rotation(steps) == begun_at(steps, k) {
      is_least_rotation(turned, least_rotation(steps))
    }
  } by {
    spec back = if k >= start { k - start } else { k - start + steps.size }
    prove begun_at(turned, back) == begun_at(steps, k)
  }
}

proof fn none_sorts_earlier(steps: [Step], first: Int, second: Int) {
  require 0 <= first <= steps.size, 0 <= second < steps.size
  claim not (begun_at(begun_at(steps, first), second) < least_rotation(steps))

  spec both = if first + second < steps.size { first + second } else { first + second - steps.size }
  prove begun_at(begun_at(steps, first), second) == begun_at(steps, both)
}

// If beginning `turn` steps later changes nothing, then whole turns can be left out of any start.
proof fn whole_turns(steps: [Step], turn: Int, start: Int) {
  require 0 < turn <= steps.size, 0 <= start <= steps.size, begun_at(steps, turn) == steps
  claim begun_at(steps, start) == begun_at(steps, start % turn)
  decreases start

  if start >= turn {
    prove begun_at(begun_at(steps, turn), start - turn) == begun_at(steps, start)
    whole_turns(steps, turn, start - turn)
  }
}

proof fn unit_is_a_turn(steps: [Step], unit: [Step]) {
  require is_repetition(steps, unit)
  claim begun_at(steps, unit.size) == steps
  decreases steps.size

  if steps.size > unit.size { unit_is_a_turn(steps[unit.size..], unit) }
}

proof fn rotation_begins_with_unit(steps: [Step], unit: [Step], start: Int) {
  require is_repetition(steps, unit), 0 <= start < unit.size
  claim is_repetition(begun_at(steps, start), begun_at(unit, start))

  unit_is_a_turn(steps, unit)
}

proof fn least_rotation_repeats(steps: [Step], unit: [Step], long: [Step]) {
  require is_repetition(steps, unit), is_least_rotation(steps, long)
  claim is_repetition(long, least_rotation(unit))

  spec short = least_rotation(unit)
  unit_is_a_turn(steps, unit)
  prove every start in 0..steps.size {
    if long == begun_at(steps, start) {
      is_repetition(long, long[..unit.size]) and not (long[..unit.size] < short)
    }
  } by {
    whole_turns(steps, unit.size, start)
    rotation_begins_with_unit(steps, unit, start % unit.size)
  }

  prove every start in 0..unit.size {
    if short == begun_at(unit, start) { not (short < long[..unit.size]) }
  } by {
    rotation_begins_with_unit(steps, unit, start)
    prefix_decides(begun_at(steps, start), long, unit.size)
  }
}

proof fn prefix_decides(a: [Step], b: [Step], size: Int) {
  require 0 <= size <= a.size, a.size == b.size
  claim if a[..size] < b[..size] { a < b }
}

proof fn same_shortest_unit(steps: [Step], unit: [Step]) {
  require is_repetition(steps, unit)
  claim shortest_unit(steps) == shortest_unit(unit)

  spec long = shortest_unit(steps)
  spec short = shortest_unit(unit)
  unit_is_a_turn(steps, unit)
  unit_is_a_turn(steps, long)
  unit_is_a_turn(unit, short)

  // A turn that leaves either list as it was does the same to the other, so neither unit is
  // shorter.
  if long.size < unit.size { rotation_begins_with_unit(steps, unit, long.size) }
  if short.size < unit.size { one_repetition(begun_at(steps, short.size), steps, unit) }
  prove long.size == short.size
}

proof fn one_repetition(a: [Step], b: [Step], unit: [Step]) {
  require is_repetition(a, unit), is_repetition(b, unit), a.size == b.size
  claim a == b

  prove every n in 0..=a.size { a[..n] == b[..n] }
}
