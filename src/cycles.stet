// Finds what duplicates have in common: their cycle of steps, wherever it was begun and however
// many times it was written out.
part proofs/cycles

import codec
import sha256
import ./methods { Method, Step }

// Two methods are duplicates if they have the same fingerprint. Fingerprints are saved, so a change
// to how they're made would hide the duplicates of every saved entry.
pub fn fingerprint(method: Method) -> Text { codec.hex(sha256.sha256(hashed_bytes(method))) }

// Begun at the right step, the method is this cycle, written out once or several times.
pub spec fn has_cycle(method: Method, cycle: [Step]) -> Bool {
  any start in 0..method.steps.size { is_repetition(begun_at(method.steps, start), cycle) }
}

pub proof fn start_is_ignored(a: Method, b: Method, start: Int) {
  require a.bells == b.bells, 0 <= start < a.steps.size, b.steps == begun_at(a.steps, start)
  claim fingerprint(a) == fingerprint(b)

  least_from_any_start(a.steps, start)
  prove least_rotation(a.steps) == least_rotation(b.steps)
}

// So all the methods that have this cycle share one fingerprint.
pub proof fn writing_out_is_ignored(method: Method, once: Method) {
  require method.bells == once.bells, has_cycle(method, once.steps)
  claim fingerprint(method) == fingerprint(once)

  reduces_like_its_cycle(method, once.steps)
}

// Methods with different cycles could only share a fingerprint by a collision in SHA-256.
pub proof fn same_fingerprint_same_cycle(a: Method, b: Method) {
  require fingerprint(a) == fingerprint(b)
  claim (a.bells == b.bells
      and any cycle: List<Step> { has_cycle(a, cycle) and has_cycle(b, cycle) })
    or (hashed_bytes(a) != hashed_bytes(b)
      and sha256.sha256(hashed_bytes(a)) == sha256.sha256(hashed_bytes(b)))

  if hashed_bytes(a) == hashed_bytes(b) { prove cycle_of(a.steps) == cycle_of(b.steps) }
}

fn hashed_bytes(method: Method) -> List<u8> { encode(method.bells, cycle_of(method.steps)) }

fn encode(bells: methods.Bells, cycle: [Step]) -> List<u8> {
  claim result.size == 1 + 4 * cycle.size and result[0] == bells
  claim every i in 0..cycle.size { big_endian(result[1 + 4 * i..5 + 4 * i]) == cycle[i] }

  var bytes: List<u8> = [u8(bells)]
  for step in cycle { bytes.put_be32(step) }

  bytes
}

fn cycle_of(steps: [Step]) -> List<Step> {
  require steps.size > 0

  // The cycle isn't shared with a different method: repeating it gives these steps, from some
  // start.
  claim any start in 0..steps.size { is_repetition(begun_at(steps, start), result) }

  shortest_unit(least_rotation(steps))
}

pub spec fn begun_at(steps: [Step], start: Int) -> [Step] {
  if 0 <= start <= steps.size { steps[start..] + steps[..start] } else { steps }
}

// The steps are the unit, written out once or several times.
pub spec fn is_repetition(steps: [Step], unit: [Step]) -> Bool {
  0 < unit.size <= steps.size
    and steps.size % unit.size == 0
    and steps[..unit.size] == unit
    and steps[unit.size..] == steps[..steps.size - unit.size]
}

spec fn is_least_rotation(steps: [Step], least: [Step]) -> Bool {
  (any start in 0..steps.size { least == begun_at(steps, start) })
    and every start in 0..steps.size { not (begun_at(steps, start) < least) }
}

// Returns the steps begun at whichever one makes them sort first.
fn least_rotation(steps: [Step]) -> List<Step> {
  require steps.size > 0
  claim is_least_rotation(steps, result)

  twice = steps + steps
  var best = 0
  for start in 1..steps.size {
    invariant every earlier in 0..start { not (begun_at(steps, earlier) < begun_at(steps, best)) }

    prove twice[start..start + steps.size] == begun_at(steps, start)
    prove twice[best..best + steps.size] == begun_at(steps, best)
    if twice[start..start + steps.size] < twice[best..best + steps.size] { best = start }
  }

  copy twice[best..best + steps.size]
}

// Returns the shortest list that gives `steps` when it's repeated.
fn shortest_unit(steps: [Step]) -> List<Step> {
  require steps.size > 0
  claim is_repetition(steps, result)
  claim every start in 1..result.size { begun_at(steps, start) != steps }

  for size in 1..steps.size {
    prove if begun_at(steps, size) == steps { steps.size % size == 0 } by {
      whole_turns(steps, size, steps.size)
    }

    if steps.size % size == 0 and steps[size..] == steps[..steps.size - size] {
      return copy steps[..size]
    }
  }

  copy steps
}
