// Finds what duplicates have in common: their cycle of steps, wherever it was begun and however
// many times it was written out.
import codec
import sha256
import ./methods { Method, Step }

// Two methods are duplicates if they have the same fingerprint. Fingerprints are saved, so a change
// to how they're made would hide the duplicates of every saved entry.
pub fn fingerprint(method: Method) -> Text { hash_cycle(method.bells, cycle_of(method.steps)) }

pub proof fn start_is_ignored(a: Method, b: Method, start: Int) {
  require a.bells == b.bells, 0 <= start < a.steps.size, b.steps == begun_at(a.steps, start)
  claim fingerprint(a) == fingerprint(b)

  same_least_rotation(a.steps, b.steps, start)
}

fn hash_cycle(bells: methods.Bells, cycle: [Step]) -> Text {
  var bytes: List<u8> = [u8(bells)]
  for step in cycle { bytes.put_be32(step) }
  codec.hex(sha256.sha256(bytes))
}

fn cycle_of(steps: [Step]) -> List<Step> {
  require steps.size > 0

  // The cycle isn't shared with a different method: repeating it gives these steps, from some
  // start.
  claim any start in 0..steps.size { is_repetition(begun_at(steps, start), result) }

  shortest_unit(least_rotation(steps))
}

pub spec fn begun_at(steps: [Step], start: Int) -> [Step] {
  if 0 <= start <= steps.size { steps[start..] + steps[..start] } else { steps }
}

spec fn is_repetition(steps: [Step], unit: [Step]) -> Bool {
  0 < unit.size <= steps.size
    and steps.size % unit.size == 0
    and steps[..unit.size] == unit
    and steps[unit.size..] == steps[..steps.size - unit.size]
}

// Returns the steps begun at whichever one makes them sort first.
fn least_rotation(steps: [Step]) -> List<Step> {
  require steps.size > 0
  claim any start in 0..steps.size { result == begun_at(steps, start) }
  claim every start in 0..steps.size { not (begun_at(steps, start) < result) }

  twice = steps + steps
  var best = 0
  for start in 1..steps.size {
    invariant every earlier in 0..start { not (begun_at(steps, earlier) < begun_at(steps, best)) }

    prove twice[start..start + steps.size] == begun_at(steps, start)
    prove twice[best..best + steps.size] == begun_at(steps, best)
    if twice[start..start + steps.size] < twice[best..best + steps.size] { best = start }
  }

  copy twice[best..best + steps.size]
}

proof fn same_least_rotation(a: [Step], b: [Step], start: Int) {
  require 0 <= start < a.size, b == begun_at(a, start)
  claim least_rotation(a) == least_rotation(b)

  // Each list is a rotation of the other, so neither has a rotation that the other lacks.
  prove a == begun_at(b, a.size - start)
  prove every k in 0..a.size { not (begun_at(b, k) < least_rotation(a)) } by {
    none_sorts_earlier(a, start, k)
  }

  prove every k in 0..a.size { not (begun_at(a, k) < least_rotation(b)) } by {
    none_sorts_earlier(b, a.size - start, k)
  }
}

proof fn none_sorts_earlier(steps: [Step], first: Int, second: Int) {
  require 0 <= first <= steps.size, 0 <= second < steps.size
  claim not (begun_at(begun_at(steps, first), second) < least_rotation(steps))

  spec both = if first + second < steps.size { first + second } else { first + second - steps.size }
  prove begun_at(begun_at(steps, first), second) == begun_at(steps, both)
}

// Returns the shortest list that gives `steps` when it's repeated.
fn shortest_unit(steps: [Step]) -> List<Step> {
  require steps.size > 0
  claim is_repetition(steps, result)

  for size in 1..steps.size {
    if steps.size % size == 0 and steps[size..] == steps[..steps.size - size] {
      return copy steps[..size]
    }
  }

  copy steps
}
