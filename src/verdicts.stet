// Decides whether a method is fit for the library.
import server/store
import ./course { all_differ, comes_round, expand, is_earliest_repeat, Repeat }
import ./cycles
import ./methods { Method }

pub type Verdict = sound | repeats(Repeat) | too_long

// A method with what was found out about it. Only `examine` can make one.
pub type Examined {
  pub readonly method: Method,
  pub readonly fingerprint: Text,
  pub readonly changes: Int,  // how many were rung, which is all of them unless it's too long
  pub readonly verdict: Verdict,
}

pub Examined is store.Row

// The method comes back to the start, and rings no row twice before that.
pub spec fn is_sound(method: Method, rows: [methods.Row]) -> Bool {
  comes_round(method, rows) and all_differ(rows, rows.size - 1)
}

// All that's recorded about the method is true of it, given that these are its rows.
pub spec fn describes(examined: Examined, rows: [methods.Row]) -> Bool {
  examined.changes == rows.size - 1
    and (examined.verdict is :sound) == is_sound(examined.method, rows)
    and (examined.verdict is :too_long) == not comes_round(examined.method, rows)
    and if examined.verdict is :repeats(repeat) { is_earliest_repeat(rows, repeat) }
}

// This is just what `examine` says of the method. As a claim on the type, that would be tested
// whenever one is loaded, which would ring every saved entry at each start.
pub spec fn Examined.is_true(self) -> Bool {
  opaque
  examine(@method) returns _ and if examine(@method) returns again { again == self }
}

// So entries that are alike have one fingerprint, under which the library finds either.
pub proof fn one_finding_per_method(one: Examined, other: Examined) {
  require one.is_true() and other.is_true() and one.method == other.method
  claim one == other
}

pub fn examine(method: Method) -> Examined {
  claim result.method == method and result.fingerprint == cycles.fingerprint(method)
  claim describes(result, expand(method).rows)

  rung = expand(method)
  verdict: Verdict = if not rung.is_complete {
    :too_long
  } else if course.first_repeat(rung.rows) is some(repeat) {
    :repeats(repeat)
  } else {
    :sound
  }

  Examined { method, fingerprint: cycles.fingerprint(method), changes: rung.rows.size - 1, verdict }
}
