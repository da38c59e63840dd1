// Decides whether a method is fit for the library.
import server/store
import ./course { comes_round, expand, Repeat }
import ./cycles
import ./methods { Method }

pub type Verdict = sound | repeats(Repeat) | too_long

// A method with what was found out about it. Only `examine` can make one.
pub type Examined {
  pub readonly method: Method,
  pub readonly fingerprint: Text,
  pub readonly changes: Int,  // how many were rung, which is all of them unless it's too long
  pub readonly verdict: Verdict,
}

pub Examined is store.Row

// The method comes back to the start, and rings no row twice before that.
pub spec fn is_sound(method: Method, rows: [methods.Row]) -> Bool {
  comes_round(method, rows) and every j in 0..rows.size - 1 {
    every i in 0..j { rows[i] != rows[j] }
  }
}

pub fn examine(method: Method) -> Examined {
  claim result.method == method and result.fingerprint == cycles.fingerprint(method)
  claim (result.verdict is :sound) == is_sound(method, expand(method).rows)
  claim (result.verdict is :too_long) == not comes_round(method, expand(method).rows)

  rung = expand(method)
  verdict: Verdict = if not rung.is_complete {
    :too_long
  } else if course.first_repeat(rung.rows) is some(repeat) {
    :repeats(repeat)
  } else {
    :sound
  }

  Examined { method, fingerprint: cycles.fingerprint(method), changes: rung.rows.size - 1, verdict }
}
