// Flags duplicates. A flag is worked out whenever it's read, and isn't saved, so it can't go stale
// or depend on which notebook came first.
import ./state { Accepted, Entry, EntryKey, State }

const max_twins_shown = 10

// These are two entries, and they have one fingerprint.
pub spec fn are_twins(state: State, key: EntryKey, other: EntryKey) -> Bool {
  other != key
    and state.examined_at(key) is some(own)
    and state.examined_at(other) is some(theirs)
    and own.fingerprint == theirs.fingerprint
}

// The library's method with this entry's fingerprint, if it came from another entry.
pub spec fn library_twin(state: State, key: EntryKey) -> Accepted? {
  own = try state.examined_at(key)
  accepted = try state.library.row(own.fingerprint)
  if state.is_source_of(key, accepted) { none } else { accepted }
}

pub spec fn has_twin(state: State, key: EntryKey) -> Bool {
  library_twin(state, key) is not none or any other: EntryKey { are_twins(state, key, other) }
}

pub fn is_duplicate(state: State, key: EntryKey) -> Bool {
  claim result == has_twin(state, key)

  entry = state.entries.get(key) else return false
  :method(examined) = entry.line.reading else return false
  if twin_in_library(state, key, entry) is not none { return true }
  for row in state.entries.all_with_key(it => it.fingerprint, examined.fingerprint) {
    if row.key() != key { return true }
  }

  false
}

// Returns the library's method with this entry's cycle of steps, unless it came from this entry.
pub fn twin_in_library(state: State, key: EntryKey, entry: Entry) -> Accepted? {
  claim if state.holds(key, entry) { result == library_twin(state, key) }

  :method(examined) = entry.line.reading else return none
  accepted = try state.library.get(examined.fingerprint)
  if accepted.is_from(key, entry) { none } else { accepted }
}

// Returns the first few of the other entries that have this one's cycle of steps.
pub fn earliest_twins(state: State, key: EntryKey, entry: Entry) -> List<(EntryKey, Entry)> {
  claim result.size <= 10
  claim if state.holds(key, entry) {
    every (other, twin) in result { are_twins(state, key, other) and state.holds(other, twin) }
  }

  claim if state.holds(key, entry) and result.size < 10 {
    every other: EntryKey {
      if are_twins(state, key, other) {
        any twin in result { twin.0 == other }
      }
    }
  }

  examined = entry.line.examined() else return []
  var twins = List<(EntryKey, Entry)>()
  for row in state.entries.all_with_key(it => it.fingerprint, examined.fingerprint) {
    invariant twins.size < 10
    invariant if state.holds(key, entry) {
      every (other, twin) in twins { are_twins(state, key, other) and state.holds(other, twin) }
    }

    invariant if state.holds(key, entry) {
      every other: EntryKey {
        if are_twins(state, key, other) {
          _rest.rows_left().has(other) or any twin in twins { twin.0 == other }
        }
      }
    }

    if row.key() != key { twins.push((row.key(), row.value())) }
    if twins.size == max_twins_shown { break }
  }

  twins
}
