// Flags duplicates. A flag is worked out whenever it's read, and isn't saved, so it can't go stale
// or depend on which notebook came first.
import ./state { Accepted, Entry, EntryKey, State }

const max_twins_shown = 10

spec fn fingerprint_at(state: State, key: EntryKey) -> Text? {
  entry = try state.entries.row(key)
  if entry.line.reading is :method(examined) { examined.fingerprint } else { none }
}

// Another entry has this fingerprint, or a method in the library that came from another entry.
spec fn is_elsewhere(state: State, fingerprint: Text, key: EntryKey) -> Bool {
  (state.library.row(fingerprint) is some(accepted) and accepted.source != key)
    or any other: EntryKey {
      other != key and fingerprint_at(state, other) == some(fingerprint)
    }
}

pub fn is_duplicate(state: State, key: EntryKey) -> Bool {
  claim result == (fingerprint_at(state, key) is some(own) and is_elsewhere(state, own, key))

  entry = state.entries.get(key) else return false
  :method(examined) = entry.line.reading else return false
  if twin_in_library(state, key, entry) is not none { return true }
  for row in state.entries.all_with_key(it => it.fingerprint, examined.fingerprint) {
    if row.key() != key { return true }
  }

  false
}

// Returns the library's method with this entry's cycle of steps, unless it came from this entry.
pub fn twin_in_library(state: State, key: EntryKey, entry: Entry) -> Accepted? {
  :method(examined) = entry.line.reading else return none
  accepted = try state.library.get(examined.fingerprint)
  if accepted.source == key { none } else { accepted }
}

// Returns the first few of the other entries that have this one's cycle of steps.
pub fn earliest_twins(state: State, key: EntryKey, entry: Entry) -> List<(EntryKey, Entry)> {
  examined = entry.line.examined() else return []
  alike = state.entries.all_with_key(it => it.fingerprint, examined.fingerprint)
  var twins = alike.limit(max_twins_shown + 1).to_list()
  twins.retain(((other, _)) => other != key)
  twins.truncate(max_twins_shown)
  twins
}
