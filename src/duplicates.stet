// Flags duplicates. A flag is worked out whenever it's read, and isn't saved, so it can't go stale
// or depend on which notebook came first.
import ./state { Entry, EntryKey, State }

const max_twins_shown = 10

spec fn fingerprint_at(state: State, key: EntryKey) -> Text? {
  entry = try state.entries.row(key)
  if entry.line.reading is :method(examined) { examined.fingerprint } else { none }
}

pub fn is_duplicate(state: State, key: EntryKey) -> Bool {
  claim result
    == (fingerprint_at(state, key) is some(own)
      and any other: EntryKey { other != key and fingerprint_at(state, other) == some(own) })

  entry = state.entries.get(key) else return false
  :method(examined) = entry.line.reading else return false
  for row in state.entries.all_with_key(it => it.fingerprint, examined.fingerprint) {
    if row.key() != key { return true }
  }

  false
}

// Returns the first few of the other entries that have this one's cycle of steps.
pub fn earliest_twins(state: State, key: EntryKey, entry: Entry) -> List<(EntryKey, Entry)> {
  examined = entry.line.examined() else return []
  alike = state.entries.all_with_key(it => it.fingerprint, examined.fingerprint)
  var twins = alike.limit(max_twins_shown + 1).to_list()
  twins.retain(((other, _)) => other != key)
  twins.truncate(max_twins_shown)
  twins
}
