// What a correction may do. The store's rules check every change by this, and the claims on
// `corrections.apply` use its terms. It calls none of the code that makes a correction.
import ./likeness
import ./older_notebooks
import ./state { Entry, EntryKey, Origin, State }

// An old entry that's accepted is compared as it was saved, and any other as it reads today.
pub spec fn are_alike(was: State, old_key: EntryKey, now: State, key: EntryKey) -> Bool {
  was.entries.row(old_key) is some(before)
    and now.entries.row(key) is some(after)
    and if was.is_accepted(old_key) {
      likeness.are_alike(before.line, after.line)
    } else {
      older_notebooks.is_alike_today(before.line, after.line)
    }
}

// The entry at `key` carries on the one that was at `old_key`, which is alike.
pub spec fn is_kept(was: State, old_key: EntryKey, now: State, key: EntryKey) -> Bool {
  was.entries.row(old_key) is some(before)
    and now.entries.row(key) is some(after)
    and after.origin(key) == before.origin(old_key)
    and after.rejection == before.rejection
    and are_alike(was, old_key, now, key)
}

pub spec fn is_added(state: State, key: EntryKey, revision: Int) -> Bool {
  state.entries.row(key) is some(entry)
    and entry.origin(key) == Origin { revision, line: key.1 }
    and entry.rejection is none
}

pub fn is_corrected(before: State, after: State, id: Str) -> Bool {
  before.notebooks.get(id) is some(was)
    and after.notebooks.get(id) is some(now)
    and was.revision != now.revision
}

// An acceptance goes with an entry's origin, so this covers both kinds of decision.
pub fn keeps_decisions(before: State, after: State, id: Str, revision: Int) -> Bool {
  claim result == every number: Int {
    if after.entries.row((id, number)) is not none {
      is_added(after, (id, number), revision)
        or any old_number: Int { is_kept(before, (id, old_number), after, (id, number)) }
    }
  }

  olds = before.entries.all().under(id).to_list()
  for row in after.entries.all().under(id) {
    invariant every number: Int {
      if after.entries.row((id, number)) is not none and not _rest.rows_left().has((id, number)) {
        is_added(after, (id, number), revision)
          or any old_number: Int { is_kept(before, (id, old_number), after, (id, number)) }
      }
    }

    (key, now) = (row.key(), row.value())
    origin = now.origin(key)
    if origin == Origin { revision, line: key.1 } and now.rejection is none { continue }

    prove every at in 0..olds.size {
      olds[at].0.0 == id
        and is_kept(before, olds[at].0, after, key)
          == carries_on(before, olds[at].0, olds[at].1, origin, now)
    }

    prove every old_number: Int {
      if before.entries.row((id, old_number)) is not none {
        any at in 0..olds.size { olds[at].0 == (id, old_number) }
      }
    }

    if not olds.any(((old_key, was)) => carries_on(before, old_key, was, origin, now)) {
      return false
    }
  }

  true
}

fn carries_on(before: State, old_key: EntryKey, was: Entry, origin: Origin, now: Entry) -> Bool {
  was.origin(old_key) == origin
    and was.rejection == now.rejection
    and if before.status(old_key, was) is :accepted {
      likeness.of(was.line) == likeness.of(now.line)
    } else {
      older_notebooks.likeness_today(was.line) == likeness.of(now.line)
    }
}

pub fn accepts_nothing(before: State, after: State, id: Str) -> Bool {
  accepted_origins(before, id).has_all(accepted_origins(after, id))
}

fn accepted_origins(state: State, id: Str) -> Set<Origin> {
  var origins = Set<Origin>()
  for row in state.entries.all().under(id) {
    if state.status(row.key(), row.value()) is :accepted {
      origins.add(row.value().origin(row.key()))
    }
  }

  origins
}
