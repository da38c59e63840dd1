// Lemmas for the claims on `apply`.
part of corrections

// The library finds entries that are alike under one fingerprint (`one_finding_per_method`), and
// then goes by their origin.
proof fn acceptance_is_kept(was: State, old_key: EntryKey, now: State, key: EntryKey) {
  claim if is_kept_as_saved(was, old_key, now, key)
      and old_key.0 == key.0
      and identical(was.library, now.library)
      and was.has_true_entries()
      and now.has_true_entries() {
    now.is_accepted(key) == was.is_accepted(old_key)
  }
}

// `olds` has one notebook's entries, and `candidates` is what matching is told of them.
proof fn one_is_accepted(state: State, id: Str, olds: [(EntryKey, Entry)], candidates: [Saved]) {
  require candidates.size == olds.size, are_listed(state, id, olds)
  require every at in 0..olds.size {
    candidates[at].likeness == likeness.of(olds[at].1.line)
      and (candidates[at].status is :accepted) == state.is_accepted(olds[at].0)
  }

  claim if state.has_true_entries() and state.has_distinct_origins() {
    every at in 0..olds.size {
      if candidates[at].status is :accepted { matching.is_sole_accepted(candidates, at) }
    }
  }
}

// Each is one of the notebook's entries, and none comes twice.
spec fn are_listed(state: State, id: Str, olds: [(EntryKey, Entry)]) -> Bool {
  every at in 0..olds.size {
    olds[at].0.0 == id
      and state.holds(olds[at].0, olds[at].1)
      and every before in 0..at { olds[before].0 != olds[at].0 }
  }
}

proof fn origins_differ(
  was: State,
  id: Str,
  olds: [(EntryKey, Entry)],
  partners: [Int?],
  news: [(Int, Entry)],
  revision: Int,
) {
  require are_listed(was, id, olds), news.size == partners.size
  require was.notebooks.row(id) is some(notebook) and notebook.revision < revision
  require every at in 0..news.size {
    if partners[at] is some(position) {
      0 <= position < olds.size
        and news[at].1.saved_origin == olds[position].1.origin(olds[position].0)
        and every before in 0..at { partners[before] != some(position) }
    } else {
      news[at].1.saved_origin == Origin { revision, line: news[at].0 }
    }
  }

  claim if was.has_distinct_origins() {
    every a in 0..news.size {
      news[a].1.saved_origin is some(origin)
        and origin.revision <= revision
        and every b in 0..news.size {
          if news[a].0 != news[b].0 { news[a].1.saved_origin != news[b].1.saved_origin }
        }
    }
  }
}
