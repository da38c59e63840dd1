// Lemmas for the claims on `apply`.
part of corrections

// `olds` has each of the notebook's entries once, and what it says of each is true.
spec fn are_old_entries(state: State, id: Str, olds: [OldEntry]) -> Bool {
  (every position in 0..olds.size {
    olds[position].key.0 == id
      and is_true_of(state, olds[position])
      and every before in 0..position { olds[before].key != olds[position].key }
  })
    and every number: Int {
      if state.entries.row((id, number)) is not none {
        any position in 0..olds.size { olds[position].key == (id, number) }
      }
    }
}

spec fn is_true_of(state: State, old_entry: OldEntry) -> Bool {
  OldEntry { key, entry, status, as_saved, today } = old_entry
  state.holds(key, entry)
    and (status is :accepted) == state.is_accepted(key)
    and (status is :pending) == state.is_pending(key)
    and as_saved == likeness.of(entry.line)
    and older_notebooks.likeness_today(entry.line) returns _
    and if older_notebooks.likeness_today(entry.line) returns again { again == today }
}

// The notebook has just `news`, at a later revision. Each has the likeness that was paired off, and
// either its partner's origin and rejection, or a new origin and no rejection.
spec fn follows_pairing(
  was: State,
  now: State,
  id: Str,
  olds: [OldEntry],
  likenesses: [Likeness],
  partners: [Int?],
  news: [(Int, Entry)],
) -> Bool {
  are_old_entries(was, id, olds)
    and pairing.pairs_only_alike(olds, likenesses, partners)
    and news.size == partners.size
    and was.notebooks.row(id) is some(before)
    and now.notebooks.row(id) is some(after)
    and before.revision < after.revision
    and (every at in 0..news.size {
      now.holds((id, news[at].0), news[at].1)
        and likenesses[at] == likeness.of(news[at].1.line)
        and if partners[at] is some(position) {
          0 <= position < olds.size
            and news[at].1.saved_origin == olds[position].entry.origin(olds[position].key)
            and news[at].1.rejection == olds[position].entry.rejection
        } else {
          news[at].1.saved_origin == Origin { revision: after.revision, line: news[at].0 }
            and news[at].1.rejection is none
        }
    })
    and every number: Int {
      if now.entries.row((id, number)) is not none {
        any at in 0..news.size { news[at].0 == number }
      }
    }
}

// Carries what `pairing.pair_off` claims of positions in two lists over to the saved entries.
proof fn decisions_follow_the_pairing(
  was: State,
  now: State,
  id: Str,
  olds: [OldEntry],
  likenesses: [Likeness],
  partners: [Int?],
  news: [(Int, Entry)],
) {
  require follows_pairing(was, now, id, olds, likenesses, partners, news)
  require pairing.adds_none_in_place_of_alike(olds, likenesses, partners)
  require pairing.drops_no_accepted(olds, likenesses, partners)
  require identical(was.library, now.library), leaves_other_notebooks(was, now, id)
  claim adds_or_keeps_each(was, now, id)
  claim sheds_no_decision(was, now, id)
  claim if was.has_distinct_origins() { now.has_distinct_origins() }
  claim if was.has_true_entries() and now.has_true_entries() { keeps_statuses(was, now, id) }
  claim if was.has_true_entries() and was.has_distinct_origins() { keeps_accepted(was, now, id) }
  claim if every position in 0..olds.size {
    olds[position].status is :pending or partners.has(some(position))
  } {
    keeps_every_decided(was, now, id)
  }

  prove every position in 0..olds.size {
    every at in 0..news.size {
      are_alike(was, olds[position].key, now, (id, news[at].0))
        == olds[position].is_alike(likenesses[at])
    }
  }

  prove every at in 0..news.size {
    if partners[at] is some(position) { is_kept(was, olds[position].key, now, (id, news[at].0)) }
  }

  prove every position in 0..olds.size {
    if partners.has(some(position)) {
      any other: Int { is_kept(was, olds[position].key, now, (id, other)) }
    }
  }

  prove every position in 0..olds.size {
    if olds[position].today != some(olds[position].as_saved) {
      is_outdated(was, olds[position].key)
    }
  }

  prove every at in 0..news.size {
    if partners[at] is some(position) and olds[position].status is :rejected {
      now.entries.row((id, news[at].0))?.rejection is not none
    }
  }

  one_is_accepted(was, id, olds)
  origins_differ(was, now, id, olds, likenesses, partners, news)
  prove every old_number: Int {
    every number: Int {
      if was.has_true_entries()
          and now.has_true_entries()
          and is_kept_as_saved(was, (id, old_number), now, (id, number)) {
        now.is_accepted((id, number)) == was.is_accepted((id, old_number))
      }
    }
  } by {
    acceptance_is_kept(was, (id, old_number), now, (id, number))
  }
}

// The library finds entries that are alike under one fingerprint (`one_finding_per_method`), and
// then goes by their origin.
proof fn acceptance_is_kept(was: State, old_key: EntryKey, now: State, key: EntryKey) {
  claim if is_kept_as_saved(was, old_key, now, key)
      and old_key.0 == key.0
      and identical(was.library, now.library)
      and was.has_true_entries()
      and now.has_true_entries() {
    now.is_accepted(key) == was.is_accepted(old_key)
  }
}

proof fn one_is_accepted(state: State, id: Str, olds: [OldEntry]) {
  require are_old_entries(state, id, olds)
  claim if state.has_true_entries() and state.has_distinct_origins() {
    every position in 0..olds.size {
      if olds[position].status is :accepted { pairing.is_sole_accepted(olds, position) }
    }
  }
}

proof fn origins_differ(
  was: State,
  now: State,
  id: Str,
  olds: [OldEntry],
  likenesses: [Likeness],
  partners: [Int?],
  news: [(Int, Entry)],
) {
  require follows_pairing(was, now, id, olds, likenesses, partners, news)
  claim if was.has_distinct_origins() and now.notebooks.row(id) is some(after) {
    every a in 0..news.size {
      news[a].1.saved_origin is some(origin)
        and origin.revision <= after.revision
        and every b in 0..news.size {
          if news[a].0 != news[b].0 { news[a].1.saved_origin != news[b].1.saved_origin }
        }
    }
  }
}
