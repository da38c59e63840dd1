// What the claims on `apply` say. In each, `was` is the data before the correction of notebook
// `id`, and `now` is the data after it.
part of corrections

spec fn leaves_other_notebooks(was: State, now: State, id: Str) -> Bool {
  now.notebooks.differs_only_at(was.notebooks, id)
    and now.texts.differs_only_at(was.texts, id)
    and every key: EntryKey {
      if key.0 != id { now.entries.row(key) == was.entries.row(key) }
    }
}

spec fn is_next_revision(was: State, now: State, id: Str, text: Str) -> Bool {
  was.notebooks.row(id) is some(before)
    and now.notebooks.row(id) is some(after)
    and after.revision == before.revision + 1
    and Notebook { ..after, revision: before.revision } == before
    and now.texts.row(id) is some(saved)
    and saved == text
}

// The notebook has just the new lines, each under its own number.
spec fn has_just(now: State, id: Str, contents: Contents) -> Bool {
  (every (number, line) in contents.lines { now.entries.row((id, number))?.line == line })
    and every number: Int {
      if now.entries.row((id, number)) is some(entry) { contents.lines.has((number, entry.line)) }
    }
}

spec fn adds_or_keeps_each(was: State, now: State, id: Str) -> Bool {
  now.notebooks.row(id) is some(revised) and every number: Int {
    if now.entries.row((id, number)) is not none {
      is_added(now, (id, number), revised.revision)
        or any old_number: Int { is_kept(was, (id, old_number), now, (id, number)) }
    }
  }
}

// Nobody can shed a decision by having an entry removed, and one that's alike added.
spec fn sheds_no_decision(was: State, now: State, id: Str) -> Bool {
  every old_number: Int {
    every number: Int {
      if are_alike(was, (id, old_number), now, (id, number)) {
        (any other: Int { is_kept(was, (id, old_number), now, (id, other)) })
          or any other: Int { is_kept(was, (id, other), now, (id, number)) }
      }
    }
  }
}

// An entry that's kept is accepted exactly if it was. If it takes a new reading it wasn't, and
// `State.rules` checks that it still isn't.
spec fn keeps_statuses(was: State, now: State, id: Str) -> Bool {
  every old_number: Int {
    every number: Int {
      if is_kept_as_saved(was, (id, old_number), now, (id, number)) {
        now.is_accepted((id, number)) == was.is_accepted((id, old_number))
      }
    }
  }
}

spec fn is_kept_as_saved(was: State, old_key: EntryKey, now: State, key: EntryKey) -> Bool {
  is_kept(was, old_key, now, key)
    and was.entries.row(old_key) is some(before)
    and now.entries.row(key) is some(after)
    and likeness.are_alike(before.line, after.line)
}

// An accepted entry is kept if any new one is alike, unless its line now reads another way and that
// one keeps a rejection. `pairing.drops_no_accepted` says when that's so.
spec fn keeps_accepted(was: State, now: State, id: Str) -> Bool {
  every old_number: Int {
    every number: Int {
      if was.is_accepted((id, old_number)) and are_alike(was, (id, old_number), now, (id, number)) {
        (any other: Int { is_kept(was, (id, old_number), now, (id, other)) })
          or (is_outdated(was, (id, old_number))
            and now.entries.row((id, number))?.rejection is not none)
      }
    }
  }
}

spec fn is_outdated(state: State, key: EntryKey) -> Bool {
  state.entries.row(key) is some(entry)
    and not older_notebooks.is_alike_today(entry.line, entry.line)
}

spec fn keeps_every_decided(was: State, now: State, id: Str) -> Bool {
  every old_number: Int {
    if was.is_decided((id, old_number)) {
      any number: Int { is_kept(was, (id, old_number), now, (id, number)) }
    }
  }
}
