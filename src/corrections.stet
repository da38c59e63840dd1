// Replaces a notebook's text, and carries the captain's decisions over to the entries that are
// kept.
part proofs/corrections

import error
import ./correction_rules { are_alike, is_added, is_kept }
import ./likeness
import ./lines { Contents, Line }
import ./matching { Saved }
import ./older_notebooks
import ./state { Entry, EntryKey, Notebook, Origin, State }

pub data Tally { kept: Int, added: Int, removed: Int }

spec fn is_kept_as_saved(was: State, old_key: EntryKey, now: State, key: EntryKey) -> Bool {
  is_kept(was, old_key, now, key)
    and was.entries.row(old_key) is some(before)
    and now.entries.row(key) is some(after)
    and likeness.are_alike(before.line, after.line)
}

spec fn is_outdated(state: State, key: EntryKey) -> Bool {
  state.entries.row(key) is some(entry)
    and not older_notebooks.is_alike_today(entry.line, entry.line)
}

// `contents` is what was read from `text`. Fails with 422 if none of its entries can be read, and a
// decision would be lost.
pub fn apply(edit state: State, id: Str, text: Str, contents: Contents) -> Tally {
  spec was = old state
  claim if was.notebooks.row(id) is none { fails }
  claim if fails and was.notebooks.row(id) is not none {
    contents.has_nothing_readable() and any number: Int { was.is_decided((id, number)) }
  }

  claim if fails { identical(state, was) }
  claim identical(state.library, was.library)
  claim if was.has_true_entries() { state.has_true_entries() }
  claim if was.has_distinct_origins() { state.has_distinct_origins() }

  claim if succeeds and was.notebooks.row(id) is some(before) {
    state.notebooks.row(id) is some(after)
      and after.revision == before.revision + 1
      and Notebook { ..after, revision: before.revision } == before
      and state.texts.row(id) is some(saved)
      and saved == text
  }

  // Nothing of any other notebook changes.
  claim state.notebooks.differs_only_at(was.notebooks, id)
    and state.texts.differs_only_at(was.texts, id)
  claim every key: EntryKey {
    if key.0 != id { state.entries.row(key) == was.entries.row(key) }
  }

  // The notebook has just the new lines, each under its own number.
  claim if succeeds {
    every (number, line) in contents.lines { state.entries.row((id, number))?.line == line }
  }

  claim if succeeds {
    every number: Int {
      if state.entries.row((id, number)) is some(entry) { contents.lines.has((number, entry.line)) }
    }
  }

  // Each entry is added or kept.
  claim if succeeds and state.notebooks.row(id) is some(revised) {
    every number: Int {
      if state.entries.row((id, number)) is not none {
        is_added(state, (id, number), revised.revision)
          or any old_number: Int { is_kept(was, (id, old_number), state, (id, number)) }
      }
    }
  }

  // An entry that's kept is accepted exactly if it was. If it takes a new reading it wasn't, and
  // `State.rules` checks that it still isn't.
  claim if succeeds and was.has_true_entries() {
    every old_number: Int {
      every number: Int {
        if is_kept_as_saved(was, (id, old_number), state, (id, number)) {
          state.is_accepted((id, number)) == was.is_accepted((id, old_number))
        }
      }
    }
  }

  // Nobody can shed a decision by having an entry removed, and one that's alike added.
  claim if succeeds {
    every old_number: Int {
      every number: Int {
        if are_alike(was, (id, old_number), state, (id, number)) {
          (any other: Int { is_kept(was, (id, old_number), state, (id, other)) })
            or any other: Int { is_kept(was, (id, other), state, (id, number)) }
        }
      }
    }
  }

  // An accepted entry is kept if any new one is alike, unless its line now reads another way and
  // that one keeps a rejection. `matching.partners` says when that's so.
  claim if succeeds and was.has_true_entries() and was.has_distinct_origins() {
    every old_number: Int {
      every number: Int {
        if was.is_accepted((id, old_number))
            and are_alike(was, (id, old_number), state, (id, number)) {
          (any other: Int { is_kept(was, (id, old_number), state, (id, other)) })
            or (is_outdated(was, (id, old_number))
              and state.entries.row((id, number))?.rejection is not none)
        }
      }
    }
  }

  // A text in which nothing can be read never costs an entry its decision.
  claim if succeeds and contents.has_nothing_readable() {
    every old_number: Int {
      if was.is_decided((id, old_number)) {
        any number: Int { is_kept(was, (id, old_number), state, (id, number)) }
      }
    }
  }

  notebook = error.found(state.notebooks.get(id))
  revision = notebook.revision + 1

  olds = state.entries.all().under(id).to_list()
  candidates = olds.map(((key, entry)) => {
    line = entry.line
    Saved {
      likeness: likeness.of(line),
      today: older_notebooks.likeness_today(line),
      status: state.status(key, entry),
    }
  })

  prove every at in 0..olds.size { olds[at].0.0 == id and was.holds(olds[at].0, olds[at].1) }
  prove every old_number: Int {
    if was.entries.row((id, old_number)) is not none {
      any position in 0..olds.size { olds[position].0 == (id, old_number) }
    }
  }

  prove every position in 0..olds.size {
    (candidates[position].status is not :pending) == was.is_decided((id, olds[position].0.1))
  }

  likenesses = contents.lines.map(((_, line)) => likeness.of(line))
  partners = matching.partners(candidates, likenesses)
  if contents.lines.all(((_, line)) => line.examined() is none)
      and drops_a_decision(candidates, partners) {
    fail error.new(
      422,
      "No entry can be read, and the captain's decisions would be lost. Check the line breaks.",
      code: "nothing_readable",
    )
  }

  news = List.filled_by(partners.size, at => {
    (number, line) = contents.lines[at]
    (number, new_entry(number, line, partners[at], olds, revision))
  })

  replace_entries(edit state, id, news)
  state.notebooks.put(id, Notebook { ..notebook, revision })
  state.texts.put(id, text)

  prove every at in 0..news.size { state.holds((id, news[at].0), news[at].1) }
  prove every at in 0..news.size {
    if partners[at] is some(position) {
      is_kept(was, olds[position].0, state, (id, news[at].0))
    } else {
      is_added(state, (id, news[at].0), revision)
    }
  }

  prove every number: Int {
    if state.entries.row((id, number)) is not none {
      any at in 0..news.size { news[at].0 == number }
    }
  }

  prove every position in 0..olds.size {
    every at in 0..news.size {
      are_alike(was, olds[position].0, state, (id, news[at].0))
        == candidates[position].is_alike(likenesses[at])
    }
  }

  prove every position in 0..olds.size {
    if partners.has(some(position)) {
      any other: Int { is_kept(was, olds[position].0, state, (id, other)) }
    }
  }

  prove every position in 0..olds.size {
    (candidates[position].status is :accepted) == was.is_accepted(olds[position].0)
  }

  prove every position in 0..olds.size {
    if candidates[position].today != some(candidates[position].likeness) {
      is_outdated(was, olds[position].0)
    }
  }

  prove every at in 0..news.size {
    if partners[at] is some(position) and candidates[position].status is :rejected {
      state.entries.row((id, news[at].0))?.rejection is not none
    }
  }

  proof one_is_accepted(was, id, olds, candidates)
  proof origins_differ(was, id, olds, partners, news, revision)
  prove every old_number: Int {
    every number: Int {
      if was.has_true_entries() and is_kept_as_saved(was, (id, old_number), state, (id, number)) {
        state.is_accepted((id, number)) == was.is_accepted((id, old_number))
      }
    }
  } by {
    acceptance_is_kept(was, (id, old_number), state, (id, number))
  }

  kept = partners.count(partner => partner is not none)
  Tally { kept, added: partners.size - kept, removed: olds.size - kept }
}

fn drops_a_decision(olds: [Saved], partners: [Int?]) -> Bool {
  claim result == any position in 0..olds.size {
    olds[position].status is not :pending and not partners.has(some(position))
  }

  for position, saved in olds {
    if saved.status is not :pending and not partners.has(some(position)) { return true }
  }

  false
}

fn new_entry(
  number: Int,
  line: Line,
  partner: Int?,
  olds: [(EntryKey, Entry)],
  revision: Int,
) -> Entry {
  position = partner else return Entry { line, saved_origin: Origin { revision, line: number } }
  (key, kept) = olds[position]
  Entry { ..kept, line, saved_origin: kept.origin(key) }
}

fn replace_entries(edit state: State, id: Str, news: [(Int, Entry)]) {
  claim every (number, entry) in news { state.holds((id, number), entry) }
  claim every key: EntryKey {
    if key.0 != id {
      state.entries.row(key) == (old state).entries.row(key)
    } else if state.entries.row(key) is some(entry) {
      news.has((key.1, entry))
    }
  }

  _ = state.entries.remove_range(:under(id))
  for (number, entry) in news { state.entries.insert((id, number), entry) }
}
