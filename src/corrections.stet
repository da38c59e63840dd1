// Replaces a notebook's text, and carries the captain's decisions over to the entries that are
// kept. pairing.stet works out which those are.
part correction_claims, proofs/corrections

import error
import ./correction_rules { are_alike, is_added, is_kept }
import ./likeness { Likeness }
import ./lines { Contents, Line }
import ./older_notebooks
import ./pairing { OldEntry }
import ./state { Entry, EntryKey, Notebook, Origin, State }

pub data Tally { kept: Int, added: Int, removed: Int }

// `contents` is what was read from `text`. Fails with 422 if none of its entries can be read, and a
// decision would be lost.
pub fn apply(edit state: State, id: Str, text: Str, contents: Contents) -> Tally {
  spec was = old state
  claim if was.notebooks.row(id) is none { fails }
  claim if fails and was.notebooks.row(id) is not none {
    contents.has_nothing_readable() and any number: Int { was.is_decided((id, number)) }
  }

  claim if fails { identical(state, was) }
  claim identical(state.library, was.library) and leaves_other_notebooks(was, state, id)
  claim if was.has_true_entries() { state.has_true_entries() }
  claim if was.has_distinct_origins() { state.has_distinct_origins() }
  claim if succeeds {
    is_next_revision(was, state, id, text) and has_just(state, id, contents)
  }

  claim if succeeds {
    adds_or_keeps_each(was, state, id) and sheds_no_decision(was, state, id)
  }

  claim if succeeds and was.has_true_entries() { keeps_statuses(was, state, id) }
  claim if succeeds and was.has_true_entries() and was.has_distinct_origins() {
    keeps_accepted(was, state, id)
  }

  claim if succeeds and contents.has_nothing_readable() { keeps_every_decided(was, state, id) }

  notebook = error.found(state.notebooks.get(id))
  revision = notebook.revision + 1

  olds = old_entries(state, id)
  likenesses = contents.lines.map(((_, line)) => likeness.of(line))
  partners = pairing.pair_off(olds, likenesses)
  if contents.lines.all(((_, line)) => line.examined() is none)
      and drops_a_decision(olds, partners) {
    fail error.new(
      422,
      "No entry can be read, and the captain's decisions would be lost. Check the line breaks.",
      code: "nothing_readable",
    )
  }

  news = new_entries(contents.lines, partners, olds, revision)
  replace_entries(edit state, id, news)
  state.notebooks.put(id, Notebook { ..notebook, revision })
  state.texts.put(id, text)
  proof decisions_follow_the_pairing(was, state, id, olds, likenesses, partners, news)

  kept = partners.count(partner => partner is not none)
  Tally { kept, added: partners.size - kept, removed: olds.size - kept }
}

fn old_entries(state: State, id: Str) -> List<OldEntry> {
  claim are_old_entries(state, id, result)

  state.entries.all().under(id).to_list().map(((key, entry)) => {
    OldEntry {
      key,
      entry,
      status: state.status(key, entry),
      as_saved: likeness.of(entry.line),
      today: older_notebooks.likeness_today(entry.line),
    }
  })
}

fn drops_a_decision(olds: [OldEntry], partners: [Int?]) -> Bool {
  claim result == any position in 0..olds.size {
    olds[position].status is not :pending and not partners.has(some(position))
  }

  for position, old_entry in olds {
    if old_entry.status is not :pending and not partners.has(some(position)) { return true }
  }

  false
}

// An entry that's kept has its partner's origin and rejection. One that's added has a new origin.
fn new_entries(
  numbered: [(Int, Line)],
  partners: [Int?],
  olds: [OldEntry],
  revision: Int,
) -> List<(Int, Entry)> {
  List.filled_by(partners.size, at => {
    (number, line) = numbered[at]
    position = partners[at]
      else return (number, Entry { line, saved_origin: Origin { revision, line: number } })

    OldEntry { key, entry, .. } = olds[position]
    (number, Entry { ..entry, line, saved_origin: entry.origin(key) })
  })
}

fn replace_entries(edit state: State, id: Str, news: [(Int, Entry)]) {
  claim every (number, entry) in news { state.holds((id, number), entry) }
  claim every key: EntryKey {
    if key.0 != id {
      state.entries.row(key) == (old state).entries.row(key)
    } else if state.entries.row(key) is some(entry) {
      news.has((key.1, entry))
    }
  }

  _ = state.entries.remove_range(:under(id))
  for (number, entry) in news { state.entries.insert((id, number), entry) }
}
