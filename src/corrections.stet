// Replaces a notebook's text, and carries the captain's decisions over to the entries that are
// kept.
import error
import ./lines { Contents }
import ./pairing { Old }
import ./state { Entry, Origin, State }

pub data Tally { kept: Int, added: Int, removed: Int }

// `contents` is what was read from `text`.
pub fn apply(edit state: State, id: Str, text: Str, contents: Contents) -> Tally {
  var notebook = error.found(state.notebooks.get(id))
  notebook.revision += 1

  olds = state.entries.all().under(id).to_list()
  partners = pairing.pair_off(
    olds.map(((key, entry)) => {
      Old { likeness: entry.line.likeness(), is_accepted: state.status(key, entry) is :accepted }
    }),
    contents.lines.map(((_, line)) => line.likeness()),
  )

  _ = state.entries.remove_range(:under(id))
  for at, (number, line) in contents.lines {
    entry = if partners[at] is some(position) {
      (key, kept) = olds[position]
      Entry { ..kept, line, added_at: kept.origin(key) }
    } else {
      Entry { line, added_at: Origin { revision: notebook.revision, line: number } }
    }

    state.entries.insert((id, number), entry)
  }

  state.notebooks.put(id, notebook)
  state.texts.put(id, text)

  kept = partners.count(partner => partner is not none)
  Tally { kept, added: partners.size - kept, removed: olds.size - kept }
}
