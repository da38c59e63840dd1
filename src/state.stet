// The stored data, and the rules that every change to it has to pass.
import server/saved_state { Tx }
import server/store
import ./lines { Line }

pub const max_notebooks_per_member = 100

pub type Title = Text where 1 <= it.char_count() <= 200

pub data Notebook { title: Title, owner: Text, owner_name: Text, uploaded_at: Moment }

// An entry's notebook, and its line's number there.
pub type EntryKey = (Text, Int)

pub data Entry { line: Line }

pub data EntryIndexes { fingerprint: store.Index<Text> }

pub EntryIndexes is store.Indexes<EntryKey, Entry> {
  fn add_keys(edit self, _key: EntryKey, entry: Entry) {
    if entry.line.reading is :method(examined) { @fingerprint.add(examined.fingerprint) }
  }
}

pub data NotebookIndexes { owner: store.Index<Text> }

pub NotebookIndexes is store.Indexes<Text, Notebook> {
  fn add_keys(edit self, _id: Text, notebook: Notebook) { @owner.add(notebook.owner) }
}

pub type State {
  pub notebooks: store.Table<Text, Notebook, store.InMemory, NotebookIndexes> = store.Table(),
  pub entries: store.Table<EntryKey, Entry, store.InMemory, EntryIndexes> = store.Table(),
}

pub State is store.Tables

pub const database = saved_state.Database<State>.new()

pub fn State.remove_notebook(edit self, id: Str) {
  @notebooks.remove(id)
  _ = @entries.remove_range(:under(id))
}

// Deletes a removed member's notebooks. The server library calls it as that member.
pub fn State.remove_member(edit self, edit tx: Tx, _member_id: Str) {
  State { notebooks: _, entries: _ } = self  // A new table won't compile until it's listed here.
  for id in @notebooks.all_with_key(it => it.owner, tx.user_id).keys() { @remove_notebook(id) }
}

pub State is saved_state.Stored {
  keeps_members = true

  fn rules(before: State, after: State, edit tx: Tx) {
    State { notebooks, entries } = after  // A new table won't compile until it's listed here.

    true_owner = notebooks.all_new_values(before.notebooks, it => it.owner, id => id == tx.user_id)
    tx.guard_rule("a notebook belongs to the member who uploaded it", true_owner)

    only_owner = notebooks.all_old_rows(before.notebooks, it => it.owner == tx.user_id)
    tx.guard_rule("only its owner can change a notebook", only_owner)

    // So a notebook is saved whole, removed whole, and keeps the lines that were uploaded.
    with_notebook = entries.all_changes(before.entries, ((id, _), old_entry, new_entry) => {
      match (old_entry, new_entry) {
        (some(was), some(now)) => was.line == now.line
        (none, _) => notebooks.has(id) and not before.notebooks.has(id)
        (_, none) => not notebooks.has(id)
      }
    })

    none_left = notebooks.all_changes(before.notebooks, (id, _, _) => {
      notebooks.has(id) or entries.count_under(id) == 0
    })

    tx.guard_rule("entries come and go with their notebook", with_notebook and none_left)

    within_quota = notebooks.all_new_values(
      before.notebooks,
      it => it.owner,
      owner => notebooks.count_by(it => it.owner, owner) <= max_notebooks_per_member,
    )

    tx.guard_rule(
      "a member's notebooks are within their quota",
      within_quota,
      message: "You have too many notebooks. Delete one first.",
    )
  }
}
