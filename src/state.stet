// The stored data, and the rules that every change to it has to pass.
import server/saved_state { Tx }
import server/store

pub const max_notebooks_per_member = 100

pub type Title = Text where 1 <= it.char_count() <= 200

pub data Notebook { title: Title, owner: Text, uploaded_at: Moment, text: Text }

pub data NotebookIndexes { owner: store.Index<Text> }

pub NotebookIndexes is store.Indexes<Text, Notebook> {
  fn add_keys(edit self, _id: Text, notebook: Notebook) { @owner.add(notebook.owner) }
}

pub type State {
  pub notebooks: store.Table<Text, Notebook, store.InMemory, NotebookIndexes> = store.Table(),
}

pub State is store.Tables

pub const database = saved_state.Database<State>.new()

// Deletes a removed member's notebooks. The server library calls it as that member.
pub fn State.remove_member(edit self, edit tx: Tx, _member_id: Str) {
  State { notebooks: _ } = self  // A new table won't compile until it's listed here.
  for id in @notebooks.all_with_key(it => it.owner, tx.user_id).keys() { @notebooks.remove(id) }
}

pub State is saved_state.Stored {
  keeps_members = true

  fn rules(before: State, after: State, edit tx: Tx) {
    State { notebooks } = after  // A new table won't compile until it's listed here.

    true_owner = notebooks.all_new_values(before.notebooks, it => it.owner, id => id == tx.user_id)
    tx.guard_rule("a notebook belongs to the member who uploaded it", true_owner)

    only_owner = notebooks.all_old_rows(before.notebooks, it => it.owner == tx.user_id)
    tx.guard_rule("only its owner can change a notebook", only_owner)

    within_quota = notebooks.all_new_values(
      before.notebooks,
      it => it.owner,
      owner => notebooks.count_by(it => it.owner, owner) <= max_notebooks_per_member,
    )

    tx.guard_rule(
      "a member's notebooks are within their quota",
      within_quota,
      message: "You have too many notebooks. Delete one first.",
    )
  }
}
