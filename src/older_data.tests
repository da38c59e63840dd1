// The stored types as they were before there were corrections, so that a scene can save such data.
import server/members
import server/rules
import server/saved_state
import server/store
import ./lines { Line }
import ./state { EntryKey, Reason, Title }
import ./verdicts { Examined }

data Notebook { title: Title, owner: Text, owner_name: Text, uploaded_at: Moment }
data Entry { line: Line, rejection: Reason? = none }
data Accepted { name: Text, examined: Examined, source: EntryKey, accepted_at: Moment }

type State {
  notebooks: store.Table<Text, Notebook> = store.Table(),
  entries: store.Table<EntryKey, Entry> = store.Table(),
  library: store.Table<Text, Accepted> = store.Table(),
}

State is store.Tables

State is saved_state.Stored {
  keeps_members = true
  fn rules(_before: State, _after: State, edit _tx: saved_state.Tx) {}
}

const database = saved_state.Database<State>.new()

// Adds a captain who's named in OLD_NAME, and saves this text as their notebook, with line 2
// accepted and line 3 rejected.
pub fn save_reviewed_notebook(text: Str) {
  contents = lines.read_notebook(text)
  with saved_state.Store = database.open() {
    members.add_admin_from_env("OLD_NAME", "OLD_PASSWORD", database)
    database.change(rules.no_caller(), (state, tx) => {
      id = tx.new_id()
      [owner] = tx.members.list().items else panic("there isn't just one member")
      notebook = Notebook {
        title: "Practice",
        owner: owner.id,
        owner_name: owner.name,
        uploaded_at: tx.now,
      }

      state.notebooks.insert(id, notebook)
      for (number, line) in contents.lines {
        rejection: Reason? = if number == 3 { "Check this" } else { none }
        state.entries.insert((id, number), Entry { line, rejection })
        if number == 2 and line.examined() is some(examined) {
          accepted = Accepted { name: line.name, examined, source: (id, 2), accepted_at: tx.now }
          state.library.insert(examined.fingerprint, accepted)
        }
      }
    })
  }
}
