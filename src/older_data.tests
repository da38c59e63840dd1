// What earlier builds saved, so that a scene can start on such data.
import server/members
import server/rules
import server/saved_state
import server/store
import ./lines { Line }
import ./state { EntryKey, Reason, Status, Title }
import ./verdicts { Examined }

// An entry's number, the way that it was read then, and what the captain made of it.
pub type Reviewed = (Int, Line, Status)

// A line that an earlier build read as today's reads `meant`, under this name.
pub fn read_then(written: Str, name: Str, meant: Str) -> Line {
  Line { written, name, reading: lines.read_line(meant).reading }
}

// These are the stored types as they were before there were corrections.
data Notebook { title: Title, owner: Text, owner_name: Text, uploaded_at: Moment }
data Entry { line: Line, rejection: Reason? = none }
data Accepted { name: Text, examined: Examined, source: EntryKey, accepted_at: Moment }

type State {
  notebooks: store.Table<Text, Notebook> = store.Table(),
  entries: store.Table<EntryKey, Entry> = store.Table(),
  library: store.Table<Text, Accepted> = store.Table(),
}

State is store.Tables

State is saved_state.Stored {
  keeps_members = true
  fn rules(_before: State, _after: State, edit _tx: saved_state.Tx) {}
}

const database = saved_state.Database<State>.new()

// Adds a captain who's named in OLD_NAME, and saves these entries as their notebook. Returns its
// id.
pub fn save_notebook(entries: [Reviewed]) -> Text {
  with saved_state.Store = database.open() {
    members.add_admin_from_env("OLD_NAME", "OLD_PASSWORD", database)
    database.change(rules.no_caller(), (state, tx) => {
      id = tx.new_id()
      [owner] = tx.members.list().items else panic("there isn't just one member")
      notebook = Notebook {
        title: "Practice",
        owner: owner.id,
        owner_name: owner.name,
        uploaded_at: tx.now,
      }

      state.notebooks.insert(id, notebook)
      for (number, line, status) in entries {
        rejection: Reason? = if status is :rejected { "Check this" } else { none }
        state.entries.insert((id, number), Entry { line, rejection })
        if status is :accepted and line.examined() is some(examined) {
          source: EntryKey = (id, number)
          accepted = Accepted { name: line.name, examined, source, accepted_at: tx.now }
          state.library.insert(examined.fingerprint, accepted)
        }
      }

      id
    })
  }
}

// These are the tables since there were corrections, without their rules.
type LaterState {
  notebooks: store.Table<Text, state.Notebook> = store.Table(),
  entries: store.Table<EntryKey, state.Entry> = store.Table(),
  library: store.Table<Text, state.Accepted> = store.Table(),
  texts: store.Table<Text, Text> = store.Table(),
}

LaterState is store.Tables

LaterState is saved_state.Stored {
  keeps_members = true
  fn rules(_before: LaterState, _after: LaterState, edit _tx: saved_state.Tx) {}
}

const later_database = saved_state.Database<LaterState>.new()

pub fn save_text(id: Str, text: Str) {
  with saved_state.Store = later_database.open() {
    later_database.change(rules.no_caller(), (state, _) => state.texts.put(id, text))
  }
}
