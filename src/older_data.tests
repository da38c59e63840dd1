// What earlier builds saved. Every test of older data describes it as an `OlderData`, and then has
// it either in memory, from `opened`, or on a scene's disk, from `main.with_older_data`.
import server/members
import server/saved_state
import server/store
import ./lines { Line }
import ./state { Accepted, database, Entry, EntryKey, Notebook, Reason, State, Status, Title }
import ./verdicts { Examined }

pub type Build =
  | first             // 167c3dd had no handovers or corrections, and kept no notebook's text.
  | with_corrections  // cdab5c0 had today's tables, but still misread some lines.

// An entry comes with the way that it was read then, and what the captain made of it.
pub type OlderLine = comment(Text) | entry(Line, Status)

// The first captain owns the notebook, which is only there if it has lines.
pub data OlderData { build: Build, captains: List<Text> = ["ann"], notebook: List<OlderLine> = [] }

// A line that an earlier build read as today's reads `meant`, under this name.
pub fn read_then(written: Str, name: Str, meant: Str) -> Line {
  Line { written, name, reading: lines.read_line(meant).reading }
}

pub fn reason_for(number: Int) -> Reason { "Check line {number}" }

pub const notebook_id = "n"

pub fn OlderData.text(self) -> Text {
  written = @notebook.map(line => match line {
    :comment(text) => text
    :entry(line_then, _) => line_then.written
  })

  written.join("\n")
}

// Returns the tables as today's build has them once it has opened this data. A member's id is their
// name.
pub fn OlderData.opened(self) -> State {
  var state = State {}
  @add_notebook(edit state, @captains[0])
  state
}

// The library has each cycle only once, so an entry stays pending if it couldn't have been
// accepted.
fn OlderData.add_notebook(self, edit state: State, owner: Str) {
  now = Moment.epoch()
  notebook = Notebook { title: "Practice", owner, owner_name: @captains[0], uploaded_at: now }
  state.notebooks.put(notebook_id, notebook)
  if @build is :with_corrections { state.texts.put(notebook_id, @text()) }

  for i, older_line in @notebook {
    :entry(line, status) = older_line else continue
    key: EntryKey = (notebook_id, i + 1)
    rejection = if status is :rejected { some(reason_for(i + 1)) } else { none }
    entry = Entry { line, rejection }
    state.entries.put(key, entry)
    examined = line.examined() else continue
    if status is :accepted and line.is_sound() and not state.library.has(examined.fingerprint) {
      state.library.put(examined.fingerprint, Accepted(key, entry, examined, now))
    }
  }
}

// Adds the captain who's named in OLD_NAME to the data on disk, with the notebook if it's theirs.
pub fn OlderData.save_captain(self) {
  match @build {
    :first => with saved_state.Store = first_database.open() {
      members.add_admin_from_env_with(
        "OLD_NAME",
        "OLD_PASSWORD",
        first_database,
        (draft, added) => {
          if @has_notebook_of(added.name) {
            var state = State {}
            @add_notebook(edit state, added.id)
            draft.state.copy_rows_of(state)
          }
        },
      )
    }
    :with_corrections => with saved_state.Store = database.open() {
      members.add_admin_from_env_with("OLD_NAME", "OLD_PASSWORD", database, (draft, added) => {
        if @has_notebook_of(added.name) { @add_notebook(edit draft.state, added.id) }
      })
    }
  }
}

fn OlderData.has_notebook_of(self, name: Str) -> Bool {
  name == @captains[0] and not @notebook.is_empty()
}

// These are the first build's stored types.
data FirstNotebook { title: Title, owner: Text, owner_name: Text, uploaded_at: Moment }
data FirstEntry { line: Line, rejection: Reason? = none }
data FirstAccepted { name: Text, examined: Examined, source: EntryKey, accepted_at: Moment }

type FirstState {
  notebooks: store.Table<Text, FirstNotebook> = store.Table(),
  entries: store.Table<EntryKey, FirstEntry> = store.Table(),
  library: store.Table<Text, FirstAccepted> = store.Table(),
}

FirstState is store.Tables

FirstState is saved_state.Stored {
  keeps_members = true
  fn rules(_before: FirstState, _after: FirstState, edit _tx: saved_state.Tx) {}
}

const first_database = saved_state.Database<FirstState>.new()

fn FirstState.copy_rows_of(edit self, state: State) {
  for (id, notebook) in state.notebooks.all().to_list() {
    Notebook { title, owner, owner_name, uploaded_at, .. } = notebook
    @notebooks.insert(id, FirstNotebook { title, owner, owner_name, uploaded_at })
  }

  for (key, entry) in state.entries.all().to_list() {
    @entries.insert(key, FirstEntry { line: entry.line, rejection: entry.rejection })
    if state.status(key, entry) is :accepted and entry.line.examined() is some(examined) {
      (name, accepted_at) = (entry.line.name, Moment.epoch())
      @library.insert(examined.fingerprint, FirstAccepted {
        name,
        examined,
        source: key,
        accepted_at,
      })
    }
  }
}
