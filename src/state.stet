// The stored data. The rules that every change to it has to pass are in store_rules.stet.
part store_rules

import unicode
import server/saved_state { Tx }
import server/store
import ./lines { Line }
import ./verdicts { Examined }
import ./course
import ./cycles
import ./correction_rules { is_corrected }
import ./older_notebooks

pub const member_role = 0
pub const captain_role = 1

pub type Title = Text where 1 <= it.char_count() <= 200

pub data Notebook {
  title: Title,
  owner: Text,
  owner_name: Text,
  uploaded_at: Moment,
  revision: Int = 1,
}

// An entry's notebook, and its line's number there.
pub type EntryKey = (Text, Int)

pub type Reason = Text where 1 <= it.char_count() <= 1_000

// The revision that added an entry to its notebook, and its line's number then. It stays the same
// wherever corrections move the entry, and no other entry in that notebook ever has it.
pub data Origin { revision: Int, line: Int }

// Whether an entry is accepted isn't saved here, since the library says that.
pub data Entry {
  line: Line,
  rejection: Reason? = none,
  saved_origin: Origin? = none,  // This is none until the notebook is corrected, so ask `origin`.
}

pub Entry is store.Row { saved_origin as "added_at" }

pub fn Entry.origin(self, key: EntryKey) -> Origin {
  @saved_origin else Origin { revision: 1, line: key.1 }
}

pub type Status = pending | accepted | rejected

pub data EntryIndexes { fingerprint: store.Index<Text> }

pub EntryIndexes is store.Indexes<EntryKey, Entry> {
  fn add_keys(edit self, _key: EntryKey, entry: Entry) {
    if entry.line.reading is :method(examined) { @fingerprint.add(examined.fingerprint) }
  }
}

pub data NotebookIndexes { owner: store.Index<Text> }

pub NotebookIndexes is store.Indexes<Text, Notebook> {
  fn add_keys(edit self, _id: Text, notebook: Notebook) { @owner.add(notebook.owner) }
}

// A method in the library, whose key is its fingerprint. It's a copy, so it outlasts the notebook
// that it came from. It names its entry by that one's origin, so a correction never has to edit it.
pub type Accepted {
  pub name: Text,
  pub examined: Examined,

  // The entry's notebook and origin, as they've always been saved. They're private so that the pair
  // can't be taken for the entry's key, whose line a correction may have changed.
  notebook_and_origin_line: (Text, Int),
  origin_revision: Int = 1,
  pub accepted_at: Moment,
}

pub Accepted is Equal

pub Accepted is store.Row {
  notebook_and_origin_line as "source"
  origin_revision as "source_revision"
}

// `examined` is the entry's own method.
pub fn Accepted.new(
  key: EntryKey,
  entry: Entry,
  examined: Examined,
  accepted_at: Moment,
) -> Accepted {
  origin = entry.origin(key)
  Accepted {
    name: entry.line.name,
    examined,
    notebook_and_origin_line: (key.0, origin.line),
    origin_revision: origin.revision,
    accepted_at,
  }
}

fn Accepted.origin(self) -> Origin {
  Origin { revision: @origin_revision, line: @notebook_and_origin_line.1 }
}

pub fn Accepted.is_from(self, key: EntryKey, entry: Entry) -> Bool {
  @notebook_and_origin_line.0 == key.0 and @origin() == entry.origin(key)
}

pub data LibraryIndexes { name: store.Index<Text> }

pub LibraryIndexes is store.Indexes<Text, Accepted> {
  fn add_keys(edit self, _id: Text, accepted: Accepted) { @name.add(unicode.lower(accepted.name)) }
}

pub type State {
  pub notebooks: store.Table<Text, Notebook, store.InMemory, NotebookIndexes> = store.Table(),
  pub entries: store.Table<EntryKey, Entry, store.InMemory, EntryIndexes> = store.Table(),
  pub library: store.Table<Text, Accepted, store.InMemory, LibraryIndexes> = store.Table(),

  // Each notebook's text as it was last sent. One from before there were corrections has none.
  pub texts: store.Table<Text, Text> = store.Table(),
}

pub State is store.Tables

pub const database = saved_state.Database<State>.new()

pub spec fn State.holds(self, key: EntryKey, entry: Entry) -> Bool {
  @entries.row(key) == some(entry)
}

// What was found out about an entry's method, if there's such an entry and it could be read.
pub spec fn State.examined_at(self, key: EntryKey) -> Examined? {
  entry = try @entries.row(key)
  if entry.line.reading is :method(examined) { examined } else { none }
}

pub spec fn State.is_source_of(self, key: EntryKey, accepted: Accepted) -> Bool {
  @entries.row(key) is some(entry)
    and accepted.notebook_and_origin_line == (key.0, entry.origin(key).line)
    and accepted.origin_revision == entry.origin(key).revision
}

// The library has a method that came from this entry.
pub spec fn State.is_accepted(self, key: EntryKey) -> Bool {
  @examined_at(key) is some(own)
    and @library.row(own.fingerprint) is some(there)
    and @is_source_of(key, there)
}

pub spec fn State.is_pending(self, key: EntryKey) -> Bool {
  @entries.row(key) is some(entry) and entry.rejection is none and not @is_accepted(key)
}

pub spec fn State.is_decided(self, key: EntryKey) -> Bool {
  @is_accepted(key) or @entries.row(key)?.rejection is not none
}

pub fn State.status(self, key: EntryKey, entry: Entry) -> Status {
  claim if @holds(key, entry) {
    (result is :accepted) == @is_accepted(key) and (result is :pending) == @is_pending(key)
  }

  if entry.line.examined() is some(examined)
      and @library.get(examined.fingerprint) is some(there)
      and there.is_from(key, entry) {
    return :accepted
  }

  if entry.rejection is none { :pending } else { :rejected }
}

pub fn State.text_of(self, id: Str) -> Text {
  if @texts.get(id) is some(text) { text } else { older_notebooks.rebuilt_text(self, id) }
}

pub fn State.add_entries(edit self, id: Str, contents: lines.Contents) {
  claim if (old self).has_true_entries() { @has_true_entries() }

  // Every line is saved, under its own number.
  claim every (number, line) in contents.lines { @holds((id, number), Entry { line }) }

  claim every key: EntryKey {
    @entries.row(key) == (old self).entries.row(key)
      or (key.0 == id and @entries.row(key) is some(entry) and entry.saved_origin is none)
  }

  for (number, line) in contents.lines { @entries.insert((id, number), Entry { line }) }
}

pub fn State.remove_notebook(edit self, id: Str) {
  @notebooks.remove(id)
  @texts.remove(id)
  _ = @entries.remove_range(:under(id))
}

// Deletes a removed member's notebooks. The server library calls it as that member.
pub fn State.remove_member(edit self, edit tx: Tx, _member_id: Str) {
  // A new table won't compile until it's listed here. The library belongs to the tower.
  State { notebooks: _, entries: _, library: _, texts: _ } = self
  for id in @notebooks.all_with_key(it => it.owner, tx.user_id).keys() { @remove_notebook(id) }
}
