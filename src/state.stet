// The stored data, and the rules that every change to it has to pass.
import unicode
import server/saved_state { Tx }
import server/store
import ./lines { Line }
import ./verdicts { Examined }
import ./course
import ./cycles
import ./likeness
import ./older_notebooks

pub const member_role = 0
pub const captain_role = 1

const max_notebooks_per_member = 100

// All of a member's entries are removed in one change when they leave, so this keeps that short.
const max_entries_per_member = 10_000

pub type Title = Text where 1 <= it.char_count() <= 200

pub data Notebook {
  title: Title,
  owner: Text,
  owner_name: Text,
  uploaded_at: Moment,
  revision: Int = 1,
}

// An entry's notebook, and its line's number there.
pub type EntryKey = (Text, Int)

pub type Reason = Text where 1 <= it.char_count() <= 1_000

// The revision that added an entry to its notebook, and its line's number then. It stays the same
// wherever corrections move the entry, and no other entry in that notebook ever has it.
pub data Origin { revision: Int, line: Int }

// Whether an entry is accepted isn't saved here, since the library says that.
pub data Entry {
  line: Line,
  rejection: Reason? = none,
  saved_origin: Origin? = none,  // This is none until the notebook is corrected, so ask `origin`.
}

pub Entry is store.Row { saved_origin as "added_at" }

pub fn Entry.origin(self, key: EntryKey) -> Origin {
  @saved_origin else Origin { revision: 1, line: key.1 }
}

pub type Status = pending | accepted | rejected

pub data EntryIndexes { fingerprint: store.Index<Text> }

pub EntryIndexes is store.Indexes<EntryKey, Entry> {
  fn add_keys(edit self, _key: EntryKey, entry: Entry) {
    if entry.line.reading is :method(examined) { @fingerprint.add(examined.fingerprint) }
  }
}

pub data NotebookIndexes { owner: store.Index<Text> }

pub NotebookIndexes is store.Indexes<Text, Notebook> {
  fn add_keys(edit self, _id: Text, notebook: Notebook) { @owner.add(notebook.owner) }
}

// A method in the library, whose key is its fingerprint. It's a copy, so it outlasts the notebook
// that it came from. It names its entry by that one's origin, so a correction never has to edit it.
pub type Accepted {
  pub name: Text,
  pub examined: Examined,

  // The entry's notebook and origin, as they've always been saved. They're private so that the pair
  // can't be taken for the entry's key, whose line a correction may have changed.
  notebook_and_origin_line: (Text, Int),
  origin_revision: Int = 1,
  pub accepted_at: Moment,
}

pub Accepted is Equal

pub Accepted is store.Row {
  notebook_and_origin_line as "source"
  origin_revision as "source_revision"
}

// `examined` is the entry's own method.
pub fn Accepted.new(
  key: EntryKey,
  entry: Entry,
  examined: Examined,
  accepted_at: Moment,
) -> Accepted {
  origin = entry.origin(key)
  Accepted {
    name: entry.line.name,
    examined,
    notebook_and_origin_line: (key.0, origin.line),
    origin_revision: origin.revision,
    accepted_at,
  }
}

fn Accepted.origin(self) -> Origin {
  Origin { revision: @origin_revision, line: @notebook_and_origin_line.1 }
}

pub fn Accepted.is_from(self, key: EntryKey, entry: Entry) -> Bool {
  @notebook_and_origin_line.0 == key.0 and @origin() == entry.origin(key)
}

pub data LibraryIndexes { name: store.Index<Text> }

pub LibraryIndexes is store.Indexes<Text, Accepted> {
  fn add_keys(edit self, _id: Text, accepted: Accepted) { @name.add(unicode.lower(accepted.name)) }
}

pub type State {
  pub notebooks: store.Table<Text, Notebook, store.InMemory, NotebookIndexes> = store.Table(),
  pub entries: store.Table<EntryKey, Entry, store.InMemory, EntryIndexes> = store.Table(),
  pub library: store.Table<Text, Accepted, store.InMemory, LibraryIndexes> = store.Table(),

  // Each notebook's text as it was last sent. One from before there were corrections has none.
  pub texts: store.Table<Text, Text> = store.Table(),
}

pub State is store.Tables

pub const database = saved_state.Database<State>.new()

pub spec fn State.holds(self, key: EntryKey, entry: Entry) -> Bool {
  @entries.row(key) == some(entry)
}

// What was found out about an entry's method, if there's such an entry and it could be read.
pub spec fn State.examined_at(self, key: EntryKey) -> Examined? {
  entry = try @entries.row(key)
  if entry.line.reading is :method(examined) { examined } else { none }
}

pub spec fn State.is_source_of(self, key: EntryKey, accepted: Accepted) -> Bool {
  @entries.row(key) is some(entry)
    and accepted.notebook_and_origin_line == (key.0, entry.origin(key).line)
    and accepted.origin_revision == entry.origin(key).revision
}

// The library has a method that came from this entry.
pub spec fn State.is_accepted(self, key: EntryKey) -> Bool {
  @examined_at(key) is some(own)
    and @library.row(own.fingerprint) is some(there)
    and @is_source_of(key, there)
}

pub spec fn State.is_pending(self, key: EntryKey) -> Bool {
  @entries.row(key) is some(entry) and entry.rejection is none and not @is_accepted(key)
}

pub spec fn State.is_decided(self, key: EntryKey) -> Bool {
  @is_accepted(key) or @entries.row(key)?.rejection is not none
}

pub fn State.status(self, key: EntryKey, entry: Entry) -> Status {
  claim if @holds(key, entry) {
    (result is :accepted) == @is_accepted(key) and (result is :pending) == @is_pending(key)
  }

  if entry.line.examined() is some(examined)
      and @library.get(examined.fingerprint) is some(there)
      and there.is_from(key, entry) {
    return :accepted
  }

  if entry.rejection is none { :pending } else { :rejected }
}

fn State.is_within_quota(self, owner: Str) -> Bool {
  ids = @notebooks.all_with_key(it => it.owner, owner).keys()
  ids.size <= max_notebooks_per_member
    and ids.sum(id => @entries.count_under(id)) <= max_entries_per_member
}

pub fn State.text_of(self, id: Str) -> Text {
  if @texts.get(id) is some(text) { text } else { older_notebooks.rebuilt_text(self, id) }
}

pub fn State.add_entries(edit self, id: Str, contents: lines.Contents) {
  claim if (old self).has_true_entries() { @has_true_entries() }

  // Every line is saved, under its own number.
  claim every (number, line) in contents.lines { @holds((id, number), Entry { line }) }

  claim every key: EntryKey {
    @entries.row(key) == (old self).entries.row(key)
      or (key.0 == id and @entries.row(key) is some(entry) and entry.saved_origin is none)
  }

  for (number, line) in contents.lines { @entries.insert((id, number), Entry { line }) }
}

pub fn State.remove_notebook(edit self, id: Str) {
  @notebooks.remove(id)
  @texts.remove(id)
  _ = @entries.remove_range(:under(id))
}

// Deletes a removed member's notebooks. The server library calls it as that member.
pub fn State.remove_member(edit self, edit tx: Tx, _member_id: Str) {
  // A new table won't compile until it's listed here. The library belongs to the tower.
  State { notebooks: _, entries: _, library: _, texts: _ } = self
  for id in @notebooks.all_with_key(it => it.owner, tx.user_id).keys() { @remove_notebook(id) }
}

// This rings the method again, and doesn't trust what was saved about it at its upload.
fn belongs_in_library(id: Str, accepted: Accepted) -> Bool {
  spec method = accepted.examined.method
  claim if result { verdicts.is_sound(method, course.expand(method).rows) }
  claim if result { id == cycles.fingerprint(method) }
  claim if is_fit_for_library(id, accepted.examined) { result }

  again = verdicts.examine(accepted.examined.method)
  again.verdict is :sound and again.fingerprint == id
}

// An old entry that's accepted is compared as it was saved, and any other as it reads today.
pub spec fn are_alike(was: State, old_key: EntryKey, now: State, key: EntryKey) -> Bool {
  was.entries.row(old_key) is some(before)
    and now.entries.row(key) is some(after)
    and if was.is_accepted(old_key) {
      likeness.are_alike(before.line, after.line)
    } else {
      older_notebooks.is_alike_today(before.line, after.line)
    }
}

// The entry at `key` carries on the one that was at `old_key`, which is alike.
pub spec fn is_kept(was: State, old_key: EntryKey, now: State, key: EntryKey) -> Bool {
  was.entries.row(old_key) is some(before)
    and now.entries.row(key) is some(after)
    and after.origin(key) == before.origin(old_key)
    and after.rejection == before.rejection
    and are_alike(was, old_key, now, key)
}

pub spec fn State.is_added(self, key: EntryKey, revision: Int) -> Bool {
  @entries.row(key) is some(entry)
    and entry.origin(key) == Origin { revision, line: key.1 }
    and entry.rejection is none
}

fn is_corrected(before: State, after: State, id: Str) -> Bool {
  before.notebooks.get(id) is some(was)
    and after.notebooks.get(id) is some(now)
    and was.revision != now.revision
}

// An acceptance goes with an entry's origin, so this covers both kinds of decision.
fn keeps_decisions(before: State, after: State, id: Str, revision: Int) -> Bool {
  claim result == every number: Int {
    if after.entries.row((id, number)) is not none {
      after.is_added((id, number), revision)
        or any old_number: Int { is_kept(before, (id, old_number), after, (id, number)) }
    }
  }

  olds = before.entries.all().under(id).to_list()
  for row in after.entries.all().under(id) {
    invariant every number: Int {
      if after.entries.row((id, number)) is not none and not _rest.rows_left().has((id, number)) {
        after.is_added((id, number), revision)
          or any old_number: Int { is_kept(before, (id, old_number), after, (id, number)) }
      }
    }

    (key, now) = (row.key(), row.value())
    origin = now.origin(key)
    if origin == Origin { revision, line: key.1 } and now.rejection is none { continue }

    prove every at in 0..olds.size {
      olds[at].0.0 == id
        and is_kept(before, olds[at].0, after, key)
          == carries_on(before, olds[at].0, olds[at].1, origin, now)
    }

    prove every old_number: Int {
      if before.entries.row((id, old_number)) is not none {
        any at in 0..olds.size { olds[at].0 == (id, old_number) }
      }
    }

    if not olds.any(((old_key, was)) => carries_on(before, old_key, was, origin, now)) {
      return false
    }
  }

  true
}

fn carries_on(before: State, old_key: EntryKey, was: Entry, origin: Origin, now: Entry) -> Bool {
  was.origin(old_key) == origin
    and was.rejection == now.rejection
    and if before.status(old_key, was) is :accepted {
      likeness.of(was.line) == likeness.of(now.line)
    } else {
      older_notebooks.likeness_today(was.line) == likeness.of(now.line)
    }
}

fn State.accepted_origins(self, id: Str) -> Set<Origin> {
  var origins = Set<Origin>()
  for row in @entries.all().under(id) {
    if @status(row.key(), row.value()) is :accepted { origins.add(row.value().origin(row.key())) }
  }

  origins
}

// What's saved about each entry is true, each has its own origin, and the library has only sound
// methods, each under its own fingerprint.
spec fn State.is_valid(self) -> Bool {
  @has_true_entries() and @has_distinct_origins() and every id: Text {
    if @library.row(id) is some(accepted) { is_fit_for_library(id, accepted.examined) }
  }
}

pub spec fn State.has_true_entries(self) -> Bool {
  every key: EntryKey {
    if @entries.row(key) is some(entry) { entry.line.is_true() }
  }
}

// No origin is shared within a notebook, or is from a revision that's still to come.
pub spec fn State.has_distinct_origins(self) -> Bool {
  every key: EntryKey {
    if @entries.row(key) is some(entry) {
      @notebooks.row(key.0) is some(notebook)
        and entry.origin(key).revision <= notebook.revision
        and every line: Int {
          if line != key.1 and @entries.row((key.0, line)) is some(other) {
            other.origin((key.0, line)) != entry.origin(key)
          }
        }
    }
  }
}

spec fn is_fit_for_library(id: Str, examined: Examined) -> Bool {
  examined.is_true() and examined.verdict is :sound and examined.fingerprint == id
}

pub proof fn new_state_is_valid() { claim State {}.is_valid() }

pub State is saved_state.Stored {
  keeps_members = true

  fn rules(before: State, after: State, edit tx: Tx) {
    // A new table won't compile until it's listed here.
    State { notebooks, entries, library, texts } = after

    is_captain = tx.role >= captain_role
    only_captain = library.all_changes(before.library, (_, _, _) => is_captain)
    kept_only_captain = tx.keeps_rule("only the captain changes the library", only_captain)
    proved require kept_only_captain

    // A correction moves entries to other lines, so its rejections have their own rule below.
    only_captain_rejects = entries.all_changes(before.entries, ((id, _), old_entry, new_entry) => {
      is_captain
        or new_entry is none
        or new_entry?.rejection == old_entry?.rejection
        or is_corrected(before, after, id)
    })

    kept_only_captain_rejects =
      tx.keeps_rule("only the captain rejects an entry, or takes that back", only_captain_rejects)
    proved require kept_only_captain_rejects

    only_sound = library.all_changes(before.library, (id, _, new_row) => {
      accepted = new_row else return true
      belongs_in_library(id, accepted)
    })

    tx.guard_rule("the library has only sound methods, each under its fingerprint", only_sound)

    true_owner = notebooks.all_new_values(before.notebooks, it => it.owner, id => id == tx.user_id)
    kept_true_owner = tx.keeps_rule("a notebook belongs to the member who uploaded it", true_owner)
    proved require kept_true_owner

    only_owner =
      notebooks.all_old_rows(before.notebooks, it => is_captain or it.owner == tx.user_id)
    kept_only_owner =
      tx.keeps_rule("only its owner or the captain can change a notebook", only_owner)
    proved require kept_only_owner

    only_revised = notebooks.all_changes(before.notebooks, (_, old_row, new_row) => {
      now = new_row else return true
      was = old_row else return now.revision == 1
      now == Notebook { ..was, revision: was.revision + 1 }
    })

    kept_only_revised =
      tx.keeps_rule("a notebook only changes by going to its next revision", only_revised)
    proved require kept_only_revised

    decisions_stay = notebooks.all_changes(before.notebooks, (id, old_row, new_row) => {
      (some(_), some(now)) = (old_row, new_row) else return true
      keeps_decisions(before, after, id, now.revision)
        and library.all_changes(before.library, (_, _, _) => false)
    })

    kept_decisions =
      tx.keeps_rule("a correction moves no decision, and leaves the library alone", decisions_stay)
    proved require kept_decisions

    // This isn't proved, since a proof doesn't know that a deleted notebook's id is never reused.
    accepts_nothing = notebooks.all_changes(before.notebooks, (id, old_row, new_row) => {
      (some(_), some(_)) = (old_row, new_row) else return true
      before.accepted_origins(id).has_all(after.accepted_origins(id))
    })

    tx.guard_rule("no entry becomes accepted by a correction", accepts_nothing)

    // So a notebook is saved whole and removed whole, and its lines only change with its revision.
    with_notebook = entries.all_changes(before.entries, ((id, _), old_entry, new_entry) => {
      is_corrected(before, after, id) or match (old_entry, new_entry) {
        (some(was), some(now)) => was.line == now.line and was.saved_origin == now.saved_origin
        (none, _) => notebooks.has(id) and not before.notebooks.has(id)
        (_, none) => not notebooks.has(id)
      }
    })

    none_left = notebooks.all_changes(before.notebooks, (id, _, _) => {
      notebooks.has(id) or entries.count_under(id) == 0
    })

    kept_whole =
      tx.keeps_rule("entries come and go with their notebook", with_notebook and none_left)
    proved require kept_whole

    text_with_notebook = texts.all_changes(before.texts, (id, _, _) => {
      notebooks.get(id)?.revision != before.notebooks.get(id)?.revision
    })

    notebook_with_text =
      notebooks.all_changes(before.notebooks, (id, _, _) => texts.has(id) == notebooks.has(id))
    kept_text = tx.keeps_rule(
      "a text comes and goes with its notebook",
      text_with_notebook and notebook_with_text,
    )
    proved require kept_text

    within_quota = notebooks.all_changes(before.notebooks, (_, _, new_row) => {
      notebook = new_row else return true
      after.is_within_quota(notebook.owner)
    })

    tx.guard_rule(
      "a member's notebooks are within their quota",
      within_quota,
      message: "You would have over 100 notebooks or 10,000 entries. Delete a notebook first.",
    )

    // The library's rule rests on verdicts that were saved earlier, so its proof needs a valid
    // State.
    if not tx.skips_proof {
      proved require if before.is_valid() { after.is_valid() }
      proved require if before.is_valid() { only_sound }
    }
  }
}
