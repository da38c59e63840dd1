// The rules that every change to the stored data has to pass. They're all checked as the server
// runs, and each one with a `proved require` is also proved of every route and job.
part of state

const max_notebooks_per_member = 100

// All of a member's entries are removed in one change when they leave, so this keeps that short.
const max_entries_per_member = 10_000

pub State is saved_state.Stored {
  keeps_members = true

  fn rules(before: State, after: State, edit tx: Tx) {
    // A new table won't compile until it's listed here.
    State { notebooks, entries: _, library: _, texts: _ } = after
    is_captain = tx.role >= captain_role

    only_captain = is_captain or is_library_unchanged(before, after)
    kept_only_captain = tx.keeps_rule("only the captain changes the library", only_captain)
    proved require kept_only_captain

    only_captain_rejects = is_captain or are_rejections_unchanged(before, after)
    kept_only_captain_rejects =
      tx.keeps_rule("only the captain rejects an entry, or takes that back", only_captain_rejects)
    proved require kept_only_captain_rejects

    only_sound = adds_only_sound_methods(before, after)
    tx.guard_rule("the library has only sound methods, each under its fingerprint", only_sound)

    true_owner = notebooks.all_new_values(before.notebooks, it => it.owner, id => id == tx.user_id)
    kept_true_owner = tx.keeps_rule("a notebook belongs to the member who uploaded it", true_owner)
    proved require kept_true_owner

    only_owner =
      notebooks.all_old_rows(before.notebooks, it => is_captain or it.owner == tx.user_id)
    kept_only_owner =
      tx.keeps_rule("only its owner or the captain can change a notebook", only_owner)
    proved require kept_only_owner

    kept_only_revised = tx.keeps_rule(
      "a notebook only changes by going to its next revision",
      notebooks_only_gain_revisions(before, after),
    )
    proved require kept_only_revised

    kept_decisions = tx.keeps_rule(
      "a correction moves no decision, and leaves the library alone",
      corrections_keep_decisions(before, after),
    )
    proved require kept_decisions

    // This isn't proved, since a proof doesn't know that a deleted notebook's id is never reused.
    tx.guard_rule(
      "no entry becomes accepted by a correction",
      corrections_accept_nothing(before, after),
    )

    kept_whole = tx.keeps_rule(
      "entries come and go with their notebook",
      entries_go_with_notebooks(before, after),
    )
    proved require kept_whole

    kept_text = tx.keeps_rule(
      "a text comes and goes with its notebook",
      texts_go_with_notebooks(before, after),
    )
    proved require kept_text

    tx.guard_rule(
      "a member's notebooks are within their quota",
      owners_are_within_quota(before, after),
      message: "You would have over 100 notebooks or 10,000 entries. Delete a notebook first.",
    )

    // The library's rule rests on verdicts that were saved earlier, so its proof needs a valid
    // State.
    if not tx.skips_proof {
      proved require if before.is_valid() { after.is_valid() }
      proved require if before.is_valid() { only_sound }
    }
  }
}

fn is_library_unchanged(before: State, after: State) -> Bool {
  after.library.all_changes(before.library, (_, _, _) => false)
}

// A correction moves entries to other lines, so its rejections have their own rule. This is
// `inline` so that its proof can follow each route's loops.
inline fn are_rejections_unchanged(before: State, after: State) -> Bool {
  after.entries.all_changes(before.entries, ((id, _), old_entry, new_entry) => {
    new_entry is none
      or new_entry?.rejection == old_entry?.rejection
      or is_corrected(before, after, id)
  })
}

fn adds_only_sound_methods(before: State, after: State) -> Bool {
  after.library.all_changes(before.library, (id, _, new_row) => {
    accepted = new_row else return true
    belongs_in_library(id, accepted)
  })
}

// This rings the method again, and doesn't trust what was saved about it at its upload.
fn belongs_in_library(id: Str, accepted: Accepted) -> Bool {
  spec method = accepted.examined.method
  claim if result { verdicts.is_sound(method, course.expand(method).rows) }
  claim if result { id == cycles.fingerprint(method) }
  claim if is_fit_for_library(id, accepted.examined) { result }

  again = verdicts.examine(accepted.examined.method)
  again.verdict is :sound and again.fingerprint == id
}

fn notebooks_only_gain_revisions(before: State, after: State) -> Bool {
  after.notebooks.all_changes(before.notebooks, (_, old_row, new_row) => {
    now = new_row else return true
    was = old_row else return now.revision == 1
    now == Notebook { ..was, revision: was.revision + 1 }
  })
}

fn corrections_keep_decisions(before: State, after: State) -> Bool {
  after.notebooks.all_changes(before.notebooks, (id, _, new_row) => {
    now = new_row else return true
    not is_corrected(before, after, id)
      or (correction_rules.keeps_decisions(before, after, id, now.revision)
        and is_library_unchanged(before, after))
  })
}

fn corrections_accept_nothing(before: State, after: State) -> Bool {
  after.notebooks.all_changes(before.notebooks, (id, _, _) => {
    not is_corrected(before, after, id) or correction_rules.accepts_nothing(before, after, id)
  })
}

// So a notebook is saved whole and removed whole, and its lines only change with its revision.
// This is `inline` so that its proof can follow each route's loops.
inline fn entries_go_with_notebooks(before: State, after: State) -> Bool {
  with_notebook = after.entries.all_changes(before.entries, ((id, _), old_entry, new_entry) => {
    is_corrected(before, after, id) or match (old_entry, new_entry) {
      (some(was), some(now)) => was.line == now.line and was.saved_origin == now.saved_origin
      (none, _) => after.notebooks.has(id) and not before.notebooks.has(id)
      (_, none) => not after.notebooks.has(id)
    }
  })

  none_left = after.notebooks.all_changes(before.notebooks, (id, _, _) => {
    after.notebooks.has(id) or after.entries.count_under(id) == 0
  })

  with_notebook and none_left
}

fn texts_go_with_notebooks(before: State, after: State) -> Bool {
  with_notebook = after.texts.all_changes(before.texts, (id, _, _) => {
    after.notebooks.get(id)?.revision != before.notebooks.get(id)?.revision
  })

  has_text = after.notebooks.all_changes(before.notebooks, (id, _, _) => {
    after.texts.has(id) == after.notebooks.has(id)
  })

  with_notebook and has_text
}

fn owners_are_within_quota(before: State, after: State) -> Bool {
  after.notebooks.all_changes(before.notebooks, (_, _, new_row) => {
    notebook = new_row else return true
    after.is_within_quota(notebook.owner)
  })
}

fn State.is_within_quota(self, owner: Str) -> Bool {
  ids = @notebooks.all_with_key(it => it.owner, owner).keys()
  ids.size <= max_notebooks_per_member
    and ids.sum(id => @entries.count_under(id)) <= max_entries_per_member
}

// What's saved about each entry is true, each has its own origin, and the library has only sound
// methods, each under its own fingerprint.
spec fn State.is_valid(self) -> Bool {
  @has_true_entries() and @has_distinct_origins() and every id: Text {
    if @library.row(id) is some(accepted) { is_fit_for_library(id, accepted.examined) }
  }
}

pub spec fn State.has_true_entries(self) -> Bool {
  every key: EntryKey {
    if @entries.row(key) is some(entry) { entry.line.is_true() }
  }
}

// No origin is shared within a notebook, or is from a revision that's still to come.
pub spec fn State.has_distinct_origins(self) -> Bool {
  every key: EntryKey {
    if @entries.row(key) is some(entry) {
      @notebooks.row(key.0) is some(notebook)
        and entry.origin(key).revision <= notebook.revision
        and every line: Int {
          if line != key.1 and @entries.row((key.0, line)) is some(other) {
            other.origin((key.0, line)) != entry.origin(key)
          }
        }
    }
  }
}

spec fn is_fit_for_library(id: Str, examined: Examined) -> Bool {
  examined.is_true() and examined.verdict is :sound and examined.fingerprint == id
}

pub proof fn new_state_is_valid() { claim State {}.is_valid() }
