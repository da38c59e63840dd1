// The routes by which the captain decides about entries.
import error
import json { Json }
import server/http { Created, Reply, Request, Response, Staff }
import server/verbs { Verbs }
import ./duplicates
import ./pages { Page, Paging }
import ./revisions { Seen }
import ./state { Accepted, database, Entry, EntryKey, Reason, State }
import ./views { EntryView }

pub fn add_routes(edit router: http.Router<Text>) {
  router.read("GET /review", list_pending)
  router.write("POST /notebooks/:id/entries/:line/accept", accept)
  router.write("POST /notebooks/:id/entries/:line/reject", reject)

  // `State.rules` rings each accepted method again, which may be 2,000,000 changes in all. On a
  // slow machine that takes longer than the second or so that a change gets by default.
  router.with(http.Options { cpu: 10s }, group => {
    group.write("POST /notebooks/:id/accept", accept_notebook)
  })
}

type Filter = faulty | duplicate | clean
data Wanted is http.Query { only: Filter? }

spec fn belongs_in_review(state: State, key: EntryKey, only: Filter?) -> Bool {
  is_sound = state.examined_at(key)?.verdict == :sound
  state.is_pending(key) and match only {
    none => true
    some(:faulty) => not is_sound
    some(:duplicate) => duplicates.has_twin(state, key)
    some(:clean) => is_sound and not duplicates.has_twin(state, key)
  }
}

// Returns the entry as the review shows it, or none if the review leaves it out.
fn for_review(state: State, key: EntryKey, entry: Entry, only: Filter?) -> EntryView? {
  claim if state.holds(key, entry) { (result is not none) == belongs_in_review(state, key, only) }
  claim if state.holds(key, entry) and result is some(view) {
    (view.notebook, view.line) == key and view.is_true_in(state)
  }

  if state.status(key, entry) is not :pending { return none }
  if only is some(filter) and not passes(state, key, entry, filter) { return none }
  views.of_entry(state, key, entry)
}

fn passes(state: State, key: EntryKey, entry: Entry, filter: Filter) -> Bool {
  match filter {
    :faulty => not entry.line.is_sound()
    :duplicate => duplicates.is_duplicate(state, key)
    :clean => entry.line.is_sound() and not duplicates.is_duplicate(state, key)
  }
}

fn list_pending(
  _: Staff<Text>,
  request: Request,
  wanted: Wanted,
  paging: Paging,
) -> Page<EntryView> {
  claim before for_review(_, _, _, only) { only == wanted.only }

  database.read(request, state => {
    pages.of_entries(
      state,
      none,
      paging,
      (key, entry) => for_review(state, key, entry, wanted.only),
    )
  })
}

data Rejection is Json { reason: Reason }

fn reject(
  captain: Staff<Text>,
  request: Request,
  id: Str,
  line: Int,
  seen: Seen,
  sent: Rejection,
) -> Response {
  claim before mark_rejected(state, key, _) {
    key == (id, line) and state.notebooks.row(id)?.revision == seen.revision
  }

  database.write(request, captain, (state, _) => {
    revisions.check_is_current(state, id, seen)
    entry = mark_rejected(edit state, (id, line), sent.reason)
    http.json_of(200, views.of_entry(state, (id, line), entry))
  })
}

fn mark_rejected(edit state: State, key: EntryKey, reason: Reason) -> Entry {
  claim state.entries.differs_only_at((old state).entries, key)

  var entry = error.found(state.entries.get(key))
  if state.status(key, entry) is :accepted { fail already_accepted() }
  entry.rejection = reason
  state.entries.put(key, entry)
  entry
}

fn accept(captain: Staff<Text>, request: Request, id: Str, line: Int, seen: Seen) -> Response {
  claim before add_to_library(state, key, _) {
    key == (id, line) and state.notebooks.row(id)?.revision == seen.revision
  }

  database.write(request, captain, (state, tx) => {
    revisions.check_is_current(state, id, seen)
    Created(views.of_accepted(add_to_library(edit state, (id, line), tx.now))).respond()
  })
}

fn add_to_library(edit state: State, key: EntryKey, now: Moment) -> Accepted {
  spec was = old state
  claim succeeds
    == (was.examined_at(key) is some(examined)
      and examined.verdict is :sound
      and was.library.row(examined.fingerprint) is none)

  // What's added is this entry's own method, and the entry is no longer rejected.
  claim if succeeds {
    was.entries.row(key) is some(entry)
      and entry.line.reading == :method(result.examined)
      and result.name == entry.line.name
      and was.is_source_of(key, result)
      and state.entries.row(key) == some(Entry { ..entry, rejection: none })
      and state.entries.differs_only_at(was.entries, key)
  }

  // It only adds a sound method that the library didn't have, and replaces nothing.
  claim if succeeds {
    result.examined.verdict is :sound
      and was.library.row(result.examined.fingerprint) is none
      and state.library.row(result.examined.fingerprint) == some(result)
      and state.library.differs_only_at(was.library, result.examined.fingerprint)
  }

  entry = error.found(state.entries.get(key))
  :method(examined) = entry.line.reading else fail faulty()
  if examined.verdict is not :sound { fail faulty() }
  if state.library.get(examined.fingerprint) is some(there) {
    if there.is_from(key, entry) { fail already_accepted() }
    fail error.conflict("The library already has this cycle of steps.", code: "duplicate")
  }

  accepted = Accepted(key, entry, examined, now)
  state.library.insert(examined.fingerprint, accepted)
  state.entries.put(key, Entry { ..entry, rejection: none })
  accepted
}

type SkipReason = already_accepted | rejected | faulty | duplicate
data AcceptedLine { line: Int, id: Text }
data SkippedLine { line: Int, reason: SkipReason }
data Outcome is Json { accepted: List<AcceptedLine> = [], skipped: List<SkippedLine> = [] }

// This takes a revision too, or a correction could slip in a method that the captain hasn't read.
fn accept_notebook(captain: Staff<Text>, request: Request, id: Str, seen: Seen) -> Response {
  claim before add_notebook_to_library(state, notebook, _) {
    notebook == id and state.notebooks.row(id)?.revision == seen.revision
  }

  database.write(request, captain, (state, tx) => {
    revisions.check_is_current(state, id, seen)
    http.json_of(200, add_notebook_to_library(edit state, id, tx.now))
  })
}

spec fn Outcome.names(self, line: Int) -> Bool {
  (any it in @accepted { it.line == line }) or any it in @skipped { it.line == line }
}

// Each list is in line order, and no line comes twice in one or is in both.
spec fn Outcome.is_in_order(self) -> Bool {
  (every j in 0..@accepted.size {
    every i in 0..j { @accepted[i].line < @accepted[j].line }
  })
    and (every j in 0..@skipped.size {
      every i in 0..j { @skipped[i].line < @skipped[j].line }
    })
    and every one in @accepted {
      every other in @skipped { one.line != other.line }
    }
}

// The entry was pending and sound, and its own method is new to the library, under this id.
spec fn is_newly_accepted(was: State, now: State, key: EntryKey, method_id: Text) -> Bool {
  was.is_pending(key)
    and was.library.row(method_id) is none
    and was.entries.row(key) is some(entry)
    and now.library.row(method_id) is some(added)
    and entry.line.reading == :method(added.examined)
    and added.examined.verdict is :sound
    and added.examined.fingerprint == method_id
    and added.name == entry.line.name
    and was.is_source_of(key, added)
}

// The reason fits the entry, and no earlier one does.
spec fn is_first_reason(was: State, now: State, key: EntryKey, reason: SkipReason) -> Bool {
  match reason {
    :already_accepted => was.is_accepted(key)
    :rejected => not was.is_accepted(key) and was.entries.row(key)?.rejection is not none
    :faulty => was.is_pending(key) and was.examined_at(key)?.verdict != :sound
    :duplicate => was.is_pending(key)
      and was.examined_at(key)?.verdict == :sound
      and duplicates.library_twin(now, key) is not none
  }
}

// Each entry is judged by the library as it is by then, so only the first with a cycle gets in.
fn add_notebook_to_library(edit state: State, id: Str, now: Moment) -> Outcome {
  spec was = old state

  // The answer names each of the notebook's entries once.
  claim succeeds and result.is_in_order()
  claim succeeds and every line: Int {
    result.names(line) == (was.entries.row((id, line)) is not none)
  }

  // `accepted` has exactly what was added, and the library is otherwise as it was.
  claim succeeds
    and every it in result.accepted { is_newly_accepted(was, state, (id, it.line), it.id) }
  claim succeeds and every method_id: Text {
    state.library.row(method_id) == was.library.row(method_id)
      or any it in result.accepted { it.id == method_id }
  }

  claim if succeeds and was.has_distinct_origins() {
    every it in result.skipped { is_first_reason(was, state, (id, it.line), it.reason) }
  }

  // No rejection is overridden, in this notebook or any other.
  claim every key: EntryKey { state.entries.row(key) == was.entries.row(key) }
  claim if was.has_distinct_origins() {
    every key: EntryKey {
      if not was.is_pending(key) { state.is_accepted(key) == was.is_accepted(key) }
    }
  }

  var outcome = Outcome {}
  entries = state.entries.all().under(id).to_list()
  prove every at in 0..entries.size {
    entries[at].0.0 == id and was.holds(entries[at].0, entries[at].1)
  }

  prove every line: Int {
    if was.entries.row((id, line)) is not none {
      any at in 0..entries.size { entries[at].0 == (id, line) }
    }
  }

  prove every at in 0..entries.size {
    every earlier in 0..at { entries[earlier].0.1 < entries[at].0.1 }
  }

  for done, (key, entry) in entries {
    invariant every at in done..entries.size {
      (every it in outcome.accepted { it.line < entries[at].0.1 })
        and every it in outcome.skipped { it.line < entries[at].0.1 }
    }

    invariant every other: EntryKey { state.entries.row(other) == was.entries.row(other) }
    invariant every line: Int {
      outcome.names(line) == any at in 0..done { entries[at].0.1 == line }
    }

    invariant every it in outcome.accepted { is_newly_accepted(was, state, (id, it.line), it.id) }
    invariant every method_id: Text {
      state.library.row(method_id) == was.library.row(method_id)
        or any it in outcome.accepted { it.id == method_id }
    }

    invariant if was.has_distinct_origins() {
      every it in outcome.skipped { is_first_reason(was, state, (id, it.line), it.reason) }
    }

    prove key == (id, key.1) and was.holds(key, entry) and state.holds(key, entry)
    prove if state.is_pending(key) { was.is_pending(key) }
    if reason_to_skip(state, key, entry) is some(reason) {
      outcome.skipped.push(SkippedLine { line: key.1, reason })
    } else {
      added = add_to_library(edit state, key, now)
      outcome.accepted.push(AcceptedLine { line: key.1, id: added.examined.fingerprint })
    }
  }

  outcome
}

fn reason_to_skip(state: State, key: EntryKey, entry: Entry) -> SkipReason? {
  match state.status(key, entry) {
    :accepted => :already_accepted
    :rejected => :rejected
    :pending if not entry.line.is_sound() => :faulty
    :pending if duplicates.twin_in_library(state, key, entry) is not none => :duplicate
    :pending => none
  }
}

fn faulty() -> error.Error {
  error.conflict("A faulty entry can't be accepted.", code: "faulty")
}

fn already_accepted() -> error.Error {
  error.conflict("The entry is already in the library.", code: "already_accepted")
}
