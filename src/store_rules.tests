// These tests break each rule in `State.rules` on purpose. The routes never do, so nothing else
// would notice if a rule were weakened or removed.

// Returns whether the rules let `user_id` make this edit, starting from a State in which Ann has
// one notebook and the library has one method. The user named "captain" has that role.
fn is_allowed(user_id: Str, make_edit: fn(edit State)) -> Bool {
  is_allowed_from(first_state(), user_id, make_edit)
}

fn first_state() -> State {
  var state = State {}
  put_notebook(edit state, "ann", "n0")
  state.library.put(hunt_id(), accepted_as(hunt))
  state
}

fn is_allowed_from(before: State, user_id: Str, make_edit: fn(edit State)) -> Bool {
  role = if user_id == "captain" { captain_role } else { 0 }
  var after = copy before, tx = saved_state.fake_tx(user_id, Moment.epoch(), role)
  make_edit(edit after)
  saved_state.run_rules(before, after, edit tx)
  tx.broken_rule is none
}

fn hunt_id() -> Text { accepted_as(hunt).examined.fingerprint }

test "only the captain changes the library" {
  user = each("captain", "ann", "")
  expect is_allowed(user, state => add_method(edit state, "Hunt | 6 | x16")) == (user == "captain")
  expect is_allowed(user, state => add_method(edit state, "Own | 4 | x14")) == (user == "captain")
  expect is_allowed(user, state => state.library.remove(hunt_id())) == (user == "captain")
}

test "only the captain rejects an entry" {
  user = each("captain", "ann")
  rejected = Entry { ..entry(hunt), rejection: "No." }
  expect is_allowed(user, state => state.entries.put(("n0", 1), rejected)) == (user == "captain")
}

test "the library has only sound methods, each under its fingerprint" {
  expect not is_allowed("captain", state => add_method(edit state, "Slip | 6 | x16.16"))
  expect not is_allowed("captain", state => add_method(edit state, lines.endless))
  expect not is_allowed("captain", state => state.library.put("other", accepted_as(hunt)))
}

test "a notebook belongs to the member who uploaded it" {
  expect is_allowed("bo", state => put_notebook(edit state, "bo", "n1"))
  expect not is_allowed("bo", state => put_notebook(edit state, "ann", "n1"))
}

test "only its owner or the captain can change a notebook" {
  expect is_allowed(each("ann", "captain"), state => state.remove_notebook("n0"))
  expect not is_allowed("bo", state => state.remove_notebook("n0"))
  expect not is_allowed("bo", state => put_notebook(edit state, "bo", "n0"))
}

test "entries come and go with their notebook" {
  expect not is_allowed("ann", state => {
    state.notebooks.remove("n0")
    state.texts.remove("n0")
  })

  expect not is_allowed("ann", state => state.entries.remove(("n0", 1)))
  for key in [("n0", 1), ("n0", 2), ("n1", 1)] {
    expect not is_allowed("ann", state => state.entries.put(key, entry("smudge")))
  }
}

test "an entry's origin can't be edited" {
  expect not is_allowed("captain", state => state.entries.put(("n0", 1), entry_from(1, 2)))
}

// Takes Ann's notebook to revision 2, with these entries on its first lines.
fn revise(edit state: State, entries: [Entry]) {
  _ = state.notebooks.update("n0", it => { it.revision = 2 })
  state.texts.put("n0", "corrected")
  _ = state.entries.remove_range(:under("n0"))
  for i, entry in entries { state.entries.put(("n0", i + 1), entry) }
}

test "a notebook only changes by going to its next revision, by its owner or the captain" {
  user = each("ann", "captain", "bo")
  expect is_allowed(user, state => revise(edit state, [entry(hunt)])) == (user != "bo")
  expect not is_allowed(user, state => {
    _ = state.notebooks.update("n0", it => { it.revision = each(0, 3) })
  })

  expect not is_allowed(user, state => {
    revise(edit state, [entry(hunt)])
    _ = state.notebooks.update("n0", it => { it.title = "Major" })
  })

  expect not is_allowed(user, state => {
    put_notebook(edit state, user, "n1")
    _ = state.notebooks.update("n1", it => { it.revision = 2 })
  })
}

test "a correction keeps an origin only for an entry that's alike" {
  user = each("ann", "captain")
  moved = [entry_from(2, 1, "smudge"), entry_from(1, 1, "Hunt | Minimus | -1")]
  expect is_allowed(user, state => revise(edit state, moved))
  for wrong in [entry_from(1, 1, "Hunt | 4 | 14x"), entry_from(1, 2), entry_from(2, 2)] {
    expect not is_allowed(user, state => revise(edit state, [wrong]))
  }
}

test "a correction makes no rejection, and takes none from an entry that's kept" {
  user = each("ann", "captain")
  var before = first_state()
  before.entries.put(("n0", 2), Entry { ..entry("smudge"), rejection: "No." })
  reasons: List<Reason?> = [none, "No.", "Yes."]
  for rejection in reasons {
    kept = Entry { ..entry_from(1, 2, "smudge"), rejection }
    expect is_allowed_from(before, user, state => revise(edit state, [kept]))
      == (rejection == "No.")
    added = Entry { ..entry_from(2, 1, "blot"), rejection }
    expect is_allowed_from(before, user, state => revise(edit state, [added]))
      == (rejection is none)
  }
}

test "even the captain's correction leaves the library alone" {
  expect not is_allowed("captain", state => {
    revise(edit state, [entry(hunt)])
    state.library.remove(hunt_id())
  })
}

test "an entry doesn't become accepted by being added in a correction" {
  expect is_allowed("ann", state => revise(edit state, [entry_from(2, 1)]))
  var before = first_state()
  before.library.put(hunt_id(), Accepted { ..accepted_as(hunt), origin_revision: 2 })
  expect not is_allowed_from(before, "ann", state => revise(edit state, [entry_from(2, 1)]))
}

test "a correction compares an accepted entry as it was saved, and any other as it reads today" {
  is_accepted = each(true, false)
  var before = first_state()
  marked = Line { ..entry(hunt).line, written: "\u{feff}{hunt}", name: "\u{feff}Hunt" }
  before.entries.put(("n0", 1), Entry { line: marked })
  if not is_accepted { before.library.remove(hunt_id()) }

  as_saved = Entry { ..entry_from(1, 1), line: marked }
  expect is_allowed_from(before, "ann", state => revise(edit state, [as_saved])) == is_accepted
  expect is_allowed_from(before, "ann", state => revise(edit state, [entry_from(1, 1)]))
    == not is_accepted
}

test "an entry doesn't become accepted by taking today's reading" {
  var before = first_state()
  misread = Line { ..entry("Hunt | 4 | ?").line, written: hunt }
  before.entries.put(("n0", 1), Entry { line: misread })
  expect not is_allowed_from(before, "ann", state => revise(edit state, [entry_from(1, 1)]))
  before.library.remove(hunt_id())
  expect is_allowed_from(before, "ann", state => revise(edit state, [entry_from(1, 1)]))
}

test "a text comes and goes with its notebook" {
  expect not is_allowed("ann", state => state.texts.put(each("n0", "n1"), "smudge"))
  expect not is_allowed("ann", state => state.texts.remove("n0"))
  expect not is_allowed("ann", state => {
    state.remove_notebook("n0")
    state.texts.put("n0", hunt)
  })
}

test "a member has at most 100 notebooks" {
  expect is_allowed("ann", state => for i in 1..100 { put_notebook(edit state, "ann", "n{i}") })
  expect not is_allowed("ann", state => for i in 1..101 { put_notebook(edit state, "ann", "n{i}") })
}

test "a member has at most 10,000 entries" {
  smudge = entry("smudge")
  for total in [10_000, 10_001] {
    is_saved = is_allowed("ann", state => {
      put_notebook(edit state, "ann", "n1")
      for line in 2..total { state.entries.put(("n1", line), smudge) }
    })

    expect is_saved == (total == 10_000)
  }
}
