// store_rules.tests shares these helpers.

fn put_notebook(edit state: State, owner: Str, id: Str) {
  uploaded_at = Moment.epoch()
  state.notebooks.put(id, Notebook { title: "Minor", owner, owner_name: owner, uploaded_at })
  state.texts.put(id, hunt)
  state.entries.put((id, 1), entry(hunt))
}

fn entry(written: Str) -> Entry { Entry { line: lines.read_line(written) } }

const hunt = "Hunt | 4 | x14"

fn accepted_as(written: Str) -> Accepted {
  line = lines.read_line(written)
  examined = line.examined() else panic("unreadable")
  Accepted(("n0", 1), Entry { line }, examined, Moment.epoch())
}

fn add_method(edit state: State, written: Str) {
  accepted = accepted_as(written)
  state.library.put(accepted.examined.fingerprint, accepted)
}

fn entry_from(revision: Int, line: Int, written: Str = hunt) -> Entry {
  Entry { ..entry(written), saved_origin: Origin { revision, line } }
}

test "an entry is accepted by its origin, and not by the line that it's on now" {
  var state = State {}
  add_method(edit state, hunt)
  expect state.status(("n0", 1), entry(hunt)) is :accepted
  expect state.status(("n0", 5), entry_from(1, 1)) is :accepted
  expect state.status(("n0", 1), each(entry_from(1, 5), entry_from(2, 1))) is :pending
  expect state.status(("n1", 1), entry(hunt)) is :pending
}

test "a removed member's notebooks are deleted, and nobody else's are" {
  var state = State {}, tx = saved_state.fake_tx("ann", Moment.epoch())
  for owner in ["ann", "bo"] { put_notebook(edit state, owner, owner) }
  state.remove_member(edit tx, "ann")
  expect state.notebooks.all().keys() == ["bo"] and state.entries.all().keys() == [("bo", 1)]
  expect state.texts.all().keys() == ["bo"]
}
