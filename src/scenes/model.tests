// Compares the server with a plain model of the tower, which calls none of the server's code.
import server/scenarios { TestClient, power_loss, start }
import /src/main { with_server }
import ./replies {
  expect_corrected, expect_nothing_readable, expect_outcome, expect_stale, names_in, paths_in,
}
import ./requests {
  accept, accept_all, correct, log_in, log_in_captain, reject, sign_up, start_with_captain, upload,
}

with scenarios

// Entries with the same `cycle` are duplicates, and one that can't be read has none. Those with the
// same `kind` are alike.
table Sample | written: Str            | cycle: Int? | is_sound: Bool | kind: Int {
  hunt       | "hunt | 4 | x14"        | 1           | true           | 1
  respelled  | "hunt | Minimus | -1"   | 1           | true           | 1
  rotated    | "hunt | 4 | 14x"        | 1           | true           | 2
  turned     | "turned | Minimus | 1-" | 1           | true           | 3
  twice      | "twice | 4 | x14x14"    | 1           | true           | 4
  wider      | "wider | 6 | x16"       | 2           | true           | 5
  slip       | "slip | 6 | x16.16"     | 3           | false          | 6
  slop       | "slop | 6 | 16x16"      | 3           | false          | 7
  smudge     | "smudge | 6 | ?"        | none        | false          | 8
  blot       | "blot"                  | none        | false          | 9
}

fn Sample.method_name(self) -> Text { @written.cut(' ').0 }

type Samples = List<Sample> where 1 <= it.size <= 3

// A line of a correction. Most copy an entry that the notebook has, so that many are kept.
type NewLine = copied(u8) | doubled(u8) | fresh(Sample)
data NewLines { first: NewLine, second: NewLine?, third: NewLine? }

fn NewLines.list(self) -> List<NewLine> {
  [some(@first), @second, @third].filter_map(new_line => new_line)
}

// A number picks one of the ringers, entries or methods that there are by then.
type Action =
  | upload(ringer: u8, Samples)
  | correct(ringer: u8, entry: u8, NewLines)
  | send_stale(entry: u8)
  | accept(u8)
  | accept_all(ringer: u8, entry: u8)
  | reject(u8)
  | withdraw(u8)
  | delete(ringer: u8, entry: u8)
  | start_with_new_name
  | start_with_name_of(ringer: u8)
  | crash

type Actions = List<Action> where it.size <= 16

data ModelEntry {
  serial: Int,  // This tells it from every other entry that there has been.
  notebook: Text,
  revision: Int = 1,
  line: Int,
  owner: Text,
  sample: Sample,
  is_rejected: Bool = false,
}

data ModelMethod { id: Text, source: ModelEntry }
data Ringer { name: Text, client: TestClient }

data Model {
  ringers: List<Ringer>,
  captain: Ringer,
  entries: List<ModelEntry> = [],
  library: List<ModelMethod> = [],
  serials_used: Int = 0,
}

fn Model.new_serial(edit self) -> Int {
  @serials_used += 1
  @serials_used
}

fn Model.ringer(self, pick: u8) -> Ringer { @ringers[pick % @ringers.size] }

fn ModelEntry.path(self) -> Text { "/notebooks/{@notebook}/entries/{@line}" }

fn ModelEntry.is_twin_of(self, other: ModelEntry) -> Bool {
  @serial != other.serial and @sample.cycle is not none and @sample.cycle == other.sample.cycle
}

fn Model.status(self, entry: ModelEntry) -> Text {
  if @library.any(method => method.source.serial == entry.serial) { return "accepted" }
  if entry.is_rejected { "rejected" } else { "pending" }
}

fn Model.is_duplicate(self, entry: ModelEntry) -> Bool {
  @entries.any(other => other.is_twin_of(entry))
    or @library.any(method => method.source.is_twin_of(entry))
}

// Sends a correction of this entry's notebook.
fn Model.correct(edit self, ringer: Ringer, picked: ModelEntry, new_lines: NewLines) {
  ModelEntry { notebook, revision, owner, .. } = picked
  olds = @entries.filter(entry => entry.notebook == notebook)
  var samples = List<Sample>()
  for new_line in new_lines.list() {
    match new_line {
      :copied(pick) => samples.push(olds[pick % olds.size].sample)
      :doubled(pick) => samples.grow_by(2, olds[pick % olds.size].sample)
      :fresh(sample) => samples.push(sample)
    }
  }

  reply = correct(ringer.client, notebook, revision, samples.map(it => it.written).join("\n"))
  if ringer.name != owner and ringer.name != @captain.name {
    expect reply.status() == 403
    return
  }

  var left = copy olds
  for at, entry in reverse olds {
    kind = entry.sample.kind
    are_too_few = samples.count(it => it.kind == kind) < left.count(it => it.sample.kind == kind)
    if are_too_few and @status(entry) != "accepted" { _ = left.remove(at) }
  }

  var news = List<ModelEntry>(), kept = 0
  for i, sample in samples {
    if left.find_where(it => it.sample.kind == sample.kind) is some(at) {
      news.push(ModelEntry { ..left.remove(at), revision: revision + 1, line: i + 1, sample })
      kept += 1
    } else {
      serial = @new_serial()
      news.push(ModelEntry { serial, notebook, revision: revision + 1, line: i + 1, owner, sample })
    }
  }

  removed = olds.filter(entry => news.all(it => it.serial != entry.serial))
  if samples.all(it => it.cycle is none) and removed.any(it => @status(it) != "pending") {
    return expect_nothing_readable(reply)
  }

  expect_corrected(reply, revision + 1, kept, added: news.size - kept, removed: olds.size - kept)
  first = @entries.find_where(entry => entry.notebook == notebook) else panic("it has entries")
  @entries = @entries[..first] + news + @entries[first + olds.size..]
}

// Asks for the whole of this entry's notebook to be accepted.
fn Model.accept_all(edit self, ringer: Ringer, picked: ModelEntry) {
  reply = accept_all(ringer.client, picked.notebook, picked.revision)
  if ringer.name != @captain.name {
    expect reply.status() == 403
    return
  }

  var accepted = List<Int>(), skipped = List<(Int, Str)>()
  for entry in @entries.filter(it => it.notebook == picked.notebook) {
    if @status(entry) == "accepted" {
      skipped.push((entry.line, "already_accepted"))
    } else if entry.is_rejected {
      skipped.push((entry.line, "rejected"))
    } else if not entry.sample.is_sound {
      skipped.push((entry.line, "faulty"))
    } else if @library.any(method => method.source.sample.cycle == entry.sample.cycle) {
      skipped.push((entry.line, "duplicate"))
    } else {
      @library.push(ModelMethod { id: reply.text_at("accepted.{accepted.size}.id"), source: entry })
      accepted.push(entry.line)
    }
  }

  _ = expect_outcome(reply, accepted, skipped)
}

// Takes the action on both the server and the model, and expects the reply that the model gives.
fn Model.act(edit self, action: Action) {
  captain = copy @captain.client
  match action {
    :upload(who, samples) => {
      owner = @ringer(who)
      text = samples.map(sample => sample.written).join("\n")
      notebook = upload(owner.client, text).text_at("id")
      for i, sample in samples {
        serial = @new_serial()
        @entries.push(ModelEntry { serial, notebook, line: i + 1, owner: owner.name, sample })
      }
    }
    :correct(who, pick, new_lines) => if not @entries.is_empty() {
      @correct(@ringer(who), @entries[pick % @entries.size], new_lines)
    }
    :send_stale(pick) => if not @entries.is_empty() {
      ModelEntry { notebook, revision, line, .. } = @entries[pick % @entries.size]
      expect_stale(accept(captain, notebook, line, revision - 1), revision)
      expect_stale(accept_all(captain, notebook, revision - 1), revision)
      expect_stale(reject(captain, notebook, line, revision - 1), revision)
      expect_stale(correct(captain, notebook, revision - 1, "blot"), revision)
    }
    :accept(pick) => if not @entries.is_empty() {
      at = pick % @entries.size
      entry = copy @entries[at]
      is_new = @library.all(method => method.source.sample.cycle != entry.sample.cycle)
      reply = accept(captain, entry.notebook, entry.line, entry.revision)
      expect reply.status() == if entry.sample.is_sound and is_new { 201 } else { 409 }
      if reply.status() == 201 {
        @library.push(ModelMethod { id: reply.text_at("id"), source: entry })
        @entries[at].is_rejected = false
      }
    }
    :accept_all(who, pick) => if not @entries.is_empty() {
      @accept_all(@ringer(who), @entries[pick % @entries.size])
    }
    :reject(pick) => if not @entries.is_empty() {
      at = pick % @entries.size
      is_accepted = @status(@entries[at]) == "accepted"
      reply = reject(captain, @entries[at].notebook, @entries[at].line, @entries[at].revision)
      expect reply.status() == if is_accepted { 409 } else { 200 }
      if not is_accepted { @entries[at].is_rejected = true }
    }
    :withdraw(pick) => if not @library.is_empty() {
      method = @library.remove(pick % @library.size)
      expect captain.delete("/library/{method.id}").status() == 204
    }
    :delete(who, pick) => if not @entries.is_empty() {
      ringer = @ringer(who)
      entry = copy @entries[pick % @entries.size]
      may_delete = ringer.name == entry.owner or ringer.name == @captain.name
      reply = ringer.client.delete("/notebooks/{entry.notebook}")
      expect reply.status() == if may_delete { 204 } else { 403 }
      if may_delete { @entries.retain(other => other.notebook != entry.notebook) }
    }
    :start_with_new_name => {
      name = "captain{@ringers.size}"
      start_with_captain(name)
      @captain = Ringer { name, client: log_in(name) }
      @ringers.push(@captain)
    }
    :start_with_name_of(who) => start_with_captain(@ringer(who).name)
    :crash => {
      power_loss()
      start([])
    }
  }
}

fn Model.expect_shown(self) {
  captain = @captain.client
  expect captain.delete("/me").text_at("error") == "is_captain"
  for ringer in @ringers {
    expect ringer.client.get("/review").status()
      == if ringer.name == @captain.name { 200 } else { 403 }
  }

  for entry in @entries {
    shown = captain.get(entry.path())
    expect shown.int_at("revision") == entry.revision
    expect shown.text_at("written") == entry.sample.written
    expect shown.text_at("status") == @status(entry)
    expect (shown.json_at("rejection") != "null") == entry.is_rejected
    expect (shown.json_at("fault") == "null") == entry.sample.is_sound
    expect shown.json_at("is_duplicate") == "{@is_duplicate(entry)}"

    twins = @entries.filter(other => other.is_twin_of(entry)).map(twin => twin.path())
    expect paths_in(shown, "same_as_entries") == twins.first_items(10)
    if @library.first_where(method => method.source.is_twin_of(entry)) is some(method) {
      expect shown.text_at("same_as_library.id") == method.id
      expect shown.text_at("same_as_library.name") == method.source.sample.method_name()
    } else {
      expect shown.json_at("same_as_library") == "null"
    }
  }

  notebooks = captain.get("/notebooks")
  newest_first = @entries.chunks_by(entry => entry.notebook[..]).reversed()
  expect notebooks.int_at("items.size") == newest_first.size
  for i, entries in newest_first {
    expect notebooks.text_at("items.{i}.id") == entries[0].notebook
    expect notebooks.int_at("items.{i}.revision") == entries[0].revision
    expect notebooks.text_at("items.{i}.uploaded_by") == entries[0].owner
    expect captain.get("/notebooks/{entries[0].notebook}/text").text_at("text")
      == entries.map(it => it.sample.written).join("\n")
    expect notebooks.int_at("items.{i}.counts.entries") == entries.size
    expect notebooks.int_at("items.{i}.counts.faulty")
      == entries.count(it => not it.sample.is_sound)
    expect notebooks.int_at("items.{i}.counts.duplicates") == entries.count(it => @is_duplicate(it))
  }

  pending = @entries.filter(entry => @status(entry) == "pending")
  for (only, wanted) in [
    ("", copy pending),
    ("faulty", pending.filter(it => not it.sample.is_sound)),
    ("duplicate", pending.filter(it => @is_duplicate(it))),
    ("clean", pending.filter(it => it.sample.is_sound and not @is_duplicate(it))),
  ] {
    expect paths_in(captain.get("/review?only={only}&limit=200"), "items")
      == wanted.map(it => it.path())
  }

  expect names_in(captain.get("/library"))
    == @library.map(it => it.source.sample.method_name()).sorted().join("")
}

fn expect_agreement(actions: [Action]) {
  with_server(() => {
    joined = ["ann", "bo"].map(name => Ringer { name, client: sign_up(name) })
    captain = Ringer { name: "tess", client: log_in_captain() }
    var model = Model { ringers: joined + [captain], captain }
    for action in actions {
      model.act(action)
      model.expect_shown()
    }
  })
}

test "the server agrees with a plain list of entries and methods" (
  first: Samples,
  actions: Actions,
) {
  set_time_limit(120s)
  expect_agreement([Action.upload(0, first)] + actions)
}

data Round { rejected: u8, accepted: u8, corrected: u8, new_lines: NewLines, withdraws: Bool }

// The test above seldom corrects a notebook that has decisions, so this one does little else.
test "the server agrees with the model through rounds of decisions and corrections" (
  first: Samples,
  rounds: [Round; 5],
) {
  set_time_limit(120s)
  var actions: List<Action> = [:upload(0, first), :upload(0, [:respelled, :slip, :hunt])]
  for round in rounds {
    actions.extend([:reject(round.rejected), :accept(round.accepted)])
    actions.push(:correct(0, round.corrected, round.new_lines))
    if round.withdraws { actions.push(:withdraw(0)) }
  }

  expect_agreement(actions)
}

// Nor does it often have the captain accept a whole notebook that has decisions.
test "the server agrees with the model when whole notebooks are accepted between decisions" (
  first: Samples,
  rounds: [Round; 3],
) {
  set_time_limit(120s)
  captain: u8 = 2
  var actions: List<Action> = [:upload(0, first), :upload(0, [:turned, :slip, :wider])]
  for round in rounds {
    actions.extend([:reject(round.rejected), :accept_all(captain, round.accepted)])
    actions.push(:correct(0, round.corrected, round.new_lines))
    if round.withdraws { actions.push(:withdraw(0)) }
  }

  expect_agreement(actions)
}

// Nor are all of a correction's lines often unreadable.
test "the server agrees with the model when corrections have nothing readable" (
  first: Sample,
  rounds: [(Round, List<Bool>); 3],
) {
  set_time_limit(120s)
  var actions: List<Action> = [:upload(0, [:smudge, :blot, first])]
  for (round, are_smudges) in rounds {
    actions.extend([:reject(round.rejected), :accept(round.accepted)])
    if round.withdraws { actions.push(:withdraw(0)) }
    fresh = are_smudges.map(it => NewLine.fresh(if it { :smudge } else { :blot }))
    first_line = fresh.first() else :fresh(:blot)
    new_lines = NewLines { first: first_line, second: fresh.get(1), third: fresh.get(2) }
    actions.push(:correct(0, round.corrected, new_lines))
  }

  expect_agreement(actions)
}
