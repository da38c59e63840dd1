// What the routes send. These types are apart from the stored ones, so that a field isn't sent just
// because it's saved.
import format
import json { Json }
import ./corrections { Tally }
import ./course
import ./duplicates
import ./lines { Line }
import ./methods { Method }
import ./notation
import ./state { Accepted, Entry, EntryKey, Notebook, State, Status }
import ./verdicts { Examined }

pub data Counts { entries: Int, faulty: Int, duplicates: Int }

pub data NotebookView is Json {
  id: Text,
  title: Text,
  uploaded_by: Text,
  uploaded_at: Moment,
  revision: Int,
  counts: Counts,
}

pub fn of_notebook(state: State, id: Str, notebook: Notebook) -> NotebookView {
  claim result.counts.entries == state.entries.count_in(:under(id))

  var counts = Counts { entries: 0, faulty: 0, duplicates: 0 }
  for row in state.entries.all().under(id) {
    counts.entries += 1
    if not row.value().line.is_sound() { counts.faulty += 1 }
    if duplicates.is_duplicate(state, row.key()) { counts.duplicates += 1 }
  }

  Notebook { title, owner_name, uploaded_at, revision, .. } = notebook
  NotebookView { id, title, uploaded_by: owner_name, uploaded_at, revision, counts }
}

pub data CorrectedView is Json { notebook: format.Flat<NotebookView>, correction: Tally }

pub fn of_corrected(state: State, id: Str, correction: Tally) -> CorrectedView {
  notebook = state.notebooks.get(id) else panic("a corrected notebook is still there")
  CorrectedView { notebook: format.Flat(of_notebook(state, id, notebook)), correction }
}

pub data TextView is Json { revision: Int, text: Text }

pub data MethodView { bells: Int, notation: Text, steps: Int, changes: Int? }
pub MethodView is Json { writes_null = true }

fn of_method(examined: Examined) -> MethodView {
  MethodView {
    bells: examined.method.bells,
    notation: notation.write(examined.method),
    steps: examined.method.steps.size,
    changes: if examined.verdict is :too_long { none } else { examined.changes },
  }
}

pub data FaultView { code: Text, message: Text }

fn fault_of(line: Line) -> FaultView? {
  match line.reading {
    :unreadable(why) => FaultView {
      code: if why is :bad_notation(_) { "bad_notation" } else { "bad_line" },
      message: why.message(),
    }
    :method(examined) => match examined.verdict {
      :sound => none
      :repeats(repeat) => FaultView {
        code: "repeats_row",
        message: "Row {repeat.again} repeats row {repeat.first}.",
      }
      :too_long => FaultView {
        code: "too_long",
        message: "The method doesn't come round within {examined.changes.with_commas()} changes.",
      }
    }
  }
}

// Another entry that has the same cycle of steps.
pub data TwinView { notebook: Text, line: Int, name: Text }

pub data LibraryTwinView { id: Text, name: Text }

pub data EntryView {
  notebook: Text,
  revision: Int,
  line: Int,
  written: Text,
  name: Text,
  status: Status,
  rejection: Text?,
  method: MethodView?,
  fault: FaultView?,
  is_duplicate: Bool,
  same_as_library: LibraryTwinView?,
  same_as_entries: List<TwinView>,
}

pub EntryView is Json { writes_null = true }

// The view's revision, status, fault and flags are true of the entry that it names. A duplicate's
// flag always comes with something that it's a duplicate of.
pub spec fn EntryView.is_true_in(self, state: State) -> Bool {
  key: EntryKey = (@notebook, @line)
  state.notebooks.row(@notebook)?.revision == @revision
    and (@status is :accepted) == state.is_accepted(key)
    and (@status is :pending) == state.is_pending(key)
    and (@fault is none) == (state.examined_at(key)?.verdict == :sound)
    and @is_duplicate == duplicates.has_twin(state, key)
    and @is_duplicate == (@same_as_library is not none or @same_as_entries.size > 0)
    and @same_as_library?.id == duplicates.library_twin(state, key)?.examined.fingerprint
    and every twin in @same_as_entries {
      duplicates.are_twins(state, key, (twin.notebook, twin.line))
    }
}

pub fn of_entry(state: State, key: EntryKey, entry: Entry) -> EntryView {
  claim (result.notebook, result.line) == key
  claim if state.holds(key, entry) { result.is_true_in(state) }

  notebook = state.notebooks.get(key.0) else panic("entries come and go with their notebook")
  EntryView {
    notebook: key.0,
    revision: notebook.revision,
    line: key.1,
    written: entry.line.written,
    name: entry.line.name,
    status: state.status(key, entry),
    rejection: entry.rejection,
    method: entry.line.examined().map(examined => of_method(examined)),
    fault: fault_of(entry.line),
    is_duplicate: duplicates.is_duplicate(state, key),
    same_as_library: duplicates.twin_in_library(state, key, entry).map(twin => {
      LibraryTwinView { id: twin.examined.fingerprint, name: twin.name }
    }),
    same_as_entries: duplicates.earliest_twins(state, key, entry).map(((other, twin)) => {
      TwinView { notebook: other.0, line: other.1, name: twin.line.name }
    }),
  }
}

pub data AcceptedView is Json { id: Text, name: Text, method: MethodView, accepted_at: Moment }

pub fn of_accepted(accepted: Accepted) -> AcceptedView {
  Accepted { name, examined, accepted_at, .. } = accepted
  AcceptedView { id: examined.fingerprint, name, method: of_method(examined), accepted_at }
}

pub data RowsView is Json { rows: List<Text>, is_complete: Bool }

pub spec fn shows_course(view: RowsView, rung: course.Course) -> Bool {
  view.is_complete == rung.is_complete
    and view.rows.size == rung.rows.size
    and every i in 0..rung.rows.size { methods.spells(view.rows[i], rung.rows[i]) }
}

// Rows aren't saved, since they're far larger than a method and quick to work out again.
pub fn of_rows(method: Method) -> RowsView {
  claim shows_course(result, course.expand(method))

  rung = course.expand(method)
  RowsView { rows: rung.rows.map(row => methods.row_text(row)), is_complete: rung.is_complete }
}
