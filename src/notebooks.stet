// The routes for members' notebooks and their entries. Every member can read all of them.
import error
import server/http { Created, Reply, Request, Response, SignedIn }
import server/verbs { Verbs }
import ./corrections
import ./lines
import ./pages { Page, Paging }
import ./revisions { Seen }
import ./state { captain_role, database, Entry, EntryKey, Notebook, State, Title }
import ./views { EntryView, NotebookView, RowsView, TextView }
import ./course

const max_notebook_bytes = 128 << 10

pub fn add_routes(edit router: http.Router<Text>) {
  router.with(http.Options { max_body: max_notebook_bytes }, group => {
    group.write("POST /notebooks", upload)
    group.write("PUT /notebooks/:id", correct)
  })

  router.write("DELETE /notebooks/:id", delete)
  router.read("GET /notebooks", list)
  router.read("GET /notebooks/:id", show)
  router.read("GET /notebooks/:id/text", show_text)
  router.read("GET /notebooks/:id/entries", list_entries)
  router.read("GET /notebooks/:id/entries/:line", show_entry)
  router.read("GET /notebooks/:id/entries/:line/rows", show_rows)
}

data Upload is http.Query { title: Title }

// Expanding can take a second, so it's done before the change, which other writers wait for.
fn read_body(request: Request, body: http.Body) -> (Text, lines.Contents) {
  text = body.bytes.utf8() else fail error.bad_request("A notebook has to be UTF-8 text.")
  (text, request.compute(() => lines.read_notebook(text)))
}

fn upload(caller: SignedIn<Text>, request: Request, query: Upload, body: http.Body) -> Response {
  (text, found) = read_body(request, body)
  database.write(request, caller, (state, tx) => {
    id = tx.new_id()
    owner_name = error.found(tx.members.get(tx.user_id)).name
    notebook = Notebook { title: query.title, owner: tx.user_id, owner_name, uploaded_at: tx.now }
    state.notebooks.insert(id, notebook)
    state.texts.put(id, text)
    state.add_entries(id, found)
    Created(views.of_notebook(state, id, notebook)).respond()
  })
}

fn correct(
  caller: SignedIn<Text>,
  request: Request,
  id: Str,
  seen: Seen,
  body: http.Body,
) -> Response {
  claim before corrections.apply(state, corrected, _, _) {
    corrected == id and state.notebooks.row(id)?.revision == seen.revision
  }

  // A 404, 403 or `stale` comes before a refusal of the text. They aren't checked ahead of every
  // write, or a saved correction that's repeated with its idempotency key would be called stale.
  (text, found) = read_body(request, body) catch refusal {
    check_may_correct(database.state(), id, seen, caller.id, caller.role)
    fail refusal
  }

  database.write(request, caller, (state, tx) => {
    check_may_correct(state, id, seen, tx.user_id, tx.role)
    correction = corrections.apply(edit state, id, text, found)
    http.json_of(200, views.of_corrected(state, id, correction))
  })
}

fn check_may_correct(state: State, id: Str, seen: Seen, user_id: Str, role: Int) {
  check_is_owner_or_captain(state, id, user_id, role, to: "correct")
  revisions.check_is_current(state, id, seen)
}

// Fails with 404 if there's no such notebook, and with 403 for anyone else.
fn check_is_owner_or_captain(state: State, id: Str, user_id: Str, role: Int, to: Literal) {
  notebook = error.found(state.notebooks.get(id))
  if notebook.owner != user_id and role < captain_role {
    fail error.forbidden("Only its owner or the captain can {to} a notebook.")
  }
}

fn delete(caller: SignedIn<Text>, request: Request, id: Str) -> Response {
  database.write(request, caller, (state, tx) => {
    check_is_owner_or_captain(state, id, tx.user_id, tx.role, to: "delete")
    state.remove_notebook(id)
    http.empty(204)
  })
}

fn list(_: SignedIn<Text>, request: Request, paging: Paging) -> Page<NotebookView> {
  database.read(request, state => {
    page = state.notebooks.all()
      .reversed()
      .page(paging.from, paging.limit, (id, notebook) => { views.of_notebook(state, id, notebook) })

    Page { items: page.items, next: page.next }
  })
}

fn show(_: SignedIn<Text>, request: Request, id: Str) -> NotebookView {
  database.read(
    request,
    state => views.of_notebook(state, id, error.found(state.notebooks.get(id))),
  )
}

fn show_text(_: SignedIn<Text>, request: Request, id: Str) -> TextView {
  database.read(request, state => {
    TextView { revision: error.found(state.notebooks.get(id)).revision, text: state.text_of(id) }
  })
}

fn list_entries(_: SignedIn<Text>, request: Request, id: Str, paging: Paging) -> Page<EntryView> {
  database.read(request, state => {
    _ = error.found(state.notebooks.get(id))
    pages.of_entries(state, id, paging, (key, entry) => views.of_entry(state, key, entry))
  })
}

fn show_entry(_: SignedIn<Text>, request: Request, id: Str, line: Int) -> EntryView {
  claim before views.of_entry(state, key, entry) { key == (id, line) and state.holds(key, entry) }

  database.read(request, state => {
    views.of_entry(state, (id, line), error.found(state.entries.get((id, line))))
  })
}

fn show_rows(_: SignedIn<Text>, request: Request, id: Str, line: Int) -> RowsView {
  claim if succeeds {
    any rows_of(_, key) returned view { key == (id, line) and view == result }
  }

  database.read(request, state => rows_of(state, (id, line)))
}

fn rows_of(state: State, key: EntryKey) -> RowsView {
  claim if state.entries.row(key) is some(entry) and entry.line.reading is :method(examined) {
    succeeds and views.shows_course(result, course.expand(examined.method))
  } else {
    fails
  }

  entry = error.found(state.entries.get(key))
  examined = entry.line.examined()
    else fail error.conflict("The entry can't be read, so it has no rows.", code: "unreadable")

  views.of_rows(examined.method)
}
