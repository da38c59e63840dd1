// Every list is sent in pages. Most use the store's cursors, but lists of entries need their own.
import json { Json }
import server/http
import ./state { Entry, EntryKey, State }
import ./views { EntryView }

pub type PageSize = Int where 1 <= it <= 200
pub data Paging is http.Query { from: Text = "", limit: PageSize = 50 }

// `next` is the following page's `from`.
pub data Page<T> { items: List<T>, next: Text? }
pub Page<T: Json> is Json { writes_null = true }

// A cursor begins with the name of its list, so that another list's gets the first page. A list of
// one notebook's entries is named by the notebook's id, and no id is this short.
const list_of_every_notebook = "all"

// The store's `page` takes this cursor to mean the first of the rows that it's given.
const from_first_row = ""

// Lists one notebook's entries, or with none every notebook's. `to_item` may leave an entry out.
//
// A correction moves entries to other lines, so the store's cursor, which only has a key, could
// skip some. This one also has the revision that the page ended in, and the store never sees it.
pub fn of_entries(
  state: State,
  notebook: Str?,
  paging: Paging,
  to_item: fn(EntryKey, Entry) -> EntryView?,
) -> Page<EntryView> {
  list = notebook else list_of_every_notebook
  rows = if notebook is some(id) { state.entries.all().under(id) } else { state.entries.all() }
  rest = rows.after(resume_after(state, list, paging.from))
  found = rest.page(from_first_row, paging.limit, to_item)
  if found.next is not none and found.items.last() is some(last) {
    next = "{list}.{last.notebook}.{last.revision}.{last.line}"
    return Page { items: found.items, next }
  }

  Page { items: found.items, next: none }
}

// Returns none, for the first page, unless the cursor is from this list.
fn resume_after(state: State, list: Str, cursor: Str) -> EntryKey? {
  [from_list, id, revision, line] = cursor.split('.').list() else return none
  if from_list != list { return none }

  // Lines count from 1, so 0 begins the notebook again.
  is_current = state.notebooks.get(id)?.revision == try revision.to_int()
  (id, if is_current { try line.to_int() } else { 0 })
}
