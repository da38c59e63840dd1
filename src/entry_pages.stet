// Sends entries in pages. A correction moves them to other lines, so the store's cursor, which only
// has a key, could skip some. This one also has the revision that the page ended in.
import ./state { Entry, EntryKey, State }
import ./views { EntryView, Page, Paging }

// Lists one notebook's entries, or with none every notebook's. `to_item` may leave an entry out.
pub fn page(
  state: State,
  notebook: Str?,
  paging: Paging,
  to_item: fn(EntryKey, Entry) -> EntryView?,
) -> Page<EntryView> {
  list = notebook else "all"
  rows = if notebook is some(id) { state.entries.all().under(id) } else { state.entries.all() }
  found = rows.after(resume_after(state, list, paging.from)).page("", paging.limit, to_item)
  if found.next is not none and found.items.last() is some(last) {
    next = "{list}.{last.notebook}.{last.revision}.{last.line}"
    return Page { items: found.items, next }
  }

  Page { items: found.items, next: none }
}

// Returns none, for the first page, unless the cursor is from this list.
fn resume_after(state: State, list: Str, cursor: Str) -> EntryKey? {
  [from_list, id, revision, line] = cursor.split('.').list() else return none
  if from_list != list { return none }

  // Lines count from 1, so 0 begins the notebook again.
  is_current = state.notebooks.get(id)?.revision == try revision.to_int()
  (id, if is_current { try line.to_int() } else { 0 })
}
