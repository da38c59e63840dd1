// A request that decides about a notebook, or corrects it, says which revision its sender read.
import error
import server/http
import ./state { State }

pub data Seen is http.Query { revision: Int = 1 }

// Fails with 404 if there's no such notebook, and with 409 if it's at another revision. Call this
// inside the change, since a correction could come between an earlier check and that.
pub fn check_is_current(state: State, id: Str, seen: Seen) {
  claim succeeds == (state.notebooks.row(id)?.revision == seen.revision)

  notebook = error.found(state.notebooks.get(id))
  if seen.revision != notebook.revision {
    fail error.conflict("The notebook is at revision {notebook.revision}.", code: "stale")
  }
}
