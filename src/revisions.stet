// A request that decides about a notebook, or corrects it, says which revision its sender read.
import error
import server/http
import ./state { Notebook }

pub data Seen is http.Query { revision: Int = 1 }

// Call this inside the change, since a correction could come between an earlier check and that.
pub fn check_is_current(seen: Seen, notebook: Notebook) {
  claim succeeds == (seen.revision == notebook.revision)

  if seen.revision != notebook.revision {
    fail error.conflict("The notebook is at revision {notebook.revision}.", code: "stale")
  }
}
