// The routes for members' notebooks.
import error
import json { Json }
import server/http { Created, Reply, Request, Response, SignedIn }
import server/verbs { Verbs }
import ./state { database, Notebook, Title }

const max_notebook_bytes = 128 << 10

pub fn add_routes(edit router: http.Router<Text>) {
  router.with(http.Options { max_body: max_notebook_bytes }, group => {
    group.write("POST /notebooks", upload)
  })
}

data Upload is http.Query { title: Title }
data NotebookView is Json { id: Text, title: Text }

fn upload(caller: SignedIn<Text>, request: Request, query: Upload, body: http.Body) -> Response {
  text = body.bytes.utf8() else fail error.bad_request("A notebook has to be UTF-8 text.")
  database.write(request, caller, (state, tx) => {
    id = tx.new_id()
    notebook = Notebook { title: query.title, owner: tx.user_id, uploaded_at: tx.now, text }
    state.notebooks.insert(id, notebook)
    Created(NotebookView { id, title: query.title }).respond()
  })
}
