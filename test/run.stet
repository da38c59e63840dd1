// Sends the built server the largest notebooks that it takes, over real sockets and onto real
// files. It runs in an empty folder, with the program's path in PROGRAM and its address in URL.
import exec
import json
import settings
import unix
import web

const password = "a long password"

// Starts the server, and waits until it says that it's ready.
fn start() -> exec.Child {
  program = settings.program("PROGRAM") else panic("PROGRAM isn't set")
  options = exec.Start {
    output: :pipe,
    error: :inherit,
    overrides: exec.any_environment(),
    settings: [
      exec.EnvVar { name: "JOIN_CODE", value: "look-to" },
      exec.EnvVar { name: "CAPTAIN_NAME", value: "tess" },
      exec.EnvVar { name: "CAPTAIN_PASSWORD", value: password },
    ],
  }

  :started(server) = exec.start(program, options) else panic("the server didn't start")
  if Exec.stream(server, :output)?.next() is none { panic("the server didn't start") }
  server
}

data Login is json.Json { name: Text, password: Text }
data Session is json.Json { token: Text }
data Counts { entries: Int, faulty: Int, duplicates: Int }
data Notebook is json.Json { id: Text, counts: Counts }
data Accepted is json.Json { id: Text }
data Rows is json.Json { rows: List<Text>, is_complete: Bool }

fn upload(api: web.Client, text: Str, expected: Counts) -> Text {
  request = web.Request { method: "POST", body: :bytes("text/plain", text.bytes) }
  notebook = json.decode<Notebook>(api.request("/notebooks?title=Largest", request).body)
  if notebook.counts != expected { panic("expected {expected}, and got {notebook.counts}") }
  notebook.id
}

fn main() {
  url = settings.url("URL") else panic("URL isn't set")
  var api = web.Client { site: web.site(url) }, server = start()
  token = api.post_json<Session>("/login", json.encode(Login { name: "tess", password })).token
  api.auth = web.bearer_from_secret(copy token, url)

  // The most entries.
  cambridge = "Cambridge | Maximus | x3Tx14x125Tx36x147Tx58x169Tx70x18x9Tx10xET,12\n"
  _ = upload(api, cambridge.repeat(1_000), Counts { entries: 1_000, faulty: 0, duplicates: 1_000 })

  // The longest lines, whose rotations are all alike and so are the slowest to compare.
  crosses = "Crosses | 32 | &{"x".repeat(1_984)}\n"
  _ = upload(api, crosses.repeat(65), Counts { entries: 65, faulty: 65, duplicates: 65 })

  // The most changes, and the most rows in one reply.
  endless = "Endless | 30 | 3THV.1478AJ{"x".repeat(20)}\n"
  id = upload(api, endless.repeat(20), Counts { entries: 20, faulty: 20, duplicates: 20 })
  shown = api.get_json<Rows>("/notebooks/{id}/entries/1/rows")
  if shown.rows.size != 100_001 or shown.is_complete { panic("the rows aren't cut at the limit") }

  // A long method that's sound is accepted, and is really on the disk.
  long = upload(api, "Long | 30 | 3THV.1478AJ", Counts { entries: 1, faulty: 0, duplicates: 0 })
  method = api.post_json<Accepted>("/notebooks/{long}/entries/1/accept", `{}`).id
  _ = exec.stop(server, :kill, 0s)
  server = start()
  if api.get_json<Rows>("/library/{method}/rows").rows.size != 9_241 { panic("rows are missing") }

  // On Windows, :term is a kill.
  stopped = exec.stop(server, :term, 10s)
  if stopped is not :exited(0) and Process.system() is not :windows {
    panic("the server didn't stop cleanly")
  }
}
