// Sends the built server the largest notebooks that it takes, over real sockets and onto real
// files. It runs in an empty folder, with the program's path in PROGRAM and its address in URL.
import exec
import json
import settings
import unix
import web

const password = "a long password"

// Starts the server, and waits until it says that it's ready.
fn start() -> exec.Child {
  program = settings.program("PROGRAM") else panic("PROGRAM isn't set")
  options = exec.Start {
    output: :pipe,
    error: :inherit,
    overrides: exec.any_environment(),
    settings: [
      exec.EnvVar { name: "JOIN_CODE", value: "look-to" },
      exec.EnvVar { name: "CAPTAIN_NAME", value: "tess" },
      exec.EnvVar { name: "CAPTAIN_PASSWORD", value: password },
    ],
  }

  :started(server) = exec.start(program, options) else panic("the server didn't start")
  if Exec.stream(server, :output)?.next() is none { panic("the server didn't start") }
  server
}

data Login is json.Json { name: Text, password: Text }
data Session is json.Json { token: Text }
data Counts { entries: Int, faulty: Int, duplicates: Int }
data Notebook is json.Json { id: Text, counts: Counts }
data Tally { kept: Int, added: Int, removed: Int }
data Corrected is json.Json { correction: Tally }
data NotebookText is json.Json { text: Text }
data Accepted is json.Json { id: Text }
data Rows is json.Json { rows: List<Text>, is_complete: Bool }

fn upload(api: web.Client, text: Str, expected: Counts) -> Text {
  request = web.Request { method: "POST", body: :bytes("text/plain", text.bytes) }
  notebook = json.decode<Notebook>(api.request("/notebooks?title=Largest", request).body)
  if notebook.counts != expected { panic("expected {expected}, and got {notebook.counts}") }
  notebook.id
}

fn correct(api: web.Client, id: Str, revision: Int, text: Str, expected: Tally) {
  request = web.Request { method: "PUT", body: :bytes("text/plain", text.bytes) }
  reply = api.request("/notebooks/{id}?revision={revision}", request)
  tally = json.decode<Corrected>(reply.body).correction
  if tally != expected { panic("expected {expected}, and got {tally}") }
  if api.get_json<NotebookText>("/notebooks/{id}/text").text != text { panic("the text differs") }
}

// Returns 1,000 entries with one name, whose steps only differ at the end. Those are the slowest to
// pair off.
fn near_twins(last_step: Str) -> List<Text> {
  List.filled_by(1_000, i => {
    ending = i.to_radix(2, 10).replace("0", "x").replace("1", "2.")
    "A|4|{"x".repeat(104)}{ending}{last_step}"
  })
}

fn main() {
  url = settings.url("URL") else panic("URL isn't set")
  var api = web.Client { site: web.site(url) }, server = start()
  token = api.post_json<Session>("/login", json.encode(Login { name: "tess", password })).token
  api.auth = web.bearer_from_secret(copy token, url)

  // The most entries.
  cambridge = "Cambridge | Maximus | x3Tx14x125Tx36x147Tx58x169Tx70x18x9Tx10xET,12\n"
  _ = upload(api, cambridge.repeat(1_000), Counts { entries: 1_000, faulty: 0, duplicates: 1_000 })

  // The longest lines, whose rotations are all alike and so are the slowest to compare.
  crosses = "Crosses | 32 | &{"x".repeat(1_984)}\n"
  _ = upload(api, crosses.repeat(65), Counts { entries: 65, faulty: 65, duplicates: 65 })

  // The most changes, and the most rows in one reply.
  endless = "Endless | 30 | 3THV.1478AJ{"x".repeat(20)}\n"
  id = upload(api, endless.repeat(20), Counts { entries: 20, faulty: 20, duplicates: 20 })
  shown = api.get_json<Rows>("/notebooks/{id}/entries/1/rows")
  if shown.rows.size != 100_001 or shown.is_complete { panic("the rows aren't cut at the limit") }

  // Corrections with the most changes, the longest lines, and the most entries to compare.
  correct(api, id, 1, "\n" + endless.repeat(20), Tally { kept: 20, added: 0, removed: 0 })
  correct(api, id, 2, crosses.repeat(65), Tally { kept: 0, added: 65, removed: 20 })
  correct(api, id, 3, near_twins("1").join("\n"), Tally { kept: 0, added: 1_000, removed: 65 })
  others = near_twins("x")
  correct(api, id, 4, others.join("\n"), Tally { kept: 0, added: 1_000, removed: 1_000 })
  correct(api, id, 5, others.reversed().join("\n"), Tally { kept: 1_000, added: 0, removed: 0 })

  // A long method that's sound is accepted, and is really on the disk.
  long = upload(api, "Long | 30 | 3THV.1478AJ", Counts { entries: 1, faulty: 0, duplicates: 0 })
  method = api.post_json<Accepted>("/notebooks/{long}/entries/1/accept", `{}`).id
  _ = exec.stop(server, :kill, 0s)
  server = start()
  if api.get_json<Rows>("/library/{method}/rows").rows.size != 9_241 { panic("rows are missing") }

  // On Windows, :term is a kill.
  stopped = exec.stop(server, :term, 10s)
  if stopped is not :exited(0) and Process.system() is not :windows {
    panic("the server didn't stop cleanly")
  }
}
