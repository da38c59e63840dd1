// Sends the built server the largest notebooks that it takes, over real sockets and onto real
// files. It runs in an empty folder, with the program's path in PROGRAM and its address in URL.
import exec
import json
import settings
import unix
import web

const password = "a long password"

// Starts the server, and waits until it says that it's ready.
fn start() -> exec.Child {
  program = settings.program("PROGRAM") else panic("PROGRAM isn't set")
  options = exec.Start {
    output: :pipe,
    error: :inherit,
    overrides: exec.any_environment(),
    settings: [
      exec.EnvVar { name: "JOIN_CODE", value: "look-to" },
      exec.EnvVar { name: "CAPTAIN_NAME", value: "tess" },
      exec.EnvVar { name: "CAPTAIN_PASSWORD", value: password },
    ],
  }

  :started(server) = exec.start(program, options) else panic("the server didn't start")
  if Exec.stream(server, :output)?.next() is none { panic("the server didn't start") }
  server
}

data Login is json.Json { name: Text, password: Text }
data Session is json.Json { token: Text }
data Counts { entries: Int, faulty: Int, duplicates: Int }
data Notebook is json.Json { id: Text, counts: Counts }
data Tally { kept: Int, added: Int, removed: Int }
data Corrected is json.Json { correction: Tally }
data NotebookText is json.Json { text: Text }
data Accepted is json.Json { id: Text }
data Skipped { reason: Text }
data Outcome is json.Json { accepted: List<Accepted>, skipped: List<Skipped> }
data Rows is json.Json { rows: List<Text>, is_complete: Bool }

fn upload(api: web.Client, text: Str, expected: Counts) -> Text {
  request = web.Request { method: "POST", body: :bytes("text/plain", text.bytes) }
  notebook = json.decode<Notebook>(api.request("/notebooks?title=Largest", request).body)
  if notebook.counts != expected { panic("expected {expected}, and got {notebook.counts}") }
  notebook.id
}

fn correct(api: web.Client, id: Str, revision: Int, text: Str, expected: Tally) {
  request = web.Request { method: "PUT", body: :bytes("text/plain", text.bytes) }
  reply = api.request("/notebooks/{id}?revision={revision}", request)
  tally = json.decode<Corrected>(reply.body).correction
  if tally != expected { panic("expected {expected}, and got {tally}") }
  if api.get_json<NotebookText>("/notebooks/{id}/text").text != text { panic("the text differs") }
}

// Returns 1,000 entries with one name, whose steps only differ at the end. Those are the slowest to
// pair off.
fn near_twins(last_step: Str) -> List<Text> {
  List.filled_by(1_000, i => {
    ending = i.to_radix(2, 10).replace("0", "x").replace("1", "2.")
    "A|4|{"x".repeat(104)}{ending}{last_step}"
  })
}

fn accept_all(api: web.Client, id: Str, accepted: Int, already_accepted: Int) {
  reply = api.request("/notebooks/{id}/accept", web.Request { method: "POST" })
  outcome = json.decode<Outcome>(reply.body)
  if outcome.accepted.size != accepted { panic("{outcome.accepted.size} were accepted") }
  if outcome.skipped != List.filled(already_accepted, Skipped { reason: "already_accepted" }) {
    panic("these were skipped: {outcome.skipped}")
  }
}

// Returns different sound methods. In each, the bells hunt in groups of these sizes, taken in
// another order, so it has twice as many changes as the sizes' least common multiple.
fn hunts_in_groups(count: Int, sizes: [Int]) -> Text {
  symbols = "1234567890ETABCDFGHJKLMNPQRSUVWYZ"
  entries = List.filled_by(count, number => {
    var left = copy sizes, order = number, start = 0, odd_step = "", even_step = ""
    while not left.is_empty() {
      (at, rest) = (order % left.size, order / left.size)
      order = rest
      size = left.remove(at)
      (first, last) = (symbols[start..start + 1], symbols[start + size - 1..start + size])
      even_step.add(first)
      if size % 2 == 0 { even_step.add(last) } else { odd_step.add(last) }
      start += size
    }

    "Groups {number} | {sizes.sum()} | {odd_step}.{even_step}"
  })

  entries.join("\n")
}

fn main() {
  url = settings.url("URL") else panic("URL isn't set")
  var api = web.Client { site: web.site(url) }, server = start()
  token = api.post_json<Session>("/login", json.encode(Login { name: "tess", password })).token
  api.auth = web.bearer_from_secret(copy token, url)

  // The most entries.
  cambridge = "Cambridge | Maximus | x3Tx14x125Tx36x147Tx58x169Tx70x18x9Tx10xET,12\n"
  _ = upload(api, cambridge.repeat(1_000), Counts { entries: 1_000, faulty: 0, duplicates: 1_000 })

  // The longest lines, whose rotations are all alike and so are the slowest to compare.
  crosses = "Crosses | 32 | &{"x".repeat(1_984)}\n"
  _ = upload(api, crosses.repeat(65), Counts { entries: 65, faulty: 65, duplicates: 65 })

  // The most changes, and the most rows in one reply.
  endless = "Endless | 30 | 3THV.1478AJ{"x".repeat(20)}\n"
  id = upload(api, endless.repeat(20), Counts { entries: 20, faulty: 20, duplicates: 20 })
  shown = api.get_json<Rows>("/notebooks/{id}/entries/1/rows")
  if shown.rows.size != 100_001 or shown.is_complete { panic("the rows aren't cut at the limit") }

  // Corrections with the most changes, the longest lines, and the most entries to compare.
  correct(api, id, 1, "\n" + endless.repeat(20), Tally { kept: 20, added: 0, removed: 0 })
  correct(api, id, 2, crosses.repeat(65), Tally { kept: 0, added: 65, removed: 20 })
  correct(api, id, 3, near_twins("1").join("\n"), Tally { kept: 0, added: 1_000, removed: 65 })
  others = near_twins("x")
  correct(api, id, 4, others.join("\n"), Tally { kept: 0, added: 1_000, removed: 1_000 })
  correct(api, id, 5, others.reversed().join("\n"), Tally { kept: 1_000, added: 0, removed: 0 })

  // A correction reads the old entries again inside its change, and these are the slowest to read.
  still = "Still | 33 | {"1234567890ETABCDFGHJKLMNPQRSUVWYZ.".repeat(58)}\n".repeat(65)
  correct(api, id, 6, still, Tally { kept: 0, added: 65, removed: 1_000 })
  correct(api, id, 7, still, Tally { kept: 65, added: 0, removed: 0 })

  // The most byte order marks.
  marked = "\u{feff}".repeat(43_690) + "a"
  correct(api, id, 8, marked, Tally { kept: 0, added: 1, removed: 65 })

  // A long method that's sound is accepted, and is really on the disk.
  long = upload(api, "Long | 30 | 3THV.1478AJ", Counts { entries: 1, faulty: 0, duplicates: 0 })
  method = api.post_json<Accepted>("/notebooks/{long}/entries/1/accept", `{}`).id

  // Whole notebooks are accepted, with nearly the most changes, which are all rung again inside one
  // change to the store. The first has 216 methods of 9,240, and the second 1,000 of 1,680.
  longest = hunts_in_groups(216, [1, 2, 3, 4, 5, 7, 11])
  few = upload(api, longest, Counts { entries: 216, faulty: 0, duplicates: 0 })
  accept_all(api, few, accepted: 216, already_accepted: 0)
  most = hunts_in_groups(1_000, [1, 2, 3, 5, 6, 7, 8])
  many = upload(api, most, Counts { entries: 1_000, faulty: 0, duplicates: 0 })
  accept_all(api, many, accepted: 1_000, already_accepted: 0)

  _ = exec.stop(server, :kill, 0s)
  server = start()
  accept_all(api, many, accepted: 0, already_accepted: 1_000)
  if api.get_json<Rows>("/library/{method}/rows").rows.size != 9_241 { panic("rows are missing") }

  // On Windows, :term is a kill.
  stopped = exec.stop(server, :term, 10s)
  if stopped is not :exited(0) and Process.system() is not :windows {
    panic("the server didn't stop cleanly")
  }
}
