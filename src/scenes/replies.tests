// How the scenes read and check what the server has sent or saved.
import json
import server/scenarios { Reply, TestClient, stored_rows }

// Returns this field of each item in one of the reply's lists.
pub fn field_of_each(reply: Reply, field: Str, list: Str = "items") -> List<Text> {
  List.filled_by(reply.int_at("{list}.size"), i => reply.text_at("{list}.{i}.{field}"))
}

// The names are run together, which suits scenes that name each entry by a letter.
pub fn names_in(page: Reply) -> Text { field_of_each(page, "name").join("") }

pub fn library_names(client: TestClient) -> List<Text> {
  field_of_each(client.get("/library"), "name")
}

pub fn entry_statuses(client: TestClient, notebook: Str) -> List<Text> {
  field_of_each(client.get("/notebooks/{notebook}/entries"), "status")
}

// Returns the path of each entry in one of the reply's lists.
pub fn paths_in(reply: Reply, list: Str) -> List<Text> {
  (notebooks, lines) = (field_of_each(reply, "notebook", list), field_of_each(reply, "line", list))
  List.filled_by(lines.size, i => "/notebooks/{notebooks[i]}/entries/{lines[i]}")
}

// Follows `next` to the end of a list, and returns each item's JSON.
pub fn all_items(client: TestClient, list: Str, limit: Int, from: Str = "") -> List<Text> {
  var items = List<Text>(), cursor = Text(from)
  loop {
    page = client.get("{list}limit={limit}&from={cursor}")
    expect page.int_at("items.size") <= limit
    for i in 0..page.int_at("items.size") { items.push(page.json_at("items.{i}")) }
    if page.json_at("next") == "null" { return items }
    cursor = page.text_at("next")
  }
}

// Every notebook, entry, decision and library method, as they're saved.
pub fn tower_rows() -> List<scenarios.StoredRow> {
  stored_rows("notebooks") + stored_rows("texts") + stored_rows("entries") + stored_rows("library")
}

pub fn expect_stale(reply: Reply, current: Int) {
  expect reply.status() == 409 and reply.text_at("error") == "stale"
  expect reply.text_at("message") == "The notebook is at revision {current}."
}

pub fn expect_corrected(reply: Reply, revision: Int, kept: Int, added: Int, removed: Int) {
  expect reply.status() == 200 and reply.int_at("revision") == revision
  expect reply.json_at("correction")
    == json.object().put("kept", kept).put("added", added).put("removed", removed).finish()
}

pub fn expect_nothing_readable(reply: Reply) {
  expect reply.status() == 422 and reply.text_at("error") == "nothing_readable"
}

// Expects a 200 with just these lines in its two lists, and returns the accepted methods' ids.
pub fn expect_outcome(reply: Reply, accepted: [Int], skipped: [(Int, Str)]) -> List<Text> {
  expect reply.status() == 200
  ids = List.filled_by(accepted.size, i => reply.text_at("accepted.{i}.id"))
  accepted_items = List.filled_by(accepted.size, i => {
    json.object().put("line", accepted[i]).put("id", ids[i]).finish()
  })

  skipped_items = skipped.map(((line, reason)) => {
    json.object().put("line", line).put("reason", reason).finish()
  })

  expect reply.body
    == "\{\"accepted\":[{accepted_items.join(",")}],\"skipped\":[{skipped_items.join(",")}]}"
  ids
}
