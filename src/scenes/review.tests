// The review, decisions about single entries, and the library.
import tasks
import server/scenarios { becomes_true, power_loss, start }
import /src/lines
import /src/main { with_server }
import ./replies { expect_stale, names_in, tower_rows }
import ./requests { accept, log_in_captain, reject, sign_up, upload }
import ./samples { plain_bob }

with scenarios

test "the captain reviews what's undecided, oldest first, and can pick out one kind" {
  with_server(() => {
    (ann, captain) = (sign_up("ann"), log_in_captain())
    first = upload(ann, "A | 4 | x14\nB | 6 | x16\nC | 6 | x16.16").text_at("id")
    second = upload(ann, "D | 4 | 14x\nE | 6 | ?\nF | 6 | 16x16").text_at("id")
    expect ann.get("/review").status() == 403
    expect captain.get("/review?only=odd").status() == 400
    for (only, names) in [
      ("", "ABCDEF"),
      ("faulty", "CEF"),
      ("duplicate", "ACDF"),
      ("clean", "B"),
    ] {
      expect names_in(captain.get("/review?only={only}")) == names
    }

    next = captain.get("/review?only=faulty&limit=2").text_at("next")
    expect names_in(captain.get("/review?only=faulty&from={next}")) == "F"

    expect accept(captain, first, 1).status() == 201 and reject(captain, second, 2).status() == 200
    expect names_in(captain.get("/review")) == "BCDF"
  })
}

test "the captain accepts a sound entry, and the library survives a power loss" {
  with_server(() => {
    (ann, captain) = (sign_up("ann"), log_in_captain())
    notebook = upload(ann, "{plain_bob}\nhunt | 3 | 3.1").text_at("id")
    expect accept(ann, notebook, 1).status() == 403
    expect accept(captain, notebook, 3).status() == 404
    bob = accept(captain, notebook, 1)
    expect bob.status() == 201
    hunt = accept(captain, notebook, 2).text_at("id")
    expect accept(captain, notebook, 2).text_at("error") == "already_accepted"

    power_loss()
    start([])
    listed = ann.get("/library")
    expect listed.text_at("items.0.name") == "hunt" and listed.json_at("items.1") == bob.body
    expect ann.get("/library/{bob.text_at("id")}").body == bob.body
    expect ann.get("/library/{hunt}/rows").json_at("rows")
      == `["123","213","231","321","312","132","123"]`

    // An entry isn't a duplicate of itself.
    expect ann.get("/notebooks/{notebook}/entries/1").json_at("is_duplicate") == "false"
  })
}

test "a faulty entry is never accepted" {
  with_server(() => {
    captain = log_in_captain()
    faulty = [
      "Slip | 6 | x16.16",
      "Twice | 3 | 3.1.3.1",
      "Smudge | 6 | x1?",
      "smudge",
      lines.endless,
    ]
    notebook = upload(captain, faulty.join("\n")).text_at("id")
    for line in 1..=5 {
      expect accept(captain, notebook, line).text_at("error") == "faulty"
    }

    expect captain.get("/library").int_at("items.size") == 0
  })
}

test "a duplicate of a library method is flagged and refused, even once its source has gone" {
  with_server(() => {
    (ann, bo, captain) = (sign_up("ann"), sign_up("bo"), log_in_captain())
    method = accept(captain, upload(ann, plain_bob).text_at("id"), 1).text_at("id")
    expect ann.delete("/me").status() == 204
    expect becomes_true(1m, () => bo.get("/notebooks").int_at("items.size") == 0)

    notebook = upload(bo, "Mine | 6 | 16x12x16x16x16x16x").text_at("id")
    entry = bo.get("/notebooks/{notebook}/entries/1")
    expect entry.json_at("is_duplicate") == "true" and entry.int_at("same_as_entries.size") == 0
    expect entry.text_at("same_as_library.id") == method
    expect accept(captain, notebook, 1).text_at("error") == "duplicate"
    expect bo.get("/library/{method}").text_at("name") == "Plain Bob"
  })
}

test "when two duplicates are accepted at the same time, only one gets in" {
  with_server(() => {
    captain = log_in_captain()
    notebook = upload(captain, "A | 4 | x14\nB | 4 | 14x").text_at("id")
    statuses =
      simulate(only: [], () => tasks.map_index(2, i => accept(captain, notebook, i + 1).status()))
    expect statuses.sorted() == [201, 409]
    expect captain.get("/library").int_at("items.size") == 1
  })
}

test "a member sees why an entry was rejected, and the captain can still accept it" {
  with_server(() => {
    (ann, captain) = (sign_up("ann"), log_in_captain())
    notebook = upload(ann, plain_bob).text_at("id")
    path = "/notebooks/{notebook}/entries/1"
    expect reject(ann, notebook, 1).status() == 403
    expect ann.get(path).text_at("status") == "pending"

    expect reject(captain, notebook, 1).text_at("status") == "rejected"
    expect ann.get(path).text_at("rejection") == "See me."

    expect accept(captain, notebook, 1).status() == 201
    expect reject(captain, notebook, 1).text_at("error") == "already_accepted"
    expect ann.get(path).text_at("status") == "accepted"
    expect ann.get(path).json_at("rejection") == "null"
  })
}

test "a second rejection replaces the reason, and an empty one is refused before 404 and stale" {
  with_server(() => {
    (ann, tess) = (sign_up("ann"), log_in_captain())
    id = upload(ann, plain_bob).text_at("id")
    for reason in ["First", "Second"] { expect reject(tess, id, 1, reason: reason).status() == 200 }
    entry = ann.get("/notebooks/{id}/entries/1")
    expect entry.text_at("rejection") == "Second" and entry.int_at("revision") == 1

    expect reject(tess, id, 1, reason: "").status() == 400
    expect reject(tess, id, 1, 2, reason: "").status() == 400
    expect reject(tess, "other", 1, reason: "").status() == 400
    expect ann.get("/notebooks/{id}/entries/1").body == entry.body
  })
}

test "a decision about another revision is stale, whatever is on its line" {
  with_server(() => {
    (ann, captain) = (sign_up("ann"), log_in_captain())
    id = upload(ann, "{plain_bob}\nsmudge\nHunt | 4 | x14").text_at("id")
    expect accept(captain, id, 1, 1).status() == 201
    before = tower_rows()
    for revision in [2, 0, -1] {
      for line in 1..=4 {
        expect_stale(accept(captain, id, line, revision), 1)
        expect_stale(reject(captain, id, line, revision), 1)
      }
    }

    expect accept(ann, id, 3, 2).status() == 403 and reject(ann, id, 3, 2).status() == 403
    expect accept(captain, "other", 3, 2).status() == 404
    expect reject(captain, "other", 3, 2).status() == 404
    expect captain.post("/notebooks/{id}/entries/3/accept?revision=one", "").status() == 400
    expect tower_rows() == before
    expect reject(captain, id, 3, 1).status() == 200
  })
}

test "the captain withdraws a method, to accept its duplicate instead" {
  with_server(() => {
    (ann, captain) = (sign_up("ann"), log_in_captain())
    notebook = upload(ann, "A | 4 | x14\nB | 4 | 14x").text_at("id")
    method = accept(captain, notebook, 1).text_at("id")
    expect ann.delete("/library/{method}").status() == 403
    expect captain.delete("/library/{method}").status() == 204
    expect captain.delete("/library/{method}").status() == 404

    expect accept(captain, notebook, 2).status() == 201
    expect names_in(ann.get("/library")) == "B" and names_in(captain.get("/review")) == "A"
  })
}

test "an entry that's accepted as its notebook is deleted is in the library if the reply says so" {
  with_server(() => {
    (ann, captain) = (sign_up("ann"), log_in_captain())
    id = upload(ann, plain_bob).text_at("id")
    statuses = simulate(only: [], () => tasks.map_index(2, i => {
      (if i == 0 { accept(captain, id, 1) } else { ann.delete("/notebooks/{id}") }).status()
    }))

    expect (statuses, names_in(ann.get("/library"))) is ([201, 204], "Plain Bob") | ([404, 204], "")
  })
}
