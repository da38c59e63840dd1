// Uploading, reading and deleting notebooks, and the limits on them.
import json
import tasks
import server/scenarios { Reply, TestClient, anonymous, kill, start, stored_rows }
import /src/lines
import /src/main { with_server }
import ./replies { expect_outcome, names_in }
import ./requests { accept, accept_all, log_in_captain, sign_up, upload }
import ./samples { plain_bob }

with scenarios

test "an upload's entries are listed with their faults, and survive a crash" {
  with_server(() => {
    ann = sign_up("ann")
    uploaded = upload(ann, "{plain_bob}\n\nSlip | 6 | x16.16\nSmudge | 6 | x1?")
    expect uploaded.status() == 201
    expect uploaded.int_at("counts.entries") == 3 and uploaded.int_at("counts.faulty") == 2

    kill()
    start([])
    (bo, id) = (sign_up("bo"), uploaded.text_at("id"))
    expect bo.get("/notebooks").text_at("items.0.uploaded_by") == "ann"
    expect bo.get("/notebooks/{id}").body == uploaded.body

    listed = bo.get("/notebooks/{id}/entries")
    expect listed.json_at("items.0.fault") == "null"
    expect listed.text_at("items.0.method.notation") == "x16x16x16x16x16x12"
    expect listed.int_at("items.0.method.changes") == 60
    expect listed.int_at("items.1.line") == 3
    expect listed.text_at("items.1.fault.message") == "Row 3 repeats row 1."
    expect listed.text_at("items.2.fault.code") == "bad_notation"
    expect bo.get("/notebooks/{id}/entries/4").body == listed.json_at("items.2")
    expect bo.get("/notebooks/{id}/entries/2").status() == 404
    expect bo.get("/notebooks/other/entries").status() == 404
  })
}

test "each fault is sent with its code, its message and the number of changes" {
  with_server(() => {
    ann = sign_up("ann")
    faults = [
      ("Bob x16", "bad_line", "An entry is written as: name | bells | notation."),
      (" | 6 | x16", "bad_line", "The method has no name."),
      ("A | 1 | x", "bad_line", "The bells have to be a number from 2 to 33"),
      ("A | 6 | x,", "bad_notation", "The notation, or a part of it beside a comma, has no steps."),
      ("A | 6 | x?", "bad_notation", `"?" isn't a symbol`),
      ("A | 6 | x17", "bad_notation", `The step "17" names a position beyond the last bell.`),
      ("A | 6 | x61", "bad_notation", `The positions in the step "61" aren't in rising order.`),
      ("A | 6 | x13", "bad_notation", `The step "13" leaves a bell with no neighbor`),
      ("A | 4 | x.x.14", "repeats_row", "Row 2 repeats row 0."),
      (lines.endless, "too_long", "The method doesn't come round within 100,000 changes."),
    ]

    id = upload(ann, faults.map(fault => fault.0).join("\n")).text_at("id")
    listed = ann.get("/notebooks/{id}/entries")
    for i, (_, code, message) in faults {
      expect listed.text_at("items.{i}.fault.code") == code
      expect listed.text_at("items.{i}.fault.message").starts_with(message)
    }

    expect listed.json_at("items.7.method") == "null"
    expect listed.json_at("items.8.method") == `{"bells":4,"notation":"xx14","steps":3,"changes":6}`
    expect listed.json_at("items.9.method.changes") == "null"
  })
}

test "a notation with both a dash and an x is refused, and one with either is read" {
  with_server(() => {
    (ann, tess) = (sign_up("ann"), log_in_captain())
    text = """
      Plain Bob | 6 | x16x16x16 - 12
      Kent | 6 | 34×34.16×12×16×12×16–16
      Bob Minor | 6 | x16x16x16,12
      Our Own | 6 | -16-16-16,12
      Odd | 6 | -16-16-16 - 12
      Half-way | 6 | x16
      """

    id = upload(ann, text).text_at("id")
    listed = ann.get("/notebooks/{id}/entries")
    for i in 0..2 {
      expect listed.json_at("items.{i}.method") == "null"
      expect listed.text_at("items.{i}.fault.code") == "bad_notation"
      expect listed.text_at("items.{i}.fault.message")
        .ends_with("Write every cross the same way, and put a comma before the lead's last step.")
    }

    for (i, changes) in [(2, 60), (3, 60), (4, 32), (5, 12)] {
      expect listed.json_at("items.{i}.fault") == "null"
      expect listed.int_at("items.{i}.method.changes") == changes
    }

    expect listed.int_at("items.2.same_as_entries.0.line") == 4
    expect listed.int_at("items.3.same_as_entries.0.line") == 3
    skipped: List<(Int, Str)> = [(1, "faulty"), (2, "faulty"), (4, "duplicate")]
    _ = expect_outcome(accept_all(tess, id), [3, 5, 6], skipped)
  })
}

test "a title, a line and a name are shown as they were written" {
  with_server(() => {
    captain = log_in_captain()
    written = `St Mary’s "Delight" | Minor | -1-1-1,2`
    id = captain.post("/notebooks?title=Zo%C3%AB%27s+Book", written, :text).text_at("id")
    expect captain.get("/notebooks/{id}").text_at("title") == "Zoë's Book"
    expect captain.get("/notebooks/{id}/entries/1").text_at("written") == written
    expect accept(captain, id, 1).text_at("name") == `St Mary’s "Delight"`
  })
}

test "any member gets a notebook's text exactly as it was sent, until it's deleted" {
  with_server(() => {
    (ann, bo) = (sign_up("ann"), sign_up("bo"))
    text = "\u{feff}# \"Tuesday\"\r\n\t{plain_bob} \u{2028}smudge\u{0}\r\n\n"
    uploaded = upload(ann, text)
    path = "/notebooks/{uploaded.text_at("id")}"
    expect uploaded.int_at("revision") == 1 and bo.get("{path}/entries/2").int_at("revision") == 1

    shown = bo.get("{path}/text")
    expect shown.int_at("revision") == 1 and shown.text_at("text") == text
    expect anonymous().get("{path}/text").status() == 401

    expect ann.delete(path).status() == 204
    expect bo.get("{path}/text").status() == 404 and stored_rows("texts").is_empty()
  })
}

test "a byte order mark is ignored wherever it stands, and is still in the text" {
  with_server(() => {
    ann = sign_up("ann")
    text = [
      "\u{feff}# Monday\r\n",
      "Original | 6 | x16\r\n",
      "\u{feff}# Grandsire | 5 | 3,1.5.1.5.1\r\n",
      "Stedman\u{feff} | 5 | 3.1.5.3.1.3,1\r\n",
    ].join("")

    id = upload(ann, text).text_at("id")
    listed = ann.get("/notebooks/{id}/entries")
    expect listed.int_at("items.size") == 2
    expect listed.int_at("items.0.line") == 2 and listed.text_at("items.0.name") == "Original"
    expect listed.int_at("items.1.line") == 4 and listed.text_at("items.1.name") == "Stedman"
    expect ann.get("/notebooks/{id}/text").text_at("text") == text
  })
}

test "an entry's rows are shown, even if one is repeated" {
  with_server(() => {
    ann = sign_up("ann")
    id = upload(ann, "Hunt | 3 | 3.1\nSlip | 4 | x.x.14\nsmudge").text_at("id")
    expect ann.get("/notebooks/{id}/entries/1/rows").json_at("rows")
      == `["123","213","231","321","312","132","123"]`
    expect ann.get("/notebooks/{id}/entries/2/rows").json_at("rows")
      == `["1234","2143","1234","1324","3142","1324","1234"]`
    expect ann.get("/notebooks/{id}/entries/3/rows").status() == 409
  })
}

test "an entry that can't be read has no rows, and nor has a line with no entry" {
  with_server(() => {
    ann = sign_up("ann")
    id = upload(ann, "smudge\n".repeat(51)).text_at("id")
    unreadable = ann.get("/notebooks/{id}/entries/1/rows")
    expect unreadable.status() == 409 and unreadable.text_at("error") == "unreadable"
    expect ann.get("/notebooks/{id}/entries/52/rows").status() == 404
  })
}

test "its owner or the captain deletes a notebook, which clears flags and spares the library" {
  with_server(() => {
    (ann, bo, captain) = (sign_up("ann"), sign_up("bo"), log_in_captain())
    anns = upload(ann, "A | 4 | x14\n{plain_bob}").text_at("id")
    bos = upload(bo, "B | 4 | 14x").text_at("id")
    _ = accept(captain, anns, 2)

    refused = bo.delete("/notebooks/{anns}")
    expect refused.status() == 403
    expect refused.text_at("message") == "Only its owner or the captain can delete a notebook."
    expect ann.delete("/notebooks/{anns}").status() == 204
    expect ann.get("/notebooks/{anns}/entries/1").status() == 404
    expect names_in(captain.get("/review?only=clean")) == "B"
    expect names_in(bo.get("/library")) == "Plain Bob"

    expect captain.delete("/notebooks/{bos}").status() == 204
    expect bo.delete("/notebooks/{bos}").status() == 404
  })
}

test "a member's 101st notebook is refused, until they delete one" {
  with_server(() => {
    ann = sign_up("ann")
    ids = List.filled_by(100, _ => upload(ann, "smudge").text_at("id"))
    expect upload(ann, "smudge").status() == 409
    expect ann.delete("/notebooks/{ids[0]}").status() == 204
    expect upload(ann, "smudge").status() == 201
  })
}

test "of several uploads at the same time, only one gets a member's last place" {
  set_time_limit(120s)
  with_server(() => {
    ann = sign_up("ann")
    for _ in 0..99 { _ = upload(ann, "smudge") }
    statuses = simulate(only: [], () => tasks.map_index(3, _ => upload(ann, "smudge").status()))
    expect statuses.sorted() == [201, 409, 409]
  })
}

fn upload_once(member: TestClient, i: Int) -> Reply {
  upload(member.with_header("idempotency-key", "key-{i}"), "{plain_bob}\nsmudge")
}

// This runs many times, each with a crash, a power loss or a disk fault at another moment.
test "whatever fails, an upload is saved whole or not at all, and a retry doesn't save it twice" {
  with_server(() => {
    ann = sign_up("ann")
    replies = simulate(() => tasks.map_index(2, i => upload_once(ann, i)))
    saved = ann.get("/notebooks")
    for reply in replies {
      if reply.end is :status(201) { expect saved.contains(reply.text_at("id")) }
    }

    for i in 0..2 {
      id = upload_once(ann, i).text_at("id")
      expect ann.get("/notebooks/{id}/entries").int_at("items.size") == 2
    }

    expect ann.get("/notebooks").int_at("items.size") == 2
  })
}

test "an upload needs a member, a title and text" {
  with_server(() => {
    ann = sign_up("ann")
    expect upload(anonymous(), plain_bob).status() == 401
    expect ann.post("/notebooks", plain_bob, :text).status() == 400
    expect ann.call_with_bytes("POST", "/notebooks?title=a", [0xff]).status() == 400
    expect upload(ann, "# nothing").text_at("error") == "no_entries"
    expect ann.get("/notebooks").int_at("items.size") == 0
  })
}

test "a notebook, a title and a reason are taken up to their limits, and no further" {
  with_server(() => {
    captain = log_in_captain()
    largest = "smudge\n".pad_end(128 << 10, '#')
    expect upload(captain, largest + "#").status() == 413
    path = "/notebooks/{upload(captain, largest).text_at("id")}/entries/1/reject"
    for (extra, status) in [(0, 201), (1, 400)] {
      expect captain.post("/notebooks?title={"a".repeat(200 + extra)}", "smudge", :text).status()
        == status
    }

    for (extra, status) in [(0, 200), (1, 400)] {
      expect captain.post(path, json.object().put("reason", "é".repeat(1_000 + extra)).finish())
          .status()
        == status
    }

    expect captain.get("/notebooks").int_at("items.size") == 2
  })
}
