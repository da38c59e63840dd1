// Correcting a notebook, and what becomes of the captain's decisions.
import tasks
import server/scenarios { Reply, TestClient, anonymous, power_loss, start }
import /src/lines
import /src/main { with_server }
import ./replies {
  entry_statuses, expect_corrected, expect_nothing_readable, expect_outcome, expect_stale,
  library_names, names_in, tower_rows,
}
import ./requests { accept, accept_all, correct, log_in_captain, reject, sign_up, upload }
import ./samples { plain_bob, tuesday, tuesday_mended, upload_and_review_tuesday }

with scenarios

const tuesday_reworked = """
  Cambridge | 6 | x36x14x12x36x14x56,12
  Slip | 6 | x16
  Plain Bob | 6 | 12x16x16x16x16x16x
  """

// `id` is Tuesday's notebook as the captain has reviewed it. It may have been saved by any build.
pub fn expect_two_corrections_to_keep_decisions(
  id: Str,
  ann: TestClient,
  bo: TestClient,
  tess: TestClient,
) {
  uploaded = bo.get("/notebooks/{id}")
  expect_mending_to_keep_decisions(id, ann, bo, tess)
  expect_refusals_to_change_nothing(id, ann, bo, tess)
  expect accept(tess, id, 1, 2).status() == 201
  expect_reworking_to_outlast_power_losses(id, uploaded, bo, tess)
}

fn expect_mending_to_keep_decisions(id: Str, ann: TestClient, bo: TestClient, tess: TestClient) {
  (path, library) = ("/notebooks/{id}", bo.get("/library").body)
  expect_corrected(correct(ann, id, 1, tuesday_mended), 2, kept: 2, added: 1, removed: 1)
  expect entry_statuses(bo, id) == ["pending", "rejected", "accepted"]
  mended = bo.get("{path}/entries")
  expect mended.json_at("items.0.fault") == "null" and mended.int_at("items.0.revision") == 2
  expect mended.int_at("items.0.method.changes") == 120
  expect bo.get("{path}/entries/1/rows").int_at("rows.size") == 121
  expect tess.get("/review").json_at("items") == "[{mended.json_at("items.0")}]"
  expect mended.text_at("items.1.rejection") == "Check line 3"
  expect mended.text_at("items.2.written") == "Plain Bob | Minor | -1-1-1,2"
  expect bo.get("{path}/entries/4").status() == 404
  expect bo.get(path).json_at("counts") == `{"entries":3,"faulty":1,"duplicates":0}`
  expect bo.get("/library").body == library
}

fn expect_refusals_to_change_nothing(id: Str, ann: TestClient, bo: TestClient, tess: TestClient) {
  before = tower_rows()
  expect_stale(correct(ann, id, 1, tuesday_mended), 2)
  expect_stale(accept(tess, id, 1), 2)
  expect_stale(reject(tess, id, 1, 1), 2)
  expect_stale(accept(tess, id, 4, 3), 2)
  for revision in [1, 2] {
    refused = correct(bo, id, revision, tuesday)
    expect refused.status() == 403
    expect refused.text_at("message") == "Only its owner or the captain can correct a notebook."
  }

  empty = correct(ann, id, 2, "# nothing")
  expect empty.status() == 422 and empty.text_at("error") == "no_entries"
  expect tower_rows() == before
  expect bo.get("/notebooks/{id}/text").text_at("text") == tuesday_mended
}

fn expect_reworking_to_outlast_power_losses(
  id: Str,
  uploaded: Reply,
  bo: TestClient,
  tess: TestClient,
) {
  (path, library) = ("/notebooks/{id}", bo.get("/library").body)
  reworked = correct(tess, id, 2, tuesday_reworked)
  expect_corrected(reworked, 3, kept: 1, added: 2, removed: 2)
  for field in ["id", "title", "uploaded_by", "uploaded_at"] {
    expect reworked.json_at(field) == uploaded.json_at(field)
  }

  for _ in 0..2 {
    expect entry_statuses(bo, id) == ["accepted", "pending", "pending"]
    listed = bo.get("{path}/entries")
    expect listed.json_at("items.1.fault") == "null"
    expect listed.json_at("items.1.rejection") == "null"
    expect listed.text_at("items.2.same_as_library.name") == "Plain Bob"
    refused = accept(tess, id, 3, 3)
    expect refused.status() == 409 and refused.text_at("error") == "duplicate"
    library_now = bo.get("/library")
    expect library_now.body == library
    expect library_now.text_at("items.1.method.notation") == "x16x16x16x16x16x12"
    shown = bo.get("{path}/text")
    expect shown.int_at("revision") == 3 and shown.text_at("text") == tuesday_reworked

    power_loss()
    start([])
  }
}

test "a notebook is corrected by its owner and by the captain, and keeps its decisions" {
  with_server(() => {
    (ann, bo, tess) = (sign_up("ann"), sign_up("bo"), log_in_captain())
    id = upload_and_review_tuesday(ann, tess)
    shown = bo.get("/notebooks/{id}/text")
    expect shown.int_at("revision") == 1 and shown.text_at("text") == tuesday
    expect_two_corrections_to_keep_decisions(id, ann, bo, tess)
  })
}

test "a heading that's put above a byte order mark costs no entry its rejection" {
  with_server(() => {
    (ann, tess) = (sign_up("ann"), log_in_captain())
    id = upload(ann, "\u{feff}Stedman | 5 | 3.1.5.3.1.3,1\nOriginal | 6 | x16").text_at("id")
    expect reject(tess, id, 1).status() == 200

    headed = "# Tuesday\n" + ann.get("/notebooks/{id}/text").text_at("text")
    expect_corrected(correct(ann, id, 1, headed), 2, kept: 2, added: 0, removed: 0)
    stedman = ann.get("/notebooks/{id}/entries/2")
    expect stedman.text_at("name") == "Stedman" and stedman.text_at("status") == "rejected"
    _ = expect_outcome(accept_all(tess, id, 2), [3], [(2, "rejected")])
    expect library_names(ann) == ["Original"]
  })
}

test "a rejection outlasts a new spelling of the bells and steps, but not of the name" {
  with_server(() => {
    (ann, tess) = (sign_up("ann"), log_in_captain())
    id = upload(ann, plain_bob).text_at("id")
    expect reject(tess, id, 1).status() == 200
    respelled = correct(ann, id, 1, "Plain Bob|Minor|-1-1-1,2")
    expect_corrected(respelled, 2, kept: 1, added: 0, removed: 0)
    expect entry_statuses(ann, id) == ["rejected"]

    renamed = correct(ann, id, 2, "Plain  Bob | 6 | x16x16x16,12")
    expect_corrected(renamed, 3, kept: 0, added: 1, removed: 1)
    expect entry_statuses(ann, id) == ["pending"]
  })
}

test "of two entries that are alike, the accepted one is kept, and can still be withdrawn" {
  with_server(() => {
    (bo, tess) = (sign_up("bo"), log_in_captain())
    kent = "Kent | 6 | 34x34.16x12x16x12x16,16"
    id = upload(bo, "{kent}\n{kent}").text_at("id")
    expect reject(tess, id, 1).status() == 200
    method = accept(tess, id, 2).text_at("id")

    expect_corrected(correct(bo, id, none, kent), 2, kept: 1, added: 0, removed: 1)
    expect entry_statuses(bo, id) == ["accepted"]
    expect bo.get("/notebooks/{id}/entries/1").json_at("is_duplicate") == "false"
    expect tess.delete("/library/{method}").status() == 204
    expect entry_statuses(bo, id) == ["pending"]
  })
}

test "a removed entry's decision doesn't come back, even on the line that it had" {
  with_server(() => {
    (ann, tess) = (sign_up("ann"), log_in_captain())
    id = upload_and_review_tuesday(ann, tess)
    expect_corrected(correct(ann, id, 1, "Hunt | 4 | x14"), 2, kept: 0, added: 1, removed: 3)
    expect_corrected(correct(ann, id, 2, tuesday), 3, kept: 0, added: 3, removed: 1)
    expect entry_statuses(ann, id) == ["pending", "pending", "pending"]
    expect ann.get("/notebooks/{id}/entries/2").text_at("same_as_library.name") == "Plain Bob"
  })
}

test "a correction has an upload's refusals, which come after 404, 403 and stale" {
  with_server(() => {
    (ann, bo) = (sign_up("ann"), sign_up("bo"))
    id = upload(ann, plain_bob).text_at("id")
    before = tower_rows()
    for (body, status) in [
      (concat([[0xff]]), 400),
      (concat([""]), 422),
      (concat(["a\n".repeat(1_001)]), 422),
      (concat(["a".repeat(2_001)]), 422),
    ] {
      expect anonymous().call_with_bytes("PUT", "/notebooks/{id}", body).status() == 401
      expect bo.call_with_bytes("PUT", "/notebooks/other?revision=2", body).status() == 404
      expect bo.call_with_bytes("PUT", "/notebooks/{id}?revision=2", body).status() == 403
      expect_stale(ann.call_with_bytes("PUT", "/notebooks/{id}?revision=2", body), 1)
      expect ann.call_with_bytes("PUT", "/notebooks/{id}", body).status() == status
    }

    largest = "smudge\n".pad_end(128 << 10, '#')
    expect correct(ann, id, 1, largest + "#").status() == 413
    expect correct(ann, "other", 1, plain_bob).status() == 404
    expect tower_rows() == before
    expect correct(ann, id, 1, largest).status() == 200
  })
}

test "a correction with nothing readable is refused if it would remove a decided entry" {
  with_server(() => {
    (ann, tess) = (sign_up("ann"), log_in_captain())
    text = "{plain_bob}\nKent | 6 | 34x34.16x12x16x12x16,16\nGrandsire | 5 | 3,1.5.1.5.1"
    run_together = text.replace("\n", "")
    undecided = upload(ann, text).text_at("id")
    expect_corrected(correct(ann, undecided, 1, run_together), 2, kept: 0, added: 1, removed: 3)
    expect ann.get("/notebooks/{undecided}/entries/1").text_at("fault.code") == "bad_line"

    id = upload(ann, text).text_at("id")
    expect accept(tess, id, 1).status() == 201
    expect reject(tess, id, 2, reason: "Not for us").status() == 200
    (before, shown) = (tower_rows(), ann.get("/notebooks/{id}/text").body)
    for mistake in [copy run_together, copy shown, "Smudge | 6 | x55"] {
      expect_nothing_readable(correct(ann, id, 1, mistake))
      expect_nothing_readable(correct(tess, id, 1, mistake))
      expect_stale(correct(ann, id, 2, mistake), 1)
    }

    // The text's other refusals come first.
    for (mistake, code) in [
      ("# nothing", "no_entries"),
      ("a".repeat(2_001), "line_too_long"),
      ("a\n".repeat(1_001), "too_many_entries"),
    ] {
      expect correct(ann, id, 1, mistake).text_at("error") == code
    }

    expect tower_rows() == before and ann.get("/notebooks/{id}/text").body == shown
    expect entry_statuses(ann, id) == ["accepted", "rejected", "pending"]
    expect_corrected(correct(ann, id, 1, "Slip | 6 | x16.16"), 2, kept: 0, added: 1, removed: 3)
  })
}

test "a method that's too long counts as readable, and its changes count toward the limit" {
  set_time_limit(120s)
  with_server(() => {
    (ann, tess) = (sign_up("ann"), log_in_captain())
    id = upload(ann, "Hunt | 4 | x14").text_at("id")
    expect reject(tess, id, 1).status() == 200
    refused = correct(ann, id, 1, "{lines.endless}\n".repeat(21))
    expect refused.status() == 422 and refused.text_at("error") == "too_many_changes"
    expect refused.text_at("message").ends_with("Split the notebook before line 21.")

    expect_corrected(correct(ann, id, 1, lines.endless), 2, kept: 0, added: 1, removed: 1)
    expect ann.get("/notebooks/{id}/entries/1").text_at("fault.code") == "too_long"
  })
}

test "a correction's entries count toward the owner's quota, in place of the old ones" {
  set_time_limit(120s)
  with_server(() => {
    (cy, tess) = (sign_up("cy"), log_in_captain())
    for _ in 0..9 { expect upload(cy, "smudge\n".repeat(1_000)).status() == 201 }
    ids = List.filled_by(2, _ => upload(cy, "smudge\n".repeat(500)).text_at("id"))
    full = correct(cy, ids[0], 1, "blot\n".repeat(500))
    expect_corrected(full, 2, kept: 0, added: 500, removed: 500)

    for sender in [copy cy, copy tess] {
      refused = correct(sender, ids[0], 2, "blot\n".repeat(501))
      expect refused.status() == 409 and refused.contains("10,000 entries")
      expect cy.get("/notebooks/{ids[0]}/text").text_at("text") == "blot\n".repeat(500)
      shown = cy.get("/notebooks/{ids[0]}")
      expect shown.int_at("revision") == 2 and shown.int_at("counts.entries") == 500
    }

    // A text with nothing readable is refused as that, before it's counted.
    expect reject(tess, ids[1], 1).status() == 200
    expect_nothing_readable(correct(cy, ids[1], 1, "blot\n".repeat(501)))

    // Two corrections at the same time can't both have the last place.
    expect correct(cy, ids[0], 2, "blot\n".repeat(499)).status() == 200
    statuses = tasks.map_index(2, i => {
      correct(cy, ids[i], [3, 1][i], "smudge\n".repeat(500 + i)).status()
    })

    expect statuses.sorted() == [200, 409]
  })
}

test "of several corrections to one revision at the same time, only one is saved" {
  with_server(() => {
    (ann, tess) = (sign_up("ann"), log_in_captain())
    id = upload(ann, plain_bob).text_at("id")
    senders = [copy ann, copy ann, copy tess]
    replies =
      simulate(only: [], () => tasks.map_index(3, i => correct(senders[i], id, 1, "smudge {i}")))
    winner = replies.find_where(reply => reply.status() == 200) else panic("none was saved")
    for i, reply in replies {
      if i != winner { expect_stale(reply, 2) }
    }

    shown = ann.get("/notebooks/{id}/text")
    expect shown.int_at("revision") == 2 and shown.text_at("text") == "smudge {winner}"
    expect ann.get("/notebooks/{id}/entries/1").text_at("written") == "smudge {winner}"
  })
}

test "a decision that's made as its lines are swapped stays with its entry, or is stale" {
  with_server(() => {
    (ann, tess) = (sign_up("ann"), log_in_captain())
    id = upload(ann, "A | 4 | x14\nB | 6 | x16").text_at("id")
    replies = simulate(only: [], () => tasks.map_index(3, i => match i {
      0 => accept(tess, id, 1, 1)
      1 => correct(ann, id, 1, "B | 6 | x16\nA | 4 | x14")
      else => reject(tess, id, 2, 1)
    }))

    expect_corrected(replies[1], 2, kept: 2, added: 0, removed: 0)
    (is_accepted, is_rejected) = (replies[0].status() == 201, replies[2].status() == 200)
    if not is_accepted { expect_stale(replies[0], 2) }
    if not is_rejected { expect_stale(replies[2], 2) }
    expect entry_statuses(ann, id) == [
      if is_rejected { "rejected" } else { "pending" },
      if is_accepted { "accepted" } else { "pending" },
    ]
    expect names_in(ann.get("/library")) == if is_accepted { "A" } else { "" }
  })
}

test "a rejection that's made as a mistaken correction is sent either stands or is stale" {
  with_server(() => {
    (ann, tess) = (sign_up("ann"), log_in_captain())
    id = upload(ann, plain_bob).text_at("id")
    replies = simulate(only: [], () => tasks.map_index(2, i => {
      if i == 0 { reject(tess, id, 1) } else { correct(ann, id, 1, "smudge") }
    }))

    if replies[0].status() == 200 {
      expect_nothing_readable(replies[1])
      expect entry_statuses(ann, id) == ["rejected"]
    } else {
      expect_stale(replies[0], 2)
      expect_corrected(replies[1], 2, kept: 0, added: 1, removed: 1)
    }
  })
}

test "whatever fails, a correction is saved whole or not at all, and a retry isn't stale" {
  set_time_limit(120s)
  with_server(() => {
    (ann, tess) = (sign_up("ann"), log_in_captain())
    id = upload_and_review_tuesday(ann, tess)
    first_library = ann.get("/library").body
    with_key = ann.with_header("idempotency-key", "mend")
    reply = simulate(() => correct(with_key, id, 1, tuesday_mended))

    power_loss()
    start([])
    shown = ann.get("/notebooks/{id}/text")
    if shown.int_at("revision") == 1 {
      expect reply.end is not :status(200) and shown.text_at("text") == tuesday
      expect entry_statuses(ann, id) == ["accepted", "rejected", "pending"]
    } else {
      expect shown.text_at("text") == tuesday_mended
      expect entry_statuses(ann, id) == ["pending", "rejected", "accepted"]
    }

    expect_corrected(correct(with_key, id, 1, tuesday_mended), 2, kept: 2, added: 1, removed: 1)
    expect ann.get("/library").body == first_library
  })
}
