// Accepting a whole notebook in one request.
import tasks
import server/scenarios { anonymous, power_loss, start }
import /src/main { with_server }
import ./replies {
  all_items, entry_statuses, expect_corrected, expect_outcome, expect_stale, library_names,
  names_in, paths_in, tower_rows,
}
import ./requests { accept, accept_all, correct, log_in_captain, reject, sign_up, upload }
import ./samples { tuesday_mended, upload_and_review_tuesday }

with scenarios

const anns_methods = """
  # Tuesday
  Plain Bob | 6 | x16x16x16,12
  Slip | 6 | x16.16
  Cambridge | 6 | x36x14x12x36x14x56,12
  Kent | 6 | 34x34.16x12x16x12x16,16
  Grandsire | 5 | 3,1.5.1.5.1
  Smudge | 6 | x55
  Original | 6 | x16
  """

const bos_methods = """
  Bob Minor | 6 | 12x16x16x16x16x16x
  Stedman | 5 | 3.1.5.3.1.3,1
  Our Grandsire | 5 | 1.3.1.5.1.5.1.5.1.5
  """

// Returns `count` entries on 16 bells, each a different single step.
fn single_steps(count: Int) -> Text {
  var entries = List<Text>(), pairs = 0
  while entries.size < count {
    pairs += 1  // Bit n is set if positions n and n + 1 swap.
    if (pairs & (pairs >> 1)) != 0 { continue }

    var places = ""
    for position, symbol in "1234567890ETABCD".char_list() {
      if (((pairs | (pairs << 1)) >> position) & 1) == 0 { places.push_char(symbol) }
    }

    entries.push("Step {pairs} | 16 | {places}")
  }

  entries.join("\n")
}

test "the captain accepts a notebook's pending, sound entries, and is told why the rest weren't" {
  set_time_limit(120s)
  with_server(() => {
    (ann, bo, tess) = (sign_up("ann"), sign_up("bo"), log_in_captain())
    anns = upload(ann, anns_methods).text_at("id")
    bos = upload(bo, bos_methods).text_at("id")
    expect accept(tess, bos, 1).status() == 201 and accept(tess, anns, 4).status() == 201
    for line in [5, 7] {
      expect reject(tess, anns, line, reason: "Not for us").status() == 200
    }

    reviewed = tower_rows()
    expect accept_all(ann, anns).status() == 403
    expect accept_all(anonymous(), anns).status() == 401
    expect accept_all(tess, "other").status() == 404
    expect tower_rows() == reviewed and library_names(bo) == ["Bob Minor", "Cambridge"]

    skipped: List<(Int, Str)> = [
      (2, "duplicate"),
      (3, "faulty"),
      (4, "already_accepted"),
      (5, "rejected"),
    ]
    ids = expect_outcome(accept_all(tess, anns), [6, 8], skipped + [(7, "rejected")])
    for i, (name, changes) in [("Grandsire", 30), ("Original", 12)] {
      method = bo.get("/library/{ids[i]}")
      expect method.text_at("name") == name and method.int_at("method.changes") == changes
    }

    for line in [5, 7] {
      entry = bo.get("/notebooks/{anns}/entries/{line}")
      expect entry.text_at("status") == "rejected" and entry.text_at("rejection") == "Not for us"
    }

    expect paths_in(tess.get("/review"), "items")
      == [(anns, 2), (anns, 3), (bos, 2), (bos, 3)].map(it => "/notebooks/{it.0}/entries/{it.1}")
    expect bo.get("/notebooks/{bos}/entries/3").text_at("same_as_library.name") == "Grandsire"

    // A second request finds nothing to accept.
    accepted_once = tower_rows()
    skipped_again = skipped + [(6, "already_accepted"), (7, "rejected")]
    _ = expect_outcome(accept_all(tess, anns), [], skipped_again + [(8, "already_accepted")])
    expect tower_rows() == accepted_once

    // Withdrawing, and accepting what was rejected, are done singly.
    expect tess.delete("/library/{ids[1]}").status() == 204
    expect bo.get("/notebooks/{anns}/entries/8").text_at("status") == "pending"
    expect expect_outcome(accept_all(tess, anns), [8], skipped_again) == ids[1..]
    expect accept(tess, anns, 5).status() == 201

    _ = expect_outcome(accept_all(tess, bos), [2], [(1, "already_accepted"), (3, "duplicate")])
    names: List<Text> = ["Bob Minor", "Cambridge", "Grandsire", "Kent", "Original", "Stedman"]
    expect library_names(bo) == names
    expect ann.delete("/notebooks/{anns}").status() == 204 and library_names(bo) == names
    power_loss()
    start([])
    expect library_names(bo) == names

    largest = upload(bo, single_steps(1_000)).text_at("id")
    many = expect_outcome(accept_all(tess, largest), List.filled_by(1_000, i => i + 1), [])
    expect Set.of(many).size == 1_000 and all_items(bo, "/library?", 200).size == 1_006
  })
}

test "of a notebook's entries that share a cycle, the first that's pending and sound is accepted" {
  with_server(() => {
    tess = log_in_captain()
    text = "A | 3 | 3.1.3.1\nB | 3 | 3.1\nC | 3 | 1.3\nD | 3 | 3.1\nE | 3 | 1.3.1.3\nF | 3 | 1.3"
    id = upload(tess, text).text_at("id")
    expect reject(tess, id, 2).status() == 200 and reject(tess, id, 6).status() == 200
    _ = expect_outcome(
      accept_all(tess, id),
      [3],
      [(1, "faulty"), (2, "rejected"), (4, "duplicate"), (5, "faulty"), (6, "rejected")],
    )
    expect library_names(tess) == ["C"]
    expect entry_statuses(tess, id)
      == ["pending", "rejected", "accepted", "pending", "pending", "rejected"]
  })
}

test "a corrected notebook is only accepted at its revision, and its lines are named as they are now" {
  with_server(() => {
    (ann, tess) = (sign_up("ann"), log_in_captain())
    id = upload_and_review_tuesday(ann, tess)
    expect correct(ann, id, 1, tuesday_mended).status() == 200
    before = tower_rows()
    revisions: List<Int?> = [none, 1, 3]
    for revision in revisions { expect_stale(accept_all(tess, id, revision), 2) }
    expect accept_all(ann, id, 1).status() == 403 and accept_all(tess, "other", 2).status() == 404
    expect tess.post("/notebooks/{id}/accept?revision=two", "").status() == 400
    expect tower_rows() == before

    _ = expect_outcome(accept_all(tess, id, 2), [1], [(2, "rejected"), (3, "already_accepted")])

    // The acceptance goes with its entry through the next correction.
    expect correct(ann, id, 2, "smudge\n{tuesday_mended}").status() == 200
    expect entry_statuses(ann, id) == ["pending", "accepted", "rejected", "accepted"]
  })
}

const two_hunts = "A | 4 | x14\nB | 6 | x16"

test "when notebooks are accepted at the same time, just one answer has each method" {
  with_server(() => {
    tess = log_in_captain()
    first = upload(tess, two_hunts).text_at("id")
    second = upload(tess, "C | 6 | 16x\nD | 4 | 14x").text_at("id")
    ids = [copy first, copy first, copy second]
    replies = simulate(only: [], () => tasks.map(ids, id => accept_all(tess, id)))
    winner = replies.find_where(reply => reply.int_at("accepted.size") > 0) else panic("none won")
    for i, reply in replies {
      if i == winner {
        _ = expect_outcome(reply, [1, 2], [])
      } else {
        reason = if ids[i] == ids[winner] { "already_accepted" } else { "duplicate" }
        _ = expect_outcome(reply, [], [(1, reason), (2, reason)])
      }
    }

    expect names_in(tess.get("/library")) == if ids[winner] == first { "AB" } else { "CD" }
  })
}

test "a rejection that's made as its notebook is accepted either stands or is refused" {
  with_server(() => {
    tess = log_in_captain()
    id = upload(tess, two_hunts).text_at("id")
    replies = simulate(only: [], () => tasks.map_index(2, i => {
      if i == 0 { accept_all(tess, id) } else { reject(tess, id, 2) }
    }))

    if replies[1].status() == 200 {
      _ = expect_outcome(replies[0], [1], [(2, "rejected")])
      expect entry_statuses(tess, id) == ["accepted", "rejected"]
    } else {
      expect replies[1].text_at("error") == "already_accepted"
      _ = expect_outcome(replies[0], [1, 2], [])
      expect entry_statuses(tess, id) == ["accepted", "accepted"]
    }
  })
}

test "a correction that's made as its notebook is accepted gets nothing unread into the library" {
  with_server(() => {
    (ann, tess) = (sign_up("ann"), log_in_captain())
    id = upload(ann, two_hunts).text_at("id")
    replies = simulate(only: [], () => tasks.map_index(2, i => {
      if i == 0 { accept_all(tess, id) } else { correct(ann, id, 1, "C | 8 | x18\nA | 4 | x14") }
    }))

    expect_corrected(replies[1], 2, kept: 1, added: 1, removed: 1)
    if replies[0].status() == 200 {
      _ = expect_outcome(replies[0], [1, 2], [])
      expect library_names(ann) == ["A", "B"] and entry_statuses(ann, id) == ["pending", "accepted"]
    } else {
      expect_stale(replies[0], 2)
      expect library_names(ann).is_empty() and entry_statuses(ann, id) == ["pending", "pending"]
    }
  })
}

test "whatever fails, a notebook's methods are accepted all together or not at all" {
  set_time_limit(120s)
  with_server(() => {
    (ann, tess) = (sign_up("ann"), log_in_captain())
    id = upload(ann, "{two_hunts}\nC | 8 | x18\nD | 3 | 3.1").text_at("id")
    expect reject(tess, id, 3).status() == 200
    with_key = tess.with_header("idempotency-key", "all")
    reply = simulate(() => accept_all(with_key, id))

    power_loss()
    start([])
    if library_names(ann).is_empty() {
      expect reply.end is not :status(200)
      expect entry_statuses(ann, id) == ["pending", "pending", "rejected", "pending"]
    } else {
      expect library_names(ann) == ["A", "B", "D"]
      expect entry_statuses(ann, id) == ["accepted", "accepted", "rejected", "accepted"]
    }

    // Either way, a retry is told what the request added.
    _ = expect_outcome(accept_all(with_key, id), [1, 2, 4], [(3, "rejected")])
    expect library_names(ann) == ["A", "B", "D"]
  })
}
