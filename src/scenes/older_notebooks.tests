// Notebooks that an earlier build saved.
import server/scenarios { Reply, TestClient }
import /src/lines
import /src/main { with_older_data }
import /src/older_data { OlderData, OlderLine, notebook_id, read_then }
import ./corrections { expect_two_corrections_to_keep_decisions }
import ./replies { entry_statuses, expect_corrected, expect_outcome, library_names, names_in }
import ./requests { accept_all, correct, log_in, log_in_captain, sign_up, start_with_captain }
import ./samples { plain_bob, tuesday }

with scenarios

// The scene is given ann, tess and the id of ann's notebook.
fn with_older_notebook(older: OlderData, scene: fn(TestClient, TestClient, Str)) {
  with_older_data(older, () => {
    start_with_captain("tess")  // This is a handover, so ann is an ordinary member.
    scene(log_in("ann"), log_in_captain(), notebook_id)
  })
}

fn send_text_back(member: TestClient, notebook: Str) -> Reply {
  shown = member.get("/notebooks/{notebook}/text")
  correct(member, notebook, shown.int_at("revision"), shown.text_at("text"))
}

test "a notebook from before there were corrections keeps its decisions, and can be corrected" {
  written = tuesday.lines()
  notebook: List<OlderLine> = [
    :comment(written[0]),
    :entry(lines.read_line(written[1]), :accepted),
    :entry(lines.read_line(written[2]), :rejected),
    :entry(lines.read_line(written[3]), :pending),
  ]

  with_older_notebook(OlderData { build: :first, notebook }, (ann, tess, id) => {
    bo = sign_up("bo")
    expect entry_statuses(bo, id) == ["accepted", "rejected", "pending"]
    shown = bo.get("/notebooks/{id}/text")
    expect shown.int_at("revision") == 1
    expect shown.text_at("text") == tuesday.trim_prefix("# Tuesday")
    expect_two_corrections_to_keep_decisions(id, ann, bo, tess)
  })
}

test "an older notebook with a line break in an entry is sent back, and keeps its rejections" {
  notebook: List<OlderLine> = [
    :entry(read_then("Plain Bob | 6 | x16x16\u{b}x16,12", "Plain Bob", plain_bob), :rejected),
    :entry(lines.read_line("Kent | 6 | 34x34.16x12x16x12x16,16"), :pending),
    :entry(read_then("Our Own | 6 | 2−1−1−1−1−1−", "Our Own", "Our Own | 6 | ?"), :rejected),
  ]

  with_older_notebook(OlderData { build: :first, notebook }, (ann, tess, id) => {
    path = "/notebooks/{id}"
    expect ann.get("{path}/entries/3").text_at("fault.code") == "bad_notation"
    expect ann.get("{path}/text").text_at("text").lines()[0] == "Plain Bob | 6 | x16x16 x16,12"

    expect_corrected(send_text_back(ann, id), 2, kept: 3, added: 0, removed: 0)
    for (line, other) in [(1, 3), (3, 1)] {
      entry = ann.get("{path}/entries/{line}")
      expect entry.text_at("status") == "rejected" and entry.json_at("fault") == "null"
      expect entry.int_at("method.changes") == 60
        and entry.int_at("same_as_entries.0.line") == other
    }

    _ = expect_outcome(accept_all(tess, id, 2), [2], [(1, "rejected"), (3, "rejected")])
    expect library_names(ann) == ["Kent"]
  })
}

test "an older notebook with byte order marks and a dash is sent back, and keeps its rejection" {
  (stedman, grandsire) = ("Stedman | 5 | 3.1.5.3.1.3,1", "Grandsire | 5 | 3,1.5.1.5.1")
  notebook: List<OlderLine> = [
    :comment("# Tuesday"),
    :entry(read_then("\u{feff}{stedman}", "\u{feff}Stedman", stedman), :rejected),
    :entry(
      read_then("Plain Bob | 6 | x16x16x16 - 12", "Plain Bob", "P | 6 | x16x16x16x12"),
      :accepted,
    ),
    :entry(read_then("\u{feff}# {grandsire}", "\u{feff}# Grandsire", grandsire), :pending),
    :entry(lines.read_line("Original | 6 | x16"), :pending),
  ]

  with_older_notebook(OlderData { build: :with_corrections, notebook }, (ann, tess, id) => {
    path = "/notebooks/{id}"
    expect entry_statuses(ann, id) == ["rejected", "accepted", "pending", "pending"]
    expect names_in(ann.get("{path}/entries"))
      == "\u{feff}StedmanPlain Bob\u{feff}# GrandsireOriginal"
    expect ann.get("{path}/entries/3").int_at("method.changes") == 32
    library = ann.get("/library")

    expect_corrected(send_text_back(ann, id), 2, kept: 2, added: 1, removed: 2)
    expect entry_statuses(ann, id) == ["rejected", "pending", "pending"]
    expect ann.get("{path}/entries/2").text_at("name") == "Stedman"
    expect ann.get("{path}/entries/3").text_at("fault.code") == "bad_notation"
    expect ann.get("{path}/entries/4").status() == 404
    expect ann.get("{path}/entries/5").text_at("name") == "Original"

    expect ann.get("/library").body == library.body
    expect library.int_at("items.0.method.changes") == 32
    expect tess.delete("/library/{library.text_at("items.0.id")}").status() == 204
    expect library_names(ann).is_empty()
  })
}
