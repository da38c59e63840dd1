// These tests run the real server on a simulated network, disk and clock.
import json
import tasks
import server/scenarios { Reply, TestClient, anonymous, kill, run_command, start, stored_rows }
import ./lines
import ./older_data { read_then }
import ./scenes/replies { all_items, expect_outcome, names_in }
import ./scenes/requests { accept, accept_all, correct, log_in, log_in_captain, sign_up, upload }
import ./scenes/samples { plain_bob, tuesday }

with scenarios

const tower_settings: [Str] = [
  "JOIN_CODE=look-to",
  "CAPTAIN_NAME=tess",
  "CAPTAIN_PASSWORD=tess password",
]

pub fn with_server(scene: fn()) { with_settings(tower_settings, scene) }

pub fn with_settings(settings: [Str], scene: fn()) {
  scenarios.run(main, settings: settings, scene)
}

test "an upload's entries are listed with their faults, and survive a crash" {
  with_server(() => {
    ann = sign_up("ann")
    uploaded = upload(ann, "{plain_bob}\n\nSlip | 6 | x16.16\nSmudge | 6 | x1?")
    expect uploaded.status() == 201
    expect uploaded.int_at("counts.entries") == 3 and uploaded.int_at("counts.faulty") == 2

    kill()
    start([])
    (bo, id) = (sign_up("bo"), uploaded.text_at("id"))
    expect bo.get("/notebooks").text_at("items.0.uploaded_by") == "ann"
    expect bo.get("/notebooks/{id}").body == uploaded.body

    listed = bo.get("/notebooks/{id}/entries")
    expect listed.json_at("items.0.fault") == "null"
    expect listed.text_at("items.0.method.notation") == "x16x16x16x16x16x12"
    expect listed.int_at("items.0.method.changes") == 60
    expect listed.int_at("items.1.line") == 3
    expect listed.text_at("items.1.fault.message") == "Row 3 repeats row 1."
    expect listed.text_at("items.2.fault.code") == "bad_notation"
    expect bo.get("/notebooks/{id}/entries/4").body == listed.json_at("items.2")
    expect bo.get("/notebooks/{id}/entries/2").status() == 404
    expect bo.get("/notebooks/other/entries").status() == 404
  })
}

test "each fault is sent with its code, its message and the number of changes" {
  with_server(() => {
    ann = sign_up("ann")
    faults = [
      ("Bob x16", "bad_line", "An entry is written as: name | bells | notation."),
      (" | 6 | x16", "bad_line", "The method has no name."),
      ("A | 1 | x", "bad_line", "The bells have to be a number from 2 to 33"),
      ("A | 6 | x,", "bad_notation", "The notation, or a part of it beside a comma, has no steps."),
      ("A | 6 | x?", "bad_notation", `"?" isn't a symbol`),
      ("A | 6 | x17", "bad_notation", `The step "17" names a position beyond the last bell.`),
      ("A | 6 | x61", "bad_notation", `The positions in the step "61" aren't in rising order.`),
      ("A | 6 | x13", "bad_notation", `The step "13" leaves a bell with no neighbor`),
      ("A | 4 | x.x.14", "repeats_row", "Row 2 repeats row 0."),
      (lines.endless, "too_long", "The method doesn't come round within 100,000 changes."),
    ]

    id = upload(ann, faults.map(fault => fault.0).join("\n")).text_at("id")
    listed = ann.get("/notebooks/{id}/entries")
    for i, (_, code, message) in faults {
      expect listed.text_at("items.{i}.fault.code") == code
      expect listed.text_at("items.{i}.fault.message").starts_with(message)
    }

    expect listed.json_at("items.7.method") == "null"
    expect listed.json_at("items.8.method") == `{"bells":4,"notation":"xx14","steps":3,"changes":6}`
    expect listed.json_at("items.9.method.changes") == "null"
  })
}

test "a notation with both a dash and an x is refused, and one with either is read" {
  with_server(() => {
    (ann, tess) = (sign_up("ann"), log_in_captain())
    text = """
      Plain Bob | 6 | x16x16x16 - 12
      Kent | 6 | 34×34.16×12×16×12×16–16
      Bob Minor | 6 | x16x16x16,12
      Our Own | 6 | -16-16-16,12
      Odd | 6 | -16-16-16 - 12
      Half-way | 6 | x16
      """

    id = upload(ann, text).text_at("id")
    listed = ann.get("/notebooks/{id}/entries")
    for i in 0..2 {
      expect listed.json_at("items.{i}.method") == "null"
      expect listed.text_at("items.{i}.fault.code") == "bad_notation"
      expect listed.text_at("items.{i}.fault.message")
        .ends_with("Write every cross the same way, and put a comma before the lead's last step.")
    }

    for (i, changes) in [(2, 60), (3, 60), (4, 32), (5, 12)] {
      expect listed.json_at("items.{i}.fault") == "null"
      expect listed.int_at("items.{i}.method.changes") == changes
    }

    expect listed.int_at("items.2.same_as_entries.0.line") == 4
    expect listed.int_at("items.3.same_as_entries.0.line") == 3
    skipped: List<(Int, Str)> = [(1, "faulty"), (2, "faulty"), (4, "duplicate")]
    _ = expect_outcome(accept_all(tess, id), [3, 5, 6], skipped)
  })
}

test "entries come in pages, in the order of their lines" {
  with_server(() => {
    ann = sign_up("ann")
    id = upload(ann, "smudge\n".repeat(11)).text_at("id")
    first = ann.get("/notebooks/{id}/entries?limit=9")
    second = ann.get("/notebooks/{id}/entries?limit=9&from={first.text_at("next")}")
    expect first.int_at("items.8.line") == 9 and second.int_at("items.0.line") == 10
    expect second.int_at("items.size") == 2 and second.json_at("next") == "null"
  })
}

test "every list's pages add up to the whole list, even where names are alike" {
  with_server(() => {
    captain = log_in_captain()
    ids = [("Hunt", 4), ("hunt", 6), ("Hunt", 8), ("Bob", 10)].map(((name, bells)) => {
      text = "{name} | {bells} | x1\nOwn | {bells} | 12.1\nsmudge\n{plain_bob}"
      upload(captain, text).text_at("id")
    })

    for id in ids { expect accept(captain, id, 1).status() == 201 }
    for (list, size) in [
      ("/library?", 4),
      ("/notebooks?", 4),
      ("/notebooks/{ids[1]}/entries?", 4),
      ("/review?", 12),
      ("/review?only=faulty&", 4),
      ("/review?only=duplicate&", 4),
      ("/review?only=clean&", 4),
    ] {
      whole = all_items(captain, list, 200)
      expect whole.size == size
      for limit in 1..=4 { expect all_items(captain, list, limit) == whole }
    }
  })
}

// Follows `next` from this page to the end, an entry at a time, and returns each later entry's name
// and revision.
fn entries_after(client: TestClient, list: Str, first: Reply) -> List<Text> {
  all_items(client, list, 1, from: first.text_at("next")).map(item => {
    entry = json.parse(item)
    "{entry.at("name").text()}{entry.at("revision").int()}"
  })
}

test "a notebook that's corrected between two pages is begun again" {
  in_review = each(true, false)
  with_server(() => {
    (ann, tess) = (sign_up("ann"), log_in_captain())
    id = upload(ann, "A | 6 | x16\nB | 6 | x16x16x16,12").text_at("id")
    list = if in_review { "/review?" } else { "/notebooks/{id}/entries?" }
    first = tess.get("{list}limit=1")
    expect names_in(first) == "A" and first.int_at("items.0.revision") == 1

    expect correct(ann, id, 1, "B | 6 | x16x16x16,12\nA | 6 | x16").status() == 200
    expect entries_after(tess, list, first) == ["B2", "A2"]
  })
}

test "a decision between two pages doesn't begin the notebook again" {
  in_review = each(true, false)
  with_server(() => {
    (ann, tess) = (sign_up("ann"), log_in_captain())
    id = upload(ann, "A | 6 | x16\nB | 6 | x16x16x16,12").text_at("id")
    list = if in_review { "/review?" } else { "/notebooks/{id}/entries?" }
    first = tess.get("{list}limit=1")
    expect accept(tess, id, 1).status() == 201
    expect entries_after(tess, list, first) == ["B1"]
  })
}

test "the review goes on after a deleted notebook, and a stray cursor gets the first page" {
  with_server(() => {
    tess = log_in_captain()
    ids = ["AB", "CD", "EF"].map(names => {
      upload(tess, names.char_list().map(name => "{name} | 4 | x14").join("\n")).text_at("id")
    })

    (review, entries) = ("/review?", "/notebooks/{ids[1]}/entries?")
    of_review = tess.get("{review}limit=3").text_at("next")
    of_entries = tess.get("{entries}limit=1").text_at("next")
    of_other = tess.get("/notebooks/{ids[2]}/entries?limit=1").text_at("next")
    of_notebooks = tess.get("/notebooks?limit=1").text_at("next")
    for stray in ["x", "...", "%00.1.1.1", "9".repeat(10_000), of_notebooks, of_other] {
      expect names_in(tess.get("{review}from={stray}")) == "ABCDEF"
      expect names_in(tess.get("{entries}from={stray}")) == "CD"
    }

    expect names_in(tess.get("{review}from={of_entries}")) == "ABCDEF"
    expect names_in(tess.get("{entries}from={of_review}")) == "CD"

    // A made-up cursor can name any notebook and line, and then gets what comes after them.
    for (forged, names) in [
      ("%00.1.1", "ABCDEF"),
      ("{"z".repeat(10_000)}.1.1", ""),
      ("{ids[1]}.1.{Int.max_value()}", "EF"),
      ("{ids[1]}.1.{Int.min_value()}", "CDEF"),
    ] {
      expect names_in(tess.get("{review}from=all.{forged}")) == names
    }

    expect tess.delete("/notebooks/{ids[1]}").status() == 204
    expect names_in(tess.get("{review}from={of_review}")) == "EF"
    expect tess.get("{entries}from={of_entries}").status() == 404
  })
}

type Jotting = sound | smudge | blank
type Jottings = List<Jotting> where it.size <= 4

// What happens before a page is fetched: some of the three notebooks are corrected.
data PageTurn { limit: u8, corrections: [Jottings?; 3] }

type Listing = review | faulty | entries

// The last line is there because a notebook needs an entry.
fn text_with(jottings: [Jotting]) -> Text {
  written = jottings.map(jotting => match jotting {
    :sound => "Hunt | 4 | x14\n"
    :smudge => "smudge\n"
    :blank => "\n"
  })

  written.join("") + "blot"
}

fn Listing.lines_in(self, text: Str) -> List<Int> {
  var numbers = List<Int>()
  for i, line in text.lines() {
    if not line.is_empty() and not (self is :faulty and line.has('|')) { numbers.push(i + 1) }
  }

  numbers
}

test "whatever is corrected between pages, they show all of a notebook's last revision that they show" (
  listing: Listing,
  uploads: [Jottings; 3],
  turns: [PageTurn; 5],
) {
  set_time_limit(120s)
  with_server(() => {
    tess = log_in_captain()
    var texts: List<List<Text>> = uploads.map(it => [text_with(it)])  // one for each revision
    ids = texts.map(it => upload(tess, it[0]).text_at("id"))
    list = match listing {
      :review => "/review?"
      :faulty => "/review?only=faulty&"
      :entries => "/notebooks/{ids[1]}/entries?"
    }

    var shown = List<(Text, Int, Int)>(), from = "", turns_left = turns.reversed()
    loop {
      turn = turns_left.pop() else PageTurn { limit: 0, corrections: [none, none, none] }
      for i, correction in turn.corrections {
        text = text_with(correction else continue)
        expect correct(tess, ids[i], texts[i].size, text).status() == 200
        texts[i].push(text)
      }

      page = tess.get("{list}limit={turn.limit % 3 + 1}&from={from}")
      for i in 0..page.int_at("items.size") {
        (revision, line) = (page.int_at("items.{i}.revision"), page.int_at("items.{i}.line"))
        shown.push((page.text_at("items.{i}.notebook"), revision, line))
      }

      if page.json_at("next") == "null" { break }
      from = page.text_at("next")
    }

    expect shown.is_sorted()
    for i, id in ids {
      own = shown.filter(it => it.0 == id)
      expect own.is_empty() == (listing is :entries and i != 1)
      (_, revision, _) = own.last() else continue
      expect own.filter(it => it.1 == revision).map(it => it.2)
        == listing.lines_in(texts[i][revision - 1])
    }
  })
}

test "a title, a line and a name are shown as they were written" {
  with_server(() => {
    captain = log_in_captain()
    written = `St Mary’s "Delight" | Minor | -1-1-1,2`
    id = captain.post("/notebooks?title=Zo%C3%AB%27s+Book", written, :text).text_at("id")
    expect captain.get("/notebooks/{id}").text_at("title") == "Zoë's Book"
    expect captain.get("/notebooks/{id}/entries/1").text_at("written") == written
    expect accept(captain, id, 1).text_at("name") == `St Mary’s "Delight"`
  })
}

test "any member gets a notebook's text exactly as it was sent, until it's deleted" {
  with_server(() => {
    (ann, bo) = (sign_up("ann"), sign_up("bo"))
    text = "\u{feff}# \"Tuesday\"\r\n\t{plain_bob} \u{2028}smudge\u{0}\r\n\n"
    uploaded = upload(ann, text)
    path = "/notebooks/{uploaded.text_at("id")}"
    expect uploaded.int_at("revision") == 1 and bo.get("{path}/entries/2").int_at("revision") == 1

    shown = bo.get("{path}/text")
    expect shown.int_at("revision") == 1 and shown.text_at("text") == text
    expect anonymous().get("{path}/text").status() == 401

    expect ann.delete(path).status() == 204
    expect bo.get("{path}/text").status() == 404 and stored_rows("texts").is_empty()
  })
}

test "a byte order mark is ignored wherever it stands, and is still in the text" {
  with_server(() => {
    ann = sign_up("ann")
    text = [
      "\u{feff}# Monday\r\n",
      "Original | 6 | x16\r\n",
      "\u{feff}# Grandsire | 5 | 3,1.5.1.5.1\r\n",
      "Stedman\u{feff} | 5 | 3.1.5.3.1.3,1\r\n",
    ].join("")

    id = upload(ann, text).text_at("id")
    listed = ann.get("/notebooks/{id}/entries")
    expect listed.int_at("items.size") == 2
    expect listed.int_at("items.0.line") == 2 and listed.text_at("items.0.name") == "Original"
    expect listed.int_at("items.1.line") == 4 and listed.text_at("items.1.name") == "Stedman"
    expect ann.get("/notebooks/{id}/text").text_at("text") == text
  })
}

test "an entry's rows are shown, even if one is repeated" {
  with_server(() => {
    ann = sign_up("ann")
    id = upload(ann, "Hunt | 3 | 3.1\nSlip | 4 | x.x.14\nsmudge").text_at("id")
    expect ann.get("/notebooks/{id}/entries/1/rows").json_at("rows")
      == `["123","213","231","321","312","132","123"]`
    expect ann.get("/notebooks/{id}/entries/2/rows").json_at("rows")
      == `["1234","2143","1234","1324","3142","1324","1234"]`
    expect ann.get("/notebooks/{id}/entries/3/rows").status() == 409
  })
}

test "duplicates are flagged on both sides, in one notebook or two, whether faulty or sound" {
  with_server(() => {
    (ann, bo) = (sign_up("ann"), sign_up("bo"))
    uploaded = upload(ann, "{plain_bob}\nSlip | 6 | x16.16\nSlop | 6 | 1-1\nsmudge\nsmudge")
    anns = uploaded.text_at("id")
    expect uploaded.int_at("counts.duplicates") == 2
    expect ann.get("/notebooks/{anns}/entries/1").json_at("is_duplicate") == "false"
    expect ann.get("/notebooks/{anns}/entries/2").text_at("same_as_entries.0.name") == "Slop"

    bos = upload(bo, "Bob again | Minor | 2-1-1-1-1-1-\nBob | 8 | x16x16x16,12").text_at("id")
    for (id, other) in [(anns, bos), (bos, anns)] {
      entry = ann.get("/notebooks/{id}/entries/1")
      expect entry.json_at("is_duplicate") == "true" and entry.int_at("same_as_entries.size") == 1
      expect entry.text_at("same_as_entries.0.notebook") == other
    }

    expect bo.get("/notebooks/{bos}/entries/2").json_at("is_duplicate") == "false"
  })
}

test "an entry names the ten earliest of its duplicates" {
  with_server(() => {
    ann = sign_up("ann")
    id = upload(ann, "{plain_bob}\n".repeat(12)).text_at("id")
    for (line, last) in [(1, 11), (12, 10)] {
      entry = ann.get("/notebooks/{id}/entries/{line}")
      expect entry.int_at("same_as_entries.size") == 10
      expect entry.int_at("same_as_entries.9.line") == last
    }
  })
}

test "duplicates that are uploaded at the same time are all flagged" {
  with_server(() => {
    ringers = [sign_up("ann"), sign_up("bo"), sign_up("cy")]
    ids = simulate(
      only: [],
      () => tasks.map_index(3, i => upload(ringers[i], plain_bob).text_at("id")),
    )
    for id in ids {
      expect ringers[0].get("/notebooks/{id}/entries/1").int_at("same_as_entries.size") == 2
    }
  })
}

test "its owner or the captain deletes a notebook, which clears flags and spares the library" {
  with_server(() => {
    (ann, bo, captain) = (sign_up("ann"), sign_up("bo"), log_in_captain())
    anns = upload(ann, "A | 4 | x14\n{plain_bob}").text_at("id")
    bos = upload(bo, "B | 4 | 14x").text_at("id")
    _ = accept(captain, anns, 2)

    expect bo.delete("/notebooks/{anns}").status() == 403
    expect ann.delete("/notebooks/{anns}").status() == 204
    expect ann.get("/notebooks/{anns}/entries/1").status() == 404
    expect names_in(captain.get("/review?only=clean")) == "B"
    expect names_in(bo.get("/library")) == "Plain Bob"

    expect captain.delete("/notebooks/{bos}").status() == 204
    expect bo.delete("/notebooks/{bos}").status() == 404
  })
}

const marked_tuesday = """
  # Tuesday
  \u{feff}Stedman | 5 | 3.1.5.3.1.3,1
  Plain Bob | 6 | x16x16x16 - 12
  \u{feff}# Grandsire | 5 | 3,1.5.1.5.1
  Original | 6 | x16
  """

// Each program saves one notebook of ann's, as an earlier build did.
fn save_as_before(program: Str) -> u8 {
  {
    match program {
      "tuesday" => _ = older_data.save_notebook([
        (2, lines.read_line(tuesday.lines()[1]), :accepted),
        (3, lines.read_line(tuesday.lines()[2]), :rejected),
        (4, lines.read_line(tuesday.lines()[3]), :pending),
      ])
      "tabbed" => _ = older_data.save_notebook([
        (1, read_then("Plain Bob | 6 | x16x16\u{b}x16,12", "Plain Bob", plain_bob), :rejected),
        (2, lines.read_line("Kent | 6 | 34x34.16x12x16x12x16,16"), :pending),
        (3, read_then("Our Own | 6 | 2−1−1−1−1−1−", "Our Own", "Our Own | 6 | ?"), :rejected),
      ])
      "marked" => {
        written = marked_tuesday.lines()
        id = older_data.save_notebook([
          (2, read_then(written[1], "\u{feff}Stedman", "S | 5 | 3.1.5.3.1.3,1"), :rejected),
          (3, read_then(written[2], "Plain Bob", "P | 6 | x16x16x16x12"), :accepted),
          (4, read_then(written[3], "\u{feff}# Grandsire", "G | 5 | 3,1.5.1.5.1"), :pending),
          (5, lines.read_line(written[4]), :pending),
        ])

        older_data.save_text(id, marked_tuesday)
      }
      else => panic("there's no such notebook")
    }
  } catch e {
    panic("{e}")
  }

  0
}

// The scene is given ann, tess and the notebook's id.
pub fn with_older_notebook(program: Str, scene: fn(TestClient, TestClient, Str)) {
  scenarios.run(
    main,
    autostart: false,
    settings: tower_settings,
    other_programs: save_as_before,
    scene: () => {
      expect run_command("OLD_NAME=ann OLD_PASSWORD='ann password'", program: program).exit_code
        == 0
      start([])  // This hands over to tess, so ann is an ordinary member.
      ann = log_in("ann")
      scene(ann, log_in_captain(), ann.get("/notebooks").text_at("items.0.id"))
    },
  )
}

test "a member's 101st notebook is refused, until they delete one" {
  with_server(() => {
    ann = sign_up("ann")
    ids = List.filled_by(100, _ => upload(ann, "smudge").text_at("id"))
    expect upload(ann, "smudge").status() == 409
    expect ann.delete("/notebooks/{ids[0]}").status() == 204
    expect upload(ann, "smudge").status() == 201
  })
}

test "of several uploads at the same time, only one gets a member's last place" {
  set_time_limit(120s)
  with_server(() => {
    ann = sign_up("ann")
    for _ in 0..99 { _ = upload(ann, "smudge") }
    statuses = simulate(only: [], () => tasks.map_index(3, _ => upload(ann, "smudge").status()))
    expect statuses.sorted() == [201, 409, 409]
  })
}

fn upload_once(member: TestClient, i: Int) -> Reply {
  upload(member.with_header("idempotency-key", "key-{i}"), "{plain_bob}\nsmudge")
}

// This runs many times, each with a crash, a power loss or a disk fault at another moment.
test "whatever fails, an upload is saved whole or not at all, and a retry doesn't save it twice" {
  with_server(() => {
    ann = sign_up("ann")
    replies = simulate(() => tasks.map_index(2, i => upload_once(ann, i)))
    saved = ann.get("/notebooks")
    for reply in replies {
      if reply.end is :status(201) { expect saved.contains(reply.text_at("id")) }
    }

    for i in 0..2 {
      id = upload_once(ann, i).text_at("id")
      expect ann.get("/notebooks/{id}/entries").int_at("items.size") == 2
    }

    expect ann.get("/notebooks").int_at("items.size") == 2
  })
}

test "an upload needs a member, a title and text" {
  with_server(() => {
    ann = sign_up("ann")
    expect upload(anonymous(), plain_bob).status() == 401
    expect ann.post("/notebooks", plain_bob, :text).status() == 400
    expect ann.call_with_bytes("POST", "/notebooks?title=a", [0xff]).status() == 400
    expect upload(ann, "# nothing").text_at("error") == "no_entries"
    expect ann.get("/notebooks").int_at("items.size") == 0
  })
}

test "a notebook, a title and a reason are taken up to their limits, and no further" {
  with_server(() => {
    captain = log_in_captain()
    largest = "smudge\n".pad_end(128 << 10, '#')
    expect upload(captain, largest + "#").status() == 413
    path = "/notebooks/{upload(captain, largest).text_at("id")}/entries/1/reject"
    for (extra, status) in [(0, 201), (1, 400)] {
      expect captain.post("/notebooks?title={"a".repeat(200 + extra)}", "smudge", :text).status()
        == status
    }

    for (extra, status) in [(0, 200), (1, 400)] {
      expect captain.post(path, json.object().put("reason", "é".repeat(1_000 + extra)).finish())
          .status()
        == status
    }

    expect captain.get("/notebooks").int_at("items.size") == 2
  })
}

// Saves what the server did before there were handovers, when each new name added a captain.
fn add_captain_as_before(_program: Str) -> u8 {
  {
    with saved_state.Store = database.open() {
      members.add_admin_from_env("OLD_NAME", "OLD_PASSWORD", database)
    }
  } catch _ {
    return 1
  }

  0
}

// The server is started with no CAPTAIN_NAME, on data in which tess and uma are both captains.
pub fn with_two_captains(scenario: fn()) {
  scenarios.run(
    main,
    autostart: false,
    settings: ["JOIN_CODE=look-to"],
    other_programs: add_captain_as_before,
    scene: () => {
      for name in ["tess", "uma"] {
        added = run_command("OLD_NAME={name} OLD_PASSWORD='{name} password'", program: "old")
        expect added.exit_code == 0
      }

      start([])
      scenario()
    },
  )
}
