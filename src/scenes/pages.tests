// Reading lists a page at a time.
import json
import server/scenarios { Reply, TestClient }
import /src/main { with_server }
import ./replies { all_items, field_of_each, names_in }
import ./requests { accept, correct, log_in_captain, sign_up, upload }
import ./samples { plain_bob }

with scenarios

test "entries come in pages, in the order of their lines" {
  with_server(() => {
    ann = sign_up("ann")
    id = upload(ann, "smudge\n".repeat(11)).text_at("id")
    first = ann.get("/notebooks/{id}/entries?limit=9")
    second = ann.get("/notebooks/{id}/entries?limit=9&from={first.text_at("next")}")
    expect first.int_at("items.8.line") == 9 and second.int_at("items.0.line") == 10
    expect second.int_at("items.size") == 2 and second.json_at("next") == "null"
  })
}

test "a page has 50 items, unless its limit is another from 1 to 200" {
  with_server(() => {
    (ann, tess) = (sign_up("ann"), log_in_captain())
    entries = "/notebooks/{upload(ann, "smudge\n".repeat(51)).text_at("id")}/entries"
    first = ann.get(entries)
    expect first.int_at("items.size") == 50
    expect field_of_each(ann.get("{entries}?from={first.text_at("next")}"), "line") == ["51"]

    for list in [copy entries, "/notebooks", "/review", "/library"] {
      for (limit, status) in [(0, 400), (201, 400), (200, 200)] {
        expect tess.get("{list}?limit={limit}").status() == status
      }
    }
  })
}

test "every list's pages add up to the whole list, even where names are alike" {
  with_server(() => {
    captain = log_in_captain()
    ids = [("Hunt", 4), ("hunt", 6), ("Hunt", 8), ("Bob", 10)].map(((name, bells)) => {
      text = "{name} | {bells} | x1\nOwn | {bells} | 12.1\nsmudge\n{plain_bob}"
      upload(captain, text).text_at("id")
    })

    for id in ids { expect accept(captain, id, 1).status() == 201 }
    for (list, size) in [
      ("/library?", 4),
      ("/notebooks?", 4),
      ("/notebooks/{ids[1]}/entries?", 4),
      ("/review?", 12),
      ("/review?only=faulty&", 4),
      ("/review?only=duplicate&", 4),
      ("/review?only=clean&", 4),
    ] {
      whole = all_items(captain, list, 200)
      expect whole.size == size
      for limit in 1..=4 { expect all_items(captain, list, limit) == whole }
    }
  })
}

// Follows `next` from this page to the end, an entry at a time, and returns each later entry's name
// and revision.
fn entries_after(client: TestClient, list: Str, first: Reply) -> List<Text> {
  all_items(client, list, 1, from: first.text_at("next")).map(item => {
    entry = json.parse(item)
    "{entry.at("name").text()}{entry.at("revision").int()}"
  })
}

test "a notebook that's corrected between two pages is begun again" {
  in_review = each(true, false)
  with_server(() => {
    (ann, tess) = (sign_up("ann"), log_in_captain())
    id = upload(ann, "A | 6 | x16\nB | 6 | x16x16x16,12").text_at("id")
    list = if in_review { "/review?" } else { "/notebooks/{id}/entries?" }
    first = tess.get("{list}limit=1")
    expect names_in(first) == "A" and first.int_at("items.0.revision") == 1

    expect correct(ann, id, 1, "B | 6 | x16x16x16,12\nA | 6 | x16").status() == 200
    expect entries_after(tess, list, first) == ["B2", "A2"]
  })
}

test "a decision between two pages doesn't begin the notebook again" {
  in_review = each(true, false)
  with_server(() => {
    (ann, tess) = (sign_up("ann"), log_in_captain())
    id = upload(ann, "A | 6 | x16\nB | 6 | x16x16x16,12").text_at("id")
    list = if in_review { "/review?" } else { "/notebooks/{id}/entries?" }
    first = tess.get("{list}limit=1")
    expect accept(tess, id, 1).status() == 201
    expect entries_after(tess, list, first) == ["B1"]
  })
}

test "the review goes on with the next notebook if a correction leaves this one nothing for it" {
  with_server(() => {
    (ann, tess) = (sign_up("ann"), log_in_captain())
    id = upload(ann, "A | 6 | x55\nB | 6 | x55").text_at("id")
    expect upload(ann, "C | 6 | x55").status() == 201
    first = tess.get("/review?only=faulty&limit=1")
    expect names_in(first) == "A"

    expect correct(ann, id, 1, "A | 6 | x16\nB | 4 | x14").status() == 200
    second = tess.get("/review?only=faulty&limit=1&from={first.text_at("next")}")
    expect names_in(second) == "C" and second.json_at("next") == "null"
  })
}

test "an entry that joins the review behind the page is only shown from the start" {
  with_server(() => {
    (ann, tess) = (sign_up("ann"), log_in_captain())
    id = upload(ann, "A | 4 | x14\nB | 6 | x16\nC | 8 | x18").text_at("id")
    method = accept(tess, id, 1).text_at("id")
    first = tess.get("/review?limit=1")
    expect names_in(first) == "B"

    expect tess.delete("/library/{method}").status() == 204
    expect entries_after(tess, "/review?", first) == ["C1"]
    expect names_in(tess.get("/review")) == "ABC"
  })
}

test "the review goes on after a deleted notebook, and a stray cursor gets the first page" {
  with_server(() => {
    tess = log_in_captain()
    ids = ["AB", "CD", "EF"].map(names => {
      upload(tess, names.char_list().map(name => "{name} | 4 | x14").join("\n")).text_at("id")
    })

    (review, entries) = ("/review?", "/notebooks/{ids[1]}/entries?")
    of_review = tess.get("{review}limit=3").text_at("next")
    of_entries = tess.get("{entries}limit=1").text_at("next")
    of_other = tess.get("/notebooks/{ids[2]}/entries?limit=1").text_at("next")
    of_notebooks = tess.get("/notebooks?limit=1").text_at("next")
    for stray in ["x", "...", "%00.1.1.1", "9".repeat(10_000), of_notebooks, of_other] {
      expect names_in(tess.get("{review}from={stray}")) == "ABCDEF"
      expect names_in(tess.get("{entries}from={stray}")) == "CD"
    }

    expect names_in(tess.get("{review}from={of_entries}")) == "ABCDEF"
    expect names_in(tess.get("{entries}from={of_review}")) == "CD"

    // A made-up cursor can name any notebook and line, and then gets what comes after them.
    for (forged, names) in [
      ("%00.1.1", "ABCDEF"),
      ("{"z".repeat(10_000)}.1.1", ""),
      ("{ids[1]}.1.{Int.max_value()}", "EF"),
      ("{ids[1]}.1.{Int.min_value()}", "CDEF"),
    ] {
      expect names_in(tess.get("{review}from=all.{forged}")) == names
    }

    expect tess.delete("/notebooks/{ids[1]}").status() == 204
    expect names_in(tess.get("{review}from={of_review}")) == "EF"
    expect tess.get("{entries}from={of_entries}").status() == 404
  })
}

type PagedLine = sound | smudge | blank
type PagedLines = List<PagedLine> where it.size <= 4

// What happens before a page is fetched: some of the three notebooks are corrected.
data PageTurn { limit: u8, corrections: [PagedLines?; 3] }

type Listing = review | faulty | entries

// The last line is there because a notebook needs an entry.
fn text_with(lines: [PagedLine]) -> Text {
  written = lines.map(line => match line {
    :sound => "Hunt | 4 | x14\n"
    :smudge => "smudge\n"
    :blank => "\n"
  })

  written.join("") + "blot"
}

fn Listing.lines_in(self, text: Str) -> List<Int> {
  var numbers = List<Int>()
  for i, line in text.lines() {
    if not line.is_empty() and not (self is :faulty and line.has('|')) { numbers.push(i + 1) }
  }

  numbers
}

test "whatever is corrected between pages, they show all of a notebook's last revision that they show" (
  listing: Listing,
  uploads: [PagedLines; 3],
  turns: [PageTurn; 5],
) {
  set_time_limit(120s)
  with_server(() => {
    tess = log_in_captain()
    var texts: List<List<Text>> = uploads.map(it => [text_with(it)])  // one for each revision
    ids = texts.map(it => upload(tess, it[0]).text_at("id"))
    list = match listing {
      :review => "/review?"
      :faulty => "/review?only=faulty&"
      :entries => "/notebooks/{ids[1]}/entries?"
    }

    var shown = List<(Text, Int, Int)>(), from = "", turns_left = turns.reversed()
    loop {
      turn = turns_left.pop() else PageTurn { limit: 0, corrections: [none, none, none] }
      for i, correction in turn.corrections {
        text = text_with(correction else continue)
        expect correct(tess, ids[i], texts[i].size, text).status() == 200
        texts[i].push(text)
      }

      page = tess.get("{list}limit={turn.limit % 3 + 1}&from={from}")
      for i in 0..page.int_at("items.size") {
        (revision, line) = (page.int_at("items.{i}.revision"), page.int_at("items.{i}.line"))
        shown.push((page.text_at("items.{i}.notebook"), revision, line))
      }

      if page.json_at("next") == "null" { break }
      from = page.text_at("next")
    }

    expect shown.is_sorted()
    for i, id in ids {
      own = shown.filter(it => it.0 == id)
      expect own.is_empty() == (listing is :entries and i != 1)
      (_, revision, _) = own.last() else continue
      expect own.filter(it => it.1 == revision).map(it => it.2)
        == listing.lines_in(texts[i][revision - 1])
    }
  })
}
