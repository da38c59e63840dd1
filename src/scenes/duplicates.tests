// Flagging entries that share a cycle of steps.
import tasks
import server/scenarios
import /src/main { with_server }
import ./requests { sign_up, upload }
import ./samples { plain_bob }

with scenarios

test "duplicates are flagged on both sides, in one notebook or two, whether faulty or sound" {
  with_server(() => {
    (ann, bo) = (sign_up("ann"), sign_up("bo"))
    uploaded = upload(ann, "{plain_bob}\nSlip | 6 | x16.16\nSlop | 6 | 1-1\nsmudge\nsmudge")
    anns = uploaded.text_at("id")
    expect uploaded.int_at("counts.duplicates") == 2
    expect ann.get("/notebooks/{anns}/entries/1").json_at("is_duplicate") == "false"
    expect ann.get("/notebooks/{anns}/entries/2").text_at("same_as_entries.0.name") == "Slop"

    bos = upload(bo, "Bob again | Minor | 2-1-1-1-1-1-\nBob | 8 | x16x16x16,12").text_at("id")
    for (id, other) in [(anns, bos), (bos, anns)] {
      entry = ann.get("/notebooks/{id}/entries/1")
      expect entry.json_at("is_duplicate") == "true" and entry.int_at("same_as_entries.size") == 1
      expect entry.text_at("same_as_entries.0.notebook") == other
    }

    expect bo.get("/notebooks/{bos}/entries/2").json_at("is_duplicate") == "false"
  })
}

test "an entry names the ten earliest of its duplicates" {
  with_server(() => {
    ann = sign_up("ann")
    id = upload(ann, "{plain_bob}\n".repeat(12)).text_at("id")
    for (line, last) in [(1, 11), (12, 10)] {
      entry = ann.get("/notebooks/{id}/entries/{line}")
      expect entry.int_at("same_as_entries.size") == 10
      expect entry.int_at("same_as_entries.9.line") == last
    }
  })
}

test "duplicates that are uploaded at the same time are all flagged" {
  with_server(() => {
    ringers = [sign_up("ann"), sign_up("bo"), sign_up("cy")]
    ids = simulate(
      only: [],
      () => tasks.map_index(3, i => upload(ringers[i], plain_bob).text_at("id")),
    )
    for id in ids {
      expect ringers[0].get("/notebooks/{id}/entries/1").int_at("same_as_entries.size") == 2
    }
  })
}
