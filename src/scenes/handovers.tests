// Handing over the captaincy.
import tasks
import server/scenarios { TestClient, anonymous, as_user, becomes_true, power_loss, start }
import /src/main { with_older_data, with_server }
import /src/older_data { OlderData }
import ./replies { names_in, tower_rows }
import ./requests {
  accept, accept_all, log_in, log_in_captain, reject, sign_up, start_with_captain, upload,
}
import ./samples { plain_bob }

with scenarios

fn review_statuses(clients: [TestClient]) -> List<Int> {
  clients.map(client => client.get("/review").status())
}

test "a handover leaves the old captain a member, and the tower's work as it was" {
  with_server(() => {
    (ann, tess) = (sign_up("ann"), log_in_captain())
    anns = upload(ann, "{plain_bob}\nSlip | 6 | x16.16").text_at("id")
    method = accept(tess, anns, 1).text_at("id")
    expect reject(tess, anns, 2).status() == 200
    own = upload(tess, "Hunt | 4 | x14").text_at("id")
    expect tess.delete("/me").text_at("error") == "is_captain"
    expect tess.get("/notebooks/{own}").status() == 200
    before = tower_rows()
    expect before.size == 8

    // A member's name makes no account, so it's no handover.
    start(["CAPTAIN_NAME=ann", "CAPTAIN_PASSWORD=a new password"])
    expect anonymous().post("/login", "name=ann&password=a+new+password", :form).status() == 401
    expect review_statuses([log_in("ann"), tess]) == [403, 200]

    start_with_captain("uma")
    uma = log_in("uma")
    expect review_statuses([uma, ann]) == [200, 403]
    expect tower_rows() == before
    expect names_in(uma.get("/library")) == "Plain Bob"
    rejected = uma.get("/notebooks/{anns}/entries/2")
    expect rejected.text_at("status") == "rejected" and rejected.text_at("rejection") == "See me."

    for former in [copy tess, log_in("tess")] {
      expect former.get("/review").status() == 403
      expect accept(former, own, 1).status() == 403
      expect accept_all(former, own).status() == 403
      expect reject(former, own, 1).status() == 403
      expect former.delete("/library/{method}").status() == 403
      expect former.delete("/notebooks/{anns}").status() == 403
      expect former.get("/library").status() == 200
      expect upload(former, "smudge").status() == 201
    }

    for name in ["tess", ""] {
      start_with_captain(name)
      expect review_statuses([uma, tess]) == [200, 403]
    }

    expect tess.call("DELETE", "/me", `{"password":"tess password"}`).status() == 204
    expect becomes_true(1m, () => ann.get("/notebooks").int_at("items.size") == 1)
    expect ann.get("/notebooks/{anns}").status() == 200
    expect names_in(ann.get("/library")) == "Plain Bob"
    refused = uma.delete("/me")
    expect refused.status() == 409 and refused.text_at("error") == "is_captain"
  })
}

test "a start that makes no account changes nobody's role" {
  with_server(() => {
    (ann, tess) = (sign_up("ann"), log_in_captain())
    start_with_captain("uma")
    uma = log_in("uma")
    for (name, password) in [
      ("uma", "a new password"),
      ("UMA", "a new password"),
      ("Tess", "tess password"),
      ("ann", "ann password"),
      ("", "a new password"),
      ("not/a/name", "a new password"),
      ("vic", "short"),
      ("vic", "password"),
      ("vic", ""),
    ] {
      start(["CAPTAIN_NAME={name}", "CAPTAIN_PASSWORD={password}"])
      expect review_statuses([uma, tess, ann]) == [200, 403, 403]
    }

    // A former captain's name is no use even once they've left, or someone else has taken it.
    expect tess.delete("/me").status() == 204
    for name in ["tess", "TESS"] {
      start_with_captain(name)
      expect uma.get("/review").status() == 200
    }

    newcomer = sign_up("tess")
    start_with_captain("tess")
    expect review_statuses([uma, newcomer]) == [200, 403]

    // A refused password hasn't used up the name.
    start_with_captain("vic")
    expect review_statuses([log_in("vic"), uma]) == [200, 403]
  })
}

test "a departed member's name makes a captain only if no start has tried it" {
  with_server(() => {
    (ann, bo, tess) = (sign_up("ann"), sign_up("bo"), log_in_captain())
    start_with_captain("ann")
    expect ann.delete("/me").status() == 204 and bo.delete("/me").status() == 204

    // The slip is still in the settings.
    start([])
    expect tess.get("/review").status() == 200

    start_with_captain("bo")
    expect review_statuses([log_in("bo"), tess, bo]) == [200, 403, 401]
  })
}

// The server is started with no CAPTAIN_NAME, on data in which tess and uma are both captains.
fn with_two_captains(scene: fn()) {
  with_older_data(OlderData { build: :first, captains: ["tess", "uma"] }, () => {
    start([])
    scene()
  })
}

test "several captains in older data stay until the next handover, which stands them all down" {
  with_two_captains(() => {
    (tess, uma) = (log_in("tess"), log_in("uma"))
    expect review_statuses([tess, uma]) == [200, 200]
    start_with_captain("uma")
    expect review_statuses([tess, uma]) == [200, 200]
    expect tasks.map([copy tess, copy uma], captain => captain.delete("/me").status()) == [409, 409]

    start_with_captain("vic")
    expect review_statuses([log_in("vic"), tess, uma]) == [200, 403, 403]
  })
}

test "whatever fails, a handover happens whole or not at all, and lasts once it's been seen" {
  set_time_limit(120s)
  with_two_captains(() => {
    (tess, uma) = (log_in("tess"), log_in("uma"))
    notebook = upload(tess, "{plain_bob}\nsmudge").text_at("id")
    expect accept(uma, notebook, 1).status() == 201 and reject(uma, notebook, 2).status() == 200
    before = tower_rows()

    early = simulate(() => {
      start_with_captain("vic")
      reply = tess.get("/review")

      // Later starts have no name, so that they can't finish what this one left half done.
      start_with_captain("")
      reply
    })

    power_loss()
    start([])
    login = anonymous().post("/login", "name=vic&password=vic+password", :form)
    if login.status() == 200 {
      expect review_statuses([as_user("vic").with_login(login), tess, uma]) == [200, 403, 403]
    } else {
      expect login.status() == 401 and review_statuses([tess, uma]) == [200, 200]
      expect early.end is not :status(403)
    }

    // Either way, starting with the name again leaves vic the only captain.
    start_with_captain("vic")
    expect review_statuses([log_in("vic"), tess, uma]) == [200, 403, 403]
    expect tower_rows() == before
  })
}
