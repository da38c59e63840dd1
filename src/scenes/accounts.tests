// Joining, logging out and leaving.
import server/scenarios { day, wait }
import /src/main { with_server, with_settings }
import ./requests { join, log_in_captain, sign_up, upload }
import ./samples { plain_bob }

with scenarios

test "joining takes the tower's code" {
  with_server(() => {
    for code in ["look", "look-too", "LOOK-TO"] { expect join("ann", code).status() == 403 }
    expect join("ann", "").status() == 403
    expect join("ann", "look-to").status() == 200

    // A stranger can't find out that the name is taken.
    expect join("ann", "guess").status() == 403
  })
}

test "a wrong code gets the same reply, however near it is to the right one" {
  code = each("look-to", "look-tp", "trebles-going")
  with_settings(["JOIN_CODE={code}"], () => {
    for guess in ["", "l", "look-t", "look-tx", "look-too"] {
      reply = join("ann", guess)
      expect reply.status() == 403 and not reply.contains(code)
      expect reply.body == `{"error":"wrong_code","message":"That isn't the tower's join code."}`
    }
  })
}

test "guessing the code is cut short" {
  with_server(() => {
    for i in 0..60 { expect join("ann", "guess{i}").status() == 403 }
    expect join("ann", "look-to").status() == 429
  })
}

test "logging out ends a session" {
  with_server(() => {
    ann = sign_up("ann")
    expect ann.post("/logout", "").status() == 204
    expect ann.get("/library").status() == 401
  })
}

test "an old session needs the password to delete the account" {
  with_server(() => {
    ann = sign_up("ann")
    wait(day)
    expect ann.delete("/me").status() == 403
    expect ann.call("DELETE", "/me", `{"password":"ann password"}`).status() == 204
  })
}

test "the captain can't leave, with or without their password, and loses nothing by trying" {
  with_server(() => {
    captain = log_in_captain()
    notebook = upload(captain, plain_bob).text_at("id")
    for delay in [0s, day] {
      wait(delay)
      for body in ["", `{"password":"tess password"}`, `{"password":"a wrong guess"}`] {
        refused = captain.call("DELETE", "/me", body)
        expect refused.status() == 409
        expect refused.body
          == `{"error":"is_captain","message":"Hand over to a new captain first."}`
      }
    }

    wait(1m)  // A removed member's notebooks would be deleted in this time.
    expect captain.get("/notebooks/{notebook}").status() == 200
    expect log_in_captain().get("/review").status() == 200
  })
}
