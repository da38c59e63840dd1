// These tests run the real server on a simulated network, disk and clock.
import server/access_test { Customer }
import server/request_search
import server/scenarios { Reply, TestClient, anonymous, as_user, day, kill, start, wait }

with scenarios

fn with_server(scenario: fn()) {
  scenarios.run(main, settings: ["JOIN_CODE=look-to"], scenario)
}

fn sign_up(name: Str) -> TestClient { as_user(name).with_login(join(name, "look-to")) }

fn join(name: Str, code: Str) -> Reply {
  anonymous().post("/join", "name={name}&password={name}+password&code={code}", :form)
}

fn log_in(name: Str) -> TestClient {
  as_user(name)
    .with_login(anonymous().post("/login", "name={name}&password={name}+password", :form))
}

fn upload(member: TestClient, text: Str) -> Reply {
  member.post("/notebooks?title=Practice", text, :text)
}

const plain_bob = "Plain Bob | 6 | x16x16x16,12"

test "a notebook is saved once for each idempotency key, even across a crash" {
  with_server(() => {
    ann = sign_up("ann").with_header("idempotency-key", "k")
    id = upload(ann, plain_bob).text_at("id")
    kill()
    start([])
    expect upload(ann, plain_bob).text_at("id") == id
  })
}

test "an upload needs a member, a title and text" {
  with_server(() => {
    ann = sign_up("ann")
    expect upload(anonymous(), plain_bob).status() == 401
    expect ann.post("/notebooks", plain_bob, :text).status() == 400
    expect ann.call_with_bytes("POST", "/notebooks?title=a", [0xff]).status() == 400
  })
}

test "joining takes the tower's code" {
  with_server(() => {
    for code in ["look", "look-too", "LOOK-TO"] { expect join("ann", code).status() == 403 }
    expect join("ann", "").status() == 403
    expect join("ann", "look-to").status() == 200

    // A stranger can't find out that the name is taken.
    expect join("ann", "guess").status() == 403
  })
}

test "guessing the code is cut short" {
  with_server(() => {
    for i in 0..60 { expect join("ann", "guess{i}").status() == 403 }
    expect join("ann", "look-to").status() == 429
  })
}

test "an old session needs the password to delete the account" {
  with_server(() => {
    ann = sign_up("ann")
    wait(day)
    expect ann.delete("/me").status() == 403
    expect ann.call("DELETE", "/me", `{"password":"ann password"}`).status() == 204
  })
}

fn set_up_member(name: Str) -> Customer {
  (member, spare) = (sign_up(name), log_in(name))
  _ = upload(member, plain_bob)
  Customer { people: [member], leavers: [(spare, spare.new_request("POST", "/logout", ""))] }
}

// This sends thousands of generated requests, and fails if one breaks a rule in state.stet, causes
// a panic or gets a 500.
test "no sequence of requests breaks a rule" (seed: request_search.Seed) {
  request_search.run(with_server, seed, set_up_member)
}
