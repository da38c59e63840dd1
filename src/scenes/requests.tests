// What the scenes' ringers do. Each one's password is their name and " password".
import json
import server/scenarios { Reply, TestClient, anonymous, as_user, start }

pub fn sign_up(name: Str) -> TestClient { as_user(name).with_login(join(name, "look-to")) }

pub fn join(name: Str, code: Str) -> Reply {
  anonymous().post("/join", "name={name}&password={name}+password&code={code}", :form)
}

pub fn log_in(name: Str) -> TestClient {
  as_user(name)
    .with_login(anonymous().post("/login", "name={name}&password={name}+password", :form))
}

pub fn log_in_captain() -> TestClient { log_in("tess") }

pub fn start_with_captain(name: Str) {
  start(["CAPTAIN_NAME={name}", "CAPTAIN_PASSWORD={name} password"])
}

fn query_for(revision: Int?) -> Text { revision.map(it => "?revision={it}") else "" }

pub fn upload(member: TestClient, text: Str) -> Reply {
  member.post("/notebooks?title=Practice", text, :text)
}

pub fn correct(member: TestClient, notebook: Str, revision: Int?, text: Str) -> Reply {
  member.put("/notebooks/{notebook}{query_for(revision)}", text, :text)
}

pub fn accept(client: TestClient, notebook: Str, line: Int, revision: Int? = none) -> Reply {
  client.post("/notebooks/{notebook}/entries/{line}/accept{query_for(revision)}", "")
}

pub fn accept_all(client: TestClient, notebook: Str, revision: Int? = none) -> Reply {
  client.post("/notebooks/{notebook}/accept{query_for(revision)}", "")
}

pub fn reject(
  client: TestClient,
  notebook: Str,
  line: Int,
  revision: Int? = none,
  reason: Str = "See me.",
) -> Reply {
  path = "/notebooks/{notebook}/entries/{line}/reject{query_for(revision)}"
  client.post(path, json.object().put("reason", reason).finish())
}
