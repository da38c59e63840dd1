// What strangers, members and made-up requests can and cannot do, on every route.
import server/access_test { Customer }
import server/request_search
import server/scenarios { anonymous }
import server/two_worlds
import /src/main { with_server }
import ./requests { accept, correct, join, log_in_captain, reject, sign_up, upload }
import ./samples { plain_bob }

with scenarios

fn set_up_member(name: Str) -> Customer {
  (member, captain) = (sign_up(name), log_in_captain())

  // The library takes a method only once, so each member's first has its own number of bells.
  own = "{name} | {name.size} | 12.1"
  text = "{own}\n{name} | 4 | x14\n{name} | 4 | 14x\nSlip | 6 | x16.16\nsmudge"
  notebook = upload(member, text).text_at("id")
  _ = accept(captain, notebook, 1)
  _ = reject(captain, notebook, 3)

  // A second notebook is corrected, so that this one stays at the revision that's the default.
  _ = correct(member, upload(member, "smudge\nblot").text_at("id"), 1, "blot\n{own}")
  Customer {
    people: [member],
    staff: [captain],
    refused: [
      (member, "GET /review"),
      (member, "POST /notebooks/:id/accept"),
      (member, "POST /notebooks/:id/entries/*"),
      (member, "DELETE /library/:id"),
    ],
  }
}

// The tower shares its notebooks, so this looks at what members, strangers and forged tokens can
// do.
test "each route turns away whoever may not use it" {
  set_time_limit(5m)
  access_test.run(with_server, set_up_member, [:shared("/*")])
}

// This sends thousands of generated requests, and fails if one breaks a rule in store_rules.stet,
// causes a panic or gets a 500.
test "no sequence of requests breaks a rule" (seed: request_search.Seed) {
  request_search.run(with_server, seed, set_up_member)
}

test "a stranger can't tell what members have uploaded, or what the captain has accepted" {
  set_time_limit(5m)
  two_worlds.run(with_server, worlds => {
    (ann, captain) = (sign_up("ann"), log_in_captain())
    _ = worlds.secretly(owner: ann, outsiders: [anonymous()], () => {
      uploaded = upload(ann, plain_bob)
      _ = accept(captain, uploaded.text_at("id"), 1)
      uploaded
    })
  })
}

// The made-up writes would join with the right code, whose holder is told that a name is taken. So
// the scene sends that write itself, with a wrong code.
test "a stranger can't tell who is a member" {
  set_time_limit(5m)
  two_worlds.run(with_server, except: ["POST /join"], scene: worlds => {
    captain = log_in_captain()
    _ = worlds.secretly_either(
      owner: captain,
      outsiders: [anonymous()],
      () => upload(sign_up("ann"), plain_bob),
      () => upload(sign_up("bo"), plain_bob),
    )

    _ = join("ann", "guess")
    _ = anonymous().post("/login", "name=ann&password=a+wrong+guess", :form)
  })
}
