// The routes by which the captain decides about entries.
import error
import server/http { Created, Reply, Request, Response, Staff }
import server/verbs { Verbs }
import ./state { Accepted, database, EntryKey, State }
import ./views

pub fn add_routes(edit router: http.Router<Text>) {
  router.write("POST /notebooks/:id/entries/:line/accept", accept)
}

fn accept(captain: Staff<Text>, request: Request, id: Str, line: Int) -> Response {
  database.write(request, captain, (state, tx) => {
    Created(views.of_accepted(add_to_library(edit state, (id, line), tx.now))).respond()
  })
}

fn add_to_library(edit state: State, key: EntryKey, now: Moment) -> Accepted {
  // It only adds a sound method that the library didn't have, and replaces nothing.
  claim if succeeds {
    result.examined.verdict is :sound
      and (old state).library.row(result.examined.fingerprint) is none
      and state.library.row(result.examined.fingerprint) == some(result)
      and state.library.differs_only_at((old state).library, result.examined.fingerprint)
  }

  entry = error.found(state.entries.get(key))
  :method(examined) = entry.line.reading else fail faulty()
  if examined.verdict is not :sound { fail faulty() }
  if state.library.get(examined.fingerprint) is some(there) {
    if there.source == key { fail already_accepted() }
    fail error.conflict("The library already has this cycle of steps.", code: "duplicate")
  }

  accepted = Accepted { name: entry.line.name, examined, source: key, accepted_at: now }
  state.library.insert(examined.fingerprint, accepted)
  accepted
}

fn faulty() -> error.Error {
  error.conflict("A faulty entry can't be accepted.", code: "faulty")
}

fn already_accepted() -> error.Error {
  error.conflict("The entry is already in the library.", code: "already_accepted")
}
