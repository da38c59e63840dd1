// The routes for the tower's library of accepted methods.
import error
import server/http { Request, Response, SignedIn, Staff }
import server/verbs { Verbs }
import ./pages { Page, Paging }
import ./state { database, State }
import ./views { AcceptedView, RowsView }
import ./course

pub fn add_routes(edit router: http.Router<Text>) {
  router.read("GET /library", list)
  router.read("GET /library/:id", show)
  router.read("GET /library/:id/rows", show_rows)
  router.write("DELETE /library/:id", withdraw)
}

fn list(_: SignedIn<Text>, request: Request, paging: Paging) -> Page<AcceptedView> {
  database.read(request, state => {
    by_name = state.library.all_by(it => it.name)
    page = by_name.page(paging.from, paging.limit, (_, accepted) => views.of_accepted(accepted))
    Page { items: page.items, next: page.next }
  })
}

fn show(_: SignedIn<Text>, request: Request, id: Str) -> AcceptedView {
  database.read(request, state => views.of_accepted(error.found(state.library.get(id))))
}

fn show_rows(_: SignedIn<Text>, request: Request, id: Str) -> RowsView {
  claim if succeeds {
    any rows_of(_, key) returned view { key == id and view == result }
  }

  database.read(request, state => rows_of(state, id))
}

fn rows_of(state: State, id: Str) -> RowsView {
  claim if state.library.row(id) is some(accepted) {
    succeeds and views.shows_course(result, course.expand(accepted.examined.method))
  } else {
    fails
  }

  views.of_rows(error.found(state.library.get(id)).examined.method)
}

// The method's entry is then pending again, if its notebook is still there.
fn withdraw(captain: Staff<Text>, request: Request, id: Str) -> Response {
  database.write(request, captain, (state, _) => {
    _ = error.found(state.library.get(id))
    state.library.remove(id)
    http.empty(204)
  })
}
