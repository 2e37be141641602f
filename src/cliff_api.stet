// The club's allowances, and the ledges and old routes on its drawing.
import error
import json { Json }
import server/http { Created, Reply, Request, Response, SignedIn, Staff }
import server/verbs { Verbs }
import ./access
import ./cliff { Allowances, Ledge }
import ./line { Line }
import ./paging { Listing, Wanted }
import ./state { database, OldRoute }

pub fn add_routes(edit router: http.Router<Text>) {
  router.read("GET /allowances", show_allowances)

  // allow(mass-assignment): an admin sets every allowance.
  router.write("PUT /allowances", set_allowances)
  router.read("GET /ledges", list_ledges)

  // allow(mass-assignment): a ledge has only its name and its place.
  router.write("POST /ledges", draw_ledge)
  router.write("DELETE /ledges/:id", erase_ledge)
  router.read("GET /old-routes", list_old_routes)

  // allow(mass-assignment): an old route has only its name and its line.
  router.write("POST /old-routes", draw_old_route)
  router.write("DELETE /old-routes/:id", erase_old_route)
}

fn show_allowances(caller: SignedIn<Text>, request: Request) -> Allowances {
  database.read(request, state => {
    access.permit_reading(state, caller)
    state.allowances
  })
}

fn set_allowances(admin: Staff<Text>, request: Request, allowances: Allowances) -> Response {
  database.write(request, admin, (state, _) => {
    state.allowances = allowances
    http.json_of(200, allowances)
  })
}

data LedgeView is Json { id: Text, name: Text, left: Int, right: Int, height: Int }

fn ledge_view(id: Str, ledge: Ledge) -> LedgeView {
  LedgeView { id, name: ledge.name, left: ledge.left, right: ledge.right, height: ledge.height }
}

fn list_ledges(caller: SignedIn<Text>, request: Request, wanted: Wanted) -> Listing<LedgeView> {
  database.read(request, state => {
    access.permit_reading(state, caller)
    paging.listing(
      state.ledges.all().page(wanted.from, wanted.limit, (id, row) => ledge_view(id, row))
    )
  })
}

fn draw_ledge(caller: SignedIn<Text>, request: Request, ledge: Ledge) -> Response {
  database.write(request, caller, (state, tx) => {
    access.permit(state, tx, :draw)
    tx.allow_when_full()  // A full store mustn't hide a hazard.
    id = tx.new_id()
    state.ledges.insert(id, ledge)
    Created(ledge_view(id, ledge)).respond()
  })
}

// Erasing a ledge clears its flags without a ruling, so it isn't left to those who propose routes.
fn erase_ledge(admin: Staff<Text>, request: Request, id: Str) -> Response {
  database.write(request, admin, (state, _) => {
    if not state.ledges.has(id) { fail error.not_found() }
    state.ledges.remove(id)
    http.empty(204)
  })
}

data OldRouteView is Json { id: Text, name: Text, line: Line }

fn old_route_view(id: Str, route: OldRoute) -> OldRouteView {
  OldRouteView { id, name: route.name, line: route.line }
}

fn list_old_routes(
  caller: SignedIn<Text>,
  request: Request,
  wanted: Wanted,
) -> Listing<OldRouteView> {
  database.read(request, state => {
    access.permit_reading(state, caller)
    rows = state.old_routes.all()
    paging.listing(rows.page(wanted.from, wanted.limit, (id, row) => old_route_view(id, row)))
  })
}

fn draw_old_route(caller: SignedIn<Text>, request: Request, route: OldRoute) -> Response {
  database.write(request, caller, (state, tx) => {
    access.permit(state, tx, :draw)
    id = tx.new_id()
    state.old_routes.insert(id, route)
    Created(old_route_view(id, route)).respond()
  })
}

fn erase_old_route(admin: Staff<Text>, request: Request, id: Str) -> Response {
  database.write(request, admin, (state, _) => {
    if not state.old_routes.has(id) { fail error.not_found() }
    state.old_routes.remove(id)
    http.empty(204)
  })
}
