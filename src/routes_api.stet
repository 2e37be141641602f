// Proposing climbing routes, reading them, and taking each step toward opening one.
import error
import json { Json }
import server/http { Created, Reply, Request, Response, SignedIn }
import server/verbs { Verbs }
import ./access
import ./line { Line }
import ./paging { Listing, Wanted }
import ./route { propose }
import ./route_views { Report, Summary }
import ./signature { Name }
import ./state { database }

pub fn add_routes(edit router: http.Router<Text>) {
  router.read("GET /routes", list)
  router.read("GET /routes/:id", show)
  router.write("POST /routes", add)
}

fn list(caller: SignedIn<Text>, request: Request, wanted: Wanted) -> Listing<Summary> {
  database.read(request, state => {
    access.permit_reading(state, caller)
    cliff = state.cliff()
    page = state.routes.all()
      .page(wanted.from, wanted.limit, (id, route) => { route_views.summary(id, route, cliff) })

    paging.listing(page)
  })
}

fn show(caller: SignedIn<Text>, request: Request, id: Str) -> Report {
  database.read(request, state => {
    access.permit_reading(state, caller)
    route_views.report(id, error.found(state.routes.get(id)), state)
  })
}

data Proposal is Json { name: Name, line: Line }

fn add(caller: SignedIn<Text>, request: Request, proposal: Proposal) -> Response {
  database.write(request, caller, (state, tx) => {
    by = access.sign(state, tx, :propose)
    route = propose(proposal.name, proposal.line, by, state.cliff()) catch refusal {
      fail refusal.error()
    }

    id = tx.new_id()
    state.routes.insert(id, route)
    Created(route_views.report(id, route, state)).respond()
  })
}
