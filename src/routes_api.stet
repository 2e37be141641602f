// Proposing climbing routes, reading them, and taking each step toward opening one.
import error
import json { Json }
import server/http { Anyone, Created, Reply, Request, Response, SignedIn }
import server/verbs { Verbs }
import ./access
import ./geometry { Point }
import ./line { Line }
import ./new_neighbors
import ./paging { Listing, Wanted }
import ./route { BoltMove, Measurement, NewRuling, propose, Step, Verdict }
import ./route_views { OpenRoute, Report, Summary }
import ./signature { Name }
import ./state { database, Event, State }

pub fn add_routes(edit router: http.Router<Text>) {
  router.read("GET /open-routes", list_open)
  router.read("GET /routes", list)
  router.read("GET /routes/:id", show)
  router.read("GET /routes/:id/history", history)
  router.write("POST /routes", add)

  // allow(mass-assignment): a position is just its two coordinates.
  router.write("PUT /routes/:id/bolts/:number", move_bolt)

  // allow(mass-assignment): a line is just its positions.
  router.write("PUT /routes/:id/plan", set_plan)
  router.write("POST /routes/:id/rulings", rule)
  router.write("PUT /routes/:id/consent", consent)
  router.write("PUT /routes/:id/review", review)
  router.write("PUT /routes/:id/test-climb", test_climb)
  router.write("PUT /routes/:id/measurement", measure)
  router.write("POST /routes/:id/withdrawal", withdraw)
}

fn list_open(_: Anyone, request: Request, wanted: Wanted) -> Listing<OpenRoute> {
  database.read(request, state => {
    cliff = state.cliff()
    page = state.routes.all()
      .page(wanted.from, wanted.limit, (id, route) => { route_views.if_open(id, route, cliff) })

    paging.listing(page)
  })
}

fn list(caller: SignedIn<Text>, request: Request, wanted: Wanted) -> Listing<Summary> {
  database.read(request, state => {
    access.permit_reading(state, caller)
    cliff = state.cliff()
    page = state.routes.all()
      .page(wanted.from, wanted.limit, (id, route) => { route_views.summary(id, route, cliff) })

    paging.listing(page)
  })
}

fn show(caller: SignedIn<Text>, request: Request, id: Str) -> Report {
  database.read(request, state => {
    access.permit_reading(state, caller)
    route_views.report(id, error.found(state.routes.get(id)), state)
  })
}

fn history(caller: SignedIn<Text>, request: Request, id: Str, wanted: Wanted) -> Listing<Event> {
  database.read(request, state => {
    access.permit_reading(state, caller)
    if not state.routes.has(id) { fail error.not_found() }
    events = state.history.all().under(id)
    paging.listing(events.page(wanted.from, wanted.limit, (_, event) => event))
  })
}

data Proposal is Json { name: Name, plan: Line }

fn add(caller: SignedIn<Text>, request: Request, proposal: Proposal) -> Response {
  claim before State.save_route(_, _, _, saved, _, _) {
    saved.name == proposal.name and saved.plan == proposal.plan
  }

  database.write(request, caller, (state, tx) => {
    by = access.sign(state, tx, :propose)
    route = propose(proposal.name, proposal.plan, by, state.cliff()) catch refusal {
      fail refusal.error()
    }

    id = tx.new_id()
    if state.routes.has(id) { panic("no route has a new id") }
    state.save_route(edit tx, id, route, :set_plan(proposal.plan), by)
    Created(route_views.report(id, route, state)).respond()
  })
}

fn move_bolt(
  caller: SignedIn<Text>,
  request: Request,
  id: Str,
  number: Int,
  to: Point,
) -> Response {
  take_step(caller, request, id, :move_bolt(BoltMove { number, to }))
}

fn set_plan(caller: SignedIn<Text>, request: Request, id: Str, plan: Line) -> Response {
  take_step(caller, request, id, :set_plan(plan))
}

fn rule(caller: SignedIn<Text>, request: Request, id: Str, ruling: NewRuling) -> Response {
  take_step(caller, request, id, :rule(ruling))
}

fn consent(caller: SignedIn<Text>, request: Request, id: Str, verdict: Verdict) -> Response {
  take_step(caller, request, id, :consent(verdict))
}

fn review(caller: SignedIn<Text>, request: Request, id: Str, verdict: Verdict) -> Response {
  take_step(caller, request, id, :review(verdict))
}

fn test_climb(caller: SignedIn<Text>, request: Request, id: Str, verdict: Verdict) -> Response {
  take_step(caller, request, id, :test_climb(verdict))
}

fn measure(caller: SignedIn<Text>, request: Request, id: Str, measured: Measurement) -> Response {
  take_step(caller, request, id, :measure(measured))
}

fn withdraw(caller: SignedIn<Text>, request: Request, id: Str) -> Response {
  take_step(caller, request, id, :withdraw)
}

// The role, the cliff, the route and its neighbors are read in the change that saves the step, so a
// step can't slip past a closure, a moved bolt or a proposal that arrives at the same moment.
fn take_step(caller: SignedIn<Text>, request: Request, id: Str, step: Step) -> Response {
  claim before State.save_route(_, _, saved_id, _, recorded, _) {
    saved_id == id and identical(recorded, step)
  }

  database.write(request, caller, (state, tx) => {
    by = access.sign(state, tx, access.duty_for(step))
    var route = error.found(state.routes.get(id))
    if route.is_stopped_by(step, by) { tx.allow_when_full() }
    found = new_neighbors.of_step(step, id, route, state)
    route.apply(step, by, state.cliff(), new_neighbors: found) catch refusal {
      fail refusal.error()
    }

    state.save_route(edit tx, id, route, step, by)
    http.json_of(200, route_views.report(id, route, state))
  })
}
